# Sensor event reorder relay

A UDP relay for greenhouse sensors. SPEC.md describes it.
