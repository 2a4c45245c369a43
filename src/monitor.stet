// Hears what happens to every event, from the tasks that receive and forward them.
import ./event { SensorName }
import ./roster { Roster }
import ./vitals { Fact }

pub shared port Monitor = Watch { note, snapshot }

pub type Watch { roster: Roster }

pub fn new() -> Watch { Watch { roster: Roster() } }

pub fn Watch.note(edit self, sensor: SensorName, fact: Fact) { @roster.note(sensor, fact) }

pub fn Watch.snapshot(self) -> Roster { @roster }
