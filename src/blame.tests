// The repeater's state, and then the blame for each of its sensors.
fn verdict(states: [State]) -> Text {
  var repeater = Repeater {}
  for state in states { repeater.add(state) }
  blames = states.map(state => copy repeater.blame_for(state).word())
  "{if repeater.is_suspect() { "suspect" } else { "ok" }}: {blames.join(" ")}"
}

// One failing sensor never makes a suspect, and nor do exactly half.
expect verdict([:lossy]) == "ok: unclear"
expect verdict([:silent, :ok]) == "ok: sensor none"
expect verdict([:lossy, :silent, :ok, :ok]) == "ok: sensor sensor none none"

expect verdict([:lossy, :silent]) == "suspect: repeater repeater"
expect verdict([:lossy, :lossy, :ok]) == "suspect: repeater repeater none"

// A stuck sensor counts toward the half, but doesn't vouch for its repeater.
expect verdict([:stuck, :stuck]) == "ok: counter counter"
expect verdict([:silent, :stuck]) == "ok: unclear counter"
expect verdict([:silent, :silent, :stuck]) == "suspect: repeater repeater counter"
expect verdict([:silent, :silent, :stuck, :stuck]) == "ok: unclear unclear counter counter"
