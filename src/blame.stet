// Whose fault it is that a sensor isn't ok. It's a hint, since only the last repeater is seen.
import ./vitals { State }

pub type Blame = nobody | counter | repeater | sensor | unclear

// The sensors whose latest accepted event came from one address. Stuck ones are neither failing
// nor ok.
pub data Repeater { sensors: Size = 0, failing: Size = 0, ok: Size = 0 }

pub fn Repeater.add(edit self, state: State) {
  @sensors += 1
  match state {
    :ok => @ok += 1
    :lossy | :silent => @failing += 1
    :stuck => {}
  }
}

pub fn Repeater.remove(edit self, state: State) {
  @sensors = one_fewer(@sensors)
  match state {
    :ok => @ok = one_fewer(@ok)
    :lossy | :silent => @failing = one_fewer(@failing)
    :stuck => {}
  }
}

fn one_fewer(count: Size) -> Size { Size.of(count - 1) else panic("the sensor was counted") }

pub fn Repeater.is_suspect(self) -> Bool {
  claim result == (@failing >= 2 and 2 * @failing > @sensors)

  @failing >= 2 and @failing > @sensors / 2
}

pub fn Repeater.blame_for(self, state: State) -> Blame {
  spec is_failing = state is :lossy | :silent
  claim (result is :nobody) == (state is :ok) and (result is :counter) == (state is :stuck)
  claim (result is :repeater) == (is_failing and @is_suspect())
  claim (result is :sensor) == (is_failing and not @is_suspect() and @ok > 0)

  match state {
    :ok => :nobody
    :stuck => :counter
    :lossy | :silent => if @is_suspect() { :repeater } else if @ok > 0 { :sensor } else { :unclear }
  }
}

pub fn Blame.word(self) -> Str {
  if self is :nobody { "none" } else { @name }
}
