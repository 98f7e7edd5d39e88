// Runs the server on a clock that stays just where a test sets it. In other scenes, a request may
// arrive a millisecond late.
import time
import server/scenarios
import ./main
import ./scene

// A time in March 2027, such as "01T12:00:00".
pub fn march(day_and_time: Str) -> Moment {
  time.parse_moment("2027-03-{day_and_time}Z") else panic("it isn't a time")
}

pub port MachineTime {
  get() readonly -> Moment
  set(to: Moment)
}

pub shared type Dial { pub time: Moment = march("01T12:00:00") }

pub Dial is MachineTime {
  fn get(self) -> Moment { @time }
  fn set(edit self, to: Moment) { @time = to }
}

type StoppedClock {}

StoppedClock is Clock {
  fn now(self) -> Moment { MachineTime.get() }
  forward monotonic, monotonic_micros
}

pub fn with_stopped_clock(play: fn()) {
  scenarios.run(() => {
    with Clock = StoppedClock {} { main.main() }
  }, settings: scene.settings, play)
}
