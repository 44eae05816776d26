// What a run tells the next one about its requests, and how long that one has to wait.

// A run is `sending` from before a request until it's given a pause, or ends. So most requests need
// no save, and a kill can't hide one. While it's `quiet`, no request has ended after `since`.
pub type Activity = sending | quiet(since: Moment, pause: Duration)

pub const never_active = Activity.quiet(Moment.epoch(), 0s)

pub fn Activity.pause_left(self, now: Moment) -> Duration {
  :quiet(since, pause) = self else return 0s
  time_left(pause, since, now)
}

// Once a whole period has passed, no earlier request counts toward the limit.
pub fn Activity.wait(self, now: Moment, period: Duration) -> Duration {
  require period > 0s

  // **The wait ends after any pause, and a whole period after any request.**
  claim match self {
    :sending => result >= period
    :quiet(since, pause) => {
      passed = max(now.micros() - since.micros(), 0) + result.micros()
      passed >= pause.micros() and passed >= period.micros()
    }
  }

  // **It's no longer than a period or the rest of the pause,** and is nothing once both are over.
  claim result <= period
    or (self is :quiet(since, pause)
      and result <= pause
      and now.micros() + result.micros() <= since.micros() + pause.micros())
  claim if self is :quiet(since, pause) and now - since >= max(pause, period) { result == 0s }

  match self {
    :sending => period
    :quiet(since, pause) => time_left(max(pause, period), since, now)
  }
}

// If the clock has been set back, it may be that no time has passed.
fn time_left(duration: Duration, since: Moment, now: Moment) -> Duration {
  passed = max(now - since, 0s)
  max(duration - passed, 0s)
}
