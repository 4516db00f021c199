// Taps that should have been made some while ago, as when the power went.
part of tracker

// Makes a tap that should have been made at an earlier time. Whatever has been counted since then
// is trimmed away. A late interruption or break leaves the interruptions since then with no time,
// so it doesn't hold them.
pub fn Tracker.tap_late(edit self, tap: Tap, at: Second, now: Second) {
  claim succeeds == (at <= now and old @latest() <= now)
  claim if fails { identical(self, old self) }
  claim every second in 0..at {
    every work: Work {
      @counts(second, work, now) == (old self).counts(second, work, now)
    }
  }

  claim if succeeds {
    every second in at..now {
      every work: Work { @counts(second, work, now) == (@running()?.work == work) }
    }
  }

  claim if succeeds {
    every work: Work {
      (@running()?.work == work) == (old self).runs_after(tap, work)
    }
  }

  claim if succeeds { @latest() <= at }

  // It holds what the same tap would hold now. But an interruption or a break leaves out the
  // interruptions that are known to have begun at or after its time.
  spec held_now = after(old self, tap, now).on_hold
  claim if succeeds {
    @on_hold
      == if tap is :interrupt | :pause {
        held_now.filter(held => not (held.began is some(began) and began >= at))
      } else {
        held_now
      }
  }

  // Back still goes to any work that has been running since before the interruption or the break.
  claim if succeeds
      and tap is :interrupt | :pause
      and old @running() is some(was)
      and was.since < at {
    @on_hold.last()?.work == was.work
  }

  @trim_and_tap(tap, at, now)
  if tap is :interrupt | :pause { @on_hold.retain(held => held.outlasts_late_tap(at)) }
}

fn Tracker.trim_and_tap(edit self, tap: Tap, at: Second, now: Second) {
  if at > now { fail Refusal.in_the_future }
  if @latest() > now { fail Refusal.clock_is_behind }
  if Span.between(at, now) is some(missed) { @timeline.erase(missed) }
  if at < @latest() and @turn?.activity is some(activity) {
    // A job that wasn't running yet is started by this tap, even if it has had a call since.
    @run(if tap is :start(_) { Activity.ordinary(activity.work) } else { activity }, at)
  }

  @tap(tap, at)
}

// The same for something that has both begun and ended unrecorded, such as a power cut that's over.
// The clock then carries on with what it was doing.
pub fn Tracker.tap_late_and_return(edit self, tap: Tap, at: Second, now: Second) {
  claim @turn?.activity == old @turn?.activity and @on_hold == old @on_hold
  claim succeeds == (at <= now and old @latest() <= now)
  claim if fails { identical(self, old self) } else { @latest() <= now }
  claim if succeeds {
    every second: Int {
      every work: Work {
        @counts(second, work, now)
          == if at <= second < now {
            (old self).runs_after(tap, work)
          } else {
            (old self).counts(second, work, now)
          }
      }
    }
  }

  (stopped, on_hold) = (@turn?.activity, copy @on_hold)
  @trim_and_tap(tap, at, now)
  @stop(now)
  @on_hold = on_hold
  if stopped is some(held) { @run(held, max(now, @latest())) }
}
