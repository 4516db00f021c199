// What each of the clock's buttons does, and naming an interruption. None of these changes how much
// time has been worked.
part of tracker

pub type Tap =
  | start(JobId)  // Switches to a job, and leaves the rest of what's on hold there.
  | interrupt     // Puts the running work on hold, and starts an unnamed interruption.
  | pause         // Puts the running work on hold, and starts nothing.
  | back          // Resumes whatever was last put on hold.
  | finish        // Stops, and forgets what was on hold.

// The work that the person chose, if the tap has any.
pub fn Tap.picked(self) -> Work? {
  if self is :start(job) { Work.job(job) } else { none }
}

pub fn Tracker.tap(edit self, tap: Tap, now: Second) {
  // No tap loses or rewrites time that has been worked.
  claim every second: Int {
    every work: Work {
      @counts(second, work, now) == (old self).counts(second, work, now)
    }
  }

  claim if tap is :start(job) { @running()?.work == Work.job(job) }
  claim every work: Work {
    (@running()?.work == work) == (old self).runs_after(tap, work)
  }

  // What runs next has all the time from the tap on, or from when a slow clock catches up.
  claim if @running() is some(running) { max(running.since, now) == max(old @latest(), now) }

  // Pause and Finish stop the clock, so nobody gains a second however long it's left.
  claim if tap is :pause | :finish {
    every later: Second {
      every second: Int {
        every work: Work {
          @counts(second, work, later) == (old self).counts(second, work, now)
        }
      }
    }
  }

  // An interruption begins when it first runs, and is still that interruption after Back.
  claim match tap {
    :start(job) => @began()
      == if (old @running())?.work == Work.job(job) { old @began() } else { none }
    :interrupt => @began() == @running()?.since
    :back => if (old @on_hold).last() is some(held) {
      @began() == held.began.map(began => min(began, @latest()))
    } else {
      @began() == old @began()
    }
    :pause | :finish => @began() is none
  }

  spec pile = old @on_hold
  claim match tap {
    :start(job) => if (old @running())?.work == Work.job(job) {
      @on_hold == pile
    } else {
      @on_hold == pile.filter(held => held.work != :job(job))
    }
    :interrupt | :pause => if old @turn is some(turn) {
      @on_hold == pile + [turn.activity]
    } else {
      @on_hold == pile
    }
    :back => @on_hold == pile[..max(pile.size - 1, 0)]
    :finish => @on_hold.is_empty()
  }

  if not @accepts(tap) { return }

  // A device's clock can be set back, and the new work still mustn't start inside the old.
  since = max(now, @latest())
  stopped = @stop(now)
  if tap is :interrupt | :pause and stopped is some(held) { @on_hold.push(held) }

  match tap {
    :start(job) => {
      @on_hold.retain(held => held.work != :job(job))
      @run(Activity.ordinary(:job(job)), since)
    }
    :interrupt => {
      @interruptions += 1
      @run(Activity.interruption(@interruptions, since), since)
    }
    :back => if @on_hold.pop() is some(held) { @run(held, since) }
    :pause => {}
    :finish => @on_hold.clear()
  }
}

// Whether this is the work that's to be running once the tap is made.
pub spec fn Tracker.runs_after(self, tap: Tap, work: Work) -> Bool {
  match tap {
    :start(job) => work == :job(job)
    :interrupt => work is :unnamed(number) and number == @interruptions + 1
    :back => if @on_hold.is_empty() {
      @running()?.work == work
    } else {
      @on_hold.last()?.work == work
    }
    :pause | :finish => false
  }
}

// Whether the tap would change anything.
pub fn Tracker.accepts(self, tap: Tap) -> Bool {
  match tap {
    :start(job) => @running()?.work != Work.job(job)
    :interrupt => true
    :pause => @turn is not none
    :back => not @on_hold.is_empty()
    :finish => @turn is not none or not @on_hold.is_empty()
  }
}

// Says which job an interruption was for. That covers every fragment of it, wherever it is.
pub fn Tracker.name(edit self, interruption: Int, job: JobId) {
  // The job gains just the interruption's seconds, and nobody else's time changes hands.
  claim every now: Second {
    every second: Int {
      every work: Work {
        @counts(second, work, now)
          == if (old self).counts(second, :unnamed(interruption), now) {
            work == :job(job)
          } else {
            (old self).counts(second, work, now)
          }
      }
    }
  }

  claim @began() == old @began()
  claim @on_hold == (old @on_hold).map(held => if held.work == :unnamed(interruption) {
    Activity { ..held, work: :job(job) }
  } else {
    held
  })

  (from, to) = (Work.unnamed(interruption), Work.job(job))
  @timeline.reassign(from, to)
  @on_hold = @on_hold.map(held => if held.work == from { held.spent_on(to) } else { held })
  if edit @turn is some(turn) and turn.activity.work == from {
    turn.activity = turn.activity.spent_on(to)
  }
}

// However deep the pile is, Back undoes one Interrupt or Pause.
pub proof fn back_resumes_what_was_underneath(
  before: Tracker,
  tap: Tap,
  at: Second,
  later: Second,
) {
  require before.running() is not none and tap is :interrupt | :pause

  spec resumed = after(after(before, tap, at), :back, later)
  claim resumed.running()?.work == before.running()?.work and resumed.on_hold == before.on_hold
}

fn after(take tracker: Tracker, tap: Tap, now: Second) -> Tracker {
  tracker.tap(tap, now)
  tracker
}
