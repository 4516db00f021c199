// The clock: what's running, what's on hold underneath it, and what each tap does.
import json { Json }
import ./activity { Activity }
import ./span { Second, Span }
import ./timeline { Entry, JobId, Timeline, Work }

// The entry that's still growing, as it's shown, corrected and saved.
pub data Running { work: Work, since: Second }
pub Running is Json

// An activity's turn on the clock. `since` is when it last started or resumed.
pub data Turn { activity: Activity, since: Second }

pub type Tap =
  | start(JobId)  // Switches to a job, and leaves the rest of what's on hold there.
  | interrupt     // Puts the running work on hold, and starts an unnamed interruption.
  | pause         // Puts the running work on hold, and starts nothing.
  | back          // Resumes whatever was last put on hold.
  | finish        // Stops, and forgets what was on hold.

// The work that the person chose, if the tap has any.
pub fn Tap.picked(self) -> Work? {
  if self is :start(job) { Work.job(job) } else { none }
}

// Why a correction wasn't made. `entry_changed` means that it was for an entry that's no longer
// there, as when another tab has changed it.
pub type Refusal = in_the_future | clock_is_behind | entry_changed

// The last item of `on_hold` is the top of the pile. `interruptions` is how many have been
// numbered.
pub type Tracker {
  pub readonly timeline: Timeline,
  pub readonly turn: Turn?,
  pub readonly on_hold: List<Activity>,
  pub readonly interruptions: Int,
}
  // The running work shares no second with the recorded work.
  claim if @turn is some(turn) { @timeline.end() <= turn.since }
  claim if @turn is some(turn) and turn.activity.began is some(began) { began <= turn.since }

pub fn Tracker.new() -> Tracker {
  Tracker { timeline: Timeline(), turn: none, on_hold: [], interruptions: 0 }
}

// Puts a saved tracker together again, unless its running work overlaps its timeline, or has run
// since before it began.
pub fn Tracker.resume(
  take timeline: Timeline,
  turn: Turn?,
  on_hold: [Activity],
  interruptions: Int,
) -> Tracker? {
  if turn is some(open) {
    if open.since < timeline.end() { return none }
    if open.activity.began is some(began) and open.since < began { return none }
  }

  Tracker { timeline, turn, on_hold, interruptions }
}

pub fn Tracker.running(self) -> Running? {
  claim result?.work == @turn?.activity.work and result?.since == @turn?.since

  @turn.map(turn => Running { work: turn.activity.work, since: turn.since })
}

// When the running work began, if it's an interruption.
pub spec fn Tracker.began(self) -> Second? { @turn?.activity.began }

// The work that's on hold, from the bottom up.
pub fn Tracker.pile(self) -> List<Work> { @on_hold.map(held => held.work) }

// The latest time that's on record.
pub fn Tracker.latest(self) -> Second { @turn?.since else @timeline.end() }

// The running work as far as it has got, unless it began this very second.
pub fn Tracker.open_entry(self, now: Second) -> Entry? {
  running = try @running()
  Entry { work: running.work, span: try Span.between(running.since, now), depth: @on_hold.size }
}

// The whole of each entry that has a second between two times, including the running one.
pub fn Tracker.entries_touching(self, start: Second, end: Second, now: Second) -> List<Entry> {
  claim timeline.are_in_order(result)
  claim every entry: Entry {
    result.has(entry)
      == ((@timeline.entries.has(entry) or @open_entry(now) == entry)
        and max(entry.span.start, start) < min(entry.span.end, end))
  }

  claim every second in start..end {
    every work: Work {
      timeline.gives(result, second, work) == @counts(second, work, now)
    }
  }

  var found = @timeline.entries.filter(it => max(it.span.start, start) < min(it.span.end, end))
  if @open_entry(now) is some(open) and open.part(start, end) is not none { found.push(open) }
  found
}

pub fn Tracker.tap(edit self, tap: Tap, now: Second) {
  // No tap loses or rewrites time that has been worked.
  claim every second: Int {
    every work: Work {
      @counts(second, work, now) == (old self).counts(second, work, now)
    }
  }

  claim if tap is :start(job) { @running()?.work == Work.job(job) }
  claim every work: Work {
    (@running()?.work == work) == (old self).runs_after(tap, work)
  }

  // What runs next has all the time from the tap on, or from when a slow clock catches up.
  claim if @running() is some(running) { max(running.since, now) == max(old @latest(), now) }

  // Pause and Finish stop the clock, so nobody gains a second however long it's left.
  claim if tap is :pause | :finish {
    every later: Second {
      every second: Int {
        every work: Work {
          @counts(second, work, later) == (old self).counts(second, work, now)
        }
      }
    }
  }

  // An interruption begins when it first runs, and is still that interruption after Back.
  claim match tap {
    :start(job) => @began()
      == if (old @running())?.work == Work.job(job) { old @began() } else { none }
    :interrupt => @began() == @running()?.since
    :back => if (old @on_hold).last() is some(held) {
      @began() == held.began.map(began => min(began, @latest()))
    } else {
      @began() == old @began()
    }
    :pause | :finish => @began() is none
  }

  spec pile = old @on_hold
  claim match tap {
    :start(job) => if (old @running())?.work == Work.job(job) {
      @on_hold == pile
    } else {
      @on_hold == pile.filter(held => held.work != :job(job))
    }
    :interrupt | :pause => if old @turn is some(turn) {
      @on_hold == pile + [turn.activity]
    } else {
      @on_hold == pile
    }
    :back => @on_hold == pile[..max(pile.size - 1, 0)]
    :finish => @on_hold.is_empty()
  }

  if not @accepts(tap) { return }

  // A device's clock can be set back, and the new work still mustn't start inside the old.
  since = max(now, @latest())
  stopped = @stop(now)
  if tap is :interrupt | :pause and stopped is some(held) { @on_hold.push(held) }

  match tap {
    :start(job) => {
      @on_hold.retain(held => held.work != :job(job))
      @run(Activity.ordinary(:job(job)), since)
    }
    :interrupt => {
      @interruptions += 1
      @run(Activity.interruption(@interruptions, since), since)
    }
    :back => if @on_hold.pop() is some(held) { @run(held, since) }
    :pause => {}
    :finish => @on_hold.clear()
  }
}

// Whether this is the work that's to be running once the tap is made.
pub spec fn Tracker.runs_after(self, tap: Tap, work: Work) -> Bool {
  match tap {
    :start(job) => work == :job(job)
    :interrupt => work is :unnamed(number) and number == @interruptions + 1
    :back => if @on_hold.is_empty() {
      @running()?.work == work
    } else {
      @on_hold.last()?.work == work
    }
    :pause | :finish => false
  }
}

// Whether the tap would change anything.
pub fn Tracker.accepts(self, tap: Tap) -> Bool {
  match tap {
    :start(job) => @running()?.work != Work.job(job)
    :interrupt => true
    :pause => @turn is not none
    :back => not @on_hold.is_empty()
    :finish => @turn is not none or not @on_hold.is_empty()
  }
}

// Records the running work, and returns it.
fn Tracker.stop(edit self, now: Second) -> ignorable Activity? {
  ended = @open_entry(now)
  stopped = @turn.take()
  if ended is some(entry) { @timeline.append(entry) }
  stopped?.activity
}

fn Tracker.run(edit self, activity: Activity, since: Second) {
  proved require @timeline.end() <= since

  @turn = Turn { activity: activity.begun_by(since), since }
}

// Says which job an interruption was for. That covers every fragment of it, wherever it is.
pub fn Tracker.name(edit self, interruption: Int, job: JobId) {
  // The job gains just the interruption's seconds, and nobody else's time changes hands.
  claim every now: Second {
    every second: Int {
      every work: Work {
        @counts(second, work, now)
          == if (old self).counts(second, :unnamed(interruption), now) {
            work == :job(job)
          } else {
            (old self).counts(second, work, now)
          }
      }
    }
  }

  claim @began() == old @began()
  claim @on_hold == (old @on_hold).map(held => if held.work == :unnamed(interruption) {
    Activity { ..held, work: :job(job) }
  } else {
    held
  })

  (from, to) = (Work.unnamed(interruption), Work.job(job))
  @timeline.reassign(from, to)
  @on_hold = @on_hold.map(held => if held.work == from { held.spent_on(to) } else { held })
  if edit @turn is some(turn) and turn.activity.work == from {
    turn.activity = turn.activity.spent_on(to)
  }
}

// Makes a tap that should have been made at an earlier time. Whatever has been counted since then
// is trimmed away. A late interruption or break leaves the interruptions since then with no time,
// so it doesn't hold them.
pub fn Tracker.tap_late(edit self, tap: Tap, at: Second, now: Second) {
  claim succeeds == (at <= now and old @latest() <= now)
  claim if fails { identical(self, old self) }
  claim every second in 0..at {
    every work: Work {
      @counts(second, work, now) == (old self).counts(second, work, now)
    }
  }

  claim if succeeds {
    every second in at..now {
      every work: Work { @counts(second, work, now) == (@running()?.work == work) }
    }
  }

  claim if succeeds {
    every work: Work {
      (@running()?.work == work) == (old self).runs_after(tap, work)
    }
  }

  claim if succeeds { @latest() <= at }

  // It holds what the same tap would hold now. But an interruption or a break leaves out the
  // interruptions that are known to have begun at or after its time.
  spec held_now = after(old self, tap, now).on_hold
  claim if succeeds {
    @on_hold
      == if tap is :interrupt | :pause {
        held_now.filter(held => not (held.began is some(began) and began >= at))
      } else {
        held_now
      }
  }

  // Back still goes to any work that has been running since before the interruption or the break.
  claim if succeeds
      and tap is :interrupt | :pause
      and old @running() is some(was)
      and was.since < at {
    @on_hold.last()?.work == was.work
  }

  @trim_and_tap(tap, at, now)
  if tap is :interrupt | :pause { @on_hold.retain(held => held.outlasts_late_tap(at)) }
}

fn Tracker.trim_and_tap(edit self, tap: Tap, at: Second, now: Second) {
  if at > now { fail Refusal.in_the_future }
  if @latest() > now { fail Refusal.clock_is_behind }
  if Span.between(at, now) is some(missed) { @timeline.erase(missed) }
  if at < @latest() and @turn?.activity is some(activity) {
    // A job that wasn't running yet is started by this tap, even if it has had a call since.
    @run(if tap is :start(_) { Activity.ordinary(activity.work) } else { activity }, at)
  }

  @tap(tap, at)
}

// The same for something that has both begun and ended unrecorded, such as a power cut that's over.
// The clock then carries on with what it was doing.
pub fn Tracker.tap_late_and_return(edit self, tap: Tap, at: Second, now: Second) {
  claim @turn?.activity == old @turn?.activity and @on_hold == old @on_hold
  claim succeeds == (at <= now and old @latest() <= now)
  claim if fails { identical(self, old self) } else { @latest() <= now }
  claim if succeeds {
    every second: Int {
      every work: Work {
        @counts(second, work, now)
          == if at <= second < now {
            (old self).runs_after(tap, work)
          } else {
            (old self).counts(second, work, now)
          }
      }
    }
  }

  (stopped, on_hold) = (@turn?.activity, copy @on_hold)
  @trim_and_tap(tap, at, now)
  @stop(now)
  @on_hold = on_hold
  if stopped is some(held) { @run(held, max(now, @latest())) }
}

// Gives the entry its span, which is trimmed from its neighbors and from the running work.
pub fn Tracker.add_entry(edit self, entry: Entry, now: Second) {
  claim succeeds == (entry.span.end <= now)
  claim @carries_on_from(old self, now)
  claim if fails { identical(self, old self) }
  claim if succeeds {
    every second: Int {
      every work: Work {
        @counts(second, work, now)
          == if entry.span.has(second) {
            work == entry.work
          } else {
            (old self).counts(second, work, now)
          }
      }
    }
  }

  @erase(entry.span, now)
  @timeline.put(entry)
  @backdate(entry, entry.span.start)
}

// Any interruption that the entry may be a part of is taken to have begun by `start`.
fn Tracker.backdate(edit self, entry: Entry, start: Second) {
  if edit @turn is some(turn) { turn.activity = turn.activity.with_entry(entry, start) }
  @on_hold = @on_hold.map(held => held.with_entry(entry, start))
}

// Leaves the span to nobody.
pub fn Tracker.erase(edit self, span: Span, now: Second) {
  claim succeeds == (span.end <= now)
  claim @carries_on_from(old self, now)
  claim @began() == old @began() and @on_hold == old @on_hold
  claim if fails { identical(self, old self) }
  claim if succeeds {
    every second: Int {
      every work: Work {
        @counts(second, work, now)
          == ((old self).counts(second, work, now) and not span.has(second))
      }
    }
  }

  if span.end > now { fail Refusal.in_the_future }

  // The running work is recorded as far as the span reaches, and can then be trimmed like the rest.
  if @open_entry(span.end) is some(so_far) {
    if edit @turn is some(turn) { turn.since = so_far.span.end }
    @timeline.append(so_far)
  }

  @timeline.erase(span)
}

pub fn Tracker.remove_entry(edit self, entry: Entry) {
  claim succeeds == (old @timeline).entries.has(entry)
  claim @turn == old @turn and @on_hold == old @on_hold
  claim if fails { identical(self, old self) }
  claim if succeeds {
    every second: Int {
      every work: Work {
        timeline.gives(@timeline.entries, second, work)
          == (timeline.gives((old @timeline).entries, second, work) and not entry.span.has(second))
      }
    }
  }

  if not @timeline.entries.has(entry) { fail Refusal.entry_changed }
  @timeline.erase(entry.span)
}

pub fn Tracker.replace_entry(edit self, entry: Entry, corrected: Entry, now: Second) {
  claim succeeds == (corrected.span.end <= now and (old @timeline).entries.has(entry))
  claim @carries_on_from(old self, now)
  claim if fails { identical(self, old self) }
  claim if succeeds {
    every second: Int {
      every work: Work {
        @counts(second, work, now)
          == if corrected.span.has(second) {
            work == corrected.work
          } else {
            (old self).counts(second, work, now) and not entry.span.has(second)
          }
      }
    }
  }

  if corrected.span.end > now { fail Refusal.in_the_future }
  @remove_entry(entry)
  @backdate(entry, corrected.span.start)
  @add_entry(corrected, now)
}

// Corrects what's running, or when it began. An earlier start trims the entries before it.
pub fn Tracker.replace_running(edit self, was: Running, corrected: Running, now: Second) {
  claim if fails { identical(self, old self) } else { @running() == corrected }
  claim succeeds
    == (old @running() == was and corrected.since <= now and (old @timeline).end() <= now)
  claim every second in 0..min(was.since, corrected.since) {
    every work: Work {
      @counts(second, work, now) == (old self).counts(second, work, now)
    }
  }

  claim @on_hold == old @on_hold
  claim if succeeds {
    @began() == (old @began()).map(began => min(began, corrected.since))
  }

  // A later start leaves the seconds that it gives up to nobody.
  claim if succeeds {
    every second: Int {
      every work: Work {
        @counts(second, work, now)
          == if corrected.since <= second < now {
            work == corrected.work
          } else {
            second < was.since and (old self).counts(second, work, now)
          }
      }
    }
  }

  turn = @turn else fail Refusal.entry_changed
  if @running() != was { fail Refusal.entry_changed }
  if corrected.since > now { fail Refusal.in_the_future }
  if @timeline.end() > now { fail Refusal.clock_is_behind }
  if Span.between(corrected.since, now) is some(span) { @timeline.erase(span) }
  @run(turn.activity.spent_on(corrected.work), corrected.since)
}

// Whether, as of now, the second counts toward the work.
pub spec fn Tracker.counts(self, second: Int, work: Work, now: Second) -> Bool {
  timeline.gives(@timeline.entries, second, work)
    or (@turn is some(turn) and turn.activity.work == work and turn.since <= second < now)
}

// Whether the same work is on hold, and the same work gets each second from now on. An
// interruption may have been given an earlier start.
spec fn Tracker.carries_on_from(self, before: Tracker, now: Second) -> Bool {
  @running()?.work == before.running()?.work
    and @pile() == before.pile()
    and activity.is_no_later(@began(), before.began())
    and (every i, held in @on_hold { activity.is_no_later(held.began, before.on_hold[i].began) })
    and (@running() is none or max(@latest(), now) == max(before.latest(), now))
}

pub proof fn no_second_belongs_to_two_jobs(
  tracker: Tracker,
  second: Int,
  one: Work,
  other: Work,
  now: Second,
) {
  require tracker.counts(second, one, now) and tracker.counts(second, other, now)
  claim one == other
}

// However deep the pile is, Back undoes one Interrupt or Pause.
pub proof fn back_resumes_what_was_underneath(
  before: Tracker,
  tap: Tap,
  at: Second,
  later: Second,
) {
  require before.running() is not none and tap is :interrupt | :pause

  spec resumed = after(after(before, tap, at), :back, later)
  claim resumed.running()?.work == before.running()?.work and resumed.on_hold == before.on_hold
}

fn after(take tracker: Tracker, tap: Tap, now: Second) -> Tracker {
  tracker.tap(tap, now)
  tracker
}
