// The clock: what's running, what's on hold underneath it, and what each tap does.
import json { Json }
import ./span { Second, Span }
import ./timeline { Entry, JobId, Timeline, Work }

pub data Running { work: Work, since: Second }
pub Running is Json

// Some work on the pile. If it's an interruption, named or not, `began` is the earliest start that
// it has been given. That's none for a job that was started or resumed by its own button, and for
// an interruption from a book that didn't save it.
pub data Held { work: Work, began: Second? = none }

pub type Tap =
  | start(JobId)  // Switches to a job, and leaves the rest of what's on hold there.
  | interrupt     // Puts the running work on hold, and starts an unnamed interruption.
  | pause         // Puts the running work on hold, and starts nothing.
  | back          // Resumes whatever was last put on hold.
  | finish        // Stops, and forgets what was on hold.

// The work that the person chose, if the tap has any.
pub fn Tap.picked(self) -> Work? {
  if self is :start(job) { Work.job(job) } else { none }
}

// Why a correction wasn't made. `entry_changed` means that it was for an entry that's no longer
// there, as when another tab has changed it.
pub type Refusal = in_the_future | clock_is_behind | entry_changed

// The last item of `on_hold` is the top of the pile. `interruptions` is how many have been
// numbered. `began` is as in Held, for the running work, whose `since` moves each time it resumes.
pub type Tracker {
  pub readonly timeline: Timeline,
  pub readonly running: Running?,
  pub readonly began: Second?,
  pub readonly on_hold: List<Held>,
  pub readonly interruptions: Int,
}
  // The running work shares no second with the recorded work.
  claim if @running is some(running) { @timeline.end() <= running.since }
  claim if @began is some(began) { @running is some(running) and began <= running.since }

pub fn Tracker.new() -> Tracker {
  Tracker { timeline: Timeline(), running: none, began: none, on_hold: [], interruptions: 0 }
}

// Puts a saved tracker together again, unless its running work overlaps its timeline, or has run
// since before it began.
pub fn Tracker.resume(
  take timeline: Timeline,
  running: Running?,
  began: Second?,
  on_hold: [Held],
  interruptions: Int,
) -> Tracker? {
  if running is some(open) and open.since < timeline.end() { return none }
  if began is some(first) and (try running).since < first { return none }
  Tracker { timeline, running, began, on_hold, interruptions }
}

// The work that's on hold, from the bottom up.
pub fn Tracker.pile(self) -> List<Work> { @on_hold.map(held => held.work) }

// The running work as it would be held.
fn Tracker.to_hold(self) -> Held? { Held { work: (try @running).work, began: @began } }

// The latest time that's on record.
pub fn Tracker.latest(self) -> Second { @running?.since else @timeline.end() }

// The running work as far as it has got, unless it began this very second.
pub fn Tracker.open_entry(self, now: Second) -> Entry? {
  running = try @running
  Entry { work: running.work, span: try Span.between(running.since, now), depth: @on_hold.size }
}

// The whole of each entry that has a second between two times, including the running one.
pub fn Tracker.entries_touching(self, start: Second, end: Second, now: Second) -> List<Entry> {
  claim timeline.are_in_order(result)
  claim every entry: Entry {
    result.has(entry)
      == ((@timeline.entries.has(entry) or @open_entry(now) == entry)
        and max(entry.span.start, start) < min(entry.span.end, end))
  }

  claim every second in start..end {
    every work: Work {
      timeline.gives(result, second, work) == @counts(second, work, now)
    }
  }

  var found = @timeline.entries.filter(it => max(it.span.start, start) < min(it.span.end, end))
  if @open_entry(now) is some(open) and open.part(start, end) is not none { found.push(open) }
  found
}

pub fn Tracker.tap(edit self, tap: Tap, now: Second) {
  // No tap loses or rewrites time that has been worked.
  claim every second: Int {
    every work: Work {
      @counts(second, work, now) == (old self).counts(second, work, now)
    }
  }

  claim if tap is :start(job) { @running?.work == Work.job(job) }
  claim every work: Work { (@running?.work == work) == (old self).runs_after(tap, work) }

  // What runs next has all the time from the tap on, or from when a slow clock catches up.
  claim if @running is some(running) { max(running.since, now) == max(old @latest(), now) }

  // Pause and Finish stop the clock, so nobody gains a second however long it's left.
  claim if tap is :pause | :finish {
    every later: Second {
      every second: Int {
        every work: Work {
          @counts(second, work, later) == (old self).counts(second, work, now)
        }
      }
    }
  }

  // An interruption begins when it first runs, and is still that interruption after Back.
  claim match tap {
    :start(job) => @began == if (old @running)?.work == Work.job(job) { old @began } else { none }
    :interrupt => @began == @running?.since
    :back => if (old @on_hold).last() is some(held) {
      @began == held.began.map(began => min(began, @latest()))
    } else {
      @began == old @began
    }
    :pause | :finish => @began is none
  }

  spec pile = old @on_hold
  claim match tap {
    :start(job) => if (old @running)?.work == Work.job(job) {
      @on_hold == pile
    } else {
      @on_hold == pile.filter(held => held.work != :job(job))
    }
    :interrupt | :pause => if old @running is some(held) {
      @on_hold == pile + [Held { work: held.work, began: old @began }]
    } else {
      @on_hold == pile
    }
    :back => @on_hold == pile[..max(pile.size - 1, 0)]
    :finish => @on_hold.is_empty()
  }

  if not @accepts(tap) { return }

  // A device's clock can be set back, and the new work still mustn't start inside the old.
  since = max(now, @latest())
  stopped = @to_hold()
  @stop(now)
  if tap is :interrupt | :pause and stopped is some(held) { @on_hold.push(held) }

  match tap {
    :start(job) => {
      @on_hold.retain(held => held.work != :job(job))
      @running = Running { work: :job(job), since }
    }
    :interrupt => {
      @interruptions += 1
      @running = Running { work: :unnamed(@interruptions), since }
      @began = since
    }
    :back => if @on_hold.pop() is some(held) { @run(held, since) }
    :pause => {}
    :finish => @on_hold.clear()
  }
}

// Whether this is the work that's to be running once the tap is made.
pub spec fn Tracker.runs_after(self, tap: Tap, work: Work) -> Bool {
  match tap {
    :start(job) => work == :job(job)
    :interrupt => work is :unnamed(number) and number == @interruptions + 1
    :back => if @on_hold.is_empty() {
      @running?.work == work
    } else {
      @on_hold.last()?.work == work
    }
    :pause | :finish => false
  }
}

// Whether the tap would change anything.
pub fn Tracker.accepts(self, tap: Tap) -> Bool {
  match tap {
    :start(job) => @running?.work != Work.job(job)
    :interrupt => true
    :pause => @running is not none
    :back => not @on_hold.is_empty()
    :finish => @running is not none or not @on_hold.is_empty()
  }
}

fn Tracker.stop(edit self, now: Second) {
  ended = @open_entry(now)
  @running = none
  @began = none
  if ended is some(entry) { @timeline.append(entry) }
}

// A late Back or a correction can start an interruption before the tap that began it.
fn Tracker.run(edit self, held: Held, since: Second) {
  proved require @timeline.end() <= since

  @running = Running { work: held.work, since }
  @began = held.begun_by(since).began
}

fn Held.begun_by(self, at: Second) -> Held {
  Held { ..self, began: @began.map(began => min(began, at)) }
}

// Says which job an interruption was for. That covers every fragment of it, wherever it is.
pub fn Tracker.name(edit self, interruption: Int, job: JobId) {
  // The job gains just the interruption's seconds, and nobody else's time changes hands.
  claim every now: Second {
    every second: Int {
      every work: Work {
        @counts(second, work, now)
          == if (old self).counts(second, :unnamed(interruption), now) {
            work == :job(job)
          } else {
            (old self).counts(second, work, now)
          }
      }
    }
  }

  claim @began == old @began
  claim @on_hold == (old @on_hold).map(held => if held.work == :unnamed(interruption) {
    Held { ..held, work: :job(job) }
  } else {
    held
  })

  (from, to) = (Work.unnamed(interruption), Work.job(job))
  @timeline.reassign(from, to)
  @on_hold = @on_hold.map(held => if held.work == from { Held { ..held, work: to } } else { held })
  if edit @running is some(running) and running.work == from { running.work = to }
}

// Makes a tap that should have been made at an earlier time. Whatever has been counted since then
// is trimmed away. A late interruption or break leaves the interruptions since then with no time,
// so it doesn't hold them.
pub fn Tracker.tap_late(edit self, tap: Tap, at: Second, now: Second) {
  claim succeeds == (at <= now and old @latest() <= now)
  claim if fails { identical(self, old self) }
  claim every second in 0..at {
    every work: Work {
      @counts(second, work, now) == (old self).counts(second, work, now)
    }
  }

  claim if succeeds {
    every second in at..now {
      every work: Work { @counts(second, work, now) == (@running?.work == work) }
    }
  }

  claim if succeeds {
    every work: Work { (@running?.work == work) == (old self).runs_after(tap, work) }
  }

  claim if succeeds { @latest() <= at }

  // It holds what the same tap would hold now. But an interruption or a break leaves out the
  // interruptions that are known to have begun at or after its time.
  spec held_now = after(old self, tap, now).on_hold
  claim if succeeds {
    @on_hold
      == if tap is :interrupt | :pause {
        held_now.filter(held => not (held.began is some(began) and began >= at))
      } else {
        held_now
      }
  }

  // Back still goes to any work that has been running since before the interruption or the break.
  claim if succeeds
      and tap is :interrupt | :pause
      and old @running is some(was)
      and was.since < at {
    @on_hold.last()?.work == was.work
  }

  @trim_and_tap(tap, at, now)
  if tap is :interrupt | :pause {
    @on_hold.retain(held => held.began.map(began => began < at) else true)
  }
}

fn Tracker.trim_and_tap(edit self, tap: Tap, at: Second, now: Second) {
  if at > now { fail Refusal.in_the_future }
  if @latest() > now { fail Refusal.clock_is_behind }
  if Span.between(at, now) is some(missed) { @timeline.erase(missed) }
  if at < @latest() and @to_hold() is some(held) {
    @run(held, at)

    // A job that wasn't running yet is started by this tap, even if it has had a call since.
    if tap is :start(_) { @began = none }
  }

  @tap(tap, at)
}

// The same for something that has both begun and ended unrecorded, such as a power cut that's over.
// The clock then carries on with what it was doing.
pub fn Tracker.tap_late_and_return(edit self, tap: Tap, at: Second, now: Second) {
  claim @running?.work == old @running?.work and @began == old @began and @on_hold == old @on_hold
  claim succeeds == (at <= now and old @latest() <= now)
  claim if fails { identical(self, old self) } else { @latest() <= now }
  claim if succeeds {
    every second: Int {
      every work: Work {
        @counts(second, work, now)
          == if at <= second < now {
            (old self).runs_after(tap, work)
          } else {
            (old self).counts(second, work, now)
          }
      }
    }
  }

  (stopped, on_hold) = (@to_hold(), copy @on_hold)
  @trim_and_tap(tap, at, now)
  @stop(now)
  @on_hold = on_hold
  if stopped is some(held) { @run(held, max(now, @latest())) }
}

// Gives the entry its span, which is trimmed from its neighbors and from the running work.
pub fn Tracker.add_entry(edit self, entry: Entry, now: Second) {
  claim succeeds == (entry.span.end <= now)
  claim @carries_on_from(old self, now)
  claim if fails { identical(self, old self) }
  claim if succeeds {
    every second: Int {
      every work: Work {
        @counts(second, work, now)
          == if entry.span.has(second) {
            work == entry.work
          } else {
            (old self).counts(second, work, now)
          }
      }
    }
  }

  @erase(entry.span, now)
  @timeline.put(entry)
  @backdate(entry, entry.span.start)
}

// Any interruption that the entry may be a part of is taken to have begun by `start`.
fn Tracker.backdate(edit self, entry: Entry, start: Second) {
  @began = @to_hold()?.backdated(entry, start).began
  @on_hold = @on_hold.map(held => held.backdated(entry, start))
}

// An entry of the same job that ended before a named interruption began is some other work.
fn Held.backdated(self, entry: Entry, start: Second) -> Held {
  is_apart = @work is :job(_) and @began is some(began) and entry.span.end < began
  if entry.work == @work and not is_apart { @begun_by(start) } else { self }
}

// Leaves the span to nobody.
pub fn Tracker.erase(edit self, span: Span, now: Second) {
  claim succeeds == (span.end <= now)
  claim @carries_on_from(old self, now)
  claim @began == old @began and @on_hold == old @on_hold
  claim if fails { identical(self, old self) }
  claim if succeeds {
    every second: Int {
      every work: Work {
        @counts(second, work, now)
          == ((old self).counts(second, work, now) and not span.has(second))
      }
    }
  }

  if span.end > now { fail Refusal.in_the_future }

  // The running work is recorded as far as the span reaches, and can then be trimmed like the rest.
  if @open_entry(span.end) is some(so_far) {
    @running = Running { work: so_far.work, since: so_far.span.end }
    @timeline.append(so_far)
  }

  @timeline.erase(span)
}

pub fn Tracker.remove_entry(edit self, entry: Entry) {
  claim succeeds == (old @timeline).entries.has(entry)
  claim @running == old @running and @began == old @began and @on_hold == old @on_hold
  claim if fails { identical(self, old self) }
  claim if succeeds {
    every second: Int {
      every work: Work {
        timeline.gives(@timeline.entries, second, work)
          == (timeline.gives((old @timeline).entries, second, work) and not entry.span.has(second))
      }
    }
  }

  if not @timeline.entries.has(entry) { fail Refusal.entry_changed }
  @timeline.erase(entry.span)
}

pub fn Tracker.replace_entry(edit self, entry: Entry, corrected: Entry, now: Second) {
  claim succeeds == (corrected.span.end <= now and (old @timeline).entries.has(entry))
  claim @carries_on_from(old self, now)
  claim if fails { identical(self, old self) }
  claim if succeeds {
    every second: Int {
      every work: Work {
        @counts(second, work, now)
          == if corrected.span.has(second) {
            work == corrected.work
          } else {
            (old self).counts(second, work, now) and not entry.span.has(second)
          }
      }
    }
  }

  if corrected.span.end > now { fail Refusal.in_the_future }
  @remove_entry(entry)
  @backdate(entry, corrected.span.start)
  @add_entry(corrected, now)
}

// Corrects what's running, or when it began. An earlier start trims the entries before it.
pub fn Tracker.replace_running(edit self, was: Running, corrected: Running, now: Second) {
  claim if fails { identical(self, old self) } else { @running == corrected }
  claim succeeds
    == (old @running == was and corrected.since <= now and (old @timeline).end() <= now)
  claim every second in 0..min(was.since, corrected.since) {
    every work: Work {
      @counts(second, work, now) == (old self).counts(second, work, now)
    }
  }

  claim @on_hold == old @on_hold
  claim if succeeds {
    @began == (old @began).map(began => min(began, corrected.since))
  }

  // A later start leaves the seconds that it gives up to nobody.
  claim if succeeds {
    every second: Int {
      every work: Work {
        @counts(second, work, now)
          == if corrected.since <= second < now {
            work == corrected.work
          } else {
            second < was.since and (old self).counts(second, work, now)
          }
      }
    }
  }

  if @running != was { fail Refusal.entry_changed }
  if corrected.since > now { fail Refusal.in_the_future }
  if @timeline.end() > now { fail Refusal.clock_is_behind }
  if Span.between(corrected.since, now) is some(span) { @timeline.erase(span) }
  @run(Held { work: corrected.work, began: @began }, corrected.since)
}

// Whether, as of now, the second counts toward the work.
pub spec fn Tracker.counts(self, second: Int, work: Work, now: Second) -> Bool {
  timeline.gives(@timeline.entries, second, work)
    or (@running is some(running) and running.work == work and running.since <= second < now)
}

// Whether the same work is on hold, and the same work gets each second from now on. An
// interruption may have been given an earlier start.
spec fn Tracker.carries_on_from(self, before: Tracker, now: Second) -> Bool {
  @running?.work == before.running?.work
    and @pile() == before.pile()
    and is_no_later(@began, before.began)
    and (every i, held in @on_hold { is_no_later(held.began, before.on_hold[i].began) })
    and (@running is none or max(@latest(), now) == max(before.latest(), now))
}

spec fn is_no_later(began: Second?, before: Second?) -> Bool {
  if before is some(was) { began is some(start) and start <= was } else { began is none }
}

pub proof fn no_second_belongs_to_two_jobs(
  tracker: Tracker,
  second: Int,
  one: Work,
  other: Work,
  now: Second,
) {
  require tracker.counts(second, one, now) and tracker.counts(second, other, now)
  claim one == other
}

// However deep the pile is, Back undoes one Interrupt or Pause.
pub proof fn back_resumes_what_was_underneath(
  before: Tracker,
  tap: Tap,
  at: Second,
  later: Second,
) {
  require before.running is not none and tap is :interrupt | :pause

  spec resumed = after(after(before, tap, at), :back, later)
  claim resumed.running?.work == before.running?.work and resumed.on_hold == before.on_hold
}

fn after(take tracker: Tracker, tap: Tap, now: Second) -> Tracker {
  tracker.tap(tap, now)
  tracker
}
