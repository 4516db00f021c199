// A correction as a value, so that the page can show what it would do before making it.
import ./span { Second, Span }
import ./timeline { Entry, Work }
import ./tracker { Running, Tap, Tracker }

pub type Correction =
  | tap_late(tap: Tap, at: Second)
  | tap_late_and_return(tap: Tap, at: Second)
  | add(Entry)
  | erase(Span)
  | replace(was: Entry, corrected: Entry)
  | remove(Entry)
  | replace_running(was: Running, corrected: Running)

// What a form's fields come to: a correction, or the reason that they don't make one.
pub type Proposal = ready(Correction) | wrong(Text)

// The work that the person chose to give time to, if any.
pub fn Correction.picked(self) -> Work? {
  match self {
    :tap_late(tap, _) | :tap_late_and_return(tap, _) => tap.picked()
    :add(entry) | :replace(_, entry) => entry.work
    :replace_running(_, corrected) => corrected.work
    :erase(_) | :remove(_) => none
  }
}

// The time that the person says they were working, if any.
pub fn Correction.worked(self, now: Second) -> Span? {
  match self {
    :tap_late(tap, at) | :tap_late_and_return(tap, at) => if tap is :pause | :finish {
      none
    } else {
      Span.between(at, now)
    }
    :add(entry) | :replace(_, entry) => entry.span
    :replace_running(_, corrected) => Span.between(corrected.since, now)
    :erase(_) | :remove(_) => none
  }
}

// The stretches of time that it can change.
pub fn Correction.reach(self, now: Second) -> List<Span> {
  match self {
    :tap_late(_, at) | :tap_late_and_return(_, at) => from_then_on(at, now)
    :add(entry) | :remove(entry) => [entry.span]
    :erase(span) => [span]
    :replace(was, corrected) => [was.span, corrected.span]
    :replace_running(was, corrected) => from_then_on(min(was.since, corrected.since), now)
  }
}

fn from_then_on(start: Second, now: Second) -> List<Span> {
  [Span.between(start, now) else return []]
}

// Nothing calls this: it's here to be proved.
pub fn a_correction_stays_in_its_reach(edit clock: Tracker, wanted: Correction, now: Second) {
  claim every second: Second {
    every work: Work {
      clock.counts(second, work, now) == (old clock).counts(second, work, now)
        or any span in wanted.reach(now) { span.has(second) }
    }
  }

  wanted.apply(edit clock, now)
}

pub fn Correction.apply(self, edit clock: Tracker, now: Second) {
  match self {
    :tap_late(tap, at) => clock.tap_late(tap, at, now)
    :tap_late_and_return(tap, at) => clock.tap_late_and_return(tap, at, now)
    :add(entry) => clock.add_entry(entry, now)
    :erase(span) => clock.erase(span, now)
    :replace(was, corrected) => clock.replace_entry(was, corrected, now)
    :remove(entry) => clock.remove_entry(entry)
    :replace_running(was, corrected) => clock.replace_running(was, corrected, now)
  }
}

// How many seconds each piece of work would gain or lose, with the largest loss first.
pub fn Correction.effects(self, before: Tracker, now: Second) -> List<(Work, Int)> {
  // A preview is refused just when the correction is.
  claim succeeds == (@outcome(before, now) is not none)

  // It lists each piece of work whose total the correction changes, once, and by just that much.
  claim if succeeds and @outcome(before, now) is some(saved) {
    every work: Work {
      every gain: Int {
        result.has((work, gain))
          == (gain != 0 and gain == total_for(saved, work, now) - total_for(before, work, now))
      }
    }
  }

  claim if succeeds {
    every later in 0..result.size {
      every earlier in 0..later {
        result[earlier].0 != result[later].0 and result[earlier].1 <= result[later].1
      }
    }
  }

  var after = copy before
  @apply(edit after, now)

  var gains = totals(after, now)
  had = totals(before, now)
  for work, seconds in had {
    invariant every other: Work {
      (gains.get(other) else 0)
        == total_for(after, other, now)
          - (if _rest.has(other) { 0 } else { total_for(before, other, now) })
    }

    gains.get_or_insert(work, 0) -= seconds
  }

  gains
    .map((work, gain) => (work, gain))
    .filter(effect => effect.1 != 0)
    .sorted_by(effect => effect.1)
}

// The clock as Save leaves it, or none if Save is refused.
fn Correction.outcome(self, take clock: Tracker, now: Second) -> Tracker? {
  @apply(edit clock, now) catch _ { return none }
  clock
}

spec fn total_for(clock: Tracker, work: Work, now: Second) -> Int {
  recorded = recorded_for(clock.timeline.entries, work)
  if clock.turn is some(turn) and turn.activity.work == work {
    recorded + max(now - turn.since, 0)
  } else {
    recorded
  }
}

spec fn recorded_for(entries: [Entry], work: Work) -> Int {
  entries.sum(entry => if entry.work == work { entry.span.end - entry.span.start } else { 0 })
}

fn totals(clock: Tracker, now: Second) -> Map<Work, Int> {
  claim every work: Work { (result.get(work) else 0) == total_for(clock, work, now) }

  var seconds = Map<Work, Int>()
  for at, entry in clock.timeline.entries {
    invariant every work: Work {
      (seconds.get(work) else 0) == recorded_for(clock.timeline.entries[..at], work)
    }

    seconds.get_or_insert(entry.work, 0) += entry.span.length()
  }

  if clock.open_entry(now) is some(open) {
    seconds.get_or_insert(open.work, 0) += open.span.length()
  }

  seconds
}

test "a late switch shows what each job loses and gains" {
  var clock = Tracker()
  clock.tap(:start(1), 0)
  clock.tap(:start(2), 50)
  expect Correction.tap_late(:start(3), 30).effects(clock, 60)
    == [(:job(1), -20), (:job(2), -10), (:job(3), 30)]
}
