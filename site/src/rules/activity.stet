// Some work that's running or on hold, and the whole rule for when an interruption began.
//
// A late interruption or break drops the interruptions that began at or after its moment, since it
// leaves them no time. So each one remembers the earliest start that it has been given, however
// often it's held and resumed. Where that's unknown, it's kept.
import ./span { Second }
import ./timeline { Entry, Work }

// `began` is none for a job that was started or resumed by its own button, and for an interruption
// from a book that didn't save it.
pub data Activity { work: Work, began: Second? = none }

pub fn Activity.interruption(number: Int, at: Second) -> Activity {
  Activity { work: :unnamed(number), began: at }
}

// Work that's started by its own button is no interruption, even if it was one until then.
pub fn Activity.ordinary(work: Work) -> Activity { Activity { work } }

// An interruption that's named, or given to another job, is still that interruption.
pub fn Activity.spent_on(self, work: Work) -> Activity { Activity { ..self, work } }

// A late Back or a correction can start an interruption before the tap that began it.
pub fn Activity.begun_by(self, at: Second) -> Activity {
  Activity { ..self, began: @began.map(began => min(began, at)) }
}

// An entry is added or corrected to begin at `start`. If it may be a part of this interruption,
// that has begun by then. An entry of the same job that ended before a named one began is other
// work.
pub fn Activity.with_entry(self, entry: Entry, start: Second) -> Activity {
  is_apart = @work is :job(_) and @began is some(began) and entry.span.end < began
  if entry.work == @work and not is_apart { @begun_by(start) } else { self }
}

// Whether it stays on hold after a late interruption or break at this moment.
pub fn Activity.outlasts_late_tap(self, at: Second) -> Bool {
  @began.map(began => began < at) else true
}

// Whether a start is still known if it was before, and hasn't been made later.
pub spec fn is_no_later(began: Second?, before: Second?) -> Bool {
  if before is some(was) { began is some(start) and start <= was } else { began is none }
}
