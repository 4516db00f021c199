// An entry as it stands in its form, and the correction that the form's fields come to.
import zone { LocalTime }
import ./calendar
import ./rules/book { Book }
import ./rules/correction { Proposal }
import ./rules/span { Second, Span }
import ./rules/timeline { Entry, Work }
import ./rules/tracker { Running }

pub type Subject = new(start: Second, end: Second) | recorded(Entry) | running(Running)

// `job` is an option's value. The running entry's `end` isn't shown. The times aren't Moments,
// since a field that's tied to a Moment shows no seconds.
pub data Fields { job: Text, start: LocalTime?, end: LocalTime? }

pub const nobody: Str = "nobody"

pub fn option_for(work: Work) -> Text {
  match work {
    :job(id) => "job {id}"
    :unnamed(_) => "unnamed"
  }
}

fn Subject.work(self) -> Work? {
  match self {
    :new(_, _) => none
    :recorded(entry) => entry.work
    :running(running) => running.work
  }
}

// The entry's own work is on offer even if it's unnamed or archived, unless it has left the book.
pub fn Subject.choices(self, book: Book) -> List<Work> {
  claim every work in result { book.has(work) }

  var all = book.active_jobs().map(id => Work.job(id))
  if @work() is some(own) and book.has(own) and not all.has(own) { all.insert(0, own) }
  all
}

fn Subject.times(self, now: Second) -> (Second, Second) {
  match self {
    :new(start, end) => (start, end)
    :recorded(entry) => (entry.span.start, entry.span.end)
    :running(running) => (running.since, now)
  }
}

pub fn Subject.fields(self, now: Second) -> Fields {
  (start, end) = @times(now)
  Fields {
    job: @work().map(option_for) else "",
    start: calendar.local_time(start),
    end: calendar.local_time(end),
  }
}

// A slip in the year or the month would erase everything in between. A timer that really was left
// running for that long can still be shortened, or given to another job.
fn Subject.longest_likely(self, now: Second) -> Int {
  (start, end) = @times(now)
  max(7 * 86_400, end - start)
}

// In an hour that comes twice, a time stays on the same side of the change as the one that it
// replaces. A new entry takes the first of the two, unless its form opened on the second.
fn Subject.second_for(self, shown: LocalTime, replaced: Second) -> Second? {
  takes_first =
    self is :new(_, _) and calendar.second_showing(calendar.local_time(replaced)) == replaced
  calendar.second_showing(shown, like: if takes_first { none } else { replaced })
}

const no_such_time: Str = "The clocks skipped that time, or it's before 1970."

pub fn Subject.propose(self, fields: Fields, book: Book, now: Second) -> Proposal {
  claim if result is :ready(wanted) and wanted.picked() is some(work) { book.has(work) }

  chosen = @choices(book).first_where(work => option_for(work) == fields.job)
  began = fields.start else return :wrong("Say when it began.")
  ended = fields.end else return :wrong("Say when it ended.")
  (old_start, old_end) = @times(now)
  start = @second_for(began, old_start) else return :wrong(no_such_time)
  end = if self is :running(_) {
    now
  } else {
    @second_for(ended, old_end) else return :wrong(no_such_time)
  }

  if end - start > @longest_likely(now) {
    return :wrong("That's more than a week long. Check the dates.")
  }

  if self is :running(was) {
    work = chosen else return :wrong("Choose a job.")
    return :ready(:replace_running(was, Running { work, since: start }))
  }

  span = Span.between(start, end) else return :wrong("It has to end after it begins.")
  if fields.job == nobody { return :ready(:erase(span)) }
  work = chosen else return :wrong("Choose a job.")
  if self is :recorded(was) { return :ready(:replace(was, Entry { ..was, work, span })) }
  :ready(:add(Entry { work, span }))
}
