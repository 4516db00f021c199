// Adds an entry, or corrects one. Its neighbors are trimmed to make room.
import time { Date }
import zone { LocalTime }
import ../calendar
import ../rules/span { Second, Span }
import ../rules/timeline { Entry, Work }
import ../rules/tracker { Running }
import ../words
import ../workday
import ./correction_form { CorrectionForm, Proposal }

type Subject = new(start: Second, end: Second) | recorded(Entry) | running(Running)

var open_subject: Subject? = none

pub fn correct(entry: Entry) {
  as_running = Running { work: entry.work, since: entry.span.start }
  @open_subject = if workday.book.tracker.running == as_running {
    Subject.running(as_running)
  } else {
    Subject.recorded(entry)
  }
}

// A new entry starts out as the last half hour, or on an earlier day as the half hour before noon.
pub fn add_on(date: Date) {
  end = if date == workday.today {
    workday.now / 60 * 60
  } else {
    calendar.midnight(date, calendar.here) + 12 * 3600
  }

  @open_subject = Subject.new(end - 1800, end)
}

pub view EntryDialog() {
  if @open_subject is some(subject) {
    <EntryForm subject={subject} on.close={@open_subject = none}/>
  }
}

// `job` is an option's value. The running entry's `end` isn't shown. The times aren't Moments,
// since a field that's tied to a Moment shows no seconds.
data Fields { job: Text, start: LocalTime?, end: LocalTime? }

const nobody: Str = "nobody"

fn option_for(work: Work) -> Text {
  match work {
    :job(id) => "job {id}"
    :unnamed(_) => "unnamed"
  }
}

fn Subject.work(self) -> Work? {
  match self {
    :new(_, _) => none
    :recorded(entry) => entry.work
    :running(running) => running.work
  }
}

// The entry's own work is always on offer, even if it's unnamed or archived.
fn Subject.choices(self) -> List<Work> {
  var all = workday.book.active_jobs().map(id => Work.job(id))
  if @work() is some(own) and not all.has(own) { all.insert(0, own) }
  all
}

fn Subject.times(self) -> (Second, Second) {
  match self {
    :new(start, end) => (start, end)
    :recorded(entry) => (entry.span.start, entry.span.end)
    :running(running) => (running.since, workday.now)
  }
}

fn Subject.fields(self) -> Fields {
  (start, end) = @times()
  Fields {
    job: @work().map(option_for) else "",
    start: calendar.local_time(start),
    end: calendar.local_time(end),
  }
}

// A slip in the year or the month would erase everything in between. A timer that really was left
// running for that long can still be shortened, or given to another job.
fn Subject.longest_likely(self) -> Int {
  (start, end) = @times()
  max(7 * 86_400, end - start)
}

// In an hour that comes twice, a time stays on the same side of the change as the one that it
// replaces. A new entry takes the first of the two, unless its form opened on the second.
fn Subject.second_for(self, shown: LocalTime, replaced: Second) -> Second? {
  takes_first =
    self is :new(_, _) and calendar.second_showing(calendar.local_time(replaced)) == replaced
  calendar.second_showing(shown, like: if takes_first { none } else { replaced })
}

const no_such_time: Str = "The clocks skipped that time, or it's before 1970."

fn Subject.propose(self, fields: Fields) -> Proposal {
  chosen = @choices().first_where(work => option_for(work) == fields.job)
  began = fields.start else return :wrong("Say when it began.")
  ended = fields.end else return :wrong("Say when it ended.")
  (old_start, old_end) = @times()
  start = @second_for(began, old_start) else return :wrong(no_such_time)
  end = @second_for(ended, old_end) else return :wrong(no_such_time)
  if end - start > @longest_likely() {
    return :wrong("That's more than a week long. Check the dates.")
  }

  if self is :running(was) {
    work = chosen else return :wrong("Choose a job.")
    return :ready(:replace_running(was, Running { work, since: start }))
  }

  span = Span.between(start, end) else return :wrong("It has to end after it begins.")
  if fields.job == nobody { return :ready(:erase(span)) }
  work = chosen else return :wrong("Choose a job.")
  if self is :recorded(was) { return :ready(:replace(was, Entry { ..was, work, span })) }
  :ready(:add(Entry { work, span }))
}

view EntryForm(subject: Subject, on.close) {
  var fields = subject.fields()
  live is_new = subject is :new(_, _)

  fn delete(entry: Entry) {
    // The dialog stays open after a refusal, and its preview gives the reason.
    workday.correct(:remove(entry)) catch _ { return }
    on.close()
  }

  <CorrectionForm
    title={if @is_new { "Add an entry" } else { "Correct an entry" }}
    proposal={subject.propose(@fields)}
    on.close={on.close()}
  >
    view buttons() {
      if subject is :recorded(entry) {
        <button
          type="button"
          class="ghost danger"
          style.margin-inline-end="auto"
          on.click={delete(entry)}
        >
          "Delete"
        </button>
      }
    }
    <label>
      "Spent on"
      <select value={edit @fields.job}>
        if @is_new {
          <option value="">"Choose a job…"</option>
          <option value={nobody}>"Nothing: a power cut or a break"</option>
        }
        for work in subject.choices() key option_for(work) {
          <option value={option_for(work)}>{words.label(workday.book, work).in_full()}</option>
        }
      </select>
    </label>
    <label>"Began" <input type="datetime-local" step="1" value={edit @fields.start}/></label>
    if subject is not :running(_) {
      <label>"Ended" <input type="datetime-local" step="1" value={edit @fields.end}/></label>
    }
  </CorrectionForm>
}
