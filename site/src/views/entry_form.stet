// Adds an entry, or corrects one. Its neighbors are trimmed to make room.
import time { Date }
import ../calendar
import ../entry_draft { Subject, nobody, option_for }
import ../rules/timeline { Entry }
import ../rules/tracker { Running }
import ../words
import ../workday
import ./correction_form { CorrectionForm }

var open_subject: Subject? = none

pub fn correct(entry: Entry) {
  as_running = Running { work: entry.work, since: entry.span.start }
  @open_subject = if workday.book.tracker.running() == as_running {
    Subject.running(as_running)
  } else {
    Subject.recorded(entry)
  }
}

// A new entry starts out as the last half hour, or on an earlier day as the half hour before noon.
pub fn add_on(date: Date) {
  end = if date == workday.today {
    workday.now / 60 * 60
  } else {
    calendar.midnight(date, calendar.here) + 12 * 3600
  }

  // A device's clock may have been reset to the start of 1970.
  start = max(end - 1800, 0)
  @open_subject = Subject.new(start, start + 1800)
}

pub view EntryDialog() {
  if @open_subject is some(subject) {
    <EntryForm subject={subject} on.close={@open_subject = none}/>
  }
}

view EntryForm(subject: Subject, on.close) {
  var fields = subject.fields(workday.now)
  live is_new = subject is :new(_, _)

  fn delete(entry: Entry) {
    if workday.correct(:remove(entry)) { on.close() }
  }

  <CorrectionForm
    title={if @is_new { "Add an entry" } else { "Correct an entry" }}
    proposal={subject.propose(@fields, workday.book, workday.now)}
    on.close={on.close()}
  >
    view buttons() {
      if subject is :recorded(entry) {
        <button
          type="button"
          class="ghost danger"
          style.margin-inline-end="auto"
          on.click={delete(entry)}
        >
          "Delete"
        </button>
      }
    }
    <label>
      "Spent on"
      <select value={edit @fields.job}>
        if @is_new {
          <option value="">"Choose a job…"</option>
          <option value={nobody}>"Nothing: a power cut or a break"</option>
        }
        for work in subject.choices(workday.book) key option_for(work) {
          <option value={option_for(work)}>{words.label(workday.book, work).in_full()}</option>
        }
      </select>
    </label>
    <label>"Began" <input type="datetime-local" step="1" value={edit @fields.start}/></label>
    if subject is not :running(_) {
      <label>"Ended" <input type="datetime-local" step="1" value={edit @fields.end}/></label>
    }
  </CorrectionForm>
}
