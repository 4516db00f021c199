// After a power cut, the page knows when it was last awake, and offers to take that time out.
import icons { Icon }
import storage
import ../calendar
import ../rules/billing
import ../rules/presence { Presence }
import ../rules/span { Span }
import ../words
import ../workday

live record = storage.slot("presence", Presence {}, shows_notice: false)
live running_since = if workday.book.is_sample { none } else { workday.book.tracker.running?.since }
live quarter_minute = workday.now / 15

task check_in {
  restart on @quarter_minute, @running_since

  // workday.now can be hours old in a tab that has just woken.
  (now, since) = (calendar.second_of(Clock.now()), @running_since)
  @record.change(it => it.check_in(now, since))
}

// An absence whose time was taken out in some other way is never asked about. If those piled up,
// the notice would search the whole book for each of them every second.
task forget_settled {
  restart on workday.today

  absences = copy @record.value.absences
  for absence in reverse absences {
    if absence.end > workday.now or counted_in(absence) > 0 { return }
    dismiss(absence)
  }
}

fn counted_in(absence: Span) -> Int {
  entries = workday.book.tracker.entries_touching(absence.start, absence.end, workday.now)
  billing.total(billing.parts_between(entries, absence.start, absence.end))
}

fn dismiss(absence: Span) {
  @record.change(it => it.absences.retain(other => other != absence))
}

pub fn leave_out(worked: Span) { @record.change(it => it.leave_out(worked)) }

fn remove(absence: Span) {
  if workday.correct(:erase(absence)) { dismiss(absence) }
}

pub view AbsenceNotice() {
  absence = @record.value.absences.last_where(it => it.end <= workday.now and counted_in(it) > 0)
    else return
  (from, to) =
    (words.time_on(workday.today, absence.start), words.time_on(workday.today, absence.end))

  // With the key, the next question has new buttons, so a double click can't answer it unseen.
  <div class="notice urgent absence" role="status" key={absence.start}>
    <Icon name={icons.zap_off}/>
    <p>
      <strong>"A power cut? "</strong>
      "This page was closed or asleep from {from} to {to}, and the clock kept counting."
    </p>
    <button class="primary small" on.click={remove(absence)}>
      "Remove {words.length(counted_in(absence))}"
    </button>
    <button class="small" on.click={dismiss(absence)}>"I was working"</button>
  </div>
}
