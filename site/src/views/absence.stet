// After a power cut, the page knows when it was last awake, and offers to take that time out.
import icons { Icon }
import ../absences
import ../rules/span { Span }
import ../words
import ../workday

fn remove(absence: Span) {
  if workday.correct(:erase(absence)) { absences.dismiss(absence) }
}

pub view AbsenceNotice() {
  absence = absences.question else return
  (from, to) =
    (words.time_on(workday.today, absence.start), words.time_on(workday.today, absence.end))

  // With the key, the next question has new buttons, so a double click can't answer it unseen.
  <div class="notice urgent absence" role="status" key={absence.start}>
    <Icon name={icons.zap_off}/>
    <p>
      <strong>"A power cut? "</strong>
      "This page was closed or asleep from {from} to {to}, and the clock kept counting."
    </p>
    <button class="primary small" on.click={remove(absence)}>
      "Remove {words.length(absences.counted_in(absence))}"
    </button>
    <button class="small" on.click={absences.dismiss(absence)}>"I was working"</button>
  </div>
}
