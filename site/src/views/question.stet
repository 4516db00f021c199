// After a power cut, the page knows when it was last awake, and offers to take that time out.
import icons { Icon }
import ../power_cuts
import ../words
import ../workday

pub view QuestionNotice() {
  question = workday.question else return
  (from, to) =
    (words.time_on(workday.today, question.start), words.time_on(workday.today, question.end))

  // With the key, the next question has new buttons, so a double click can't answer it unseen.
  <div class="notice urgent question" role="status" key={question.start}>
    <Icon name={icons.zap_off}/>
    <p>
      <strong>"A power cut? "</strong>
      "This page was closed or asleep from {from} to {to}, and the clock kept counting."
    </p>
    <button class="primary small" on.click={workday.remove_cut(question)}>
      "Remove {words.length(power_cuts.counted_in(question, workday.book.tracker, workday.now))}"
    </button>
    <button class="small" on.click={power_cuts.answer(question)}>"I was working"</button>
  </div>
}
