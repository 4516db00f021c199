// For something that began a while ago and wasn't tapped, such as a power cut.
import icons { Icon }
import ../rules/correction { Proposal }
import ../rules/span { Second }
import ../rules/tracker { Tap }
import ../words
import ../workday
import ./correction_form { CorrectionForm }

type MinutesAgo = Int where 1 <= it <= 1440, "Give the minutes as a whole number from 1 to 1440."

pub view LateTapButton() {
  var is_open = false

  <button class="open" on.click={@is_open = true}>
    <Icon name={icons.zap_off}/>"Power cut or missed tap…"
  </button>
  if @is_open { <LateTapForm on.close={@is_open = false}/> }
}

// `id` is the option's value, which stays the same if another tab changes the list.
data Choice { key id: Text, label: Text, tap: Tap }

fn choices() -> List<Choice> {
  var all: List<Choice> = [
    Choice { id: "pause", label: "A power cut or a break", tap: :pause },
    Choice { id: "interrupt", label: "An interruption", tap: :interrupt },
    Choice { id: "finish", label: "I finished work", tap: :finish },
  ]
  if workday.book.tracker.pile().last() is some(work) {
    all.push(Choice {
      id: "back",
      label: "I went back to {words.label(workday.book, work).title}",
      tap: :back,
    })
  }

  all + workday.book.active_jobs().map(job => Choice {
    id: "job {job}",
    label: "I switched to {words.label(workday.book, :job(job)).in_full()}",
    tap: :start(job),
  })
}

view LateTapForm(on.close) {
  // The minutes count back from when the form was opened, however long it takes to fill in.
  var opened_at = workday.now
  var chosen = "pause"
  var minutes: MinutesAgo? = 10
  var is_over = false

  live tap = choices().first_where(choice => choice.id == @chosen)?.tap
  live can_be_over = @tap is some(:pause | :interrupt | :start(_))
  live began = if @minutes is some(ago) { Second.of(@opened_at - ago * 60) } else { none }

  fn proposal() -> Proposal {
    missed = @tap else return :wrong("Choose what happened.")
    at = @began else return :wrong("Give the minutes as a whole number from 1 to 1440.")
    :ready(
      if @is_over and @can_be_over {
        :tap_late_and_return(missed, at)
      } else {
        :tap_late(missed, at)
      }
    )
  }

  <CorrectionForm title="Power cut or missed tap" proposal={proposal()} on.close={on.close()}>
    <label>
      "What happened?"
      <select value={edit @chosen}>
        for choice in choices() { <option value={choice.id}>{choice.label}</option> }
      </select>
    </label>
    <div class="when">
      <label>"Minutes ago" <input inputmode="numeric" value={edit @minutes}/></label>
      <div class="segmented">
        for preset in [5, 10, 15, 30, 60] {
          <button
            type="button"
            aria-label="{preset} minutes ago"
            aria-pressed={@minutes == preset}
            on.click={@minutes = MinutesAgo.of(preset)}
          >
            "{preset}"
          </button>
        }
      </div>
      <small class="began">
        if @began is some(at) { "That was at {words.time_at(at)}." }
      </small>
    </div>
    if @can_be_over {
      <label>
        <input type="checkbox" checked={edit @is_over}/>"It's over, so carry on as before"
      </label>
    }
  </CorrectionForm>
}
