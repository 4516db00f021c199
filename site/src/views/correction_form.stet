// The dialog that every correction is made in. It shows who would gain and lose time first.
import widgets/dialog
import ../rules/book { ClientId }
import ../rules/correction { Proposal }
import ../rules/timeline { Work }
import ../rules/tracker { Refusal }
import ../statements
import ../words
import ../workday

// `issued` has each client, and number of a statement, whose days would change.
type Preview = effects(gains: List<(Work, Int)>, issued: List<(ClientId, Int)>) | problem(Text)

pub table explain(refusal: Refusal) -> Str {
  :in_the_future   => "That time hasn't come yet."
  :clock_is_behind => "This device's clock is behind the latest entry. Put one of them right first."
  :entry_changed   => "This entry has been changed in another tab. Close this, and open it again."
}

fn preview_of(proposal: Proposal) -> Preview {
  match proposal {
    :wrong(reason) => :problem(reason)
    :ready(wanted) => Preview.effects(
      wanted.effects(workday.book.tracker, workday.now),
      statements.changed_by(wanted, workday.book, workday.now),
    ) catch refusal {
      :problem(explain(refusal))
    }
  }
}

// `children` are the fields, and `buttons` go at the start of the footer.
pub view CorrectionForm(
  title: Str,
  proposal: Proposal,
  on.close,
  children: view(),
  buttons: view(),
) {
  live preview = preview_of(proposal)

  fn submit() {
    :ready(wanted) = proposal else return
    if workday.correct(wanted) { on.close() }
  }

  <dialog.AlertDialog aria-label={title} on.close={on.close()}>
    <form on.submit={submit()}>
      <h2>{title}</h2>
      children()
      <div class="preview">
        match @preview {
          :problem(reason) => <p class="danger" role="alert">{reason}</p>
          :effects(effects, issued) => <Effects effects={effects} issued={issued}/>
        }
      </div>
      <footer>
        buttons()
        <button type="button" on.click={on.close()}>"Cancel"</button>
        <button class="primary" disabled={@preview is :problem(_)}>"Save"</button>
      </footer>
    </form>
  </dialog.AlertDialog>
}

view Effects(effects: List<(Work, Int)>, issued: List<(ClientId, Int)>) {
  <p class="muted">
    if effects.is_empty() { "No job's total changes." } else { "What this changes" }
  </p>
  for i, (work, gain) in effects key i {
    label = words.label(workday.book, work)
    <p class="effect {label.tone}">
      <span><span class="dot"></span>"{label.in_full()} "</span>
      <strong>{words.difference(gain)}</strong>
    </p>
  }
  for i, (id, number) in issued key i {
    <p class="warning issued-day">
      "This changes {workday.book.clients[id].name}'s time on a day of statement {number}, which stays as it was sent."
    </p>
  }
}
