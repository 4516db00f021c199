// What the person should know before relying on the figures.
import router
import widgets/dialog
import ../rules/book { Book }
import ../workday
import ../zones
import ./client_form

task guard_unsaved_work {
  run while workday.is_unsaved

  await router.ask_before_leaving("Leave, and lose the changes that couldn't be saved?")
}

pub view Notices() {
  if workday.is_unsaved {
    <p class="alert danger" role="alert">
      <span>
        <strong>"Your changes couldn't be saved on this device."</strong>
        " Download a backup before you close this page."
      </span>
    </p>
  }
  if workday.is_unreadable {
    <p class="alert danger" role="alert">
      "What was saved here can't be read, so this is the sample. If you have a backup, restore it."
    </p>
  }
  if workday.book.is_sample {
    <div class="notice sample">
      <p>
        <strong>"This is a sample week. "</strong>
        "Try Interrupt, tap who it's for, and then tap Back."
      </p>
      <button class="primary small" on.click={leave_sample()}>"Start my own"</button>
    </div>
  }

  // Another tab's tap can be a moment ahead of this tab's time, so a small lead is no fault.
  if workday.book.tracker.latest() > workday.now + 60 {
    <p class="alert warning">
      "This device's clock is behind the latest entry, so nothing is counted until it catches up."
    </p>
  }
  for id, client in workday.book.clients key id {
    if not zones.is_known(client.zone) {
      <p class="alert warning">
        "This browser doesn't know {client.zone}, so {client.name}'s days are counted in UTC."
      </p>
    }
  }
}

action leave_sample() {
  skip if running

  detail = "Its clients and entries go, and so does anything that you've added to them."
  if not await dialog.confirm("Clear the sample?", detail: detail, accept: "Clear it") { return }

  // Another tab may have started a real book while the question was open.
  workday.change((it, _) => if it.is_sample { it = Book {} })
  client_form.add()
}
