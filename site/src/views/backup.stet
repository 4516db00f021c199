// The book lives only in this browser, so it can be saved to a file and brought back from one.
import browser
import icons { Icon }
import json
import uploads
import widgets/dialog
import widgets/menus
import widgets/toasts
import ../rules/book { Book }
import ../rules/saved { Saved }
import ../workday

// The backup that's waiting to be confirmed.
var chosen: Book? = none

pub view BackupMenu() {
  <menus.Popover class="ghost icon" aria-label="Backup" popup_label="Backup">
    view label() { <Icon name={icons.hard_drive_download}/> }
    <div class="stack">
      <p class="muted">
        "Your time is kept in this browser and nowhere else, so download a copy now and then."
      </p>
      <button on.click={download()}>"Download a backup"</button>
      <uploads.FileButton
        accept=".json"
        multiple={false}
        on.files={for file in value { choose(file) }}
      >
        "Restore a backup…"
      </uploads.FileButton>
    </div>
  </menus.Popover>
}

fn download() {
  workday.catch_up()

  // The copy is paused, or restoring it next month would bill the month to whatever's running now.
  var paused = copy workday.book
  paused.tracker.tap(:pause, workday.now)
  Files.download(File([json.encode(Saved.of(paused))], "workday-{workday.today}.json"))
  menus.close_popover()
}

action choose(file: File) {
  skip if running

  text = await Files.read_text(file)
  menus.close_popover()
  restored = saved.parse(text else "")?.book() else {
    toasts.show("That isn't a backup from this page, or it's damaged.", kind: :error)
    return
  }

  @chosen = restored
}

// A power cut may come into question while this is open, as when the device sleeps.
task confirm_restore {
  run while @chosen is not none
  restart on workday.question is none

  restored = copy @chosen else return
  clients = restored.clients.size.with_noun("client", "clients")
  entries = restored.tracker.timeline.entries.size.with_noun("entry", "entries")
  var detail = "Its {clients} and {entries} will replace everything that's here."
  if workday.question is not none {
    detail += " Any open question about a power cut will be dropped."
  }

  is_confirmed = await dialog.confirm(
    "Restore this backup?",
    detail: detail,
    accept: "Restore",
    is_destructive: true,
  )

  @chosen = none
  if is_confirmed { workday.restore(restored) }
}
