// The book lives only in this browser, so it can be saved to a file and brought back from one.
import browser
import icons { Icon }
import json
import uploads
import widgets/dialog
import widgets/menus
import widgets/toasts
import ../rules/saved { Saved }
import ../workday

pub view BackupMenu() {
  <menus.Popover class="ghost icon" aria-label="Backup" popup_label="Backup">
    view label() { <Icon name={icons.hard_drive_download}/> }
    <div class="stack">
      <p class="muted">
        "Your time is kept in this browser and nowhere else, so download a copy now and then."
      </p>
      <button on.click={download()}>"Download a backup"</button>
      <uploads.FileButton
        accept=".json"
        multiple={false}
        on.files={for file in value { restore(file) }}
      >
        "Restore a backup…"
      </uploads.FileButton>
    </div>
  </menus.Popover>
}

fn download() {
  workday.catch_up()

  // The copy is paused, or restoring it next month would bill the month to whatever's running now.
  var paused = copy workday.book
  paused.tracker.tap(:pause, workday.now)
  Files.download(File([json.encode(Saved.of(paused))], "workday-{workday.today}.json"))
  menus.close_popover()
}

action restore(file: File) {
  skip if running

  text = await Files.read_text(file)
  menus.close_popover()
  restored = saved.parse(text else "")?.book() else {
    toasts.show("That isn't a backup from this page, or it's damaged.", kind: :error)
    return
  }

  clients = restored.clients.size.with_noun("client", "clients")
  entries = restored.tracker.timeline.entries.size.with_noun("entry", "entries")
  detail = "Its {clients} and {entries} will replace everything that's here."
  if await dialog.confirm(
    "Restore this backup?",
    detail: detail,
    accept: "Restore",
    is_destructive: true,
  ) {
    workday.change((book, _) => book = restored)
  }
}
