// A one-tap client timer that remembers nested interruptions, and bills each client by its own
// days.
import icons { Icon }
import time { Date }
import widgets/dialog
import widgets/tabs
import widgets/toasts
import widgets/tooltips
import ./views/backup { BackupMenu }
import ./views/client_form { ClientDialog }
import ./views/clients { Clients }
import ./views/clock { ClockCard }
import ./views/day { Day }
import ./views/entry_form { EntryDialog }
import ./views/job_board { JobBoard }
import ./views/keys
import ./views/late_tap { LateTapButton }
import ./views/notices { Notices }
import ./views/question { QuestionNotice }
import ./views/sheets { Sheets }
import ./workday

table Screen | title: Str {
  day        | "Your day"
  sheets     | "Time sheets"
  clients    | "Clients"
}

view Page() {
  var screen = Screen.day

  fn show_day(date: Date) {
    day.show(date)
    @screen = :day
  }

  <div class="app" on.keydown={keys.press(event)}>
    <TopBar/>
    <Notices/>
    <QuestionNotice/>
    <main>
      <div class="controls"><ClockCard/><LateTapButton/><JobBoard/></div>
      <div class="screens">
        <tabs.Tabs
          id="screens"
          aria-label="Screens"
          items={Screen.all}
          selected={@screen}
          on.select={@screen = value}
        >
          view label(item) { {item.title} }
        </tabs.Tabs>
        <tabs.Panel id="screens" class="screen">
          match @screen {
            :day => <Day/>
            :sheets => <Sheets on.show_day={show_day(value)}/>
            :clients => <Clients/>
          }
        </tabs.Panel>
      </div>
    </main>
    <ClientDialog/>
    <EntryDialog/>
    <keys.Help/>
    <dialog.ConfirmDialog/>
    <toasts.ToastList/>
    <tooltips.Tooltips/>
  </div>
}

view TopBar() {
  <header class="top">
    <h1><img src="/icon.svg" alt="" width="26" height="26"/>"Interrupted Workday Clock"</h1>
    <button
      class="ghost"
      aria-label="Undo"
      disabled={not workday.can_undo}
      on.click={workday.undo_change()}
    >
      <Icon name={icons.undo_2}/><span class="wide-only">"Undo"</span>
    </button>
    <button
      class="ghost icon"
      aria-label="Redo"
      data-tip="Redo"
      disabled={not workday.can_redo}
      on.click={workday.redo_change()}
    >
      <Icon name={icons.redo_2}/>
    </button>
    <button
      class="ghost icon wide-only"
      aria-label="Keyboard shortcuts"
      data-tip="Keyboard shortcuts"
      on.click={keys.show_help()}
    >
      <Icon name={icons.keyboard}/>
    </button>
    <BackupMenu/>
  </header>
}
