// A one-tap client timer that remembers nested interruptions, and bills each client by its own
// days.
import widgets/tabs
import widgets/tooltips
import ./views/clock { ClockCard }
import ./views/day { Day }
import ./views/job_board { JobBoard }
import ./views/sheets { Sheets }

table Screen | title: Str {
  day        | "Your day"
  sheets     | "Time sheets"
}

view Page() {
  var screen = Screen.day

  <div class="app">
    <header class="top">
      <h1><img src="/icon.svg" alt="" width="26" height="26"/>"Interrupted Workday Clock"</h1>
    </header>
    <main>
      <div class="controls"><ClockCard/><JobBoard/></div>
      <div class="screens">
        <tabs.Tabs
          id="screens"
          aria-label="Screens"
          items={Screen.all}
          selected={@screen}
          on.select={@screen = value}
        >
          view label(item) { {item.title} }
        </tabs.Tabs>
        <tabs.Panel id="screens" class="screen">
          match @screen {
            :day => <Day/>
            :sheets => <Sheets/>
          }
        </tabs.Panel>
      </div>
    </main>
    <tooltips.Tooltips/>
  </div>
}
