// A one-tap client timer that remembers nested interruptions, and bills each client by its own
// days.
import widgets/tooltips
import ./views/clock { ClockCard }
import ./views/job_board { JobBoard }

view Page() {
  <div class="app">
    <header class="top">
      <h1><img src="/icon.svg" alt="" width="26" height="26"/>"Interrupted Workday Clock"</h1>
    </header>
    <main>
      <div class="controls"><ClockCard/><JobBoard/></div>
    </main>
    <tooltips.Tooltips/>
  </div>
}
