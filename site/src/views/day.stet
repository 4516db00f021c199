// One of the person's own days, from their midnight to the next.
import icons { Icon }
import locale
import time { Date }
import ../calendar
import ../chart
import ../rules/billing
import ../rules/span { Span }
import ../words
import ../workday
import ./entry_form
import ./log { EntryLog }
import ./pager { Pager }
import ./ribbon { Ribbon }

// While this is none, the screen follows today.
var chosen: Date? = none

live date = @chosen else workday.today
live start = calendar.midnight(@date, calendar.here)
live end = calendar.midnight(calendar.days_after(@date, 1), calendar.here)

pub fn show(wanted: Date) {
  @chosen = if wanted == workday.today { none } else { wanted }
}

pub view Day() {
  live entries = workday.book.tracker.entries_touching(@start, @end, workday.now)
  live worked = billing.total(billing.parts_between(@entries, @start, @end))

  <header class="bar">
    <hgroup>
      <h2 class="date">{locale.date(@date, style: :full)}</h2>
      <p class="summary">
        "{words.length(@worked)} worked, in {@entries.size.with_noun("fragment", "fragments")}"
      </p>
    </hgroup>
    <button disabled={@date > workday.today} on.click={entry_form.add_on(@date)}>
      <Icon name={icons.plus}/>"Add entry"
    </button>
    <Pager
      unit="day"
      current="Today"
      on.step={show(calendar.days_after(@date, value))}
      on.current={@chosen = none}
    />
  </header>
  if Span.between(@start, @end) is some(day) and chart.window_for(@entries, day) is some(window) {
    <Ribbon entries={@entries} window={window}/>
    <EntryLog entries={@entries} date={@date}/>
  } else {
    <div class="empty panel">
      <Icon name={icons.layers}/>
      <h3>"Nothing is recorded on this day."</h3>
      <p>"Tap a job to start it, Interrupt when a call comes, and Back when it's over."</p>
    </div>
  }
}
