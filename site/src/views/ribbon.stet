// The picture of a day. Interruptions are stacked on what they interrupted, and below that the same
// entries are dealt out to their clients, against each client's own midnight.
import ../chart { Lane }
import ../rules/span { Span }
import ../rules/timeline { Entry }
import ../words
import ../workday
import ./entry_form

// Deeper interruptions share the top row, so that the picture stays a sensible height.
const top_level = 4

const level_rem = 2.0

pub view Ribbon(entries: List<Entry>, window: Span) {
  live levels = min(entries.map(entry => entry.depth).max() else 0, top_level) + 1

  <figure class="ribbon panel">
    <figcaption>
      "Interruptions sit above what they put on hold. Tap a block to correct it."
    </figcaption>
    <div class="levels" style.height="{F64(@levels) * level_rem}rem">
      for entry in entries key entry.span.start { <Block entry={entry} window={window}/> }
    </div>
    <div class="axis">
      for tick in chart.ticks(window) {
        <span style.left="{chart.across(window, tick)}%">{words.time_at(tick)}</span>
      }
    </div>
    for lane in chart.lanes(workday.book, entries, window, workday.now) {
      <ClientLane lane={lane} window={window}/>
    }
  </figure>
}

// A box as wide as its span, and in its place across the window.
view Stretch(span: Span, window: Span, children: view(), ...div) {
  left = chart.across(window, span.start)
  width = chart.across(window, span.end) - left
  <div style.left="{left.round_to(3)}%" style.width="{width.round_to(3)}%" ...>children()</div>
}

view Block(entry: Entry, window: Span) {
  label = words.label(workday.book, entry.work)
  about = "{label.in_full()}, from {words.time_at(entry.span.start)}"

  <Stretch span={entry.span} window={window} class="column {label.tone}">
    <button
      class="block plain"
      aria-label={about}
      data-tip={about}
      on.click={entry_form.correct(entry)}
    >
      <span>{label.title}</span>
    </button>
    <div class="beneath" style.height="{F64(min(entry.depth, top_level)) * level_rem}rem"></div>
  </Stretch>
}

view ClientLane(lane: Lane, window: Span) {
  <div class="lane tone-{lane.client.color.name}">
    <header>
      <strong><span class="dot"></span>{lane.client.name}</strong>
      for day in lane.days key day.date {
        <span class="their-day">
          <b>{words.weekday(day.date)}</b>
          " {words.length(day.worked)} worked, "
          <b class="billed">"{words.length(day.billed)} billed"</b>
        </span>
      }
    </header>
    <div class="track">
      for part in lane.parts key part.span.start {
        <Stretch span={part.span} window={window} class="part"/>
      }
      for midnight in lane.midnights {
        left = chart.across(window, midnight.at)
        <div class="midnight" class.late={left > 50.0} style.left="{left}%">
          <span>"Midnight in {words.city(midnight.zone)}"</span>
        </div>
      }
    </div>
  </div>
}
