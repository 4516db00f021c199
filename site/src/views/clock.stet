// The card that shows what's running, with the pile of what's on hold beneath it.
import icons { Icon }
import ../rules/tracker { Tap }
import ../words
import ../workday

pub view ClockCard() {
  live running = workday.book.tracker.running()
  live pile = workday.book.tracker.pile().reversed().map(work => words.label(workday.book, work))
  live elapsed = words.stopwatch(max(0, workday.now - (@running?.since else workday.now)))
  live label = if @running is some(open) {
    words.label(workday.book, open.work)
  } else if @pile.is_empty() {
    words.Label { title: "Nothing is running", client: "Tap a job to start it", tone: "tone-idle" }
  } else {
    words.Label { title: "Paused", client: "Nobody is billed for this", tone: "tone-idle" }
  }

  <title>
    if @running is none { "Interrupted Workday Clock" } else { "{@elapsed} · {@label.title}" }
  </title>
  <section aria-label="Clock">
    <div class="face {@label.tone}">
      <header>
        <div aria-live="polite"><p class="client">{@label.client}</p><h2>{@label.title}</h2></div>
        if @running is some(open) { <p class="since">"since {words.time_at(open.since)}"</p> }
      </header>
      <div class="readout">
        <p class="elapsed" role="timer">{@elapsed}</p>
        <TapButton tap={:pause} class="round" aria-label="Pause" data-tip="Pause for a break">
          <Icon name={icons.pause}/>
        </TapButton>
        <TapButton
          tap={:finish}
          class="round"
          aria-label="Finish"
          data-tip="Finish, and clear what's on hold"
        >
          <Icon name={icons.square}/>
        </TapButton>
      </div>
      <div class="taps">
        <TapButton tap={:interrupt} class="interrupt">
          <Icon name={icons.phone_incoming}/>"Interrupt"
        </TapButton>
        <TapButton tap={:back} class="back"><Icon name={icons.corner_down_left}/>"Back"</TapButton>
      </div>
    </div>
    <ol class="pile" aria-label="On hold">
      for depth, held in @pile key depth {
        <li class={held.tone} style.margin-inline="{min(depth + 1, 4) * 8}px">
          <span class="what"><strong>{held.title}</strong>" · {held.client}"</span>
          <small>
            if depth == 0 { "Back goes here" } else { "On hold" }
          </small>
        </li>
      }
    </ol>
  </section>
}

// A double click counts once, or it would start two interruptions or skip past a job on hold.
view TapButton(tap: Tap, children: view(), ...button) {
  <button
    disabled={not workday.book.tracker.accepts(tap)}
    on.click={if event.click_count != 2 { workday.tap(tap) }}
    ...
  >
    children()
  </button>
}
