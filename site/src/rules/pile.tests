// The pile is compared with a plain model, after any taps, namings and late taps.
import ./span { Span }
import ./timeline { Entry, Work }
import ./tracker { Running, Tap, Tracker }

type FewJobs = Int where 0 <= it <= 2
type Gap = Int where 0 <= it <= 3
type Ago = Int where 0 <= it <= 12

// A call is an Interrupt that's named at once.
type Button = start(FewJobs) | call(FewJobs) | interrupt | pause | back | finish
type Timing = on_time | late(Ago) | over(Ago)

table tap_of(button: Button) -> Tap {
  :start(job)            => :start(job)
  :call(_) or :interrupt => :interrupt
  :pause                 => :pause
  :back                  => :back
  :finish                => :finish
}

// `starts` has each time that an interruption started or was resumed, and is empty for a job.
data Card { work: Work, starts: List<Int> = [] }
data Model { running: Card? = none, pile: List<Card> = [], interruptions: Int = 0 }

fn Model.tap(edit self, tap: Tap, at: Int) {
  if tap is :interrupt | :pause and @running.take() is some(card) { @pile.push(card) }
  match tap {
    :start(job) => if @running?.work != Work.job(job) {
      @pile.retain(card => card.work != :job(job))
      @running = Card { work: :job(job) }
    }
    :interrupt => {
      @interruptions += 1
      @running = Card { work: :unnamed(@interruptions), starts: [at] }
    }
    // With nothing on hold, a late Back gives its time to the running work.
    :back => if (@pile.pop() else @running.take()) is some(card) {
      @running = if card.starts.is_empty() {
        card
      } else {
        Card { ..card, starts: card.starts + [at] }
      }
    }
    :pause => {}
    :finish => self = Model { interruptions: @interruptions }
  }
}

fn Model.name_latest(edit self, job: FewJobs) {
  latest = Work.unnamed(@interruptions)
  if edit @running is some(card) and card.work == latest { card.work = :job(job) }
}

test "a late interruption or break takes just the later interruptions off the pile" (
  steps: List<(Gap, Button, Timing)>,
) {
  var clock = Tracker(), model = Model {}, now = 100
  for (gap, button, timing) in steps {
    now += gap
    tap = tap_of(button)
    match timing {
      :on_time => {
        model.tap(tap, now)
        clock.tap(tap, now)
      }
      :late(ago) => {
        at = now - ago
        model.tap(tap, at)
        if tap is :interrupt | :pause {
          model.pile.retain(card => card.starts.is_empty() or card.starts.any(start => start < at))
        }

        // If the job wasn't running yet at that time, it's this tap that started it.
        if tap is :start(job) and at < clock.latest() { model.running = Card { work: :job(job) } }
        clock.tap_late(tap, at, now)
      }
      :over(ago) => {
        if tap is :interrupt { model.interruptions += 1 }
        clock.tap_late_and_return(tap, now - ago, now)
      }
    }

    if button is :call(job) {
      model.name_latest(job)
      clock.name(clock.interruptions, job)
    }

    expect clock.running()?.work == model.running?.work
    expect clock.pile() == model.pile.map(card => card.work)
  }
}

type Edit = tap(Button) | late(Button) | move_entry(Ago) | move_running

// Nothing is named here, so an interruption's time can be told from all other work.
test "whatever has been corrected by hand, only an interruption with no time leaves the pile" (
  steps: List<(Gap, Edit, Ago)>,
) {
  var clock = Tracker(), now = 100
  for (gap, step, ago) in steps {
    now += gap
    match step {
      :tap(button) => clock.tap(tap_of(button), now)
      :late(button) => clock.tap_late(tap_of(button), now - ago, now)
      :move_entry(from) => {
        was = copy (clock.timeline.entries.last_where(it => it.span.start <= now - from)
          else continue)
        span = Span { start: now - ago - 2, end: now - ago }
        clock.replace_entry(was, Entry { ..was, span }, now)
      }
      :move_running => {
        was = copy (clock.running() else continue)
        clock.replace_running(was, Running { ..was, since: now - ago }, now)
      }
    }

    var on_time = copy clock
    on_time.tap(:pause, now)
    for at in now - 15..=now {
      var late = copy clock
      late.tap_late(:pause, at, now)
      for work in on_time.pile().filter(it => not late.pile().has(it)) {
        expect work is :unnamed(_) and late.timeline.entries.all(entry => entry.work != work)
      }
    }
  }
}
