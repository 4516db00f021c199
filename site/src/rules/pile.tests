// The pile is compared with a plain model, after any taps, namings and late taps.
import ./span { Second }
import ./timeline { Work }
import ./tracker { Tap, Tracker }

type FewJobs = Int where 0 <= it <= 2
type Gap = Int where 0 <= it <= 3
type Ago = Int where 0 <= it <= 12

// A call is an Interrupt that's named at once.
type Button = start(FewJobs) | call(FewJobs) | interrupt | pause | back | finish
type Timing = on_time | late(Ago) | over(Ago)

table tap_of(button: Button) -> Tap {
  :start(job)            => :start(job)
  :call(_) or :interrupt => :interrupt
  :pause                 => :pause
  :back                  => :back
  :finish                => :finish
}

// `starts` has each time that an interruption started or was resumed, and is empty for a job.
data Card { work: Work, starts: List<Int> = [] }
data Model { running: Card? = none, pile: List<Card> = [], interruptions: Int = 0 }

fn Model.tap(edit self, tap: Tap, at: Int) {
  if tap is :interrupt | :pause and @running.take() is some(card) { @pile.push(card) }
  match tap {
    :start(job) => if @running?.work != Work.job(job) {
      @pile.retain(card => card.work != :job(job))
      @running = Card { work: :job(job) }
    }
    :interrupt => {
      @interruptions += 1
      @running = Card { work: :unnamed(@interruptions), starts: [at] }
    }
    :back => if @pile.pop() is some(card) {
      @running = if card.starts.is_empty() {
        card
      } else {
        Card { ..card, starts: card.starts + [at] }
      }
    }
    :pause => {}
    :finish => self = Model { interruptions: @interruptions }
  }
}

fn Model.name_latest(edit self, job: FewJobs) {
  latest = Work.unnamed(@interruptions)
  if edit @running is some(card) and card.work == latest { card.work = :job(job) }
}

test "a late interruption or break takes just the later interruptions off the pile" (
  steps: List<(Gap, Button, Timing)>,
) {
  var clock = Tracker(), model = Model {}, now = 100
  for (gap, button, timing) in steps {
    now += gap
    tap = tap_of(button)
    match timing {
      :on_time => {
        model.tap(tap, now)
        clock.tap(tap, now)
      }
      :late(ago) => {
        at = now - ago
        model.tap(tap, at)
        if tap is :interrupt | :pause {
          model.pile.retain(card => card.starts.is_empty() or card.starts.any(start => start < at))
        }

        // If the job wasn't running yet at that time, it's this tap that started it.
        if tap is :start(job) and at < clock.latest() { model.running = Card { work: :job(job) } }
        clock.tap_late(tap, at, now)
      }
      :over(ago) => {
        if tap is :interrupt { model.interruptions += 1 }
        clock.tap_late_and_return(tap, now - ago, now)
      }
    }

    if button is :call(job) {
      model.name_latest(job)
      clock.name(clock.interruptions, job)
    }

    expect clock.running?.work == model.running?.work
    expect clock.pile() == model.pile.map(card => card.work)
  }
}
