// The page's state: the saved book and the time. Every change to the book goes through `change_if`.
import storage
import extra/undo { History }
import widgets/toasts
import ./absences
import ./calendar
import ./rules/book { Book }
import ./rules/correction { Correction }
import ./rules/saved { Saved }
import ./rules/span { Second }
import ./rules/timeline { JobId, Work }
import ./rules/tracker { Tap }
import ./sample

pub var now = calendar.second_of(Clock.now())

var first_visit = Saved.of(sample.book_at(calendar.second_of(Clock.now())))

var history = History<Saved>.new(max_steps: 50)

// This area is the one that keeps the latest save when the power goes. The history is dropped when
// another tab saves, or Undo would erase that tab's work.
live slot = storage.slot(
  "workday",
  @first_visit,
  from_text: saved.parse,
  area: :unsent,
  shows_notice: false,
  on.outside_change: @history.clear(),
)

pub live book = @slot.value.book() else panic("the slot only holds books that keep the rules")
pub live is_unreadable = @slot.is_unreadable
pub live is_unsaved = @slot.has_failed
pub live can_undo = @history.can_undo()
pub live can_redo = @history.can_redo()
pub live today = calendar.date_at(@now, calendar.here)

task keep_time {
  loop {
    date = @today
    await sleep(Duration.from_ms(1000 - Clock.now().ms().floor_mod(1000)))
    catch_up()
    if @today != date { absences.forget_settled() }
  }
}

// A tab that's frozen doesn't hear what other tabs save, so the book is read along with the time.
pub fn catch_up() {
  @now = calendar.second_of(Clock.now())
  @slot.read_again()
}

// Changes the book as of this second, and saves nothing if that fails. The person chose the change
// from what this tab showed, so this returns false if another tab has saved since.
pub fn change<E>(make_change: fn(edit Book, Second) fails E) -> ignorable Bool fails E {
  change_if((shown, newest) => newest == shown, make_change)
}

fn change_if<E>(
  is_as_shown: fn(Book, Book) -> Bool,
  make_change: fn(edit Book, Second) fails E,
) -> ignorable Bool fails E {
  shown = copy @book
  catch_up()
  if not is_as_shown(shown, @book) {
    toasts.show("Another tab has made a change, so nothing was saved. Try again.", kind: :error)
    return false
  }

  // With no history, neither Undo nor Redo can bring back the time that a question was about.
  if not @can_undo and not @can_redo { absences.forget_settled() }

  var changed = copy @book
  make_change(edit changed, @now)
  if changed != @book {
    @history.record(@slot.value)
    @slot.set(Saved.of(changed))
  }

  true
}

pub fn undo_change() {
  @slot.read_again()
  var value = copy @slot.value
  if @history.undo(edit value) { @slot.set(value) }
}

pub fn redo_change() {
  @slot.read_again()
  var value = copy @slot.value
  if @history.redo(edit value) { @slot.set(value) }
}

// A tap changes no time that's been worked, so it only needs its job to be the one that was shown.
pub fn tap(which: Tap) {
  change_if(
    (shown, newest) => if which is :start(id) {
      newest.jobs.get(id) == shown.jobs.get(id)
    } else {
      true
    },
    (it, at) => it.tracker.tap(which, at),
  )
}

pub fn correct(wanted: Correction) -> Bool { change((it, at) => wanted.apply(edit it.tracker, at)) }

pub fn name(interruption: Int, job: JobId) { change((it, _) => it.tracker.name(interruption, job)) }

// A tap on a job names the running interruption, if that has no name yet. But a job that's on hold
// is resumed, so that going back to it can't bill it for someone else's call.
pub fn choose(job: JobId) {
  if @book.tracker.running?.work is some(:unnamed(number))
      and not @book.tracker.pile().has(:job(job)) {
    name(number, job)
  } else {
    tap(:start(job))
  }
}
