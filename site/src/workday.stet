// The page's state: the saved book and the time. Every change to the book goes through `save`.
import storage
import extra/undo { History }
import widgets/toasts
import ./calendar
import ./power_cuts
import ./rules/book { Book }
import ./rules/correction { Correction }
import ./rules/saved { Saved }
import ./rules/span { Second, Span }
import ./rules/timeline { JobId, Work }
import ./rules/tracker { Tap }
import ./sample

pub var now = calendar.second_of(Clock.now())

var first_visit = Saved.of(sample.book_at(calendar.second_of(Clock.now())))

// What Undo or Redo goes to. `restores` counts those that led to it, so it shows which steps are
// restores. Only undoing one of those brings `questions` back.
data Version { saved: Saved, restores: Int, questions: List<Span> }

var history = History<Version>.new(max_steps: 50)
var restores = 0

// This area is the one that keeps the latest save when the power goes. The history is dropped when
// another tab saves, or Undo would erase that tab's work.
live slot = storage.slot(
  "workday",
  @first_visit,
  from_text: saved.parse,
  area: :unsent,
  shows_notice: false,
  on.outside_change: @history.clear(),
)

pub live book = @slot.value.book() else panic("the slot only holds books that keep the rules")
pub live is_unreadable = @slot.is_unreadable
pub live is_unsaved = @slot.has_failed
pub live can_undo = @history.can_undo()
pub live can_redo = @history.can_redo()
pub live today = calendar.date_at(@now, calendar.here)

task keep_time {
  loop {
    date = @today
    await sleep(Duration.from_ms(1000 - Clock.now().ms().floor_mod(1000)))
    catch_up()
    if @today != date { power_cuts.forget_settled() }
  }
}

// A tab that's frozen doesn't hear what other tabs save, so that's read along with the time.
pub fn catch_up() {
  @now = calendar.second_of(Clock.now())
  @slot.read_again()
  power_cuts.read_again()
}

// Changes the book as of this second, and saves nothing if that fails. The person chose the change
// from what this tab showed, so this returns false if another tab has saved since.
pub fn change<E>(make_change: fn(edit Book, Second) fails E) -> ignorable Bool fails E {
  change_if((shown, newest) => newest == shown, make_change)
}

fn change_if<E>(
  is_as_shown: fn(Book, Book) -> Bool,
  make_change: fn(edit Book, Second) fails E,
) -> ignorable Bool fails E {
  if not prepare_change(is_as_shown) { return false }

  var changed = copy @book
  make_change(edit changed, @now)
  if changed != @book { save(changed) }
  true
}

// The page can't know where a backup's time was measured, so no question about a power cut applies
// to it. That's so even if it's the same as the book.
pub fn restore(backup: Book) {
  if not prepare_change((shown, newest) => newest == shown) { return }

  // If the device has only just woken, that cut is dropped too.
  power_cuts.check_in()
  if backup == @book and power_cuts.open.is_empty() { return }
  save(backup)
  @restores += 1
  power_cuts.drop_all()
}

// Returns false, and says why, if the book is no longer as it was shown.
fn prepare_change(is_as_shown: fn(Book, Book) -> Bool) -> Bool {
  shown = copy @book
  catch_up()
  if not is_as_shown(shown, @book) {
    toasts.show("Another tab has made a change, so nothing was saved. Try again.", kind: :error)
    return false
  }

  // With no history, neither Undo nor Redo can bring back the time that a question was about.
  if not @can_undo and not @can_redo { power_cuts.forget_settled() }
  true
}

fn save(changed: Book) {
  @history.record(present_version())
  @slot.set(Saved.of(changed))
}

fn present_version() -> Version {
  Version { saved: @slot.value, restores: @restores, questions: power_cuts.open }
}

pub fn undo_change() {
  catch_up()
  var version = present_version()
  if @history.undo(edit version) { go_to(version) }
}

pub fn redo_change() {
  catch_up()
  var version = present_version()
  if @history.redo(edit version) { go_to(version) }
}

fn go_to(version: Version) {
  @slot.set(version.saved)
  if version.restores < @restores { power_cuts.bring_back(version.questions) }
  if version.restores > @restores { power_cuts.drop_all() }
  @restores = version.restores
}

// A tap changes no time that's been worked, so it only needs its job to be the one that was shown.
pub fn tap(which: Tap) {
  change_if(
    (shown, newest) => if which is :start(id) {
      newest.jobs.get(id) == shown.jobs.get(id)
    } else {
      true
    },
    (it, at) => it.tracker.tap(which, at),
  )
}

pub fn correct(wanted: Correction) -> Bool { change((it, at) => wanted.apply(edit it.tracker, at)) }

pub fn name(interruption: Int, job: JobId) { change((it, _) => it.tracker.name(interruption, job)) }

// A tap on a job names the running interruption, if that has no name yet. But a job that's on hold
// is resumed, so that going back to it can't bill it for someone else's call.
pub fn choose(job: JobId) {
  if @book.tracker.running?.work is some(:unnamed(number))
      and not @book.tracker.pile().has(:job(job)) {
    name(number, job)
  } else {
    tap(:start(job))
  }
}
