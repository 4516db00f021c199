// The page's state: the saved book and the time. Every change to the book goes through `save`.
// power_cuts.stet is told of the events that matter to its questions, and decides what they do.
import storage
import extra/undo { History }
import widgets/toasts
import ./calendar
import ./power_cuts
import ./rules/book { Book }
import ./rules/correction { Correction }
import ./rules/saved { Saved }
import ./rules/span { Second, Span }
import ./rules/timeline { JobId, Work }
import ./rules/tracker { Tap }
import ./sample

pub var now = calendar.second_of(Clock.now())

var first_visit = Saved.of(sample.book_at(calendar.second_of(Clock.now())))

// The step that led to a version of the book. A restore keeps the questions that it dropped.
type Step = change | restore(dropped: List<Span>)

// What Undo or Redo goes to.
data Version { saved: Saved, made_by: Step }

var history = History<Version>.new(max_steps: 50)
var latest_step = Step.change

// This area is the one that keeps the latest save when the power goes. The history is dropped when
// another tab saves, or Undo would erase that tab's work.
live slot = storage.slot(
  "workday",
  @first_visit,
  from_text: saved.parse,
  area: :unsent,
  shows_notice: false,
  on.outside_change: @history.clear(),
)

pub live book = @slot.value.book() else panic("the slot only holds books that keep the rules")
pub live is_unreadable = @slot.is_unreadable
pub live is_unsaved = @slot.has_failed
pub live can_undo = @history.can_undo()
pub live can_redo = @history.can_redo()
pub live today = calendar.date_at(@now, calendar.here)
pub live question = power_cuts.next_question(@book.tracker, @now)

task keep_time {
  loop {
    date = @today
    await sleep(Duration.from_ms(1000 - Clock.now().ms().floor_mod(1000)))
    catch_up()
    if @today != date { power_cuts.at_midnight(@book.tracker, @now) }
  }
}

task keep_checking_in {
  run while power_cuts.is_recovered
  restart on @now / power_cuts.check_in_seconds, power_cuts.watched_since(@book)

  power_cuts.check_in(@book)
}

// A tab that's frozen doesn't hear what other tabs save, so that's read along with the time.
pub fn catch_up() {
  @now = calendar.second_of(Clock.now())
  @slot.read_again()
  power_cuts.read_again()
}

// Changes the book as of this second, and saves nothing if that fails. The person chose the change
// from what this tab showed, so this returns false if another tab has saved since.
pub fn change<E>(make_change: fn(edit Book, Second) fails E) -> ignorable Bool fails E {
  change_if((shown, newest) => newest == shown, make_change)
}

// The same, for a form that has a preview. It also returns false after a refusal, since the form
// then stays open and its preview gives the reason.
pub fn change_previewed<E>(make_change: fn(edit Book, Second) fails E) -> Bool {
  change(make_change) catch _ { false }
}

fn change_if<E>(
  is_as_shown: fn(Book, Book) -> Bool,
  make_change: fn(edit Book, Second) fails E,
) -> ignorable Bool fails E {
  if not catch_up_and_check(is_as_shown) { return false }
  power_cuts.before_change(@book.tracker, @now, @can_undo or @can_redo)

  var changed = copy @book
  make_change(edit changed, @now)
  if changed != @book { save(changed) }
  true
}

pub fn restore(backup: Book) {
  if not catch_up_and_check((shown, newest) => newest == shown) { return }
  power_cuts.before_change(@book.tracker, @now, @can_undo or @can_redo)

  // If the device has only just woken, that cut is dropped too.
  power_cuts.check_in(@book)

  // Even a backup that's the same as the book drops the questions, and that takes a step to undo.
  if backup == @book and not power_cuts.has_questions { return }
  save(backup)
  @latest_step = :restore(power_cuts.drop_for_restore())
}

// Returns false, and says why, if the book is no longer as it was shown.
fn catch_up_and_check(is_as_shown: fn(Book, Book) -> Bool) -> Bool {
  shown = copy @book
  catch_up()
  if is_as_shown(shown, @book) { return true }

  toasts.show("Another tab has made a change, so nothing was saved. Try again.", kind: :error)
  false
}

fn save(changed: Book) {
  @history.record(present_version())
  @slot.set(Saved.of(changed))
  @latest_step = :change
}

fn present_version() -> Version { Version { saved: @slot.value, made_by: @latest_step } }

pub fn undo_change() {
  catch_up()
  var version = present_version()
  if not @history.undo(edit version) { return }

  @slot.set(version.saved)
  if @latest_step is :restore(dropped) { power_cuts.after_undoing_restore(dropped) }
  @latest_step = version.made_by
}

pub fn redo_change() {
  catch_up()
  var version = present_version()
  if not @history.redo(edit version) { return }

  @slot.set(version.saved)
  @latest_step = match version.made_by {
    :change => :change
    :restore(_) => :restore(power_cuts.drop_for_restore())
  }
}

// A tap changes no time that's been worked, so it only needs its job to be the one that was shown.
pub fn tap(which: Tap) {
  change_if(
    (shown, newest) => if which is :start(id) {
      newest.jobs.get(id) == shown.jobs.get(id)
    } else {
      true
    },
    (it, at) => it.tracker.tap(which, at),
  )
}

// Returns whether the correction was made.
pub fn correct(wanted: Correction) -> Bool {
  if not change_previewed((it, at) => wanted.apply(edit it.tracker, at)) { return false }
  power_cuts.after_correction(wanted, @now)
  true
}

// Answers a question about a power cut by leaving its time to nobody.
pub fn remove_cut(cut: Span) {
  if change((it, at) => it.tracker.erase(cut, at)) { power_cuts.answer(cut) }
}

pub fn name(interruption: Int, job: JobId) { change((it, _) => it.tracker.name(interruption, job)) }

// A tap on a job names the running interruption, if that has no name yet. But a job that's on hold
// is resumed, so that going back to it can't bill it for someone else's call.
pub fn choose(job: JobId) {
  if @book.tracker.running()?.work is some(:unnamed(number))
      and not @book.tracker.pile().has(:job(job)) {
    name(number, job)
  } else {
    tap(:start(job))
  }
}
