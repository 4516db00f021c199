// The page's state: the saved book and the time. Every change to the book goes through `change`.
import storage
import extra/undo { History }
import widgets/toasts
import ./calendar
import ./rules/book { Book }
import ./rules/correction { Correction }
import ./rules/saved { Saved }
import ./rules/span { Second }
import ./rules/timeline { JobId, Work }
import ./rules/tracker { Tap }
import ./sample

pub var now = calendar.second_of(Clock.now())

var first_visit = Saved.of(sample.book_at(calendar.second_of(Clock.now())))

var history = History<Saved>.new(max_steps: 50)

// This area is the one that keeps the latest save when the power goes. The history is dropped when
// another tab saves, or Undo would erase that tab's work.
live slot = storage.slot(
  "workday",
  @first_visit,
  from_text: saved.parse,
  area: :unsent,
  on.outside_change: @history.clear(),
)

pub live book = @slot.value.book() else panic("the slot only holds books that keep the rules")
pub live is_unreadable = @slot.is_unreadable
pub live can_undo = @history.can_undo()
pub live can_redo = @history.can_redo()
pub live today = calendar.date_at(@now, calendar.here)

task keep_time {
  loop {
    await sleep(Duration.from_ms(1000 - Clock.now().ms().floor_mod(1000)))
    catch_up()
  }
}

// A tab that's frozen doesn't hear what other tabs save, so the book is read along with the time.
pub fn catch_up() {
  @now = calendar.second_of(Clock.now())
  @slot.read_again()
}

// Changes the newest saved book, as of this second. If that fails, nothing is saved.
pub fn change<E>(make_change: fn(edit Book, Second) fails E) fails E {
  catch_up()
  var changed = copy @book
  make_change(edit changed, @now)
  if changed == @book { return }
  @history.record(@slot.value)
  @slot.set(Saved.of(changed))
}

// The same for a change that gives time to some work. A tab that has missed another's save may show
// a job that has gone, or whose id is now another job's.
fn change_for<E>(picked: Work?, make_change: fn(edit Book, Second) fails E) fails E {
  shown = copy @book.jobs
  change((it, at) => if picked is some(:job(id)) and it.jobs.get(id) != shown.get(id) {
    toasts.show(
      "That job has been changed in another tab, so nothing was saved. Try again.",
      kind: :error,
    )
  } else {
    make_change(edit it, at)
  })
}

pub fn undo_change() {
  @slot.read_again()
  var value = copy @slot.value
  if @history.undo(edit value) { @slot.set(value) }
}

pub fn redo_change() {
  @slot.read_again()
  var value = copy @slot.value
  if @history.redo(edit value) { @slot.set(value) }
}

pub fn tap(which: Tap) {
  change_for(which.picked(), (it, at) => it.tracker.tap(which, at))
}

pub fn correct(wanted: Correction) {
  change_for(wanted.picked(), (it, at) => wanted.apply(edit it.tracker, at))
}

pub fn name(interruption: Int, job: JobId) {
  change_for(Work.job(job), (it, _) => it.tracker.name(interruption, job))
}

// A tap on a job names the running interruption, if that has no name yet. But a job that's on hold
// is resumed, so that going back to it can't bill it for someone else's call.
pub fn choose(job: JobId) {
  if @book.tracker.running?.work is some(:unnamed(number))
      and not @book.tracker.on_hold.has(:job(job)) {
    name(number, job)
  } else {
    tap(:start(job))
  }
}
