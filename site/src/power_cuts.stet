// All that happens to a question about a power cut, and why. No other file changes one.
//
// - It opens when the page checks in after a long silence.
// - It shrinks when a correction records work in part of its time.
// - It's dropped when it's answered, when a backup is restored, or some while after it's settled,
//   which means that none of its time is counted any more.
// - It comes back only when that restore is undone.
//
// Questions are no part of the book. workday.stet says when each of these events has come, and
// passes in the book or its clock.
import browser
import json
import storage
import ./calendar
import ./rules/billing
import ./rules/book { Book }
import ./rules/correction { Correction }
import ./rules/questions { Questions }
import ./rules/span { Second, Span }
import ./rules/tracker { Tracker }

// Tabs share this slot, but a killed browser can lose minutes of it, and more the larger the book
// is. So it's copied to a file, which waits for the disk. In the book's area, each check-in would
// copy the whole book too. People's browsers already have both under these names.
live record = storage.slot("presence", Questions {}, shows_notice: false)
const copy_key: Str = "presence.json"

// Until the copy has been read, the slot may be out of date.
pub var is_recovered = false

// This counts those that are settled.
pub live has_questions = not @record.value.open.is_empty()

// The one to ask about next. One that's settled isn't asked, but is again if Undo brings back its
// time.
pub fn next_question(clock: Tracker, now: Second) -> Span? {
  if not @is_recovered { return none }
  @record.value.open.last_where(it => it.end <= now and counted_in(it, clock, now) > 0)
}

// How many of the question's seconds count as work.
pub fn counted_in(question: Span, clock: Tracker, now: Second) -> Int {
  entries = clock.entries_touching(question.start, question.end, now)
  billing.total(billing.parts_between(entries, question.start, question.end))
}

// Opening

// The page checks in this often, and whenever `watched_since` changes.
pub const check_in_seconds = 15

// When the work that a power cut would add time to began. Nobody is billed for the sample's.
pub fn watched_since(book: Book) -> Second? {
  if book.is_sample { none } else { book.tracker.running()?.since }
}

pub fn check_in(book: Book) {
  // The time that the page shows can be hours old in a tab that has just woken.
  (now, since) = (calendar.second_of(Clock.now()), watched_since(book))
  change(it => it.check_in(now, since))
}

// Shrinking

// The person has said that they were working then, so Remove mustn't take that time.
pub fn after_correction(made: Correction, now: Second) {
  if made.worked(now) is some(span) { change(it => it.leave_out(span)) }
}

// Dropping

// Either answer is final, so undoing Remove doesn't ask again.
pub fn answer(question: Span) { drop(question) }

// The page can't know where a backup's time was measured, so no question applies to it. This
// returns what it dropped, for Undo.
pub fn drop_for_restore() -> List<Span> {
  dropped = copy @record.value.open
  change(it => it.open.clear())
  dropped
}

// With no history, neither Undo nor Redo can bring back a settled question's time. It would be too
// soon when the page opens, since after a kill the book is an older one at first.
pub fn before_change(clock: Tracker, now: Second, has_history: Bool) {
  if not has_history { drop_settled(clock, now) }
}

// A page that stays open always has some history, so it can't wait for that to be empty.
pub fn at_midnight(clock: Tracker, now: Second) { drop_settled(clock, now) }

// If settled questions piled up, `next_question` would search the whole book for each of them every
// second. It looks no further back than the latest that has time, and so neither does this.
fn drop_settled(clock: Tracker, now: Second) {
  if not @is_recovered { return }

  open = copy @record.value.open
  for question in reverse open {
    if question.end > now or counted_in(question, clock, now) > 0 { return }
    drop(question)
  }
}

fn drop(question: Span) { change(it => it.open.retain(other => other != question)) }

// Bringing back

// The book that they were about is back. Any that have opened since the restore are later ones.
pub fn after_undoing_restore(dropped: List<Span>) { change(it => it.open = dropped + it.open) }

// Storage

pub fn read_again() { @record.read_again() }

fn change(make_change: pure fn(edit Questions)) {
  @record.change(it => {
    before = copy it
    make_change(edit it)
    if it != before { it.changes += 1 }
  })
}

task recover {
  if await Storage.get_file(copy_key) is :found(file)
      and await Files.read_text(file) is some(text)
      and json.try_decode<Questions>(text) is some(copied) {
    @record.change(it => if copied.changes > it.changes { it = copy copied })
  }

  @is_recovered = true
}

task keep_copy {
  run while @is_recovered
  restart on @record.value

  // If this fails, the slot still has it all, and the next change tries again.
  _ = await Storage.set_file(copy_key, File([json.encode(@record.value)], copy_key))
}
