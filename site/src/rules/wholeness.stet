// Only a whole book can be saved. These show that a tap, a naming or a correction keeps it whole,
// so long as the work that was picked is in it. Nothing calls them: they're here to be proved.
import ./book { Book }
import ./correction { Correction }
import ./span { Second }
import ./timeline { JobId }
import ./tracker { Tap }

pub fn a_tap_keeps_a_book_whole(edit book: Book, tap: Tap, now: Second) {
  require book.is_whole()
  require if tap.picked() is some(work) { book.has(work) }
  claim book.is_whole()

  book.tracker.tap(tap, now)
}

pub fn a_naming_keeps_a_book_whole(edit book: Book, interruption: Int, job: JobId) {
  require book.is_whole() and book.has(:job(job))
  claim book.is_whole()

  book.tracker.name(interruption, job)
}

pub fn a_correction_keeps_a_book_whole(edit book: Book, wanted: Correction, now: Second) {
  require book.is_whole()
  require if wanted.picked() is some(work) { book.has(work) }
  claim book.is_whole()

  wanted.apply(edit book.tracker, now)
}
