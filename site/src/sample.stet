// A made-up week, so that a first visit has something to look at and to tap.
import time
import ./calendar
import ./rules/book { Book, Client, Color }
import ./rules/rounding { Direction, Increment, Rounding }
import ./rules/span { Second }
import ./rules/timeline { JobId }

table Customer | title: Str       | zone: Str             | direction: Direction | minutes: Increment | color: Color {
  redwood      | "Redwood Clinic" | "America/Los_Angeles" | :up                  | 15                 | :teal
  tasman       | "Tasman Ferries" | "Australia/Sydney"    | :nearest             | 6                  | :violet
  alder        | "Alder & Finch"  | "Europe/London"       | :up                  | 30                 | :rose
}

// Each client has two of these.
const job_names: List<Text> = [
  "Patient portal", "On-call support", "Booking API", "Meetings", "Storefront", "Code review",
]

type Step = start(JobId) | call(JobId) | pause | back

// Each step comes this many minutes before the visit.
const day: List<(Int, Step)> = [
  (268, :start(2)), (231, :call(3)), (217, :back), (190, :start(4)), (171, :call(1)),
  (162, :call(3)), (157, :back), (149, :back), (128, :pause), (104, :back), (88, :start(0)),
  (41, :call(5)), (34, :back), (19, :call(5)), (8, :call(3)),
]

pub fn book_at(now: Second) -> Book {
  var book = Book { is_sample: true }
  for it in Customer.all {
    rounding = Rounding { direction: it.direction, minutes: it.minutes }
    _ = book.add_client(Client { name: it.title, zone: it.zone, rounding, color: it.color })
  }

  for i, name in job_names { book.add_job(i / 2, name) }

  for days_ago in reverse 1..=7 {
    end = Second.of(now / 60 * 60 - days_ago * 86_400) else continue
    if time.date(calendar.moment_of(end)).weekday() > 5 { continue }
    play_day(edit book, end, days_ago)
    book.tracker.tap(:finish, end)
  }

  play_day(edit book, now / 60 * 60, 0)
  book
}

// `shift` moves each step to another job, so that the days differ.
fn play_day(edit book: Book, end: Second, shift: Size) {
  for (minutes_ago, step) in day {
    at = Second.of(end - minutes_ago * 60) else continue
    match step {
      :start(job) => book.tracker.tap(:start((job + shift) % job_names.size), at)
      :call(job) => {
        book.tracker.tap(:interrupt, at)
        book.tracker.name(book.tracker.interruptions, (job + shift) % job_names.size)
      }
      :pause => book.tracker.tap(:pause, at)
      :back => book.tracker.tap(:back, at)
    }
  }
}
