// Redwood's books, and the steps that the tests of its statements share. Redwood is in Los Angeles,
// whose midnight is at 10:00 in Lviv, and rounds up to 15 minutes.
import test_tabs { BrowserTab }
import ./helpers { lviv_time, open_with, table_rows, texts, two_clients }
import ./rules/book { Book }
import ./rules/rounding { Rounding }
import ./rules/span { Span }
import ./rules/timeline { Entry, Work }
import ./rules/tracker { Tap }

// Redwood has the jobs Portal and Support, and Kiwi has Shop.
pub fn redwood_and_kiwi(zone: Str = "America/Los_Angeles") -> Book {
  var book = two_clients()
  (book.clients[0].name, book.clients[0].zone) = ("Redwood", zone)
  book
}

// Kiwi's place goes to Alder, which is in London, rounds up to 30 minutes and has the job Booking.
pub fn redwood_and_alder() -> Book {
  var book = redwood_and_kiwi()
  edit alder = book.clients[1]
  (alder.name, alder.zone) = ("Alder", "Europe/London")
  alder.rounding = Rounding { direction: :up, minutes: 30 }
  book.jobs[1].name = "Booking"
  book
}

pub const booking = Tap.start(1)

pub fn record(edit book: Book, work: Work, from: Str, to: Str) {
  span = Span { start: lviv_time(from), end: lviv_time(to) }
  book.tracker.add_entry(Entry { work, span }, span.end) catch _ { panic("it has ended") }
}

// Portal has its entries of December 29 and 30.
pub fn in_december() -> Book {
  var book = redwood_and_kiwi()
  record(edit book, :job(0), "2026-12-29T12:00", "2026-12-29T12:20")
  record(edit book, :job(0), "2026-12-30T12:00", "2026-12-30T13:05")
  book
}

pub fn over_new_year() -> Book {
  var book = in_december()
  record(edit book, :job(0), "2027-01-01T09:40", "2027-01-01T10:25")
  book
}

// Its other jobs are Calls and then Audit, which has no time.
pub fn with_three_jobs() -> Book {
  var book = redwood_and_kiwi()
  book.jobs[2].name = "Calls"
  book.add_job(0, "Audit")
  record(edit book, :job(0), "2026-12-28T12:00", "2026-12-28T12:20")
  record(edit book, :job(0), "2026-12-28T14:00", "2026-12-28T14:20")
  record(edit book, :job(2), "2026-12-29T18:00", "2026-12-29T18:10")
  record(edit book, :job(0), "2026-12-30T12:00", "2026-12-30T13:05")
  record(edit book, :job(2), "2027-01-01T09:40", "2027-01-01T10:25")
  book
}

pub fn issue(tab: BrowserTab, number: Int, last: Str) {
  tab.click("Time sheets")
  tab.click("Issue statement {number} for Redwood")
  tab.type("Last day", last)
  tab.click("Issue")
}

// Statement 1 is issued, through December 31.
pub fn open_issued(book: Book) -> BrowserTab {
  tab = open_with(book)
  issue(tab, 1, "2026-12-31")
  tab
}

pub fn download(tab: BrowserTab, number: Int, client: Str = "Redwood") -> Text {
  tab.click("Time sheets")
  tab.click("View statement {number} for {client}")
  tab.click("Download CSV")
  tab.click("Close")
  tab.downloads().last()?.text() else panic("it was downloaded")
}

// A CSV's rows, without the heading or any quotes.
pub fn rows_of(csv: Str) -> List<Text> { csv.replace("\"", "").lines()[1..].map(row => "{row}") }

pub const first_rows: List<Text> = [
  "Redwood,2026-12-29,America/Los_Angeles,Portal (20m),0:20:00,0:30:00,0.5000",
  "Redwood,2026-12-30,America/Los_Angeles,Portal (1h 05m),1:05:00,1:15:00,1.2500",
  "Redwood,2026-12-31,America/Los_Angeles,Portal (20m),0:20:00,0:30:00,0.5000",
  "Redwood,Total,,,1:45:00,2:15:00,2.2500",
]

// The rows of the statement that's open, and then its totals.
pub fn shown_rows(tab: BrowserTab) -> List<Text> {
  table_rows(tab, ".statement", 5) + [texts(tab, ".statement .totals dd").join(" | ")]
}

// `from` and `to` are times of day on the date. This leaves the form open, with its preview.
pub fn draft_entry(tab: BrowserTab, job: Str, date: Str, from: Str, to: Str) {
  tab.click("Your day")
  tab.click("Add entry")
  tab.type("Spent on", job)
  tab.type("Began", "{date}T{from}")
  tab.type("Ended", "{date}T{to}")
}

pub fn add_entry(tab: BrowserTab, job: Str, date: Str, from: Str, to: Str) {
  draft_entry(tab, job, date, from, to)
  tab.click("Save")
}

pub fn go_back_days(tab: BrowserTab, days: Int) {
  tab.click("Your day")
  tab.click("Today")
  for _ in 0..days { tab.click("Previous day") }
}

// Each of these is a field's label, and what to type in it.
pub fn change_redwood(tab: BrowserTab, changes: [(Str, Str)]) {
  tab.click("Clients")
  tab.click("Edit Redwood")
  for (field, typed) in changes { tab.type(field, typed) }
  tab.press_in("Name", "enter")
}

pub fn waiting(tab: BrowserTab) -> List<Text> {
  tab.click("Time sheets")
  texts(tab, ".waiting li")
}
