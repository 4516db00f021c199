// What the page tests share. Their clock starts on Monday, March 1, 2027, at 11:00 in Lviv. That's
// 04:00 in New York, and 22:00 in Auckland, whose midnight comes two hours later.
import clock { FakeClock }
import json
import test_tabs { BrowserTab, css, open_blank_tab, wait }
import time
import ./calendar
import ./rules/book { Book, Client }
import ./rules/rounding { Rounding }
import ./rules/saved { Saved }
import ./rules/span { Second }
import ./rules/tracker { Tap }

// Hudson has the jobs Portal and Support, and Kiwi has Shop.
pub fn two_clients() -> Book {
  var book = Book {}
  hudson = book.add_client(Client {
    name: "Hudson",
    zone: "America/New_York",
    rounding: Rounding { direction: :up, minutes: 15 },
    color: :teal,
  })

  kiwi = book.add_client(Client {
    name: "Kiwi",
    zone: "Pacific/Auckland",
    rounding: Rounding { direction: :nearest, minutes: 6 },
    color: :violet,
  })

  book.add_job(hudson, "Portal")
  book.add_job(kiwi, "Shop")
  book.add_job(hudson, "Support")
  book
}

pub const lviv_zone: Str = "Europe/Kyiv"

pub fn open_in_lviv(browser: Str = "tab") -> BrowserTab { open_in(lviv_zone, browser: browser) }

fn open_in(zone: Str, browser: Str = "tab") -> BrowserTab {
  tab = open_blank_tab(browser: browser)
  tab.set_time_zone(zone)
  tab.visit("/")
  tab
}

pub fn open_saved(text: Str?, zone: Str = lviv_zone) -> BrowserTab {
  tab = open_in(zone)
  tab.store(:unsent, "workday", text)
  tab
}

// The book's text, in the browser's storage or in a backup.
pub fn as_saved(book: Book) -> Text { json.encode(Saved.of(book)) }

pub fn open_with(book: Book, zone: Str = lviv_zone) -> BrowserTab {
  open_saved(as_saved(book), zone: zone)
}

// Lets time pass with the page closed, as in a power cut. That's also quicker than a plain wait, in
// which the page is drawn again for each second.
pub fn reopen_after(tab: BrowserTab, time_off: Duration, browser: Str = "tab") -> BrowserTab {
  tab.close()
  wait(time_off)
  open_in_lviv(browser: browser)
}

pub fn saved_in(tab: BrowserTab) -> Saved {
  saved.parse(tab.stored(:unsent, "workday") else "") else panic("the page has a saved book")
}

// Saves the book as another tab would. A tab that's frozen doesn't hear of that.
pub fn save_elsewhere(tab: BrowserTab, book: Book, is_heard: Bool = true) {
  tab.store(:unsent, "workday", as_saved(book), is_heard: is_heard)
}

// A time on that Monday in Lviv. Hours below 0 reach into the days before it.
pub fn at(hour: Int, minute: Int, second: Int = 0) -> Second {
  1_803_891_600 + (hour - 11) * 3600 + minute * 60 + second
}

// A time with its offset, such as "2026-10-25T01:00:00Z".
pub fn instant(text: Str) -> Second {
  calendar.second_of(time.parse(text) else panic("that's a time"))
}

// A winter's time in Lviv, such as "2027-01-04T12:00".
pub fn lviv_time(text: Str) -> Second { instant("{text}:00+02:00") }

pub fn clock_at(second: Second) -> FakeClock { FakeClock { ms: second * 1000 } }

pub const portal = Tap.start(0)
pub const shop = Tap.start(1)
pub const support = Tap.start(2)

pub fn after_taps(taps: [(Second, Tap)], take book: Book = two_clients()) -> Book {
  for (second, tap) in taps { book.tracker.tap(tap, second) }
  book
}

pub fn open_entry(tab: BrowserTab, job: Str) { tab.click(css("[aria-label^='Correct {job}']")) }

// A late tap's choices.
pub const power_cut: Str = "A power cut or a break"
pub const interruption: Str = "An interruption"

// This leaves the form open, with its preview. A field that isn't given stays as the form has it.
pub fn draft_late_tap(
  tab: BrowserTab,
  what: Str? = none,
  minutes_ago: Int? = none,
  is_over: Bool = false,
) {
  tab.click("Power cut or missed tap…")
  if what is some(choice) { tab.type("What happened?", choice) }
  if minutes_ago is some(minutes) { tab.type("Minutes ago", "{minutes}") }
  if is_over { tab.click("It's over, so carry on as before") }
}

pub fn save_late_tap(tab: BrowserTab, what: Str, minutes_ago: Int? = none, is_over: Bool = false) {
  draft_late_tap(tab, what: what, minutes_ago: minutes_ago, is_over: is_over)
  tab.click("Save")
}

pub fn download_backup(tab: BrowserTab) -> Text {
  tab.click("Backup")
  tab.click("Download a backup")
  tab.downloads().last()?.text() else panic("it was downloaded")
}

// This leaves the confirmation open.
pub fn choose_backup(tab: BrowserTab, contents: Str) {
  tab.add_file("chosen.json", "application/json", contents)
  tab.click("Backup")
  tab.type(css("input[type=file]"), "chosen.json")
}

pub fn restore_backup(tab: BrowserTab, contents: Str) {
  choose_backup(tab, contents)
  tab.click("Restore")
}

// Browsers differ in which space they put before AM and PM.
pub fn texts(tab: BrowserTab, selector: Str) -> List<Text> {
  tab.texts(css(selector)).map(text => text.replace("\u{202f}", " "))
}

// The rows of the tables that match, each with " | " between its cells. `only` picks some columns
// by their positions.
pub fn table_rows(
  tab: BrowserTab,
  selector: Str,
  columns: Size,
  only: List<Size>? = none,
) -> List<Text> {
  wanted = only else List<Size>.filled_by(columns, i => i)
  texts(tab, "{selector} td").chunks(columns).map(row => wanted.map(i => "{row[i]}").join(" | "))
}

pub fn show_last_week(tab: BrowserTab) {
  for button in ["Time sheets", "This week", "Previous week"] { tab.click(button) }
}

// What's running and for how long, and then what's on hold, from the top down.
pub fn clock_of(tab: BrowserTab) -> List<Text> { texts(tab, ".face h2, .elapsed, .pile strong") }

// Each entry's job and length, as the log lists them.
pub fn log_of(tab: BrowserTab) -> List<Text> {
  (jobs, lengths) = (texts(tab, ".log .job strong"), texts(tab, ".log .length"))
  List.filled_by(jobs.size, i => "{jobs[i]} {lengths[i]}")
}

// The button that would remove a power cut, if one is in question.
pub fn offer_of(tab: BrowserTab) -> List<Text> { texts(tab, ".question .primary") }

// Answers each question about a power cut, and returns them all.
pub fn questions_of(tab: BrowserTab) -> List<Text> {
  var asked = List<Text>()
  while tab.count(css(".question")) > 0 {
    asked += texts(tab, ".question p, .question .primary")
    tab.click("I was working")
    wait(1s)
  }

  asked
}
