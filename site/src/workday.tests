// A tab that was frozen misses what other tabs save, and still shows the book as it was.
import test_tabs { BrowserTab, css, wait }
import ./helpers {
  after_taps, as_saved, at, clock_of, download_backup, draft_late_tap, open_entry, open_with,
  portal, restore_backup, save_elsewhere, save_late_tap, saved_in, texts,
}
import ./rules/book { Job }

with test_tabs

type Way = board | log | late_tap | new_entry

// An interruption has ended, and Portal is running again.
fn shown_book() -> Book {
  after_taps([(at(10, 0), portal), (at(10, 10), :interrupt), (at(10, 20), :back)])
}

fn open_behind(newer: Book) -> BrowserTab {
  tab = open_with(shown_book())
  save_elsewhere(tab, newer, is_heard: false)
  tab
}

fn give_time_to_support(tab: BrowserTab, way: Way) {
  match way {
    :board => tab.click("Support")
    :log => {
      tab.click("Who was it for?")
      tab.click("Support · Hudson")
    }
    :late_tap => save_late_tap(tab, "I switched to Support · Hudson")
    :new_entry => {
      tab.click("Add entry")
      tab.type("Spent on", "Support · Hudson")
      tab.click("Save")
    }
  }
}

test "a job that has gone from the saved book gets no time, and the book stays readable" {
  set_time_limit(120s)
  var newer = shown_book()
  newer.jobs.truncate(2)
  tab = open_behind(newer)
  give_time_to_support(tab, each(Way.all))
  expect saved_in(tab).book() == newer
  expect tab.is_visible("Another tab has made a change, so nothing was saved. Try again.")
}

test "another client's job that has taken its place gets no time either" {
  var newer = shown_book()
  newer.jobs[2] = Job { name: "Stock", client: 1 }
  tab = open_behind(newer)
  tab.click("Support")
  expect saved_in(tab).book() == newer and tab.is_visible("Stock")
}

test "a job that's still there starts, and what the other tab saved is kept" {
  var newer = shown_book()
  newer.add_job(1, "Stock")
  newer.tracker.tap(:pause, at(10, 30))
  tab = open_behind(newer)
  tab.click("Support")
  expect clock_of(tab) == ["Support", "0:00:00", "Portal"]
  newer.tracker.tap(:start(2), at(11, 0))
  expect saved_in(tab).book() == newer
}

test "Undo can't erase a save that this tab missed" {
  tab = open_with(shown_book())
  tab.click("Support")
  newer = after_taps([(at(9, 0), portal)])
  save_elsewhere(tab, newer, is_heard: false)
  tab.click("Undo")
  expect saved_in(tab).book() == newer
}

test "a tab that has missed a save shows it within a second, and has it in its time sheets" {
  tab = open_behind(after_taps([(at(8, 0), portal), (at(10, 30), :finish)]))
  wait(1s)
  tab.click("Time sheets")
  tab.click("Download CSV for Hudson")
  expect tab.downloads()[0].text().contains("Total,,,2:30:00,2:30:00,2.5000")
}

test "a backup has a save that this tab missed" {
  newer = after_taps([(at(8, 0), portal), (at(10, 30), :finish)])
  tab = open_behind(newer)
  expect saved.parse(download_backup(tab))?.book() == newer
}

test "a late tap doesn't erase a call that its preview didn't show" {
  var newer = shown_book()
  newer.tracker.tap(:start(1), at(10, 52))
  tab = open_behind(newer)
  draft_late_tap(tab)
  expect texts(tab, ".effect") == ["Portal · Hudson −10m"]
  tab.click("Save")
  expect saved_in(tab).book() == newer
  expect texts(tab, ".effect") == ["Shop · Kiwi −8m", "Portal · Hudson −2m"]
  tab.click("Save")
  expect clock_of(tab) == ["Paused", "0:00:00", "Shop"]
}

type Edit = naming | late_tap | new_entry | deletion | archiving | client | restore

fn make(tab: BrowserTab, which: Edit) {
  match which {
    :naming => give_time_to_support(tab, :log)
    :late_tap => give_time_to_support(tab, :late_tap)
    :new_entry => give_time_to_support(tab, :new_entry)
    :deletion => {
      open_entry(tab, "Interruption")
      tab.click("Delete")
    }
    :archiving => for button in ["Clients", "Archive Kiwi"] { tab.click(button) }
    :client => for button in ["Clients", "Edit Kiwi", "rose", "Save"] { tab.click(button) }
    :restore => restore_backup(tab, as_saved(after_taps([])))
  }
}

test "only a tap is made to a book that this tab hasn't shown, and a form stays open" {
  set_time_limit(120s)
  var newer = shown_book()
  newer.tracker.tap(:start(1), at(10, 52))
  (tab, which) = (open_behind(newer), each(Edit.all))
  make(tab, which)
  expect saved_in(tab).book() == newer
  expect (tab.count(css("form")) == 1) == (which is :late_tap | :new_entry | :deletion | :client)
}
