import test_tabs { BrowserTab, css, wait }
import ../helpers {
  after_taps, as_saved, at, choose_backup, clock_of, download_backup, log_of, offer_of, open_with,
  portal, questions_of, reopen_after, restore_backup, save_elsewhere, shop, texts,
}
import ../rules/questions { Questions }
import ../rules/span { Span }

with test_tabs

test "a backup comes back paused at the moment that it was made" {
  tab = open_with(after_taps([(at(10, 0), portal)]))
  backup = download_backup(tab)
  wait(3s)
  expect log_of(tab) == ["Portal 1h 00m 03s"]
  choose_backup(tab, backup)
  expect tab.is_visible("Its 2 clients and 1 entry will replace everything that's here.")
  tab.click("Restore")
  expect log_of(tab) == ["Portal 1h 00m"] and clock_of(tab) == ["Paused", "0:00:00", "Portal"]
}

test "a restore that's canceled changes nothing" {
  tab = open_with(after_taps([(at(10, 0), portal)]))
  choose_backup(tab, as_saved(after_taps([])))
  tab.click("Cancel")
  expect log_of(tab) == ["Portal 1h 00m"] and tab.is_disabled("Undo")
}

test "a file that isn't a backup changes nothing" {
  tab = open_with(after_taps([(at(10, 0), portal)]))
  choose_backup(tab, "\{}")
  expect tab.is_visible("That isn't a backup from this page, or it's damaged.")
  expect log_of(tab) == ["Portal 1h 00m"]
}

// The desktop was off from 11:05 to 13:00 with Portal running, and the laptop timed Shop from 11:30
// to 12:30. This gives the desktop's tab, and the laptop's backup.
fn after_an_hour_at_the_laptop() -> (BrowserTab, Text) {
  desktop = reopen_after(open_with(after_taps([(at(11, 0), portal)])), 4m)
  first = download_backup(desktop)
  var laptop = reopen_after(reopen_after(desktop, 1m), 25m, browser: "laptop")
  restore_backup(laptop, first)
  laptop.click("Shop")
  laptop = reopen_after(laptop, 1h, browser: "laptop")
  laptop.click("Finish")
  second = download_backup(laptop)
  (reopen_after(laptop, 30m), second)
}

const warning: Str = "Any open question about a power cut will be dropped."

test "a restore drops the question about a power cut, and says so first" {
  set_time_limit(120s)
  (tab, backup) = after_an_hour_at_the_laptop()
  expect offer_of(tab) == ["Remove 1h 55m"]
  choose_backup(tab, backup)
  was_warned = tab.has_text(css("dialog"), warning)
  tab.click("Cancel")
  expect offer_of(tab) == ["Remove 1h 55m"]
  restore_backup(tab, backup)
  expect offer_of(tab).is_empty() and was_warned
  tab.reload()
  expect offer_of(tab).is_empty() and log_of(tab) == ["Shop 1h 00m", "Portal 4m"]
}

test "undoing a restore brings the question back, and Redo drops it again" {
  set_time_limit(120s)
  (tab, backup) = after_an_hour_at_the_laptop()
  restore_backup(tab, backup)
  tab.click("Undo")
  expect clock_of(tab) == ["Portal", "2:00:00"] and offer_of(tab) == ["Remove 1h 55m"]
  tab.click("Redo")
  expect offer_of(tab).is_empty() and log_of(tab) == ["Shop 1h 00m", "Portal 4m"]
}

// What's known of power cuts. `cut_count` is how many questions that makes.
table Doubt | cut_count: Int {
  no_cut    | 0
  one_cut   | 1
  two_cuts  | 2
  split_cut | 2
  taken_out | 0
}

// Portal runs from 10:00 until Finish is tapped at noon.
fn open_at_noon(doubt: Doubt) -> BrowserTab {
  var tab = open_with(after_taps([(at(10, 0), portal)]))
  if doubt == :two_cuts { tab = reopen_after(tab, 20m) }
  tab = reopen_after(tab, if doubt == :two_cuts { 40m } else { 1h })
  tab.click("Finish")
  if doubt == :no_cut { tab.click("I was working") }
  if doubt is :split_cut | :taken_out {
    is_split = doubt == :split_cut
    tab.click("Add entry")
    tab.type("Spent on", if is_split { "Shop · Kiwi" } else { "Nothing: a power cut or a break" })
    tab.type("Began", if is_split { "2027-03-01T11:10" } else { "2027-03-01T11:00" })
    tab.type("Ended", if is_split { "2027-03-01T11:30" } else { "2027-03-01T12:00" })
    tab.click("Save")
  }

  tab
}

type Backup = finished | running | same_book

test "no question outlasts a restore, whatever is restored, and Undo brings back just the open ones" {
  set_time_limit(3m)
  doubt = each(Doubt.all)
  tab = open_at_noon(doubt)
  (log, asked) = (log_of(tab), offer_of(tab))
  choose_backup(tab, match each(Backup.all) {
    :finished => as_saved(after_taps([(at(9, 0), shop), (at(12, 0), :finish)]))
    :running => as_saved(after_taps([(at(9, 0), shop)]))
    :same_book => download_backup(tab)
  })

  was_warned = tab.has_text(css("dialog"), "power cut")
  tab.click("Restore")
  expect offer_of(tab).is_empty() and was_warned == (doubt.cut_count > 0)
  if doubt.cut_count == 0 { return }

  tab.click("Undo")
  expect log_of(tab) == log and offer_of(tab) == asked
  tab.click("I was working")
  tab.click("Redo")
  expect offer_of(tab).is_empty()
  tab.click("Undo")
  expect texts(tab, ".summary")[0].starts_with("2h 00m worked")
  expect questions_of(tab).count(text => text.starts_with("Remove")) == doubt.cut_count - 1
}

test "a cut that's noticed while the confirmation is open is warned of, and dropped" {
  set_time_limit(120s)
  tab = open_with(after_taps([(at(10, 0), portal)]))
  choose_backup(tab, as_saved(after_taps([(at(9, 0), shop), (at(11, 0), :finish)])))
  expect not tab.has_text(css("dialog"), warning)

  // To the page, this is as if it had slept since 10:30.
  tab.store(:local, "presence", json.encode(Questions { last_seen: at(10, 30) }))
  if each(false, true) {
    wait(15s)
    expect tab.has_text(css("dialog"), warning)
  }

  tab.click("Restore")
  wait(15s)
  expect offer_of(tab).is_empty() and log_of(tab) == ["Shop 2h 00m"]
  tab.click("Undo")
  expect texts(tab, ".question p")[0].contains("from 10:30 AM to 11:00 AM")
}

test "a tab that has missed a restore drops its question as it takes the book" {
  tab = open_with(after_taps([(at(10, 0), portal), (at(11, 0), :finish)]))
  cut = Span { start: at(10, 30), end: at(11, 0) }
  tab.store(:local, "presence", json.encode(Questions { open: [cut] }))
  expect offer_of(tab) == ["Remove 30m"]
  restored = after_taps([(at(9, 0), shop), (at(11, 0), :finish)])
  save_elsewhere(tab, restored, is_heard: false)
  tab.store(:local, "presence", json.encode(Questions {}), is_heard: false)
  wait(1s)
  expect offer_of(tab).is_empty() and log_of(tab) == ["Shop 2h 00m"]
}
