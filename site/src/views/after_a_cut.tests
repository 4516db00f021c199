// How a question about a power cut meets Undo, backups and statements.
import json
import test_tabs { BrowserTab }
import ../helpers {
  after_taps, as_saved, clock_at, clock_of, download_backup, log_of, lviv_time, offer_of,
  open_in_lviv, open_with, power_cut, reopen_after, restore_backup, save_late_tap, texts,
}
import ../redwood { booking, download, issue, record, redwood_and_alder, rows_of, waiting }
import ../rules/questions { Questions }
import ../rules/span { Span }

with test_tabs, Clock = clock_at(lviv_time("2027-01-04T11:00"))

// Portal is started, and five minutes later the page goes off.
fn open_after_a_cut(time_off: Duration = 1h + 55m) -> BrowserTab {
  tab = open_with(redwood_and_alder())
  tab.click("Portal")

  // Neither of the first two silences is long enough to be a cut.
  reopen_after(reopen_after(reopen_after(tab, 4m), 1m), time_off)
}

const since_eleven: List<Text> = ["Portal", "2:00:00"]

test "a cut that a late tap took out is asked about again once that tap is undone" {
  set_time_limit(120s)
  tab = open_after_a_cut()
  expect offer_of(tab) == ["Remove 1h 55m"]
  save_late_tap(tab, power_cut, minutes_ago: 115, is_over: true)
  expect offer_of(tab).is_empty()
  tab.click("Booking")
  tab.click("Undo")
  expect offer_of(tab).is_empty()
  tab.click("Undo")
  expect clock_of(tab) == since_eleven and offer_of(tab) == ["Remove 1h 55m"]
}

test "undoing Remove bills the time again, and doesn't bring back the question" {
  set_time_limit(120s)
  tab = open_after_a_cut()
  tab.click("Remove 1h 55m")
  tab.click("Undo")
  expect clock_of(tab) == since_eleven and offer_of(tab).is_empty()
  tab.click("Time sheets")
  expect texts(tab, ".sheet h3, .totals dd") == ["Redwood", "2h 00m", "2h 00m", "2.00"]
}

test "of a restore and the tap after it, only undoing the restore brings the question back" {
  set_time_limit(120s)
  tab = open_after_a_cut()
  var backup = redwood_and_alder()
  record(edit backup, :job(1), "2027-01-04T11:30", "2027-01-04T12:30")
  restore_backup(tab, as_saved(backup))
  tab.click("Portal")
  tab.click("Undo")
  expect clock_of(tab) == ["Nothing is running", "0:00:00"] and log_of(tab) == ["Booking 1h 00m"]
  expect offer_of(tab).is_empty()
  tab.click("Undo")
  expect clock_of(tab) == since_eleven and offer_of(tab) == ["Remove 1h 55m"]
  tab.click("Redo")
  expect offer_of(tab).is_empty()
  tab.click("Redo")
  expect clock_of(tab) == ["Portal", "0:00:00"] and texts(tab, ".since") == ["since 1:00 PM"]
  expect offer_of(tab).is_empty()
}

test "each of two restores brings back just the questions that it dropped" {
  set_time_limit(120s)
  tab = open_after_a_cut()
  backup = after_taps([(lviv_time("2027-01-04T12:00"), booking)], book: redwood_and_alder())
  restore_backup(tab, as_saved(backup))

  // To the page, this is as if it had slept through ten minutes of the backup's work.
  cut = Span { start: lviv_time("2027-01-04T12:30"), end: lviv_time("2027-01-04T12:40") }
  tab.store(:local, "presence", json.encode(Questions { open: [cut] }))
  restore_backup(tab, as_saved(redwood_and_alder()))
  tab.click("Undo")
  expect offer_of(tab) == ["Remove 10m"]
  tab.click("I was working")
  expect offer_of(tab).is_empty()
  tab.click("Undo")
  expect offer_of(tab) == ["Remove 1h 55m"]
}

test "a backup has the time of a cut that's in question, and not the question" {
  set_time_limit(120s)
  (tab, other) = (open_after_a_cut(), open_in_lviv(browser: "other"))
  restore_backup(other, download_backup(tab))
  expect texts(other, ".log .job strong, .log .times") == ["Portal", "11:00 AM – 1:00 PM"]
  expect clock_of(other) == ["Paused", "0:00:00", "Portal"] and offer_of(other).is_empty()
  expect offer_of(tab) == ["Remove 1h 55m"]
}

test "a cut that's removed after its day was issued becomes a credit"
    with Clock = clock_at(lviv_time("2027-01-03T17:00")) {
  set_time_limit(120s)
  tab = open_after_a_cut(time_off: 17h + 55m)
  expect offer_of(tab) == ["Remove 17h 55m"]
  issue(tab, 1, "2027-01-03")
  sent = download(tab, 1)
  expect rows_of(sent) == [
    "Redwood,2027-01-03,America/Los_Angeles,Portal (17h 00m),17:00:00,17:00:00,17.0000",
    "Redwood,Total,,,17:00:00,17:00:00,17.0000",
  ]
  tab.click("Remove 17h 55m")
  expect waiting(tab) == ["Jan 3, 2027 −16h 45m"] and download(tab, 1) == sent
}
