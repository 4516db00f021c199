import test_tabs { BrowserTab, css, wait }
import ../helpers { after_taps, at, clock_of, log_of, open_with, portal }

with test_tabs

fn choose_file(tab: BrowserTab, contents: [u8]) {
  tab.add_file("chosen.json", "application/json", contents)
  tab.click("Backup")
  tab.type(css("input[type=file]"), "chosen.json")
}

test "a backup comes back paused at the moment that it was made" {
  tab = open_with(after_taps([(at(10, 0), portal)]))
  tab.click("Backup")
  tab.click("Download a backup")
  wait(3s)
  expect log_of(tab) == ["Portal 1h 00m 03s"]
  choose_file(tab, tab.downloads()[0].body)
  expect tab.is_visible("Its 2 clients and 1 entry will replace everything that's here.")
  tab.click("Restore")
  expect log_of(tab) == ["Portal 1h 00m"] and clock_of(tab) == ["Paused", "0:00:00", "Portal"]
}

test "a restore that's canceled changes nothing" {
  tab = open_with(after_taps([(at(10, 0), portal)]))
  choose_file(tab, json.encode(Saved.of(after_taps([]))))
  tab.click("Cancel")
  expect log_of(tab) == ["Portal 1h 00m"] and tab.is_disabled("Undo")
}

test "a file that isn't a backup changes nothing" {
  tab = open_with(after_taps([(at(10, 0), portal)]))
  choose_file(tab, "\{}")
  expect tab.is_visible("That isn't a backup from this page, or it's damaged.")
  expect log_of(tab) == ["Portal 1h 00m"]
}
