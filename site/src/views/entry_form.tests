import test_tabs { BrowserTab, css, open_tab }
import ../helpers {
  after_taps, at, clock_at, log_of, open_entry, open_with, portal, save_elsewhere, shop, support,
  texts,
}
import ../rules/book { Book }

with test_tabs

const untouched: List<Text> = ["Support 30m", "Shop 29m 53s", "Portal 1h 00m 07s"]

fn open_morning() -> BrowserTab {
  open_with(after_taps([(at(9, 0), portal), (at(10, 0, second: 7), shop), (at(10, 30), support)]))
}

test "a longer entry trims the one before it and the one that's running" {
  tab = open_morning()
  open_entry(tab, "Shop")
  tab.type("Began", "2027-03-01T09:50")
  tab.type("Ended", "2027-03-01T10:35")
  expect texts(tab, ".effect")
    == ["Portal · Hudson −10m 07s", "Support · Hudson −5m", "Shop · Kiwi +15m 07s"]
  tab.click("Save")
  expect log_of(tab) == ["Support 25m", "Shop 45m", "Portal 50m"]
}

test "giving an entry to another job keeps it to the second" {
  tab = open_morning()
  tab.click(css(".block", text: "Shop"))
  tab.type("Spent on", "Support · Hudson")
  tab.click("Save")
  expect log_of(tab) == ["Support 30m", "Support 29m 53s", "Portal 1h 00m 07s"]
}

test "the running entry can begin earlier, and a finished one can be deleted" {
  tab = open_morning()
  open_entry(tab, "Support")
  tab.type("Began", "2027-03-01T10:20:07")
  tab.click("Save")
  open_entry(tab, "Portal")
  tab.click("Delete")
  expect log_of(tab) == ["Support 39m 53s", "Shop 20m"]
}

test "a forgotten call or power cut can be put in the middle of an entry" {
  tab = open_morning()
  tab.click("Add entry")
  tab.type("Spent on", "Shop · Kiwi")
  tab.type("Began", "2027-03-01T10:40")
  tab.type("Ended", "2027-03-01T10:45")
  tab.click("Save")
  tab.click("Add entry")
  tab.type("Spent on", "Nothing: a power cut or a break")
  tab.type("Began", "2027-03-01T09:10")
  tab.type("Ended", "2027-03-01T09:40")
  tab.click("Save")
  expect log_of(tab)
    == ["Support 15m", "Shop 5m", "Support 10m", "Shop 29m 53s", "Portal 20m 07s", "Portal 10m"]
}

test "a mistake is explained, and can't be saved" {
  tab = open_morning()
  tab.click("Add entry")
  expect texts(tab, ".preview") == ["Choose a job."]
  tab.type("Spent on", "Shop · Kiwi")
  for (field, typed, reason) in [
    ("Ended", "2027-03-01T10:30", "It has to end after it begins."),
    ("Ended", "", "Say when it ended."),
    ("Ended", "2027-03-01T11:01", "That time hasn't come yet."),
    ("Began", "2026-03-01T10:30", "That's more than a week long. Check the dates."),
  ] {
    tab.type(field, typed)
    expect texts(tab, ".preview") == [reason] and tab.is_disabled("Save")
  }

  tab.press("escape")
  expect log_of(tab) == untouched
}

test "an entry that another tab has changed isn't overwritten" {
  tab = open_morning()
  open_entry(tab, "Support")
  open_tab("/").click("Interrupt")
  expect tab.has_text(css(".preview"), "changed in another tab") and tab.is_disabled("Save")
}

// In Lviv, 03:00 to 04:00 comes twice on October 25, 2026. This entry is in the second of them.
test "an entry in a repeated hour stays there when only its job is changed" {
  tab = open_with(after_taps([(1_792_890_600, portal)]))
  open_entry(tab, "Portal")
  length = texts(tab, ".log .length")
  tab.type("Spent on", "Shop · Kiwi")
  tab.click("Save")
  expect log_of(tab) == ["Shop {length[0]}"]
}

test "the form outlasts another tab's restoring a book that hasn't got its job" {
  tab = open_morning()
  open_entry(tab, "Shop")
  save_elsewhere(tab, Book {})
  expect tab.is_disabled("Save")
  tab.click("Cancel")
  expect tab.is_visible("Add a client")
}

test "the form opens on a device whose clock has been reset to 1970" {
  with Clock = clock_at(90) {
    tab = open_with(after_taps([]))
    tab.click("Add entry")
    expect texts(tab, ".preview") == ["Choose a job."]
  }
}
