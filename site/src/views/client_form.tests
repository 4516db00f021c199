import test_tabs { BrowserTab, css }
import ../helpers { clock_at, lviv_time, open_with, saved_in, texts }
import ../rules/book { Book }

with test_tabs, Clock = clock_at(lviv_time("2027-01-08T12:00"))

// This form lacks only its zone.
fn open_new_client() -> BrowserTab {
  tab = open_with(Book {})
  tab.click("Add a client")
  tab.type("Name", "Redwood")
  tab.type("Job 1", "Portal")
  tab
}

fn offered(tab: BrowserTab) -> List<Text> { texts(tab, "[role=option]") }

fn says_no_zone(tab: BrowserTab) -> Bool {
  tab.has_text(css("form"), "No time zone has that name.")
}

test "a city that names no zone gets a list of well-known ones to pick from" {
  tab = open_new_client()
  tab.type("Time zone", "San Francisco")
  expect says_no_zone(tab)
  wanted: List<Text> = [
    "Los Angeles 2:00 AM",
    "New York 5:00 AM",
    "London 10:00 AM",
    "Sydney 9:00 PM",
  ]
  expect offered(tab).filter(option => wanted.has(option)) == wanted

  tab.press("tab")
  tab.click("Save")
  expect tab.has_text(css("form [role=alert]"), "Choose a time zone")
  expect tab.value("Time zone") == "San Francisco" and says_no_zone(tab)

  tab.click("Time zone")
  tab.click(css("[role=option]", showing: "Los Angeles"))
  expect not says_no_zone(tab) and tab.count(css("form [role=alert]")) == 0
  tab.click("Save")
  expect texts(tab, ".their-time") == ["Fri 2:00 AM in Los Angeles"]
}

test "whatever is typed, there's a zone to pick that Save accepts" {
  set_time_limit(120s)
  typed =
    each("Seattle", "Munich", "Mumbai", "Львів", "GMT+2", "US/Pacific", "?", "san", "EST", "/")
  tab = open_new_client()
  tab.type("Time zone", typed)
  expect not offered(tab).is_empty()
  tab.press("down")
  tab.press("enter")
  picked = tab.value("Time zone")
  tab.click("Save")
  expect tab.has_text(css(".their-time"), " in {words.city(picked)}")
}

// Each of these begins like some zone's name, which is highlighted until the match is lost.
test "no key but an arrow chooses a zone for a name that matches none" {
  set_time_limit(120s)
  tab = open_new_client()
  for typed in ["San Francisco", "Boston"] {
    for key in ["enter", "tab", "escape"] {
      tab.type("Time zone", typed)
      tab.press(key)
      tab.press_in("Name", "enter")
      expect tab.value("Time zone") == typed and says_no_zone(tab)
      expect tab.has_text(css("form [role=alert]"), "Choose a time zone")
    }
  }
}

test "the open list leaves Save in reach, and scrolls to its last zone" {
  tab = open_new_client()
  tab.resize(each(390, 1280), 800)
  tab.type("Time zone", "Wellington")
  tab.click("Save")
  expect tab.value("Time zone") == "Wellington"
  tab.click("Time zone")
  tab.click(css("[role=option]", showing: "Auckland"))
  expect tab.value("Time zone") == "Pacific/Auckland"
}

fn line_under_zone(tab: BrowserTab) -> Text { texts(tab, ".field > small").join("") }

test "a typed city's region is shown, before it's saved and after" {
  set_time_limit(120s)
  tab = open_new_client()
  tab.type("Time zone", "Victoria")
  tab.press("tab")
  expect line_under_zone(tab) == "That's Australia/Victoria. It's 9:00 PM there now."
  for button in ["Save", "Clients", "Edit Redwood"] { tab.click(button) }
  expect line_under_zone(tab) == "That's Australia/Victoria. It's 9:00 PM there now."

  tab.type("Time zone", "San Francisco")
  tab.press("tab")
  expect line_under_zone(tab) == "No time zone has that name. Tap the field for a list."
  tab.click("Save")
  expect tab.has_text(css("form [role=alert]"), "Choose a time zone")
}

// Cordoba and Istanbul are each the city of two zones.
test "however a zone is given, the line under the field names the one that's saved" {
  set_time_limit(120s)
  (typed, key) = each(
    ("Córdoba", "tab"),
    ("Istanbul", "tab"),
    (" america/new york ", "tab"),
    ("utc", "tab"),
    ("vanc", "enter"),
  )
  tab = open_new_client()
  tab.type("Time zone", typed)
  tab.press(key)
  shown = line_under_zone(tab)
  tab.click("Save")
  expect shown.contains(" {saved_in(tab).clients[0].zone}.")
}

test "a phone of 320 pixels has room for every color" {
  tab = open_with(Book {})
  tab.resize(320, 700)
  tab.click("Add a client")
  row = tab.bounding_box(css(".pair"))
  swatches = tab.bounding_boxes(css(".swatch"))
  expect swatches.size == 6
  expect swatches.all(box => box.width == 28.0 and box.x + box.width <= row.x + row.width)
  expect not tab.overflows_horizontally(css("dialog"))
}
