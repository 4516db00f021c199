// Finding a time zone from what someone has typed.
import locale
import text_search
import tzdata
import ./calendar
import ./words

const regions: List<Text> = [
  "Africa", "America", "Antarctica", "Arctic", "Asia", "Atlantic", "Australia", "Europe", "Indian",
  "Pacific", "UTC",
]

// This is worked out at build time. It leaves out old names such as EST, Etc/GMT+5 and
// Canada/Pacific, which look like what people mean but may keep a different time.
const names: List<Text> = tzdata.names().filter(name => regions.has(name.cut('/').0))

const west_to_east: List<Text> = [
  "Pacific/Honolulu", "America/Anchorage", "America/Los_Angeles", "America/Denver",
  "America/Chicago", "America/New_York", "America/Sao_Paulo", "Europe/London", "Europe/Berlin",
  "Europe/Kyiv", "Asia/Riyadh", "Asia/Dubai", "Asia/Karachi", "Asia/Kolkata", "Asia/Bangkok",
  "Asia/Singapore", "Asia/Tokyo", "Australia/Sydney", "Pacific/Auckland",
]

pub fn is_known(zone: Str) -> Bool {
  zone != calendar.here and locale.utc_offset(calendar.moment_of(0), zone: zone) is not none
}

pub fn suggestions(typed: Str) -> List<Text> {
  var found = names.filter(name => plain(name).contains(plain(typed)))
  found.sort_by(name => not plain(words.city(name)).starts_with(plain(typed)))
  found.truncate(8)
  found.filter(name => is_known(name))
}

// What's offered when nothing matches.
pub fn well_known() -> List<Text> { west_to_east.filter(name => is_known(name)) }

// The zone whose whole name, or whole city, is what was typed.
pub fn find(typed: Str) -> Text? {
  wanted = plain(typed)
  names.first_where(
    name => (plain(name) == wanted or plain(words.city(name)) == wanted) and is_known(name)
  )
}

fn plain(text: Str) -> Text { text_search.fold(text.trim().replace("_", " ")) }
