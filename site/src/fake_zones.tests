// A stand-in for the browser's time zones, from Stet's own tzdata. With it a test needs no
// Chromium, and can try thousands of times in a second.
import messages { Intl }
import time { Date }
import tzdata
import zone { Zone }
import ./calendar
import ./rules/span { Second }

// It answers for one zone, as the device's and under any name.
pub data OneZone { rules: Zone }

pub OneZone is Intl {
  fn utc_offset_seconds(self, at: Moment, _zone: messages.Zone) -> Int? {
    Int(@rules.offset_at(at).seconds)
  }

  forward format, format_parts, translate, format_number, format_moment, format_relative_time
  forward format_list, zone_name, first_weekday, decimal_mark, date_order, ranks, language_tag
  forward language_prefix
}

// It answers for any zone by its name, and the device is in Lviv.
pub data AllZones {}

pub AllZones is Intl {
  fn utc_offset_seconds(self, at: Moment, zone: messages.Zone) -> Int? {
    name = if zone is :named(given) { given } else { "Europe/Kyiv" }
    Int(rules_of(name).offset_at(at).seconds)
  }

  forward format, format_parts, translate, format_number, format_moment, format_relative_time
  forward format_list, zone_name, first_weekday, decimal_mark, date_order, ranks, language_tag
  forward language_prefix
}

pub fn rules_of(name: Str) -> Zone { tzdata.load(name) else panic("that's a zone") }

// When the zone's clocks change, in these years and those between.
pub fn changes_in(rules: Zone, first_year: time.Year, last_year: time.Year) -> List<Second> {
  var found = List<Second>(), at = Date { year: first_year, month: 1, day: 1 }.start_of_day()
  while rules.next_change(at) is some(next) and time.date(next).year <= last_year {
    found.push(calendar.second_of(next))
    at = next
  }

  found
}
