import messages { Intl }
import tzdata
import ./days
import ./fake_zones { OneZone, changes_in, rules_of }
import ./helpers { two_clients }
import ./period { Period }
import ./rules/book { Client }

with Intl = messages.English {}

// Seconds from a change, on both sides of each edge of what it may repeat or skip.
const near: List<Int> = [-7201, -3601, -3600, -1801, -1800, -1, 0, 1799, 1800, 3599, 3600, 7200]

test "near any clock change in any zone, a second is shown as tzdata has it, and reads back" {
  rules = rules_of(each(tzdata.names()))
  with Intl = OneZone { rules } {
    for second in changes_in(rules, 1971, 2040).flat_map(change => near.map(by => change + by)) {
      shown = local_time(second)
      expect shown == rules.to_local(moment_of(second)) and shown.date == date_at(second, here)
      expect second_showing(shown, like: second) == second
    }
  }
}

test "a typed time is the first that the clocks show, or none if they skip it" {
  rules = rules_of(each(tzdata.names()))
  with Intl = OneZone { rules } {
    for change in changes_in(rules, 1971, 2040) {
      for by in near {
        typed =
          rules.to_local(moment_of(change - 1)).plus(1s * (by + 1)) else panic("that's before 2042")
        expect second_showing(typed) == match rules.to_moment(typed) {
          :unique(first) | :ambiguous(first, _) => some(second_of(first))
          :skipped(_, _) => none
        }
      }
    }
  }
}

test "around any clock change in any zone, the midnights are tzdata's" {
  name = each(tzdata.names())
  rules = rules_of(name)
  client = Client { ..two_clients().clients[0], zone: name }
  with Intl = OneZone { rules } {
    for change in changes_in(rules, 1971, 2040) {
      first = days_after(date_at(change, name), -2)
      expect days.during(client, Period { first, days: 4 }).midnights
        == List.filled_by(5, i => second_of(rules.start_of_day(days_after(first, i))))
    }
  }
}
