import messages { Intl }
import tzdata
import ./calendar
import ./fake_zones { OneZone, changes_in, rules_of }
import ./helpers { after_taps, portal }

with Intl = messages.English {}

test "across any clock change, the log splits an entry as the sheet does, and its parts add up" {
  rules = rules_of(each(tzdata.names()))
  with Intl = OneZone { rules } {
    for change in changes_in(rules, 1971, 2040) {
      for (from, to) in [(-100_000, 600), (-30, 600), (600, 100_000)] {
        book = after_taps([(change + from, portal), (change + to, :finish)])
        parts = split(book, book.tracker.timeline.entries[0])
        expect parts.sum(part => part.1) == to - from

        week = Period { first: time.date(calendar.moment_of(change - 3 * 86_400)), days: 7 }
        expect parts.filter(part => part.1 > 0)
          == Sheet.of(book, 0, week, change + to).lines.map(line => (line.date, line.worked))
      }
    }
  }
}
