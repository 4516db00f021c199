import messages { Intl }
import ./fake_zones { AllZones }
import ./helpers { two_clients }
import ./rules/ledger { Statement }

with Intl = AllZones {}

// These are as far apart as zones get, and some change their clocks in the days that are tried.
const places: List<Text> = [
  "Pacific/Pago_Pago", "Pacific/Kiritimati", "America/Los_Angeles", "Australia/Sydney",
  "America/Santiago", "Asia/Kathmandu",
]

fn client_in(zone: Str) -> Client { Client { ..two_clients().clients[0], zone } }

fn midnights(client: Client, first: Date, count: Size) -> List<Second> {
  during(client, Period { first, days: count }).midnights
}

// Issues a statement with no rows, which keeps the midnights since `first`.
fn issue(edit client: Client, first: Date, last: Date) {
  terms = client.terms()
  client.ledger.add(
    Statement { client: client.name, terms, last: last.day_number(), items: [], adjustments: [] },
    during(client, Period { first, days: time.days_between(first, last) + 1 }),
  )
}

const new_years_eve = Date { year: 2026, month: 12, day: 31 }

// How long December 31 and the two days after it are, if the client moves once the first is issued.
fn hours_after_a_move(from: Str, to: Str) -> List<Int> {
  var client = client_in(from)
  issue(edit client, new_years_eve, new_years_eve)
  client.zone = to
  times = midnights(client, new_years_eve, 3)
  List.filled_by(3, i => (times[i + 1] - times[i]) / 3600)
}

expect hours_after_a_move("America/Los_Angeles", "Australia/Sydney") == [24, 5, 24]
expect hours_after_a_move("Australia/Sydney", "America/Los_Angeles") == [24, 43, 24]
expect hours_after_a_move("Pacific/Pago_Pago", "Pacific/Kiritimati") == [24, 0, 23]

test "an issued day keeps its midnights, even if the browser's zones change" {
  var client = client_in("America/Los_Angeles")
  issue(edit client, new_years_eve, new_years_eve)
  issued = midnights(client, new_years_eve, 1)
  with Intl = fake_zones.OneZone { rules: fake_zones.rules_of(each(places)) } {
    expect midnights(client, calendar.days_after(new_years_eve, -3), 7)[3..5] == issued
  }
}

type Place = Int where 0 <= it <= 5
type FewDays = Int where 1 <= it <= 3

test "each second is in just one day, after any statements and changes of zone" (
  home: Place,
  moves: List<(FewDays, Place)>,
) {
  first = Date { year: 2026, month: 4, day: 2 }
  var client = client_in(places[home]), last = first
  for (length, place) in moves[..min(moves.size, 4)] {
    last = calendar.days_after(last, length)
    issue(edit client, first, last)
    client.zone = places[place]
  }

  from = calendar.days_after(first, -3)
  times = midnights(client, from, 20)
  for i in 0..20 {
    date = calendar.days_after(from, i)

    // A day is the same in any period, so one period ends where the next begins.
    expect midnights(client, date, 1) == times[i..i + 2]
    if times[i] < times[i + 1] {
      expect date_of(client, times[i]) == date and date_of(client, times[i + 1] - 1) == date
    }
  }
}
