// The form's times on generated entries. views/entry_times.tests tries a few in a real browser.
import messages { Intl }
import zone { Zone }
import ./fake_zones { OneZone, changes_in, rules_of }
import ./helpers { after_taps, two_clients }

with Intl = messages.English {}

// Havana's clocks change at midnight, Lord Howe's by half an hour and Troll's by two hours.
table Place | zone_name: Str {
  kyiv      | "Europe/Kyiv"
  new_york  | "America/New_York"
  havana    | "America/Havana"
  lord_howe | "Australia/Lord_Howe"
  troll     | "Antarctica/Troll"
}

type WhichChange = Int where 0 <= it <= 1
type Seconds = Int where -9000 <= it <= 9000
type Length = Int where 1 <= it <= 9000

// The entry begins `after_change` seconds after one of the place's two clock changes of 2025.
data Drawn { place: Place, which: WhichChange, after_change: Seconds, length: Length }

fn Drawn.rules(self) -> Zone { rules_of(@place.zone_name) }

fn Drawn.change(self) -> Second { changes_in(@rules(), 2025, 2025)[@which] }

fn Drawn.entry(self) -> Entry {
  start = @change() + @after_change
  Entry { work: :job(1), span: Span { start, end: start + @length }, depth: 2 }
}

// What's typed over a time to move it on the clock's face, and the second that tzdata says that is.
fn Drawn.retype(self, was: Second, shift: Seconds) -> (LocalTime, Second?) {
  typed = @rules().to_local(calendar.moment_of(was)).plus(1s * shift) else panic("that's in 2025")
  meant = match @rules().to_moment(typed) {
    :unique(only) => only
    :ambiguous(first, again) => if was < @change() { first } else { again }
    :skipped(_, _) => return (typed, none)
  }

  (typed, calendar.second_of(meant))
}

test "a form that's left alone proposes just the times that it opened with" (drawn: Drawn) {
  with Intl = OneZone { rules: drawn.rules() } {
    entry = drawn.entry()
    now = entry.span.end
    recorded = Subject.recorded(entry)
    expect recorded.propose(recorded.fields(now), two_clients(), now)
      == :ready(:replace(entry, entry))

    fresh = Subject.new(entry.span.start, entry.span.end)
    expect fresh.propose(Fields { ..fresh.fields(now), job: "job 1" }, two_clients(), now)
      == :ready(:add(Entry { ..entry, depth: 0 }))
  }
}

test "a finished entry is saved with the times that are typed" (
  drawn: Drawn,
  start_shift: Seconds,
  end_shift: Seconds,
) {
  with Intl = OneZone { rules: drawn.rules() } {
    was = drawn.entry()
    (began, start) = drawn.retype(was.span.start, start_shift)
    (ended, end) = drawn.retype(was.span.end, end_shift)
    fields = Fields { job: "job 2", start: began, end: ended }
    expect Subject.recorded(was).propose(fields, two_clients(), was.span.end)
      == match (start, end) {
        (some(from), some(to)) if from < to => Proposal.ready(:replace(was, Entry {
          work: :job(2),
          span: Span { start: from, end: to },
          depth: 2,
        }))
        (some(_), some(_)) => Proposal.wrong("It has to end after it begins.")
        else => Proposal.wrong(no_such_time)
      }
  }
}

test "the running entry begins at the time that's typed" (drawn: Drawn, shift: Seconds) {
  with Intl = OneZone { rules: drawn.rules() } {
    span = drawn.entry().span
    was = Running { work: :unnamed(1), since: span.start }
    (began, start) = drawn.retype(was.since, shift)
    fields = Fields { ..Subject.running(was).fields(span.end), start: began }
    book = after_taps([(was.since, :interrupt)])
    expect Subject.running(was).propose(fields, book, span.end) == match start {
      some(since) => Proposal.ready(:replace_running(was, Running { ..was, since }))
      none => Proposal.wrong(no_such_time)
    }
  }
}

test "a timer that has run for weeks can be saved, though the clocks go back while its form is open" {
  drawn = Drawn { place: :kyiv, which: 1, after_change: 0, length: 1 }
  with Intl = OneZone { rules: drawn.rules() } {
    was = Running { work: :job(1), since: drawn.change() - 14 * 86_400 }
    fields = Subject.running(was).fields(drawn.change() - 60)
    expect Subject.running(was).propose(fields, two_clients(), drawn.change() + 60)
      == :ready(:replace_running(was, was))
  }
}

test "an entry can grow to a week, and one that's already longer can't grow" {
  week = 7 * 86_400
  (length, wanted, is_accepted) = each(
    (60, week, true),
    (60, week + 1, false),
    (2 * week, 2 * week, true),
    (2 * week, 2 * week + 1, false),
  )
  with Intl = OneZone { rules: rules_of("UTC") } {
    subject = Subject.recorded(Entry { work: :job(1), span: Span { start: 0, end: length } })
    fields = Fields { ..subject.fields(3 * week), end: calendar.local_time(wanted) }
    expect (subject.propose(fields, two_clients(), 3 * week) is :ready(_)) == is_accepted
  }
}
