// A client's statements, each as it was sent, and the midnights of the days that they cover.
import json { Json }
import time { DayNumber }
import ./day_run { DayRun }
import ./rounding { Rounding }
import ./span { Second }

// What a day is billed under. `zone` is an IANA name.
pub data Terms { zone: Text, rounding: Rounding }
pub Terms is Json

// An ordinary day, with its jobs as they were called then. Times are in seconds.
pub data Item { day: DayNumber, jobs: Text, worked: Size, billed: Size }
pub Item is Json

// What's billed for a day of an earlier statement. A credit is negative.
pub data Adjustment { day: DayNumber, zone: Text, billed: Int }
pub Adjustment is Json

// It has all that its CSV needs, so that no later change to the book can reach that.
pub data Statement {
  client: Text,
  terms: Terms,
  last: DayNumber,
  items: List<Item>,
  adjustments: List<Adjustment>,
}

pub Statement is Json

pub fn Statement.worked(self) -> Int { @items.sum(item => item.worked) }

pub fn Statement.billed(self) -> Int {
  @items.sum(item => item.billed) + @adjustments.sum(adjustment => adjustment.billed)
}

pub spec fn Statement.billed_for(self, day: Int) -> Int {
  items_for(@items, day) + amount_for(@adjustments, day)
}

pub spec fn items_for(items: [Item], day: Int) -> Int {
  items.sum(item => if item.day == day { item.billed } else { 0 })
}

pub spec fn amount_for(adjustments: [Adjustment], day: Int) -> Int {
  adjustments.sum(adjustment => if adjustment.day == day { adjustment.billed } else { 0 })
}

// Whether its last day is `first` or later, and all of its rows are between the two.
pub fn Statement.is_from(self, first: Int) -> Bool {
  first <= @last
    and @items.all(item => first <= item.day <= @last)
    and @adjustments.all(adjustment => first <= adjustment.day <= @last)
}

// A statement's number is its position plus one. `midnights` begin the day `first` and each day
// after it, and the last of them ends the latest statement. They're kept since a browser's zones
// can be updated. Days before `first` are the first statement's too, but none has been billed.
pub type Ledger {
  pub readonly statements: List<Statement>,
  pub readonly first: DayNumber,
  pub readonly midnights: List<Second>,
}
  claim @midnights.size
    == if @statements.last() is some(latest) { latest.last - @first + 2 } else { 0 }
  claim every i in 1..@midnights.size { @midnights[i - 1] <= @midnights[i] }
  // allow(slow-guard): a client has about a dozen statements a year.
  claim every later in 0..@statements.size {
    every earlier in 0..later { @statements[earlier].last < @statements[later].last }
  }
  claim every statement in @statements { statement.is_from(@first) }

pub Ledger is Json

pub fn Ledger.new() -> Ledger { Ledger { statements: [], first: 0, midnights: [] } }

pub fn Ledger.last_day(self) -> DayNumber? { @statements.last()?.last }

// When the last issued day ended, or 0 if none is issued.
pub fn Ledger.end(self) -> Second { @midnights.last() else 0 }

// The position of the statement that covers the day, if it's issued.
pub fn Ledger.covering(self, day: Int) -> Size? {
  claim (result is not none) == (@last_day() is some(last) and day <= last)
  claim if result is some(at) {
    at < @statements.size
      and day <= @statements[at].last
      and (at == 0 or @statements[at - 1].last < day)
  }

  @statements.find_where(statement => day <= statement.last)
}

// The midnight that begins the day, if that's one of those that are kept.
pub fn Ledger.kept(self, day: DayNumber) -> Second? { @midnights.get(day - @first) }

// When the day begins, given when it does in the zone that it's billed under. No other day reaches
// into those whose midnights are kept.
pub fn Ledger.start_of(self, day: DayNumber, in_zone: Second) -> Second {
  earliest = @midnights.first() else return in_zone
  @kept(day) else if day < @first { min(in_zone, earliest) } else { max(in_zone, @end()) }
}

// Whether the day can begin then: at its own midnight if that's kept, and else outside those days.
pub spec fn Ledger.allows(self, day: Int, start: Second) -> Bool {
  at = day - @first
  if @midnights.is_empty() {
    true
  } else if at < 0 {
    start <= @midnights[0]
  } else if at < @midnights.size {
    start == @midnights[at]
  } else {
    start >= @end()
  }
}

// So no second is in two days, however far apart the zones are. It only supposes that the browser
// has each zone's own midnights in order.
pub proof fn days_follow_one_another(
  ledger: Ledger,
  day: DayNumber,
  later: DayNumber,
  in_zone: Second,
  later_in_zone: Second,
) {
  require day <= later
  require if ledger.covering(day) == ledger.covering(later) { in_zone <= later_in_zone }
  claim ledger.start_of(day, in_zone) <= ledger.start_of(later, later_in_zone)
}

// Whether these midnights, of which the first begins the day `first`, have all that are kept.
pub spec fn Ledger.is_kept_in(self, first: Int, midnights: [Second]) -> Bool {
  every i, midnight in @midnights { midnights.get(@first - first + i) == midnight }
}

pub spec fn Ledger.billed_for(self, day: Int) -> Int {
  @statements.sum(statement => statement.billed_for(day))
}

// What all the statements have billed for each day, counting their adjustments.
pub fn Ledger.billed_by_day(self) -> Map<DayNumber, Int> {
  claim every day: DayNumber { (result.get(day) else 0) == @billed_for(day) }

  var billed = Map<DayNumber, Int>()
  for statement in @statements {
    for item in statement.items { billed.get_or_insert(item.day, 0) += item.billed }
    for it in statement.adjustments { billed.get_or_insert(it.day, 0) += it.billed }
  }

  billed
}

// `run` has all the days that are then issued, through the statement's last.
pub fn Ledger.add(edit self, statement: Statement, run: DayRun) {
  proved require statement.is_from(run.first)
    and run.midnights.size == statement.last - run.first + 2
  proved require if @last_day() is some(last) { last < statement.last and run.first <= @first }
  proved require @is_kept_in(run.first, run.midnights)
  claim @statements == old @statements + [statement]
  claim @first == run.first and @midnights == run.midnights

  @statements.push(statement)
  @first = run.first
  @midnights = run.midnights
}

// Takes back the latest statement, if there is one.
pub fn Ledger.withdraw(edit self) {
  claim @statements == (old @statements)[..max((old @statements).size - 1, 0)]

  // The days that are still issued keep their midnights.
  claim if @last_day() is some(last) {
    every day: DayNumber {
      if day <= last + 1 { @kept(day) == (old self).kept(day) }
    }
  }

  _ = @statements.pop()
  if @statements.last() is some(latest) {
    @midnights.truncate(latest.last - @first + 2)
  } else {
    self = Ledger()
  }
}
