// Everything that the page keeps: the clients, their jobs and the clock.
import json { Json }
import ./billing { BilledDay }
import ./day_run { DayRun }
import ./ledger { Adjustment, Ledger, Terms }
import ./rounding { Rounding }
import ./span { Second }
import ./timeline { Entry, JobId, Work }
import ./tracker { Tracker }

// An id is a position in the book's list. Clients and jobs are archived and never removed, so an id
// lasts, and recorded time always has someone to bill.
pub type ClientId = Size

pub type Color = teal | violet | rose | blue | green | brown
pub Color is Json

// `zone` is an IANA name, such as "America/New_York". It and `rounding` are for the days that
// aren't issued.
pub data Client {
  name: Text,
  zone: Text,
  rounding: Rounding,
  color: Color,
  is_archived: Bool = false,
  ledger: Ledger = Ledger(),
}

pub Client is Json

pub fn Client.terms(self) -> Terms { Terms { zone: @zone, rounding: @rounding } }

// An issued day stays under its statement's terms.
pub fn Client.terms_on(self, day: Int) -> Terms {
  spec issued = @ledger.statements
  claim if issued.all(statement => statement.last < day) {
    result.zone == @zone and result.rounding == @rounding
  }

  claim every at, statement in issued {
    if day <= statement.last and (at == 0 or issued[at - 1].last < day) {
      result == statement.terms
    }
  }

  at = @ledger.covering(day) else return @terms()
  @ledger.statements[at].terms
}

pub data Job { name: Text, client: ClientId, is_archived: Bool = false }
pub Job is Json

pub data Book {
  clients: List<Client> = [],
  jobs: List<Job> = [],
  tracker: Tracker = Tracker(),
  is_sample: Bool = false,
}

// Whether every client, job and interruption that the book refers to is there.
pub fn Book.is_whole(self) -> Bool {
  @jobs.all(job => job.client < @clients.size)
    and @tracker.timeline.entries.all(entry => @has(entry.work))
    and @tracker.on_hold.all(held => @has(held.work))
    and (@tracker.running().map(running => @has(running.work)) else true)
}

pub fn Book.has(self, work: Work) -> Bool {
  match work {
    :job(id) => id < @jobs.size
    :unnamed(number) => number <= @tracker.interruptions
  }
}

// Time on a job always has a client to bill, and the next interruption has a number of its own.
pub proof fn no_time_is_astray_in_a_whole_book(book: Book, second: Int, work: Work, now: Second) {
  require book.is_whole() and book.tracker.counts(second, work, now)
  claim match work {
    :job(id) => id < book.jobs.size and book.jobs[id].client < book.clients.size
    :unnamed(_) => not book.tracker.runs_after(:interrupt, work)
  }
}

pub fn Book.add_client(edit self, client: Client) -> ClientId {
  @clients.push(client)
  @clients.size - 1
}

pub fn Book.add_job(edit self, client: ClientId, name: Str) -> ignorable JobId {
  @jobs.push(Job { name, client })
  @jobs.size - 1
}

// Who is billed for the work. Nobody is for an interruption, until it has been named.
pub fn Book.client_of(self, work: Work) -> ClientId? {
  :job(id) = work else return none
  @jobs[id].client
}

// How many of the seconds between two times went to one of the client's jobs, counted one by one.
pub spec fn Book.seconds_for(self, client: ClientId, start: Int, end: Int, now: Second) -> Int {
  range_list(start, end).count(second => @is_for(client, second, now))
}

spec fn Book.is_for(self, client: ClientId, second: Int, now: Second) -> Bool {
  any id, job in @jobs {
    job.client == client and @tracker.counts(second, :job(id), now)
  }
}

// How many of the seconds between two times went to the job, counted one by one.
pub spec fn Book.seconds_on(self, job: JobId, start: Int, end: Int, now: Second) -> Int {
  range_list(start, end).count(second => @tracker.counts(second, :job(job), now))
}

// Bills each of the client's days. All of its jobs are added together before a day is rounded.
pub fn Book.bill(self, client: ClientId, run: DayRun, now: Second) -> List<BilledDay> {
  claim result.size == run.count()

  // A client is billed for all of its own seconds, and for nobody else's.
  claim every i, day in result {
    day.worked == @seconds_for(client, run.midnights[i], run.midnights[i + 1], now)
      and day.billed == @clients[client].terms_on(run.first + i).rounding.apply(day.worked)
      and day.worked == billing.length_of(day.parts)
  }

  // A day's parts are all the client's, and give each of its jobs just that job's seconds.
  claim every day in result {
    every part in day.parts {
      part.work is :job(id) and id < @jobs.size and @jobs[id].client == client
    }
  }

  claim every i, day in result {
    every id, job in @jobs {
      if job.client == client {
        billing.time_on(day.parts, id)
          == @seconds_on(id, run.midnights[i], run.midnights[i + 1], now)
      }
    }
  }

  entries = @tracker.entries_touching(run.start(), run.end(), now)
  theirs = entries.filter(entry => @client_of(entry.work) == client)
  prove every i in 0..run.count() {
    billing.worked_between(theirs, run.midnights[i], run.midnights[i + 1])
      == @seconds_for(client, run.midnights[i], run.midnights[i + 1], now)
  } by {
    billing.lengths_count_seconds(
      theirs,
      run.midnights[i],
      run.midnights[i + 1],
      second => @is_for(client, second, now),
    )
  }

  prove every i in 0..run.count() {
    every id, job in @jobs {
      if job.client == client {
        billing.time_on_between(theirs, id, run.midnights[i], run.midnights[i + 1])
          == @seconds_on(id, run.midnights[i], run.midnights[i + 1], now)
      }
    }
  } by {
    if job.client == client {
      lengths_count_a_jobs_seconds(self, theirs, id, run.midnights[i], run.midnights[i + 1], now)
    }
  }

  @clients[client].bill(theirs, run)
}

// `entries` are the client's own.
fn Client.bill(self, entries: [Entry], run: DayRun) -> List<BilledDay> {
  proved require timeline.are_in_order(entries)
  claim result.size == run.count()
  claim every i, day in result {
    day.worked == billing.worked_between(entries, run.midnights[i], run.midnights[i + 1])
      and day.billed == @terms_on(run.first + i).rounding.apply(day.worked)
      and day.worked == billing.length_of(day.parts)
  }

  // However many fragments a day has, its bill is less than one increment from its work.
  claim every i, day in result {
    (day.billed - day.worked).abs() < @terms_on(run.first + i).rounding.minutes * 60
  }

  // No second is lost at a midnight, or counted on both sides of one.
  claim result.sum(day => day.worked) == billing.worked_between(entries, run.start(), run.end())

  claim every day in result {
    every part in day.parts {
      any entry in entries { entry.work == part.work }
    }
  }

  claim every i, day in result {
    every job: JobId {
      billing.time_on(day.parts, job)
        == billing.time_on_between(entries, job, run.midnights[i], run.midnights[i + 1])
    }
  }

  var days = List<BilledDay>()
  for i in 0..run.count() {
    (start, end) = (run.midnights[i], run.midnights[i + 1])
    rounding = @terms_on(run.first + i).rounding
    days.push(billing.bill_day(billing.near(entries, start, end), start, end, rounding))
  }

  days
}

// That's so both on a bill and in the log, which give each day the same part.
pub proof fn the_parts_of_an_entry_add_up(client: Client, entry: Entry, run: DayRun) {
  require run.start() <= entry.span.start and entry.span.end <= run.end()
  claim client.bill([entry], run).sum(day => day.worked) == entry.span.length()
  claim billing.split(entry, run).sum() == entry.span.length()
  claim every i, day in client.bill([entry], run) { day.worked == billing.split(entry, run)[i] }
}

// A day of many fragments is billed the same as any other with as much work, such as one sitting.
pub proof fn switching_never_changes_a_bill(
  fragments: Book,
  sitting: Book,
  id: ClientId,
  run: DayRun,
  now: Second,
) {
  require fragments.clients == sitting.clients
  claim if fragments.bill(id, run, now) returns one and sitting.bill(id, run, now) returns other {
    every i in 0..run.count() {
      if fragments.seconds_for(id, run.midnights[i], run.midnights[i + 1], now)
          == sitting.seconds_for(id, run.midnights[i], run.midnights[i + 1], now) {
        one[i].billed == other[i].billed
      }
    }
  }
}

proof fn lengths_count_a_jobs_seconds(
  book: Book,
  entries: [Entry],
  job: JobId,
  start: Int,
  end: Int,
  now: Second,
) {
  require timeline.are_in_order(entries)
  require every second in start..end {
    timeline.gives(entries, second, :job(job)) == book.tracker.counts(second, :job(job), now)
  }

  claim billing.time_on_between(entries, job, start, end) == book.seconds_on(job, start, end, now)

  work = Work.job(job)
  billing.lengths_count_seconds(
    entries.filter(entry => entry.work == work),
    start,
    end,
    second => book.tracker.counts(second, work, now),
  )
}

// The whole present total of the day between two midnights, rounded once by that day's rule.
pub spec fn Book.due_for(
  self,
  client: ClientId,
  day: Int,
  start: Int,
  end: Int,
  now: Second,
) -> Int {
  @clients[client].terms_on(day).rounding.apply(@seconds_for(client, start, end, now))
}

// What's still to be billed or credited for those of the days that are issued.
pub fn Book.adjustments(self, client: ClientId, run: DayRun, now: Second) -> List<Adjustment> {
  spec issued = @clients[client].ledger
  claim every i in 0..run.count() {
    if issued.covering(run.first + i) is not none {
      issued.billed_for(run.first + i) + ledger.amount_for(result, run.first + i)
        == @due_for(client, run.first + i, run.midnights[i], run.midnights[i + 1], now)
    }
  }

  claim every it in result {
    it.billed != 0
      and run.first <= it.day < run.first + run.count()
      and issued.covering(it.day) is not none
      and it.zone == @clients[client].terms_on(it.day).zone
  }

  claim every i in 1..result.size { result[i - 1].day < result[i].day }

  theirs = @clients[client]
  sent = theirs.ledger.billed_by_day()
  var found = List<Adjustment>()
  for i, present in @bill(client, run, now) {
    invariant every it in found { it.day < run.first + i }
    invariant every done in 0..i {
      if issued.covering(run.first + done) is not none {
        issued.billed_for(run.first + done) + ledger.amount_for(found, run.first + done)
          == @due_for(client, run.first + done, run.midnights[done], run.midnights[done + 1], now)
      }
    }

    day = run.first + i
    billed = present.billed - (sent.get(day) else 0)
    if billed != 0 and theirs.ledger.covering(day) is not none {
      found.push(Adjustment { day, zone: theirs.terms_on(day).zone, billed })
    }
  }

  found
}

// When the client's earliest work began.
pub fn Book.first_second_for(self, client: ClientId, now: Second) -> Second? {
  claim every second: Int {
    if @is_for(client, second, now) { result is some(first) and first <= second }
  }

  earliest = @tracker.timeline.entries.first_where(entry => @client_of(entry.work) == client)
    else try @tracker.open_entry(now)
  if @client_of(earliest.work) == client { earliest.span.start } else { none }
}

// The jobs that can be started, client by client.
pub fn Book.active_jobs(self) -> List<JobId> {
  var ids = List<JobId>()
  for id, job in @jobs {
    if not job.is_archived and not @clients[job.client].is_archived { ids.push(id) }
  }

  ids.sorted_by(id => @jobs[id].client)
}
