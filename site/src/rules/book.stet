// Everything that the page keeps: the clients, their jobs and the clock.
import json { Json }
import ./billing { BilledDay }
import ./rounding { Rounding }
import ./span { Second }
import ./timeline { JobId, Work }
import ./tracker { Tracker }

// An id is a position in the book's list. Clients and jobs are archived and never removed, so an id
// lasts, and recorded time always has someone to bill.
pub type ClientId = Size

pub type Color = teal | violet | rose | blue | green | brown
pub Color is Json

// `zone` is an IANA name, such as "America/New_York".
pub data Client {
  name: Text,
  zone: Text,
  rounding: Rounding,
  color: Color,
  is_archived: Bool = false,
}

pub Client is Json

pub data Job { name: Text, client: ClientId, is_archived: Bool = false }
pub Job is Json

pub data Book {
  clients: List<Client> = [],
  jobs: List<Job> = [],
  tracker: Tracker = Tracker(),
  is_sample: Bool = false,
}

pub fn Book.add_client(edit self, client: Client) -> ClientId {
  @clients.push(client)
  @clients.size - 1
}

pub fn Book.add_job(edit self, client: ClientId, name: Str) -> ignorable JobId {
  @jobs.push(Job { name, client })
  @jobs.size - 1
}

// Who is billed for the work. Nobody is for an interruption, until it has been named.
pub fn Book.client_of(self, work: Work) -> ClientId? {
  :job(id) = work else return none
  @jobs[id].client
}

// How many of the seconds between two times went to one of the client's jobs, counted one by one.
pub spec fn Book.seconds_for(self, client: ClientId, start: Int, end: Int, now: Second) -> Int {
  range_list(start, end).count(second => @is_for(client, second, now))
}

spec fn Book.is_for(self, client: ClientId, second: Int, now: Second) -> Bool {
  any id, job in @jobs {
    job.client == client and @tracker.counts(second, :job(id), now)
  }
}

// One client's days. All of its jobs are added together before a day is rounded.
pub fn Book.bill(self, client: ClientId, midnights: [Second], now: Second) -> List<BilledDay> {
  require midnights.size >= 1
  proved require billing.is_ascending(midnights)
  claim result.size == midnights.size - 1

  // A client is billed for all of its own seconds, and for nobody else's.
  claim every i, day in result {
    day.worked == @seconds_for(client, midnights[i], midnights[i + 1], now)
      and day.billed == @clients[client].rounding.apply(day.worked)
      and day.worked == billing.length_of(day.parts)
  }

  entries = @tracker.entries_touching(midnights[0], midnights[midnights.size - 1], now)
  theirs = entries.filter(entry => @client_of(entry.work) == client)
  prove every i in 0..midnights.size - 1 {
    billing.worked_between(theirs, midnights[i], midnights[i + 1])
      == @seconds_for(client, midnights[i], midnights[i + 1], now)
  } by {
    billing.lengths_count_seconds(
      theirs,
      midnights[i],
      midnights[i + 1],
      second => @is_for(client, second, now),
    )
  }

  billing.bill_days(theirs, midnights, @clients[client].rounding)
}

// The jobs that can be started, client by client.
pub fn Book.active_jobs(self) -> List<JobId> {
  var ids = List<JobId>()
  for id, job in @jobs {
    if not job.is_archived and not @clients[job.client].is_archived { ids.push(id) }
  }

  ids.sorted_by(id => @jobs[id].client)
}
