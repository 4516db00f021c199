// A client and its jobs as they stand in a form, and the checks on saving them.
import unicode
import ./book { Book, Client, ClientId, Color, Job }
import ./rounding { Direction, Increment, Rounding }
import ./timeline { JobId }

// An id is none until its client or job has been saved.
pub data JobDraft { id: JobId? = none, name: Text = "", is_archived: Bool = false }

pub data ClientDraft {
  id: ClientId? = none,
  name: Text = "",
  zone: Text = "",
  direction: Direction = :up,
  minutes: Increment? = 15,
  color: Color,
  jobs: List<JobDraft>,
}

pub data Mistake { message: Text }

pub fn ClientDraft.blank(book: Book) -> ClientDraft {
  ClientDraft { color: Color.all[book.clients.size % Color.all.size], jobs: [JobDraft {}] }
}

pub fn ClientDraft.of(book: Book, id: ClientId) -> ClientDraft? {
  claim if result is some(draft) { draft.has_only_its_own_jobs(book) }

  client = try book.clients.get(id)
  var jobs = List<JobDraft>()
  for job_id, job in book.jobs {
    if job.client == id {
      jobs.push(JobDraft { id: job_id, name: job.name, is_archived: job.is_archived })
    }
  }

  ClientDraft {
    id,
    name: client.name,
    zone: client.zone,
    direction: client.rounding.direction,
    minutes: client.rounding.minutes,
    color: client.color,
    jobs,
  }
}

// `found_zone` is the zone that the draft's words stand for, if any. A new job that's left blank is
// dropped.
pub fn ClientDraft.save(self, edit book: Book, found_zone: Text?) {
  claim identical(book.tracker, old book.tracker)
  claim if fails { identical(book, old book) }
  claim if (old book).is_whole() { book.is_whole() }

  // No other client's terms change, and no job takes its past time to another client.
  claim every other, client in (old book).clients {
    other == @id or book.clients.get(other) == client
  }

  // Statements stay as they were sent.
  claim every id, client in (old book).clients { book.clients.get(id)?.ledger == client.ledger }

  claim if @has_only_its_own_jobs(old book) {
    every job_id, job in (old book).jobs { book.jobs.get(job_id)?.client == job.client }
  }

  name = unicode.trim(@name)
  if name.is_empty() { fail Mistake { message: "Give the client a name." } }
  for id, other in book.clients {
    if id != @id and is_same_name(other.name, name) {
      fail Mistake { message: "There's already a client called {other.name}." }
    }
  }

  zone = found_zone else fail Mistake {
    message: "Choose a time zone. Type a city, and pick from the list that opens.",
  }

  minutes = @minutes else fail Mistake { message: "An increment is from 1 to 1440 minutes." }
  jobs = @jobs.filter(job => job.id is not none or not unicode.trim(job.name).is_empty())
  check_jobs(jobs)

  rounding = Rounding { direction: @direction, minutes }
  id = @id else book.add_client(Client { name, zone, rounding, color: @color })
  edit saved = book.clients[id]
  (saved.name, saved.zone, saved.rounding, saved.color) = (name, zone, rounding, @color)
  for draft in jobs {
    job = Job { name: unicode.trim(draft.name), client: id, is_archived: draft.is_archived }
    if draft.id is some(job_id) { book.jobs[job_id] = job } else { book.jobs.push(job) }
  }
}

spec fn ClientDraft.has_only_its_own_jobs(self, book: Book) -> Bool {
  every job in @jobs {
    if job.id is some(id) { id < book.jobs.size and @id == book.jobs[id].client }
  }
}

fn check_jobs(jobs: [JobDraft]) {
  if jobs.is_empty() {
    fail Mistake { message: "Add a job, so that there's something to tap." }
  }

  for job in jobs {
    if unicode.trim(job.name).is_empty() {
      fail Mistake { message: "A job needs a name. To hide one, archive it." }
    }

    if jobs.count(other => is_same_name(other.name, job.name)) > 1 {
      fail Mistake { message: "Two jobs are called {job.name}." }
    }
  }
}

fn is_same_name(a: Str, b: Str) -> Bool { unicode.name_key(a) == unicode.name_key(b) }
