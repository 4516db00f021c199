// What each job comes to on a client's bill. A day is rounded once, and its jobs then share that.
import fields
import ./billing { BilledDay, time_on }
import ./timeline { Entry, JobId }

// `worked` and `billed` are in seconds.
pub data JobTotal { job: JobId, worked: Int, billed: Int }
pub JobTotal is fields.Fields

// How much of the entries' time went to the jobs that come before this one.
spec fn time_before(entries: [Entry], job: Int) -> Int {
  entries.sum(it => if it.work is :job(id) and id < job { it.span.end - it.span.start } else { 0 })
}

// The job's part of the day's bill.
pub spec fn share_of(day: BilledDay, job: Int) -> Int {
  if day.worked == 0 { return 0 }
  day.billed * time_before(day.parts, job + 1) / day.worked
    - day.billed * time_before(day.parts, job) / day.worked
}

// Whether all of the day's time is on jobs, and it's billed nothing if it has none.
pub spec fn can_be_shared(day: BilledDay, job_count: Int) -> Bool {
  (every part in day.parts { part.work is :job(id) and id < job_count })
    and day.worked == billing.length_of(day.parts)
    and day.billed >= 0
    and (day.worked > 0 or day.billed == 0)
}

// Whether the most worked comes first, and then the lowest id. So no job is there twice.
pub spec fn are_ranked(rows: [JobTotal]) -> Bool {
  every later in 0..rows.size {
    every earlier in 0..later {
      rows[earlier].worked > rows[later].worked
        or (rows[earlier].worked == rows[later].worked and rows[earlier].job < rows[later].job)
    }
  }
}

// The jobs that have time in the days, with the most worked first. A tie goes by id, which is the
// order in the client's form.
pub fn totals(days: [BilledDay], job_count: Size) -> List<JobTotal> {
  proved require every day in days { can_be_shared(day, job_count) }
  claim are_ranked(result)
  claim every total in result {
    total.job < job_count
      and total.worked > 0
      and total.worked == days.sum(day => time_on(day.parts, total.job))
      and total.billed == days.sum(day => share_of(day, total.job))
  }

  claim every job in 0..job_count {
    days.sum(day => time_on(day.parts, job)) == 0 or any total in result { total.job == job }
  }

  // The agency is told of neither more nor less than the client is.
  claim result.sum(total => total.worked) == days.sum(day => day.worked)
  claim result.sum(total => total.billed) == days.sum(day => day.billed)

  var all = List.filled_by(job_count, job => JobTotal { job, worked: 0, billed: 0 })
  for at, day in days {
    invariant all.size == job_count
    invariant every job, total in all {
      total.job == job
        and total.worked == days[..at].sum(done => time_on(done.parts, job))
        and total.billed == days[..at].sum(done => share_of(done, job))
        and total.worked >= 0
        and (total.worked > 0 or total.billed == 0)
    }

    invariant all.sum(total => total.worked) == days[..at].sum(done => done.worked)
    invariant all.sum(total => total.billed) == days[..at].sum(done => done.billed)

    if day.worked > 0 { add_day(edit all, day) }
  }

  all.filter(total => total.worked > 0).sorted_by(total => (-total.worked, total.job))
}

// `all` has a total for each job, by its id. It's the running total of the day's shares that's cut
// to whole seconds, so that none is lost.
fn add_day(edit all: List<JobTotal>, day: BilledDay) {
  proved require can_be_shared(day, all.size) and day.worked > 0
  claim all.size == (old all).size
  claim every job, was in old all {
    all[job].job == was.job
      and all[job].worked == was.worked + time_on(day.parts, job)
      and all[job].billed == was.billed + share_of(day, job)
  }

  claim all.sum(total => total.worked) == (old all).sum(total => total.worked) + day.worked
  claim all.sum(total => total.billed) == (old all).sum(total => total.billed) + day.billed

  var worked = 0, billed = 0
  for job, seconds in worked_by_job(day.parts, all.size) {
    invariant worked == time_before(day.parts, job) and billed == day.billed * worked / day.worked
    invariant all.sum(total => total.worked) == (old all).sum(total => total.worked) + worked
    invariant all.sum(total => total.billed) == (old all).sum(total => total.billed) + billed

    worked += seconds
    prove worked == time_before(day.parts, job + 1)
    share = day.billed * worked / day.worked - billed
    billed += share
    all[job].worked += seconds
    all[job].billed += share
  }
}

fn worked_by_job(parts: [Entry], job_count: Size) -> List<Int> {
  proved require every part in parts { part.work is :job(id) and id < job_count }
  claim result.size == job_count
  claim every job, seconds in result { seconds == time_on(parts, job) }

  var worked = List.filled(job_count, 0)
  for part in parts {
    :job(id) = part.work else panic("unnamed time is on nobody's bill")
    worked[id] += part.span.length()
  }

  worked
}

// No job pays for another's time, or for the rounding of a day that it didn't work.
pub proof fn a_share_is_fair(day: BilledDay, job_count: Size, job: JobId) {
  require can_be_shared(day, job_count)

  spec own = time_on(day.parts, job)
  spec share = share_of(day, job)

  // It's less than a second from the exact proportion.
  claim if day.worked > 0 { (share * day.worked - day.billed * own).abs() < day.worked }
  claim if own == 0 { share == 0 }
  claim if day.billed >= day.worked { own <= share <= own + day.billed - day.worked }
  claim if day.billed <= day.worked { 0 <= share <= own }

  prove time_before(day.parts, job + 1) == time_before(day.parts, job) + own
  if day.worked > 0 {
    cutting_is_fair(day.billed, day.worked, time_before(day.parts, job), own)
  }
}

proof fn cutting_is_fair(bill: Int, whole: Int, before: Int, own: Int) {
  require bill >= 0 and whole > 0 and before >= 0 and 0 <= own <= whole

  spec share = bill * (before + own) / whole - bill * before / whole
  claim (share * whole - bill * own).abs() < whole
  claim if bill >= whole { own <= share <= own + bill - whole }
  claim if bill <= whole { 0 <= share <= own }
}
