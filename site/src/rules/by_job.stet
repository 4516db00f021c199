// What each job comes to on a client's bill. A day is rounded once, and its jobs then share that.
import fields
import ./billing { BilledDay }
import ./timeline { Entry, JobId }

// `worked` and `billed` are in seconds.
pub data JobTotal { job: JobId, worked: Int, billed: Int }
pub JobTotal is fields.Fields

// The jobs that have time in the days, with the most worked first. A tie goes by id, which is the
// order in the client's form. Every id is less than `job_count`.
pub fn totals(days: [BilledDay], job_count: Size) -> List<JobTotal> {
  var all = List.filled_by(job_count, job => JobTotal { job, worked: 0, billed: 0 })
  for day in days {
    if day.worked == 0 { continue }
    worked = worked_by_job(day.parts, job_count)
    for job, billed in share_out(day.billed, worked) {
      all[job].worked += worked[job]
      all[job].billed += billed
    }
  }

  all.filter(total => total.worked > 0).sorted_by(total => (-total.worked, total.job))
}

fn worked_by_job(parts: [Entry], job_count: Size) -> List<Int> {
  var worked = List.filled(job_count, 0)
  for part in parts {
    :job(id) = part.work else panic("unnamed time is on nobody's bill")
    worked[id] += part.span.length()
  }

  worked
}

// Shares a day's bill in proportion to the time worked. The fraction of a second that one job can't
// be billed is carried to the next, so that none is lost.
fn share_out(bill: Int, worked: [Int]) -> List<Int> {
  whole = worked.sum()
  var shares = List<Int>(), carried = 0
  for seconds in worked {
    due = bill * seconds + carried
    shares.push(due / whole)
    carried = due % whole
  }

  shares
}
