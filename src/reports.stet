// The tables that an administrator sees.
import unicode
import ./jobs { Job }
import ./queues { Queues }

// Lists each user's weight and totals, and then the jobs, with each user's in order.
pub fn queue_tables(state: Queues) -> Text {
  var users: List<List<Text>> = [["USER", "WEIGHT", "JOBS", "PAGES"]]
  var job_rows: List<List<Text>> = [["JOB", "USER", "PAGES", "STATE", "NAME"]]
  if state.printing is some(job) { job_rows.push(job_row(job, "printing")) }
  for share in state.shares.sorted_by(share => share.user[..]) {
    var pages = 0
    for id in share.queue {
      pages += state.waiting[id].pages
      job_rows.push(job_row(state.waiting[id], "waiting"))
    }

    users.push([share.user, "{share.weight}", "{share.queue.size}", "{pages}"])
  }

  unicode.format_table(users, [:left, :right, :right, :right])
    + "\n"
    + unicode.format_table(job_rows, [:right, :left, :right])
}

fn job_row(job: Job, status: Str) -> List<Text> {
  ["{job.id}", job.user, "{job.pages}", status, job.name]
}
