// The tables that an administrator sees.
import time
import unicode
import ./jobs { Job }
import ./journal { Record }
import ./queues { Pause, Queues }

// Lists each user's weight and totals, and then the jobs, with each user's in order.
pub fn queue_tables(state: Queues) -> Text {
  var users: List<List<Text>> = [["USER", "WEIGHT", "JOBS", "PAGES"]]
  var job_rows: List<List<Text>> = [["JOB", "USER", "PAGES", "STATE", "NAME"]]
  if state.printing is some(job) { job_rows.push(job_row(job, "printing")) }
  for share in state.shares.sorted_by(share => share.user[..]) {
    var pages = 0
    for id in share.queue {
      pages += state.waiting[id].pages
      job_rows.push(job_row(state.waiting[id], "waiting"))
    }

    users.push([share.user, "{share.weight}", "{share.queue.size}", "{pages}"])
  }

  heading = if state.pause is some(pause) { "{pause_line(pause)}\n\n" } else { "" }
  heading
    + unicode.format_table(users, [:left, :right, :right, :right])
    + "\n"
    + unicode.format_table(job_rows, [:right, :left, :right])
}

pub fn pause_line(pause: Pause) -> Text {
  cause = match pause.cause {
    :administrator => "by an administrator"
    :failures(ids) => "after these jobs failed: " + ids.map(id => "{id}").join(" ")
  }

  "paused since {to_the_second(pause.since)} {cause}"
}

fn to_the_second(moment: Moment) -> Text { time.Timestamp.of(moment).format_fixed(0) }

fn job_row(job: Job, status: Str) -> List<Text> {
  ["{job.id}", job.user, "{job.pages}", status, job.name]
}

// The jobs that are over, in the order that they ended.
pub type History {
  rows: List<List<Text>>,
  row_of: Map<Int, Size> = Map(),  // by the job's id
}

pub fn History.new() -> History {
  History { rows: [["JOB", "USER", "PAGES", "ENDED", "NAME", "OUTCOME"]] }
}

// `before` is the state that the record was applied to.
pub fn History.add(edit self, before: Queues, record: Record) {
  ended = to_the_second(record.time)
  match record.event {
    :finished(_, outcome) | :failed_and_paused(_, outcome, _) => {
      job = before.printing else panic("only a job that's printing can finish")
      @add_job(job, ended, outcome.describe())
    }
    :cancelled(id) => @add_job(before.waiting[id], ended, "cancelled")
    :rejected(file) =>
      @rows.push(["{file.id}", file.user, "-", ended, file.name, "rejected: {file.reason}"])
    :queued(job) => if job.retry_of is some(id) {
      edit outcome = @rows[@row_of[id]].last() else panic("a row ends with its outcome")
      outcome.add(" (retried as job {job.id})")
    }
    :started(_) | :weight_set(_, _) | :paused(_) | :resumed => {}
  }
}

fn History.add_job(edit self, job: Job, ended: Str, outcome: Str) {
  @row_of[job.id] = @rows.size
  @rows.push(["{job.id}", job.user, "{job.pages}", ended, job.name, outcome])
}

pub fn History.text(self) -> Text { unicode.format_table(@rows, [:right, :left, :right]) }
