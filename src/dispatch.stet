// Sends the queued jobs to the printer, one at a time.
import error
import system
import tasks
import ./jobs { Job, Outcome }
import ./journal { Journal }
import ./printer { Printer }
import ./queues { FailureLimit, Queues }
import ./reports
import ./spool { Spool }

// How often an idle spooler looks for what an administrator has added to the journal.
const poll_interval = 500ms

// Runs until the task is canceled, and then finishes the job that's printing.
pub fn run(
  folder: Spool,
  take journal: Journal,
  device: Printer,
  pause_after: FailureLimit?,
  new_job: tasks.Notify,
) {
  // No job is sent twice, or if it had been started or cancelled before this run.
  claim before Printer.send(_, _, job) {
    not (old journal.queues).has_left(job.id)
      and every Printer.send(_, _, earlier) returned _ { earlier.id != job.id }
  }

  // Each job's outcome is recorded before the next is sent.
  claim before Printer.send(_, _, _) {
    every Printer.send(_, _, earlier) returned outcome {
      record_outcome(_, earlier, outcome) returned _
    }
  }

  log_pause(journal.queues)

  // An earlier run died during this job. Some of it may be on paper, so it isn't sent again.
  if copy journal.queues.printing is some(job) {
    tasks.uncanceled(forever, () => record_outcome(edit journal, job, :unknown, pause_after))
  }

  while not tasks.is_canceled() {
    invariant every id: Int {
      if (old journal.queues).has_left(id) { journal.queues.has_left(id) }
    }

    invariant every Printer.send(_, _, sent) returned _ { journal.queues.has_left(sent.id) }
    invariant every Printer.send(_, _, sent) returned outcome {
      record_outcome(_, sent, outcome) returned _
    }

    new_job.watch(watch => {
      has_printed =
        tasks.uncanceled(forever, () => print_next(folder, edit journal, device, pause_after))
      if has_printed { return }
      while watch.wait(poll_interval) is :timed_out and not has_news(journal) {}
    })
  }
}

// A look that fails, as it does when the spooler is told to stop, is left to the next real read.
fn has_news(journal: Journal) -> Bool {
  journal.is_behind() catch _ { true }
}

fn log_pause(queues: Queues) {
  if queues.pause is some(pause) { Log.line(system.unquoted_line(reports.pause_line(pause))) }
}

// Returns false if nothing was queued, or the printer is paused.
fn print_next(
  folder: Spool,
  edit journal: Journal,
  device: Printer,
  pause_after: FailureLimit?,
) -> Bool {
  // A job is only sent once its start is on the disk, and then its outcome is recorded.
  claim Printer.send.calls.size <= 1
  claim before Printer.send(_, _, sent) { last record_start returned some(job) and job == sent }
  claim if succeeds {
    after Printer.send(_, _, sent) returned outcome { record_outcome(_, sent, outcome) returned _ }
  }

  // It's the job whose turn it is, and if there is one, it's sent.
  claim before Printer.send(_, _, sent) { last Queues.next_job returned some(sent) }
  claim if succeeds {
    last Queues.next_job returned next
      and result == (next is not none)
      and result == (Printer.send called)
  }

  // It had never been started or cancelled, and now it never can be.
  claim before Printer.send(_, _, sent) { not (old journal.queues).has_left(sent.id) }
  claim every Printer.send(_, _, sent) returned _ { journal.queues.has_left(sent.id) }
  claim every id: Int {
    if (old journal.queues).has_left(id) { journal.queues.has_left(id) }
  }

  // A job's file may be its user's only copy, so it's only removed once it's known to be printed.
  claim before Spool.discard(_, id) {
    last record_outcome(_, job, outcome) returned _ and job.id == id and outcome is :printed
  }

  job = record_start(folder, edit journal) else return false
  outcome = device.send(folder, job)
  record_outcome(edit journal, job, outcome, pause_after)
  if outcome is :printed { folder.discard(job.id) }

  // The next job would fail in the same way, so it stays queued for a later run.
  if outcome is :start_failed(_) {
    fail error.other("stopping, since the printer command didn't start")
  }

  true
}

fn record_start(folder: Spool, edit journal: Journal) -> Job? {
  claim if succeeds and result is some(job) { Journal.record returned some(:started(job.id)) }
  claim if succeeds { last Queues.next_job returned next and result == next }

  // A retry has its file by then.
  claim if succeeds and result is some(job) { Spool.hand_over(_, job) returned _ }

  // The choice is made after reading the cancels, weights and pauses that others have recorded.
  claim before Queues.next_job(_) { Journal.catch_up returned _ }

  _ = try journal.record(queues => {
    job = try queues.next_job()
    folder.hand_over(job)
    :started(job.id)
  })

  copy journal.queues.printing
}

fn record_outcome(edit journal: Journal, job: Job, outcome: Outcome, pause_after: FailureLimit?) {
  claim if succeeds {
    last Journal.record returned some(recorded)
      and recorded is :finished(id, ended) | :failed_and_paused(id, ended, _)
      and id == job.id
      and ended == outcome
  }

  // Any pause is part of that one record.
  claim Journal.record.calls.size <= 1
  claim if succeeds {
    last Queues.ending(_, job.id, outcome, pause_after) returned chosen
      and Journal.record returned some(chosen)
  }

  event = journal.record(queues => queues.ending(job.id, outcome, pause_after, Clock.now()))
  Log.line("job {job.id} of {job.user}: {system.unquoted_line(outcome.describe())}")
  if event is some(:failed_and_paused(_, _, _)) { log_pause(journal.queues) }
}
