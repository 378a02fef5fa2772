// The commands that change the queues. They work whether or not the spooler is running, since it
// reads the journal before it starts each job.
import io
import ./fair_share { Weight }
import ./jobs { Job }
import ./journal { Journal }
import ./queues { Queues }
import ./spool { Spool }

pub type CancelRefusal = no_such_job | printing | over

pub fn CancelRefusal.message(self) -> LogLine {
  match self {
    :no_such_job => "there's no such job"
    :printing => "it has already been sent to the printer"
    :over => "it's already over, and the history says how it ended"
  }
}

fn job_to_cancel(state: Queues, id: Int) -> Job {
  claim succeeds == state.allows(:cancelled(id))
  claim if succeeds { state.waiting.get(id) == result }

  if state.waiting.get(id) is some(job) { return job }
  if state.is_printing(id) { fail CancelRefusal.printing }
  if 1 <= id < state.next_id { fail CancelRefusal.over }
  fail CancelRefusal.no_such_job
}

pub fn cancel(folder: Spool, edit journal: Journal, id: Int) {
  // Success means that the cancel is on the disk. Until then, the job keeps its file.
  claim if succeeds {
    Journal.record returned some(:cancelled(id)) and journal.queues.has_left(id)
  }

  claim before Spool.discard(_, discarded) {
    discarded == id and Journal.record returned some(:cancelled(id))
  }

  event = journal.record(state => {
    folder.hand_over(job_to_cancel(state, id))
    :cancelled(id)
  })

  prove event == some(:cancelled(id))
  folder.discard(id)
}

pub type RetryRefusal = no_such_job | not_failed | already_retried(new_id: Int) | file_gone

pub fn RetryRefusal.message(self) -> LogLine {
  match self {
    :no_such_job => "there's no such job"
    :not_failed => "it hasn't failed or been interrupted"
    :already_retried(new_id) => "it has already been retried as job {new_id}"
    :file_gone => "its file is gone"
  }
}

fn job_to_retry(state: Queues, id: Int) -> Job {
  claim succeeds == state.retryable.has(id)
  claim if succeeds { state.retryable.get(id) == result }

  if state.retryable.get(id) is some(job) { return job }
  if state.retried_as.get(id) is some(new_id) { fail RetryRefusal.already_retried(new_id) }
  if 1 <= id < state.next_id { fail RetryRefusal.not_failed }
  fail RetryRefusal.no_such_job
}

// Returns the new job's id.
pub fn retry(folder: Spool, edit journal: Journal, id: Int) -> Int {
  // Success means that the new job is on the disk. Until then, the old one keeps its file.
  claim if succeeds {
    last Journal.record returned some(:queued(job)) and job.id == result and job.retry_of == id
  }

  claim before Spool.hand_over(_, job) { Journal.record returned some(:queued(job)) }

  // Nothing is moved or recorded for a job that's refused.
  claim before Spool.set_aside(_, _) { last Spool.has_document returned true }
  claim before io.Appender.add(_, _) { last Spool.has_document returned true }

  _lock = folder.lock_numbers()
  event = journal.record(state => {
    failed = job_to_retry(state, id)
    if not folder.has_document(failed) { fail RetryRefusal.file_gone }
    folder.set_aside(state.next_id)
    :queued(failed.retry_as(state.next_id))
  })

  some(:queued(job)) = event else panic("a retry is recorded or refused")
  folder.hand_over(job)
  job.id
}

pub fn set_weight(edit journal: Journal, user: Str, weight: Weight) {
  claim if succeeds { Journal.record returned some(:weight_set(user, weight)) }

  _ = journal.record(_ => :weight_set(user, weight))
}

pub fn pause(edit journal: Journal) {
  claim if succeeds {
    journal.queues.pause is not none and io.Appender.sync returned _
  }

  _ = journal.record(state => if state.pause is none { :paused(Clock.now()) } else { none })
}

pub fn resume(edit journal: Journal) {
  claim if succeeds { journal.queues.pause is none and io.Appender.sync returned _ }

  _ = journal.record(state => if state.pause is none { none } else { :resumed })
}
