// The commands that change the queues. They work whether or not the spooler is running, since it
// reads the journal before it starts each job.
import ./fair_share { Weight }
import ./journal { Journal }
import ./queues { Queues }
import ./spool { Spool }

pub table Refusal | message: LogLine {
  no_such_job     | "there's no such job"
  printing        | "it has already been sent to the printer"
  over            | "it's already over, and the history says how it ended"
}

fn cancel_refusal(state: Queues, id: Int) -> Refusal? {
  claim (result is none) == state.allows(:cancelled(id))

  if state.waiting.has(id) { return none }
  if state.is_printing(id) { return :printing }
  if 1 <= id < state.next_id { :over } else { :no_such_job }
}

pub fn cancel(folder: Spool, edit log: Journal, id: Int) {
  // Success means that the cancel is on the disk. Until then, the job keeps its file.
  claim if succeeds {
    Journal.record returned some(:cancelled(id)) and log.queues.has_left(id)
  }

  claim before Spool.discard(_, discarded) {
    discarded == id and Journal.record returned some(:cancelled(id))
  }

  _ = log.record(state => {
    if cancel_refusal(state, id) is some(refusal) { fail refusal }
    :cancelled(id)
  })

  folder.discard(id)
}

pub fn set_weight(edit log: Journal, user: Str, weight: Weight) {
  claim if succeeds { Journal.record returned some(:weight_set(user, weight)) }

  _ = log.record(_ => :weight_set(user, weight))
}

pub fn pause(edit log: Journal) {
  _ = log.record(state => if state.pause is none { :paused(Clock.now()) } else { none })
}

pub fn resume(edit log: Journal) {
  _ = log.record(state => if state.pause is none { none } else { :resumed })
}
