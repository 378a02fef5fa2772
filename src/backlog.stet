// Reads Linux's queue of changes. Changes are read in batches, and a batch is only noted once it's
// complete, since marking files is slow and the queue could overflow meanwhile.
//
// `note_batch` does all the reading. The tracker calls it once to wait for changes, and `catch_up`
// and `last_look` repeat it until the backlog is gone. Each has a limit, so that a user who keeps
// writing can't hold the spooler up for good.
part of tracker

// A read has room for over 200 changes, so one that returns fewer than this has emptied the queue.
// The limit on reads is enough for the 16,384 changes that Linux queues by default.
const long_read = 100
const max_reads = 200

// How long each read of a batch waits, after the first.
const read_wait = 10ms

type Batch {
  changes: List<unix.Change> = [],
  has_loss: Bool = false,
  last_read_size: Size = 0,
  quiet_reads: Int = 0,  // how many in a row have found nothing
}

// One read is enough, unless changes were lost and the queue isn't empty yet.
fn is_enough_to_note(batch: Batch) -> Bool {
  not batch.has_loss or batch.last_read_size < long_read
}

// On a busy machine, one wait can run out before the queue has been read.
fn is_whole_backlog(batch: Batch) -> Bool { batch.quiet_reads >= 2 }

// Notes the changes made so far, so that a file isn't taken on stale news.
pub fn Tracker.catch_up(edit self) {
  // If a batch took longer than this, as marking a file does, more changes may be due.
  stale_after = 2ms
  for _ in 0..max_reads {
    start = Clock.monotonic()
    count = @note_batch(1ms, is_enough_to_note)
    if count == 0 or (count < long_read and Clock.monotonic() - start <= stale_after) { return }
  }
}

// Notes the whole backlog before the spooler exits, since the next run can't hear of it. It then
// goes on to later changes for up to a second.
pub fn Tracker.last_look(edit self) {
  tasks.uncanceled(forever, () => {
    if @note_batch(read_wait, is_whole_backlog) == 0 { return }
    deadline = Clock.monotonic() + 1s
    while @note_batch(read_wait, is_whole_backlog) > 0 and Clock.monotonic() < deadline {}
  })
}

// Returns how many changes there were. `wait` is how long to wait for the first.
fn Tracker.note_batch(edit self, wait: Duration, is_complete: fn(Batch) -> Bool) -> ignorable Size {
  // Each change is one that the system reported.
  claim before Tracker.note_change(_, kind, name, _) {
    last Tracker.read_batch returned reported
      and reported.changes.any(
        change => change.kind == kind and system.decode_file_name(change.name) == name
      )
  }

  // As many are noted as were reported.
  claim if succeeds {
    last Tracker.read_batch returned reported
      and Tracker.note_change.calls.size == reported.changes.size
  }

  batch = @read_batch(wait, is_complete)

  // These changes won't be reported again, so stopping mustn't keep a file from being marked.
  tasks.uncanceled(forever, () => {
    for change in batch.changes {
      @note_change(change.kind, system.decode_file_name(change.name), change.move_id)
    }

    // Linux queues one report of a loss at a time, so more may have been lost up to the last read.
    if batch.has_loss {
      @known.note_loss()
      @log_missed_closes()
    }
  })

  batch.changes.size
}

fn Tracker.read_batch(edit self, wait: Duration, is_complete: fn(Batch) -> Bool) -> Batch {
  // It has just the changes that the system reported.
  claim if succeeds {
    every change in result.changes {
      any file_watch.TreeWatch.next_skipping returned some(reported) { reported.has(change) }
    }
  }

  claim if succeeds {
    every file_watch.TreeWatch.next_skipping returned reply {
      if reply is some(reported) {
        every change in reported { result.changes.has(change) }
      }
    }
  }

  var batch = Batch {}
  for count in 0..max_reads {
    limit = if count == 0 { wait } else { read_wait }
    batch.add(tasks.limit_waits(limit, () => @watch.next_skipping(is_subfolder)))
    if is_complete(batch) { break }
  }

  batch
}

// `reported` is none if the read's time ran out.
fn Batch.add(edit self, reported: List<unix.Change>?) {
  @last_read_size = reported?.size else 0
  @quiet_reads = if reported is none { @quiet_reads + 1 } else { 0 }
  if reported is some(changes) {
    @changes.extend(changes)
    @has_loss = @has_loss or changes.any(change => change.kind is :events_lost)
  }
}

fn is_subfolder(_path: [u8], is_folder: Bool) -> Bool { is_folder }
