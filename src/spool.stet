// The spool folder:
//
//     incoming/           where anyone may drop a file
//     state/journal       every event
//     state/jobs/ID/NAME  a job's file, moved out of its user's reach
//     state/jobs/next/    a file that a crash left unrecorded, whose number a retry then took
//     state/unrenamed/    marks the files in incoming/ that were written in place
//     state/no-jobs-yet   there until the first job is recorded (see startup.stet)
//     state/lock          held by the running spooler, as is state/unrenamed/
import io
import ./jobs { Job }
import ./journal { Journal }
import ./leases

pub type Spool { pub readonly top: Path }

pub fn Spool.at(top: Path) -> Spool { Spool { top } }
pub fn Spool.incoming(self) -> Path { "{@top}/incoming" }
pub fn Spool.incoming_file(self, name: Str) -> Path { "{@incoming()}/{name}" }
pub fn Spool.state(self) -> Path { "{@top}/state" }
pub fn Spool.journal(self) -> Path { "{@state()}/journal" }
pub fn Spool.unrenamed(self) -> Path { "{@state()}/unrenamed" }
pub fn Spool.mark_file(self, name: Str) -> Path { "{@unrenamed()}/{name}" }
pub fn Spool.job_file(self, id: Int, name: Str) -> Path { "{@job_folder(id)}/{name}" }
pub fn Spool.job_folder(self, id: Int) -> Path { "{@jobs()}/{id}" }
fn Spool.unnumbered(self) -> Path { "{@jobs()}/next" }
pub fn Spool.jobs(self) -> Path { "{@state()}/jobs" }
pub fn Spool.no_jobs_yet(self) -> Path { "{@state()}/no-jobs-yet" }

// Returns none if the system can't tell. A file that its user holds a lease on counts as open.
pub fn Spool.is_open_for_writing(self, name: Str) -> Bool? {
  claim if succeeds and result != true {
    last io.is_open_for_writing(asked) returned is_open
      and asked.display() == @incoming_file(name).display()
      and (result == is_open or (result is none and is_open == false))
  }

  claim if succeeds and result == true {
    io.is_open_for_writing returned true or leases.open_within failed
  }

  path = @incoming_file(name)
  is_open = leases.open_within(
    leases.short_limit,
    () => io.is_open_for_writing(path),
  ) catch io.Error { reason: :busy, .. } {
    return true
  }

  // A missing file isn't open, but that says nothing of one that's then renamed back.
  if is_open == false and io.stat_no_follow(path) is none { none } else { is_open }
}

// A file is moved to its job's folder before the job is recorded, so a retry could take its number
// in between. Whoever gives out a number holds this lock. It's on folders, since the spooler's
// account couldn't open a lock file that root had made.
pub fn Spool.lock_numbers(self) -> io.Lock {
  // Waiters aren't served in order. Whoever waits holds this gate, so a batch can't keep them out.
  _gate = io.lock("{@state()}/")
  io.lock("{@jobs()}/")
}

pub fn Spool.make_job_folder(self, id: Int) {
  if not io.exists(@job_folder(id)) { io.make_folders(@job_folder(id)) }
}

// Moves a file from incoming/ to the folder that `make_job_folder` made. No crash can lose it, but
// one may leave the move for `finish_taking` to complete.
pub fn Spool.take_file(self, name: Str, id: Int) {
  // A durable rename would first sync the file, and its user could swap it meanwhile.
  io.rename(@incoming_file(name), @job_file(id, name), durable: false)
  io.sync_parent(@job_file(id, name))
  io.sync_parent(@incoming_file(name))
}

// A move syncs its two folders one after the other. A power cut in between can leave the file in
// both, and one that comes after a kill can bring it back to be printed again.
pub fn Spool.finish_taking(self, name: Str, id: Int) {
  source = @incoming_file(name)
  target = @job_file(id, name)
  io.sync_parent(target)
  if io.stat_no_follow(source) is some(left)
      and io.stat_no_follow(target) is some(taken)
      and left.is_same_file(taken) {
    io.remove(source)
  }

  io.sync_parent(source)
}

// Returns the name of the file that was taken for this id, if one was.
pub fn Spool.taken_file(self, id: Int) -> Text? {
  if not io.exists(@job_folder(id)) { return none }
  copy io.list_names(@job_folder(id)).first()
}

// Frees the next number for a retry, if a spooler died before it could record the file that it had
// taken for it. Only a spooler can record that file, since it knows the front ends.
pub fn Spool.set_aside(self, id: Int) {
  if @taken_file(id) is not none { io.rename(@job_folder(id), @unnumbered()) }
  io.sync(@jobs())  // A retry that was killed may have moved it.
}

// Gives the next number to the file that was set aside, and returns whether there was one.
pub fn Spool.bring_back(self, id: Int) -> Bool {
  if not io.exists(@unnumbered()) { return false }
  io.rename(@unnumbered(), @job_folder(id))
  true
}

pub fn Spool.has_document(self, job: Job) -> Bool {
  io.stat_no_follow(@job_file(job.id, job.name)) is not none
}

// Gives a retry the file of the job that it replaces. The whole folder moves, so it keeps its
// owner. `retry` does this just after its record, but may be slow or killed, so whoever next needs
// the file does it too.
pub fn Spool.hand_over(self, job: Job) {
  old_id = job.retry_of else return
  io.rename(@job_folder(old_id), @job_folder(job.id)) catch e {
    // It has been moved already, and perhaps someone has then put a copy back.
    if e.reason is not :missing | :not_empty | :exists { fail e }
  }
}

// Opens a job's file without following a link, which could lead to a file that its user can't read.
pub fn Spool.open_document(self, id: Int, name: Str) -> io.File {
  folder = io.Folder.open_to_read(@job_folder(id))
  leases.open_within(leases.long_limit, () => folder.open(name))
}

// Removes the file of a job that was printed or cancelled. Those of other jobs are kept, since they
// may be someone's only copy. If this fails or a crash comes first, `recover` does it again.
pub fn Spool.discard(self, id: Int) {
  io.remove_tree(@job_folder(id)) catch e { Log.line("couldn't remove {e}") }
}

// Reads the journal, and discards or hands over the files that an earlier run didn't get to.
pub fn Spool.recover(self) -> Journal {
  var present = Set.of(io.list_names(@jobs()))

  // A record's writer may have been killed before it synced it, so that comes before any change.
  Journal.read(@journal(), (_, record) => {
    claim before Spool.discard(_, id) {
      record.event == :finished(id, :printed) or record.event == :cancelled(id)
    }

    if record.event is :finished(id, :printed) | :cancelled(id) and present.has("{id}") {
      io.sync(@journal())
      @discard(id)
    }

    if record.event is :queued(job) and job.retry_of is some(old_id) and present.has("{old_id}") {
      io.sync(@journal())
      @hand_over(job)
      present.add("{job.id}")
    }
  })
}
