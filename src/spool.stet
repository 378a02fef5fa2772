// The spool folder:
//
//     incoming/           where anyone may drop a file
//     state/journal       every event
//     state/jobs/ID/NAME  a job's file, moved out of its user's reach
//     state/jobs/next/    a file that a crash left unrecorded, whose number a retry then took
//     state/unrenamed/    marks the files in incoming/ that were written in place
//     state/no-jobs-yet   there until the first job is recorded
//     state/lock          held by the running spooler, as is state/unrenamed/
import error
import file_details
import io
import tasks
import ./jobs { Job }
import ./journal { Journal, Missing }
import ./leases

pub type Spool { top: Path }

pub fn Spool.at(top: Path) -> Spool { Spool { top } }
pub fn Spool.incoming(self) -> Path { "{@top}/incoming" }
pub fn Spool.incoming_file(self, name: Str) -> Path { "{@incoming()}/{name}" }
pub fn Spool.journal(self) -> Path { "{@top}/state/journal" }
pub fn Spool.unrenamed(self) -> Path { "{@top}/state/unrenamed" }
pub fn Spool.mark_file(self, name: Str) -> Path { "{@unrenamed()}/{name}" }
pub fn Spool.job_file(self, id: Int, name: Str) -> Path { "{@job_folder(id)}/{name}" }
fn Spool.job_folder(self, id: Int) -> Path { "{@jobs()}/{id}" }
fn Spool.unnumbered(self) -> Path { "{@jobs()}/next" }
fn Spool.jobs(self) -> Path { "{@top}/state/jobs" }
fn Spool.no_jobs_yet(self) -> Path { "{@top}/state/no-jobs-yet" }

// Anyone may add a file, but can't list the folder or touch another's.
const drop_box_mode = 0o1733

// Makes whatever is missing, and returns the locks. Fails as :busy if another spooler has one.
pub fn Spool.set_up(self) -> (io.Lock, io.Lock) {
  io.make_folders(@top)
  io.make_private_folders(@unrenamed())

  // The file may be removed as stale, so a folder is locked too. This is the private one that
  // `lock_numbers` doesn't use. Earlier versions only know of the file.
  locks = (io.lock("{@unrenamed()}/", 0s), io.lock("{@top}/state/lock", 0s))

  if not io.exists(@journal()) {
    if @has_had_journal() { fail Missing { path: @journal().display() } }
    io.save(@journal(), "")
  }

  io.sync_parent(@journal())  // A run that was killed may have made it.
  io.make_private_folders(@jobs())
  io.sync(@jobs())  // Such a run may also have made the next job's folder.

  // It only gets its name once it has its mode. An administrator may change that afterward.
  if not io.exists(@incoming()) {
    draft: Path = "{@top}/state/incoming"
    io.make_folders(draft)
    file_details.chmod(draft, drop_box_mode)
    io.rename(draft, @incoming())
  }

  locks
}

// jobs/ is made after the journal. Earlier versions made it first, and incoming/ after.
fn Spool.has_had_journal(self) -> Bool {
  io.exists(@jobs()) and (io.exists(@incoming()) or not io.list_names(@jobs()).is_empty())
}

// Recovers as `recover` does, but fails if the journal has lost the records of jobs whose files are
// kept. A spooler would take those for new files, and send them again.
pub fn Spool.recover_for_run(self) -> Journal {
  _lock = @lock_numbers()
  journal = @recover()
  next_id = journal.queues.next_id
  for name in io.list_names(@jobs()) {
    id = name.to_int() else continue
    if id < next_id or (id == next_id and @may_be_unrecorded(id)) { continue }
    if @taken_file(id) is not none {
      path = @journal().display()
      fail error.other("{path} has lost the record of job {id}, so put back the whole journal")
    }
  }

  if next_id > 1 { @note_first_job() } else { io.save(@no_jobs_yet(), "") }
  journal
}

// Whether a spooler may have died between taking the next job's file and recording it. With job 1,
// that looks just like a journal that has been emptied.
fn Spool.may_be_unrecorded(self, next_id: Int) -> Bool {
  if next_id > 1 or io.exists(@no_jobs_yet()) { return true }

  // Earlier versions left no such note, but a journal that's older than the move never had the job.
  file_details.metadata(@journal(), follow: true) is some(file)
    and file_details.metadata(@job_folder(1), follow: true) is some(folder)
    and file.changed <= folder.modified
}

// Call this once the first job is recorded.
pub fn Spool.note_first_job(self) { tasks.uncanceled(forever, () => io.remove(@no_jobs_yet())) }

// Returns none if the system can't tell. A file that its user holds a lease on counts as open.
pub fn Spool.is_open_for_writing(self, name: Str) -> Bool? {
  claim if succeeds and result != true {
    last io.is_open_for_writing(asked) returned is_open
      and asked.display() == @incoming_file(name).display()
      and (result == is_open or (result is none and is_open == false))
  }

  claim if succeeds and result == true {
    io.is_open_for_writing returned true or leases.open_within failed
  }

  path = @incoming_file(name)
  is_open = leases.open_within(
    leases.short_limit,
    () => io.is_open_for_writing(path),
  ) catch io.Error { reason: :busy, .. } {
    return true
  }

  // A missing file isn't open, but that says nothing of one that's then renamed back.
  if is_open == false and io.stat_no_follow(path) is none { none } else { is_open }
}

// A file is moved to its job's folder before the job is recorded, so a retry could take its number
// in between. Whoever gives out a number holds this lock. It's on folders, since the spooler's
// account couldn't open a lock file that root had made.
pub fn Spool.lock_numbers(self) -> io.Lock {
  // Waiters aren't served in order. Whoever waits holds this gate, so a batch can't keep them out.
  _gate = io.lock("{@top}/state/")
  io.lock("{@jobs()}/")
}

pub fn Spool.make_job_folder(self, id: Int) {
  if not io.exists(@job_folder(id)) { io.make_folders(@job_folder(id)) }
}

// Moves a file from incoming/ to the folder that `make_job_folder` made. No crash can lose it, but
// one may leave the move for `finish_taking` to complete.
pub fn Spool.take_file(self, name: Str, id: Int) {
  // A durable rename would first sync the file, and its user could swap it meanwhile.
  io.rename(@incoming_file(name), @job_file(id, name), durable: false)
  io.sync_parent(@job_file(id, name))
  io.sync_parent(@incoming_file(name))
}

// A move syncs its two folders one after the other. A power cut in between can leave the file in
// both, and one that comes after a kill can bring it back to be printed again.
pub fn Spool.finish_taking(self, name: Str, id: Int) {
  source = @incoming_file(name)
  target = @job_file(id, name)
  io.sync_parent(target)
  if io.stat_no_follow(source) is some(left)
      and io.stat_no_follow(target) is some(taken)
      and left.is_same_file(taken) {
    io.remove(source)
  }

  io.sync_parent(source)
}

// Returns the name of the file that was taken for this id, if one was.
pub fn Spool.taken_file(self, id: Int) -> Text? {
  if not io.exists(@job_folder(id)) { return none }
  copy io.list_names(@job_folder(id)).first()
}

// Frees the next number for a retry, if a spooler died before it could record the file that it had
// taken for it. Only a spooler can record that file, since it knows the front ends.
pub fn Spool.set_aside(self, id: Int) {
  if @taken_file(id) is not none { io.rename(@job_folder(id), @unnumbered()) }
  io.sync(@jobs())  // A retry that was killed may have moved it.
}

// Gives the next number to the file that was set aside, and returns whether there was one.
pub fn Spool.bring_back(self, id: Int) -> Bool {
  if not io.exists(@unnumbered()) { return false }
  io.rename(@unnumbered(), @job_folder(id))
  true
}

pub fn Spool.has_document(self, job: Job) -> Bool {
  io.stat_no_follow(@job_file(job.id, job.name)) is not none
}

// Gives a retry the file of the job that it replaces. The whole folder moves, so it keeps its
// owner. `retry` does this just after its record, but may be slow or killed, so whoever next needs
// the file does it too.
pub fn Spool.hand_over(self, job: Job) {
  old_id = job.retry_of else return
  io.rename(@job_folder(old_id), @job_folder(job.id)) catch e {
    // It has been moved already, and perhaps someone has then put a copy back.
    if e.reason is not :missing | :not_empty | :exists { fail e }
  }
}

// Opens a job's file without following a link, which could lead to a file that its user can't read.
pub fn Spool.open_document(self, id: Int, name: Str) -> io.File {
  folder = io.Folder.open_to_read(@job_folder(id))
  leases.open_within(leases.long_limit, () => folder.open(name))
}

// Removes the file of a job that was printed or cancelled. Those of other jobs are kept, since they
// may be someone's only copy. If this fails or a crash comes first, `recover` does it again.
pub fn Spool.discard(self, id: Int) {
  io.remove_tree(@job_folder(id)) catch e { Log.line("couldn't remove {e}") }
}

// Reads the journal, and discards or hands over the files that an earlier run didn't get to.
pub fn Spool.recover(self) -> Journal {
  var present = Set.of(io.list_names(@jobs()))

  // A record's writer may have been killed before it synced it, so that comes before any change.
  Journal.read(@journal(), (_, record) => {
    claim before Spool.discard(_, id) {
      record.event == :finished(id, :printed) or record.event == :cancelled(id)
    }

    if record.event is :finished(id, :printed) | :cancelled(id) and present.has("{id}") {
      io.sync(@journal())
      @discard(id)
    }

    if record.event is :queued(job) and job.retry_of is some(old_id) and present.has("{old_id}") {
      io.sync(@journal())
      @hand_over(job)
      present.add("{job.id}")
    }
  })
}
