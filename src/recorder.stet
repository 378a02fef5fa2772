// Gives each file that's taken its number and its record. A file is moved first and recorded
// second, so this also finishes what an earlier run left in between.
import io
import tasks
import ./documents
import ./journal { Journal }
import ./owners { FrontEnds }
import ./spool { Spool }
import ./startup

pub type Recorder { spool: Spool, journal: Journal, front_ends: FrontEnds, new_job: tasks.Notify }

// It wakes `new_job` whenever it has recorded one.
pub fn Recorder.new(
  folder: Spool,
  journal: Journal,
  front_ends: FrontEnds,
  new_job: tasks.Notify,
) -> Recorder {
  Recorder { spool: folder, journal, front_ends, new_job }
}

pub fn Recorder.next_id(self) -> Int { @journal.queues.next_id }

// Until the lock is dropped, no retry can take the number that `next_id` gives.
pub fn Recorder.reserve_number(edit self) -> io.Lock {
  lock = @spool.lock_numbers()
  if @journal.is_behind() { _ = @journal.record(_ => none) }
  lock
}

// Call this with the number still reserved.
pub fn Recorder.record_taken_files(edit self) {
  // Each file that's examined gets its record.
  claim if succeeds {
    after documents.examine(_, _, _, _) returned event { Journal.record returned some(event) }
  }

  while @spool.taken_file(@next_id()) is some(name) {
    id = @next_id()
    event = documents.examine(@spool, @front_ends, id, name)
    recorded = @journal.record(_ => event)
    prove recorded == some(event)
    startup.note_recorded(@spool, id)
    @new_job.wake_all()
  }
}

pub fn Recorder.finish_earlier_run(edit self) {
  _lock = @reserve_number()

  // This comes first too, since the folder is occupied if the disk has lost a retry's record.
  @finish_taken_file()
  if @spool.bring_back(@next_id()) { @finish_taken_file() }
}

fn Recorder.finish_taken_file(edit self) {
  if @spool.taken_file(@next_id()) is some(name) { @spool.finish_taking(name, @next_id()) }
  @record_taken_files()
}
