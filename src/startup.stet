// Sets up a spool folder for `run`, and refuses one that has lost its journal. Without the journal
// a spooler would forget a pause, reuse numbers, and send the jobs' files again as new ones.
//
// A folder may start if both of these hold:
// - It has a journal, or has never had one. `ensure_journal` sees to that.
// - The journal has the record of every job whose file is kept, apart from one file that a crash
//   may have left unrecorded. `recover` sees to that.
//
// The two functions at the end are only for folders that earlier versions left.
import error
import file_details
import io
import tasks
import ./journal { Journal, Missing }
import ./spool { Spool }

const first_id = 1

// Anyone may add a file, but can't list the folder or touch another's.
const drop_box_mode = 0o1733

// Makes whatever is missing, and returns the locks. Fails as :busy if another spooler has one.
pub fn set_up(folder: Spool) -> (io.Lock, io.Lock) {
  io.make_folders(folder.top)
  io.make_private_folders(folder.unrenamed())

  // The file may be removed as stale, so a folder is locked too. This is the private one that
  // `lock_numbers` doesn't use. Earlier versions only know of the file.
  locks = (io.lock("{folder.unrenamed()}/", 0s), io.lock("{folder.state()}/lock", 0s))

  ensure_journal(folder)
  io.make_private_folders(folder.jobs())
  io.sync(folder.jobs())  // A run that was killed may have made the next job's folder.

  // It only gets its name once it has its mode. An administrator may change that afterward.
  if not io.exists(folder.incoming()) {
    draft: Path = "{folder.state()}/incoming"
    io.make_folders(draft)
    file_details.chmod(draft, drop_box_mode)
    io.rename(draft, folder.incoming())
  }

  locks
}

// jobs/ is only made after this, so a folder that has it has had a journal.
fn ensure_journal(folder: Spool) {
  if not io.exists(folder.journal()) {
    if io.exists(folder.jobs()) and not is_half_set_up_by_earlier_version(folder) {
      fail Missing { path: folder.journal().display() }
    }

    io.save(folder.journal(), "")
  }

  io.sync_parent(folder.journal())  // A run that was killed may have made it.
}

// Does what `Spool.recover` does, but fails if the journal has lost the record of a kept file.
pub fn recover(folder: Spool) -> Journal {
  _lock = folder.lock_numbers()
  journal = folder.recover()
  next_id = journal.queues.next_id
  for name in io.list_names(folder.jobs()) {
    id = name.to_int() else continue
    if id < next_id or (id == next_id and may_be_unrecorded(folder, next_id)) { continue }
    if folder.taken_file(id) is not none {
      path = folder.journal().display()
      fail error.other("{path} has lost the record of job {id}, so put back the whole journal")
    }
  }

  if next_id == first_id { io.save(folder.no_jobs_yet(), "") } else { remove_no_jobs_yet(folder) }
  journal
}

// Whether a spooler may have died between taking the next job's file and recording it. For the
// first job that looks just like an emptied journal, so state/no-jobs-yet tells the two apart.
fn may_be_unrecorded(folder: Spool, next_id: Int) -> Bool {
  next_id > first_id or io.exists(folder.no_jobs_yet()) or is_first_move_by_earlier_version(folder)
}

// Call this whenever a file that was taken has been recorded.
pub fn note_recorded(folder: Spool, id: Int) {
  if id == first_id { remove_no_jobs_yet(folder) }
}

fn remove_no_jobs_yet(folder: Spool) {
  tasks.uncanceled(forever, () => io.remove(folder.no_jobs_yet()))
}

// Earlier versions made jobs/ before the journal, and incoming/ after it.
fn is_half_set_up_by_earlier_version(folder: Spool) -> Bool {
  not io.exists(folder.incoming()) and io.list_names(folder.jobs()).is_empty()
}

// Earlier versions had no state/no-jobs-yet. But a journal that hasn't changed since the first
// job's file was moved never had that job's record.
fn is_first_move_by_earlier_version(folder: Spool) -> Bool {
  file_details.metadata(folder.journal(), follow: true) is some(journal)
    and file_details.metadata(folder.job_folder(first_id), follow: true) is some(job_folder)
    and journal.changed <= job_folder.modified
}
