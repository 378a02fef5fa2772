// Jobs, and the things that happen to them.
import json { Json }
import ./fair_share { Copies, Pages, TotalPages, Weight }

pub data Job {
  id: Int,
  user: Text,
  name: Text,             // the name that its file had in the spool folder
  pages: Pages,           // of one copy
  copies: Copies = 1,     // Earlier versions' records have none, and their names aren't read again.
  retry_of: Int? = none,  // the job whose file it took over
}

// What the job costs its user in the turns.
pub fn Job.total_pages(self) -> TotalPages { @pages * @copies }

pub fn Job.retry_as(self, id: Int) -> Job { Job { ..self, id, retry_of: @id } }

// A file that was taken but can't be printed. It uses up an id, so that it has an outcome to show.
pub data Rejection { id: Int, user: Text, name: Text, reason: Text }

// How a job that was started came to an end.
pub type Outcome =
  | printed
  | exited(code: Int)  // The printer command exited with a code other than 0.
  | killed(signal: Int)
  | timed_out
  | unreadable(reason: Text)
  | start_failed(reason: Text)
  | unknown  // The spooler lost track of it, as in a crash, so it may have printed.

pub fn Outcome.describe(self) -> Text {
  match self {
    :printed => "printed"
    :exited(code) => "failed: exit code {code}"
    :killed(signal) => "failed: killed by signal {signal}"
    :timed_out => "failed: it took too long"
    :unreadable(reason) => "failed: can't read its file: {reason}"
    :start_failed(reason) => "failed: can't start the printer command: {reason}"
    :unknown => "interrupted: it may have printed"
  }
}

// Whether it counts toward a pause.
pub fn Outcome.is_printer_failure(self) -> Bool {
  match self {
    :exited(_) | :killed(_) | :timed_out => true
    :printed | :unreadable(_) | :start_failed(_) | :unknown => false
  }
}

pub type Event =
  | queued(Job)
  | rejected(Rejection)
  | started(id: Int)
  | finished(id: Int, outcome: Outcome)
  | cancelled(id: Int)
  | weight_set(user: Text, weight: Weight)
  | paused(since: Moment)  // by an administrator
  | resumed
  // A failure and the pause that it sets off are one record, so that no crash can part them.
  | failed_and_paused(id: Int, outcome: Outcome, since: Moment)

pub Event is Json
