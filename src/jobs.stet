// Jobs, and the things that happen to them.
import json { Json }
import ./fair_share { Pages, Weight }

// `name` is the name that its file had in the spool folder.
pub data Job { id: Int, user: Text, name: Text, pages: Pages }

// A file that was taken but can't be printed. It uses up an id, so that it has an outcome to show.
pub data Rejection { id: Int, user: Text, name: Text, reason: Text }

// How a job that was started came to an end.
pub type Outcome =
  | printed
  | exited(code: Int)  // The printer command exited with a code other than 0.
  | killed(signal: Int)
  | not_sent(reason: Text)
  | unknown  // The spooler lost track of it, as in a crash, so it may have printed.

pub type Event =
  | queued(Job)
  | rejected(Rejection)
  | started(id: Int)
  | finished(id: Int, outcome: Outcome)
  | cancelled(id: Int)
  | weight_set(user: Text, weight: Weight)

pub Event is Json
