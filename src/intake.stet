// Turns each file that arrives in incoming/ into a job. The tracker says which have arrived, and
// the recorder numbers and records them.
import io
import tasks
import ./recorder { Recorder }
import ./spool { Spool }
import ./tracker { Tracker }

type Intake { spool: Spool, tracker: Tracker, recorder: Recorder }

// Runs until the task is canceled.
pub fn run(folder: Spool, take recorder: Recorder) {
  {
    var intake = Intake { spool: folder, tracker: Tracker(folder), recorder }

    // The next run finishes what was interrupted, but it can't hear of the changes that are unread.
    {
      intake.serve() catch io.Error { reason: :canceled, .. } {}
    } catch e {
      intake.tracker.last_look() catch _ {}  // The first failure is the one to report.
      fail e
    }

    intake.tracker.last_look()
  } catch io.Error { reason: :canceled, .. } {}
}

fn Intake.serve(edit self) {
  @recorder.finish_earlier_run()
  @tracker.list_incoming()
  while not tasks.is_canceled() {
    if not @take_arrivals() { @tracker.wait() }
  }
}

// Returns whether it took any.
fn Intake.take_arrivals(edit self) -> Bool {
  var has_taken = false
  for name in @tracker.find_arrivals() {
    _lock = @recorder.reserve_number()
    @spool.make_job_folder(@recorder.next_id())

    // The file may have been replaced by now, so nothing slow comes between this and the move.
    @tracker.catch_up()
    if tasks.is_canceled() { break }
    if @take_if_ready(name) { has_taken = true }
  }

  has_taken
}

// Returns whether it was ready. This is the only way that a file leaves incoming/ for a job.
fn Intake.take_if_ready(edit self, name: Str) -> Bool {
  // Only a file that has arrived is taken, and only if it has just been found to be complete.
  claim before Spool.take_file(_, taken, _) {
    taken == name
      and (old @tracker.known).arrivals.has(name)
      and last Spool.is_open_for_writing(_, name) returned is_open
      and (is_open == false or (is_open is none and not (old @tracker.known).seems_open(name)))
  }

  // Its user can swap it until it's moved, so nothing waits for the disk before that.
  claim before io.rename(_, _, durable) {
    not durable and io.make_folders never called and Disk.sync_yielding never called
  }

  // Such a file is never passed over, and one arrival is only taken once.
  claim if succeeds and (old @tracker.known).arrivals.has(name) {
    last Spool.is_open_for_writing(_, name) returned is_open
      and result == (old @tracker.known).may_take(name, is_open)
  }

  claim if succeeds and result {
    Spool.take_file(_, name) called and not @tracker.known.arrivals.has(name)
  }

  if not @tracker.known.arrivals.has(name) { return false }
  if not @tracker.known.may_take(name, @spool.is_open_for_writing(name)) { return false }

  @tracker.end_arrival(name)
  @spool.take_file(name, @recorder.next_id()) catch e {
    // One user's file mustn't stop the spooler, but a failing disk has to.
    if e.reason is not :missing | :denied { fail e }
    if e.reason is :denied { Log.line("couldn't take {name}: {e.reason}") }
  }

  @recorder.record_taken_files()
  true
}
