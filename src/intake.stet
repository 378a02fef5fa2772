// Watches incoming/, and turns each file that's renamed into it into a job.
import file_details
import file_watch
import io
import system
import tasks
import unix
import ./identity
import ./known_files { KnownFiles, is_temporary }
import ./recorder { Recorder }
import ./spool { Spool }
import ./unrenamed

// How often to look again at a file that arrived while it was still open for writing.
const recheck_interval = 1s

// On stopping, the changes so far are all noted, and then later ones until there's a pause. A user
// who keeps writing can only prolong that by this limit, and the changes that are read within it.
const last_look_limit = 1s

// How long a pause shows that a backlog has been read.
const backlog_quiet = 10ms

// A read of the watch has room for over 200 changes, so one that returns fewer than this has caught
// up. The limit on reads is enough for the 16,384 changes that Linux queues by default.
const long_read = 100
const max_reads = 200

// After a read whose changes took longer than this to note, as marking a file does, more may be
// due.
const stale_after = 2ms

// How long to listen for the changes that would show that a swap was something else.
const swap_quiet = 100ms

type Intake {
  spool: Spool,
  recorder: Recorder,
  watch: file_watch.TreeWatch,
  known: KnownFiles = KnownFiles.new(),
  may_have_swap: Bool = false,
}

// Runs until the task is canceled.
pub fn run(folder: Spool, recorder: Recorder) {
  {
    // The watch starts before the first listing, so that no file can slip in between.
    watch = file_watch.watch_tree_filtered(folder.incoming(), [], is_subfolder)
    var intake = Intake { spool: folder, recorder, watch }

    // The next run finishes what was interrupted, but it can't hear of the changes that are unread.
    {
      intake.serve() catch io.Error { reason: :canceled, .. } {}
    } catch e {
      intake.last_look() catch _ {}  // The first failure is the one to report.
      fail e
    }

    intake.last_look()
  } catch io.Error { reason: :canceled, .. } {}
}

// Marking files is slow, so a backlog is read whole first. Otherwise new changes would keep up.
fn Intake.last_look(edit self) {
  tasks.uncanceled(forever, () => {
    if @note_changes(backlog_quiet, is_last: true) == 0 { return }
    deadline = Clock.monotonic() + last_look_limit
    while @note_changes(backlog_quiet, is_last: true) > 0 and Clock.monotonic() < deadline {}
  })
}

fn Intake.serve(edit self) {
  @recorder.finish_earlier_run()
  @list_incoming()
  while not tasks.is_canceled() {
    if replace(edit @may_have_swap, false) {
      @list_incoming()
      @note_changes(swap_quiet)
    }

    if @take_arrivals() or @may_have_swap { continue }
    @note_changes(if @known.arrivals.is_empty() { forever } else { recheck_interval })
  }
}

fn is_subfolder(_path: [u8], is_folder: Bool) -> Bool { is_folder }

// Reads the changes made so far. A user who keeps making more can't hold this up for good.
fn Intake.catch_up(edit self) {
  for _ in 0..max_reads {
    start = Clock.monotonic()
    count = @note_changes(1ms)
    if count == 0 or (count < long_read and Clock.monotonic() - start <= stale_after) { return }
  }
}

// Reads the watch once. For the last look, or if changes were lost, it reads the whole backlog.
fn Intake.read_changes(edit self, wait: Duration, is_last: Bool) -> List<unix.Change> {
  // They're just the changes that the system reported.
  claim if succeeds {
    every change in result {
      any file_watch.TreeWatch.next_skipping returned some(reported) { reported.has(change) }
    }
  }

  claim if succeeds {
    every file_watch.TreeWatch.next_skipping returned reply {
      if reply is some(reported) {
        every change in reported { result.has(change) }
      }
    }
  }

  var changes = List<unix.Change>(), was_quiet = false, has_lost = false
  for count in 0..max_reads {
    limit = if count == 0 { wait } else { backlog_quiet }
    reported = tasks.limit_waits(limit, () => @watch.next_skipping(is_subfolder))
    if reported is some(more) {
      changes.extend(more)
      has_lost = has_lost or more.any(is_loss)
    }

    // On a busy machine, one wait can run out before the watch has been read.
    if reported is none and was_quiet { break }
    was_quiet = reported is none
    if not is_last and not (has_lost and (reported?.size else 0) >= long_read) { break }
  }

  changes
}

fn is_loss(change: unix.Change) -> Bool { change.kind is :events_lost }

// Returns how many there were.
fn Intake.note_changes(edit self, wait: Duration, is_last: Bool = false) -> ignorable Size {
  // Each change is one that the system reported.
  claim before Intake.note_change(_, kind, name, _) {
    last Intake.read_changes returned reported
      and reported.any(
        change => change.kind == kind and system.decode_file_name(change.name) == name
      )
  }

  // As many are noted as were reported.
  claim if succeeds {
    last Intake.read_changes returned reported and Intake.note_change.calls.size == reported.size
  }

  changes = @read_changes(wait, is_last)

  // These changes won't be reported again, so stopping mustn't keep a file from being marked.
  tasks.uncanceled(forever, () => {
    for change in changes {
      @note_change(change.kind, system.decode_file_name(change.name), change.move_id)
    }

    // Linux queues one report of a loss at a time, so more may have been lost up to the last read.
    if changes.any(is_loss) {
      @known.note_loss()
      @log_missed_closes()
    }
  })

  changes.size
}

// What's known of a file outlasts lost changes, so it mustn't pass to another that got its name.
fn Intake.forget_replaced(edit self) {
  for name in @known.names() {
    earlier = @known.identity_of(name) else continue
    if identity.look_at(@spool, name) is some(now) and not earlier.is_outdated_by(now) { continue }
    @known.forget(name)
  }
}

fn Intake.identify(edit self, name: Str) {
  if @known.identity_of(name) is none and identity.look_at(@spool, name) is some(file) {
    @known.set_identity(name, file)
  }
}

fn Intake.log_missed_closes(self) {
  for name, _ in @known.arrivals {
    if @known.seems_open(name) and @spool.is_open_for_writing(name) is none {
      Log.line("waiting for {name} to be closed or renamed, since its close may have been missed")
    }
  }
}

fn Intake.note_change(edit self, change: unix.ChangeKind, name: Str, move_id: Int) {
  // Unless changes were lost, only a rename makes a file arrive.
  claim every other, _ in @known.arrivals {
    (old @known).arrivals.has(other)
      or (other == name and change is :moved_here)
      or change is :events_lost
  }

  // A name that's gone or reused no longer counts, and nor is a write overlooked.
  claim if change is :created | :removed | :moved_away { not @known.arrivals.has(name) }
  claim if change is :written and @known.arrivals.has(name) { @known.seems_open(name) }

  // A file that's created or overwritten under a final name is marked, until it's renamed or gone.
  spec is_in_place = change is :created or (change is :written and (old @known).is_submitted(name))
  claim if succeeds and is_in_place and not name.is_empty() and not is_temporary(name) {
    unrenamed.mark(_, name) returned _ and not @known.arrivals.has(name)
  }

  // Nothing else can give a mark to another file.
  claim before io.save(_, _) { is_in_place or last unrenamed.still_holds returned true }

  claim before unrenamed.unmark(_, unmarked) {
    (unmarked == name and change is :moved_here | :moved_away | :removed)
      or (change is :events_lost and last unrenamed.renew(_, unmarked) returned false)
  }

  had_arrived = @known.arrivals.has(name)
  was_submitted = @known.is_submitted(name)
  @known.note(change, name, move_id)

  // A swap is reported just like a rename there and back, but it leaves a file under the name.
  if change is :moved_away and had_arrived and @change_time(name) is not none {
    @may_have_swap = true
  }

  if change is :events_lost {
    @forget_replaced()
    @list_incoming()
  }

  if change is :watch_ended { fail io.error(@spool.incoming(), :missing) }
  if name.is_empty() or is_temporary(name) { return }
  if change is :created | :moved_here | :written { @identify(name) }

  match change {
    :created => unrenamed.mark(@spool, name)
    :written => if was_submitted { unrenamed.mark(@spool, name) }
    :closed_after_write | :metadata_changed => {
      // A file that was swapped in hasn't arrived yet, and mustn't be marked meanwhile.
      if not @known.arrivals.has(name) and not @may_have_swap { unrenamed.renew(@spool, name) }
    }
    :moved_here | :moved_away | :removed => unrenamed.unmark(@spool, name)
    :unreadable | :events_lost | :watch_ended => {}
  }
}

// Returns none for a file that's gone, or a folder.
fn Intake.change_time(self, name: Str) -> system.FileTime? {
  details = try file_details.metadata(@spool.incoming_file(name), follow: false)
  if details.kind is :folder { none } else { details.changed }
}

// Finds the files whose renames weren't seen, and orders them by the time that a rename sets.
fn Intake.list_incoming(edit self) {
  // A file that's marked as written in place isn't among them.
  claim if succeeds {
    last unrenamed.review returned marked
      and every name, _ in @known.arrivals { not marked.has(name) }
  }

  marked = unrenamed.review(@spool)
  var found = List<(system.FileTime, Text)>()
  for name in io.list_names(@spool.incoming()) {
    if not marked.has(name) and @change_time(name) is some(changed) { found.push((changed, name)) }
  }

  @known.start_over(found.sorted().map(((_, name)) => copy name))
}

// Returns whether it took any.
fn Intake.take_arrivals(edit self) -> Bool {
  var has_taken = false
  for name in @known.oldest_first() {
    _lock = @recorder.reserve_number()
    @spool.make_job_folder(@recorder.next_id())

    // The file may have been replaced by now, so nothing slow comes between this and the move.
    @catch_up()
    if tasks.is_canceled() { break }
    if @take_if_ready(name) { has_taken = true }
  }

  has_taken
}

// Returns whether it was ready. This is the only way that a file leaves incoming/ for a job.
fn Intake.take_if_ready(edit self, name: Str) -> Bool {
  // Only a file that has arrived is taken, and only if it has just been found to be complete.
  claim before Spool.take_file(_, taken, _) {
    taken == name
      and (old @known).arrivals.has(name)
      and last Spool.is_open_for_writing(_, name) returned is_open
      and (is_open == false or (is_open is none and not (old @known).seems_open(name)))
  }

  // Its user can swap it until it's moved, so nothing waits for the disk before that.
  claim before io.rename(_, _, durable) {
    not durable and io.make_folders never called and Disk.sync_yielding never called
  }

  // Such a file is never passed over, and one arrival is only taken once.
  claim if succeeds and (old @known).arrivals.has(name) {
    last Spool.is_open_for_writing(_, name) returned is_open
      and result == (old @known).may_take(name, is_open)
  }

  claim if succeeds and result {
    Spool.take_file(_, name) called and not @known.arrivals.has(name)
  }

  if not @known.arrivals.has(name) { return false }
  if not @known.may_take(name, @spool.is_open_for_writing(name)) { return false }

  @known.end_arrival(name)
  @spool.take_file(name, @recorder.next_id()) catch e {
    // One user's file mustn't stop the spooler, but a failing disk has to.
    if e.reason is not :missing | :denied { fail e }
    if e.reason is :denied { Log.line("couldn't take {name}: {e.reason}") }
  }

  @recorder.record_taken_files()
  true
}
