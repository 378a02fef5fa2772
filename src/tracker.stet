// Follows the changes to incoming/. It keeps what's known of the files up to date, and marks those
// that are written in place.
part backlog

import file_details
import file_watch
import io
import system
import tasks
import unix
import ./identity
import ./known_files { KnownFiles, is_temporary }
import ./spool { Spool }
import ./unrenamed

// How often to look again at a file that arrived while it was still open for writing.
const recheck_interval = 1s

// How long to listen for the changes that would show that a swap was something else.
const swap_quiet = 100ms

pub type Tracker {
  spool: Spool,
  watch: file_watch.TreeWatch,
  pub readonly known: KnownFiles = KnownFiles.new(),
  is_listing_due: Bool = false,  // A file may have arrived that the changes don't show.
}

// Starts to watch. That comes before the first listing, so that no file can slip in between.
pub fn Tracker.new(folder: Spool) -> Tracker {
  Tracker {
    spool: folder,
    watch: file_watch.watch_tree_filtered(folder.incoming(), [], is_subfolder),
  }
}

// Returns once there may be something new to take.
pub fn Tracker.wait(edit self) {
  if @is_listing_due { return }
  @note_batch(
    if @known.arrivals.is_empty() { forever } else { recheck_interval },
    is_enough_to_note,
  )
}

// Returns the names of the files that have arrived, oldest first.
pub fn Tracker.find_arrivals(edit self) -> List<Text> {
  if replace(edit @is_listing_due, false) {
    @list_incoming()
    @note_batch(swap_quiet, is_enough_to_note)
  }

  @known.oldest_first()
}

pub fn Tracker.end_arrival(edit self, name: Str) { @known.end_arrival(name) }

// Finds the files whose renames weren't seen, and orders them by the time that a rename sets.
pub fn Tracker.list_incoming(edit self) {
  // A file that's marked as written in place isn't among them.
  claim if succeeds {
    last unrenamed.review returned marked
      and every name, _ in @known.arrivals { not marked.has(name) }
  }

  marked = unrenamed.review(@spool)
  var found = List<(system.FileTime, Text)>()
  for name in io.list_names(@spool.incoming()) {
    if not marked.has(name) and @change_time(name) is some(changed) { found.push((changed, name)) }
  }

  @known.start_over(found.sorted().map(((_, name)) => copy name))
}

fn Tracker.note_change(edit self, change: unix.ChangeKind, name: Str, move_id: Int) {
  // Unless changes were lost, only a rename makes a file arrive.
  claim every other, _ in @known.arrivals {
    (old @known).arrivals.has(other)
      or (other == name and change is :moved_here)
      or change is :events_lost
  }

  // A name that's gone or reused no longer counts, and nor is a write overlooked.
  claim if change is :created | :removed | :moved_away { not @known.arrivals.has(name) }
  claim if change is :written and @known.arrivals.has(name) { @known.seems_open(name) }

  // A file that's created or overwritten under a final name is marked, until it's renamed or gone.
  spec is_in_place = change is :created or (change is :written and (old @known).is_submitted(name))
  claim if succeeds and is_in_place and not name.is_empty() and not is_temporary(name) {
    unrenamed.mark(_, name) returned _ and not @known.arrivals.has(name)
  }

  // Nothing else can give a mark to another file.
  claim before io.save(_, _) { is_in_place or last unrenamed.still_holds returned true }

  claim before unrenamed.unmark(_, unmarked) {
    (unmarked == name and change is :moved_here | :moved_away | :removed)
      or (change is :events_lost and last unrenamed.renew(_, unmarked) returned false)
  }

  had_arrived = @known.arrivals.has(name)
  was_submitted = @known.is_submitted(name)
  @known.note(change, name, move_id)

  if change is :moved_away and had_arrived { @look_for_swap(name) }
  if change is :events_lost {
    @forget_replaced()
    @list_incoming()
  }

  if change is :watch_ended { fail io.error(@spool.incoming(), :missing) }
  if name.is_empty() or is_temporary(name) { return }
  if change is :created | :moved_here | :written { @identify(name) }

  match change {
    :created => unrenamed.mark(@spool, name)
    :written => if was_submitted { unrenamed.mark(@spool, name) }
    :closed_after_write | :metadata_changed => {
      // A file that was swapped in hasn't arrived yet, and mustn't be marked meanwhile.
      if not @known.arrivals.has(name) and not @is_listing_due { unrenamed.renew(@spool, name) }
    }
    :moved_here | :moved_away | :removed => unrenamed.unmark(@spool, name)
    :unreadable | :events_lost | :watch_ended => {}
  }
}

// A swap is reported just like a rename there and back, but it leaves a file under the name that
// was moved away. Only a listing can make that file arrive.
fn Tracker.look_for_swap(edit self, name: Str) {
  if @change_time(name) is not none { @is_listing_due = true }
}

// What's known of a file outlasts lost changes, so it mustn't pass to another that got its name.
fn Tracker.forget_replaced(edit self) {
  for name in @known.names() {
    earlier = @known.identity_of(name) else continue
    if identity.look_at(@spool, name) is some(now) and not earlier.is_outdated_by(now) { continue }
    @known.forget(name)
  }
}

fn Tracker.identify(edit self, name: Str) {
  if @known.identity_of(name) is none and identity.look_at(@spool, name) is some(file) {
    @known.set_identity(name, file)
  }
}

fn Tracker.log_missed_closes(self) {
  for name, _ in @known.arrivals {
    if @known.seems_open(name) and @spool.is_open_for_writing(name) is none {
      Log.line("waiting for {name} to be closed or renamed, since its close may have been missed")
    }
  }
}

// Returns none for a file that's gone, or a folder.
fn Tracker.change_time(self, name: Str) -> system.FileTime? {
  details = try file_details.metadata(@spool.incoming_file(name), follow: false)
  if details.kind is :folder { none } else { details.changed }
}
