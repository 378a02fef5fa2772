// What the spooler knows of the files in incoming/, and so whether each may be taken. `may_take`
// gives that answer, and the rest keeps it up to date.
import unix
import ./identity { Identity }

const temporary_suffix = ".tmp"

// Editors and programs such as rsync give their unfinished files hidden names.
pub fn is_temporary(name: Str) -> Bool {
  claim result == (name.ends_with(".tmp") or name.starts_with("."))

  name.ends_with(temporary_suffix) or name.starts_with(".")
}

// How far a file's writing has been seen to get. A creation or a write alone doesn't show that a
// file is open, since a link is reported as one, and a new modification time as the other. No close
// would follow, so the file would wait for good.
type Stage =
  | unknown
  | created
  | written                // It was created and then written to.
  | written_before_loss    // The same, but changes have been lost since, and perhaps its close.
  | written_since_arrival  // Only the write was seen, so it only counts for this arrival.
  | closed
  | submitted  // It was closed, and then renamed.

table after_write(stage: Stage, has_arrived: Bool) -> Stage {
  :created or :written or :written_before_loss  | _     => :written
  :submitted                                    | _     => :unknown
  :unknown or :written_since_arrival or :closed | true  => :written_since_arrival
  :unknown or :written_since_arrival or :closed | false => :unknown
}

// If it's in doubt whether a file is open, a rename is how its user says that it's complete.
table after_rename(stage: Stage) -> Stage {
  :created              => :created
  :written              => :written
  :closed or :submitted => :submitted
  :unknown or :written_before_loss or :written_since_arrival => :unknown
}

table after_loss(stage: Stage) -> Stage {
  :written or :written_before_loss => :written_before_loss
  :written_since_arrival           => :written_since_arrival
  :submitted                       => :submitted
  :unknown or :created or :closed  => :unknown
}

data KnownFile {
  stage: Stage = :unknown,
  identity: Identity? = none,  // which file the changes under this name were about
}

pub type KnownFiles {
  by_name: Map<Text, KnownFile> = Map(),
  // A file *arrives* when it's renamed to a final name, or a listing finds it. These wait to be
  // taken, each with its place in line. They have a map of their own, so that thousands of ignored
  // files don't slow down each look at them.
  pub readonly arrivals: Map<Text, Int> = Map(),
  next_place: Int = 0,
  // A rename's two halves share an id, and no other rename in the folder comes between them.
  moving: (Int, Stage)? = none,
}
  claim every name, _ in @arrivals { not is_temporary(name) }

pub fn KnownFiles.new() -> KnownFiles {
  claim result.arrivals.is_empty()

  KnownFiles {}
}

// `is_open` is the system's word on whether the file is open for writing. Linux only tells root and
// the file's owner, so anyone else has to go by the changes that were seen.
pub fn KnownFiles.may_take(self, name: Str, is_open: Bool?) -> Bool {
  claim if not @arrivals.has(name) or is_open == true { not result }
  claim if @arrivals.has(name) and is_open == false { result }
  claim if @arrivals.has(name) and is_open is none { result == not @seems_open(name) }

  @arrivals.has(name) and not (is_open else @seems_open(name))
}

pub fn KnownFiles.seems_open(self, name: Str) -> Bool {
  @stage(name) is :written | :written_before_loss | :written_since_arrival
}

// Whether the file was seen to be closed before its last rename, and hasn't been written to since.
// A write would then be the start of another document, and not the end of this one.
pub fn KnownFiles.is_submitted(self, name: Str) -> Bool { @stage(name) is :submitted }

fn KnownFiles.stage(self, name: Str) -> Stage { @by_name.get(name)?.stage else :unknown }

pub fn KnownFiles.oldest_first(self) -> List<Text> {
  @arrivals.keys().sorted_by(name => @arrivals[name])
}

pub fn KnownFiles.note(edit self, change: unix.ChangeKind, name: Str, move_id: Int) {
  // A rename to a final name makes a file arrive, and nothing else does.
  claim if change is :moved_here and not is_temporary(name) { @arrivals.has(name) }
  claim every other, place in @arrivals {
    (old @arrivals).get(other) == place or (other == name and change is :moved_here)
  }

  // The rename stops counting just when the name is gone or reused, or the file is overwritten.
  spec is_undone = change is :created | :removed | :moved_away
    or (change is :written and (old self).is_submitted(name))
  claim if is_undone { not @arrivals.has(name) }
  claim every other, _ in old @arrivals { @arrivals.has(other) or (other == name and is_undone) }

  // A file that has arrived seems open from a write until it's closed or replaced.
  claim if change is :written and @arrivals.has(name) { @seems_open(name) }
  claim if change is :closed_after_write { not @seems_open(name) }
  claim if change is :moved_here { @seems_open(name) == (old @moving == (move_id, :written)) }

  // Nothing else changes that under a final name, whatever happens to the rest of the folder.
  claim every other: Text {
    is_temporary(other)
      or @seems_open(other) == (old self).seems_open(other)
      or (other == name and (is_undone or change is :written | :closed_after_write | :moved_here))
  }

  match change {
    // A file that's created under its final name may be incomplete, even after it's closed.
    :created => {
      @forget(name)
      @set_stage(name, :created)
    }
    :written => {
      if @is_submitted(name) { @end_arrival(name) }
      @set_stage(name, after_write(@stage(name), @arrivals.has(name)))
    }
    :closed_after_write => if not @is_submitted(name) { @set_stage(name, :closed) }
    :removed => @forget(name)
    :moved_away => {
      @moving = (move_id, @stage(name))
      @forget(name)
    }
    :moved_here => {
      earlier: Stage = if @moving is some((id, stage)) and id == move_id { stage } else { :unknown }
      @by_name[name] = KnownFile { stage: after_rename(earlier) }
      @add_arrival(name)
    }
    :events_lost => @note_loss()
    :metadata_changed | :unreadable | :watch_ended => {}
  }
}

// A file under a temporary name is forgotten, since it still has a rename to come.
pub fn KnownFiles.note_loss(edit self) {
  @moving = none
  for _, edit file in @by_name { file.stage = after_loss(file.stage) }
  @by_name.retain((name, file) => not is_temporary(name) and file != KnownFile {})
}

// Replaces the arrivals with the files that a listing found, after changes were missed.
pub fn KnownFiles.start_over(edit self, names: [Text]) {
  claim every name, _ in @arrivals { names.has(name) }
  claim every name in names { is_temporary(name) or @arrivals.has(name) }
  claim every name, _ in @arrivals { @seems_open(name) == (old self).seems_open(name) }

  earlier = replace(edit @arrivals, Map())
  for name in names { @add_arrival(name) }
  for name, _ in earlier {
    if not @arrivals.has(name) { @end_arrival(name) }
  }
}

fn KnownFiles.add_arrival(edit self, name: Str) {
  if is_temporary(name) { return }
  @arrivals[name] = @next_place
  @next_place += 1
}

// The file no longer waits to be taken, though it may still be there.
pub fn KnownFiles.end_arrival(edit self, name: Str) {
  @arrivals.swap_remove(name)
  if @stage(name) is :written_since_arrival { @set_stage(name, :unknown) }
}

pub fn KnownFiles.forget(edit self, name: Str) {
  @by_name.swap_remove(name)
  @arrivals.swap_remove(name)
}

fn KnownFiles.set_stage(edit self, name: Str, stage: Stage) {
  @by_name.get_or_insert(name, KnownFile {}).stage = stage
}

pub fn KnownFiles.identity_of(self, name: Str) -> Identity? { @by_name.get(name)?.identity }

pub fn KnownFiles.set_identity(edit self, name: Str, file: Identity) {
  @by_name.get_or_insert(name, KnownFile {}).identity = file
}

pub fn KnownFiles.names(self) -> List<Text> { @by_name.keys() }
