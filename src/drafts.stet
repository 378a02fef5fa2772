// Follows each file's writes and closes through its renames. That tells a file that's overwritten
// from one that's being finished, and which are open if Linux won't tell the spooler.
//
// A creation or a write alone doesn't show that a file is open, since a link is reported as one,
// and a new modification time as the other. No close would follow, so the file would wait for good.
import unix
import ./arrivals

type Stage =
  | created
  | written
  | closed
  | submitted  // It was closed, and then renamed.
  | unsure     // It was open under its final name, and its close may have been missed since.

pub type Drafts {
  by_name: Map<Text, Stage> = Map(),
  // A rename's two halves share an id, and no other rename in the folder comes between them.
  moving: (Int, Stage)? = none,
}

pub fn Drafts.new() -> Drafts { Drafts {} }

// Whether the file was seen to be created and written to, and not to be closed.
pub fn Drafts.is_open(self, name: Str) -> Bool { @by_name.get(name) is some(:written | :unsure) }

// Whether the file was seen to be closed before its last rename, and hasn't been written to since.
pub fn Drafts.is_submitted(self, name: Str) -> Bool { @by_name.get(name) == :submitted }

pub fn Drafts.forget(edit self, name: Str) { @by_name.swap_remove(name) }

pub fn Drafts.note(edit self, change: unix.ChangeKind, name: Str, move_id: Int) {
  // A file that's open under its final name stays open, whatever happens to the rest of the folder.
  claim every other: Text {
    if (old self).is_open(other) and not arrivals.is_temporary(other) and other != name {
      @is_open(other)
    }
  }

  match change {
    :created => @by_name[name] = :created
    :written => match @by_name.get(name) {
      some(:created | :written | :unsure) => @by_name[name] = :written
      some(:closed | :submitted) | none => @forget(name)
    }
    :closed_after_write => if not @is_submitted(name) { @by_name[name] = :closed }
    :removed => @forget(name)
    :moved_away => @moving = @by_name.swap_remove(name).map(stage => (move_id, stage))
    :moved_here => {
      @by_name.swap_remove(name)

      // A rename is how its user says that such a file is complete after all.
      if @moving is some((id, stage)) and id == move_id and stage is not :unsure {
        @by_name[name] = if stage is :closed { :submitted } else { stage }
      }
    }
    :events_lost => @note_loss()
    :metadata_changed | :unreadable | :watch_ended => {}
  }
}

// A file under a temporary name is forgotten, since it still has a rename to come.
pub fn Drafts.note_loss(edit self) {
  @moving = none
  @by_name.retain(
    (name, stage) => not arrivals.is_temporary(name) and stage is not :created | :closed
  )

  for _, edit stage in @by_name {
    if stage is :written { stage = :unsure }
  }
}
