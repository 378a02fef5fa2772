// Follows each new file through its renames until it's first closed, for a spooler that Linux won't
// tell which files are open.
//
// A creation or a write alone doesn't show that a file is open, since a link is reported as one,
// and a new modification time as the other. No close would follow, so the file would wait for good.
import unix
import ./arrivals

type Stage = created | written

pub type Drafts {
  by_name: Map<Text, Stage> = Map(),
  // A rename's two halves share an id, and no other rename in the folder comes between them.
  moving: (Int, Stage)? = none,
}

pub fn Drafts.new() -> Drafts { Drafts {} }

// Whether the file was seen to be created and written to, and not to be closed.
pub fn Drafts.is_open(self, name: Str) -> Bool { @by_name.get(name) == :written }

pub fn Drafts.note(edit self, change: unix.ChangeKind, name: Str, move_id: Int) {
  // A file that's open under its final name stays open, whatever happens to the rest of the folder.
  claim every other: Text {
    if (old self).is_open(other) and not arrivals.is_temporary(other) and other != name {
      @is_open(other)
    }
  }

  match change {
    :created => @by_name[name] = :created
    :written => if @by_name.has(name) { @by_name[name] = :written }
    :closed_after_write | :removed => @by_name.swap_remove(name)
    :moved_away => @moving = @by_name.swap_remove(name).map(stage => (move_id, stage))
    :moved_here => {
      @by_name.swap_remove(name)
      if @moving is some((id, stage)) and id == move_id { @by_name[name] = stage }
    }
    :events_lost => self = Drafts.new()  // The close may have been among them.
    :metadata_changed | :unreadable | :watch_ended => {}
  }
}
