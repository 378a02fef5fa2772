// Tracks which files have been renamed into the spool folder, and are waiting to be taken.
import unix

pub const temporary_suffix = ".tmp"

// Editors and programs such as rsync give their unfinished files hidden names.
pub fn is_temporary(name: Str) -> Bool {
  claim result == (name.ends_with(".tmp") or name.starts_with("."))

  name.ends_with(temporary_suffix) or name.starts_with(".")
}

pub data Arrival {
  order: Int,
  is_being_written: Bool = false,  // It has been written to since it arrived, and not closed.
}

pub type Arrivals { pub readonly by_name: Map<Text, Arrival> = Map(), count: Int = 0 }
  claim every name, _ in @by_name { not is_temporary(name) }

pub fn Arrivals.new() -> Arrivals {
  claim result.by_name.is_empty()

  Arrivals {}
}

pub spec fn Arrivals.is_being_written(self, name: Str) -> Bool {
  @by_name.get(name) is some(arrival) and arrival.is_being_written
}

// Whether the file may be taken. `is_open` is the system's word on whether it's open for writing.
// Linux only tells root and the file's owner, so anyone else has to go by the writes that were
// seen.
pub fn Arrivals.is_ready(self, name: Str, is_open: Bool?) -> Bool {
  claim if not @by_name.has(name) or is_open == true { not result }
  claim if @by_name.has(name) and is_open == false { result }
  claim if @by_name.has(name) and is_open is none { result == not @is_being_written(name) }

  arrival = @by_name.get(name) else return false
  not (is_open else arrival.is_being_written)
}

pub fn Arrivals.note(edit self, change: unix.ChangeKind, name: Str) {
  // A rename to a final name makes a file arrive, and nothing else does.
  claim if change is :moved_here and not is_temporary(name) { @by_name.has(name) }
  claim every other, _ in @by_name {
    (old @by_name).has(other) or (other == name and change is :moved_here)
  }

  // Once the name is gone or is another file's, the rename no longer counts.
  claim if change is :created | :removed | :moved_away { not @by_name.has(name) }

  // Nothing else makes a file that has arrived be forgotten.
  claim every other, _ in old @by_name {
    @by_name.has(other) or (other == name and change is :created | :removed | :moved_away)
  }

  // A file is being written from a write until it's closed or replaced.
  claim if change is :written and @by_name.has(name) { @is_being_written(name) }
  claim if change is :closed_after_write | :moved_here { not @is_being_written(name) }
  claim every other, arrival in @by_name {
    (old @by_name).get(other) == arrival
      or (other == name and change is :written | :closed_after_write | :moved_here)
  }

  match change {
    :moved_here => if not is_temporary(name) {
      @by_name[name] = Arrival { order: @count }
      @count += 1
    }
    // A file that's created under its final name may be incomplete, even after it's closed.
    :created | :removed | :moved_away => @forget(name)
    :written | :closed_after_write => if edit @by_name.get(name) is some(arrival) {
      arrival.is_being_written = change is :written
    }
    :metadata_changed | :unreadable | :events_lost | :watch_ended => {}
  }
}

// Replaces the arrivals with the files that a listing found, after changes were missed. One that
// was being written still is, until it's seen to be closed.
pub fn Arrivals.start_over(edit self, names: [Text]) {
  claim every name, _ in @by_name { names.has(name) }
  claim every name in names { is_temporary(name) or @by_name.has(name) }
  claim every name, _ in @by_name { @is_being_written(name) == (old self).is_being_written(name) }

  earlier = replace(edit @by_name, Map())
  for name in names {
    if is_temporary(name) { continue }
    is_being_written = earlier.get(name)?.is_being_written else false
    @by_name[name] = Arrival { order: @count, is_being_written }
    @count += 1
  }
}

pub fn Arrivals.forget(edit self, name: Str) { @by_name.swap_remove(name) }

pub fn Arrivals.oldest_first(self) -> List<Text> {
  @by_name.keys().sorted_by(name => @by_name[name].order)
}
