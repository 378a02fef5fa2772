// The file that holds every event, and from which the queues are rebuilt.
//
// The spooler and the administrator's commands all add to it. Each locks it, reads what the others
// have added, and only then decides, so a cancel and a start can't both win. A line is a checksum
// and a record in JSON.
import crc
import io
import json { Json }
import ./jobs { Event }
import ./queues { Queues }

pub data Record { time: Moment, event: Event }

Record is Json { is_saved = true }

pub type Journal {
  path: Path,
  pub readonly queues: Queues = Queues.new(),
  end: Size = 0,  // where the last record that's in `queues` ends
}

// Carrying on could send a job again, so this needs a person.
pub data Damaged { path: Text, offset: Size }

pub Damaged is Shown {
  fn text(self) -> LogLine { "{@path} is damaged at byte {@offset}" }
}

// A new journal would forget the pause, reuse the jobs' numbers, and take their files for new ones.
pub data Missing { path: Text }

pub Missing is Shown {
  fn text(self) -> LogLine { "{@path} is missing, and has to be put back" }
}

// Reads the whole journal. `visit` is given each record, and the queues as they were before it.
pub fn Journal.read<E>(path: Path, visit: fn(Queues, Record) fails E) -> Journal {
  // Without the lock, it could read a record that its writer then fails to sync, and cuts off.
  claim before Journal.catch_up(_, _, _) { io.File.lock returned _ }

  var journal = Journal { path }
  file = io.open(path)
  file.lock(shared: true)
  journal.catch_up(file, visit)
  journal
}

pub fn Journal.open(path: Path) -> Journal {
  Journal.read(path, (_, _) => {})
}

// Whether another writer may have added to it. This takes no lock, so it's cheap to ask often.
pub fn Journal.is_behind(self) -> Bool { io.stat(@path)?.size != @end }

// Saves the event that `decide` chooses, if any, and returns it once it's on the disk.
pub fn Journal.record<E>(edit self, decide: fn(Queues) -> Event? fails E) -> Event? {
  claim if succeeds and result is not none { io.Appender.add returned _ }
  claim if succeeds {
    after io.Appender.add(_, _) returned _ { io.Appender.sync returned _ }
  }

  // It's written after the others' records have been read, in the same turn at the lock.
  claim io.open_appender.calls.size <= 1
  claim before Journal.catch_up(_, _, _) { io.open_appender returned _ }
  claim before io.Appender.add(_, _) { Journal.catch_up returned _ }

  // What's written is the event that's returned.
  claim io.Appender.add.calls.size <= 1
  claim if succeeds and result is some(event) {
    last encode(record) returned line
      and record.event == event
      and io.Appender.add(_, line.bytes) returned _
  }

  claim every id: Int {
    if (old @queues).has_left(id) { @queues.has_left(id) }
  }

  claim if succeeds and result is some(:started(id) | :cancelled(id)) { @queues.has_left(id) }

  // Opening it would leave an empty journal in place of one that has been moved away.
  if not io.exists(@path) { fail Missing { path: @path.display() } }
  var appender = io.open_appender(@path)
  @catch_up(appender.file, (_, _) => {})
  appender.cut_to(@end)

  // A writer that was killed may not have synced its record, and nothing may build on it until
  // then.
  appender.sync()
  event = try decide(@queues)
  if not @queues.allows(event) { panic("the event contradicts the journal") }

  appender.add(encode(Record { time: Clock.now(), event }))
  appender.sync()
  @queues.apply(event) catch _ { panic("the event was allowed") }
  @end = appender.size
  event
}

// Each record is synced before the next is written, so a crash can only spoil the last line. That
// one was never acted on, and is left for the next `record` to cut off.
fn Journal.catch_up<E>(edit self, file: io.File, visit: fn(Queues, Record) fails E) {
  claim every id: Int {
    if (old @queues).has_left(id) { @queues.has_left(id) }
  }

  size = file.size()
  if size < @end { fail Damaged { path: file.name, offset: size } }

  var reader = file.reader(at: @end)
  while reader.read_until('\n') is some(line) {
    line_end = @end + line.size + 1
    if line_end > size { return }
    body = checked_body(line) else {
      if line_end == size { return }
      fail @damage()
    }

    record = json.decode_saved<Record>(body) catch _ { fail @damage() }
    if not @queues.allows(record.event) { fail @damage() }
    visit(@queues, record)
    @queues.apply(record.event) catch _ { panic("the event was allowed") }
    @end = line_end
  }
}

fn Journal.damage(self) -> Damaged { Damaged { path: @path.display(), offset: @end } }

fn checksum(body: [u8]) -> Text { crc.crc32(0, body).hex(8) }

fn encode(record: Record) -> Text {
  body = json.encode(record)
  "{checksum(body)} {body}\n"
}

fn checked_body(line: [u8]) -> [u8]? {
  (sum, some(body)) = line.cut(' ') else return none
  if sum == checksum(body).bytes { body } else { none }
}
