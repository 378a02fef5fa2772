import ./fair_share { Copies, Pages }

fn Queues.submit(edit self, user: Str, pages: Pages = 1, count: Int = 1, copies: Copies = 1) {
  for _ in 0..count {
    @apply(:queued(Job { id: @next_id, user, name: "doc", pages, copies }))
  }
}

// Prints up to `count` jobs, and returns their users and ids.
fn Queues.print(edit self, count: Int = 100) -> Text {
  var order = List<Text>()
  while order.size < count and @next_job() is some(job) {
    @apply(:started(job.id))
    @apply(:finished(job.id, :printed))
    order.push("{job.user}{job.id}")
  }

  order.join(" ")
}

test "users take turns, and each one's jobs stay in order" {
  var queues = Queues.new()
  queues.submit("a", count: 4)
  queues.submit("b", count: 2)
  expect queues.print() == "a1 b5 a2 b6 a3 a4"
}

test "a new weight counts from the next turn" {
  var queues = Queues.new()
  queues.submit("a", count: 10)
  queues.submit("b", count: 10)
  expect queues.print(4) == "a1 b11 a2 b12"
  queues.apply(:weight_set("b", 3))
  expect queues.print(8) == "b13 b14 a3 b15 b16 b17 a4 b18"
}

test "a long job is paid for while others wait, and forgotten once the printer is idle" {
  var queues = Queues.new()
  queues.submit("a", pages: 100, count: 2)
  queues.submit("b", count: 3)
  expect queues.print() == "a1 b3 b4 b5 a2"
  queues.submit("b", count: 2)
  queues.submit("a", count: 2)
  expect queues.print() == "a8 b6 a9 b7"
}

test "every copy is paid for, even if the job fails, and again for its retry" {
  var queues = Queues.new()
  queues.submit("a", pages: 2, copies: 2)
  queues.submit("a")
  queues.submit("b", count: 10)
  failed = queues.end_next(:exited(1))
  queues.apply(:queued(failed.retry_as(13)))
  queues.submit("a")
  expect queues.print() == "b3 b4 b5 b6 a2 b7 a13 b8 b9 b10 b11 a14 b12"
}

test "the most copies of the longest job fit, beside the largest weight" {
  var queues = Queues.new()
  queues.submit("a", pages: 1_000_000_000, count: 3, copies: 999)
  queues.apply(:weight_set("b", 1_000_000_000))
  queues.submit("b", pages: 1_000_000_000, count: 2, copies: 999)
  expect queues.print() == "a1 b4 b5 a2 a3"
}

test "a cancelled job is skipped and costs nothing" {
  var queues = Queues.new()
  queues.submit("a", pages: 50)
  queues.submit("a", count: 3)
  queues.submit("b", count: 2)
  for id in [3, 1] { queues.apply(:cancelled(id)) }
  expect queues.apply(:started(3)) fails Impossible {}
  expect queues.print() == "a2 b5 a4 b6"
}

test "while a job is printing, it can't be cancelled and no other can start" {
  var queues = Queues.new()
  queues.submit("a", count: 2)
  queues.apply(:started(1))
  expect queues.next_job() is none
  for event in [Event.cancelled(1), :started(1), :started(2), :finished(2, :printed)] {
    expect queues.apply(event) fails Impossible {}
  }
}

test "a pause holds the jobs, and the turns then go on where they left off" {
  var queues = Queues.new()
  queues.submit("a", count: 2)
  queues.submit("b", count: 2)
  expect queues.print(1) == "a1"
  queues.apply(:paused(Clock.now()))
  expect queues.print() == ""
  expect queues.apply(:started(3)) fails Impossible {}
  queues.apply(:resumed)
  expect queues.print() == "b3 a2 b4"
}

// Starts the next job, and ends it with this outcome.
fn Queues.end_next(edit self, outcome: Outcome) -> Job {
  job = @next_job() else panic("nothing is waiting")
  @apply(:started(job.id))
  @apply(:finished(job.id, outcome))
  job
}

test "a job that didn't print can be retried once, as it was, at the back of its user's queue" {
  var queues = Queues.new()
  queues.submit("a", pages: 3, copies: 4)
  queues.submit("a")
  failed = queues.end_next(
    each(Outcome.exited(1), :killed(9), :timed_out, :unreadable(""), :start_failed(""), :unknown)
  )

  again = failed.retry_as(3)
  expect again == Job { id: 3, user: "a", name: "doc", pages: 3, copies: 4, retry_of: 1 }
  expect queues.apply(:queued(Job { ..again, copies: 1 })) fails Impossible {}
  for wrong in [Job { ..again, pages: 1 }, Job { ..again, user: "b" }, failed.retry_as(1)] {
    expect queues.apply(:queued(wrong)) fails Impossible {}
  }

  queues.apply(:queued(again))
  expect queues.apply(:queued(failed.retry_as(4))) fails Impossible {}
  expect queues.print() == "a2 a3"
}

test "a job that's waiting or was printed can't be retried" {
  var queues = Queues.new()
  queues.submit("a", count: 2)
  for job in [queues.end_next(:printed), queues.waiting[2]] {
    expect not queues.allows(:queued(job.retry_as(3)))
  }
}

type User = ann | bo | cy
type Small = Int where 1 <= it <= 9
type Step = submit(User, Small) | cancel(Small) | weigh(User, Small) | print

test "in the end every job is either cancelled or printed once" (steps: List<Step>) {
  var queues = Queues.new(), owed = List<Text>(), printed = ""
  for step in steps {
    match step {
      :submit(user, pages) => {
        owed.push("{user.name}{queues.next_id}")
        queues.submit(user.name, pages)
      }
      :cancel(id) => if queues.waiting.get(id) is some(job) {
        owed.retain(label => label != "{job.user}{id}")
        queues.apply(:cancelled(id))
      }
      :weigh(user, weight) => queues.apply(:weight_set(user.name, weight))
      :print => printed.add("{queues.print(1)} ")
    }
  }

  printed.add(queues.print(steps.size))
  expect printed.words().map(word => copy word).sorted() == owed.sorted()
}

// The rule in README.md, on a plain list of jobs and with a round ended one at a time.
type Model {
  jobs: List<Job> = [],
  users: List<ModelUser> = [],
  is_printing: Bool = false,
  is_paused: Bool = false,
}

type ModelUser { name: Text, weight: Int = 1, pages: Int = 0 }

fn Model.position(edit self, name: Str) -> Size {
  if not @users.any(user => user.name == name) { @users.push(ModelUser { name }) }
  @users.find_where(user => user.name == name) else panic("it was just added")
}

fn Model.submit(edit self, job: Job) {
  if @jobs.is_empty() and not @is_printing {
    for edit user in @users { user.pages = 0 }
  }

  _ = @position(job.user)
  @jobs.push(job)
}

fn Model.start(edit self) -> Job? {
  if @is_printing or @is_paused { return none }
  waiting = @users.filter(user => @jobs.any(job => job.user == user.name))
  chosen = try waiting.min_by(user => F64(user.pages) / F64(user.weight))
  at = @position(chosen.name)
  while @users[at].pages >= @users[at].weight {
    for edit user in @users { user.pages = max(user.pages - user.weight, 0) }
  }

  job = @jobs.remove(try @jobs.find_where(queued => queued.user == chosen.name))
  for _ in 0..job.copies { @users[at].pages += job.pages }
  @is_printing = true
  job
}

type Change =
  | batch(User, pages: Small, copies: Small, count: Small)
  | cancel(nth: Small)
  | leave(User)  // All of the user's jobs are cancelled.
  | weigh(User, Small)
  | turns(Small)
  | finish
  | jam  // The job fails, and the second in a row pauses the printer.
  | pause
  | resume
  | retry(nth: Small)

// Makes each change to real queues, and reports each event along with the queues before it.
fn run_changes(changes: [Change], report: fn(Queues, Event)) {
  var queues = Queues.new()
  for change in changes {
    repeats = match change {
      :batch(_, _, _, count) => count
      :leave(_) => queues.waiting.size
      :turns(count) => 2 * count - 1  // This may leave a job printing.
      :cancel(_) | :weigh(_, _) | :retry(_) | :finish | :jam | :pause | :resume => 1
    }

    for _ in 0..repeats {
      event = queues.event_for(change) else break
      report(queues, event)
      queues.apply(event)
    }
  }
}

fn Queues.event_for(self, change: Change) -> Event? {
  ids = @waiting.keys().sorted()
  match change {
    :batch(user, pages, copies, _) =>
      :queued(Job { id: @next_id, user: user.name, name: "doc", pages, copies })
    :cancel(nth) => :cancelled(try ids.get(nth - 1))
    :leave(user) => :cancelled(try ids.last_where(id => @waiting[id].user == user.name))
    :weigh(user, weight) => :weight_set(user.name, weight)
    :turns(_) if @printing is none => :started((try @next_job()).id)
    :turns(_) | :finish => :finished(try @printing?.id, :printed)
    :jam => @ending(try @printing?.id, :exited(1), 2, Clock.now())
    :retry(nth) => :queued((try @retryable.values().get(nth - 1)).retry_as(@next_id))
    :pause => if @pause is none { :paused(Clock.now()) } else { none }
    :resume => if @pause is none { none } else { :resumed }
  }
}

test "the order matches a plain model, as users come and go and weights change" (
  changes: List<Change>,
) {
  var model = Model {}
  run_changes(changes, (queues, event) => {
    expect (queues.next_job() is none)
      == (model.is_printing or model.is_paused or model.jobs.is_empty())
    match event {
      :queued(job) => model.submit(job)
      :started(id) => expect model.start()?.id == id
      :finished(_, _) => model.is_printing = false
      :failed_and_paused(_, _, _) => {
        model.is_printing = false
        model.is_paused = true
      }
      :cancelled(id) => model.jobs.retain(job => job.id != id)
      :weight_set(user, weight) => {
        at = model.position(user)
        model.users[at].weight = weight
      }
      :paused(_) => model.is_paused = true
      :resumed => model.is_paused = false
      :rejected(_) => {}
    }
  })
}

// This looks only at the jobs that are sent, and not at the counts that choose them.
test "nobody waits for more than a round and a job's worth of a rival's share" (
  changes: List<Change>,
) {
  // The pages that each rival has had since the user last had a turn, or had nothing waiting.
  var passed_by = Map<(Text, Text), Int>(), weights = Map<Text, Int>()

  // What a user's last turn can have left them owing: less than their weight then, and that job.
  var owed = Map<Text, Int>()
  run_changes(changes, (queues, event) => {
    waiting = Set.of(queues.waiting.values().map(job => copy job.user))
    passed_by.retain((pair, _) => waiting.has(pair.0))
    if event is :weight_set(user, weight) {
      weights[user] = weight
      passed_by.retain((pair, _) => pair.0 != user and pair.1 != user)
    }

    if event is :started(id) {
      job = queues.waiting[id]
      weight = weights.get(job.user) else 1
      for user in waiting {
        if user == job.user { continue }
        edit pages = passed_by.get_or_insert((user, job.user), 0)
        expect pages * (weights.get(user) else 1) <= (owed.get(user) else 0) * weight
        pages += job.pages * job.copies
      }

      passed_by.retain((pair, _) => pair.0 != job.user)
      owed[job.user] = weight - 1 + job.pages * job.copies
    }
  })
}

type Limit = Int where 1 <= it <= 4

// An administrator may pause or resume while the job is printing, and again after it.
data Turn { during: Order, outcome: Outcome, later: Order, limit: Limit? }
type Order = nothing | pause | resume

// Why the printer is paused, if it is, and the failures in a row, by the ticket's words.
type PauseModel { pause: Pause? = none, failures: List<Int> = [] }

fn PauseModel.obey(edit self, order: Order, edit queues: Queues, now: Moment) {
  if order is :pause and @pause is none {
    queues.apply(:paused(now))
    @pause = Pause { since: now, cause: :administrator }
  }

  if order is :resume and @pause is not none {
    queues.apply(:resumed)
    self = PauseModel {}
  }
}

test "the printer pauses when a plain model does, and for the same reason" (turns: List<Turn>) {
  var queues = Queues.new(), model = PauseModel {}
  queues.submit("a", count: turns.size)
  for number, turn in turns {
    now = Moment.epoch() + number * 1m
    if queues.next_job() is some(job) {
      expect model.pause is none
      queues.apply(:started(job.id))
      model.obey(turn.during, edit queues, now)
      queues.apply(queues.ending(job.id, turn.outcome, turn.limit, now + 1s))
      if turn.outcome is :printed { model.failures = [] }
      if turn.outcome is :exited(_) | :killed(_) | :timed_out {
        model.failures.push(job.id)
        if model.pause is none and turn.limit is some(limit) and model.failures.size >= limit {
          model.pause = Pause { since: now + 1s, cause: :failures(model.failures) }
        }
      }
    }

    expect queues.pause == model.pause and queues.failures == model.failures
    model.obey(turn.later, edit queues, now + 2s)
  }
}
