// The state of the spooler, which only changes by applying an event.
//
// A job is waiting, then perhaps printing, and then over, and it never goes back. That's why none
// is sent twice, or after it was cancelled.
import ./fair_share { Share }
import ./jobs { Event, Job, Outcome }

pub type Queues {
  pub readonly next_id: Int = 1,
  pub readonly waiting: Map<Int, Job> = Map(),
  pub readonly printing: Job? = none,
  pub readonly shares: List<Share> = [],  // in the order that the users first appeared
  pub readonly pause: Pause? = none,
  pub readonly failures: List<Int> = [],          // the ids of the printer's failures in a row
  pub readonly retryable: Map<Int, Job> = Map(),  // failed or interrupted, and not yet retried
  pub readonly retried_as: Map<Int, Int> = Map(),
}
  claim every id, job in @waiting { job.id == id and id < @next_id }
  claim if @printing is some(job) { job.id < @next_id and not @waiting.has(job.id) }

  // Each user has one queue, which holds just that user's waiting jobs, oldest first.
  claim has_one_share_each(@shares)
  claim every share in @shares {
    every id in share.queue { @waiting.get(id)?.user == share.user }
  }
  claim every id, job in @waiting {
    any share in @shares { share.user == job.user and share.queue.has(id) }
  }

  claim every share in @shares { is_oldest_first(share.queue.items()) }

  // A job that can be retried is over, and one that has been retried can't be again.
  claim every id, job in @retryable {
    job.id == id and id < @next_id and not @waiting.has(id) and @printing?.id != id
  }

  claim every id, _ in @retried_as {
    not @retryable.has(id) and id < @next_id and not @waiting.has(id) and @printing?.id != id
  }

pub data Pause { since: Moment, cause: Cause }
pub type Cause = administrator | failures(ids: List<Int>)

// How many failures in a row pause the printer.
pub type FailureLimit = Int where it >= 1, "has to be 1 or more"

spec fn has_one_share_each(shares: [Share]) -> Bool {
  every a in 0..shares.size {
    every b in 0..a { shares[a].user != shares[b].user }
  }
}

spec fn is_oldest_first(ids: [Int]) -> Bool {
  every later in 0..ids.size {
    every earlier in 0..later { ids[earlier] < ids[later] }
  }
}

// The event can't happen in this state.
pub data Impossible {}

pub fn Queues.new() -> Queues { Queues {} }

// Whether the job has been started, cancelled or rejected.
pub spec fn Queues.has_left(self, id: Int) -> Bool { id < @next_id and not @waiting.has(id) }

// A user who hasn't been seen yet has a weight of 1, and has been sent nothing.
pub spec fn Queues.weight_of(self, user: Str) -> Int {
  @shares.first_where(share => share.user == user)?.weight else 1
}

pub spec fn Queues.pages_of(self, user: Str) -> Int {
  @shares.first_where(share => share.user == user)?.pages_sent else 0
}

pub fn Queues.is_printing(self, id: Int) -> Bool { @printing?.id == id }

// Returns the job to send now: the oldest of the user whose turn it is.
pub fn Queues.next_job(self) -> Job? {
  claim never panics
  claim if result is some(job) { @allows(:started(job.id)) and @waiting.get(job.id) == job }

  // Unless it's paused, the printer is never left idle while a job waits.
  claim (result is none) == (@printing is not none or @pause is not none or @waiting.is_empty())

  claim if result is some(job) {
    fair_share.next_user(@shares) is some(chosen) and @shares[chosen].user == job.user
  }

  // Nobody with a job waiting has had fewer pages for their weight.
  claim if result is some(job) {
    every _, other in @waiting {
      @pages_of(job.user) * @weight_of(other.user) <= @pages_of(other.user) * @weight_of(job.user)
    }
  }

  claim if result is some(job) {
    every id, other in @waiting { other.user != job.user or job.id <= id }
  }

  if @printing is not none or @pause is not none { return none }
  chosen = try fair_share.next_user(@shares)
  copy @waiting[@shares[chosen].queue[0]]
}

// Returns the event that records this outcome for the job that's printing.
pub fn Queues.ending(self, id: Int, outcome: Outcome, limit: FailureLimit?, now: Moment) -> Event {
  claim if @is_printing(id) { @allows(result) }
  claim result == :finished(id, outcome) or result == :failed_and_paused(id, outcome, now)

  // It pauses just when this is at least the Nth failure in a row, and there's no pause yet.
  claim (result is :failed_and_paused(_, _, _))
    == (outcome is :exited(_) | :killed(_) | :timed_out
      and @pause is none
      and limit is some(most)
      and @failures.size >= most - 1)

  is_at_limit = limit is some(count) and @failures.size + 1 >= count
  if is_at_limit and outcome.is_printer_failure() and @pause is none {
    :failed_and_paused(id, outcome, now)
  } else {
    :finished(id, outcome)
  }
}

pub fn Queues.allows(self, event: Event) -> Bool {
  match event {
    :queued(job) => job.id == @next_id and (job.retry_of is none or @is_valid_retry(job))
    :rejected(rejection) => rejection.id == @next_id
    :started(id) => @printing is none and @pause is none and @waiting.has(id)
    :finished(id, _) => @is_printing(id)
    :cancelled(id) => @waiting.has(id)
    :weight_set(_, _) => true
    :paused(_) => @pause is none
    :resumed => @pause is not none
    :failed_and_paused(id, outcome, _) =>
      @is_printing(id) and outcome.is_printer_failure() and @pause is none
  }
}

fn Queues.is_valid_retry(self, job: Job) -> Bool {
  job.retry_of is some(id) and @retryable.get(id) is some(failed) and job == failed.retry_as(job.id)
}

pub fn Queues.apply(edit self, event: Event) {
  claim succeeds == (old self).allows(event)
  claim if fails { identical(self, old self) }

  // Starting or cancelling a job takes it out of the queue for good, and then it can't be started.
  claim if succeeds and event is :started(id) | :cancelled(id) { @has_left(id) }
  claim every id: Int {
    if (old self).has_left(id) { @has_left(id) and not @allows(:started(id)) }
  }

  // A job is printing from its start until its outcome, and no other starts in between.
  claim if succeeds and event is :started(id) {
    @printing is some(job) and job.id == id and (old @waiting).get(id) == job
  }

  claim if old @printing is some(job) {
    (@printing == job or event is :finished(id, _) | :failed_and_paused(id, _, _) and id == job.id)
      and (fails or event is not :started(_))
  }

  // A job waits from when it's queued until it's started or cancelled.
  claim if succeeds and event is :queued(job) { @waiting.get(job.id) == job }
  claim every id, job in old @waiting {
    @waiting.get(id) == job or event == :started(id) or event == :cancelled(id)
  }

  // No other job appears.
  claim every id, job in @waiting { (old @waiting).get(id) == job or event == :queued(job) }

  // A weight only changes when it's set.
  claim every user: Text {
    @weight_of(user)
      == if event is :weight_set(name, weight) and name == user {
        weight
      } else {
        (old self).weight_of(user)
      }
  }

  // A start ends the rounds that its user has had, for everyone, and charges them for every copy.
  claim if succeeds and event is :started(_) and @printing is some(job) {
    rounds = (old self).pages_of(job.user) / @weight_of(job.user)
    every user: Text {
      @pages_of(user)
        == max((old self).pages_of(user) - rounds * @weight_of(user), 0)
          + if user == job.user { job.pages * job.copies } else { 0 }
    }
  }

  // Nothing else changes a count, except that everyone starts level once the printer has been idle.
  claim if event is not :started(_) {
    was_idle = (old @waiting).is_empty() and old @printing is none
    every user: Text {
      @pages_of(user)
        == if succeeds and event is :queued(_) and was_idle { 0 } else { (old self).pages_of(user) }
    }
  }

  // While the printer is paused no job starts, and the pause stays as it is until a resume.
  claim if old @pause is some(pause) {
    @pause == (if event is :resumed { none } else { pause }) and (fails or event is not :started(_))
  }

  claim if succeeds and old @pause is none {
    match event {
      :paused(since) => @pause == Pause { since, cause: :administrator }
      :failed_and_paused(_, _, since) => @pause == Pause { since, cause: :failures(@failures) }
      else => @pause is none
    }
  }

  // The printer's failures are counted until a job prints or a pause ends.
  claim if succeeds {
    match event {
      :finished(_, :printed) | :resumed => @failures.is_empty()
      :finished(id, :exited(_) | :killed(_) | :timed_out) | :failed_and_paused(id, _, _) =>
        @failures == old @failures + [id]
      else => @failures == old @failures
    }
  }

  // A job can be retried from when it ends without printing until it has been, and never again.
  claim if succeeds and event is :finished(id, outcome) | :failed_and_paused(id, outcome, _) {
    @retryable.get(id) == if outcome is :printed { none } else { old @printing }
  }

  claim every id, job in @retryable {
    (old @retryable).get(id) == job or (old @printing == job and @printing is none)
  }

  claim every id, job in old @retryable { @retryable.get(id) == job or @retried_as.has(id) }
  claim every id, new_id in old @retried_as { @retried_as.get(id) == new_id }

  claim every id, _ in @retried_as {
    (old @retried_as).has(id) or (event is :queued(job) and job.retry_of == id)
  }

  claim every id, job in old @retryable {
    if event == :queued(Job { ..job, id: old @next_id, retry_of: id }) { succeeds }
  }

  // The new job has the next number, and the same user, name, pages and copies.
  claim if succeeds and event is :queued(job) and job.retry_of is some(id) {
    not (old @retried_as).has(id)
      and @retried_as.get(id) == job.id
      and job.id == old @next_id
      and (old @retryable).get(id) is some(failed)
      and (job.user, job.name, job.pages) == (failed.user, failed.name, failed.pages)
      and job.copies == failed.copies
  }

  if not @allows(event) { fail Impossible {} }
  match event {
    :queued(job) => {
      // When the printer falls idle nobody is owed a turn, so everyone starts level.
      if @waiting.is_empty() and @printing is none {
        for edit share in @shares { share.pages_sent = 0 }
      }

      position = find_or_add(edit @shares, job.user)
      @shares[position].queue.push_back(job.id)
      @waiting[job.id] = job
      @next_id += 1
      if job.retry_of is some(id) {
        _ = @retryable.swap_remove(id)
        @retried_as[id] = job.id
      }
    }
    :rejected(_) => @next_id += 1
    :started(id) => {
      job = @waiting.swap_remove(id) else panic("only a waiting job may start")
      position = dequeue(edit @shares, job)
      fair_share.take_turn(edit @shares, position, job.total_pages())
      @printing = job
    }
    :finished(_, outcome) => @finish(outcome)
    :failed_and_paused(_, outcome, since) => {
      @finish(outcome)
      @pause = Pause { since, cause: :failures(@failures) }
    }
    :cancelled(id) => {
      job = @waiting.swap_remove(id) else panic("only a waiting job may be cancelled")
      _ = dequeue(edit @shares, job)
    }
    :weight_set(user, weight) => {
      position = find_or_add(edit @shares, user)
      @shares[position].weight = weight
    }
    :paused(since) => @pause = Pause { since, cause: :administrator }
    :resumed => {
      @pause = none
      @failures.clear()
    }
  }
}

fn Queues.finish(edit self, outcome: Outcome) {
  job = @printing.take() else panic("only a job that's printing may finish")
  if outcome.is_printer_failure() { @failures.push(job.id) }
  if outcome is :printed { @failures.clear() } else { @retryable[job.id] = job }
}

fn find_or_add(edit shares: List<Share>, user: Str) -> Size {
  if shares.find_where(share => share.user == user) is some(position) { return position }
  shares.push(Share { user })
  shares.size - 1
}

// Takes the job out of its user's queue, and returns that user's position.
fn dequeue(edit shares: [Share], job: Job) -> Size {
  proved require shares.any(share => share.user == job.user)
  proved require every share in shares { is_oldest_first(share.queue.items()) }
  claim never panics
  claim result < shares.size and shares[result].user == job.user
  claim shares[result] == Share { ..(old shares)[result], queue: shares[result].queue }
  claim every other in 0..shares.size { other == result or shares[other] == (old shares)[other] }
  claim is_oldest_first(shares[result].queue.items())
  claim every id: Int {
    shares[result].queue.has(id) == ((old shares)[result].queue.has(id) and id != job.id)
  }

  position = shares.find_where(share => share.user == job.user) else panic("a job has a user")
  edit queue = shares[position].queue

  // It's nearly always the first, and then a long queue needn't be searched.
  if queue.first() == job.id { queue.pop_front() } else { queue.retain(id => id != job.id) }
  position
}
