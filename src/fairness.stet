// States the promise that a heavy user can't starve the others, over any number of turns.
//
// The spooler doesn't run this code. It plays events on the real queues, so that a claim can be
// about a whole stretch of time.
import ./jobs { Event, Job }
import ./queues { Queues }

// The pages that two users were sent, counting every copy. `rival_last_job` is the part that was
// the rival's last job.
pub data Totals { user: Int = 0, rival: Int = 0, rival_last_job: Int = 0 }

// Plays the events for as long as `user` has a job waiting and these two weights stay the same.
// Anyone may come and go, any job may be cancelled, and other weights may change.
pub fn play(take queues: Queues, events: [Event], user: Str, rival: Str) -> Totals {
  require user != rival

  // Up to their last job, the rival gets no more pages for their weight than the user, counting
  // those that the user had already had in this round.
  claim (result.rival - result.rival_last_job) * (old queues).weight_of(user)
    <= (result.user + (old queues).pages_of(user)) * (old queues).weight_of(rival)

  spec user_weight = queues.weight_of(user)
  spec rival_weight = queues.weight_of(rival)
  spec had = queues.pages_of(user)

  var sent = Totals {}
  for event in events {
    invariant queues.weight_of(user) == user_weight and queues.weight_of(rival) == rival_weight

    // The promise holds so far, since the rival wasn't ahead when their last job started.
    invariant (sent.rival - sent.rival_last_job) * user_weight <= (sent.user + had) * rival_weight

    // The counts forget old rounds, but never any of the rival's real lead.
    invariant sent.rival * user_weight - (sent.user + had) * rival_weight
      <= lead(queues, user, rival)

    if not queues.waiting.any((_, job) => job.user == user) { break }
    if event is :weight_set(name, _) and (name == user or name == rival) { break }
    if event is not :started(_) {
      queues.apply(event) catch _ {}
      continue
    }

    job = start_next(edit queues, user, rival) else continue
    pages = job.pages * job.copies
    if job.user == user { sent.user += pages }
    if job.user == rival {
      sent.rival += pages
      sent.rival_last_job = pages
    }
  }

  sent
}

// How many rounds the rival is ahead of the user, times both their weights.
spec fn lead(queues: Queues, user: Str, rival: Str) -> Int {
  queues.pages_of(rival) * queues.weight_of(user) - queues.pages_of(user) * queues.weight_of(rival)
}

// The spooler only ever starts the next job, so the id in a start event is ignored.
fn start_next(edit queues: Queues, user: Str, rival: Str) -> Job? {
  proved require user != rival and queues.waiting.any((_, job) => job.user == user)
  claim every name: Text { queues.weight_of(name) == (old queues).weight_of(name) }
  claim if result is none { identical(queues, old queues) }

  // A rival who is ahead doesn't get the turn.
  claim if result is some(job) and job.user == rival { lead(old queues, user, rival) <= 0 }

  // A turn that goes to someone else can't be used to hide the rival's lead.
  claim if result is some(job) {
    gained = if job.user == rival { job.pages * job.copies * queues.weight_of(user) } else { 0 }
    lost = if job.user == user { job.pages * job.copies * queues.weight_of(rival) } else { 0 }
    lead(queues, user, rival) >= lead(old queues, user, rival) + gained - lost
  }

  job = try queues.next_job()
  spec before = queues
  queues.apply(:started(job.id)) catch _ { panic("the next job may start") }

  // The user has had the rounds that this turn ends, so those come off their count in full. The
  // rival may not have, and their count stops at 0, which only adds to their lead.
  spec (pages, weight) = (before.pages_of(job.user), before.weight_of(job.user))
  spec rounds = pages / weight
  spec (user_weight, rival_weight) = (before.weight_of(user), before.weight_of(rival))
  spec user_charge = if job.user == user { job.pages * job.copies } else { 0 }
  spec rival_charge = if job.user == rival { job.pages * job.copies } else { 0 }
  proof has_had_those_rounds(pages, weight, before.pages_of(user), user_weight)
  prove queues.weight_of(user) == user_weight and queues.weight_of(rival) == rival_weight
  prove queues.pages_of(user) == before.pages_of(user) - rounds * user_weight + user_charge
  prove queues.pages_of(rival) >= before.pages_of(rival) - rounds * rival_weight + rival_charge
  prove queues.pages_of(rival) * user_weight
    >= (before.pages_of(rival) - rounds * rival_weight + rival_charge) * user_weight
  job
}

// Someone who isn't behind has had all the whole rounds that the other has.
proof fn has_had_those_rounds(pages: Int, weight: Int, other_pages: Int, other_weight: Int) {
  require pages >= 0 and weight > 0 and other_weight > 0
  require pages * other_weight <= other_pages * weight
  claim pages / weight * other_weight <= other_pages
}
