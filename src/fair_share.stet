// Decides whose turn it is, by weighted round robin.
//
// A round gives each user as many pages as their weight, so `pages_sent / weight` is how many
// rounds a user has had. The turn goes to whoever has had the fewest.

// These limits are far beyond any printer. With copies, a count times a weight needs an i128.
const max_pages = 1_000_000_000
const max_weight = 1_000_000_000
const max_copies = 999

pub type Pages = Int where 1 <= it <= max_pages
pub type Copies = Int where 1 <= it <= max_copies
pub type TotalPages = Int where 1 <= it <= max_pages * max_copies  // of all of a job's copies
pub type Weight = Int where 1 <= it <= max_weight

pub data Share {
  user: Text,
  weight: Weight = 1,
  // The pages sent since the current round began. Older ones are forgotten, so that nobody can
  // save up turns by staying away.
  pages_sent: PagesSent = 0,
  queue: Deque<Int> = Deque(),  // the ids of the user's waiting jobs, oldest first
}

// A turn leaves its user with less than a round, plus one job.
pub type PagesSent = Int where 0 <= it < max_weight + max_pages * max_copies

// Returns the position of the user whose turn it is. In a tie, that's the first of them.
pub fn next_user(shares: [Share]) -> Size? {
  claim (result is none) == shares.all(share => share.queue.is_empty())
  claim if result is some(chosen) { chosen < shares.size and not shares[chosen].queue.is_empty() }

  // Nobody who is waiting has had fewer pages for their weight.
  claim if result is some(chosen) {
    every other in shares {
      other.queue.is_empty()
        or shares[chosen].pages_sent * other.weight <= other.pages_sent * shares[chosen].weight
    }
  }

  // Anyone before them who is waiting has had more.
  claim if result is some(chosen) {
    every other in shares[..chosen] {
      other.queue.is_empty()
        or shares[chosen].pages_sent * other.weight < other.pages_sent * shares[chosen].weight
    }
  }

  var best: Size? = none
  for position, share in shares {
    if share.queue.is_empty() { continue }
    if best is some(leader) and not share.is_behind(shares[leader]) { continue }
    best = position
  }

  best
}

fn Share.is_behind(self, other: Share) -> Bool {
  i128(@pages_sent) * other.weight < i128(other.pages_sent) * @weight
}

// Charges a job to the user whose turn it is. Everyone who is waiting has had at least as many
// whole rounds as that user, so those rounds are over, and are taken off every count.
pub fn take_turn(edit shares: [Share], chosen: Size, pages: TotalPages) {
  require chosen < shares.size
  claim never panics

  // A turn never puts its user more than a round and a job ahead, and always costs them the job.
  claim pages <= shares[chosen].pages_sent < shares[chosen].weight + pages

  // Nobody pays for another's job.
  claim every other in 0..shares.size {
    other == chosen or shares[other].pages_sent <= (old shares)[other].pages_sent
  }

  // Everyone's count drops by the same number of rounds, as far as it can.
  claim every other in 0..shares.size {
    before = (old shares)[other]
    ended = (old shares)[chosen].pages_sent / shares[chosen].weight
    shares[other].pages_sent
      == max(before.pages_sent - ended * before.weight, 0) + if other == chosen { pages } else { 0 }
  }

  // Only the counts change.
  claim every at in 0..shares.size {
    shares[at] == Share { ..(old shares)[at], pages_sent: shares[at].pages_sent }
  }

  rounds = shares[chosen].pages_sent / shares[chosen].weight
  for edit share in shares {
    share.pages_sent = Int(max(share.pages_sent - i128(rounds) * share.weight, 0))
  }

  shares[chosen].pages_sent += pages
}
