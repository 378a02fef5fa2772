fn waiting(weight: Weight) -> Share { Share { user: "busy", weight, queue: Deque.of([1]) } }
fn idle(weight: Weight) -> Share { Share { user: "idle", weight } }

// Plays some turns in which user n always has a job of `sizes[n]` pages, and returns who had each.
fn play(edit shares: [Share], sizes: [Pages], turns: Int) -> Text {
  var order = ""
  for _ in 0..turns {
    chosen = next_user(shares) else panic("someone is waiting")
    take_turn(edit shares, chosen, sizes[chosen])
    order.add("{chosen}")
  }

  order
}

test "a user with nothing queued is passed over" {
  expect next_user([]) is none
  expect next_user([idle(9)]) is none
  expect next_user([idle(9), Share { ..waiting(1), pages_sent: 500 }]) == 1
}

test "equal weights alternate" {
  var shares = [waiting(1), waiting(1)]
  expect play(edit shares, [1, 1], 6) == "010101"
}

test "three times the weight gets three times the turns" {
  var shares = [waiting(3), waiting(1)]
  expect play(edit shares, [1, 1], 8) == "01000100"
}

test "it's pages that are shared, and not jobs" {
  var shares = [waiting(1), waiting(1)]
  expect play(edit shares, [4, 1], 10) == "0111101111"
}

test "a newcomer doesn't shut out someone who has printed a lot" {
  var shares = [waiting(1), idle(1)]
  _ = play(edit shares, [1, 1], 1000)
  shares[1].queue.push_back(2)
  expect play(edit shares, [1, 1], 6) == "101010"
}

test "the largest weights and jobs fit" {
  var shares = [waiting(max_weight), waiting(1)]
  expect play(edit shares, [max_pages - 1, max_pages], 5) == "01000"
}

type Small = Int where 1 <= it <= 12

test "two users who keep waiting stay within a job each of their proportions" (
  weights: [Small; 3],
  jobs: List<Small>,
) {
  var shares = weights.map(weight => waiting(weight)), totals = [0; 3]
  for pages in jobs {
    chosen = next_user(shares) else panic("someone is waiting")
    take_turn(edit shares, chosen, pages)
    totals[chosen] += pages
    for a in 0..3 {
      for b in 0..3 {
        expect (totals[a] - 12) * weights[b] <= totals[b] * weights[a]
      }
    }
  }
}
