import ./fair_share { Pages }

fn jobs_of(user: Str, first_id: Int, count: Int, pages: Pages) -> List<Event> {
  List.filled_by(count, n => :queued(Job { id: first_id + n, user, name: "doc", pages }))
}

// Starts a job and then offers an outcome for every id, of which only the right one is accepted.
fn turns(count: Int) -> List<Event> {
  var events = List<Event>()
  for _ in 0..count {
    events.push(:started(0))
    for id in 1..=40 { events.push(:finished(id, :printed)) }
  }

  events
}

// The claim would also hold of a `play` that stopped at once.
test "the play goes on until the user's last job, and the bound can be met exactly" {
  var queues = Queues.new()
  queues.apply(:weight_set("heavy", 3))
  for event in jobs_of("heavy", 1, 30, pages: 2) + jobs_of("light", 31, 3, pages: 2) {
    queues.apply(event)
  }

  expect play(queues, turns(5), "light", "heavy") == Totals { user: 2, rival: 8, rival_last_job: 2 }
  expect play(queues, turns(40), "light", "heavy")
    == Totals { user: 6, rival: 14, rival_last_job: 2 }
}
