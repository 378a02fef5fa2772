import ./fair_share { Pages }

fn Queues.submit(edit self, user: Str, pages: Pages = 1, count: Int = 1) {
  for _ in 0..count {
    @apply(:queued(Job { id: @next_id, user, name: "doc", pages }))
  }
}

// Prints up to `count` jobs, and returns their users and ids.
fn Queues.print(edit self, count: Int = 100) -> Text {
  var order = List<Text>()
  while order.size < count and @next_job() is some(job) {
    @apply(:started(job.id))
    @apply(:finished(job.id, :printed))
    order.push("{job.user}{job.id}")
  }

  order.join(" ")
}

test "users take turns, and each one's jobs stay in order" {
  var queues = Queues.new()
  queues.submit("a", count: 4)
  queues.submit("b", count: 2)
  expect queues.print() == "a1 b5 a2 b6 a3 a4"
}

test "a new weight counts from the next turn" {
  var queues = Queues.new()
  queues.submit("a", count: 10)
  queues.submit("b", count: 10)
  expect queues.print(4) == "a1 b11 a2 b12"
  queues.apply(:weight_set("b", 3))
  expect queues.print(8) == "b13 b14 a3 b15 b16 b17 a4 b18"
}

test "a long job is paid for while others wait, and forgotten once the printer is idle" {
  var queues = Queues.new()
  queues.submit("a", pages: 100, count: 2)
  queues.submit("b", count: 3)
  expect queues.print() == "a1 b3 b4 b5 a2"
  queues.submit("b", count: 2)
  queues.submit("a", count: 2)
  expect queues.print() == "a8 b6 a9 b7"
}

test "a cancelled job is skipped and costs nothing" {
  var queues = Queues.new()
  queues.submit("a", pages: 50)
  queues.submit("a", count: 3)
  queues.submit("b", count: 2)
  for id in [3, 1] { queues.apply(:cancelled(id)) }
  expect queues.apply(:started(3)) fails Impossible {}
  expect queues.print() == "a2 b5 a4 b6"
}

test "while a job is printing, it can't be cancelled and no other can start" {
  var queues = Queues.new()
  queues.submit("a", count: 2)
  queues.apply(:started(1))
  expect queues.next_job() is none
  for event in [Event.cancelled(1), :started(1), :started(2), :finished(2, :printed)] {
    expect queues.apply(event) fails Impossible {}
  }
}

type User = ann | bo | cy
type Small = Int where 1 <= it <= 9
type Step = submit(User, Small) | cancel(Small) | weigh(User, Small) | print

test "in the end every job is either cancelled or printed once" (steps: List<Step>) {
  var queues = Queues.new(), owed = List<Text>(), printed = ""
  for step in steps {
    match step {
      :submit(user, pages) => {
        owed.push("{user.name}{queues.next_id}")
        queues.submit(user.name, pages)
      }
      :cancel(id) => if queues.waiting.get(id) is some(job) {
        owed.retain(label => label != "{job.user}{id}")
        queues.apply(:cancelled(id))
      }
      :weigh(user, weight) => queues.apply(:weight_set(user.name, weight))
      :print => printed.add("{queues.print(1)} ")
    }
  }

  printed.add(queues.print(steps.size))
  expect printed.words().map(word => copy word).sorted() == owed.sorted()
}
