// Users take turns by pages, in proportion to their weights.
import server/scenarios { CommandResult, wait }
import ../main { admin, print_time, sent, start_spooler, stop, submit, with_machine }

with scenarios

test "a batch doesn't hold up someone who comes later" {
  with_machine(() => {
    _ = start_spooler()
    for name in ["ann@1", "ann@2", "ann@3", "ann@4", "bo@1", "bo@2"] { submit(name) }
    wait(print_time * 7)
    expect sent() == "ann@1 bo@1 ann@2 bo@2 ann@3 ann@4"
  })
}

test "a job of any size starts at once on an idle printer" {
  with_machine(() => {
    _ = start_spooler()
    name = each("a.1p.pdf", "a.1000000000p.pdf")
    submit(name)
    expect sent() == name
  })
}

test "a new weight counts from the next turn, and outlasts a restart" {
  with_machine(() => {
    spooler = start_spooler()
    for user in ["ann", "bo"] {
      for number in 1..=5 { submit("{user}@{number}") }
    }

    expect admin("weight bo 2") == CommandResult {}
    wait(print_time * 3)
    stop(spooler)
    _ = start_spooler()
    wait(print_time * 6)
    expect sent() == "ann@1 bo@1 bo@2 ann@2 bo@3 bo@4 ann@3 bo@5 ann@4 ann@5"
  })
}

test "copies don't get anyone more than their share" {
  with_machine(() => {
    _ = start_spooler()
    for name in ["ann@1.3c", "ann@2.3c", "bo@1", "bo@2", "bo@3", "bo@4"] { submit(name) }
    wait(print_time * 6)
    expect sent() == "ann@1.3c bo@1 bo@2 bo@3 ann@2.3c bo@4"
  })
}
