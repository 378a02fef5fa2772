// A file that's renamed while it's open for writing waits until it's closed.
import file_details
import io
import tasks
import server/scenarios { HostProcess, main_host, set_disk_fault, wait }
import ../main {
  admin, ann, as_user, incoming, is_accepted, keep_spooler_marking, print_time,
  rename_away_and_back, sent, start_spooler, stop, touch, with_machine, write_in_place,
}

with scenarios

test "a file that's renamed too early waits to be closed" {
  with_machine(() => {
    _ = start_spooler()
    as_user(() => {
      file = io.open_to_write(incoming("essay.tmp"))
      file.add("the first half")
      io.rename(incoming("essay.tmp"), incoming("essay"))
      _ = tasks.sleep(1m)
      expect io.exists(incoming("essay"))
      file.add(" and the second")
    })

    expect is_accepted("essay")
  })
}

const spooler_account = 7

// Linux won't tell such a spooler whether a file of another account's is open.
fn start_unprivileged_spooler() -> HostProcess {
  main_host().edit_disk(disk => { disk.user = spooler_account })
  start_spooler()
}

// All programs on the simulated machine share an account, so root has to give the file away.
fn create_for_ann(name: Str) -> io.File {
  file = io.open_to_write(incoming(name))
  main_host().edit_disk(disk => { disk.user = 0 })
  file_details.chown(incoming(name), ann, none)
  main_host().edit_disk(disk => { disk.user = spooler_account })
  expect io.is_open_for_writing(incoming(name)) is none
  file
}

test "a file that's renamed too early waits to be closed, even if Linux won't say that it's open" {
  with_machine(() => {
    _ = start_unprivileged_spooler()
    as_user(() => {
      file = create_for_ann("essay.tmp")
      file.add("the first half")
      io.rename(incoming("essay.tmp"), incoming("essay"))
      _ = tasks.sleep(1m)
      expect sent() == ""
      file.add(" and the second")
    })

    expect is_accepted("essay")
  })
}

type DraftName = u8 where it < 4
type Handling = write | rename(DraftName) | another_job | pause

// Half of these names are final.
fn draft_name(number: DraftName) -> Text {
  "essay{number}" + if number < 2 { ".tmp" } else { "" }
}

fn check_waits_for_close(is_root: Bool, first_name: DraftName, steps: [Handling]) {
  with_machine(() => {
    _ = start_unprivileged_spooler()
    as_user(() => {
      var name = draft_name(first_name)
      file = create_for_ann(name)
      if is_root {
        main_host().edit_disk(disk => { disk.user = 0 })
      }

      file.add("the first half")
      for step in steps {
        match step {
          :write => file.add(" and more")
          :rename(number) => {
            io.rename(incoming(name), incoming(draft_name(number)))
            name = draft_name(number)
          }
          :another_job => {
            io.save(incoming("other.tmp"), "hello")
            io.rename(incoming("other.tmp"), incoming("other"))
          }
          :pause => { _ = tasks.sleep(2s) }
        }
      }

      expect io.exists(incoming(name))
      io.rename(incoming(name), incoming("thesis"))
      _ = tasks.sleep(1m)
      expect io.exists(incoming("thesis"))
    })

    wait(print_time * (steps.size + 1))
    expect sent().count("thesis") == 1 and not sent().contains("essay")
  })
}

test "a new file is taken once it's renamed and closed, whatever comes between" (
  is_root: Bool,
  first_name: DraftName,
  steps: [Handling; 5],
) {
  set_time_limit(120s)
  check_waits_for_close(is_root, first_name, steps)
}

test "an open file isn't taken for closed because its name was missing for a moment" {
  check_waits_for_close(false, 3, [:rename(3), :rename(2), :rename(0), :rename(2), :write])
}

test "a file that's renamed too early is still accepted if it's closed after a restart" {
  with_machine(() => {
    first = start_spooler()
    _ = tasks.all(
      () => write_in_place("essay.tmp", open_for: 20s),
      () => {
        wait(5s)
        as_user(() => io.rename(incoming("essay.tmp"), incoming("essay")))
        touch("essay", :make_private)
        wait(1s)
        stop(first)
        _ = start_spooler()
        expect not is_accepted("essay")
      },
    )

    expect is_accepted("essay")
  })
}

test "a file that was written in place and then renamed while open is accepted after a restart" {
  with_machine(() => {
    first = start_spooler()
    _ = tasks.all(
      () => write_in_place("essay", open_for: 20s),
      () => {
        wait(5s)
        rename_away_and_back("essay")
        wait(1s)
        stop(first)
      },
    )

    _ = start_spooler()
    expect sent() == "essay"
  })
}

test "a file that's open isn't taken if it's renamed away and back just as it's looked at" {
  with_machine(() => {
    _ = start_unprivileged_spooler()
    set_disk_fault(:slow(100ms))
    delay = 25ms + each(0..10) * 50ms
    as_user(() => {
      file = create_for_ann("draft.tmp")
      file.add("the first half")
      io.rename(incoming("draft.tmp"), incoming("essay"), durable: false)
      keep_spooler_marking(2)
      io.rename(incoming("essay"), incoming("draft.tmp"), durable: false)
      _ = tasks.sleep(delay)
      io.rename(incoming("draft.tmp"), incoming("essay"), durable: false)
      _ = tasks.sleep(10s)
      expect io.exists(incoming("essay"))
    })

    expect is_accepted("essay")
  })
}

test "a file that's opened for writing just as it's being taken isn't printed" {
  with_machine(() => {
    spooler = start_spooler()
    delay = each(0..30) * 1ms
    var is_reopened = false
    as_user(() => {
      io.save(incoming("draft.tmp"), "the first half")
      io.rename(incoming("draft.tmp"), incoming("essay"), durable: false)
      _ = tasks.sleep(delay)
      file = io.open_to_write(incoming("essay"), durable: false)
      is_reopened = file.size() > 0
      _ = tasks.sleep(10s)
      expect sent() == if is_reopened { "" } else { "essay" }
      file.add(" and the second")
    })

    // It was written in place, and the log or the history says why it wasn't printed.
    wait(2s)
    expect sent() == if is_reopened { "" } else { "essay" }
    if is_reopened {
      expect spooler.stderr().contains("ignoring essay until it's renamed")
        != admin("history").stdout.contains("it was still open for writing")
    }
  })
}
