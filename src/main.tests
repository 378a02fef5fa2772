// These tests run the real main on a simulated machine.
import file_details
import io
import server/scenarios {
  CommandResult, HostProcess, main_host, read_file, run_command, start_command, wait, write_file,
}

with scenarios

const accounts = "root:x:0:0\nwww:x:33:33\nann:x:1000:100\nbo:x:1001:100\n"
const ann = 1000

fn with_machine(scene: fn()) {
  scenarios.run(main, autostart: false, files: [("/etc/passwd", accounts)], scene)
}

fn start_spooler() -> HostProcess {
  spooler = start_command("-s spool run --front-end www")
  wait(1s)
  spooler
}

fn stop(spooler: HostProcess) {
  spooler.signal(:term)
  expect spooler.wait_for_exit(1h) == 0
}

fn admin(command: Str) -> CommandResult { run_command("-s spool {command}") }

// Does something as another program on the machine would.
fn as_user(act: fn() fails io.Error) {
  main_host().run_function(() => act() catch e { panic("{e}") })
}

fn incoming(name: Str) -> Path { "spool/incoming/{name}" }

fn submit(name: Str, contents: Str = "hello\n", owner: Int = 0) {
  as_user(() => {
    draft = incoming("draft.tmp")
    io.save(draft, contents)
    file_details.chown(draft, owner, none)
    io.rename(draft, incoming(name))
  })

  wait(1s)
}

fn is_accepted(name: Str) -> Bool {
  wait(2s)
  admin("queues").stdout.contains(name)
}

test "a file that's renamed into place is queued for its user" {
  with_machine(() => {
    _ = start_spooler()
    submit("essay", "one\u{c}two", owner: ann)
    submit("bo@thesis.120p.pdf", "%PDF", owner: 33)
    submit("bo@forged", owner: ann)
    expect admin("queues").stdout == """
      USER  WEIGHT  JOBS  PAGES
      ann        1     2      3
      bo         1     1    120

      JOB  USER  PAGES  STATE    NAME
        1  ann       2  waiting  essay
        3  ann       1  waiting  bo@forged
        2  bo      120  waiting  bo@thesis.120p.pdf

      """
    expect read_file("spool/incoming/essay") is none
  })
}

test "a temporary name is never accepted, even after a restart" {
  with_machine(() => {
    spooler = start_spooler()
    submit("essay.tmp")
    expect not is_accepted("essay")
    stop(spooler)
    _ = start_spooler()
    expect not is_accepted("essay")
  })
}

test "a file that's written under its final name waits to be renamed" {
  with_machine(() => {
    _ = start_spooler()
    as_user(() => io.open_to_write(incoming("essay")).add("the first half"))
    expect not is_accepted("essay")
    as_user(() => io.rename(incoming("essay"), incoming("essay2")))
    expect is_accepted("essay2")
  })
}

test "a file that's renamed too early waits to be closed" {
  with_machine(() => {
    _ = start_spooler()
    as_user(() => {
      file = io.open_to_write(incoming("essay.tmp"))
      file.add("the first half")
      io.rename(incoming("essay.tmp"), incoming("essay"))
      _ = tasks.sleep(1m)
      expect io.exists(incoming("essay"))
      file.add(" and the second")
    })

    expect is_accepted("essay")
  })
}

test "files that came while it was stopped are queued in the order that they came" {
  with_machine(() => {
    stop(start_spooler())
    for name in ["zebra", "apple"] { submit(name) }
    _ = start_spooler()
    expect read_file("spool/state/jobs/1/zebra") == "hello\n"
    expect read_file("spool/state/jobs/2/apple") == "hello\n"
  })
}

test "a second spooler refuses to start" {
  with_machine(() => {
    _ = start_spooler()
    second = start_spooler()
    expect second.exit_code() == 1
    expect second.stderr() == "spooler: another spooler is using this folder\n"
  })
}
