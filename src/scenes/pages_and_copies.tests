// A file's name can give its pages and its copies, and its job keeps them.
import exec { Script }
import server/scenarios { CommandResult, power_loss, wait, write_file }
import ../main {
  Ending, admin, ann, end, jammed, print_time, queued_again, sent, sent_ids, sent_values,
  start_spooler, stop, submit, succeed, with_machine,
}

with scenarios

fn sent_copies() -> Text { sent_values("SPOOL_COPIES") }

test "a job of several copies is sent once, and is listed with the pages of one" {
  with_machine(() => {
    _ = start_spooler()
    submit("handout.30c.txt", "line\n".repeat(67), owner: ann)
    wait(print_time * 2)
    expect sent() == "handout.30c.txt" and sent_copies() == "30"
    expect sent_values("SPOOL_PAGES") == "2"
    expect admin("history").stdout == """
      JOB  USER  PAGES  ENDED                 NAME             OUTCOME
        1  ann       2  2027-03-01T09:01:01Z  handout.30c.txt  printed

      """
  })
}

// Submits each as ann, and waits for all of them to be printed.
fn print_files(names: [Str], contents: Str = "hello\n") {
  for name in names { submit(name, contents, owner: ann) }
  wait(print_time * names.size)
}

test "a name can give its pages and its copies in either order" {
  with_machine(() => {
    _ = start_spooler()
    print_files(["slides.12p.3c.pdf", "notes.3c.12p.pdf"], "%PDF")
    expect sent_copies() == "3 3" and sent_values("SPOOL_PAGES") == "12 12"
  })
}

test "a name without a number of copies asks for one" {
  with_machine(() => {
    _ = start_spooler()
    print_files(["a.txt", "30c.txt", "a.30C.txt", "main.c", "a.+3c.txt", "a.1c.txt"])
    expect sent_copies() == "1 1 1 1 1 1"
  })
}

test "the first number of copies is sent, without leading zeros" {
  with_machine(() => {
    _ = start_spooler()
    print_files(["a.007c.txt", "a.2c.5c.txt", "a.999c"])
    expect sent_copies() == "7 2 999"
  })
}

test "the user that a front end names isn't taken for a number of copies" {
  with_machine(() => {
    Exec.register("lp", Script {})
    _ = start_spooler()
    for name in ["j.5c@letter", "j.5c.x@letter", "j.0c.x@letter.2c", "bo@30c.txt"] {
      submit(name, owner: 33)
    }

    submit("j.5c.x@letter", owner: ann)
    expect sent_values("SPOOL_USER") == "j.5c j.5c.x j.0c.x bo ann"
    expect sent_copies() == "1 1 2 1 5"
  })
}

test "the user that a front end names isn't taken for a page count" {
  with_machine(() => {
    Exec.register("lp", Script {})
    _ = start_spooler()
    for name in ["j.5p.x@letter", "j.0p.x@note"] { submit(name) }
    for name in ["j.1p.x@thesis.120p.pdf", "j.5p.x@a.pdf"] { submit(name, "%PDF") }
    submit("j.5p.x@letter", owner: ann)
    expect sent_ids() == "1 2 3 5" and sent_values("SPOOL_PAGES") == "1 1 120 5"
    expect admin("history").stdout.contains("rejected: it isn't plain text, so its name needs")
  })
}

test "a wrong number of copies is rejected, unless there's another reason" {
  with_machine(() => {
    _ = start_spooler()
    print_files(["a.0c.txt", "a.1000c.txt", "a.99999999999999999999c.txt"])
    print_files(["b.0c.txt"], "")
    print_files(["c.3c.pdf", "c.0c.pdf", "d.0c.0p.pdf"], "%PDF")
    history = admin("history").stdout
    reasons = history.lines().filter_map(row => copy row.cut_text("rejected: ").1)
    bad_copies = "its number of copies isn't from 1 to 999"
    not_text = "it isn't plain text, so its name needs a page count, as in thesis.12p.pdf"
    bad_pages = "its page count isn't from 1 to 1,000,000,000"
    expect reasons
      == [bad_copies, bad_copies, bad_copies, "it's empty", not_text, not_text, bad_pages]
    expect sent() == ""
  })
}

test "a job keeps its copies across a restart, and so does its retry" {
  with_machine(() => {
    Exec.register_once("lp", jammed)
    first = start_spooler()
    succeed("pause")
    submit("a.4c.txt", owner: ann)
    expect admin("queues").stdout.ends_with("""
      USER  WEIGHT  JOBS  PAGES
      ann        1     1      1

      JOB  USER  PAGES  STATE    NAME
        1  ann       1  waiting  a.4c.txt

      """)

    end(first, each(Ending.all))
    _ = start_spooler()
    succeed("resume")
    wait(2s)
    expect admin("retry 1") == CommandResult { stdout: queued_again(1, 2) }
    wait(2s)
    expect sent_ids() == "1 2" and sent_copies() == "4 4"
  })
}

test "whatever fails, a job and its retry are only sent with the copies that were asked for" {
  set_time_limit(300s)
  with_machine(() => {
    stop(start_spooler())
    Exec.register("lp", jammed)
    submit("a.4c.txt", owner: ann)
    simulate(() => {
      spooler = start_spooler()
      _ = admin("retry 1")
      spooler.signal(:term)
      _ = spooler.wait_for_exit(1h)
    })

    power_loss()
    _ = start_spooler()
    for id in [1, 2] {
      _ = admin("retry {id}")
      wait(2s)
    }

    expect sent_ids().ends_with("3")
    expect sent_copies() == sent_ids().words().map(_ => "4").join(" ")
  })
}

test "a job keeps its copies if the next run has other front ends" {
  with_machine(() => {
    first = start_spooler()
    succeed("pause")
    submit("j.5c.x@letter.2c", owner: 33)
    stop(first)
    succeed("resume")
    _ = start_spooler("")
    expect sent_copies() == "2"
  })
}

// Written by the last version that had no copies.
const journal_without_copies = [
  `96bdec82 {"time":"2027-01-07T16:01:21.604468Z","event":{"queued":{"id":1,"user":"ann","name":"ann@a.30c.txt","pages":1}}}`,
  `765cdfd5 {"time":"2027-01-07T16:01:21.604754Z","event":{"started":1}}`,
  `8dc53f35 {"time":"2027-01-07T16:01:21.606752Z","event":{"failed_and_paused":[1,{"exited":1},"2027-01-07T16:01:21.606751Z"]}}`,
  `e74a7e31 {"time":"2027-01-07T16:01:22.607350Z","event":{"queued":{"id":2,"user":"ann","name":"ann@b.0c.txt","pages":1}}}`,
  `0f15874d {"time":"2027-01-07T16:01:23.636320Z","event":"resumed"}`,
]

test "a job that an earlier version took has one copy whatever its name, and so has its retry" {
  with_machine(() => {
    stop(start_spooler())
    write_file("spool/state/journal", journal_without_copies.join("\n") + "\n")
    write_file("spool/state/jobs/1/ann@a.30c.txt", "hello\n")
    write_file("spool/state/jobs/2/ann@b.0c.txt", "hello\n")
    _ = start_spooler()
    expect admin("retry 1") == CommandResult { stdout: queued_again(1, 3) }
    wait(print_time)
    expect sent_ids() == "2 3" and sent_copies() == "1 1"
  })
}

// As the last version that looked for a page count before the @ recorded them.
const journal_with_users_pages = [
  `ad07bb4f {"time":"2027-01-07T18:00:00Z","event":{"queued":{"id":1,"user":"j.5p.x","name":"j.5p.x@letter","pages":5,"copies":1}}}`,
  `5d040c07 {"time":"2027-01-07T18:00:00Z","event":{"started":1}}`,
  `7889fc18 {"time":"2027-01-07T18:00:00Z","event":{"finished":[1,{"exited":1}]}}`,
  `e729cbb1 {"time":"2027-01-07T18:00:00Z","event":{"queued":{"id":2,"user":"j.5p.x","name":"j.5p.x@letter","pages":5,"copies":1}}}`,
]

test "a job that got its pages from its user's name keeps them, and so does its retry" {
  with_machine(() => {
    stop(start_spooler())
    write_file("spool/state/journal", journal_with_users_pages.join("\n") + "\n")
    for id in [1, 2] { write_file("spool/state/jobs/{id}/j.5p.x@letter", "hello\n") }
    _ = start_spooler()
    expect admin("retry 1") == CommandResult { stdout: queued_again(1, 3) }
    wait(print_time)
    expect sent_ids() == "2 3" and sent_values("SPOOL_PAGES") == "5 5"
  })
}
