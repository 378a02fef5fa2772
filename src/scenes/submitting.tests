// A complete file that's renamed into place is taken, and what isn't a document is rejected.
import file_details
import io
import tasks
import server/scenarios { read_file, set_disk_fault, wait, write_file }
import ../main {
  admin, ann, as_user, check_only_job_is, incoming, is_accepted, keep_spooler_marking, print_time,
  sent, sent_ids, sent_values, start_spooler, stop, submit, with_machine,
}

with scenarios

test "a file that's renamed into place is queued for its user" {
  with_machine(() => {
    _ = start_spooler()
    submit("essay", "one\u{c}two", owner: ann)
    submit("bo@thesis.120p.pdf", "%PDF", owner: 33)
    submit("bo@forged", owner: ann)
    expect admin("queues").stdout == """
      USER  WEIGHT  JOBS  PAGES
      ann        1     1      1
      bo         1     1    120

      JOB  USER  PAGES  STATE     NAME
        1  ann       2  printing  essay
        3  ann       1  waiting   bo@forged
        2  bo      120  waiting   bo@thesis.120p.pdf

      """
    expect read_file("spool/incoming/essay") is none
  })
}

test "a temporary name is never accepted, even after a restart" {
  with_machine(() => {
    spooler = start_spooler()
    submit("essay.tmp")
    expect not is_accepted("essay")
    stop(spooler)
    _ = start_spooler()
    expect not is_accepted("essay")
  })
}

test "a name is only temporary if it ends in .tmp or begins with a dot" {
  with_machine(() => {
    _ = start_spooler()
    for name in ["letter.tmp~", "NOTE.TMP", ".note", "note.tmp"] { submit(name) }
    wait(print_time * 4)
    expect sent() == "letter.tmp~ NOTE.TMP" and sent_ids() == "1 2"
    for name in [".note", "note.tmp"] { expect read_file("spool/incoming/{name}") == "hello\n" }
  })
}

test "--front-end only takes a number for an account that has no name" {
  with_machine(() => {
    _ = start_spooler("--front-end 65534 --front-end 1234")
    submit("ann@a", owner: 65534)
    submit("ann@b", owner: 1234)
    wait(print_time * 2)
    expect sent_values("SPOOL_USER") == "nobody ann"
  })
}

test "files that came while it was stopped are queued in the order that they came" {
  with_machine(() => {
    stop(start_spooler())
    for name in ["zebra", "apple"] { submit(name) }
    _ = start_spooler()
    expect read_file("spool/state/jobs/1/zebra") == "hello\n"
    expect read_file("spool/state/jobs/2/apple") == "hello\n"
  })
}

type Occupant = written_in_place | open_in_place | renamed_too_early | link
type Placing = rename | remove_and_rename | swap_in | swap_out

// Unlike `io.swap`, this allows a file that's open for writing.
fn swap_names(from: Str, to: Str) {
  folder = io.Folder.open_to_edit("spool/incoming")
  expect FileControl.swap_in(folder.handle, from, folder.handle, to) is :done
}

test "a whole file that's renamed into place is taken, whatever had its name" {
  with_machine(() => {
    _ = start_spooler()
    occupant = each(Occupant.all)
    placing = each(Placing.all)
    is_spooler_busy = each(false, true)
    as_user(() => {
      report = incoming("report")
      draft = incoming("report.tmp")
      is_in_place = occupant is :written_in_place | :open_in_place
      var old_file: io.File? =
        io.open_to_write(incoming(if is_in_place { "report" } else { "old.tmp" }))
      match occupant {
        :written_in_place => old_file = none
        :open_in_place => {}
        :renamed_too_early => io.rename(incoming("old.tmp"), report)
        :link => file_details.make_symlink("old.tmp", report)
      }

      io.save(draft, "whole")
      _ = tasks.sleep(1s)
      if is_spooler_busy {
        set_disk_fault(:slow(100ms))
        keep_spooler_marking(1)
      }

      if placing is :remove_and_rename { io.remove(report, durable: false) }
      match placing {
        :rename | :remove_and_rename => io.rename(draft, report, durable: false)
        :swap_in => swap_names("report.tmp", "report")
        :swap_out => swap_names("report", "report.tmp")
      }

      if is_spooler_busy { file_details.chmod(report, 0o644) }
      _ = tasks.sleep(10s)
      expect (old_file is none) == (occupant is :written_in_place)
    })

    check_only_job_is("report", "whole")
  })
}

test "a file that's removed just as it's being taken doesn't stop the spooler" {
  with_machine(() => {
    _ = start_spooler()
    delay = each(0..20) * 1ms
    as_user(() => {
      io.save(incoming("draft.tmp"), "hello")
      io.rename(incoming("draft.tmp"), incoming("regretted"), durable: false)
      _ = tasks.sleep(delay)
      io.remove(incoming("regretted"), durable: false)
    })

    submit("essay")
    expect is_accepted("essay")
  })
}

test "a file that the spooler may not move is left, and doesn't stop it" {
  with_machine(() => {
    stop(start_spooler())
    submit("stuck")
    as_user(() => file_details.chmod("spool/incoming", 0o555))
    spooler = start_spooler()
    expect spooler.stderr().starts_with("couldn't take stuck")
    as_user(() => file_details.chmod("spool/incoming", 0o1733))
    submit("essay")
    expect sent() == "essay" and read_file("spool/incoming/stuck") == "hello\n"
  })
}

test "the spooler exits with 1 if incoming/ is moved, since it would never see another job" {
  with_machine(() => {
    spooler = start_spooler()
    as_user(() => io.rename("spool/incoming", "spool/elsewhere"))
    expect spooler.wait_for_exit(1m) == 1
  })
}

test "a link is rejected, and a folder is left alone" {
  with_machine(() => {
    stop(start_spooler())
    write_file("spool/secret", "secret")
    write_file("spool/incoming/album/photo", "photo")
    as_user(() => {
      file_details.make_symlink("../secret", incoming("soft"))
      file_details.make_hard_link("spool/secret", incoming("hard"))
    })

    _ = start_spooler()
    history = admin("history").stdout
    expect history.contains("soft  rejected: it isn't a regular file")
    expect history.contains("hard  rejected: it has another hard link")
    expect sent() == "" and read_file("spool/incoming/album/photo") == "photo"
  })
}

test "a file that the spooler can't read is rejected, and can be submitted again" {
  with_machine(() => {
    stop(start_spooler())
    submit("private")
    as_user(() => file_details.chmod(incoming("private"), 0))
    _ = start_spooler()
    expect admin("history").stdout.contains("private  rejected: the spooler may not read it")
    as_user(() => {
      file_details.chmod("spool/state/jobs/1/private", 0o644)
      io.rename("spool/state/jobs/1/private", incoming("private"))
    })

    wait(1s)
    expect sent() == "private"
  })
}
