// Runs the printer command.
import error
import exec
import system
import tasks
import ./jobs { Job, Outcome }
import ./spool { Spool }

// How long a command that has timed out gets to clean up, between SIGTERM and SIGKILL.
const grace = 5s

pub type Printer { command: Command, time_limit: Duration }

// Checks for the program now, so that a typing mistake doesn't cost anyone a job.
pub fn Printer.find(
  program: Setting,
  arguments: [Text],
  time_limit: Duration = forever,
) -> Printer {
  command = exec.any_program(program, arguments)
  exec.check_exists(command) catch e { fail error.other("can't run {program}: {e}") }
  Printer { command, time_limit }
}

// Gives the job's file to the command as its standard input, and waits for it to end.
pub fn Printer.send(self, folder: Spool, job: Job) -> Outcome {
  claim exec.start.calls.size <= 1
  claim before exec.start(_, _) { Spool.open_document(_, job.id, job.name) returned _ }
  claim (result is :printed) == (Printer.wait_for returned :printed)

  // The command is told the job's number of copies, and no other.
  claim before exec.start(_, given) {
    given.env.any(entry => entry.name == "SPOOL_COPIES")
      and given.env.all(entry => entry.name != "SPOOL_COPIES" or entry.value == "{job.copies}")
  }

  document = folder.open_document(job.id, job.name) catch e { return :unreadable("{e.reason}") }
  input = match Exec.from_file(document.handle, 0) {
    :ok(stream) => stream
    :failed(reason) => return :start_failed("{reason}")
  }

  options = exec.Start {
    input: :conn(input.id()),
    output: :inherit,
    error: :inherit,
    // The job lasts until all that the command started has ended, so two jobs never overlap.
    group: :tree(forever),
    env: [
      exec.Variable { name: "SPOOL_JOB", value: "{job.id}" },
      exec.Variable { name: "SPOOL_USER", value: job.user },
      exec.Variable { name: "SPOOL_NAME", value: job.name },
      exec.Variable { name: "SPOOL_PAGES", value: "{job.pages}" },
      exec.Variable { name: "SPOOL_COPIES", value: "{job.copies}" },
    ],
  }

  match exec.start(@command, options) {
    :started(child) => @wait_for(child)
    :not_runnable => :start_failed("it isn't a program")
    :failed(reason) => :start_failed("{reason}")
  }
}

fn Printer.wait_for(self, child: exec.Child) -> Outcome {
  claim if result is :printed { exec.wait_for_end returned :exited(0) }

  match tasks.limit_waits(@time_limit, () => exec.wait_for_end(child)) {
    :exited(0) => :printed
    :exited(code) => :exited(code)
    :killed(signal) => :killed(signal)
    :gone => :unknown
    :timed_out => {
      _ = exec.stop(child, :term, grace)
      :timed_out
    }
  }
}
