// The spooler's command line.
import cli
import error
import io
import sockets
import tasks
import unix
import ./dispatch
import ./intake
import ./journal { Journal }
import ./owners { FrontEnds }
import ./printer { Printer }
import ./reports
import ./spool { Spool }

// Shares a printer fairly among the users who drop files into a spool folder.
data Options {
  spool: cli.File,  // the spool folder
  action: Action,
}

type Action =
  | run(RunOptions)  // print the jobs that are put in DIR/incoming
  | queues           // list the users and their jobs
  | history          // list each job's outcome

data RunOptions {
  printer: cli.Setting,    // the program that prints a job from its standard input
  arguments: List<Text>,   // that program's arguments, after --
  front_ends: List<Text>,  // an account that may submit for others, as USER@NAME
}

Options is cli.Cli { spool as "-s --spool DIR", action as "COMMAND" }

RunOptions is cli.Cli {
  printer as "--printer PROGRAM"
  arguments as "ARGUMENT"
  front_ends as "--front-end ACCOUNT"
}

fn run(folder: Spool, options: RunOptions) {
  device = Printer.find(options.printer.setting(), options.arguments)
  _lock = folder.set_up() catch io.Error { reason: :busy, .. } {
    fail error.other("another spooler is using this folder")
  }

  front_ends = FrontEnds { names: options.front_ends, spooler_id: Process.user() }
  log = folder.recover()
  new_job = tasks.Notify.new()

  // The two tasks each have a copy of the journal's state, and meet only at its lock.
  _ = sockets.until_signal(
    [:term, :int, :hup],
    forever,
    () => tasks.all(
      () => dispatch.run(folder, log, device, new_job),
      () => intake.run(folder, log, front_ends, new_job),
    ),
  )
}

fn perform(folder: Spool, action: Action) {
  match action {
    :run(options) => run(folder, options)
    :queues => io.write_stdout(reports.queue_tables(Journal.open(folder.journal()).queues))
    :history => {
      var history = reports.History.new()
      _ = Journal.read(folder.journal(), (before, record) => history.add(before, record))
      io.write_stdout(history.text())
    }
  }
}

fn main() -> u8 {
  options = cli.read<Options>("spooler") catch e { return cli.report(e) }
  perform(Spool.at(options.spool.path()), options.action) catch e {
    return io.report(1, "spooler: {e}")
  }

  0
}
