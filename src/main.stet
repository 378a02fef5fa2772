// The spooler's command line.
import cli
import error
import io
import sockets
import tasks
import unix
import ./intake
import ./journal { Journal }
import ./owners { FrontEnds }
import ./reports
import ./spool { Spool }

// Shares a printer fairly among the users who drop files into a spool folder.
data Options {
  spool: cli.File,  // the spool folder
  action: Action,
}

type Action =
  | run(RunOptions)  // take jobs from DIR/incoming
  | queues           // list the users and their jobs

data RunOptions {
  front_ends: List<Text>,  // an account that may submit for others, as USER@NAME
}

Options is cli.Cli { spool as "-s --spool DIR", action as "COMMAND" }
RunOptions is cli.Cli { front_ends as "--front-end ACCOUNT" }

fn run(folder: Spool, options: RunOptions) {
  _lock = folder.set_up() catch io.Error { reason: :busy, .. } {
    fail error.other("another spooler is using this folder")
  }

  front_ends = FrontEnds { names: options.front_ends, spooler_id: Process.user() }
  _ = sockets.until_signal([:term, :int, :hup], forever, () => {
    intake.run(folder, Journal.open(folder.journal()), front_ends)
  })
}

fn perform(folder: Spool, action: Action) {
  match action {
    :run(options) => run(folder, options)
    :queues => io.write_stdout(reports.queue_tables(Journal.open(folder.journal()).queues))
  }
}

fn main() -> u8 {
  options = cli.read<Options>("spooler") catch e { return cli.report(e) }
  perform(Spool.at(options.spool.path()), options.action) catch e {
    return io.report(1, "spooler: {e}")
  }

  0
}
