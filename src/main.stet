// The spooler's command line.
import cli
import error
import io
import sockets
import tasks
import unix
import ./admin
import ./dispatch
import ./fair_share { Weight }
import ./intake
import ./journal { Journal }
import ./known_files { KnownFiles }
import ./leases
import ./owners { FrontEnds }
import ./printer { Printer }
import ./queues { FailureLimit }
import ./recorder { Recorder }
import ./reports
import ./spool { Spool }
import ./startup
import ./tracker { Tracker }
import ./unrenamed

// The printer command is only started by `print_next`, whose claims say when.
claim never uses programs except [Printer.find, Printer.send]
claim never uses Printer.send except [dispatch.print_next]
claim never uses dispatch.print_next except [dispatch.run]

// A job's file is only removed once it's printed or cancelled.
claim never uses Spool.discard except [dispatch.print_next, admin.cancel, Spool.recover]
claim never uses io.remove_tree except [Spool.discard]

claim never uses io.remove except [
  Spool.discard,
  Spool.finish_taking,
  startup.remove_no_jobs_yet,
  unrenamed.unmark,
]

// No file is ever taken under a temporary name.
claim before Spool.take_file(_, name, _) {
  not name.ends_with(".tmp") and not name.starts_with(".")
}

// A file only arrives by a reported change or a listing, and is only taken by `take_if_ready`. The
// claims on those functions say when.
claim never uses Spool.take_file except [intake.Intake.take_if_ready]

claim never uses io.rename except [
  Spool.take_file,
  startup.set_up,
  Spool.hand_over,
  Spool.set_aside,
  Spool.bring_back,
]

claim never uses KnownFiles.note except [Tracker.note_change]
claim never uses Tracker.note_change except [Tracker.note_batch]
claim never uses KnownFiles.start_over except [Tracker.list_incoming]

// A mark only ends where the claims on these functions say.
claim never uses unrenamed.unmark except [Tracker.note_change, unrenamed.review]

// No user can hold the spooler up for long by making an open of their file wait.
claim before io.Folder.open(_, _) inside leases.open_within { true }
claim before io.is_open_for_writing(_) inside leases.open_within { true }

// Shares a printer fairly among the users who drop files into a spool folder.
data Options {
  spool: cli.File,  // the spool folder
  action: Action,
}

type Action =
  | run(RunOptions)                         // print the jobs that are put in DIR/incoming
  | queues                                  // list the users and their jobs
  | history                                 // list each job's outcome
  | cancel(jobs: JobIds)                    // cancel jobs that are waiting
  | retry(jobs: JobIds)                     // queue jobs again that failed or were interrupted
  | weight(user: UserName, weight: Weight)  // set a user's weight, which starts at 1
  | pause                                   // start no more jobs until resume
  | resume                                  // end a pause

type JobIds = List<Int> where it.size > 0
type UserName = Text where not it.is_empty(), "can't be empty"

data RunOptions {
  printer: cli.Setting,        // the program that prints a job from its standard input
  arguments: List<Text>,       // that program's arguments, after --
  front_ends: List<Text>,      // an account that may submit for others, as USER@NAME
  timeout: Timeout?,           // stop a job that takes longer than this
  pause_after: FailureLimit?,  // pause when this many jobs have failed in a row
}

type Timeout = Duration where it > 0s, "has to be above 0"

Options is cli.Cli { spool as "-s --spool DIR", action as "COMMAND" }

RunOptions is cli.Cli {
  printer as "--printer PROGRAM"
  arguments as "ARGUMENT"
  front_ends as "--front-end ACCOUNT"
  timeout as "--timeout DURATION"
  pause_after as "--pause-after N"
}

const stop_signals: [unix.SignalKind] = [:term, :int, :hup]

fn run(folder: Spool, options: RunOptions) {
  device = Printer.find(options.printer.setting(), options.arguments, options.timeout else forever)
  _locks = startup.set_up(folder) catch io.Error { reason: :busy, .. } {
    fail error.other("another spooler is using this folder")
  }

  front_ends = FrontEnds { names: options.front_ends, spooler_id: Process.user() }
  journal = startup.recover(folder)
  new_job = tasks.Notify.new()
  intake_end = tasks.Notify.new()

  // The two tasks each have a copy of the journal's state, and meet only at its lock.
  _ = tasks.all(
    () => {
      _ = sockets.until_signal(
        stop_signals,
        forever,
        () => dispatch.run(folder, journal, device, options.pause_after, new_job),
      )

      // The folder is watched until the last job has ended, since the next run couldn't tell which
      // files were written in place meanwhile.
      intake_end.watch(watch => {
        tasks.cancel_siblings()

        // Marking those files can take a while, and another signal mustn't cut that short.
        _ = sockets.ignore_signals(stop_signals, () => watch.wait())
      })
    },
    () => {
      intake.run(folder, Recorder(folder, journal, front_ends, new_job)) catch e {
        intake_end.wake_all()  // After `cancel_siblings`, a failure no longer cancels that wait.
        fail e
      }

      intake_end.wake_all()
    },
  )
}

// A job that can't be cancelled doesn't stop the rest, since one of a batch is often printing.
fn cancel_jobs(folder: Spool, ids: [Int]) -> u8 {
  var journal = folder.recover(), exit_code: u8 = 0
  for id in ids {
    admin.cancel(folder, edit journal, id) catch admin.CancelRefusal(refusal) {
      exit_code = io.report(1, "spooler: can't cancel job {id}: {refusal.message()}")
    }
  }

  exit_code
}

fn retry_jobs(folder: Spool, ids: [Int]) -> u8 {
  var journal = folder.recover(), exit_code: u8 = 0
  for id in ids {
    new_id = admin.retry(folder, edit journal, id) catch admin.RetryRefusal(refusal) {
      exit_code = io.report(1, "spooler: can't retry job {id}: {refusal.message()}")
      continue
    }

    io.write_stdout("job {id} is queued again as job {new_id}\n")
  }

  exit_code
}

fn perform(folder: Spool, action: Action) -> u8 {
  match action {
    :run(options) => run(folder, options)
    :queues => io.write_stdout(reports.queue_tables(Journal.open(folder.journal()).queues))
    :history => {
      var history = reports.History.new()
      _ = Journal.read(folder.journal(), (before, record) => history.add(before, record))
      io.write_stdout(history.text())
    }
    :cancel(ids) => return cancel_jobs(folder, ids)
    :retry(ids) => return retry_jobs(folder, ids)
    :weight(user, weight) => {
      var journal = Journal.open(folder.journal())
      admin.set_weight(edit journal, user, weight)
    }
    :pause => {
      var journal = Journal.open(folder.journal())
      admin.pause(edit journal)
    }
    :resume => {
      var journal = Journal.open(folder.journal())
      admin.resume(edit journal)
    }
  }

  0
}

fn main() -> u8 {
  options = cli.read<Options>("spooler") catch e { return cli.report(e) }
  perform(Spool.at(options.spool.path()), options.action) catch e { io.report(1, "spooler: {e}") }
}
