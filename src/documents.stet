// Decides whether a file that has been taken can be printed, and with what user, pages and copies.
import file_details
import io
import unix
import ./fair_share { Pages }
import ./jobs { Event, Job, Rejection }
import ./leases
import ./owners { FrontEnds }
import ./pages
import ./spool { Spool }

// The file is only examined after it's moved, when its user can no longer swap it for another.
pub fn examine(folder: Spool, front_ends: FrontEnds, id: Int, name: Str) -> Event {
  // It's queued if it passes the checks, and otherwise has an outcome.
  claim if succeeds {
    (result is :queued(job)
        and job.id == id
        and job.name == name
        and check_document(_, id, name) returned job.pages
        and pages.copies returned job.copies)
      or (result is :rejected(file)
        and file.id == id
        and file.name == name
        and (check_document failed or pages.copies failed))
  }

  // The pages are read from the user's own name for the file, and never from the user's name.
  claim before pages.count(read, _) {
    last FrontEnds.user_and_name(_, _, name) returned (_, own_name) and read == own_name
  }

  // So are the copies, and any other reason for a rejection comes first.
  claim before pages.copies(read) {
    check_document returned _
      and last FrontEnds.user_and_name(_, _, name) returned (_, own_name)
      and read == own_name
  }

  path = folder.job_file(id, name)
  details = file_details.metadata(path, follow: false) else fail io.error(path, :missing)
  (user, own_name) = front_ends.user_and_name(details.user, name)
  page_count = check_document(folder, id, name, own_name, details) catch Unfit { reason } {
    return :rejected(Rejection { id, user, name, reason })
  }

  copies = pages.copies(own_name) catch problem {
    return :rejected(Rejection { id, user, name, reason: problem.message })
  }

  :queued(Job { id, user, name, pages: page_count, copies })
}

type Unfit { reason: Text }

fn check_document(
  folder: Spool,
  id: Int,
  name: Str,
  own_name: Str,
  details: unix.Metadata,
) -> Pages {
  claim if succeeds {
    details.kind is :file and details.links <= 1 and io.File.sync returned _
  }

  claim if succeeds {
    last io.is_open_for_writing(path) returned is_open
      and path.display() == folder.job_file(id, name).display()
      and is_open != true
  }

  if details.kind is not :file { fail Unfit { reason: "it isn't a regular file" } }

  // Anyone may have made the other link, to print a file that isn't theirs.
  if details.links > 1 { fail Unfit { reason: "it has another hard link" } }

  {
    // It was closed before the move, but its user could open it again until then.
    file = folder.job_file(id, name)
    if leases.open_within(leases.long_limit, () => io.is_open_for_writing(file)) == true {
      fail Unfit { reason: "it was still open for writing" }
    }

    document = folder.open_document(id, name)
    document.sync()  // Its user needn't have.
    pages.count(own_name, document)
  } catch e {
    match e {
      pages.Problem(problem) => fail Unfit { reason: problem.message }
      io.Error { reason: :denied, .. } => fail Unfit { reason: "the spooler may not read it" }
      // It was cut short or leased. A user who has kept it open can still reach it through /proc.
      io.Error { reason: :busy, .. } => fail Unfit { reason: "it was still in use" }
      io.Error(failure) => fail failure
      Unfit(unfit) => fail unfit
    }
  }
}
