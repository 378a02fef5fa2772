// A user who holds a lease on a file makes each open of it wait, for 45 s by default, and no task
// runs meanwhile. So the spooler puts a time limit on opening a user's file.
import io
import tasks

// For a file in incoming/, which can be tried again.
pub const short_limit = 10ms

// For a job's file, which gets one try.
pub const long_limit = 1s

// Fails as :busy if the time runs out.
pub fn open_within<R>(limit: Duration, open: fn() -> R fails io.Error) -> R {
  tasks.limit_waits(limit, open) catch e {
    // A call that only began after the limit says :canceled, which would pass for a shutdown.
    if e.reason is :canceled and not tasks.is_canceled() { fail io.Error { ..e, reason: :busy } }
    fail e
  }
}
