// Decides whose job a file is. That's the account that owns it, which a user can't fake.
import io

// The accounts that may submit jobs for other people.
pub data FrontEnds { names: List<Text>, spooler_id: Int }

// Returns the job's user, and that user's own name for the file. A front end says whose job it is
// by naming the file USER@NAME.
pub fn FrontEnds.user_and_name(self, owner_id: Int, file_name: Str) -> (Text, Text) {
  owner = account_name(owner_id)

  // Root and the spooler's own account could edit the journal anyway.
  is_front_end = owner_id == 0 or owner_id == @spooler_id or @names.has(owner)
  (user, rest) = file_name.cut('@')
  if is_front_end and rest is some(name) and not user.is_empty() { return (copy user, copy name) }
  (owner, copy file_name)
}

// An account that isn't listed goes by its number. The list is read each time, since accounts may
// be added while the spooler runs.
fn account_name(id: Int) -> Text {
  accounts = io.read("/etc/passwd") catch io.Error { reason: :missing, .. } { [] }
  for line in accounts.split('\n') {
    if line.split(':').list() is [name, _, number, ..] and number.to_int() == id {
      return name.utf8_lossy()
    }
  }

  "{id}"
}
