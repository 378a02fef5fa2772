# Notes

## Rules that must always hold
1. Within the limits in README.md, my file isn't taken while it has a temporary name or while I'm still writing it. If I write it in place while the spooler is watching, it isn't printed until it's renamed, even if SIGTERM or Ctrl-C comes just after.
2. A complete file that I rename into place while the spooler is watching is taken, whatever had that name before.
3. A job that the spooler has taken is never lost: it's queued, it's printing, or it has an outcome.
4. The printer is shared by weight, counting the pages of every copy. Nobody's batch shuts me out, and no turn goes to someone who has nothing queued.
5. Jobs are sent one at a time, and each one's outcome is recorded before the next starts, even if state/lock is moved or removed.
6. No job is sent twice, or after it was cancelled. That holds after a crash or a power cut, on a disk that keeps what it has synced, and if the journal is moved, removed or emptied.
7. While the printer is paused, no job starts. No crash lets a job start between a recorded failure and the pause that it sets off.
8. A job is retried at most once, even by two commands at once. After a crash or a power cut, either it can still be retried or its one new job exists, with the whole document.
9. The printer command is told the number of copies that my job was taken with, even after a restart or a retry.

## Other rules

### Taking files
- The spooler makes incoming/ with mode 1733, so users can add files but can't list or replace each other's. Folders in it are ignored.
- A file also counts as written in place if it's linked under a final name, moved there from another disk, or given `touch -m` after it was submitted. Linux reports that as a write, but not a plain `touch` or a `chmod`.
- A file waits in incoming/ while it's open for writing, or while its user holds a lease on it, as Samba may. A spooler that isn't root counts a file as open until it sees a close, if it saw the file created and written to, or written to after its rename. After an overflow, a rename ends that wait too, unless a write has been seen since.
- If a file is replaced before the spooler reads of it, and that rename is lost to an overflow, a kill or the last moments of a stop, the new file is ignored or waits in the old one's place.
- A stop notes a backlog of at least 40,000 changes. It then goes on to later changes for about a second, and finishes those that it has read.
- Files are taken one at a time. 1 GB of text delays the others by about 5 s, and 5,000 files that are left open by about 10 s. A file that's being taken is numbered before a retry, unless the spooler dies first, and then the next run numbers it.
- A file is rejected, and the history says why, if it's a link or a special file, has a second hard link, or is empty or unreadable. So is one that's opened for writing just as it's taken, or cut short while it's counted. A lease of over a second on a job's file gets the job rejected, or makes it fail.

### Users, pages and turns
- An owner who isn't in /etc/passwd goes by their number.
- A page of text is 66 lines of 80 columns, or ends at a form feed. Weights and the page counts of one copy are from 1 to 1,000,000,000.
- A wrong number of copies is only the reason for a rejection if there's no other.
- A job and its retry keep the pages and copies that were recorded, even if an earlier version read the name differently. That's one copy if the version had no copies. A file that was moved but never recorded has its name read afresh.
- A new weight counts from the next turn, against the pages already sent in the round. Someone who printed 90 pages at weight 100 and is put back to 1 waits for 90 pages of each other user's.
- A job that fails still costs its pages, for every copy. One that's cancelled costs nothing.

### Sending jobs
- A job is printing from when its start is recorded until every process that its command started has ended. So its command may be run just after a pause. If stet-exec, the helper that tracks those processes, gets SIGKILL, the job fails and what's left of it can overlap the next.
- A job that was printing when the spooler died is listed as printing, and can't be retried, until the next run records it as interrupted. It doesn't count toward a pause, even if its command had just failed.
- Failures are counted with or without `--pause-after`, including an earlier version's. The limit is only looked at when another one is counted.

### Starting and exiting
- `cancel` exits with 1 if it refuses a job, after going on with the others. A wrong command line exits with 2.
- The spooler exits with 1 if its disk fails or is full, if its journal is damaged, if incoming/ is moved, or if another spooler has the folder. Without state/lock, a second spooler only gets in if the first is an earlier version or state/unrenamed/ was removed too.
- The administrator's commands need a folder that `run` has set up. From then on a missing journal is refused even if there were no jobs, since it may have held a pause.
- Only `run` refuses a journal that lacks the record of a job whose file is kept. That includes a rejected file, but not one that a crash could have left unrecorded.
- The journal is never trimmed. Times are in UTC.
