# Notes

## Open questions
- Should a file that's renamed while open, then closed, and then overwritten before it's taken be ignored too? The rule only names a close before the rename, so this one is printed once it's closed.
- Should a spooler without root's rights remember across a restart that a file was open? It doesn't, so the next run takes that file at once.

## Rules that must always hold
1. My file isn't taken while it has a temporary name, or while I'm still writing it, within the limits in README.md.
2. The printer is shared by weight, counting the pages of every copy. Nobody's batch shuts me out, and no turn goes to someone who has nothing queued.
3. A job that was cancelled is never sent to the printer.
4. No job is sent twice, even after a crash or a power cut, on a disk that keeps what it has synced. Nor is one because the journal was moved, removed or emptied.
5. Jobs are sent one at a time, and each one's outcome is recorded before the next starts, even if state/lock is moved or removed.
6. A job that the spooler has taken is never lost: it's queued, it's printing, or it has an outcome.
7. A file that's written in place while the spooler is watching is never printed unless it has been renamed since, within the limits in README.md. That includes every one that came before SIGTERM or Ctrl-C.
8. A complete file that I rename into place while the spooler is watching is taken, whatever had that name before.
9. While the printer is paused, no job starts, and no waiting job is lost. No crash lets a job start between a recorded failure and the pause that it sets off.
10. A job is retried at most once, even by two commands at once. After a crash or a power cut, either it can still be retried or its one new job exists, with the whole document.
11. The printer command is told the number of copies that my job was taken with, even after a restart or a retry.

## Other rules
- A name that begins with a dot is temporary too.
- A file that's linked into incoming/ under a final name, or moved there from another disk, counts as written in place. What the spooler has seen of such a file holds across restarts and power cuts.
- Linux reports a new modification time alone, as from `touch -m`, as a write. So that gets a submitted file ignored, though a plain `touch` or a `chmod` doesn't.
- If a file is written in place and replaced before the spooler reads of either, and the rename is lost to an overflow, a kill or the last moments of a stop, the new file is ignored in the old one's place. In the same way, one can wait in the place of a file that was open.
- A stop notes a backlog of at least 40,000 changes, where Linux queues 16,384 by default. It then goes on to later changes for about a second, and finishes those that it has read.
- A file that's renamed while it's still open for writing waits until it's closed. A spooler that isn't root goes by the changes that it has seen: a file waits if it was created in incoming/, written to and not yet closed, or if it was written to after its rename. After an overflow, a rename ends that wait, unless the file has been seen written to since.
- A file that's opened for writing at the very moment that it's taken, or cut short while its pages are counted, is rejected, and the history says why.
- A file that its user holds a lease on, as Samba may, waits in incoming/ until the lease ends. If a job's file is leased for over a second after it's taken, the job is rejected or fails.
- Folders in incoming/ are ignored. Links, files with a second hard link, other special files, and files that are empty or unreadable are rejected, and the history says why.
- The spooler makes incoming/ with mode 1733, so users can add files but can't list or replace each other's.
- An owner who isn't in /etc/passwd goes by their number.
- Files are taken one at a time, so a user can delay everyone's new jobs: by about 5 s with 1 GB of text, or 10 s with 5,000 files that are left open.
- A page of text is 66 lines of 80 columns, or ends at a form feed.
- Weights and the page counts of one copy are from 1 to 1,000,000,000. A user's weight is 1 until it's set, and a change counts from the next turn.
- A file with a wrong number of copies is only rejected for that if there's no other reason. Only the first number in its name counts, even if it's wrong and a later one isn't.
- A job keeps the pages that it was taken with, and so does its retry, even if an earlier version read them from its user's name.
- A job that a version without copies recorded has one copy, whatever its name, and so has its retry. A file that such a version moved but died before recording isn't a job yet, so it gets the copies that its name asks for.
- A lower weight counts against the pages already sent in the current round. Someone who printed 90 pages at weight 100 and is put back to 1 waits for 90 pages of each other user's.
- In a tie, the turn goes to the user whom the spooler has known longest.
- A job that fails still costs its pages, for every copy. One that's cancelled costs nothing, and its file is removed.
- A job that's printing can't be cancelled. `cancel` goes on with the other jobs that it was given, and exits with 1.
- A job that was printing when the spooler died is recorded as interrupted by the next run, and isn't sent again. Until then it's listed as printing, and can't be retried. That goes too for one whose command had just failed, so it doesn't count toward a pause.
- A job lasts until every process that its command started has ended. If the helper process that tracks them, stet-exec, is killed with SIGKILL, the job fails and what's left of it can overlap the next.
- A job starts when its start is recorded, and is listed as printing from then on. So the command of a job that started just before a pause may be run just after it.
- Failures are counted with or without `--pause-after`, including those from before there was such an option. The limit is only looked at when another one is counted.
- Every job whose outcome begins with `failed` can be retried, including those whose failure doesn't count toward a pause.
- `retry` waits for a file that's being taken, which gets the earlier number. If the spooler died while it was taking one, that file is numbered by the next run.
- If the printer command exits with an error, the next job goes ahead, unless that sets off a pause. If it can't be started at all, that job fails and the spooler exits with 1, leaving the rest queued.
- The spooler also exits with 1 if its disk fails or is full, if its journal is damaged, if incoming/ is moved or removed, or if another spooler has the folder. A wrong command line exits with 2.
- The spooler that has the folder keeps it. A second is refused even if state/lock is gone, unless the first is an earlier version or state/unrenamed/ was removed too.
- A missing journal is refused in any folder that has been set up, even one with no jobs, since it may have held a pause.
- Only `run` refuses an emptied journal. It refuses any journal that lacks the record of a job whose file is kept, even a rejected one, unless that could be a file that a crash left unrecorded.
- The administrator's commands need a spool folder that `run` has set up.
- The journal keeps every job's record, and is never trimmed. Times are in UTC.
