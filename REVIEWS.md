# Reviews

## 2027-01-07, at 26fdf0d

Three bugs, each seen more than once in the built program, run as root on ext4. Below, to *submit* is to write a `.tmp` file in incoming/ and rename it, and to *copy in* is to write straight to a final name.

### Bugs, worst first

**1. After a clean stop and a start, files that were written in place are printed, half-written ones too.**
- Input: with the spooler running and idle, copy in 3,000 one-line files with `cp many/* spool/incoming/`. Then run `printf half > spool/incoming/ann@half`. Half a second later send SIGTERM, wait for the exit, and start the spooler again.
- Right answer: nothing is printed. SPEC.md only accepts a file that was renamed into place. These all came while the spooler was watching. README.md's exceptions are a stopped spooler, a kill, a power cut and an overflow, and this is none of them.
- What it did: it exited with 0 and no warning. The next run printed `half`, among 893, 1,740 and 888 files in three tries. With 15 s before the SIGTERM it printed none, and with 1,000 files none. A slower disk would likely need fewer.

**2. If the journal is moved away while the spooler runs, the next run forgets every job, and later sends old ones again.** An administrator might do this to archive it, since it's never trimmed.
- Input: submit `ok`, which prints as job 1, and `bad`, which fails as job 2. Run `pause`, and submit `held`, job 3. Run `mv spool/state/journal journal.old`. The spooler exits with 1, saying that the journal is damaged. Start it again, as a service manager would, and submit `new`.
- Right answer: the second start is refused too, as it is when the journal is moved while the spooler is stopped. No job is sent twice (rule 4 in NOTES.md), none is lost (6), and none starts during a pause (9).
- What it did: there was now an empty state/journal, and the second start gave no warning. The pause was gone, and `queues` listed nothing, though `held` was waiting. `new` was sent as a second job 1. Then job 2 was sent again, with no `retry`, and `held` was sent, with no `resume`. A failed job is also sent again if the journal is emptied while the spooler is stopped.

**3. A file that's overwritten in place before it's taken is printed half written.**
- Input: keep the spooler busy taking files, by submitting 500 MB of text, or 500 small files. Submit `ann@letter`, holding `whole`. Half a second later, while it's still in incoming/, run `printf half > spool/incoming/ann@letter`. That stands for a `cp` of a corrected letter that's cut off.
- Right answer: `half` isn't printed until it's renamed again. README.md says "A file that the spooler sees being written under its final name is ignored, with a line in the log", and rule 7 says the same. NOTES.md lets a file that was renamed while open be finished afterward, but this one was closed before its rename.
- What it did: it sent `half`, recorded `printed`, and logged nothing about ignoring it.

### For the owner to decide
All of these were seen. README.md or NOTES.md names those in the first list.

- **A big copy gets printed.** Of 10,000 files copied in while the spooler ran, 3,566 were printed, since Linux's queue of changes overflowed. The log doesn't mention the overflow. Half a file that was copied in while the spooler was stopped was printed too, and so was an ignored file in a copy of the spool folder. Should files whose renames weren't seen be held for an administrator?
- **A user can take more than their share.** 100 pages of text named `big.1p.txt` cost 1 page. So did a one-line file that its user kept open, and grew to 100 pages after it was taken. Should text always be counted, and jobs be copied?
- **A job can vanish without a trace.** Of two files submitted under one name while the spooler was stopped, only the second was printed or listed. And a `mv` from another disk is ignored, which only the administrator's log shows.
- **One lost byte sends a job twice.** With the last newline cut from a journal that ended in a job's start, the job was sent again, with no warning.
- **A front end's user name can set the pages.** The one-line `j.5p.x@letter` cost 5. And each user that a front end makes up goes ahead of a real user's second job.
- **The two questions at the top of NOTES.md,** on copies, are still open.

These aren't named anywhere:
- **Listings can stop the printer.** With 200,000 jobs in the journal and two loops running `queues` without a break, a new job hadn't started after 90 s. The delay was 4 s with 50,000 jobs. Four loops with a second's break did no harm.
- **An editor's backup of a draft is printed.** Renaming `letter.tmp` to `letter.tmp~`, as editors do when they save, submits it.
- **Telling text from other formats goes wrong both ways.** A LaTeX source that begins `%!TEX`, a log that begins with a color code, and UTF-16 text are rejected as not plain text. 500 pages of PostScript that begin with Ctrl-D, as some drivers write it, cost 1 page. RTF, and a PDF after a blank line, are counted as text too.
- **incoming/ and state/ can't be links to outside the spool folder.** The spooler refuses to start, and its message tells the administrator to edit package.stet. The spool folder itself can be a link.

### Tried, with nothing found
- Names of 255 bytes, with control characters or not UTF-8. Links that dangle or loop, pipes, sockets and folders, both renamed in and made in place.
- The edges of a page, of weights, of job numbers and of pages times copies. The order of turns for three users, with weights and copies.
- 1,050 random series of creations, renames, swaps, removals and chmods, which the spooler read late. Each time it took just the files that had been renamed.
- 3,226 files from three users, while two administrators cancelled, retried, paused and set weights, and the spooler was stopped or killed 200 times. No job was lost, sent twice, sent after a cancel, or sent with the wrong text or copies.
- Signals to the whole process group, a kill during a job, a command that ignores SIGTERM, a timeout while 2 GB of text was counted, and incoming/ moved or replaced.
- Journals of 200,000 printed, failed or waiting jobs. Each command took under a second.

Not tried: a spooler that isn't root, a full disk, and real power cuts.

## 2027-01-07, a second review, at fc89af6

This looked where the first didn't, and the code is the same. Four more bugs, each seen at least three times in the built program.

An *unprivileged* spooler below is one started with `setpriv --bounding-set=-all --inh-caps=-all`, given a `letter` that belongs to `nobody`. It stands in for a spooler that isn't root, since Linux won't tell it whether that file is open. To *crowd* it is to submit 500 MB of text, and at once write two other drafts side by side:

    for i in a b; do dd if=/dev/zero of=spool/incoming/$i.tmp bs=512 count=100000 & done; wait

### Bugs, worst first

**1. Other people's uploads make an unprivileged spooler print a file that's still being written.**
- Input: with the spooler running, open `letter.tmp` in incoming/, write `half `, and rename it to `letter` without closing it. It waits, as it should. Two seconds later, crowd the spooler. Four seconds after that, write `whole` and close the file.
- Right answer: `half whole` is printed, after the close. SPEC.md never accepts a file that's still being written, and NOTES.md says that such a spooler waits for one that "was created in incoming/, written to and not yet closed". README.md's exceptions are for a file that was begun elsewhere or earlier, was opened again, or arrived unseen, and this is none of them.
- What it did: it sent `half ` while the file was open, and recorded `printed`, with no warning. It was right without the two `dd` commands, and as root.

**2. If incoming/ is removed and made again while someone's shell is in it, the spooler runs on and takes nothing.** An administrator might do this to clear the folder, and any user may `cd` there.
- Input: with the spooler running and incoming/ empty, run `(cd spool/incoming && sleep 100) &`. Then run `rm -r spool/incoming; mkdir -m 1733 spool/incoming`, and submit `a`.
- Right answer: it exits with 1, as NOTES.md says it does "if incoming/ is moved or removed", so that it can be restarted. Or else it takes `a` (rule 8).
- What it did: after 30 s it was still running, `a` was still in incoming/, and neither the log nor `queues` showed anything. It only exited once the `sleep` was ended. With nobody in the folder it exits within a second. It also missed a new file, in one try, when `spool` was a link that was pointed at a copy of the folder.

**3. If state/lock is removed, two jobs are sent at once and the spooler panics.** An administrator who is told "another spooler is using this folder" may take the lock file for a stale one.
- Input: use a printer command that takes 3 s, and submit `a` and `b`. While `a` is printing, run `rm spool/state/lock`, and start a second spooler.
- Right answer: the second is refused, or at least `b` waits for `a` (rule 5). `a` is recorded as printed.
- What it did: the two jobs' output was interleaved. `a` printed in full, but is recorded as interrupted, which invites a retry. The first spooler then exited with 101: `Panic at src/journal.stet:82 "the event contradicts the journal"`.

**4. An unprivileged spooler can leave a finished file in incoming/ until it's restarted.**
- Input: open `letter.tmp` in incoming/, write `a`, rename it to `letter`, and write `b`. A second later, crowd the spooler, and close the file as soon as the `dd` commands end.
- Right answer: `ab` is printed. NOTES.md has a file that's renamed while open wait "until it's closed".
- What it did: 15 s later the spooler was idle and `letter` was still in incoming/, with nothing about it in the log. A restart printed it. As root it was printed with no restart.

### For the owner to decide
All of these were seen. NOTES.md gives the rules behind the first three.

- **A printer command that can't start fails the whole queue, if a service manager restarts the spooler.** A script with no `#!` line, with Windows line ends or with a missing interpreter passes the check at the start. Five starts failed five jobs, and `--pause-after 2` never paused. A job also fails if the script is open for writing at that moment. Should such a job stay queued, or count toward a pause?
- **A command that leaves a helper running never counts as printed.** One that printed, left a `sleep` running and exited with 0 was recorded as `failed: it took too long`, and two of those paused the printer. A shared ssh connection would likely do the same. README.md says only "Exit code 0 means that the job was printed", and its advice to retry would print these twice.
- **A batch holds up other users before the turns begin.** Bob's file, submitted just after 3,000 of ann's, was printed 9 s later, behind 1,923 of hers. The printer command was instant, so a real printer would get through far fewer.
- **Files that are submitted while the spooler is stopped can print out of order.** A shell loop that renamed `ch1` to `ch12` in turn got `ch10` ahead of `ch8` in 4 tries of 10.
- **A name that matches nobody is accepted in silence.** With `--front-end 65534` or `--front-end nobody,daemon`, nobody's `ann@a` was charged to nobody and not to ann. `weight Root 4` succeeds, and makes a new user.
- **The spool folder's mode follows the umask.** With 077 it's 700, so no user can reach incoming/. With 000 it's 777, so any user could rename state/.
- **Commands slow down with the number of users there have ever been.** On a journal of 200,000 jobs, `pause` and `queues` took 0.2 s with 50 users, 6 s with 5,000 and over 20 s with 20,000.

### Tried, with nothing found
- 47 names that a shell, a path or JSON might mistake, through a failure, a restart and a retry, and also written in place. Odd spool paths, and the edges of `--timeout` and `--pause-after`.
- An unprivileged spooler with files that it can't read, pipes, links, closed folders and a file that's renamed while open.
- A journal that can't grow, by a limit on file size at 11 points. Each job was sent once and had an outcome.
- A timeout or a kill with a command that has left its session, or has stopped itself. A second Ctrl-C, SIGQUIT, `nohup`, and a spooler that's suspended past a job's time limit. No jobs overlapped.
- A printer command that itself runs `pause`, `cancel`, `retry` and `resume`. A `resume` while 2 GB of text was counted took effect in half a second.
- 3,000 jobs with only 64 file descriptors, in 5 MB of memory. One `cancel` of 20,000 jobs took 8 s. Three users writing drafts without a break delayed 50 jobs by 12 s.

Not tried: a spooler under another account, a disk that's really full, a network disk, and real power cuts.
