# Reviews

## 2027-01-07, at 26fdf0d

Three bugs, each seen more than once in the built program, run as root on ext4. Below, to *submit* is to write a `.tmp` file in incoming/ and rename it, and to *copy in* is to write straight to a final name.

### Bugs, worst first

**1. After a clean stop and a start, files that were written in place are printed, half-written ones too.**
- Input: with the spooler running and idle, copy in 3,000 one-line files with `cp many/* spool/incoming/`. Then run `printf half > spool/incoming/ann@half`. Half a second later send SIGTERM, wait for the exit, and start the spooler again.
- Right answer: nothing is printed. SPEC.md only accepts a file that was renamed into place. These all came while the spooler was watching. README.md's exceptions are a stopped spooler, a kill, a power cut and an overflow, and this is none of them.
- What it did: it exited with 0 and no warning. The next run printed `half`, among 893, 1,740 and 888 files in three tries. With 15 s before the SIGTERM it printed none, and with 1,000 files none. A slower disk would likely need fewer.

**2. If the journal is moved away while the spooler runs, the next run forgets every job, and later sends old ones again.** An administrator might do this to archive it, since it's never trimmed.
- Input: submit `ok`, which prints as job 1, and `bad`, which fails as job 2. Run `pause`, and submit `held`, job 3. Run `mv spool/state/journal journal.old`. The spooler exits with 1, saying that the journal is damaged. Start it again, as a service manager would, and submit `new`.
- Right answer: the second start is refused too, as it is when the journal is moved while the spooler is stopped. No job is sent twice (rule 4 in NOTES.md), none is lost (6), and none starts during a pause (9).
- What it did: there was now an empty state/journal, and the second start gave no warning. The pause was gone, and `queues` listed nothing, though `held` was waiting. `new` was sent as a second job 1. Then job 2 was sent again, with no `retry`, and `held` was sent, with no `resume`. A failed job is also sent again if the journal is emptied while the spooler is stopped.

**3. A file that's overwritten in place before it's taken is printed half written.**
- Input: keep the spooler busy taking files, by submitting 500 MB of text, or 500 small files. Submit `ann@letter`, holding `whole`. Half a second later, while it's still in incoming/, run `printf half > spool/incoming/ann@letter`. That stands for a `cp` of a corrected letter that's cut off.
- Right answer: `half` isn't printed until it's renamed again. README.md says "A file that the spooler sees being written under its final name is ignored, with a line in the log", and rule 7 says the same. NOTES.md lets a file that was renamed while open be finished afterward, but this one was closed before its rename.
- What it did: it sent `half`, recorded `printed`, and logged nothing about ignoring it.

### For the owner to decide
All of these were seen. README.md or NOTES.md names those in the first list.

- **A big copy gets printed.** Of 10,000 files copied in while the spooler ran, 3,566 were printed, since Linux's queue of changes overflowed. The log doesn't mention the overflow. Half a file that was copied in while the spooler was stopped was printed too, and so was an ignored file in a copy of the spool folder. Should files whose renames weren't seen be held for an administrator?
- **A user can take more than their share.** 100 pages of text named `big.1p.txt` cost 1 page. So did a one-line file that its user kept open, and grew to 100 pages after it was taken. Should text always be counted, and jobs be copied?
- **A job can vanish without a trace.** Of two files submitted under one name while the spooler was stopped, only the second was printed or listed. And a `mv` from another disk is ignored, which only the administrator's log shows.
- **One lost byte sends a job twice.** With the last newline cut from a journal that ended in a job's start, the job was sent again, with no warning.
- **A front end's user name can set the pages.** The one-line `j.5p.x@letter` cost 5. And each user that a front end makes up goes ahead of a real user's second job.
- **The two questions at the top of NOTES.md,** on copies, are still open.

These aren't named anywhere:
- **Listings can stop the printer.** With 200,000 jobs in the journal and two loops running `queues` without a break, a new job hadn't started after 90 s. The delay was 4 s with 50,000 jobs. Four loops with a second's break did no harm.
- **An editor's backup of a draft is printed.** Renaming `letter.tmp` to `letter.tmp~`, as editors do when they save, submits it.
- **Telling text from other formats goes wrong both ways.** A LaTeX source that begins `%!TEX`, a log that begins with a color code, and UTF-16 text are rejected as not plain text. 500 pages of PostScript that begin with Ctrl-D, as some drivers write it, cost 1 page. RTF, and a PDF after a blank line, are counted as text too.
- **incoming/ and state/ can't be links to outside the spool folder.** The spooler refuses to start, and its message tells the administrator to edit package.stet. The spool folder itself can be a link.

### Tried, with nothing found
- Names of 255 bytes, with control characters or not UTF-8. Links that dangle or loop, pipes, sockets and folders, both renamed in and made in place.
- The edges of a page, of weights, of job numbers and of pages times copies. The order of turns for three users, with weights and copies.
- 1,050 random series of creations, renames, swaps, removals and chmods, which the spooler read late. Each time it took just the files that had been renamed.
- 3,226 files from three users, while two administrators cancelled, retried, paused and set weights, and the spooler was stopped or killed 200 times. No job was lost, sent twice, sent after a cancel, or sent with the wrong text or copies.
- Signals to the whole process group, a kill during a job, a command that ignores SIGTERM, a timeout while 2 GB of text was counted, and incoming/ moved or replaced.
- Journals of 200,000 printed, failed or waiting jobs. Each command took under a second.

Not tried: a spooler that isn't root, a full disk, and real power cuts.
