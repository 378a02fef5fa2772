# Notes

## Open questions
- **Who says how many pages a job has?** The spec doesn't say. The spooler counts plain text itself. It can't count other formats, so their names give the count, and it believes them. Someone who understates a count gets more than their share, though they still can't starve anyone.
- **What about a file that arrives while the spooler isn't running?** Linux doesn't record whether it was renamed or written in place. It's accepted if it has a final name and nobody has it open for writing.
- **Do pages count forever?** They don't, or a newcomer could shut out a long-time user until the totals were level. See "Taking turns" in README.md.

## Rules that must always hold
1. My file isn't taken while it has a temporary name, or while I'm still writing it.
2. The printer is shared by weight. Nobody's batch shuts me out, and no turn goes to someone who has nothing queued.
3. A job that was cancelled is never sent to the printer.
4. No job is sent twice, even after a crash or a power cut.
5. Jobs are sent one at a time, and each one's outcome is recorded before the next starts.
6. A job that the spooler has taken is never lost: it's queued, it's printing, or it has an outcome.
