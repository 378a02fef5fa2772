#!/bin/sh
# Runs the built program, $PROGRAM, with real files, processes and signals.
set -eu
. "$(dirname "$0")/helpers.sh"

# This printer logs each job and its text, and is jammed while there's a file named jam.
printer='echo "$SPOOL_JOB $SPOOL_USER $SPOOL_PAGES $(cat | xargs)" >> paper
  while [ -e jam ]; do sleep 0.05; done'

start_printing() { start --printer sh -- -c "$printer"; }

start_printing
[ "$(stat -c %a spool/incoming spool/state | xargs)" = "1733 700" ] || fail "wrong modes"
submit ann@first
await grep -x '1 ann 1 ann@first' paper

# None of these is complete: a temporary name, a file written in place, and one that's still open.
echo draft > spool/incoming/ann@draft.tmp
echo in-place > spool/incoming/ann@in-place
exec 3> spool/incoming/open.tmp
echo half >&3
mv spool/incoming/open.tmp spool/incoming/ann@open
submit ann@second
await grep -x '2 ann 1 ann@second' paper
for name in draft.tmp in-place open; do
  [ -f "spool/incoming/ann@$name" ] || fail "$name was taken"
done
echo whole >&3
exec 3>&-
await grep -x '3 ann 1 half whole' paper

# While the printer is jammed, build up two queues, cancel a job and change a weight.
await shows history 'ann@open *printed'
touch jam
for name in ann@a ann@b ann@c ann@d bo@a bo@b bo@c bo@d; do submit $name; done
await shows queues bo@d
await grep ann@a paper
spooler cancel 6
spooler weight bo 2
if spooler cancel 4 2>> log; then fail "a job that was printing was cancelled"; fi

# Removing the lock doesn't let a second spooler in.
rm spool/state/lock
code=0
timeout 20 "$PROGRAM" --spool spool run --printer cat 2>> log || code=$?
[ $code = 1 ] || fail "a second spooler wasn't refused"
shows queues 'printing *ann@a' || fail "the job that was printing was disturbed"

# The job that a kill interrupts isn't sent again, and the rest carry on.
kill -9 $pid
wait $pid || true
rm jam
start_printing
await shows history 'ann@d *printed'
order=$(tail -n +4 paper | cut -d ' ' -f 4 | xargs)
[ "$order" = "ann@a bo@a bo@b ann@b bo@c bo@d ann@d" ] || fail "wrong order: $order"
shows history 'ann@a *interrupted' || fail "the interrupted job has no outcome"
[ -f spool/incoming/ann@in-place ] || fail "the restart took a file that was written in place"

# Odd files don't stop the spooler.
submit "$(printf 'not\377utf8\nname')"
submit "$(printf '%0255d' 0)"
mkfifo spool/incoming/pipe.tmp
mv spool/incoming/pipe.tmp spool/incoming/pipe
submit ann@last
await shows history 'ann@last *printed'
await shows history '000 *printed'  # It's another user's, so ann's turn may come first.
shows history 'pipe *rejected' || fail "the pipe wasn't rejected"
[ "$(spooler history | grep -c 'name *printed\|000 *printed')" = 2 ] || fail "an odd name was lost"

# A file that's created under its final name stays ignored, though it's only finished later.
exec 3> spool/incoming/ann@slow-copy
echo half >&3
echo mistake > spool/incoming/ann@redone
await grep 'ignoring .*ann@slow-copy' log
await grep 'ignoring .*ann@redone' log
stop

# This one is put right while the spooler is stopped, and may well get the same inode number. It can
# only be told from the first on a disk that gives times of creation.
[ "$(stat -c %W spool/incoming/ann@redone)" != 0 ] || ln spool/incoming/ann@redone old-inode
rm spool/incoming/ann@redone
submit ann@redone
start_printing 3>&-
await shows history 'ann@redone *printed'
echo whole >&3
exec 3>&-
submit ann@after
await shows history 'ann@after *printed'
[ -f spool/incoming/ann@slow-copy ] || fail "a file that was open across a restart was taken"

stop

# A timeout stops all that the command started.
start --timeout 1s --printer sh -- -c '(sleep 2; touch late) &'
submit ann@slow
await shows history 'ann@slow .*too long'
sleep 2
[ ! -e late ] || fail "a process outlived its job"
stop
