#!/bin/sh
# Runs the built program, $PROGRAM, with real files, processes and signals.
set -eu

spooler() { "$PROGRAM" --spool spool "$@"; }
fail() { echo "$*"; cat log; exit 1; }

# Waits up to 30 seconds for a command to succeed.
await() {
  for _ in $(seq 600); do
    if "$@" > /dev/null 2>&1; then return; fi
    sleep 0.05
  done
  fail "timed out waiting for: $*"
}

shows() { spooler "$1" | grep -q -- "$2"; }
submit() { echo "$1" > spool/incoming/draft.tmp && mv spool/incoming/draft.tmp "spool/incoming/$1"; }

# This printer logs each job and its text, and is jammed while there's a file named jam.
printer='echo "$SPOOL_JOB $SPOOL_USER $SPOOL_PAGES $(cat | xargs)" >> paper
  while [ -e jam ]; do sleep 0.05; done'

start() {
  "$PROGRAM" --spool spool run --printer sh -- -c "$printer" 2>> log &
  pid=$!
  await test -d spool/incoming
}

trap 'kill -9 $pid 2> /dev/null || true' EXIT
start
[ "$(stat -c %a spool/incoming spool/state | xargs)" = "1733 700" ] || fail "wrong modes"
submit ann@first
await grep -x '1 ann 1 ann@first' paper

# None of these is complete: a temporary name, a file written in place, and one that's still open.
echo draft > spool/incoming/ann@draft.tmp
echo in-place > spool/incoming/ann@in-place
exec 3> spool/incoming/open.tmp
echo half >&3
mv spool/incoming/open.tmp spool/incoming/ann@open
submit ann@second
await grep -x '2 ann 1 ann@second' paper
for name in draft.tmp in-place open; do
  [ -f "spool/incoming/ann@$name" ] || fail "$name was taken"
done
echo whole >&3
exec 3>&-
await grep -x '3 ann 1 half whole' paper

kill $pid
wait $pid
