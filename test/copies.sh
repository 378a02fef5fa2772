#!/bin/sh
# Checks what the built program, $PROGRAM, gives a real command for a job of several copies.
set -eu

spooler() { "$PROGRAM" --spool spool "$@"; }
fail() { echo "$*"; cat log; exit 1; }

# Waits up to 30 seconds for a command to succeed.
await() {
  for _ in $(seq 600); do
    if "$@" > /dev/null 2>&1; then return; fi
    sleep 0.05
  done
  fail "timed out waiting for: $*"
}

shows() { spooler "$1" | grep -q -- "$2"; }
submit() { seq 67 > spool/incoming/draft.tmp && mv spool/incoming/draft.tmp "spool/incoming/$1"; }

# The spooler's own SPOOL_COPIES mustn't reach the command.
printer='echo "$SPOOL_JOB $SPOOL_PAGES $SPOOL_COPIES" >> jobs; cat >> paper'
SPOOL_COPIES=77 "$PROGRAM" --spool spool run --printer sh -- -c "$printer" 2> log &
pid=$!
trap 'kill -9 $pid 2> /dev/null || true' EXIT
await test -d spool/incoming

submit handout.30c.txt
await shows history 'handout.30c.txt *printed'
seq 67 | cmp - paper || fail "the command didn't get the document just once"
[ "$(cat jobs)" = "1 2 30" ] || fail "wrong variables: $(cat jobs)"

# The most copies of the longest jobs, with the least weight and the greatest. The tie for the first
# turn goes to bo, who is known first.
spooler pause
spooler weight bo 1000000000
for name in ann@a ann@b bo@a bo@b; do submit $name.1000000000p.999c; done
submit bo@plain
await shows queues bo@plain
spooler resume
await shows history 'ann@b.* printed'
kill $pid
wait $pid
most="1000000000 999"
[ "$(tail -n +2 jobs | xargs)" = "4 $most 2 $most 5 $most 6 2 1 3 $most" ] \
  || fail "wrong jobs: $(cat jobs)"
