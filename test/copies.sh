#!/bin/sh
# Checks what the built program, $PROGRAM, gives a real command for a job of several copies.
set -eu
. "$(dirname "$0")/helpers.sh"

two_pages=$(seq 67)

# The spooler's own SPOOL_COPIES mustn't reach the command.
printer='echo "$SPOOL_JOB $SPOOL_PAGES $SPOOL_COPIES" >> jobs; cat >> paper'
export SPOOL_COPIES=77
start --printer sh -- -c "$printer"

submit handout.30c.txt "$two_pages"
await shows history 'handout.30c.txt *printed'
seq 67 | cmp - paper || fail "the command didn't get the document just once"
[ "$(cat jobs)" = "1 2 30" ] || fail "wrong variables: $(cat jobs)"

# The most copies of the longest jobs, with the least weight and the greatest. The tie for the first
# turn goes to bo, who is known first.
spooler pause
spooler weight bo 1000000000
for name in ann@a ann@b bo@a bo@b; do submit $name.1000000000p.999c "$two_pages"; done
submit bo@plain "$two_pages"
await shows queues bo@plain
spooler resume
await shows history 'ann@b.* printed'
stop
most="1000000000 999"
[ "$(tail -n +2 jobs | xargs)" = "4 $most 2 $most 5 $most 6 2 1 3 $most" ] \
  || fail "wrong jobs: $(cat jobs)"
