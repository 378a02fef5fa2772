#!/bin/sh
# Tries files that were written in place against what the simulated machine lacks: reused inode
# numbers, times of creation, and a queue of changes that overflows.
set -eu

fail() { echo "$case: $*"; tail log; exit 1; }

# Waits up to 30 seconds for a command to succeed.
await() {
  for _ in $(seq 600); do
    if "$@" > /dev/null 2>&1; then return; fi
    sleep 0.05
  done
  fail "timed out waiting for: $*"
}

report=spool/incoming/report
submit() { echo "$2" > spool/incoming/report.tmp && mv spool/incoming/report.tmp "spool/incoming/$1"; }
same_chmod() { chmod "$(stat -c %a $report)" $report; }

start() {
  "$PROGRAM" --spool spool run --printer cat >> paper 2>> log &
  pid=$!
  await test -d spool/incoming
}

stop() { kill $pid && wait $pid; }
suspend() { kill -STOP $pid && await grep 'T (stopped)' /proc/$pid/status; }
resume() { kill -CONT $pid; }

overflow() {
  for _ in $(seq "$(cat /proc/sys/fs/inotify/max_queued_events)"); do
    : > spool/incoming/noise.tmp
  done
}

# Checks what has been printed since the last check. Jobs are printed in order, so nothing else is on
# its way once a later one is out.
check_printed() {
  submit last last
  await grep -x last paper
  [ "$(xargs < paper)" = "${1:+$1 }last" ] || fail "it printed: $(xargs < paper | cut -c -200)"
  : > paper
}

chmod_during_overflow() {
  suspend
  overflow
  same_chmod
  resume
  check_printed ""
  [ "$(cat $report)" = half ] || fail "the file is gone"
}

# The spooler hears of the chmod when the name is already the new file's, and never of the rename.
replaced_during_overflow() {
  suspend
  same_chmod
  overflow
  submit report whole
  resume
  await grep -x whole paper
  check_printed whole
}

# The new file may well get the old one's inode number, and then only its time of creation differs.
removed_and_replaced_while_stopped() {
  if [ "$(stat -c %W $report)" = 0 ]; then return; fi
  stop
  rm $report
  submit report whole
  start
  await grep -x whole paper
  check_printed whole
}

copy_batch() {
  mkdir many
  for number in $(seq "$1"); do echo "$number" > "many/$number"; done
  cp many/* spool/incoming/
  printf half > spool/incoming/ann@half
}

stopped_after_big_copy() {
  copy_batch 3000
  sleep 0.5
  stop
  check_batch_is_ignored
}

# However quick the disk is, this spooler has read none of the changes when it's told to stop.
stopped_with_full_queue() {
  suspend
  copy_batch $(($(cat /proc/sys/fs/inotify/max_queued_events) / 3 - 100))
  kill $pid
  resume
  wait $pid
  check_batch_is_ignored
}

check_batch_is_ignored() {
  start
  check_printed ""
  mv spool/incoming/ann@half spool/incoming/ann@whole
  await grep half paper
  [ "$(cat paper)" = half ] || fail "it printed: $(head -c 200 paper)"
  : > paper
  check_printed ""
}

trap 'kill -9 $pid 2> /dev/null || true' EXIT
for case in chmod_during_overflow replaced_during_overflow removed_and_replaced_while_stopped \
  stopped_after_big_copy stopped_with_full_queue; do
  mkdir $case && cd $case
  start
  check_printed ""  # So it's watching by now.
  echo half > $report
  check_printed ""
  grep -q 'ignoring report' log || fail "the log doesn't name the file"
  $case
  stop
  cd ..
done
