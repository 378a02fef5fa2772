#!/bin/sh
# Drops more files than the kernel has room to report, and checks that each is printed once.
set -eu
users=40
jobs_each=${JOBS_EACH:-10}

"$PROGRAM" --spool spool run --printer cat > paper 2> log &
pid=$!
trap 'kill -9 $pid 2> /dev/null || true' EXIT

# Waits up to five minutes for that many jobs to be printed.
await_printed() {
  for _ in $(seq 3000); do
    if [ "$(grep -c ': printed$' log)" -ge "$1" ]; then return; fi
    sleep 0.1
  done
  echo "timed out: $(tail -n 3 log)"
  exit 1
}

until [ -d spool/incoming ]; do kill -0 $pid; sleep 0.05; done
echo first > spool/incoming/first.tmp
mv spool/incoming/first.tmp spool/incoming/first
await_printed 1

# While the spooler is paused, these writes fill its event queue, so it never hears of the renames.
kill -STOP $pid
for _ in $(seq "$(cat /proc/sys/fs/inotify/max_queued_events)"); do : > spool/incoming/noise.tmp; done
for user in $(seq $users); do
  for job in $(seq "$jobs_each"); do
    echo "$user $job" > spool/incoming/draft.tmp
    mv spool/incoming/draft.tmp "spool/incoming/user$user@$job"
  done
done
kill -CONT $pid

total=$((users * jobs_each + 1))
await_printed $total
kill $pid
wait $pid
[ "$(wc -l < paper)" = $total ]
[ "$(sort -u paper | wc -l)" = $total ]
[ "$(ls spool/incoming)" = noise.tmp ]
[ -z "$(ls spool/state/jobs)" ]
