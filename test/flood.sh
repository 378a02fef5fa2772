#!/bin/sh
# Drops more files than the kernel has room to report, and checks that each is printed once.
set -eu
users=40
jobs_each=${JOBS_EACH:-10}
queue_size=$(cat /proc/sys/fs/inotify/max_queued_events)

"$PROGRAM" --spool spool run --printer cat > paper 2> log &
pid=$!
trap 'kill -9 $pid 2> /dev/null || true' EXIT

# Waits up to five minutes for that many jobs to be printed.
await_printed() {
  for _ in $(seq 3000); do
    if [ "$(grep -c ': printed$' log)" -ge "$1" ]; then return; fi
    sleep 0.1
  done
  echo "timed out: $(tail -n 3 log)"
  exit 1
}

until [ -d spool/incoming ]; do kill -0 $pid; sleep 0.05; done
echo first > spool/incoming/first.tmp
mv spool/incoming/first.tmp spool/incoming/first
await_printed 1

# A file is renamed into place, and then replaced by one that's written in place. Thousands of other
# changes come in between, and the spooler has to read them all before it takes the file.
kill -STOP $pid
echo renamed > spool/incoming/draft.tmp
mv spool/incoming/draft.tmp spool/incoming/replaced
for _ in $(seq $((queue_size / 3))); do : > spool/incoming/noise.tmp; done
rm spool/incoming/replaced
echo in-place > spool/incoming/replaced
kill -CONT $pid
echo second > spool/incoming/draft.tmp
mv spool/incoming/draft.tmp spool/incoming/second
await_printed 2
[ "$(xargs < paper)" = "first second" ]

# While the spooler is paused, these writes fill its event queue, so it never hears of the renames.
kill -STOP $pid
for _ in $(seq "$queue_size"); do : > spool/incoming/noise.tmp; done
for user in $(seq $users); do
  for job in $(seq "$jobs_each"); do
    echo "$user $job" > spool/incoming/draft.tmp
    mv spool/incoming/draft.tmp "spool/incoming/user$user@$job"
  done
done
kill -CONT $pid

total=$((users * jobs_each + 2))
await_printed $total
kill $pid
wait $pid
[ "$(wc -l < paper)" = $total ]
[ "$(sort -u paper | wc -l)" = $total ]
[ "$(ls spool/incoming | xargs)" = "noise.tmp replaced" ]
[ -z "$(ls spool/state/jobs)" ]
