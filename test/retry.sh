#!/bin/sh
# Takes the built program, $PROGRAM, from a dead printer to every job printed.
set -eu
. "$(dirname "$0")/helpers.sh"
await_seconds=120
batch=${BATCH:-400}

has_logged() { [ "$(grep -c -- "$2" log)" -ge "$1" ]; }

# This printer dies of a signal while there's a file named dead.
printer='[ ! -e dead ] || kill -9 $$; echo "$SPOOL_JOB $SPOOL_USER $SPOOL_NAME $(cat)" >> paper'

start_with_limit() { start --pause-after "$1" --printer sh -- -c "$printer"; }

touch dead
start_with_limit 3
spooler pause
for name in ann@1 ann@2 ann@3 ann@4 bob@5 bob@6; do submit $name; done
await shows queues bob@6
spooler resume
await shows queues 'after these jobs failed: 1 5 2$'

# The pause outlasts a kill, and is logged by both runs.
line=$(spooler queues | head -n 1)
await has_logged 1 "^$line\$"
kill -9 $pid
wait $pid || true
start_with_limit 3
await has_logged 2 "^$line\$"

# Only one of ten retries at once goes through.
pids=
for _ in $(seq 10); do
  spooler retry 1 >> accepted 2>> refused &
  pids="$pids $!"
done
for each in $pids; do wait "$each" || true; done
[ "$(cat accepted)" = "job 1 is queued again as job 7" ] || fail "wrong retries: $(cat accepted)"
[ "$(grep -c 'already been retried as job 7$' refused)" = 9 ] || fail "wrong refusals"

spooler retry 5 2 > /dev/null
rm dead
spooler resume
await has_logged 6 ': printed$'
[ "$(cut -d ' ' -f 1 paper | xargs)" = "6 3 8 4 7 9" ] || fail "wrong order: $(cat paper)"
grep -qx '8 bob bob@5 bob@5' paper || fail "job 8 isn't job 5 again"
stop

# A whole batch fails, and the pause lists all of it.
rm paper log
touch dead
start_with_limit "$batch"
for number in $(seq "$batch"); do submit "ann@old$number"; done
failed=$(seq 10 $((batch + 9)) | xargs)
await grep '^paused since' log
for line in "$(spooler queues | head -n 1)" "$(grep '^paused since' log)"; do
  [ "${line#*failed: }" = "$failed" ] || fail "wrong list of failures: $line"
done

# It's retried while as many new files come and are printed. Each job has its own document.
rm dead
spooler resume
for number in $(seq "$batch"); do submit "bob@new$number"; done &
submitter=$!
spooler retry $failed > /dev/null
wait $submitter
await has_logged $((batch * 2)) ': printed$'
stop
[ "$(wc -l < paper)" = $((batch * 2)) ] || fail "a job was sent twice"
[ "$(awk '$3 == $4 && index($3, $2) == 1 { print $3 }' paper | sort -u | wc -l)" = $((batch * 2)) ] \
  || fail "a job had another's document"
[ -z "$(ls spool/state/jobs)" ] || fail "a file was left"
