# Helpers for the shell scripts, which run the built program, $PROGRAM, on the folder spool/.
await_seconds=30

spooler() { "$PROGRAM" --spool spool "$@"; }
shows() { spooler "$1" | grep -q -- "$2"; }
fail() { echo "$*"; tail -n 50 log; exit 1; }

# Waits for a command to succeed.
await() {
  for _ in $(seq $((await_seconds * 20))); do
    if "$@" > /dev/null 2>&1; then return; fi
    sleep 0.05
  done
  fail "timed out waiting for: $*"
}

# Takes the options of `run`.
start() {
  "$PROGRAM" --spool spool run "$@" 2>> log &
  pid=$!
  await test -d spool/incoming
}

stop() { kill $pid; wait $pid; }
trap 'kill -9 $pid 2> /dev/null || true' EXIT

# Takes a name and the file's text, which is the name if it's left out.
submit() {
  echo "${2:-$1}" > spool/incoming/draft.tmp
  mv spool/incoming/draft.tmp "spool/incoming/$1"
}
