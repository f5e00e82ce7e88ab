#!/bin/sh
# Tests the output and exit codes of the built program, $PROGRAM. It runs in an empty folder.
set -eu

# Runs a command, saves what it prints in the files out and err, and checks its exit code.
expect_exit() {
  expected_code=$1
  shift
  code=0
  "$@" > out 2> err || code=$?
  if [ "$code" != "$expected_code" ]; then
    echo "$*: expected exit code $expected_code, but got $code: $(cat err)"
    exit 1
  fi
}

expect_text() {
  grep -qF -- "$2" "$1" || { echo "expected '$2' in $1, but got: $(cat "$1")"; exit 1; }
}

examples=$(dirname "$0")/../examples
rehearse() { "$PROGRAM" "$examples/station.plant" "$examples/startup.procedure" "$@"; }

expect_exit 0 rehearse
expect_text out 'Reached the target'

expect_exit 1 rehearse --scenario "$examples/flame-out.scenario"
expect_text out 'Retreated to the safe state shut_down'

expect_exit 0 rehearse --scenario "$examples/flame-out.scenario" \
  --scenario "$examples/hot-restart.scenario"
expect_text out 'Never played: at 1h40m set flame 0 for 10s'

# A live rehearsal obeys what's typed, whether it comes from a pipe or a file.
echo 'trip cooling_water' > typed
expect_exit 1 rehearse --speed 1000 < typed
expect_text out 'INSTRUCTOR: trip cooling_water'
echo abort | expect_exit 1 rehearse --speed 1000
expect_text out 'RETREAT: the startup was aborted'

# A signal still ends in a safe state.
"$PROGRAM" "$examples/station.plant" "$examples/startup.procedure" --speed 10 > live &
until [ -s live ]; do sleep 0.1; done
kill $!
expect_exit 1 wait $!
expect_text live 'Retreated to the safe state shut_down'

expect_exit 2 rehearse --scenario missing
expect_text err 'no such file or folder'

expect_exit 0 "$PROGRAM" --help
expect_text out usage
