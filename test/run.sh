#!/bin/sh
# Tests the output and exit codes of the built program, $PROGRAM. It runs in an empty folder.
set -eu

# Runs a command, saves what it prints in the files out and err, and checks its exit code.
expect_exit() {
  expected_code=$1
  shift
  code=0
  "$@" > out 2> err || code=$?
  if [ "$code" != "$expected_code" ]; then
    echo "$*: expected exit code $expected_code, but got $code: $(cat err)"
    exit 1
  fi
}

expect_text() {
  grep -qF -- "$2" "$1" || { echo "expected '$2' in $1, but got: $(cat "$1")"; exit 1; }
}

printf '%s\n' 'peers ann bob' 'ann invites bob' 'ann promotes bob' sync \
  'bob removes ann' 'ann removes bob' sync > duel
expect_exit 0 "$PROGRAM" run duel
expect_text out 'View of ann, bob: 5 actions'
expect_text out 'administrator  ann'
expect_text out 'ann is the most senior in a circle of removals'

printf 'peers ann\nann greets bob\n' > mistaken
expect_exit 1 "$PROGRAM" run mistaken
expect_text err 'line 2: expected'

printf 'peers \377\n' > binary
expect_exit 2 "$PROGRAM" run binary
expect_text err "isn't UTF-8"

expect_exit 2 "$PROGRAM" run missing
expect_text err 'no such file or folder'
