#!/bin/sh
# Runs long histories and a wide circle through the built program, $PROGRAM.
set -eu

expect_lines() {
  found=$(grep -cF -- "$2" out || true)
  [ "$found" = "$1" ] || { echo "expected $1 lines with '$2', but found $found"; exit 1; }
}

# 20,000 invitations.
awk 'BEGIN { print "peers ann bob cy"; for (i = 0; i < 20000; i++) print "ann invites guest" i; print "sync" }' |
  "$PROGRAM" run > out
expect_lines 1 'View of ann, bob, cy: 20,001 actions'
expect_lines 20000 '    member '

# Crashes mustn't slow a long history. Each of these takes a second or two.
awk 'BEGIN { print "peers ann bob cy dee eve"; for (i = 0; i < 20000; i++) print "ann invites guest" i "\nsync" }' |
  timeout 15 "$PROGRAM" run > out || { echo "20,000 rounds failed, or took too long"; exit 1; }
expect_lines 20000 '    member '
expect_lines 1 'Network: 309,550 ticks, 452,365 messages sent, 100,640 lost, 17,736 crashes'

awk 'BEGIN {
  print "peers ann bob\nann invites bob\nann promotes bob\nsync\nsplit ann"
  for (i = 0; i < 20000; i++) print "ann invites a" i "\nbob invites b" i
  print "heal\nsync\nwait 10000"
}' | timeout 40 "$PROGRAM" run > out || { echo "a wait after a long split failed, or took too long"; exit 1; }
expect_lines 40000 '    member '
expect_lines 1 'Network: 10,033 ticks, 43,942 messages sent, 40,843 lost, 140 crashes'

# The same two administrators fall out 500 times.
awk 'BEGIN {
  print "peers ann bob"
  for (i = 0; i < 500; i++) print "ann invites bob\nann promotes bob\nsync\nbob removes ann\nann removes bob\nsync"
}' | "$PROGRAM" run > out
expect_lines 1 '    administrator '
expect_lines 500 'ann is the most senior'

# 200 administrators each remove the next, so every other one stays.
awk 'BEGIN {
  printf "peers"; for (i = 0; i < 200; i++) printf " p%d", i; print ""
  for (i = 1; i < 200; i++) print "p0 invites p" i "\np0 promotes p" i
  print "sync"
  for (i = 0; i < 200; i++) print "p" i " removes p" (i + 1) % 200
  print "sync"
}' | "$PROGRAM" run > out
expect_lines 100 '    administrator '
expect_lines 1 'p0 is the most senior'

# Two administrators hand over to each other 1,000 times, and then the last tries to go 300 times.
awk 'BEGIN {
  print "peers ann bob\nann invites bob"
  for (i = 0; i < 500; i++) print "ann promotes bob\nann resigns\nsync\nbob promotes ann\nbob resigns\nsync"
  for (i = 0; i < 300; i++) print "ann leaves"
  print "sync"
}' | "$PROGRAM" run > out
expect_lines 1 '    administrator  ann'
expect_lines 300 'the group would have had no administrator'

# 20,000 removals of strangers, and a duel with one in which each side strikes 300 times.
awk 'BEGIN {
  print "peers ann bob cy\nann invites bob\nann promotes bob"
  for (i = 0; i < 20000; i++) print "bob removes guest" i
  print "sync\nsplit ann\nbob invites cy\nbob promotes cy\nsync"
  for (i = 0; i < 300; i++) print "ann removes cy\ncy removes ann"
  print "heal\nsync"
}' | "$PROGRAM" run > out
expect_lines 3 '    administrator '
expect_lines 20000 'nobody had invited guest'
expect_lines 300 'nobody had invited cy'
expect_lines 300 'ann is the most senior'

"$PROGRAM" random --peers 20 --actions 500 > out
expect_lines 1 'View of'
