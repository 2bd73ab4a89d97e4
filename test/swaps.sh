#!/bin/sh
# Checks that the built program, $PROGRAM, finds swap partners without comparing every pair of
# tasks. Each run takes a second or two, and would take over a minute if it did.
set -eu

# Arguments: the swaps to expect, the scenario, and any options.
expect_swaps() {
  swaps=$1
  shift
  timeout 30 "$PROGRAM" "$@" > out || { echo "'$*' failed or took too long"; exit 1; }
  grep -qE "^task swaps +$swaps\$" out || { grep '^task swaps' out; exit 1; }
}

# Every task on node a would like a core on b, where one more task goes quiet in each tick.
awk 'BEGIN {
  print "ticks 100\ntask-move 1"
  print "node a cores 32767 pages 0 distances 80 200"
  print "node b cores 32767 pages 65534 distances 200 80"
  for (i = 1; i <= 32767; i++) {
    printf "region t%d pages 1 on b\ntask t%d on a\ntouch t%d 1 scan\n", i, i, i
    printf "region u%d pages 1 on b\ntask u%d on b\n", i, i
    printf "touch u%d 1 scan from 1 to %d\n", i, i < 100 ? i : 100
  }
}' > few_partners
expect_swaps 99 few_partners --sample-every 1 --half-life 1

# Each task's page is on the other node in every tick, and the limit lets them all swap.
awk 'BEGIN {
  print "ticks 60\ntask-move 1"
  print "node a cores 32767 pages 65534 distances 80 200"
  print "node b cores 32767 pages 65534 distances 200 80"
  for (i = 1; i <= 32767; i++) {
    printf "region t%d pages 2 on b a\ntask t%d on a\ntouch t%d 1 scan\n", i, i, i
    printf "region u%d pages 2 on a b\ntask u%d on b\ntouch u%d 1 scan\n", i, i, i
  }
}' > all_partners
expect_swaps 1,966,020 all_partners --sample-every 1 --half-life 1 --task-limit 65535
