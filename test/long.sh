#!/bin/sh
# Checks that a tick of the built program, $PROGRAM, takes no time for what isn't in that tick. Each
# run takes a second or two, and would take most of a minute or far longer if it did.
set -eu

# Arguments: the report's heading, the scenario, and any options.
expect_quick() {
  heading=$1
  shift
  timeout 20 "$PROGRAM" "$@" > out || { echo "'$*' failed or took too long"; exit 1; }
  test "$(head -n 1 out)" = "$heading" || { head -n 1 out; exit 1; }
}

# The argument is the number of ticks.
machine() {
  echo "ticks $1"
  echo "node west cores 4 pages 5000 distances 80 200"
  echo "node east cores 4 pages 5000 distances 200 80"
}

# A logged day, with a line for each task and tick.
day() {
  machine 86400
  awk 'BEGIN {
    for (task = 0; task < 8; task++) {
      printf "region r%d pages 500 on east\ntask t%d on %s\n", task, task, task % 2 ? "east" : "west"
      for (tick = 1; tick <= 86400; tick++) {
        printf "touch r%d 100 random from %d to %d\n", task, tick, tick
      }
    }
  }'
}

day > day
expect_quick '2 nodes, 8 tasks, 4,000 pages, 86,400 ticks, 69,120,000 accesses' day
