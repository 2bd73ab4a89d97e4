#!/bin/sh
# Checks that a tick of the built program, $PROGRAM, takes no time for what isn't in that tick. Each
# run takes a second or two, and would take most of a minute or far longer if it did.
set -eu

# Arguments: the report's heading, the scenario, and any options.
expect_quick() {
  heading=$1
  shift
  timeout 20 "$PROGRAM" "$@" > out || { echo "'$*' failed or took too long"; exit 1; }
  test "$(head -n 1 out)" = "$heading" || { head -n 1 out; exit 1; }
}

# The argument is the number of ticks.
machine() {
  echo "ticks $1"
  echo "node west cores 4 pages 5000 distances 80 200"
  echo "node east cores 4 pages 5000 distances 200 80"
}

# A logged day, with a line for each task and tick. Each line's tick is $1 after the last one's, and
# goes around the clock.
day() {
  machine 86400
  awk -v stride="$1" 'BEGIN {
    for (task = 0; task < 8; task++) {
      printf "region r%d pages 500 on east\ntask t%d on %s\n", task, task, task % 2 ? "east" : "west"
      for (line = 0; line < 86400; line++) {
        tick = 1 + line * stride % 86400
        printf "touch r%d 100 random from %d to %d\n", task, tick, tick
      }
    }
  }'
}

# The lines come forward, backward and scattered.
for stride in 1 86399 53401; do
  day $stride > day-$stride
  expect_quick '2 nodes, 8 tasks, 4,000 pages, 86,400 ticks, 69,120,000 accesses' day-$stride
done

# These lines take their ticks from regions that come and go. They overlap, and lie between two that
# last the whole run.
{
  machine 300002
  awk 'BEGIN {
    print "region table pages 1 on east\ntask t on west\ntouch table 1 scan"
    for (line = 0; line < 300000; line++) {
      tick = 1 + line * 185413 % 300000
      printf "region r%d pages 1 from %d to %d on east\ntouch r%d 1 scan\n", line, tick, tick + 2, line
    }
    print "touch table 1 scan"
  }'
} > overlapping
expect_quick '2 nodes, 1 task, 300,001 pages, 300,002 ticks, 1,500,004 accesses' overlapping

# A queue of jobs of ten ticks each, which run four at a time. Each job's place in the queue is $1
# after the last one's, and $2 is a line to add to each.
queue() {
  machine 50000
  awk -v stride="$1" -v more="$2" 'BEGIN {
    for (line = 0; line < 20000; line++) {
      job = line * stride % 20000
      tick = 1 + 10 * int(job / 4)
      printf "task t%d from %d to %d on %s\n", job, tick, tick + 9, job % 2 ? "east" : "west"
      printf "region r%d pages 100 beside t%d\ntouch r%d 100 random\n", job, job, job
      print more
    }
  }'
}

for stride in 1 19999 12361; do
  queue $stride "" > queue-$stride
  expect_quick '2 nodes, 20,000 tasks, 2,000,000 pages, 50,000 ticks, 20,000,000 accesses' queue-$stride
done

# These jobs share a table, so they're grouped and moved too.
queue 12361 "touch table 100 random" |
  awk '{ print } NR == 3 { print "task-move 100\nregion table pages 4 on west" }' > teams
expect_quick '2 nodes, 20,000 tasks, 2,000,004 pages, 50,000 ticks, 40,000,000 accesses' \
  teams --sample-every 4
grep -q '^Working together' out
grep -qE '^task moves +[0-9]+,[0-9]{3}$' out

# One task shares a page with each of the most jobs in turn, and long outlasts them. Its evidence of
# sharing with them never decays.
{
  machine 500000
  awk 'BEGIN {
    print "region table pages 1 on west\ntask server on west\ntouch table 8 scan"
    for (job = 1; job < 65535; job++) {
      printf "task t%d from %d to %d on west\ntouch table 8 scan\n", job, job, job
    }
  }'
} > server
expect_quick '2 nodes, 65,535 tasks, 1 page, 500,000 ticks, 4,524,272 accesses' \
  server --sample-every 1 --half-life 1000000
