#!/bin/sh
# Runs the built program, $PROGRAM, on large scenarios.
set -eu

expect_line() {
  grep -qE -- "$1" out || { echo "expected '$1', but got:"; tail -n 30 out | cut -c 1-200; exit 1; }
}

# 67 million pages, which stand for 256 GiB. Each task starts beside the other's data.
cat > pages <<END
ticks 4
node a cores 1 pages 33554432 distances 80 200
node b cores 1 pages 33554432 distances 200 80
region left pages 33554432 on a
region right pages 33554432 on b
task t on a
  touch right 2000000 random
task u on b
  touch left 2000000 hot
END
"$PROGRAM" pages > out
expect_line '^task swaps +1$'
expect_line '^Balancing saved 1,439.000 ms'

# The most nodes and the most tasks. Each task starts on the node after its page's.
awk 'BEGIN {
  print "ticks 2\ntask-move 100"
  for (node = 0; node < 255; node++) {
    printf "node n%d cores 300 pages 257 distances", node
    for (other = 0; other < 255; other++) printf " %d", other == node ? 80 : 200
    print ""
  }
  for (task = 0; task < 65535; task++) {
    printf "region r%d pages 1 on n%d\n", task, task % 255
    printf "task t%d on n%d\ntouch r%d 32 scan\n", task, (task + 1) % 255, task
  }
}' > tasks
"$PROGRAM" tasks --task-limit 1000 > out
expect_line '^255 nodes, 65,535 tasks'
expect_line '^task moves +2,000$'

# With all of those tasks pinned, their pages come to them instead.
sed -e 's/^task .*/& pinned/' -e 's/pages 257/pages 514/' tasks > pinned
"$PROGRAM" pinned --task-limit 1000 --page-limit 65535 > out
expect_line '^task moves +0$'
expect_line '^task swaps +0$'
expect_line '^page moves +65,535$'

# The most tasks, in a ring. Each shares a page with the next, so they're all one group.
awk 'BEGIN {
  print "ticks 1\nnode a cores 65535 pages 65535 distances 80"
  for (task = 0; task < 65535; task++) printf "region r%d pages 1 on a\n", task
  for (task = 0; task < 65535; task++) {
    printf "task t%d on a\ntouch r%d 100 scan\ntouch r%d 100 scan\n", task, task, (task + 1) % 65535
  }
}' > ring
"$PROGRAM" ring --sample-every 1 > out
test "$(awk '/^Working together:/ { print NF - 2 }' out)" = 65535

# The most nodes and tasks, in waves that fill the machine. All want one node, so nearly all spill.
awk 'BEGIN {
  print "ticks 5"
  for (node = 0; node < 255; node++) {
    printf "node n%d cores 52 pages 13260 distances", node
    for (other = 0; other < 255; other++) printf " %d", other == node ? 80 : 200
    print ""
  }
  for (task = 0; task < 65535; task++) {
    wave = 1 + int(task / 13260)
    printf "task t%d from %d to %d on n%d\n", task, wave, wave, wave == 1 ? task % 255 : 0
    printf "region r%d pages 255 beside t%d\ntouch r%d 32 scan\n", task, task, task
  }
}' > waves
"$PROGRAM" waves > out
expect_line '^255 nodes, 65,535 tasks, 16,711,425 pages'
expect_line '^tasks placed elsewhere +52,067 +52,067$'
expect_line '^distant accesses +0 +0$'

# Pinned tasks find places too, when their node is full, and the report names each for both machines.
sed 's/^task .*/& pinned/' waves | "$PROGRAM" - > out
expect_line '^tasks placed elsewhere +52,067 +52,067$'
test "$(grep -c ' is pinned to n0, but ran on ' out)" = $((2 * 52067))

# One region fills every bank in turn, without a search of the nodes for each page.
{
  grep -v -e '^task' -e '^region' -e '^touch' waves | sed 's/pages 13260/pages 262144/'
  echo "region all pages 66846720 from 2 to 3 on n0"
} > spill
timeout 30 "$PROGRAM" spill > out
expect_line '^pages placed elsewhere +66,584,576 +66,584,576$'

# A trace goes through a pipe, and has a line for each of the report's samples.
"$PROGRAM" - --sample-every 1000 --trace samples < pages > out
expect_line '^samples +16,000$'
test "$(grep -c '^tick [0-9]*: sample ' out)" = 16000

# A report that can't be written isn't a success.
if [ -w /dev/full ]; then
  code=0
  "$PROGRAM" pages > /dev/full 2> out || code=$?
  test $code = 3
  expect_line '^numasim: the output is incomplete'
fi

# Nor is one whose reader has gone, but that ends the run quietly, as it does other commands.
{
  code=0
  "$PROGRAM" pages --trace samples 2> errors || code=$?
  echo $code > out
} | head -n 1 > /dev/null
expect_line '^141$'
test ! -s errors
