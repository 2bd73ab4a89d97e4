# Reviews

## 2027-01-08, at f3452d9

I found one bug, which is in speed, and no wrong answer or panic.

### Bug: a load that's given tick by tick takes minutes

This is a day at one tick a second, for eight tasks whose load changes in each tick, as it would if it
were taken from a log. The file is 27 MB, and only eight of its `touch` lines apply in any tick.

    awk 'BEGIN {
      print "ticks 86400"
      print "node west cores 4 pages 5000 distances 80 200"
      print "node east cores 4 pages 5000 distances 200 80"
      for (t = 0; t < 8; t++) {
        print "region r" t " pages 500 on east"
        print "task t" t " on " (t % 2 ? "east" : "west")
        for (i = 1; i <= 86400; i++) print "touch r" t, 99 + i % 3, "random from", i, "to", i
      }
    }' > day.numa
    time tmp/main day.numa

- **What's right:** a few seconds. With one line for each task, `touch rN 100 random`, the same ticks
  and the same 69,120,000 accesses take 0.7 s. README.md warns that each tick takes time for every
  declared task, but there are only eight here, and it says nothing like that of `touch` lines.
- **What it did:** it took 166 s, and then gave a sound report ("saved 4,127.735 ms (42.7%)"). A quarter
  of the day took 11 s, so four times the input takes fifteen times as long.

### For the owner to decide

README.md or NOTES.md names each of these, so I don't count them as bugs.

1. **The kernel's own move can keep a pinned task off its node for good.** This is the open question in
   NOTES.md, and the ticket says that a pinned task runs on its node "from its first tick to its last".

       ticks 20
       node west cores 1 pages 100 distances 80 200
       node east cores 1 pages 0 distances 200 80
       region sales pages 100 on west
       task forecast from 1 to 5 on east
         touch sales 50000 random
       task feed from 5 to 20 on west pinned
         touch sales 50000 random

   The kernel moves `forecast` to west in tick 1, so `feed` starts on east. It stays there, though west
   is empty from tick 6, and balancing loses 63.6%. The report counts one task placed elsewhere, but
   doesn't say that it was a pinned one.
2. **Shared pages bounce for as long as their tasks are pinned apart, even if one node uses them more.**
   Three tasks each `touch` one 2,000-page region with `80000 hot`. Two are pinned beside it, and one on
   another node, along with a fourth that makes 5,000 accesses. In 60 ticks, 59,489 pages moved, distant
   accesses rose from 34.7% to 42.3%, and balancing lost 14.2%. README.md only warns of pages that two
   nodes use equally.
3. **A long queue of short jobs is slow.** 20,000 jobs of ten ticks each, four at a time over 50,000
   ticks, took 82 s for 20 million accesses.
4. **README.md's figure for memory isn't a ceiling.** It gives 1 GB for 16,384 tasks on 100 pages. With
   `20000 random` each, they took 2 GB in four ticks.
5. **A move in the run's last tick is charged for, though it can't help.** With `ticks 1`, a task that
   makes 50,000 accesses to 4,000 distant pages is moved, and balancing loses 5.0%.

### What I tried

- A model of my own, outside the project, that replays `--trace samples`. It agreed on all of 10,000
  drawn scenarios, with up to 6 nodes and 20 tasks, pins, lifetimes, `beside`, ties, nodes with no cores or
  memory, and limits of 0. It checked every arrival, move, swap and profit, and the report's groups and
  counts. Where every access was sampled, it checked both machines' totals too.
- 1,200 scenarios of ordinary size with pins and the default options, to find the worst losses.
- Odd text: a byte-order mark, CR LF, a comment that touches `pinned`, `pinned` as a name and given twice,
  names in other scripts, text that isn't UTF-8, a file cut short, empty, doubled or reached through a
  link, and the report piped back in. Also the options' edges, and prices and capacities of 2^56.
- Large runs: 10 million ticks (10 s), 255 nodes with 65,535 tasks, a third of them pinned (11 s), and
  2^30 pages that arrive, spill and leave (16 s, at four bytes a page). I didn't run 2^32 pages or 10^13
  accesses.

## 2027-01-08, a second review, at 13ef23c

The first review checked the kernel against a model of its policy. This one checked it against scenarios
whose best placement is plain, and tried the limits and the streams that the first left. I found one bug,
and no panic, wrong total or breach of SPEC.md's rules for moves, swaps, banks and homes.

### Bug: a task that shares pages with busier ones never takes the free core beside them

    ticks 200
    node west cores 4 pages 5000 distances 80 200
    node east cores 4 pages 5000 distances 200 80
    region sales pages 1000 on west
    task a on west
      touch sales 50000 random
    task b on west
      touch sales 50000 random
    task c on east
      touch sales 20000 random

- **What's right:** `c` moves to west, which has all its data and two free cores. That's worth 1.9 ms in
  tick 1, after paying for the move. README.md lets a task pass that up only "if its distant pages would
  be cheaper to fetch", and they aren't. Tick 1 alone samples `c` on 470 different distant pages, which
  take 0.94 ms to fetch, and the run samples it on all 1,000. Moving it takes 0.5 ms. With
  `--page-limit 0`, or with 2,000 pages, it does move, and balancing saves 19.9%.
- **What it did:** `c` never moved. There were 33,441 page moves back and forth, which took 66.9 ms.
  Distant accesses rose from 16.7% to 20.5%, and the report ended "Balancing lost 178.535 ms (7.4%)". It
  lost as much with four other seeds, with `hot`, and over 5,000 ticks. So a user concludes that balancing
  doesn't pay, where one move would.
- README.md's list of proofs says that a task's count of pages has just those last sampled for it, so a
  model of the policy can agree with this run. I count it as a bug since it goes against the rule as a
  user is given it, and NOTES.md doesn't qualify that rule.

### For the owner to decide

The first four follow the rules in README.md and NOTES.md, so I don't count them as bugs.

1. **The kernel can split a team that was together, and leave it split.**

       ticks 200
       node west cores 3 pages 5000 distances 80 200
       node east cores 3 pages 5000 distances 200 80
       region sales pages 1000 on west
       region stock pages 1000 on west
       task solo on west
         touch stock 50000 random
       task a on east
         touch sales 20000 random
       task b on east
         touch sales 20000 random
       task c on east
         touch sales 20000 random

   `a` and `b` go west in tick 1, and there's no core for `c`. They're still apart after 5,000 ticks, with
   their pages bouncing. The 200 ticks make 47,383 page moves and save 23.3%. With `--task-limit 0` they
   make 1,000 and save 44.6%, and with `solo` pinned they save 44.4%, though `solo` never moves anyway.
2. **Tasks with the very same data aren't grouped if their rates differ enough.** In the bug's scenario,
   the report names only `a b`, even in the runs where `c` joins them on west. With 26,000 accesses, `c` is
   named too. Two tasks that make 400,000 and 40,000 accesses to one region give "No tasks were working
   together".
3. **Full banks never trade pages.** Two banks of 1,000 pages hold two regions of 1,000, each dealt to both.
   A task on each node touches its own region with `50000 random`. In 200 ticks, balancing makes no
   difference. With room for one more page in one bank, it saves 42.2%.
4. **A task can chase its load for the whole run.** One task makes `20000 random` accesses, and turns
   every three ticks between two regions that fill the two banks. In 200 ticks it moved 65 times, distant
   accesses rose from 50.0% to 65.7%, and balancing lost 19.3%.
5. **Two more kinds of scenario are slow, though only at unusual sizes.** On 255 nodes, 100 ticks of 4,080
   tasks took 31 s with each task's region dealt to every node, and 2.3 s with it on one. And with
   `--sample-every 1`, ten ticks of a `touch` of 50 million accesses took 8 s, and of 200,000 small ones
   1.3 s, but the two together took 48 s.

### What I tried

- 3,000 steady scenarios of 200 ticks, built from known teams. No report grouped strangers, no run made
  more than 15 task moves and swaps, and balancing made no difference to the 600 that began well placed.
- 500 scenarios, with one thing changed at a time. A longer run, an unused region or node, and lifetimes
  that cover the run changed no move. Pinning every task gave the moves of `--task-limit 0`. Sampling didn't
  change the left-alone totals, and with both limits at 0, balancing made no difference.
- Input from a slow pipe, a FIFO, `/dev/stdin`, a folder, a closed descriptor and oddly named files. Output
  to a full disk, a closed or read-only descriptor, a file at its size limit and a non-blocking pipe. Each
  gave the report or README.md's exit code, though `--help` to a full disk exits with 101. A trace of every
  access was the same on one, two and four cores.
- 2^32 pages, of which the last two arrive, move and leave (28 s, at four bytes a page). One more page is
  refused. With too little memory for them, the program says so and exits with 102, which README.md doesn't
  list. A million regions that come and go took 1.1 s.
- 10^13 accesses at a distance of 65,535 (32 minutes). The totals are those that I worked out by hand.
