# Reviews

## 2027-01-08, at f3452d9

I found one bug, which is in speed, and no wrong answer or panic.

### Bug: a load that's given tick by tick takes minutes

This is a day at one tick a second, for eight tasks whose load changes in each tick, as it would if it
were taken from a log. The file is 27 MB, and only eight of its `touch` lines apply in any tick.

    awk 'BEGIN {
      print "ticks 86400"
      print "node west cores 4 pages 5000 distances 80 200"
      print "node east cores 4 pages 5000 distances 200 80"
      for (t = 0; t < 8; t++) {
        print "region r" t " pages 500 on east"
        print "task t" t " on " (t % 2 ? "east" : "west")
        for (i = 1; i <= 86400; i++) print "touch r" t, 99 + i % 3, "random from", i, "to", i
      }
    }' > day.numa
    time tmp/main day.numa

- **What's right:** a few seconds. With one line for each task, `touch rN 100 random`, the same ticks
  and the same 69,120,000 accesses take 0.7 s. README.md warns that each tick takes time for every
  declared task, but there are only eight here, and it says nothing like that of `touch` lines.
- **What it did:** it took 166 s, and then gave a sound report ("saved 4,127.735 ms (42.7%)"). A quarter
  of the day took 11 s, so four times the input takes fifteen times as long.

### For the owner to decide

README.md or NOTES.md names each of these, so I don't count them as bugs.

1. **The kernel's own move can keep a pinned task off its node for good.** This is the open question in
   NOTES.md, and the ticket says that a pinned task runs on its node "from its first tick to its last".

       ticks 20
       node west cores 1 pages 100 distances 80 200
       node east cores 1 pages 0 distances 200 80
       region sales pages 100 on west
       task forecast from 1 to 5 on east
         touch sales 50000 random
       task feed from 5 to 20 on west pinned
         touch sales 50000 random

   The kernel moves `forecast` to west in tick 1, so `feed` starts on east. It stays there, though west
   is empty from tick 6, and balancing loses 63.6%. The report counts one task placed elsewhere, but
   doesn't say that it was a pinned one.
2. **Shared pages bounce for as long as their tasks are pinned apart, even if one node uses them more.**
   Three tasks each `touch` one 2,000-page region with `80000 hot`. Two are pinned beside it, and one on
   another node, along with a fourth that makes 5,000 accesses. In 60 ticks, 59,489 pages moved, distant
   accesses rose from 34.7% to 42.3%, and balancing lost 14.2%. README.md only warns of pages that two
   nodes use equally.
3. **A long queue of short jobs is slow.** 20,000 jobs of ten ticks each, four at a time over 50,000
   ticks, took 82 s for 20 million accesses.
4. **README.md's figure for memory isn't a ceiling.** It gives 1 GB for 16,384 tasks on 100 pages. With
   `20000 random` each, they took 2 GB in four ticks.
5. **A move in the run's last tick is charged for, though it can't help.** With `ticks 1`, a task that
   makes 50,000 accesses to 4,000 distant pages is moved, and balancing loses 5.0%.

### What I tried

- A model of my own, outside the project, that replays `--trace samples`. It agreed on all of 10,000
  drawn scenarios, with up to 6 nodes and 20 tasks, pins, lifetimes, `beside`, ties, nodes with no cores or
  memory, and limits of 0. It checked every arrival, move, swap and profit, and the report's groups and
  counts. Where every access was sampled, it checked both machines' totals too.
- 1,200 scenarios of ordinary size with pins and the default options, to find the worst losses.
- Odd text: a byte-order mark, CR LF, a comment that touches `pinned`, `pinned` as a name and given twice,
  names in other scripts, text that isn't UTF-8, a file cut short, empty, doubled or reached through a
  link, and the report piped back in. Also the options' edges, and prices and capacities of 2^56.
- Large runs: 10 million ticks (10 s), 255 nodes with 65,535 tasks, a third of them pinned (11 s), and
  2^30 pages that arrive, spill and leave (16 s, at four bytes a page). I didn't run 2^32 pages or 10^13
  accesses.
