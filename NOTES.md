# Notes

## Rules that must always hold
A *node* is a group of cores with its memory bank. Rules 3 and 4 hold in every tick, on both the
left-alone machine and the balanced one.

1. **Page moves.** A page moves only after two consecutive samples of it come from the same distant node,
   however long apart and from whichever tasks, and it moves to that node. So a full bank evicts nothing.
2. **Swaps.** Two tasks swap only when their combined estimated cost falls. In a tick, a task has one
   estimate for each node, whoever its partner is.
3. **Room.** Every page that exists has exactly one home. No bank holds more pages than its capacity, and
   no node runs more tasks than it has cores.
4. **Arrivals and departures.** Whatever the kernel has moved, everything in an accepted scenario finds a
   place. Placing it is no move: it's free, counts against no limit, and displaces nothing. Outside its
   ticks, a task or page takes no room, and is never accessed, moved or charged for.
5. **Rate limits.** No tick moves more pages or tasks than their limits allow. A swap counts once.
6. **The report.** It counts every access and charges for every move, a swap as two, and it compares them
   with the very same accesses on a machine where nothing moves.
7. **Groups.** No task is grouped with another unless the evidence of sharing leads both ways between
   them. An idle task is in no group, and holds no group together.
8. **Gathering.** No group is drawn to a node that could hold a smaller share of its pages than the share
   of its accesses that are near already.
9. **Links.** A task that links to one on another node never passes up a move because its pages look
   cheaper to fetch. That goes by the links that the tick's groups are made from, an idle task's own
   included, and by where the tasks run before the tick's moves.
10. **Pins.** The kernel never moves or swaps a pinned task, and one never waits on the task limit. The
    report names just the pinned tasks that missed their nodes.
11. **Bookkeeping.** Each declared page takes four bytes. What's kept for each task isn't part of them.

## Other rules
These are the ones that neither SPEC.md nor README.md gives.

### The scenario
- Any node but a task's own is distant. A node has to be strictly nearer to its own memory than to any
  other, but distances needn't be the same both ways. A node may have no cores, or no memory.
- If ticks have more than the machine holds, the message names the first of them, and its tasks if it has
  too many pages as well. A mistake on a line is reported before that.
- A `touch` belongs to the latest `task` line, even after a region that's `beside` another task.
- Of the tasks that arrive in a tick, the pinned ones take their own nodes' free cores in the file's order.
  One that gets none is placed in its turn among the unpinned ones.

### Accesses and samples
- A `hot` region's first tenth is rounded up to a whole page.
- Each `touch` is sampled once in each block of `--sample-every` accesses, at a random place. It draws the
  same samples over the same ticks, whether it gives those ticks or takes them from its task and region.
- A tick's accesses are priced before its samples are handled, so a move helps from the next tick. A
  tick with more than 65,536 samples is run in equal batches, and a page's move helps from the next batch.
  A batch's samples reach the kernel in a random order.
- A freed page is no longer among any task's pages. The counts and the evidence of sharing that it gave
  decay as usual.
- Sampling and deciding cost nothing, and the paths between nodes never get congested.

### Groups
- A task has *links* when at least an eighth of its recent samples followed another task's. It links to
  each task that it followed at least four times, and at least half as often as its closest. Links and
  groups are worked out afresh in each tick, after its departures.
- The `--half-life` ticks that make a task idle include the current one. Samples that followed an idle task
  count as following nobody, for the eighth and for the closest, but still count among the follower's
  samples. The evidence decays as usual, and what's left of it counts again if the task wakes.
- Larger groups choose their nodes first, and one that gathers uses up spare cores only for its unpinned
  members. A group leans toward where it already runs: a node's distance to the members counts a quarter
  as much as its cost.
- No group gathers with `--page-limit 0`, or while every bank is full. Otherwise its two shares are
  compared exactly. A page on its node counts as room if it was last sampled for a recently busy member
  of any group, and that member runs on another node. The near accesses are each member's count for the
  node that it runs on, added up. If the members have no pages, any node has room.
- If a group gathers, a member's estimate is a quarter its own cost, a quarter its share of the group's, and
  half its cost once the pages have gathered. Any other task is estimated by its own samples alone,
  whatever it links to.

### Moves
- A task's move has to pay for itself over the accesses that the counts still remember. A page's move
  needn't pay.
- The task with the most to gain goes first, and the earlier in the file wins a tie. It takes the step with
  the most profit, and of equals the earlier node, then a free core, then the earlier partner. A task moves
  at most once in a tick.
- An unpinned task's pages are held until the end of the first tick in which it's sampled, and while it's
  waiting on the task limit. With `--task-limit 0`, none are held. A task waits for the next tick if the
  limit had run out before its turn, whether or not a core or a partner was open to it.

### The report and the trace
- The heading counts every declared task and page. The table of nodes and the groups are the last tick's.
- The report counts a hold or a refusal for each sample that would have moved a page, so one page can
  count many times. It gives the first reason that applies: held, a full bank, the rate limit.
- A trace lists the tasks that arrive or leave before the regions, each in the file's order. `allocate`
  lists the nodes that got pages, in the nodes' order. A trace's numbers have no commas.
