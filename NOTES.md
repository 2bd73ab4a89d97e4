# Notes

## Open questions
- Do an idle task's own links count for rule 14? Nobody links to an idle task, but what's left of its
  evidence can still link it to others, and the tick's groups are made from those links too. So they
  count, and an idle task may seek a move that its decaying counts still pay for.

The owner has settled how the rest of the spec is read, as the first four of the other rules say.

## Rules that must always hold
A *node* is a group of cores with its memory bank. Rules 3, 4, 6, 11 and 12 hold in every tick, on both
the left-alone machine and the balanced one.

1. A page moves only after two consecutive samples of it come from the same distant node, and it
   moves to that node.
2. Two tasks swap only when their combined estimated cost falls. In a tick, a task has one estimate for
   each node, whoever its partner is.
3. No memory bank holds more pages than its capacity.
4. Every page that exists has exactly one home.
5. No tick moves more pages or tasks than the rate limits allow.
6. No node runs more tasks than it has cores.
7. The report is honest: it counts every access and charges for every move, and it compares them with
   the very same accesses on a machine where nothing moves.
8. No task is grouped with another unless the evidence of sharing leads both ways between them.
9. An idle task is in no group, and holds no group together.
10. No group is drawn to a node that could hold a smaller share of its pages than the share of its
    accesses that are near already.
11. Outside its ticks, a task or page takes no room, and is never accessed, moved or charged for.
12. Whatever the kernel has moved, everything in an accepted scenario finds a place.
13. The kernel never moves or swaps a pinned task.
14. A task that links to one on another node never passes up a move because its pages look cheaper to fetch.
15. The report names just the pinned tasks that missed their nodes.

## Other rules
- Pages and tasks each have a rate limit for every tick, and a swap counts once against the tasks'.
- "Two consecutive samples" are two samples of that page from one node, however long apart and from
  whichever tasks.
- "A few bytes per page" is four. That allows 255 nodes and 65,535 tasks, and a scenario with more is
  refused.
- What's kept for each task isn't part of those four bytes.
- Any node but a task's own is distant. A node has to be strictly nearer to its own memory than to any
  other, but distances needn't be the same both ways. A node may have no cores, or no memory.
- A scenario is refused if anything in tick 1 doesn't fit where it wants to be. A later tick is refused
  only if it has more tasks or pages than the whole machine holds. The message names the first such tick,
  and its tasks if it has too many of both. A mistake on a line is reported before that.
- Placing what arrives is no move. It's free, counts against no limit, and displaces nothing.
- Of the tasks that arrive in a tick, the pinned ones have first call on their own nodes' free cores, in
  the file's order. All the rest are then placed in the file's order.
- A pinned task that arrives at a full node takes the nearest with a free core, counts as placed elsewhere,
  and is pinned there. The kernel's own moves can be what filled the node, so this can happen on just one
  machine.
- A task or region leaves after its last tick's samples, and before that tick's groups and task moves,
  which can use the room. Nothing leaves in the run's last tick.
- A freed page is no longer among any task's sampled pages. The counts and the evidence of sharing that
  it gave decay as usual.
- A `touch` follows the latest `task` line, even after a region that's `beside` another task.
- A `touch` draws the same samples over the same ticks, whether it gives them or takes them from its task
  and region.
- The heading, the limits and the four bytes a page count every declared task and page. The table of nodes
  has what's there at the end.
- A trace has the balanced machine's arrivals after tick 1 and its departures: tasks before regions, each
  in the file's order. `allocate` lists the nodes that got pages, in the nodes' order. Like the trace's
  other numbers, its counts have no commas.
- A full bank evicts nothing, since the evicted page wouldn't have had its two samples.
- A tick's accesses are priced before its samples are handled, so a move helps from the next tick. A
  tick with more than 65,536 samples is run in equal batches, and a page's move helps from the next batch.
- A `hot` region's first tenth is rounded up to a whole page.
- Each `touch` line is sampled once in each block of `--sample-every` accesses, at a random place. A
  batch's samples reach the kernel in a random order.
- A task's move has to pay for itself over the accesses that the counts still remember. A page's move
  needn't pay.
- The task with the most to gain goes first, and the earlier in the file wins a tie. A task moves at
  most once in a tick, and a swap is charged as two task moves.
- A task's pages are held until the end of the first tick in which it's sampled, and while it's waiting
  on the task limit. With `--task-limit 0`, none are held. A task waits for the next tick if the limit
  had run out before its turn, whether or not a core or a partner was open to it.
- A pinned task seeks no move, is nobody's partner and never waits. No page is held for it, even in its
  first tick.
- A task takes the step with the most profit. Of equals, it takes the earlier node, then a free core,
  then the earlier partner.
- A task has *links* when at least an eighth of its recent samples followed another task's. It links to
  each task that it followed at least four times, and at least half as often as its closest.
- Rule 14 goes by the links that the tick's groups are made from, and by where the tasks run before that
  tick's moves. If such a task works alone, it's still estimated by just its own costs.
- Two tasks are in one group just when links lead from each to the other, directly or through other
  tasks. Groups are worked out afresh in each tick, and the report names the last tick's.
- A task is *idle* if it had no sample in the last `--half-life` ticks, counting the one whose groups are
  being worked out, or if it has left. It works alone. Samples that followed it count as following nobody,
  for the eighth and for the closest, but still count among the follower's samples. The evidence is kept
  and decays as usual, so what's left of it counts again if the task wakes.
- Larger groups choose their nodes first. A group takes the cheapest of the nodes that seat the most of
  it, leaning toward where it already runs: a node's distance to the members counts a quarter as much
  as its cost.
- A node seats a group's pinned members that run there, plus as many unpinned members as it has spare
  cores. A running pinned task's core is never spare, and a group that gathers uses up spare cores only
  for its unpinned members.
- A member's estimate is a quarter its own cost, a quarter its share of the group's, and half its cost
  once the pages have gathered.
- A group doesn't gather, and each member is costed by its own samples, with `--page-limit 0`, if every
  bank is full, or if its node couldn't hold half of its sampled pages. A page there counts as room if
  it was last sampled for a recently busy member of any group that runs on another node.
- Nor does it gather if that share of its pages is less than the share of its accesses that are near:
  each member's count for the node that it runs on, added up, over all of the members' counts. They're
  compared exactly, and equal shares gather. If no page that exists was last sampled for a member, any
  node has room, but the group still doesn't gather with `--page-limit 0` or while every bank is full.
- The report counts a hold or a refusal for each sample that would have moved a page, so one page can
  count many times. It gives the first reason that applies: held, a full bank, the rate limit.
- Sampling and deciding cost nothing, and links between nodes never get congested.
