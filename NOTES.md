# Notes

## Open questions
- The spec doesn't say what the rate limit counts. Pages and tasks each get a limit for every tick,
  and a swap counts as one task move, so that a limit of 1 doesn't rule swaps out.
- "Two consecutive samples" is read as two samples of that page, however long apart and from
  whichever tasks, as long as both ran on the same node.
- "A few bytes per page" is read as four. That allows 255 nodes and 65,535 tasks, and a scenario with
  more is refused.

## Rules that must always hold
A *node* is a group of cores with its memory bank.

1. A page moves only after two consecutive samples of it come from the same distant node, and it
   moves to that node.
2. Two tasks swap only when their combined estimated cost falls.
3. No memory bank holds more pages than its capacity.
4. Every page has exactly one home.
5. No tick moves more pages or tasks than the rate limits allow.
6. No node runs more tasks than it has cores.
7. The report is honest: it counts every access and charges for every move, and it compares them with
   the very same accesses on a machine where nothing moves.
