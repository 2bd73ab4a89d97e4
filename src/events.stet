// What the kernel tells of a run: each event for the trace, and the tallies for the report.
import ./balancer
import ./scenario { NodeId, PageId, Prices, TaskId }

// What the kernel did, and how often a page that had earned a move was turned away.
pub data Activity {
  samples: Int = 0,
  page_moves: Int = 0,
  held: Int = 0,
  banks_full: Int = 0,
  over_limit: Int = 0,
  task_moves: Int = 0,
  swaps: Int = 0,
}

pub fn Activity.add(edit self, other: Activity) {
  @samples += other.samples
  @page_moves += other.page_moves
  @held += other.held
  @banks_full += other.banks_full
  @over_limit += other.over_limit
  @task_moves += other.task_moves
  @swaps += other.swaps
}

pub fn Activity.count_steps(edit self, steps: [balancer.Step]) {
  swaps = steps.count(step => step.partner is not none)
  @swaps += swaps
  @task_moves += steps.size - swaps
}

// Returns the nanoseconds that were spent on moving pages.
pub fn Activity.page_time(self, prices: Prices) -> i128 { i128(@page_moves) * prices.page_move }

pub fn Activity.tasks_moved(self) -> Int { @task_moves + 2 * @swaps }

// Returns the nanoseconds that were spent on moving tasks.
pub fn Activity.task_time(self, prices: Prices) -> i128 { i128(@tasks_moved()) * prices.task_move }

// How many arrivals didn't get the node that they wanted. `pinned` has the pinned tasks among them,
// each with the node that it got.
pub data Elsewhere { pages: Int = 0, tasks: Int = 0, pinned: Map<TaskId, NodeId> = Map() }

// Something that the kernel saw or did.
pub type Event =
  | sample(task: TaskId, node: NodeId, page: PageId, home: NodeId)
  | page_move(page: PageId, from: NodeId, to: NodeId)
  | step(balancer.Step)
  | start(task: TaskId, node: NodeId)
  | end(task: TaskId)
  | allocate(region: Size, pages_by_node: List<Size>)
  | free(region: Size)
