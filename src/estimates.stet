// What the kernel expects each task to cost on each node, in nanoseconds.
//
// A task that works alone is costed by its own recent accesses. For a group's member, those are a
// quarter of the cost, so that members that can't all sit together sit near their own pages. A
// quarter is its share of the group's accesses, which draws all the members to the same node. Half
// is what its accesses would cost once the group's pages had gathered on one node, which ends the
// stalemate of a group that's evenly split.
import ./roster { Roster }
import ./scenario { Cost, Node, NodeId, TaskId }
import ./sharing { Group }

// A task has one cost on each node, whoever its partner is, or swaps could undo each other.
pub type Estimates { pub readonly tasks: read Roster, by_position: List<List<Cost>> }

// The members' accesses and their costs on each node are added together.
type Demand { members: List<Size>, accesses: Int, costs: List<Cost> }

// `own` has the cost of each task's recent accesses, `accesses` how many there were, and
// `running_on` where each task is now. `can_gather` is asked about a group's members and its node,
// and if it says no, they're costed as if they worked alone. All of these go by a task's position
// in `tasks`.
pub fn Estimates.new(
  tasks: Roster,
  nodes: [Node],
  take own: List<List<Cost>>,
  accesses: [Int],
  groups: [Group],
  running_on: [NodeId?],
  is_pinned: [Bool],
  can_gather: fn([Size], NodeId) -> Bool,
) -> Estimates {
  from tasks

  // A task that works alone is costed by its own accesses, and by nothing else.
  claim keeps_loners(result.by_position, old own, tasks, groups)

  busy = largest_first(tasks, own, accesses, groups)
  var pooled = own, spare_cores = unpinned_cores(nodes, running_on, is_pinned)
  for group in busy {
    var remoteness = List.filled(nodes.size, Cost(0))
    var pinned_on = List.filled(nodes.size, 0), unpinned = 0
    for task in group.members {
      place = running_on[task] else panic("a task that isn't running is in no group")
      if is_pinned[task] { pinned_on[place] += 1 } else { unpinned += 1 }
      for id, node in nodes {
        remoteness[id] += Cost(accesses[task]) * node.distances[place]
      }
    }

    gathering =
      group.best_node(remoteness, node => pinned_on[node] + min(spare_cores[node], unpinned))
    if not can_gather(group.members, NodeId(gathering)) { continue }

    spare_cores[gathering] -= min(spare_cores[gathering], unpinned)
    for task in group.members {
      for id, node in nodes {
        share = group.costs[id] * accesses[task] / group.accesses
        gathered = Cost(accesses[task]) * node.distances[gathering]
        pooled[task][id] = (pooled[task][id] + share + 2 * gathered) / 4
      }
    }
  }

  Estimates { tasks, by_position: pooled }
}

// Returns how many of each node's cores aren't running a pinned task.
fn unpinned_cores(nodes: [Node], running_on: [NodeId?], is_pinned: [Bool]) -> List<Size> {
  var cores = nodes.map(node => node.cores)
  for task, place in running_on {
    if is_pinned[task] and place is some(node) { cores[node] -= 1 }
  }

  cores
}

spec fn keeps_loners(
  pooled: [List<Cost>],
  own: [List<Cost>],
  tasks: Roster,
  groups: [Group],
) -> Bool {
  pooled.size == own.size and every position, costs in pooled {
    groups.any(group => group.any(task => tasks.find(task) == position)) or costs == own[position]
  }
}

// Returns the busy groups of two or more. They aren't ordered by how busy they are, since chance
// would reorder equals from tick to tick, and they'd keep taking each other's nodes.
fn largest_first(
  tasks: Roster,
  own: [List<Cost>],
  accesses: [Int],
  groups: [Group],
) -> List<Demand> {
  var found = List<Demand>()
  for group in groups {
    members = group.map(task => tasks.position_of(task))
    total = members.sum(position => accesses[position])
    if total == 0 { continue }
    costs = List.filled_by(own[0].size, node => members.sum(position => own[position][node]))
    found.push(Demand { members, accesses: total, costs })
  }

  found.sort_by(group => -group.members.size)
  found
}

// Chooses the node where the group should gather: the cheapest of those that seat the most of it.
// A node's `remoteness` from where the members run counts a quarter as much as its cost. Otherwise
// chance would decide afresh in each tick while the pages were evenly split, and the whole group
// would keep changing sides.
fn Demand.best_node(self, remoteness: [Cost], seats: fn(Size) -> Int) -> Size {
  ranks = List.filled_by(@costs.size, node => (-seats(node), @costs[node] + remoteness[node] / 4))
  ranks.find_min_by(rank => rank) else panic("a machine has a node")
}

pub fn Estimates.cost(self, task: TaskId, node: NodeId) -> Cost {
  @by_position[@tasks.position_of(task)][node]
}

// Returns the combined cost of all the tasks that run, when each is on its node in `nodes`.
pub spec fn Estimates.total(self, nodes: [NodeId?]) -> Int {
  range_list(0, nodes.size).sum(task => @cost_at(task, nodes.get(task) else none))
}

spec fn Estimates.cost_at(self, task: Int, place: NodeId?) -> Int {
  node = place else return 0
  position = @tasks.find(task) else return 0
  @by_position.get(position)?.get(node) else 0
}

pub fn Estimates.pair_cost(self, a: TaskId, a_node: NodeId, b: TaskId, b_node: NodeId) -> Cost {
  @cost(a, a_node) + @cost(b, b_node)
}

// Returns what a task would gain by leaving one node for another, before paying for the move.
pub fn Estimates.gain(self, task: TaskId, from: NodeId, to: NodeId) -> Cost {
  @cost(task, from) - @cost(task, to)
}
