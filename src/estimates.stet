// What the kernel expects each task to cost on each node, in nanoseconds.
//
// A task that works alone is costed by its own recent accesses. A group's member is costed halfway
// between its share of the group's recent accesses, and what they'd cost once the group's pages had
// gathered on one node. The first part makes all the members want the same node, even one whose
// private pages are elsewhere. The second ends the stalemate of a group that's evenly split.
import ./scenario { Node, NodeId, TaskId }

// `own` and `pooled` are by task and node, and are the same for a task that works alone.
pub type Estimates { groups: List<Size>, own: List<List<Int>>, pooled: List<List<Int>> }

// The members' accesses and their costs on each node are added together.
type Group { members: List<Size>, accesses: Int, costs: List<Int> }

// `own` has the cost of each task's recent accesses, `accesses` how many there were, and
// `running_on` where each task is now.
pub fn Estimates.new(
  nodes: [Node],
  take own: List<List<Int>>,
  accesses: [Int],
  groups: [Size],
  running_on: [NodeId],
) -> Estimates {
  // A task that works alone is costed by its own accesses, and by nothing else.
  claim result.own == old own and result.groups == groups
  claim keeps_loners(result.pooled, result.own, groups)

  var pooled = copy own, spare_cores = nodes.map(node => node.cores)
  for group in largest_first(own, accesses, groups) {
    remoteness = nodes.map(
      node => group.members.sum(task => accesses[task] * node.distances[running_on[task]])
    )
    gathering = group.reserve_node(edit spare_cores, remoteness)
    for task in group.members {
      for id, node in nodes {
        share = Int(i128(group.costs[id]) * accesses[task] / group.accesses)
        pooled[task][id] = (share + accesses[task] * node.distances[gathering]) / 2
      }
    }
  }

  Estimates { groups, own, pooled }
}

spec fn has_company(task: Int, groups: [Size]) -> Bool {
  any other, group in groups { other != task and groups.get(task) == group }
}

spec fn keeps_loners(pooled: [List<Int>], own: [List<Int>], groups: [Size]) -> Bool {
  pooled.size == own.size
    and every task, costs in pooled { has_company(task, groups) or costs == own[task] }
}

// Returns the busy groups of two or more. They aren't ordered by how busy they are, since chance
// would reorder equals from tick to tick, and they'd keep taking each other's nodes.
fn largest_first(own: [List<Int>], accesses: [Int], groups: [Size]) -> List<Group> {
  claim every group in result {
    every task in group.members { has_company(task, groups) }
  }

  var members_by_group = Map<Size, List<Size>>(), found = List<Group>()
  for task, group in groups {
    invariant every id, members in members_by_group {
      (every member in members { member < task and groups[member] == id })
        and if members.size >= 2 { members[0] != members[1] }
    }

    members_by_group.get_or_insert(group, []).push(task)
  }

  for group, members in members_by_group {
    invariant every busy in found {
      every task in busy.members { has_company(task, groups) }
    }

    total = members.sum(task => accesses[task])
    if members.size < 2 or total == 0 { continue }
    prove groups[members[0]] == group and groups[members[1]] == group
    costs = List.filled_by(own[group].size, node => members.sum(task => own[task][node]))
    found.push(Group { members, accesses: total, costs })
  }

  found.sort_by(group => -group.members.size)
  found
}

// Chooses the node where the group should gather: the cheapest of those that seat the most of it.
// A node's `remoteness` from where the members run counts a quarter as much as its cost. Otherwise
// chance would decide afresh in each tick while the pages were evenly split, and the whole group
// would keep changing sides.
fn Group.reserve_node(self, edit spare_cores: [Size], remoteness: [Int]) -> Size {
  ranks = List.filled_by(
    @costs.size,
    node => (-min(spare_cores[node], @members.size), @costs[node] + remoteness[node] / 4),
  )
  best = ranks.find_min_by(rank => rank) else panic("a machine has a node")
  spare_cores[best] -= min(spare_cores[best], @members.size)
  best
}

pub fn Estimates.cost(self, task: TaskId, node: NodeId) -> Int { @pooled[task][node] }

// Returns the combined cost of all the tasks, when each is on its node in `nodes`.
pub spec fn Estimates.total(self, nodes: [NodeId]) -> Int {
  range_list(0, nodes.size).sum(task => @pooled.get(task)?.get(nodes.get(task) else 0) else 0)
}

// Returns the combined cost of two tasks that might swap. Swapping two members brings their group
// no closer together, so then what counts is which of them is nearer to its own pages.
pub fn Estimates.pair_cost(self, a: TaskId, a_node: NodeId, b: TaskId, b_node: NodeId) -> Int {
  if @groups[a] == @groups[b] { return @own[a][a_node] + @own[b][b_node] }
  @cost(a, a_node) + @cost(b, b_node)
}

// Returns the most that a task could gain by leaving one node for another, in a move or any swap.
pub fn Estimates.gain(self, task: TaskId, from: NodeId, to: NodeId) -> Int {
  max(@cost(task, from) - @cost(task, to), @own[task][from] - @own[task][to])
}
