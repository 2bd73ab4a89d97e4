// What the kernel expects each task to cost on each node, in nanoseconds.
//
// A task is costed by its own recent accesses, unless its group gathers. Then those are a quarter
// of the cost, so that members that can't all sit together sit near their own pages. A quarter is
// its share of the group's accesses, which draws all the members to the same node. Half is what its
// accesses would cost once the group's pages had gathered on one node, which ends the stalemate of
// a group that's evenly split.
import ./roster { ByPosition, Roster }
import ./scenario { Cost, Node, NodeId, TaskId }

// A task has one cost on each node, whoever its partner is, or swaps could undo each other.
pub type Estimates { pub readonly tasks: read Roster, by_position: ByPosition<List<Cost>> }

pub data Member { task: TaskId, accesses: Int }

// A group's recent accesses, and what they would cost on each node, added up over its members.
pub data Demand { members: List<Member>, accesses: Int, costs: List<Cost> }

// A group that's drawn to a node.
pub data Gathering { demand: Demand, node: NodeId }

// `own` has what each task's recent accesses would cost on each node.
pub fn Estimates.new(
  tasks: Roster,
  nodes: [Node],
  take own: ByPosition<List<Cost>>,
  gatherings: [Gathering],
) -> Estimates {
  from tasks

  // A task that doesn't gather with others is costed by its own accesses, and by nothing else.
  claim keeps_loners(result.by_position.items, (old own).items, tasks, gatherings)

  var pooled = own
  for gathering in gatherings {
    demand = gathering.demand
    for member in demand.members {
      edit costs = pooled[tasks.position_of(member.task)]
      for id, node in nodes {
        share = demand.costs[id] * member.accesses / demand.accesses
        gathered = Cost(member.accesses) * node.distances[gathering.node]
        costs[id] = (costs[id] + share + 2 * gathered) / 4
      }
    }
  }

  Estimates { tasks, by_position: pooled }
}

spec fn keeps_loners(
  pooled: [List<Cost>],
  own: [List<Cost>],
  tasks: Roster,
  gatherings: [Gathering],
) -> Bool {
  pooled.size == own.size and every position, costs in pooled {
    costs == own[position] or (tasks.ids.get(position) is some(task) and gathers(task, gatherings))
  }
}

pub spec fn gathers(task: Int, gatherings: [Gathering]) -> Bool {
  any gathering in gatherings {
    any member in gathering.demand.members { member.task == task }
  }
}

pub fn Estimates.cost(self, task: TaskId, node: NodeId) -> Cost {
  @by_position[@tasks.position_of(task)][node]
}

// Returns the combined cost of all the tasks that run, when each is on its node in `nodes`.
pub spec fn Estimates.total(self, nodes: [NodeId?]) -> Int {
  range_list(0, nodes.size).sum(task => @cost_at(task, nodes.get(task) else none))
}

spec fn Estimates.cost_at(self, task: Int, place: NodeId?) -> Int {
  node = place else return 0
  position = @tasks.find(task) else return 0
  @by_position.items.get(Int(position))?.get(node) else 0
}

pub fn Estimates.pair_cost(self, a: TaskId, a_node: NodeId, b: TaskId, b_node: NodeId) -> Cost {
  @cost(a, a_node) + @cost(b, b_node)
}

// Returns what a task would gain by leaving one node for another, before paying for the move.
pub fn Estimates.gain(self, task: TaskId, from: NodeId, to: NodeId) -> Cost {
  @cost(task, from) - @cost(task, to)
}
