// How often each task was recently seen touching each node's memory.
import ./roster { ByPosition, Roster }
import ./scenario { Cost, Node, NodeId, TaskId }

pub type Counts { by_task: List<List<Size>> }

pub fn Counts.new(tasks: Size, nodes: Size) -> Counts {
  Counts { by_task: List.filled(tasks, List.filled(nodes, Size(0))) }
}

pub fn Counts.record(edit self, task: TaskId, home: NodeId) {
  claim @by_task.size == (old @by_task).size
  claim every id, row in old @by_task {
    @by_task[id].size == row.size and every node, count in row {
      @by_task[id][node] == count + Int(id == task and node == home)
    }
  }

  @by_task[task][home] += 1
}

// A task that's yet to come has no counts, and those of one that has left are never read again.
pub fn Counts.halve(edit self, tasks: Roster) {
  // No count is missed, and each is rounded down, so that an idle task's fall to nothing.
  claim @by_task.size == (old @by_task).size
  claim every task, row in old @by_task {
    @by_task[task].size == row.size and every node, count in row {
      @by_task[task][node] == if tasks.ids.any(each => each == task) { count / 2 } else { count }
    }
  }

  for done, task in tasks.ids {
    invariant every id, row in old @by_task {
      @by_task[id].size == row.size and every node, count in row {
        @by_task[id][node]
          == if tasks.ids[..done].any(each => each == id) { count / 2 } else { count }
      }
    }

    // The roster lists no task twice.
    prove tasks.ids[..done].count(each => each == task) == 0 by {
      prove tasks.ids.count(each => each == task) == Int(tasks.lifetimes[task].has(tasks.tick))
    }

    halve_each(edit @by_task[task])
  }
}

fn halve_each(edit counts: List<Size>) {
  claim counts.size == (old counts).size
  claim every node, count in old counts { counts[node] == count / 2 }

  for edit count in counts { count /= 2 }
}

pub fn Counts.on(self, task: TaskId, home: NodeId) -> Int { @by_task[task][home] }

pub fn Counts.total(self, task: TaskId) -> Int { @by_task[task].sum() }

// Returns a task's recent accesses. Each sample stands for `sample_every` of them.
pub fn Counts.accesses(self, task: TaskId, sample_every: Size) -> Int {
  @total(task) * sample_every
}

// Returns, for each of these tasks and each node, the nanoseconds that the task's recent accesses
// would have taken from that node.
pub fn Counts.costs(
  self,
  tasks: Roster,
  nodes: [Node],
  sample_every: Size,
) -> ByPosition<List<Cost>> {
  require tasks.lifetimes.size == @by_task.size
  claim result.items.size == tasks.ids.size
  claim every position, costs in result.items {
    are_costs_of(costs, @by_task[tasks.ids[position]], nodes, sample_every)
  }

  ByPosition<List<Cost>>.filled_by(tasks.ids, task => {
    row = @by_task[task]
    var costs = List.filled(nodes.size, Cost(0))
    for home, count in row {
      if count == 0 { continue }
      for id, node in nodes {
        costs[id] += Cost(count) * sample_every * node.distances[home]
      }
    }

    costs
  })
}

// Whether each node's cost is that of the counted accesses, going from that node to their homes.
spec fn are_costs_of(costs: [Cost], counts: [Size], nodes: [Node], sample_every: Int) -> Bool {
  costs.size == nodes.size
    and every id, node in nodes { costs[id] == cost_from(node, counts, sample_every) }
}

spec fn cost_from(node: Node, counts: [Size], sample_every: Int) -> Int {
  count = counts.last() else return 0
  home = counts.size - 1
  cost_from(node, counts[..home], sample_every)
    + count * sample_every * (node.distances.get(home) else 0)
}

test "costs follow the counts, which decay to nothing" {
  nodes = [
    Node { name: "a", cores: 1, capacity: 1, distances: [1, 30] },
    Node { name: "b", cores: 1, capacity: 1, distances: [20, 2] },
  ]
  tasks = Roster.new([scenario.Lifetime {}, scenario.Lifetime {}], ticks: 1)
  var counts = Counts.new(tasks: 2, nodes: 2)
  for home in [NodeId(0), 1, 1, 1] { counts.record(1, home) }
  expect counts.costs(tasks, nodes, sample_every: 10).items == [[0, 0], [910, 260]]
  expect counts.accesses(0, sample_every: 10) == 0 and counts.accesses(1, sample_every: 10) == 40
  counts.halve(tasks)
  expect counts.costs(tasks, nodes, sample_every: 10).items == [[0, 0], [300, 20]]
  counts.halve(tasks)
  expect counts.costs(tasks, nodes, sample_every: 10).items == [[0, 0], [0, 0]]
}
