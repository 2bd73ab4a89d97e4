// How often each task was recently seen touching each node's memory.
import ./scenario { Node, NodeId, TaskId }

pub type Counts { by_task: List<List<Size>> }

pub fn Counts.new(tasks: Size, nodes: Size) -> Counts {
  Counts { by_task: List.filled(tasks, List.filled(nodes, Size(0))) }
}

pub fn Counts.record(edit self, task: TaskId, home: NodeId) { @by_task[task][home] += 1 }

pub fn Counts.halve(edit self) {
  for edit row in @by_task {
    for edit count in row { count /= 2 }
  }
}

// Returns each task's recent accesses. Each sample stands for `sample_every` of them.
pub fn Counts.accesses(self, sample_every: Size) -> List<Int> {
  @by_task.map(row => row.sum() * sample_every)
}

// Returns, by task and node, the nanoseconds that the task's recent accesses would have taken from
// that node.
pub fn Counts.costs(self, nodes: [Node], sample_every: Size) -> List<List<Int>> {
  @by_task.map(row => {
    var costs = List.filled(nodes.size, 0)
    for home, count in row {
      if count == 0 { continue }
      for id, node in nodes { costs[id] += count * sample_every * node.distances[home] }
    }

    costs
  })
}

test "costs follow the counts, which decay to nothing" {
  nodes = [
    Node { name: "a", cores: 1, capacity: 1, distances: [1, 30] },
    Node { name: "b", cores: 1, capacity: 1, distances: [20, 2] },
  ]
  var counts = Counts.new(tasks: 2, nodes: 2)
  for home in [NodeId(0), 1, 1, 1] { counts.record(1, home) }
  expect counts.costs(nodes, sample_every: 10) == [[0, 0], [910, 260]]
  expect counts.accesses(sample_every: 10) == [0, 40]
  counts.halve()
  expect counts.costs(nodes, sample_every: 10) == [[0, 0], [300, 20]]
  counts.halve()
  expect counts.costs(nodes, sample_every: 10) == [[0, 0], [0, 0]]
}
