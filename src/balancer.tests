import ./helpers { ZeroToTwo, costing }
import ./parser

// Puts the tasks on three nodes of two cores each. A move costs 10.
fn placed(nodes: [NodeId], move_limit: Size = 9) -> Placement {
  var text = """
    ticks 1
    task-move 10
    node 0 cores 2 pages 0 distances 1 2 2
    node 1 cores 2 pages 0 distances 2 1 2
    node 2 cores 2 pages 0 distances 2 2 1
    """
  for task, node in nodes { text.add("\ntask {task} on {node}") }
  Placement.new(parser.parse(text), move_limit)
}

test "a task swaps with the partner that makes it pay best" {
  var placement = placed([0, 1, 1])
  expect rebalance(
    edit placement,
    costing([[100, 0, 100], [30, 0, 0], [5, 0, 0]]),
    _ => false,
  ).steps == [Step { task: 0, from: 0, to: 1, partner: 2, profit: 75 }]
  expect placement.nodes == [1, 1, 0]
}

test "a task takes its second choice if nobody will give up its first" {
  var placement = placed([0, 1, 1])
  expect rebalance(
    edit placement,
    costing([[100, 0, 50], [99, 0, 99], [99, 0, 99]]),
    _ => false,
  ).steps == [Step { task: 0, from: 0, to: 2, partner: none, profit: 40 }]
}

test "the limit goes to the task with the most to gain, and to the earlier of equals" {
  var placement = placed([0, 0, 1], move_limit: 1)
  round = rebalance(edit placement, costing([[50, 50, 0], [90, 90, 0], [90, 90, 0]]), _ => false)
  expect placement.nodes == [0, 2, 1] and round.waiting == [2, 0]
}

// Task 0 is the keenest, but nobody will give up node 2. On node 1 it would just break even.
test "a task doesn't seek a swap that only its partner would profit by" {
  var placement = placed([0, 0, 1, 2, 2])
  estimates = costing([[100, 90, 0], [0, 999, 999], [0, 50, 50], [999, 999, 0], [999, 999, 0]])
  expect rebalance(edit placement, estimates, _ => false).steps
    == [Step { task: 2, from: 1, to: 0, partner: 0, profit: 40 }]
}

data Sketch { node: ZeroToTwo, costs: [u8; 3] }

test "each step lowers the total by its profit, and one is taken if any would pay" (
  sketches: List<Sketch>,
) {
  var nodes = List<NodeId>(), own = List<List<Cost>>()
  for sketch in sketches {
    if nodes.count(node => node == sketch.node) == 2 { continue }
    nodes.push(NodeId(sketch.node))
    own.push(sketch.costs.map(cost => Cost(cost)))
  }

  var could_gain = false
  for a, from in nodes {
    for to in 0..3 {
      gain = own[a][from] - own[a][to]
      if nodes.count(node => node == to) < 2 and gain > 10 { could_gain = true }
      for b, node in nodes {
        if node == to and gain + own[b][to] - own[b][from] > 20 { could_gain = true }
      }
    }
  }

  var placement = placed(nodes)
  steps = rebalance(edit placement, costing(own), _ => false).steps
  expect steps.is_empty() == (not could_gain)

  var saved: Cost = 0
  for task, from in nodes {
    to = placement.node_of(TaskId(task))
    if to != from { saved += own[task][from] - own[task][to] - 10 }
  }

  expect saved == steps.sum(step => step.profit)
}
