import ./helpers { costing }
import ./parser

// Tasks 0 and 1 fill node 0. Task 2 is on node 1, beside a free core. A move costs 10.
fn three_tasks(move_limit: Size, pins_first: Bool = false) -> Placement {
  plan = parser.parse("""
    ticks 1
    task-move 10
    node a cores 2 pages 0 distances 1 2
    node b cores 2 pages 0 distances 2 1
    task t0 on a {if pins_first { "pinned" } else { "" }}
    task t1 on a
    task t2 on b
    """)
  Placement.new(plan, move_limit)
}

test "a move needs a free core, and has to save more than it costs" {
  var placement = three_tasks(move_limit: 9)
  estimates = costing([[50, 40], [50, 39], [0, 99]])
  expect not placement.try_move(estimates, 2, to: 0)
  expect not placement.try_move(estimates, 0, to: 1)
  expect placement.try_move(estimates, 1, to: 1)
  expect placement.try_move(estimates, 2, to: 0)
  expect placement.nodes == [0, 1, 0]
}

test "a swap may cost one task, if the other gains more than that and both moves" {
  var placement = three_tasks(move_limit: 9)
  estimates = costing([[0, 80], [0, 79], [0, 100]])
  expect not placement.try_swap(estimates, 0, 2)
  expect not placement.try_swap(estimates, 0, 1) and not placement.try_swap(estimates, 2, 2)
  expect placement.try_swap(estimates, 1, 2)
  expect not placement.try_swap(estimates, 1, 2)
  expect placement.nodes == [0, 1, 0]
}

test "a pinned task isn't moved or swapped, however well that would pay" {
  var placement = three_tasks(move_limit: 9, pins_first: true)
  estimates = costing([[99, 0], [99, 0], [0, 99]])
  expect not placement.try_move(estimates, 0, to: 1)
  expect not placement.try_swap(estimates, 0, 2) and not placement.try_swap(estimates, 2, 0)
  expect placement.try_swap(estimates, 1, 2)
  expect placement.nodes == [0, 1, 0] and placement.moves_this_tick == 1
}

test "moves and swaps share one limit for each tick" {
  var placement = three_tasks(move_limit: 1)
  estimates = costing([[99, 0], [99, 0], [0, 99]])
  expect placement.try_swap(estimates, 0, 2)
  expect not placement.try_move(estimates, 1, to: 1)
  placement.start_tick()
  expect placement.try_move(estimates, 1, to: 1)
}

test "a task that ends frees its core, even at the limit on moves" {
  var placement = three_tasks(move_limit: 0)
  placement.end_task(1)
  expect placement.nodes == [0, none, 1] and placement.has_free_core(0)
}

// From a, nodes c and d are equally near, and b is far. From the others, b would seem nearest.
test "a task starts on its own node, or on the nearest with a free core, and that's no move" {
  plan = parser.parse("""
    ticks 2
    node a cores 1 pages 0 distances 1 9 5 5
    node b cores 1 pages 0 distances 2 1 9 9
    node c cores 1 pages 0 distances 9 2 1 9
    node d cores 1 pages 0 distances 8 2 9 1
    task 0 from 2 to 2 on a
    task 1 from 2 to 2 on a
    task 2 from 2 to 2 on a
    task 3 from 2 to 2 on a
    """)
  var placement = Placement.new(plan, move_limit: 0)
  for task in 0..4 { _ = placement.start_task(plan, TaskId(task)) }
  expect placement.nodes == [0, 2, 3, 1] and placement.moves_this_tick == 0
}
