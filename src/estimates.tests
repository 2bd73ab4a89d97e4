import ./helpers { steady }

fn two_nodes(cores: Size) -> List<Node> {
  [
    Node { name: "a", cores, capacity: 0, distances: [10, 30] },
    Node { name: "b", cores, capacity: 0, distances: [30, 10] },
  ]
}

test "members are costed by their group and their own pages, whoever they swap with" {
  own: List<List<Cost>> = [[10, 30], [90, 30], [70, 130], [0, 0]]
  estimates = Estimates.new(
    steady(own.size),
    two_nodes(4),
    own,
    accesses: [1, 3, 5, 0],
    groups: [[0, 1]],
    running_on: [0; 4],
    is_pinned: [false; 4],
    can_gather: (_, _) => true,
  )

  // Each access of the group costs 25 or 15 now, and 30 or 10 once its pages are on node b.
  expect estimates.by_position == [[23, 16], [86, 33], [70, 130], [0, 0]]
  expect estimates.pair_cost(0, 0, 2, 1) == 23 + 130
  expect estimates.pair_cost(0, 0, 1, 1) == 23 + 33
  expect estimates.gain(0, from: 0, to: 1) == 7 and estimates.gain(0, from: 1, to: 0) == -7
}

test "evenly split groups gather on different nodes if one can't seat both" {
  own: List<List<Cost>> = List.filled(5, [20, 20])
  tight = Estimates.new(
    steady(own.size),
    two_nodes(3),
    own,
    accesses: [1; 5],
    groups: [[0, 1], [2, 3, 4]],
    running_on: [0; 5],
    is_pinned: [false; 5],
    can_gather: (_, _) => true,
  )
  expect tight.by_position == [[25, 15], [25, 15], [15, 25], [15, 25], [15, 25]]
  roomy = Estimates.new(
    steady(own.size),
    two_nodes(5),
    own,
    accesses: [1; 5],
    groups: [[0, 1], [2, 3, 4]],
    running_on: [0; 5],
    is_pinned: [false; 5],
    can_gather: (_, _) => true,
  )
  expect roomy.by_position.all(costs => costs == [15, 25])
}

// Only node b can seat the group, and its pages are on a. Each task has made one access.
test "a member is costed by the distance to its gathering node, and not back from it" {
  nodes = [
    Node { name: "a", cores: 1, capacity: 9, distances: [10, 100] },
    Node { name: "b", cores: 2, capacity: 9, distances: [40, 20] },
  ]
  own: List<List<Cost>> = [[10, 40], [10, 40]]
  estimates = Estimates.new(
    steady(own.size),
    nodes,
    own,
    accesses: [1, 1],
    groups: [[0, 1]],
    running_on: [0, 1],
    is_pinned: [false; 2],
    can_gather: (_, _) => true,
  )
  expect estimates.cost(0, node: 0) == (10 + 100) / 2
  expect estimates.cost(0, node: 1) == (40 + 20) / 2
}

// Returns the node that each task is drawn to. All of their samples favor node b a little.
fn drawn_to(cores: Size, groups: [Group], running_on: [NodeId?], pinned: [Int]) -> Text {
  tasks = running_on.size
  own: List<List<Cost>> = List.filled(tasks, [23, 17])
  estimates = Estimates.new(
    steady(own.size),
    two_nodes(cores),
    own,
    accesses: List.filled(tasks, 1),
    groups,
    running_on,
    is_pinned: List.filled_by(tasks, task => pinned.has(task)),
    can_gather: (_, _) => true,
  )
  estimates.by_position.map(costs => if costs[0] < costs[1] { "a" } else { "b" }).join(" ")
}

test "a pinned member is seated only where it runs, and cost decides between equals" {
  expect drawn_to(cores: 3, groups: [[0, 1, 2]], running_on: [0, 1, 1], pinned: []) == "b b b"
  expect drawn_to(cores: 3, groups: [[0, 1, 2]], running_on: [0, 1, 1], pinned: [0]) == "a a a"
  expect drawn_to(cores: 3, groups: [[0, 1, 2]], running_on: [0, 1, 1], pinned: [0, 1]) == "b b b"
}

test "a pinned outsider's core is spare only while it isn't running" {
  expect drawn_to(cores: 2, groups: [[0, 1]], running_on: [0, 0, 1], pinned: [2]) == "a a b"
  expect drawn_to(cores: 2, groups: [[0, 1]], running_on: [0, 0, none], pinned: [2]) == "b b b"
}

test "a group that gathers doesn't use up a second core for its pinned member" {
  expect drawn_to(cores: 4, groups: [[0, 1], [2, 3]], running_on: [1, 1, 0, 0], pinned: [0])
    == "b b b b"
  expect drawn_to(cores: 3, groups: [[0, 1], [2, 3]], running_on: [1, 1, 0, 0], pinned: [0])
    == "b b a a"
}
