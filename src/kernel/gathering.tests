import ../helpers { steady }
import ../parser

fn two_nodes(cores: Size) -> Text {
  "node 0 cores {cores} pages 9 distances 10 30\nnode 1 cores {cores} pages 9 distances 30 10"
}

// `running_on`, `own` and `accesses` are by task. A task that runs on no node is yet to come.
data Situation {
  machine: Text,
  groups: List<Group>,
  running_on: List<NodeId?>,
  own: List<List<Cost>>,
  accesses: List<Size>,
  pinned: List<Int> = [],
}

// The tasks have no pages, so any node has room for a group.
fn Situation.estimates(self) -> Estimates {
  from constants

  var text = "ticks 2\n{@machine}"
  for task, place in @running_on {
    text.add(
      if place is some(node) { "\ntask {task} on {node}" } else { "\ntask {task} from 2 to 2 on 1" }
    )
    if @pinned.has(task) { text.add(" pinned") }
  }

  plan = parser.parse(text)
  tuning = Tuning { sample_every: 1, half_life: 1, page_limit: 1, task_limit: 1 }
  var system = Kernel.new(plan, tuning)
  system.groups = @groups
  for task, accesses in @accesses {
    for _ in 0..accesses { system.counts.record(TaskId(task), home: 0) }
  }

  own = ByPosition<List<Cost>> { items: @own }
  Estimates.new(steady(@own.size), plan.nodes, own, system.choose_gatherings(own))
}

fn costs_by_task(estimates: Estimates) -> List<[Cost; 2]> {
  estimates.tasks.ids.map(task => [
    estimates.cost(TaskId(task), 0),
    estimates.cost(TaskId(task), 1),
  ])
}

test "members are costed by their group and their own pages, whoever they swap with" {
  estimates = Situation {
    machine: two_nodes(4),
    groups: [[0, 1]],
    running_on: [0, 0, 0, 0],
    own: [[10, 30], [90, 30], [70, 130], [0, 0]],
    accesses: [1, 3, 5, 0],
  }.estimates()

  // Each access of the group costs 25 or 15 now, and 30 or 10 once its pages are on node 1.
  expect costs_by_task(estimates) == [[23, 16], [86, 33], [70, 130], [0, 0]]
  expect estimates.pair_cost(0, 0, 2, 1) == 23 + 130
  expect estimates.pair_cost(0, 0, 1, 1) == 23 + 33
  expect estimates.gain(0, from: 0, to: 1) == 7 and estimates.gain(0, from: 1, to: 0) == -7
}

test "evenly split groups gather on different nodes if one can't seat both" {
  tight = Situation {
    machine: two_nodes(3),
    groups: [[0, 1], [2, 3, 4]],
    running_on: [0, 1, 0, 0, 1],
    own: List.filled(5, [20, 20]),
    accesses: [1, 1, 1, 1, 1],
  }

  expect costs_by_task(tight.estimates()) == [[25, 15], [25, 15], [15, 25], [15, 25], [15, 25]]
  roomy = Situation { ..tight, machine: two_nodes(5) }
  expect costs_by_task(roomy.estimates()).all(costs => costs == [15, 25])
}

// Only node 1 can seat the group, and its pages are on node 0. Each task has made one access.
test "a member is costed by the distance to its gathering node, and not back from it" {
  estimates = Situation {
    machine: "node 0 cores 1 pages 9 distances 10 100\nnode 1 cores 2 pages 9 distances 40 20",
    groups: [[0, 1]],
    running_on: [0, 1],
    own: [[10, 40], [10, 40]],
    accesses: [1, 1],
  }.estimates()

  expect estimates.cost(0, node: 0) == (10 + 100) / 2
  expect estimates.cost(0, node: 1) == (40 + 20) / 2
}

// Returns the node that each task is drawn to. All of their samples favor node 1 a little.
fn drawn_to(cores: Size, groups: [Group], running_on: [NodeId?], pinned: [Int]) -> List<Int> {
  estimates = Situation {
    machine: two_nodes(cores),
    groups,
    running_on,
    own: List.filled(running_on.size, [23, 17]),
    accesses: List.filled(running_on.size, 1),
    pinned,
  }.estimates()

  costs_by_task(estimates).map(costs => if costs[0] < costs[1] { 0 } else { 1 })
}

test "a pinned member is seated only where it runs, and cost decides between equals" {
  expect drawn_to(cores: 3, groups: [[0, 1, 2]], running_on: [0, 1, 1], pinned: []) == [1, 1, 1]
  expect drawn_to(cores: 3, groups: [[0, 1, 2]], running_on: [0, 1, 1], pinned: [0]) == [0, 0, 0]
  expect drawn_to(cores: 3, groups: [[0, 1, 2]], running_on: [0, 1, 1], pinned: [0, 1]) == [1, 1, 1]
}

test "a pinned outsider's core is spare only while it isn't running" {
  expect drawn_to(cores: 2, groups: [[0, 1]], running_on: [0, 0, 1], pinned: [2]) == [0, 0, 1]
  expect drawn_to(cores: 2, groups: [[0, 1]], running_on: [0, 0, none], pinned: [2]) == [1, 1, 1]
}

test "a group that gathers doesn't use up a second core for its pinned member" {
  expect drawn_to(cores: 4, groups: [[0, 1], [2, 3]], running_on: [1, 1, 0, 0], pinned: [0])
    == [1, 1, 1, 1]
  expect drawn_to(cores: 3, groups: [[0, 1], [2, 3]], running_on: [1, 1, 0, 0], pinned: [0])
    == [1, 1, 0, 0]
}
