// Which node each task runs on. The balancer proposes moves and swaps, and only this module can
// make them, so the rules hold whatever is proposed.
import ./estimates { Estimates }
import ./scenario { Cost, NodeId, Scenario, TaskId, max_nodes }

pub data Cores { count: Size, busy: Size = 0 }

pub type Placement {
  pub readonly cores: List<Cores>,

  // By task. It's none before the task starts, and after it ends.
  pub readonly nodes: List<NodeId?>,

  // By task, whether or not it's running.
  pub readonly is_pinned: List<Bool>,
  pub readonly move_price: Size,
  pub readonly move_limit: Size,
  pub readonly moves_this_tick: Size = 0,
}
  // Each task that runs is on a node that exists, and no node runs more tasks than it has cores.
  claim every place in @nodes {
    if place is some(node) { node < @cores.size }
  }

  claim every id, cores in @cores { cores.busy == @nodes.count(node => node == id) }
  claim every cores in @cores { cores.busy <= cores.count }

  claim @is_pinned.size == @nodes.size

  // No tick has more moves and swaps than the limit.
  claim @moves_this_tick <= @move_limit

pub fn Placement.new(plan: Scenario, move_limit: Size) -> Placement {
  // Just the tasks of tick 1 are placed, each on the node that it's given.
  claim result.nodes.size == plan.tasks.size
  claim every id, task in plan.tasks {
    if task.life.has(1) { result.nodes[id] == task.node } else { result.nodes[id] is none }
  }

  claim every id, task in plan.tasks { result.is_pinned[id] == task.is_pinned }
  claim result.move_limit == move_limit and result.move_price == plan.prices.task_move
  claim result.moves_this_tick == 0
  claim result.cores.size == plan.nodes.size
  claim every id, node in plan.nodes { result.cores[id].count == node.cores }

  cores = plan.nodes.map(node => Cores { count: node.cores })
  nodes = List.filled<NodeId?>(plan.tasks.size, none)
  is_pinned = plan.tasks.map(task => task.is_pinned)
  var placement = Placement {
    cores,
    nodes,
    is_pinned,
    move_price: plan.prices.task_move,
    move_limit,
  }

  for id, task in plan.tasks {
    if task.life.has(1) { placement.seat(TaskId(id), task.node) }
  }

  placement
}

// Starts a task on its given node, or as near to that as a core is free. Returns where it runs.
pub fn Placement.start_task(edit self, plan: Scenario, task: TaskId) -> NodeId {
  require plan.nodes.size == @cores.size, @cores.size <= max_nodes

  // It passes over only nodes that have no free core.
  claim every node, cores in old @cores {
    if plan.comes_before(plan.tasks[task].node, node, result) { cores.busy == cores.count }
  }

  // It displaces no task, and it's no move.
  claim task < (old @nodes).size and (old @nodes)[task] is none
  claim @nodes == (old @nodes).with_item_at(task, result)
  claim @moves_this_tick == old @moves_this_tick and has_same_terms(self, old self)

  node = plan.node_for(plan.tasks[task].node, node => @has_free_core(node))
  @seat(task, node)
  node
}

fn Placement.seat(edit self, task: TaskId, node: NodeId) {
  require task < @nodes.size, @nodes[task] is none
  require node < @cores.size, @has_free_core(node)

  @cores[node].busy += 1
  @nodes[task] = node
}

pub fn Placement.end_task(edit self, task: TaskId) {
  claim task < (old @nodes).size and @nodes == (old @nodes).with_item_at(task, none)
  claim @moves_this_tick == old @moves_this_tick and has_same_terms(self, old self)

  @cores[@node_of(task)].busy -= 1
  @nodes[task] = none
}

pub fn Placement.node_of(self, task: TaskId) -> NodeId {
  @nodes[task] else panic("a task is only used while it runs")
}

pub fn Placement.has_free_core(self, node: NodeId) -> Bool {
  @cores[node].busy < @cores[node].count
}

pub fn Placement.is_at_limit(self) -> Bool { @moves_this_tick == @move_limit }

pub fn Placement.start_tick(edit self) {
  claim identical(self, Placement { ..old self, moves_this_tick: 0 })

  @moves_this_tick = 0
}

// Returns the nanoseconds that a move is expected to save, after paying for it.
pub fn Placement.move_profit(self, estimates: Estimates, task: TaskId, to: NodeId) -> Cost {
  estimates.cost(task, @node_of(task)) - estimates.cost(task, to) - @move_price
}

// Returns the nanoseconds that a swap is expected to save, after paying to move both tasks.
pub fn Placement.swap_profit(self, estimates: Estimates, a: TaskId, b: TaskId) -> Cost {
  (a_node, b_node) = (@node_of(a), @node_of(b))
  before = estimates.pair_cost(a, a_node, b, b_node)
  before - estimates.pair_cost(a, b_node, b, a_node) - 2 * @move_price
}

// Moves a task to a free core, unless it's pinned, that wouldn't pay or the limit has been reached.
pub fn Placement.try_move(edit self, estimates: Estimates, task: TaskId, to: NodeId) -> Bool {
  require task < @nodes.size, @nodes[task] is not none, to < @cores.size

  // Within the limit, an unpinned task takes a free core just when its cost falls by more than
  // moving it takes.
  spec may_move = old @moves_this_tick < old @move_limit
    and not (old @is_pinned)[task]
    and (old @cores)[to].busy < (old @cores)[to].count
  claim result
    == (may_move
      and estimates.cost(task, to) + @move_price < estimates.cost(task, (old self).node_of(task)))

  // The total of all the tasks' estimates says the same.
  claim if may_move {
    result
      == (estimates.total((old @nodes).with_item_at(task, to)) + @move_price
        < estimates.total(old @nodes))
  }

  claim @nodes == if result { (old @nodes).with_item_at(task, to) } else { old @nodes }
  claim @moves_this_tick == old @moves_this_tick + Int(result)
  claim has_same_terms(self, old self)

  if @is_pinned[task] or @is_at_limit() or not @has_free_core(to) { return false }
  if @move_profit(estimates, task, to) <= 0 { return false }

  @cores[@node_of(task)].busy -= 1
  @cores[to].busy += 1
  @nodes[task] = to
  @moves_this_tick += 1
  true
}

// Swaps two tasks, unless either is pinned, that wouldn't pay or the limit has been reached.
pub fn Placement.try_swap(edit self, estimates: Estimates, a: TaskId, b: TaskId) -> Bool {
  require a < @nodes.size, b < @nodes.size, @nodes[a] is not none, @nodes[b] is not none

  // Within the limit, unpinned tasks swap just when their combined cost falls by more than moving
  // both takes.
  spec may_swap =
    old @moves_this_tick < old @move_limit and not (old @is_pinned)[a] and not (old @is_pinned)[b]
  spec a_node = (old self).node_of(a)
  spec b_node = (old self).node_of(b)
  claim result
    == (may_swap
      and estimates.pair_cost(a, b_node, b, a_node) + 2 * @move_price
        < estimates.pair_cost(a, a_node, b, b_node))

  // So no swap leaves the two worse off, even where moving is free.
  claim if @nodes != old @nodes {
    estimates.pair_cost(a, @node_of(a), b, @node_of(b)) < estimates.pair_cost(a, a_node, b, b_node)
  }

  // Every step lowers one and the same total, so the same estimates can't lead tasks in a circle.
  spec swapped = (old @nodes).with_item_at(a, b_node).with_item_at(b, a_node)
  claim result
    == (may_swap and estimates.total(swapped) + 2 * @move_price < estimates.total(old @nodes))

  claim @nodes == if result { swapped } else { old @nodes }
  claim @moves_this_tick == old @moves_this_tick + Int(result)
  claim has_same_terms(self, old self)

  if @is_pinned[a] or @is_pinned[b] { return false }
  if @is_at_limit() or @swap_profit(estimates, a, b) <= 0 { return false }

  @nodes.swap(a, b)
  @moves_this_tick += 1
  true
}

// Whether the price, the limit, the pins and the number of cores on each node are the same.
pub spec fn has_same_terms(a: Placement, b: Placement) -> Bool {
  a.move_price == b.move_price
    and a.move_limit == b.move_limit
    and a.is_pinned == b.is_pinned
    and a.cores.size == b.cores.size
    and every id, cores in a.cores { cores.count == b.cores[id].count }
}

pub spec fn runs_on(nodes: [NodeId?], task: Int, node: Int) -> Bool {
  0 <= task < nodes.size and nodes[task] is some(place) and place == node
}
