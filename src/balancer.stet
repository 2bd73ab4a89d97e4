// Chooses which tasks to move or swap at the end of a tick. It's greedy: the task with the most to
// gain goes first, and takes the best step that's open to it.
import ./estimates { Estimates }
import ./placement { Placement, has_same_terms, runs_on }
import ./roster { ByPosition, Roster }
import ./scenario { Cost, NodeId, TaskId }

// A task's move to a free core, or its swap with a partner. `profit` is the nanoseconds that it's
// expected to save, after paying for it.
pub data Step { task: TaskId, from: NodeId, to: NodeId, partner: TaskId?, profit: Cost }

// No task is in more than one step. Those in `waiting` wanted one, but the rate limit had run out.
pub data Round { steps: List<Step> = [], waiting: List<TaskId> = [] }

// `residents` has the unpinned tasks that began the round on each node. A queue has those of one
// node, in order of what they'd gain by leaving for another, with the keenest last. It's made when
// first needed.
type Partners { residents: List<List<TaskId>>, queues: Map<(NodeId, NodeId), List<TaskId>> = Map() }

// A task for which `stays` is true seeks no step, though another may swap with it. A pinned task
// takes no part at all.
pub fn rebalance(
  edit placement: Placement,
  estimates: Estimates,
  stays: fn(TaskId) -> Bool,
) -> Round {
  // Every step is counted against the limit, and a task that's in none stays where it is.
  claim placement.moves_this_tick == old placement.moves_this_tick + result.steps.size
  claim has_same_terms(placement, old placement)
  claim placement.nodes.size == (old placement.nodes).size
  claim every task, node in placement.nodes {
    node == (old placement.nodes)[task]
      or result.steps.any(step => step.task == task or step.partner == task)
  }

  // No task that isn't running is given a core, and none that runs loses its own.
  claim every task, node in placement.nodes {
    (node is none) == ((old placement.nodes)[task] is none)
  }

  // A pinned task stays where it is, is in no step, and doesn't wait for one.
  claim every task, node in placement.nodes {
    if placement.is_pinned[task] { node == (old placement.nodes)[task] }
  }

  claim every step in result.steps { step.spares_pinned(placement.is_pinned) }
  claim every task in result.waiting { placement.is_pinned.get(task) == false }

  // The steps that are announced are the ones that were made.
  claim placement.nodes == after_steps(old placement.nodes, result.steps)

  // No step that's announced leaves its tasks worse off, or no better.
  claim every step in result.steps { step.lowers_cost(estimates) }

  // Nor do the steps together.
  claim result.steps.is_empty()
    or estimates.total(placement.nodes) < estimates.total(old placement.nodes)

  tasks = estimates.tasks
  var partners = Partners.new(placement, tasks)
  var round = Round {}, has_moved = ByPosition<Bool>.filled(tasks.ids, false)
  for task in keenest_first(placement, estimates) {
    if has_moved[tasks.position_of(task)] or stays(task) { continue }
    if placement.is_at_limit() {
      round.waiting.push(task)
      continue
    }

    step = best_step(placement, estimates, edit partners, task) else continue
    take_step(edit placement, estimates, step)
    if step.partner is some(partner) { has_moved[tasks.position_of(partner)] = true }
    round.steps.push(step)
  }

  round
}

// Whether the step names the nodes that its tasks are on.
spec fn Step.starts_from(self, nodes: [NodeId?]) -> Bool {
  runs_on(nodes, @task, @from) and if @partner is some(partner) { runs_on(nodes, partner, @to) }
}

spec fn Step.spares_pinned(self, is_pinned: [Bool]) -> Bool {
  is_pinned.get(@task) == false and if @partner is some(partner) { is_pinned.get(partner) == false }
}

// Returns the node that each task is on, once the steps have been taken in order.
spec fn after_steps(nodes: [NodeId?], steps: [Step]) -> [NodeId?] {
  step = steps.last() else return nodes
  moved = with_task_on(after_steps(nodes, steps[..steps.size - 1]), step.task, step.to)
  if step.partner is some(partner) { with_task_on(moved, partner, step.from) } else { moved }
}

spec fn with_task_on(nodes: [NodeId?], task: TaskId, node: NodeId) -> [NodeId?] {
  if task < nodes.size { nodes.with_item_at(task, node) } else { nodes }
}

spec fn Step.lowers_cost(self, estimates: Estimates) -> Bool {
  match @partner {
    some(partner) => estimates.pair_cost(@task, @to, partner, @from)
      < estimates.pair_cost(@task, @from, partner, @to)
    none => estimates.cost(@task, @to) < estimates.cost(@task, @from)
  }
}

fn Partners.new(placement: Placement, tasks: Roster) -> Partners {
  nodes = placement.cores.size
  var residents = List.filled(nodes, List<TaskId>())
  for task in tasks.ids {
    if placement.nodes[task] is some(node) and not placement.is_pinned[task] {
      residents[node].push(TaskId(task))
    }
  }

  Partners { residents }
}

// Returns the task that would gain most by leaving `from` for `to`, of those that haven't moved
// yet. `nodes` has the node that each task is on now.
fn Partners.keenest(
  edit self,
  estimates: Estimates,
  nodes: [NodeId?],
  from: NodeId,
  to: NodeId,
) -> TaskId? {
  claim if result is some(task) { runs_on(nodes, task, from) }

  edit queue = @queues.get_or_insert_by(
    (from, to),
    () => @residents[from].sorted_by(task => (estimates.gain(task, from, to), -Int(task))),
  )
  while queue.last() is some(task) {
    if nodes[task] == from { return task }
    _ = queue.pop()
  }

  none
}

// Returns the unpinned tasks that would pay for their own move to some node. That misses no swap,
// since if two tasks gain more than two moves cost, one of them gains more than one does.
fn keenest_first(placement: Placement, estimates: Estimates) -> List<TaskId> {
  claim every task in result { placement.is_pinned.get(task) == false }

  var keen = List<(TaskId, Cost)>()
  for id in estimates.tasks.ids {
    from = placement.nodes[id] else continue
    if placement.is_pinned[id] { continue }
    task = TaskId(id)
    var best: Cost = 0
    for to in 0..placement.cores.size { best = max(best, estimates.gain(task, from, NodeId(to))) }
    if best > placement.move_price { keen.push((task, best)) }
  }

  keen.sort_by(((_, gain)) => -gain)
  keen.map(((task, _)) => task)
}

fn best_step(
  placement: Placement,
  estimates: Estimates,
  edit partners: Partners,
  task: TaskId,
) -> Step? {
  claim if result is some(step) { step.task == task and step.starts_from(placement.nodes) }

  from = placement.node_of(task)
  var best = Step { task, from, to: from, partner: none, profit: 0 }
  for index in 0..placement.cores.size {
    to = NodeId(index)
    gain = estimates.gain(task, from, to)
    if gain <= placement.move_price { continue }
    if placement.has_free_core(to) {
      profit = placement.move_profit(estimates, task, to)
      if profit > best.profit { best = Step { task, from, to, partner: none, profit } }
    }

    partner = partners.keenest(estimates, placement.nodes, from: to, to: from) else continue
    profit = placement.swap_profit(estimates, task, partner)
    if profit > best.profit { best = Step { task, from, to, partner, profit } }
  }

  if best.profit > 0 { best } else { none }
}

fn take_step(edit placement: Placement, estimates: Estimates, step: Step) {
  was_allowed = match step.partner {
    some(partner) => placement.try_swap(estimates, step.task, partner)
    none => placement.try_move(estimates, step.task, step.to)
  }

  if not was_allowed {
    panic("the balancer proposes only steps that the rules allow")
  }
}
