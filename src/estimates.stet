// What the kernel expects each task to cost on each node, in nanoseconds.
import ./scenario { NodeId, TaskId }

pub data Estimates { own: List<List<Int>> }

pub fn Estimates.cost(self, task: TaskId, node: NodeId) -> Int { @own[task][node] }

// Returns the combined cost of two tasks that might swap.
pub fn Estimates.pair_cost(self, a: TaskId, a_node: NodeId, b: TaskId, b_node: NodeId) -> Int {
  @cost(a, a_node) + @cost(b, b_node)
}

// Returns the most that a task could gain by leaving one node for another.
pub fn Estimates.gain(self, task: TaskId, from: NodeId, to: NodeId) -> Int {
  @cost(task, from) - @cost(task, to)
}
