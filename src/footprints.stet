// How many pages each task is known to use on each node. A page counts for the task that it was
// last sampled for.
import ./scenario { NodeId, TaskId }

pub type Footprints { by_task: List<List<Size>> }

pub fn Footprints.new(tasks: Size, nodes: Size) -> Footprints {
  Footprints { by_task: List.filled(tasks, List.filled(nodes, Size(0))) }
}

pub fn Footprints.add(edit self, task: TaskId, home: NodeId) { @by_task[task][home] += 1 }

pub fn Footprints.remove(edit self, task: TaskId, home: NodeId) { @by_task[task][home] -= 1 }

pub fn Footprints.away_from(self, task: TaskId, node: NodeId) -> Int {
  @by_task[task].sum() - @by_task[task][node]
}
