// Infers which tasks work together. A page remembers the task that it was last sampled for, and a
// sample for a different task is evidence that the two share data.
import graph
import ./roster { Position, Roster }
import ./scenario { PageId, TaskId, no_task }

// A task works with others if at least one of its samples in this many followed another task's.
const sharing_ratio = 8

// Fewer samples than this between two tasks may be chance.
const min_evidence = 4

// A task's recent samples, and how many of them followed each other task's on the same page.
type Evidence { samples: Size = 0, followed: Map<TaskId, Int> = Map() }

pub type Sharing { pub readonly last_sampled_for: List<u16>, by_task: List<Evidence> }

// Which tasks each task links to. A link may lead just one way. The graph goes by position in
// `tasks`.
pub type Links { tasks: read Roster, graph: graph.Graph }

// Tasks that work together, in the scenario's order. A task that works alone is in no group.
pub type Group = List<TaskId> where it.size >= 2

pub fn Sharing.new(pages: Size, tasks: Size) -> Sharing {
  Sharing {
    last_sampled_for: List.filled(pages, no_task),
    by_task: List.filled(tasks, Evidence {}),
  }
}

pub fn Sharing.prefetch(self, page: PageId) { @last_sampled_for.prefetch(page) }

// Returns the task that the page was last sampled for.
pub fn Sharing.record(edit self, task: TaskId, page: PageId) -> TaskId? {
  spec before = (old @last_sampled_for)[page]
  claim page < (old @last_sampled_for).size
  claim if result is some(previous) { previous == before } else { before == no_task }
  claim @last_sampled_for == (old @last_sampled_for).with_item_at(page, task)

  previous = replace(edit @last_sampled_for[page], task)
  edit evidence = @by_task[task]
  evidence.samples += 1
  if previous == no_task { return none }
  if previous != task { evidence.followed.increment(previous) }
  previous
}

// Has a page count as never sampled, and keeps the evidence that it gave. Returns the task that it
// was last sampled for.
pub fn Sharing.forget(edit self, page: PageId) -> TaskId? {
  spec before = (old @last_sampled_for)[page]
  claim page < (old @last_sampled_for).size
  claim if result is some(previous) { previous == before } else { before == no_task }
  claim @last_sampled_for == (old @last_sampled_for).with_item_at(page, no_task)

  TaskId.of(replace(edit @last_sampled_for[page], no_task))
}

pub fn Sharing.halve(edit self, tasks: Roster) {
  for task in tasks.ids {
    edit evidence = @by_task[task]
    evidence.samples /= 2
    for _, edit count in evidence.followed { count /= 2 }
    evidence.followed.retain((_, count) => count > 0)
  }
}

// A task that has left is in no group, and seeks no move, so its own evidence only takes memory.
pub fn Sharing.end_task(edit self, task: TaskId) { @by_task[task] = Evidence {} }

// Evidence of following a task that has left can never count again, but it takes time in each tick.
// It's dropped once it has to be most of a task's evidence, so that looking for it always pays.
pub fn Sharing.drop_departed(edit self, tasks: Roster) {
  for task in tasks.ids {
    edit followed = @by_task[task].followed
    if followed.size > 2 * tasks.ids.size { followed.retain((other, _) => tasks.has(other)) }
  }
}

// `is_idle` is by task, and has to be true of any that has left.
pub fn Sharing.links(self, tasks: Roster, is_idle: [Bool]) -> Links {
  from tasks

  Links {
    tasks,
    graph: graph.Graph.of(tasks.ids, (edges, task) => {
      for other in @by_task[task].links(is_idle) { edges.add(Int(tasks.position_of(other))) }
    }),
  }
}

// Whether a task links to any that `is_wanted` accepts.
pub fn Links.any_from(self, task: TaskId, is_wanted: fn(TaskId) -> Bool) -> Bool {
  linked = @graph.successors(Int(@tasks.position_of(task)))
  linked.any(position => is_wanted(@tasks.task_at(Position(position))))
}

// Returns the groups, in the order of their first tasks. Two tasks are in one group if links lead
// from each to the other. Groups are worked out afresh each time, so they split when the evidence
// decays.
pub fn Links.groups(self) -> List<Group> {
  // A task that's in a group has company.
  claim every group in result { group[0] != group[1] }

  if @graph.targets.is_empty() { return [] }

  labels = @graph.strongly_connected_components().labels
  var sizes = List.filled(labels.size, 0), members = Map<u32, List<TaskId>>()
  for label in labels { sizes[label] += 1 }
  for position, label in labels {
    invariant every _, tasks in members {
      (every task in tasks { @tasks.lists_before(task, position) })
        and if tasks.size >= 2 { tasks[0] != tasks[1] }
    }

    if sizes[label] > 1 {
      members.get_or_insert(label, []).push(@tasks.task_at(Position(position)))
    }
  }

  var groups = List<Group>()
  for _, tasks in take members { groups.push(tasks) }
  groups
}

// A task links only to the tasks that it follows at least half as often as its closest. Otherwise a
// table that everybody glances at would make one group of them all. A sample that followed an idle
// task counts as following nobody, but its evidence is kept in case that task wakes.
fn Evidence.links(self, is_idle: [Bool]) -> List<TaskId> {
  // Nobody links to an idle task, so no links lead back to one, or through one.
  claim every task in result { is_idle.get(task) == false }

  var shared = 0, closest = 0
  for task, count in @followed {
    if not is_idle[task] { (shared, closest) = (shared + count, max(closest, count)) }
  }

  if shared * sharing_ratio < @samples { return [] }

  threshold = max(closest.ceil_div(2), min_evidence)
  @followed.filter_map((task, count) => if count >= threshold and not is_idle[task] {
    task
  } else {
    none
  })
}
