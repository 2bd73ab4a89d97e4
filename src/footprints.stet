// How many pages each task is known to use on each node. A page counts for the task that it was
// last sampled for, which is called its owner here.
import ./memory { nowhere }
import ./scenario { NodeId, PageId, TaskId, max_tasks, no_task }

pub type Footprints { by_task: List<List<Size>> }
  // So `no_task`, the owner of a page that was never sampled, has no footprint.
  claim @by_task.size <= no_task

pub fn Footprints.new(tasks: Size, nodes: Size) -> Footprints {
  require tasks <= max_tasks

  Footprints { by_task: List.filled(tasks, List.filled(nodes, Size(0))) }
}

// Counts a page for `task` at `home`, in place of any task that it counted for at `old_home`.
pub fn Footprints.transfer(
  edit self,
  previous: TaskId?,
  old_home: NodeId,
  task: TaskId,
  home: NodeId,
) {
  claim is_transfer(old self, self, (previous else no_task, old_home), (task, home))

  if previous is some(owner) { @by_task[owner][old_home] -= 1 }
  @by_task[task][home] += 1
}

// Stops counting a page that has been freed.
pub fn Footprints.remove(edit self, owner: TaskId?, home: NodeId) {
  claim is_transfer(old self, self, (owner else no_task, home), (no_task, nowhere))

  if owner is some(task) { @by_task[task][home] -= 1 }
}

pub fn Footprints.on(self, task: TaskId, node: NodeId) -> Int { @by_task[task][node] }

pub fn Footprints.away_from(self, task: TaskId, node: NodeId) -> Int {
  @by_task[task].sum() - @by_task[task][node]
}

// Whether every count is right, given each page's owner and home.
pub spec fn Footprints.agree_with(self, owners: [u16], homes: [u8]) -> Bool {
  every task, row in @by_task {
    every node, pages in row { pages == footprint(owners, homes, task, node) }
  }
}

spec fn footprint(owners: [u16], homes: [u8], task: Int, node: Int) -> Int {
  range_list(0, homes.size).count(page => owners.get(page) == task and homes.get(page) == node)
}

// `from` and `to` are each an owner and a home.
pub spec fn is_transfer(
  before: Footprints,
  after: Footprints,
  from: (Int, Int),
  to: (Int, Int),
) -> Bool {
  after.by_task.size == before.by_task.size and every task, row in after.by_task {
    row.size == before.by_task[task].size and every node, pages in row {
      pages == before.by_task[task][node] - Int((task, node) == from) + Int((task, node) == to)
    }
  }
}

// A transfer keeps the counts right when one page gets a new owner and home.
pub proof fn transfer_agrees(
  before: Footprints,
  after: Footprints,
  owners: [u16],
  homes: [u8],
  page: PageId,
  owner: u16,
  home: u8,
) {
  require page < homes.size, owners.size == homes.size, before.agree_with(owners, homes)
  require is_transfer(before, after, (owners[page], homes[page]), (owner, home))

  spec new_owners = owners.with_item_at(page, owner)
  spec new_homes = homes.with_item_at(page, home)
  claim after.agree_with(new_owners, new_homes)

  prove every task, row in after.by_task {
    every node, pages in row { pages == footprint(new_owners, new_homes, task, node) }
  } by {
    prove footprint(new_owners, new_homes, task, node)
      == footprint(owners, homes, task, node)
        - Int(task == owners[page] and node == homes[page])
        + Int(task == owner and node == home)
  }
}
