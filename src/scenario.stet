// What a run simulates: a machine, the data in its memory, and the tasks that touch that data.

// A page's bookkeeping has one byte for a node and two for a task, and each keeps a value for
// "never sampled".
pub const max_nodes = 255
pub const max_tasks = 65_535

// A sample holds its page's number in 32 bits.
pub const max_pages = 1 << 32

// With this many accesses at the greatest distance, a run's time still fits in an Int.
pub const max_accesses = 10_000_000_000_000

// The largest number that a scenario can give.
pub const max_number = 1 << 56

pub type NodeId = u8 where it < max_nodes
pub type TaskId = u16 where it < max_tasks
pub type PageId = u32

// What a page's two bytes hold in place of a task, if it has never been sampled or has been freed.
pub const no_task: u16 = max_tasks

// The nanoseconds that one access takes.
pub type Distance = Int where 1 <= it <= 65_535

// Estimated nanoseconds. Samples can stand for more accesses than were made, so an Int won't do.
pub type Cost = i128

// A group of cores with its memory bank. `distances` go from these cores to each node's bank.
pub data Node { name: Text, cores: Size, capacity: Size, distances: List<Distance> }

// The nanoseconds that it takes to move one page, and one task.
pub data Prices { page_move: Size = 2_000, task_move: Size = 500_000 }

// The ticks in which a task, a region or a stream exists. They count from 1, and both ends are
// included. By default it lasts however long the run is.
pub data Lifetime { first_tick: Size = 1, last_tick: Size = max_number }
  where first_tick <= last_tick

pub fn Lifetime.has(self, tick: Int) -> Bool { @first_tick <= tick <= @last_tick }

pub spec fn Lifetime.spans(self, from: Int, to: Int) -> Bool {
  @first_tick <= from and to <= @last_tick
}

// Where a region's pages want to start.
pub type Site =
  | on(List<NodeId>)  // They're dealt to these nodes in turn.
  | beside(TaskId)    // They go wherever this task runs when they arrive.

// A run of pages.
pub data Region {
  name: Text,
  first_page: Size,
  pages: Size,
  site: Site,
  life: Lifetime = Lifetime {},
}

pub spec fn Region.has_page(self, page: Int) -> Bool { @first_page <= page < @first_page + @pages }

// A pinned task stays on the node where it starts.
pub data Task { name: Text, node: NodeId, life: Lifetime = Lifetime {}, is_pinned: Bool = false }

pub type Pattern =
  | random  // Every page is as likely as any other.
  | scan    // Each access goes to the next page, and the first page follows the last.
  | hot     // Nine accesses in ten go to the first tenth of the pages.

// The accesses that one task makes to one region. Its lifetime ends within the run.
pub data Stream { task: TaskId, region: Size, per_tick: Size, pattern: Pattern, life: Lifetime }

pub data Scenario {
  ticks: Size = 0,
  prices: Prices = Prices {},
  nodes: List<Node> = [],
  regions: List<Region> = [],
  tasks: List<Task> = [],
  streams: List<Stream> = [],
}

pub fn Scenario.page_count(self) -> Size {
  last = @regions.last() else return 0
  last.first_page + last.pages
}

pub fn Scenario.has_arrivals(self) -> Bool {
  @tasks.any(task => task.life.first_tick > 1) or @regions.any(region => region.life.first_tick > 1)
}

// Returns the node for a task or a page that arrives. That's the one it wants, or else the nearest
// to that one with room, and the earlier of equals.
pub fn Scenario.node_for(self, wanted: NodeId, has_room: fn(NodeId) -> Bool) -> NodeId {
  claim has_room(result)
  claim every node: NodeId {
    if node < @nodes.size and @comes_before(wanted, node, result) { not has_room(node) }
  }

  if has_room(wanted) { return wanted }

  distances = @nodes[wanted].distances
  var nearest: NodeId? = none
  for index in 0..@nodes.size {
    invariant if nearest is some(best) { best < index and has_room(best) }
    invariant every other: NodeId {
      if other < index and has_room(other) {
        nearest is some(best) and not @comes_before(wanted, other, best)
      }
    }

    node = NodeId(index)
    if not has_room(node) { continue }
    if nearest is some(best) and distances[best] <= distances[node] { continue }
    nearest = node
  }

  nearest else panic("no tick has more than the whole machine holds")
}

// Whether something that wants one node has to try node `a` before node `b`.
pub spec fn Scenario.comes_before(self, wanted: Int, a: Int, b: Int) -> Bool {
  to_a = @nodes.get(wanted)?.distances.get(a) else 0
  to_b = @nodes.get(wanted)?.distances.get(b) else 0
  b != wanted and (a == wanted or to_a < to_b or (to_a == to_b and a < b))
}

// Whether the regions number the pages from 0, with no gap or overlap, and each has somewhere to
// start.
pub spec fn are_laid_out(regions: [Region]) -> Bool {
  every index, region in regions {
    region.first_page == pages_before(regions, index)
      and if region.site is :on(nodes) { nodes.size > 0 }
  }
}

pub spec fn pages_before(regions: [Region], index: Int) -> Int {
  if 0 < index <= regions.size {
    regions[index - 1].first_page + regions[index - 1].pages
  } else {
    0
  }
}
