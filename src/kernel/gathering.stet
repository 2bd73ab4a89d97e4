// Decides which groups gather, and on which nodes.
part of kernel

// `own` has what each task's recent accesses would cost on each node.
fn Kernel.choose_gatherings(self, own: ByPosition<List<Cost>>) -> List<Gathering> {
  // Only a group gathers, so a task that works alone keeps its own costs.
  claim every gathering in result { is_one_of(gathering.demand, @groups) }

  if @groups.is_empty() or not @pages_can_move() { return [] }

  // Larger groups choose first. Going by how busy they are would let chance reorder equals from
  // tick to tick, and they'd keep taking each other's nodes.
  var demands = @groups.map(group => @demand_of(group, own))
  demands.sort_by(demand => -demand.members.size)

  room = @room_for_groups(demands)
  var spare_cores = @unpinned_cores(), gatherings = List<Gathering>()
  for demand in take demands {
    if demand.accesses == 0 { continue }
    node = @best_node(demand, spare_cores)
    if not @could_hold_enough(demand, node, room[node]) { continue }

    spare_cores[node] -= min(spare_cores[node], @unpinned_members(demand))
    gatherings.push(Gathering { demand, node })
  }

  gatherings
}

spec fn is_one_of(demand: Demand, groups: [Group]) -> Bool {
  any group in groups { has_members(demand, group) }
}

spec fn has_members(demand: Demand, tasks: [TaskId]) -> Bool {
  demand.members.size == tasks.size
    and every index, task in tasks { demand.members[index].task == task }
}

fn Kernel.pages_can_move(self) -> Bool {
  @tuning.page_limit > 0 and @memory.banks.any(bank => bank.free() > 0)
}

fn Kernel.demand_of(self, group: Group, own: ByPosition<List<Cost>>) -> Demand {
  claim has_members(result, group)

  var costs = List.filled(@plan.nodes.size, Cost(0))
  for task in group {
    for node, cost in own[@present.position_of(task)] { costs[node] += cost }
  }

  members =
    group.map(task => Member { task, accesses: @counts.accesses(task, @tuning.sample_every) })
  accesses = members.sum(member => member.accesses)
  Demand { members, accesses, costs }
}

// Returns how many more pages each bank could take. Groups make room for each other as they gather,
// so a page counts as free if a busy member on another node would fetch it.
fn Kernel.room_for_groups(self, demands: [Demand]) -> List<Int> {
  var room = @memory.banks.map(bank => bank.free())
  for demand in demands {
    for member in demand.members {
      if member.accesses == 0 { continue }
      node = @placement.node_of(member.task)
      for home, edit pages in room {
        if home != node { pages += @footprints.on(member.task, NodeId(home)) }
      }
    }
  }

  room
}

// Returns how many of each node's cores aren't running a pinned task.
fn Kernel.unpinned_cores(self) -> List<Size> {
  var cores = @plan.nodes.map(node => node.cores)
  for task in @present.ids {
    if @placement.is_pinned[task] and @placement.nodes[task] is some(node) { cores[node] -= 1 }
  }

  cores
}

fn Kernel.unpinned_members(self, demand: Demand) -> Size {
  demand.members.count(member => not @placement.is_pinned[member.task])
}

// Chooses the node where a group would gather: the cheapest of those that seat the most of it. A
// node's remoteness from where the members run counts a quarter as much as its cost. Otherwise
// chance would decide afresh in each tick while the pages were evenly split, and the whole group
// would keep changing sides.
fn Kernel.best_node(self, demand: Demand, spare_cores: [Size]) -> NodeId {
  nodes = @plan.nodes
  var remoteness = List.filled(nodes.size, Cost(0)), pinned_on = List.filled(nodes.size, 0)
  for member in demand.members {
    place = @placement.node_of(member.task)
    if @placement.is_pinned[member.task] { pinned_on[place] += 1 }
    for id, node in nodes {
      remoteness[id] += Cost(member.accesses) * node.distances[place]
    }
  }

  unpinned = @unpinned_members(demand)
  ranks = List.filled_by(nodes.size, node => {
    seats = pinned_on[node] + min(spare_cores[node], unpinned)
    (-seats, demand.costs[node] + remoteness[node] / 4)
  })

  NodeId(ranks.find_min_by(rank => rank) else panic("a machine has a node"))
}

// Whether the share of a group's pages that could be on a node is at least half, and at least the
// share of its accesses that are near already. Asking for them all would keep apart a group whose
// busiest pages fit. `room` already has those of the members that run elsewhere.
fn Kernel.could_hold_enough(self, demand: Demand, node: NodeId, room: Int) -> Bool {
  var pages = 0, could_hold = room, samples = 0, near = 0
  for member in demand.members {
    task = member.task
    here = @footprints.on(task, node)
    pages += here + @footprints.away_from(task, node)
    if @placement.nodes[task] == node { could_hold += here }

    samples += @counts.total(task)
    near += @counts.on(task, @placement.node_of(task))
  }

  2 * could_hold >= pages and i128(could_hold) * samples >= i128(near) * pages
}
