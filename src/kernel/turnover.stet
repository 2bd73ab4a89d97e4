// Places the tasks and regions that arrive, and takes away those that leave.
part of kernel

// Whether anything arrives or leaves during the run.
fn Kernel.has_turnover(self) -> Bool { not (@task_times.is_empty() and @region_times.is_empty()) }

// Places what arrives at the start of this tick.
pub fn Kernel.admit<E>(edit self, observe: fn(Event) fails E) {
  proved require 1 <= @tick <= @plan.ticks, @holds_just(from: max(@tick - 1, 1), to: @tick)
  claim if succeeds { @holds_just(from: @tick, to: @tick) }
  claim has_same_course(self, old self) and moves_nothing(old self, self)
  claim starts_where_given(@plan.tasks, old @placement, @placement)

  // It notes just the pinned tasks that it starts off their nodes, each with the node that it got.
  claim notes_missed_pins(old self, self)

  if not @has_turnover() { return }

  tasks = copy @task_times.arriving(@tick)

  // A pinned task mustn't lose its node to one that arrives with it.
  for id in tasks {
    invariant every other, node in @placement.nodes {
      node == (old @placement.nodes)[other]
        or ((old @placement.nodes)[other] is none
          and node == @plan.tasks[other].node
          and tasks.any(each => each == other))
    }

    task = @plan.tasks[id]
    if task.is_pinned and @placement.has_free_core(task.node) {
      _ = @placement.start_task(@plan, TaskId(id))
    }
  }

  spec seated = @placement.nodes
  for done, id in tasks {
    invariant starts_where_given(@plan.tasks, old @placement, @placement)
    invariant notes_missed_pins(old self, self)
    invariant every other, node in @placement.nodes {
      (node is not none) == (seated[other] is not none or tasks[..done].any(each => each == other))
    }

    node = @placement.nodes[id] else @placement.start_task(@plan, TaskId(id))
    if node != @plan.tasks[id].node {
      @placed_elsewhere.tasks += 1
      if @plan.tasks[id].is_pinned { @placed_elsewhere.pinned[TaskId(id)] = node }
    }

    observe(:start(TaskId(id), node))
  }

  regions = copy @region_times.arriving(@tick)
  for done, id in regions {
    invariant every other, region in @plan.regions {
      is_housed(
        @memory.homes,
        region,
        region.life.spans(max(@tick - 1, 1), @tick) or regions[..done].any(each => each == other),
      )
    }

    observe(@allocate(id))
  }
}

// Whether each task that has just started is on its given node, unless that's full.
pub spec fn starts_where_given(tasks: [Task], before: Placement, after: Placement) -> Bool {
  before.nodes.size == tasks.size and after.nodes.size == tasks.size and every id, task in tasks {
    after.nodes[id] == before.nodes[id]
      or after.nodes[id] == task.node
      or if after.cores.get(task.node) is some(cores) { cores.busy == cores.count }
  }
}

pub spec fn notes_missed_pins(before: Kernel, after: Kernel) -> Bool {
  every id: TaskId {
    after.placed_elsewhere.pinned.get(id)
      == (missed_pin(before, after, id) else before.placed_elsewhere.pinned.get(id))
  }
}

// Returns where a task runs, if it's pinned and has just started on a node that isn't its own.
spec fn missed_pin(before: Kernel, after: Kernel, id: Int) -> NodeId? {
  task = before.plan.tasks.get(id) else return none
  was_running = (before.placement.nodes.get(id) else none) is not none
  place = after.placement.nodes.get(id) else none
  if task.is_pinned and not was_running and place != task.node { place } else { none }
}

// Whether the scenario and the tick are the same, and no sample or move has been counted.
pub spec fn has_same_course(a: Kernel, b: Kernel) -> Bool {
  identical(a.plan, b.plan)
    and a.tuning == b.tuning
    and a.tick == b.tick
    and a.activity == b.activity
    and a.memory.history == b.memory.history
}

// Whether each task and page that exists both before and after is still where it was.
pub spec fn moves_nothing(before: Kernel, after: Kernel) -> Bool {
  (every task, node in before.placement.nodes {
    task < after.placement.nodes.size
      and (node is none
        or after.placement.nodes[task] is none
        or after.placement.nodes[task] == node)
  })
    and every page, home in before.memory.homes {
      page < after.memory.homes.size
        and (home == nowhere
          or after.memory.homes[page] == nowhere
          or after.memory.homes[page] == home)
    }
}

fn Kernel.allocate(edit self, id: Size) -> Event {
  require id < @plan.regions.size
  claim has_same_course(self, old self) and identical(@placement, old @placement)
  claim changes_just(old @memory.homes, @memory.homes, @plan.regions, id, exists: true)

  region = @plan.regions[id]
  allocation = match region.site {
    :on(nodes) => @memory.allocate(@plan, region, nodes)
    :beside(task) => @memory.allocate(@plan, region, [@placement.node_of(task)])
  }

  proof region_changes_alone(old @memory.homes, @memory.homes, @plan.regions, id, exists: true)
  @placed_elsewhere.pages += allocation.elsewhere
  :allocate(id, allocation.by_node)
}

// Takes away what leaves after this tick's samples.
pub fn Kernel.release<E>(edit self, observe: fn(Event) fails E) {
  proved require 1 <= @tick <= @plan.ticks, @holds_just(from: @tick, to: @tick)
  claim if succeeds { @holds_just(from: @tick, to: min(@tick + 1, @plan.ticks)) }
  claim has_same_course(self, old self) and moves_nothing(old self, self)

  if not @has_turnover() { return }

  tasks = copy @task_times.leaving(@tick)
  for done, id in tasks {
    invariant every other, node in @placement.nodes {
      (node is none)
        == ((old @placement.nodes)[other] is none or tasks[..done].any(each => each == other))
    }

    @placement.end_task(TaskId(id))
    @sharing.end_task(TaskId(id))
    observe(:end(TaskId(id)))
  }

  regions = copy @region_times.leaving(@tick)
  for done, id in regions {
    invariant every page, home in @memory.homes {
      home == nowhere or home == (old @memory.homes)[page]
    }

    invariant every other, region in @plan.regions {
      is_housed(
        @memory.homes,
        region,
        region.life.spans(@tick, @tick) and not regions[..done].any(each => each == other),
      )
    }

    @free(id)
    observe(:free(id))
  }
}

fn Kernel.free(edit self, id: Size) {
  require id < @plan.regions.size
  claim has_same_course(self, old self) and identical(@placement, old @placement)
  claim changes_just(old @memory.homes, @memory.homes, @plan.regions, id, exists: false)
  claim every page, home in @memory.homes { home == nowhere or home == (old @memory.homes)[page] }

  Region { first_page, pages, .. } = @plan.regions[id]
  for page in first_page..first_page + pages { @free_page(PageId(page)) }

  proof region_changes_alone(old @memory.homes, @memory.homes, @plan.regions, id, exists: false)
}

// Whether one region's pages now all have homes, or none has, and every other region's are where
// they were.
spec fn changes_just(before: [u8], after: [u8], regions: [Region], id: Int, exists: Bool) -> Bool {
  after.size == before.size and every other, region in regions {
    if other == id {
      is_housed(after, region, exists)
    } else {
      region.first_page + region.pages <= after.size
        and every page in region.first_page..region.first_page + region.pages {
          after[page] == before[page]
        }
    }
  }
}

proof fn region_changes_alone(before: [u8], after: [u8], regions: [Region], id: Int, exists: Bool) {
  require are_laid_out(regions), 0 <= id < regions.size
  require before.size == pages_before(regions, regions.size), after.size == before.size
  require every page, home in after {
    if regions[id].has_page(page) { (home != nowhere) == exists } else { home == before[page] }
  }

  claim changes_just(before, after, regions, id, exists)
}

inline fn Kernel.free_page(edit self, page: PageId) {
  home = @memory.free(page)
  @footprints.remove(@sharing.forget(page), home)
  proof footprints.transfer_agrees(
    old @footprints,
    @footprints,
    old @sharing.last_sampled_for,
    old @memory.homes,
    page,
    no_task,
    nowhere,
  )
}
