// The policy for tasks, which is applied at the end of each tick.
part of kernel

// Decides for each task whether it goes to its pages now, goes later, or has them brought to it.
fn Kernel.place_tasks(edit self) -> List<balancer.Step> {
  @mark_idle_tasks()

  // The lists that are made here go by position in `tasks`.
  tasks = @present.ids
  running_on = tasks.map(task => @placement.nodes[task])
  own_costs = @counts.costs(tasks, @plan.nodes, @tuning.sample_every)
  accesses = @counts.accesses(tasks, @tuning.sample_every)
  links = @sharing.links(@present, @is_idle)
  @groups = links.groups()

  var is_member = List.filled(tasks.size, false)
  for group in @groups {
    for task in group { is_member[@present.position_of(task)] = true }
  }

  room = @room_for_groups(position => is_member[position] and accesses[position] > 0)
  pages_can_move = @tuning.page_limit > 0 and @memory.banks.any(bank => bank.free() > 0)
  estimates = Estimates.new(
    @present,
    @plan.nodes,
    own_costs,
    accesses,
    @groups,
    running_on,
    tasks.map(task => @placement.is_pinned[task]),
    (members, node) => pages_can_move and @could_hold_enough(members, node, room[node]),
  )

  // A group's pages can't be near all of its members until they've gathered, so members don't stay.
  // Nor does a task that links to another node, which would only fetch the pages back.
  stays = List.filled_by(tasks.size, position => {
    node = running_on[position] else return true
    not is_member[position]
      and not links.any_from(@present.task_at(position), other => @placement.nodes[other] != node)
      and @pages_are_cheaper(TaskId(tasks[position]))
  })

  round = balancer.rebalance(edit @placement, estimates, task => stays[@present.position_of(task)])
  swaps = round.steps.count(step => step.partner is not none)
  @activity.swaps += swaps
  @activity.task_moves += round.steps.size - swaps

  // Nothing has been decided about a task that has never been sampled, so its hold lasts.
  for task in tasks {
    if @last_sampled_in[task] is not none { @holds_pages[task] = false }
  }

  for task in round.waiting { @holds_pages[task] = @tuning.task_limit > 0 }
  round.steps
}

// A task is idle if it has left, or had no sample in the last half-life, counting this tick.
fn Kernel.mark_idle_tasks(edit self) {
  for task in @present.ids {
    @is_idle[task] = if @last_sampled_in[task] is some(tick) {
      @placement.nodes[task] is none or @tick - tick >= @tuning.half_life
    } else {
      true
    }
  }
}

// Returns how many more pages each bank could take. Groups make room for each other as they gather,
// so a page counts as free if a busy member on another node would fetch it.
fn Kernel.room_for_groups(self, is_busy_member: fn(Size) -> Bool) -> List<Int> {
  var room = @memory.banks.map(bank => bank.free())
  for position, task in @present.ids {
    if not is_busy_member(position) { continue }
    node = @placement.node_of(TaskId(task))
    for home, edit pages in room {
      if home != node { pages += @footprints.on(TaskId(task), NodeId(home)) }
    }
  }

  room
}

// Whether the share of a group's pages that could be on a node is at least half, and at least the
// share of its accesses that are near already. Asking for them all would keep apart a group whose
// busiest pages fit. `room` already has those of the members that run elsewhere.
fn Kernel.could_hold_enough(self, members: [Size], node: NodeId, room: Int) -> Bool {
  var pages = 0, could_hold = room, samples = 0, near = 0
  for position in members {
    task = TaskId(@present.ids[position])
    here = @footprints.on(task, node)
    pages += here + @footprints.away_from(task, node)
    if @placement.nodes[task] == node { could_hold += here }

    samples += @counts.total(task)
    near += @counts.on(task, @placement.node_of(task))
  }

  2 * could_hold >= pages and i128(could_hold) * samples >= i128(near) * pages
}

// Whether a task's distant pages can all come to it, for less than it would cost to move the task.
fn Kernel.pages_are_cheaper(self, task: TaskId) -> Bool {
  node = @placement.node_of(task)
  pages = @footprints.away_from(task, node)
  can_come = @tuning.page_limit > 0 and pages <= @memory.banks[node].free()
  can_come and i128(pages) * @plan.prices.page_move < @plan.prices.task_move
}
