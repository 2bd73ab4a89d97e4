// The policy for tasks, which is applied at the end of each tick.
part of kernel

// Decides for each task whether it goes to its pages now, goes later, or has them brought to it.
fn Kernel.place_tasks(edit self) -> List<balancer.Step> {
  @mark_idle_tasks()

  tasks = @present.ids
  own_costs = @counts.costs(@present, @plan.nodes, @tuning.sample_every)
  links = @sharing.links(@present, @is_idle)
  @groups = links.groups()

  var is_member = ByPosition<Bool>.filled(tasks, false)
  for group in @groups {
    for task in group { is_member[@present.position_of(task)] = true }
  }

  gatherings = @choose_gatherings(own_costs)
  estimates = Estimates.new(@present, @plan.nodes, own_costs, gatherings)

  // A group's pages can't be near all of its members until they've gathered, so members don't stay.
  // Nor does a task that links to another node, which would only fetch the pages back.
  stays = ByPosition<Bool>.filled_by(tasks, task => {
    node = @placement.nodes[task] else return true
    not is_member[@present.position_of(task)]
      and not links.any_from(TaskId(task), other => @placement.nodes[other] != node)
      and @pages_are_cheaper(TaskId(task))
  })

  round = balancer.rebalance(edit @placement, estimates, task => stays[@present.position_of(task)])
  swaps = round.steps.count(step => step.partner is not none)
  @activity.swaps += swaps
  @activity.task_moves += round.steps.size - swaps

  // Nothing has been decided about a task that has never been sampled, so its hold lasts.
  for task in tasks {
    if @last_sampled_in[task] is not none { @holds_pages[task] = false }
  }

  for task in round.waiting { @holds_pages[task] = @tuning.task_limit > 0 }
  round.steps
}

// A task is idle if it has left, or had no sample in the last half-life, counting this tick.
fn Kernel.mark_idle_tasks(edit self) {
  for task in @present.ids {
    @is_idle[task] = if @last_sampled_in[task] is some(tick) {
      @placement.nodes[task] is none or @tick - tick >= @tuning.half_life
    } else {
      true
    }
  }
}

// Whether a task's distant pages can all come to it, for less than it would cost to move the task.
fn Kernel.pages_are_cheaper(self, task: TaskId) -> Bool {
  node = @placement.node_of(task)
  pages = @footprints.away_from(task, node)
  can_come = @tuning.page_limit > 0 and pages <= @memory.banks[node].free()
  can_come and i128(pages) * @plan.prices.page_move < @plan.prices.task_move
}
