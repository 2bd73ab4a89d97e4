// The policy for tasks, which is applied at the end of each tick.
part of kernel

// Decides for each task whether it goes to its pages now, goes later, or has them brought to it.
fn Kernel.place_tasks(edit self) -> List<balancer.Step> {
  @mark_idle_tasks()
  links = @sharing.links(@present, @is_idle)
  @groups = links.groups()

  own_costs = @counts.costs(@present, @plan.nodes, @tuning.sample_every)
  gatherings = @choose_gatherings(own_costs)
  estimates = Estimates.new(@present, @plan.nodes, own_costs, gatherings)

  stays = @who_stays(links)
  round = balancer.rebalance(edit @placement, estimates, task => stays[@present.position_of(task)])

  @activity.count_steps(round.steps)
  @renew_holds(round.waiting)
  round.steps
}

// A task is idle if it has left, or had no sample in the last half-life, counting this tick.
fn Kernel.mark_idle_tasks(edit self) {
  for task in @present.ids {
    @is_idle[task] = if @last_sampled_in[task] is some(tick) {
      @placement.nodes[task] is none or @tick - tick >= @tuning.half_life
    } else {
      true
    }
  }
}

// Returns whether each task stays for its pages, and so seeks no move. A group's pages can't be
// near all of its members until they've gathered, so members don't stay.
fn Kernel.who_stays(self, links: Links) -> ByPosition<Bool> {
  var is_member = ByPosition<Bool>.filled(@present.ids, false)
  for group in @groups {
    for task in group { is_member[@present.position_of(task)] = true }
  }

  ByPosition<Bool>.filled_by(@present.ids, task => {
    not is_member[@present.position_of(task)] and @would_fetch_pages(TaskId(task), links)
  })
}

// Whether a task that works alone would sooner have its pages brought to it. One that links to
// another node wouldn't, since that node would only fetch them back.
fn Kernel.would_fetch_pages(self, task: TaskId, links: Links) -> Bool {
  node = @placement.nodes[task] else return false
  not links.any_from(task, other => @placement.nodes[other] != node) and @pages_are_cheaper(task)
}

// Whether a task's distant pages can all come to it, for less than it would cost to move the task.
fn Kernel.pages_are_cheaper(self, task: TaskId) -> Bool {
  node = @placement.node_of(task)
  pages = @footprints.away_from(task, node)
  can_come = @tuning.page_limit > 0 and pages <= @memory.banks[node].free()
  can_come and i128(pages) * @plan.prices.page_move < @plan.prices.task_move
}

// Ends the holds on pages, but for the tasks that are `waiting` on the rate limit. Nothing has been
// decided about a task that has never been sampled, so its hold lasts too.
fn Kernel.renew_holds(edit self, waiting: [TaskId]) {
  proved require every task in waiting { @placement.is_pinned.get(task) == false }

  for task in @present.ids {
    if @last_sampled_in[task] is not none { @holds_pages[task] = false }
  }

  for task in waiting { @holds_pages[task] = @tuning.task_limit > 0 }
}
