// The simulated kernel. It never sees a task's access pattern, only the samples.
import ./balancer
import ./counts { Counts }
import ./estimates { Estimates }
import ./memory { Memory }
import ./placement { Placement }
import ./scenario { Prices, Scenario }
import ./sharing { Sharing }
import ./workload { Sample }

pub type Positive = Int where 1 <= it <= 1_000_000_000

pub data Tuning { sample_every: Positive, half_life: Positive, page_limit: Size, task_limit: Size }

// What the kernel did, and how often a page that had earned a move was turned away.
pub data Activity {
  samples: Int = 0,
  page_moves: Int = 0,
  banks_full: Int = 0,
  over_limit: Int = 0,
  task_moves: Int = 0,
  swaps: Int = 0,
}

pub fn Activity.add(edit self, other: Activity) {
  @samples += other.samples
  @page_moves += other.page_moves
  @banks_full += other.banks_full
  @over_limit += other.over_limit
  @task_moves += other.task_moves
  @swaps += other.swaps
}

// Returns the nanoseconds that were spent on moving pages.
pub fn Activity.page_time(self, prices: Prices) -> i128 { i128(@page_moves) * prices.page_move }

pub fn Activity.tasks_moved(self) -> Int { @task_moves + 2 * @swaps }

// Returns the nanoseconds that were spent on moving tasks.
pub fn Activity.task_time(self, prices: Prices) -> i128 { i128(@tasks_moved()) * prices.task_move }

pub type Kernel {
  plan: read Scenario,
  tuning: Tuning,
  pub readonly memory: Memory,
  pub readonly placement: Placement,
  counts: Counts,
  pub readonly sharing: Sharing,
  tick: Size = 1,
  activity: Activity = Activity {},
}

pub fn Kernel.new(plan: Scenario, tuning: Tuning) -> Kernel {
  Kernel {
    plan,
    tuning,
    memory: Memory.new(plan, tuning.page_limit),
    placement: Placement.new(plan, tuning.task_limit),
    counts: Counts.new(plan.tasks.size, plan.nodes.size),
    sharing: Sharing.new(plan.page_count(), plan.tasks.size),
  }
}

pub fn Kernel.handle_samples(edit self, samples: [Sample]) {
  @activity.samples += samples.size
  for sample in samples {
    match @memory.sample(sample.page, @placement.nodes[sample.task]) {
      :near | :unconfirmed => {}
      :bank_full => @activity.banks_full += 1
      :over_limit => @activity.over_limit += 1
      :moved(_) => @activity.page_moves += 1
    }

    // A page that has just moved counts at its new home, or the task would chase its old one.
    @counts.record(sample.task, @memory.homes[sample.page])
    @sharing.record(sample.task, sample.page)
  }
}

// Moves and swaps tasks, and returns all that the kernel did in the tick.
pub fn Kernel.end_tick(edit self) -> Activity {
  own_costs = @counts.costs(@plan.nodes, @tuning.sample_every)
  accesses = @counts.accesses(@tuning.sample_every)
  estimates = Estimates.new(@plan.nodes, own_costs, accesses, @sharing.groups())
  for step in balancer.rebalance(edit @placement, estimates) {
    if step.partner is none { @activity.task_moves += 1 } else { @activity.swaps += 1 }
  }

  if @tick % @tuning.half_life == 0 {
    @counts.halve()
    @sharing.halve()
  }

  @tick += 1
  @memory.start_tick()
  @placement.start_tick()
  replace(edit @activity, Activity {})
}
