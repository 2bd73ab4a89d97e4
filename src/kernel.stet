// The simulated kernel. It never sees a task's access pattern, only the samples.
part kernel/gathering, kernel/sampling, kernel/scheduling, kernel/turnover

import ./balancer
import ./counts { Counts }
import ./estimates { Demand, Estimates, Gathering, Member }
import ./events { Activity, Elsewhere, Event }
import ./footprints { Footprints }
import ./memory { Memory, Sighting, Verdict, is_housed, nowhere }
import ./placement { Placement, runs_on }
import ./roster { ByPosition, Roster }
import ./scenario {
  Cost, NodeId, PageId, Region, Scenario, Task, TaskId, are_laid_out, no_task, pages_before,
}
import ./sharing { Group, Links, Sharing }
import ./timetable { Timetable }
import ./workload { Sample }

pub type Positive = Int where 1 <= it <= 1_000_000_000

pub data Tuning { sample_every: Positive, half_life: Positive, page_limit: Size, task_limit: Size }

// Whether the moves are no more than the rate limits allow in this many ticks.
pub spec fn Tuning.allows(self, activity: Activity, ticks: Int) -> Bool {
  activity.page_moves <= ticks * @page_limit
    and activity.task_moves + activity.swaps <= ticks * @task_limit
}

pub type Kernel {
  pub readonly plan: read Scenario,
  pub readonly tuning: Tuning,
  pub readonly memory: Memory,
  pub readonly placement: Placement,
  counts: Counts,
  sharing: Sharing,
  footprints: Footprints,
  task_times: Timetable,
  region_times: Timetable,
  pub readonly placed_elsewhere: Elsewhere = Elsewhere {},

  // The tasks that exist in this tick, even once they've left in it. A tick looks at no others.
  present: Roster,

  // These are as they were when the last tick's decisions were made. `is_idle` is by task.
  pub readonly groups: List<Group> = [],
  is_idle: List<Bool>,

  // By task. Its pages stay where they are while it may yet go to them, or they'd cross on the way.
  holds_pages: List<Bool>,

  // By task, the tick of its latest sample. The counts can't tell, since they decay.
  last_sampled_in: List<Size?>,

  // The machine's clock, whether or not it's balanced. `present` only follows it.
  pub readonly tick: Size = 1,
  activity: Activity = Activity {},
}
  // The capacities, the cores and the price of a task's move are always the scenario's.
  claim @memory.banks.size == @plan.nodes.size and @placement.cores.size == @plan.nodes.size
  claim every id, node in @plan.nodes {
    @memory.banks[id].capacity == node.capacity and @placement.cores[id].count == node.cores
  }

  claim @placement.move_price == @plan.prices.task_move

  // Every declared page and task has an entry, whether or not it exists just now.
  claim @memory.homes.size == pages_before(@plan.regions, @plan.regions.size)
  claim @placement.nodes.size == @plan.tasks.size
  claim are_laid_out(@plan.regions)

  // The pins are the scenario's, and no page is held for a pinned task.
  claim @holds_pages.size == @plan.tasks.size
  claim every id, task in @plan.tasks { @placement.is_pinned[id] == task.is_pinned }
  claim every id, task in @plan.tasks { not (task.is_pinned and @holds_pages[id]) }

  // Nothing that the kernel does moves a pinned task.
  claim every pub method { keeps_pins(old self, self) }

  // Only a pinned task is noted as having missed its node, and never with its own node.
  claim every id, node in @placed_elsewhere.pinned {
    id < @plan.tasks.size and @plan.tasks[id].is_pinned and @plan.tasks[id].node != node
  }

  // The timetables are the scenario's.
  claim @task_times.lists(@plan.tasks.map(task => task.life), @plan.ticks)
  claim @region_times.lists(@plan.regions.map(region => region.life), @plan.ticks)

  // So is the roster, and it keeps up with the ticks.
  claim @present.lifetimes == @plan.tasks.map(task => task.life) and @present.ticks == @plan.ticks
  claim @present.tick == @tick or @tick > @plan.ticks

  // The limits are the user's, and a tick's activity has just the moves that count against them.
  claim @memory.move_limit == @tuning.page_limit and @placement.move_limit == @tuning.task_limit
  claim @activity.page_moves == @memory.moves_this_tick
  claim @activity.task_moves + @activity.swaps == @placement.moves_this_tick

  // A task's footprint on a node is just the pages there that were last sampled for it.
  claim @sharing.last_sampled_for.size == @memory.homes.size
  claim @footprints.agree_with(@sharing.last_sampled_for, @memory.homes)

  // A page that doesn't exist is among no task's sampled pages.
  claim every page, home in @memory.homes {
    home != nowhere or @sharing.last_sampled_for[page] == no_task
  }

pub fn Kernel.new(plan: Scenario, tuning: Tuning) -> Kernel {
  proved require are_laid_out(plan.regions)
  claim identical(result.plan, plan) and result.tuning == tuning and result.tick == 1
  claim result.holds_just(from: 1, to: 1)

  Kernel {
    plan,
    tuning,
    memory: Memory.new(plan, tuning.page_limit),
    placement: Placement.new(plan, tuning.task_limit),
    counts: Counts.new(plan.tasks.size, plan.nodes.size),
    sharing: Sharing.new(plan.page_count(), plan.tasks.size),
    footprints: Footprints.new(plan.tasks.size, plan.nodes.size),
    task_times: Timetable.new(plan.tasks.map(task => task.life), plan.ticks),
    region_times: Timetable.new(plan.regions.map(region => region.life), plan.ticks),
    present: Roster.new(plan.tasks.map(task => task.life), plan.ticks),
    is_idle: List.filled(plan.tasks.size, true),
    holds_pages: plan.tasks.map(task => tuning.task_limit > 0 and not task.is_pinned),
    last_sampled_in: List.filled(plan.tasks.size, none),
  }
}

// Whether the tasks that have cores, and the pages that have homes, are just those that exist in
// both of two ticks.
pub spec fn Kernel.holds_just(self, from: Int, to: Int) -> Bool {
  runs_just(@placement.nodes, @plan.tasks, from, to)
    and houses_just(@memory.homes, @plan.regions, from, to)
}

// Whether the clock is at a tick, and the machine has just what lasts into it from the one before.
pub spec fn Kernel.is_ready_for(self, tick: Int) -> Bool {
  @tick == tick and @holds_just(from: max(tick - 1, 1), to: min(tick, @plan.ticks))
}

spec fn runs_just(nodes: [NodeId?], tasks: [Task], from: Int, to: Int) -> Bool {
  nodes.size == tasks.size
    and every id, task in tasks { (nodes[id] is not none) == task.life.spans(from, to) }
}

spec fn houses_just(homes: [u8], regions: [Region], from: Int, to: Int) -> Bool {
  every region in regions { is_housed(homes, region, region.life.spans(from, to)) }
}

// Whether each pinned task that runs both before and after is still on the same node.
pub spec fn keeps_pins(before: Kernel, after: Kernel) -> Bool {
  every id, task in before.plan.tasks {
    if task.is_pinned and before.placement.nodes[id] is some(node) {
      id < after.placement.nodes.size
        and (after.placement.nodes[id] is none or after.placement.nodes[id] == node)
    }
  }
}

// Moves tasks, and goes on to the next tick. Returns all that the kernel did in this one.
pub fn Kernel.end_tick<E>(edit self, observe: fn(Event) fails E) -> Activity {
  // It makes up no sample, and moves no page.
  claim @memory.history == old @memory.history and @memory.homes == old @memory.homes
  claim @last_sampled_in == old @last_sampled_in

  // It starts no task, and ends none.
  claim identical(@plan, old @plan)
  claim every task, node in @placement.nodes {
    (node is none) == ((old @placement.nodes)[task] is none)
  }

  // It reports every page that moved in the tick, and the tick kept to both limits.
  claim @tuning == old @tuning
  claim if succeeds {
    @tick == old @tick + 1
      and result.page_moves == old @memory.moves_this_tick
      and @tuning.allows(result, ticks: 1)
  }

  // The count of task moves starts again just once, after the tick's last move.
  claim if succeeds {
    Placement.start_tick.calls.size == 1 and @placement.moves_this_tick == 0
  }

  // The counts and the evidence of sharing decay together, once in each half-life.
  spec halvings = Int((old @tick) % (old @tuning).half_life == 0)
  claim if succeeds {
    Counts.halve.calls.size == halvings and Sharing.halve.calls.size == halvings
  }

  for step in @place_tasks() { observe(:step(step)) }
  if @tick % @tuning.half_life == 0 {
    @counts.halve(@present)
    @sharing.halve(@present)
  }

  @tick += 1
  @present.advance()
  @sharing.drop_departed(@present)
  @memory.start_tick()
  @placement.start_tick()
  replace(edit @activity, Activity {})
}

// Goes on to the next tick with no decision, as the machine that's left alone does.
pub fn Kernel.pass_tick(edit self) {
  proved require @is_left_alone()

  @tick += 1
  @present.advance()
}

// Whether the kernel has never been given a sample.
pub spec fn Kernel.is_left_alone(self) -> Bool { @memory.history.is_empty() }

// Takes a machine that was left alone for the whole run, and returns it as it was before tick 1.
pub fn Kernel.start_over(take self) -> Kernel {
  proved require @is_left_alone(), @plan.ticks >= 1, @is_ready_for(@plan.ticks + 1)
  claim identical(result.plan, old @plan) and result.tuning == old @tuning
  claim result.is_ready_for(1)

  // If nothing came or went, only the clock has changed. Setting that back saves dealing out every
  // page again, which is most of a short run on a large machine.
  if not @has_turnover() {
    @tick = 1
    @present = Roster.new(@present.lifetimes, @plan.ticks)
    return self
  }

  // The old machine goes before the new one is made, or a page would take eight bytes.
  plan = @plan
  tuning = @tuning
  drop(self)
  Kernel.new(plan, tuning)
}
