// The simulated kernel. It never sees a task's access pattern, only the samples.
import ./balancer
import ./counts { Counts }
import ./estimates { Estimates }
import ./events { Activity, Elsewhere, Event }
import ./footprints { Footprints }
import ./memory { Memory, Sighting, Verdict, is_housed, nowhere }
import ./placement { Placement, runs_on }
import ./roster { Roster }
import ./scenario {
  NodeId, PageId, Region, Scenario, Task, TaskId, are_laid_out, max_tasks, pages_before,
}
import ./sharing { Sharing }
import ./timetable { Timetable }
import ./workload { Sample }

// On a large machine each sample misses the cache, so its page is fetched this many samples early.
const lookahead = 16

pub type Positive = Int where 1 <= it <= 1_000_000_000

pub data Tuning { sample_every: Positive, half_life: Positive, page_limit: Size, task_limit: Size }

// Whether the moves are no more than the rate limits allow in this many ticks.
pub spec fn Tuning.allows(self, activity: Activity, ticks: Int) -> Bool {
  activity.page_moves <= ticks * @page_limit
    and activity.task_moves + activity.swaps <= ticks * @task_limit
}

pub type Kernel {
  pub readonly plan: read Scenario,
  pub readonly tuning: Tuning,
  pub readonly memory: Memory,
  pub readonly placement: Placement,
  counts: Counts,
  sharing: Sharing,
  footprints: Footprints,
  task_times: Timetable,
  region_times: Timetable,
  pub readonly placed_elsewhere: Elsewhere = Elsewhere {},

  // The tasks that exist in this tick, even once they've left in it. A tick looks at no others.
  present: Roster,

  // By task, as they were when the last tick's decisions were made.
  pub readonly groups: List<Size>,
  is_idle: List<Bool>,

  // By task. Its pages stay where they are while it may yet go to them, or they'd cross on the way.
  holds_pages: List<Bool>,

  // By task, the tick of its latest sample. The counts can't tell, since they decay.
  last_sampled_in: List<Size?>,
  pub readonly tick: Size = 1,
  activity: Activity = Activity {},
}
  // The capacities, the cores and the price of a task's move are always the scenario's.
  claim @memory.banks.size == @plan.nodes.size and @placement.cores.size == @plan.nodes.size
  claim every id, node in @plan.nodes {
    @memory.banks[id].capacity == node.capacity and @placement.cores[id].count == node.cores
  }

  claim @placement.move_price == @plan.prices.task_move

  // Every declared page and task has an entry, whether or not it exists just now.
  claim @memory.homes.size == pages_before(@plan.regions, @plan.regions.size)
  claim @placement.nodes.size == @plan.tasks.size
  claim are_laid_out(@plan.regions)

  // The pins are the scenario's, and no page is held for a pinned task.
  claim @holds_pages.size == @plan.tasks.size
  claim every id, task in @plan.tasks { @placement.is_pinned[id] == task.is_pinned }
  claim every id, task in @plan.tasks { not (task.is_pinned and @holds_pages[id]) }

  // Nothing that the kernel does moves a pinned task.
  claim every pub method { keeps_pins(old self, self) }

  // Only a pinned task is noted as having missed its node, and never with its own node.
  claim every id, node in @placed_elsewhere.pinned {
    id < @plan.tasks.size and @plan.tasks[id].is_pinned and @plan.tasks[id].node != node
  }

  // The timetables are the scenario's.
  claim @task_times.lists(@plan.tasks.map(task => task.life), @plan.ticks)
  claim @region_times.lists(@plan.regions.map(region => region.life), @plan.ticks)

  // So is the roster, and it keeps up with the ticks.
  claim @present.lifetimes == @plan.tasks.map(task => task.life) and @present.ticks == @plan.ticks
  claim @present.tick == @tick or @tick > @plan.ticks

  // The limits are the user's, and a tick's activity has just the moves that count against them.
  claim @memory.move_limit == @tuning.page_limit and @placement.move_limit == @tuning.task_limit
  claim @activity.page_moves == @memory.moves_this_tick
  claim @activity.task_moves + @activity.swaps == @placement.moves_this_tick

  // A task's footprint on a node is just the pages there that were last sampled for it.
  claim @sharing.last_sampled_for.size == @memory.homes.size
  claim @footprints.agree_with(@sharing.last_sampled_for, @memory.homes)

  // A page that doesn't exist is among no task's sampled pages.
  claim every page, home in @memory.homes {
    home != nowhere or @sharing.last_sampled_for[page] == max_tasks
  }

pub fn Kernel.new(plan: Scenario, tuning: Tuning) -> Kernel {
  proved require are_laid_out(plan.regions)
  claim identical(result.plan, plan) and result.tuning == tuning and result.tick == 1
  claim result.holds_just(from: 1, to: 1)

  Kernel {
    plan,
    tuning,
    memory: Memory.new(plan, tuning.page_limit),
    placement: Placement.new(plan, tuning.task_limit),
    counts: Counts.new(plan.tasks.size, plan.nodes.size),
    sharing: Sharing.new(plan.page_count(), plan.tasks.size),
    footprints: Footprints.new(plan.tasks.size, plan.nodes.size),
    task_times: Timetable.new(plan.tasks.map(task => task.life), plan.ticks),
    region_times: Timetable.new(plan.regions.map(region => region.life), plan.ticks),
    present: Roster.new(plan.tasks.map(task => task.life), plan.ticks),
    groups: List.filled_by(plan.tasks.size, task => task),
    is_idle: List.filled(plan.tasks.size, true),
    holds_pages: plan.tasks.map(task => tuning.task_limit > 0 and not task.is_pinned),
    last_sampled_in: List.filled(plan.tasks.size, none),
  }
}

// Whether the tasks that have cores, and the pages that have homes, are just those that exist in
// both of two ticks.
pub spec fn Kernel.holds_just(self, from: Int, to: Int) -> Bool {
  runs_just(@placement.nodes, @plan.tasks, from, to)
    and houses_just(@memory.homes, @plan.regions, from, to)
}

spec fn runs_just(nodes: [NodeId?], tasks: [Task], from: Int, to: Int) -> Bool {
  nodes.size == tasks.size
    and every id, task in tasks { (nodes[id] is not none) == task.life.spans(from, to) }
}

spec fn houses_just(homes: [u8], regions: [Region], from: Int, to: Int) -> Bool {
  every region in regions { is_housed(homes, region, region.life.spans(from, to)) }
}

// Whether each pinned task that runs both before and after is still on the same node.
pub spec fn keeps_pins(before: Kernel, after: Kernel) -> Bool {
  every id, task in before.plan.tasks {
    if task.is_pinned and before.placement.nodes[id] is some(node) {
      id < after.placement.nodes.size
        and (after.placement.nodes[id] is none or after.placement.nodes[id] == node)
    }
  }
}

// Whether anything arrives or leaves during the run.
pub fn Kernel.has_turnover(self) -> Bool {
  not (@task_times.is_empty() and @region_times.is_empty())
}

// Places what arrives at the start of a tick.
pub fn Kernel.admit<E>(edit self, tick: Size, observe: fn(Event) fails E) {
  proved require 1 <= tick <= @plan.ticks, @holds_just(from: max(tick - 1, 1), to: tick)
  claim if succeeds { @holds_just(from: tick, to: tick) }
  claim has_same_course(self, old self) and moves_nothing(old self, self)
  claim starts_where_given(@plan.tasks, old @placement, @placement)

  // It notes just the pinned tasks that it starts off their nodes, each with the node that it got.
  claim notes_missed_pins(old self, self)

  if not @has_turnover() { return }

  tasks = copy @task_times.arriving(tick)

  // A pinned task mustn't lose its node to one that arrives with it.
  for id in tasks {
    invariant every other, node in @placement.nodes {
      node == (old @placement.nodes)[other]
        or ((old @placement.nodes)[other] is none
          and node == @plan.tasks[other].node
          and tasks.any(each => each == other))
    }

    task = @plan.tasks[id]
    if task.is_pinned and @placement.has_free_core(task.node) {
      _ = @placement.start_task(@plan, TaskId(id))
    }
  }

  spec seated = @placement.nodes
  for done, id in tasks {
    invariant starts_where_given(@plan.tasks, old @placement, @placement)
    invariant notes_missed_pins(old self, self)
    invariant every other, node in @placement.nodes {
      (node is not none) == (seated[other] is not none or tasks[..done].any(each => each == other))
    }

    node = @placement.nodes[id] else @placement.start_task(@plan, TaskId(id))
    if node != @plan.tasks[id].node {
      @placed_elsewhere.tasks += 1
      if @plan.tasks[id].is_pinned { @placed_elsewhere.pinned[TaskId(id)] = node }
    }

    observe(:start(TaskId(id), node))
  }

  regions = copy @region_times.arriving(tick)
  for done, id in regions {
    invariant every other, region in @plan.regions {
      is_housed(
        @memory.homes,
        region,
        region.life.spans(max(tick - 1, 1), tick) or regions[..done].any(each => each == other),
      )
    }

    observe(@allocate(id))
  }
}

// Whether each task that has just started is on its given node, unless that's full.
pub spec fn starts_where_given(tasks: [Task], before: Placement, after: Placement) -> Bool {
  before.nodes.size == tasks.size and after.nodes.size == tasks.size and every id, task in tasks {
    after.nodes[id] == before.nodes[id]
      or after.nodes[id] == task.node
      or if after.cores.get(task.node) is some(cores) { cores.busy == cores.count }
  }
}

pub spec fn notes_missed_pins(before: Kernel, after: Kernel) -> Bool {
  every id: TaskId {
    after.placed_elsewhere.pinned.get(id)
      == (missed_pin(before, after, id) else before.placed_elsewhere.pinned.get(id))
  }
}

// Returns where a task runs, if it's pinned and has just started on a node that isn't its own.
spec fn missed_pin(before: Kernel, after: Kernel, id: Int) -> NodeId? {
  task = before.plan.tasks.get(id) else return none
  was_running = (before.placement.nodes.get(id) else none) is not none
  place = after.placement.nodes.get(id) else none
  if task.is_pinned and not was_running and place != task.node { place } else { none }
}

// Whether the scenario and the tick are the same, and no sample or move has been counted.
pub spec fn has_same_course(a: Kernel, b: Kernel) -> Bool {
  identical(a.plan, b.plan)
    and a.tuning == b.tuning
    and a.tick == b.tick
    and a.activity == b.activity
    and a.memory.history == b.memory.history
}

// Whether each task and page that exists both before and after is still where it was.
pub spec fn moves_nothing(before: Kernel, after: Kernel) -> Bool {
  (every task, node in before.placement.nodes {
    task < after.placement.nodes.size
      and (node is none
        or after.placement.nodes[task] is none
        or after.placement.nodes[task] == node)
  })
    and every page, home in before.memory.homes {
      page < after.memory.homes.size
        and (home == nowhere
          or after.memory.homes[page] == nowhere
          or after.memory.homes[page] == home)
    }
}

fn Kernel.allocate(edit self, id: Size) -> Event {
  require id < @plan.regions.size
  claim has_same_course(self, old self) and identical(@placement, old @placement)
  claim changes_just(old @memory.homes, @memory.homes, @plan.regions, id, exists: true)

  region = @plan.regions[id]
  wanted: List<NodeId> = if region.beside is some(task) {
    [@placement.node_of(task)]
  } else {
    region.homes
  }

  allocation = @memory.allocate(@plan, region, wanted)
  proof region_changes_alone(old @memory.homes, @memory.homes, @plan.regions, id, exists: true)
  @placed_elsewhere.pages += allocation.elsewhere
  :allocate(id, allocation.by_node)
}

// Takes away what leaves after a tick's samples.
pub fn Kernel.release<E>(edit self, tick: Size, observe: fn(Event) fails E) {
  proved require 1 <= tick <= @plan.ticks, @holds_just(from: tick, to: tick)
  claim if succeeds { @holds_just(from: tick, to: min(tick + 1, @plan.ticks)) }
  claim has_same_course(self, old self) and moves_nothing(old self, self)

  if not @has_turnover() { return }

  tasks = copy @task_times.leaving(tick)
  for done, id in tasks {
    invariant every other, node in @placement.nodes {
      (node is none)
        == ((old @placement.nodes)[other] is none or tasks[..done].any(each => each == other))
    }

    @placement.end_task(TaskId(id))
    @sharing.end_task(TaskId(id))
    observe(:end(TaskId(id)))
  }

  regions = copy @region_times.leaving(tick)
  for done, id in regions {
    invariant every page, home in @memory.homes {
      home == nowhere or home == (old @memory.homes)[page]
    }

    invariant every other, region in @plan.regions {
      is_housed(
        @memory.homes,
        region,
        region.life.spans(tick, tick) and not regions[..done].any(each => each == other),
      )
    }

    @free(id)
    observe(:free(id))
  }
}

fn Kernel.free(edit self, id: Size) {
  require id < @plan.regions.size
  claim has_same_course(self, old self) and identical(@placement, old @placement)
  claim changes_just(old @memory.homes, @memory.homes, @plan.regions, id, exists: false)
  claim every page, home in @memory.homes { home == nowhere or home == (old @memory.homes)[page] }

  Region { first_page, pages, .. } = @plan.regions[id]
  for page in first_page..first_page + pages { @free_page(PageId(page)) }

  proof region_changes_alone(old @memory.homes, @memory.homes, @plan.regions, id, exists: false)
}

// Whether one region's pages now all have homes, or none has, and every other region's are where
// they were.
spec fn changes_just(before: [u8], after: [u8], regions: [Region], id: Int, exists: Bool) -> Bool {
  after.size == before.size and every other, region in regions {
    if other == id {
      is_housed(after, region, exists)
    } else {
      region.first_page + region.pages <= after.size
        and every page in region.first_page..region.first_page + region.pages {
          after[page] == before[page]
        }
    }
  }
}

proof fn region_changes_alone(before: [u8], after: [u8], regions: [Region], id: Int, exists: Bool) {
  require are_laid_out(regions), 0 <= id < regions.size
  require before.size == pages_before(regions, regions.size), after.size == before.size
  require every page, home in after {
    if regions[id].has_page(page) { (home != nowhere) == exists } else { home == before[page] }
  }

  claim changes_just(before, after, regions, id, exists)
}

inline fn Kernel.free_page(edit self, page: PageId) {
  home = @memory.free(page)
  @footprints.remove(@sharing.forget(page), home)
  proof footprints.transfer_agrees(
    old @footprints,
    @footprints,
    old @sharing.last_sampled_for,
    old @memory.homes,
    page,
    max_tasks,
    nowhere,
  )
}

pub fn Kernel.handle_samples<E>(edit self, samples: [Sample], observe: fn(Event) fails E) {
  // The page table is told of each sample just once, in order, with the node that its task is on.
  claim if succeeds {
    @memory.history.size == (old @memory.history).size + samples.size
      and (old @memory.history).is_prefix_of(@memory.history)
      and every index, sample in samples {
        is_sighting_of(
          @memory.history[(old @memory.history).size + index],
          sample,
          @placement.nodes,
        )
      }
  }

  claim identical(@placement, old @placement) and identical(@plan, old @plan)

  // No page gains a home that had none, or loses its own.
  claim every page, home in @memory.homes {
    (home == nowhere) == ((old @memory.homes)[page] == nowhere)
  }

  // A task is woken by a sample of its own, and by no other.
  claim @last_sampled_in.size == (old @last_sampled_in).size
  claim if succeeds {
    every task, tick in @last_sampled_in {
      if samples.any(sample => sample.task == task) {
        tick == @tick
      } else {
        tick == (old @last_sampled_in)[task]
      }
    }
  }

  // The tick goes on, and its count of moves doesn't start again.
  claim @tuning == old @tuning and @tick == old @tick
  claim @memory.moves_this_tick >= old @memory.moves_this_tick

  // Inside the next loop, this made runs with thousands of tasks that share a fifth slower.
  for sample in samples { @last_sampled_in[sample.task] = @tick }

  @activity.samples += samples.size
  for index, sample in samples {
    invariant @memory.history.size == (old @memory.history).size + index

    if samples.get(index + lookahead) is some(later) {
      @memory.prefetch(later.page)
      @sharing.prefetch(later.page)
    }

    Sample { task, page } = sample
    node = @placement.node_of(task)
    observe(:sample(task, node, page, @memory.home_of(page)))
    if @handle_sample(task, page) is :moved(from) { observe(:page_move(page, from, node)) }
  }
}

// `nodes` has the node that each task is on.
spec fn is_sighting_of(seen: Sighting, sample: Sample, nodes: [NodeId?]) -> Bool {
  seen.page == sample.page and runs_on(nodes, sample.task, seen.node)
}

inline fn Kernel.handle_sample(edit self, task: TaskId, page: PageId) -> Verdict {
  old_home = @memory.home_of(page)
  verdict = @memory.sample(page, @placement.node_of(task), @holds_pages[task])
  match verdict {
    :near | :unconfirmed => {}
    :held => @activity.held += 1
    :bank_full => @activity.banks_full += 1
    :over_limit => @activity.over_limit += 1
    :moved(_) => @activity.page_moves += 1
  }

  // A page that has just moved counts at its new home, or the task would chase its old one.
  home = @memory.home_of(page)
  @counts.record(task, home)
  previous = @sharing.record(task, page)
  @footprints.transfer(previous, old_home, task, home)
  proof footprints.transfer_agrees(
    old @footprints,
    @footprints,
    old @sharing.last_sampled_for,
    old @memory.homes,
    page,
    task,
    home,
  )
  verdict
}

// Returns all that the kernel did in the tick.
pub fn Kernel.end_tick<E>(edit self, observe: fn(Event) fails E) -> Activity {
  // It makes up no sample, and moves no page.
  claim @memory.history == old @memory.history and @memory.homes == old @memory.homes
  claim @last_sampled_in == old @last_sampled_in

  // It starts no task, and ends none.
  claim identical(@plan, old @plan)
  claim every task, node in @placement.nodes {
    (node is none) == ((old @placement.nodes)[task] is none)
  }

  // It reports every page that moved in the tick, and the tick kept to both limits.
  claim @tuning == old @tuning
  claim if succeeds {
    @tick == old @tick + 1
      and result.page_moves == old @memory.moves_this_tick
      and @tuning.allows(result, ticks: 1)
  }

  // The count of task moves starts again just once, after the tick's last move.
  claim if succeeds {
    Placement.start_tick.calls.size == 1 and @placement.moves_this_tick == 0
  }

  // The counts and the evidence of sharing decay together, once in each half-life.
  spec halvings = Int((old @tick) % (old @tuning).half_life == 0)
  claim if succeeds {
    Counts.halve.calls.size == halvings and Sharing.halve.calls.size == halvings
  }

  for step in @place_tasks() { observe(:step(step)) }
  if @tick % @tuning.half_life == 0 {
    @counts.halve(@present)
    @sharing.halve(@present)
  }

  @tick += 1
  @present.advance()
  @sharing.drop_departed(@present)
  @memory.start_tick()
  @placement.start_tick()
  replace(edit @activity, Activity {})
}

// Decides for each task whether it goes to its pages now, goes later, or has them brought to it.
fn Kernel.place_tasks(edit self) -> List<balancer.Step> {
  @mark_idle_tasks()

  // The lists that are made here go by position in `tasks`.
  tasks = @present.ids
  running_on = tasks.map(task => @placement.nodes[task])
  own_costs = @counts.costs(tasks, @plan.nodes, @tuning.sample_every)
  accesses = @counts.accesses(tasks, @tuning.sample_every)
  links = @sharing.links(@present, @is_idle)
  groups = links.groups()
  for position, group in groups { @groups[tasks[position]] = tasks[group] }

  var group_sizes = List.filled(groups.size, 0)
  for group in groups { group_sizes[group] += 1 }
  is_member = groups.map(group => group_sizes[group] > 1)

  room = @room_for_groups(position => is_member[position] and accesses[position] > 0)
  pages_can_move = @tuning.page_limit > 0 and @memory.banks.any(bank => bank.free() > 0)
  estimates = Estimates.new(
    @present,
    @plan.nodes,
    own_costs,
    accesses,
    groups,
    running_on,
    tasks.map(task => @placement.is_pinned[task]),
    (members, node) => pages_can_move and @could_hold_enough(members, node, room[node]),
  )

  // A group's pages can't be near all of its members until they've gathered, so members don't stay.
  // Nor does a task that links to another node, which would only fetch the pages back.
  stays = List.filled_by(tasks.size, position => {
    node = running_on[position] else return true
    not is_member[position]
      and links.from(position).all(other => running_on[other] == node)
      and @pages_are_cheaper(TaskId(tasks[position]))
  })

  round = balancer.rebalance(edit @placement, estimates, task => stays[@present.position_of(task)])
  swaps = round.steps.count(step => step.partner is not none)
  @activity.swaps += swaps
  @activity.task_moves += round.steps.size - swaps

  // Nothing has been decided about a task that has never been sampled, so its hold lasts.
  for task in tasks {
    if @last_sampled_in[task] is not none { @holds_pages[task] = false }
  }

  for task in round.waiting { @holds_pages[task] = @tuning.task_limit > 0 }
  round.steps
}

// A task is idle if it has left, or had no sample in the last half-life, counting this tick.
fn Kernel.mark_idle_tasks(edit self) {
  for task in @present.ids {
    @is_idle[task] = if @last_sampled_in[task] is some(tick) {
      @placement.nodes[task] is none or @tick - tick >= @tuning.half_life
    } else {
      true
    }
  }
}

// Returns how many more pages each bank could take. Groups make room for each other as they gather,
// so a page counts as free if a busy member on another node would fetch it.
fn Kernel.room_for_groups(self, is_busy_member: fn(Size) -> Bool) -> List<Int> {
  var room = @memory.banks.map(bank => bank.free())
  for position, task in @present.ids {
    if not is_busy_member(position) { continue }
    node = @placement.node_of(TaskId(task))
    for home, edit pages in room {
      if home != node { pages += @footprints.on(TaskId(task), NodeId(home)) }
    }
  }

  room
}

// Whether the share of a group's pages that could be on a node is at least half, and at least the
// share of its accesses that are near already. Asking for them all would keep apart a group whose
// busiest pages fit. `room` already has those of the members that run elsewhere.
fn Kernel.could_hold_enough(self, members: [Size], node: NodeId, room: Int) -> Bool {
  var pages = 0, could_hold = room, samples = 0, near = 0
  for position in members {
    task = TaskId(@present.ids[position])
    here = @footprints.on(task, node)
    pages += here + @footprints.away_from(task, node)
    if @placement.nodes[task] == node { could_hold += here }

    samples += @counts.total(task)
    near += @counts.on(task, @placement.node_of(task))
  }

  2 * could_hold >= pages and i128(could_hold) * samples >= i128(near) * pages
}

// Whether a task's distant pages can all come to it, for less than it would cost to move the task.
fn Kernel.pages_are_cheaper(self, task: TaskId) -> Bool {
  node = @placement.node_of(task)
  pages = @footprints.away_from(task, node)
  can_come = @tuning.page_limit > 0 and pages <= @memory.banks[node].free()
  can_come and i128(pages) * @plan.prices.page_move < @plan.prices.task_move
}
