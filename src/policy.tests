// A slow, plain kernel for the policy in README.md and NOTES.md. It's given a run's samples, and
// has to predict where everything arrives, every move, the profit expected of it, and every count
// in the report. It calls none of the kernel's code.
import random
import ./balancer { Step }
import ./events { Activity, Elsewhere, Event }
import ./helpers { recorded_run }
import ./kernel { Kernel, Positive, Tuning }
import ./parser
import ./scenario { NodeId, PageId, Pattern, Scenario, TaskId }
import ./workload { Sample, Traffic }

data Seen { task: Int, node: Int }

// `last_seen` is by page, `counts` by task and home, and `followed` by task and earlier task.
// `sampled_by_tick` has the tasks that were sampled in each tick that has ended. A page or task
// that doesn't exist has none in `homes` or `nodes`.
type Model {
  plan: read Scenario,
  tuning: Tuning,
  homes: List<Int?>,
  nodes: List<Int?>,
  last_seen: List<Seen?>,
  counts: List<List<Int>>,
  samples: List<Int>,
  followed: List<List<Int>>,
  groups: List<Int> = [],
  sampled_this_tick: Set<Int> = Set(),
  sampled_by_tick: List<Set<Int>> = [],
  waiting: List<Int> = [],
  activity: Activity = Activity {},
  total: Activity = Activity {},
  elsewhere: Elsewhere = Elsewhere {},
  events: List<Event> = [],
}

fn Model.new(plan: Scenario, tuning: Tuning) -> Model {
  pages = plan.regions.sum(region => region.pages)
  tasks = plan.tasks.size
  Model {
    plan,
    tuning,
    last_seen: List.filled(pages, none),
    homes: List.filled(pages, none),
    nodes: List.filled(tasks, none),
    counts: List.filled(tasks, List.filled(plan.nodes.size, 0)),
    samples: List.filled(tasks, 0),
    followed: List.filled(tasks, List.filled(tasks, 0)),
  }
}

fn up_to(count: Int) -> List<Int> { List.filled_by(count, number => number) }

fn Model.tasks(self) -> List<Int> { up_to(@plan.tasks.size) }

fn Model.all_nodes(self) -> List<Int> { up_to(@plan.nodes.size) }

fn Model.distance(self, from: Int, to: Int) -> Int { @plan.nodes[from].distances[to] }

fn Model.free_pages(self, node: Int) -> Int {
  @plan.nodes[node].capacity - @homes.count(home => home == node)
}

fn Model.free_cores(self, node: Int) -> Int {
  @plan.nodes[node].cores - @nodes.count(place => place == node)
}

fn Model.node(self, task: Int) -> Int { @nodes[task] else panic("the task doesn't exist") }

fn Model.is_pinned(self, task: Int) -> Bool { @plan.tasks[task].is_pinned }

fn Model.home(self, page: Int) -> Int { @homes[page] else panic("the page doesn't exist") }

// A node is nearer to itself than to any other, and the sort keeps equals in order.
fn Model.nearest_first(self, wanted: Int) -> List<Int> {
  @all_nodes().sorted_by(node => @distance(from: wanted, to: node))
}

fn Model.arrive(edit self, tick: Int) {
  plan = @plan
  arriving = @tasks().filter(id => plan.tasks[id].life.first_tick == tick)
  favored = @all_nodes().flat_map(node => {
    pinned = arriving.filter(id => @is_pinned(id) and plan.tasks[id].node == node)
    copy pinned.first_items(@free_cores(node))
  })

  for id in favored + arriving.filter(id => not favored.has(id)) {
    wanted = plan.tasks[id].node
    node = @nearest_first(wanted).filter(node => @free_cores(node) > 0)[0]
    @nodes[id] = node
    @elsewhere.tasks += Int(node != wanted)
    if @is_pinned(id) and node != wanted { @elsewhere.pinned[TaskId(id)] = NodeId(node) }
  }

  if tick > 1 {
    for id in arriving { @events.push(:start(TaskId(id), NodeId(@node(id)))) }
  }

  for id, region in plan.regions {
    if region.life.first_tick != tick { continue }
    var got = List.filled(plan.nodes.size, Size(0))
    for page in 0..region.pages {
      wanted = match region.site {
        :on(nodes) => Int(nodes[page % nodes.size])
        :beside(task) => @node(task)
      }

      home = @nearest_first(wanted).filter(node => @free_pages(node) > 0)[0]
      @homes[region.first_page + page] = home
      @elsewhere.pages += Int(home != wanted)
      got[home] += 1
    }

    if tick > 1 { @events.push(:allocate(id, got)) }
  }
}

fn Model.leave(edit self, tick: Int) {
  plan = @plan
  if tick == plan.ticks { return }
  for id, task in plan.tasks {
    if task.life.last_tick != tick { continue }
    @nodes[id] = none
    @events.push(:end(TaskId(id)))
  }

  for id, region in plan.regions {
    if region.life.last_tick != tick { continue }
    for page in region.first_page..region.first_page + region.pages {
      (@homes[page], @last_seen[page]) = (none, none)
    }

    @events.push(:free(id))
  }
}

// Returns what the sampled accesses cost, with every task and page where it is now.
fn Model.traffic(self, samples: [Sample]) -> Traffic {
  Traffic {
    accesses: samples.size,
    distant: samples.count(sample => @node(sample.task) != @home(sample.page)),
    time: samples.sum(sample => @distance(@node(sample.task), @home(sample.page))),
  }
}

fn Model.sample(edit self, task: TaskId, page: PageId) {
  node = @node(task)
  home = @home(page)
  previous = replace(edit @last_seen[page], Seen { task, node })
  @events.push(:sample(task, NodeId(node), page, NodeId(home)))
  @activity.samples += 1

  if previous?.node == node and home != node {
    is_undecided = not @sampled_by_tick.any(tasks => tasks.has(task)) or @waiting.has(task)
    if is_undecided and @tuning.task_limit > 0 and not @is_pinned(task) {
      @activity.held += 1
    } else if @free_pages(node) == 0 {
      @activity.banks_full += 1
    } else if @activity.page_moves == @tuning.page_limit {
      @activity.over_limit += 1
    } else {
      @homes[page] = node
      @activity.page_moves += 1
      @events.push(:page_move(page, NodeId(home), NodeId(node)))
    }
  }

  @sampled_this_tick.add(task)
  @counts[task][@home(page)] += 1
  @samples[task] += 1
  if previous is some(seen) and seen.task != task { @followed[task][seen.task] += 1 }
}

fn Model.is_idle(self, task: Int) -> Bool {
  @nodes[task] is none
    or not @sampled_by_tick.last_items(@tuning.half_life).any(tasks => tasks.has(task))
}

fn Model.links(self, task: Int, other: Int) -> Bool {
  times = @tasks().map(earlier => if @is_idle(earlier) { 0 } else { @followed[task][earlier] })
  8 * times.sum() >= @samples[task]
    and times[other] >= 4
    and times.all(closest => 2 * times[other] >= closest)
}

// Returns the task itself, and all that links lead to from it.
fn Model.reached_from(self, task: Int) -> List<Int> {
  var reached: List<Int> = [task], done = 0
  while reached.get(done) is some(from) {
    for to in @tasks().filter(to => @links(from, to)) { reached.push_unique(to) }
    done += 1
  }

  reached
}

// Names each task's group by its first member.
fn Model.find_groups(self) -> List<Int> {
  reached = @tasks().map(task => @reached_from(task))
  @tasks().map(a => @tasks().filter(b => reached[a].has(b) and reached[b].has(a))[0])
}

fn Model.members(self, task: Int) -> List<Int> {
  @tasks().filter(other => @groups[other] == @groups[task])
}

// Returns the members of each group of two or more.
fn Model.teams(self) -> List<List<Int>> {
  firsts = @tasks().filter(task => @groups[task] == task)
  firsts.map(task => @members(task)).filter(members => members.size > 1)
}

fn Model.accesses(self, task: Int) -> Int { @counts[task].sum() * @tuning.sample_every }

fn Model.own_cost(self, task: Int, node: Int) -> Int {
  @all_nodes().sum(home => @counts[task][home] * @distance(node, home)) * @tuning.sample_every
}

fn Model.can_gather(self, members: [Int], node: Int) -> Bool {
  var pages = 0, room = @free_pages(node)
  for page, last in @last_seen {
    owner = last?.task else continue
    pages += Int(members.has(owner))
    may_leave = @members(owner).size > 1 and @accesses(owner) > 0 and @nodes[owner] != node
    is_settled = members.has(owner) and @nodes[owner] == node
    if @homes[page] == node and (may_leave or is_settled) { room += 1 }
  }

  near = members.sum(task => @counts[task][@node(task)])
  counted = members.sum(task => @counts[task].sum())
  2 * room >= pages and room * counted >= near * pages
}

fn Model.pinned_on(self, node: Int, tasks: [Int]) -> Int {
  tasks.count(task => @is_pinned(task) and @nodes[task] == node)
}

// Returns each task's estimated cost on each node.
fn Model.estimates(self) -> List<List<Int>> {
  var costs = @tasks().map(task => @all_nodes().map(node => @own_cost(task, node)))
  if @tuning.page_limit == 0 or @all_nodes().all(node => @free_pages(node) == 0) { return costs }

  var spare = @all_nodes().map(node => @plan.nodes[node].cores - @pinned_on(node, @tasks()))
  groups = @tasks().filter(task => @groups[task] == task).map(task => @members(task))
  for members in groups.sorted_by(members => -members.size) {
    accesses = members.sum(task => @accesses(task))
    if members.size == 1 or accesses == 0 { continue }

    now = @all_nodes().map(node => members.sum(task => @own_cost(task, node)))
    lean = @all_nodes()
      .map(node => members.sum(task => @accesses(task) * @distance(node, @node(task))) / 4)
    ranked = @all_nodes().sorted_by(node => now[node] + lean[node])
    unpinned = members.count(task => not @is_pinned(task))
    seats = @all_nodes().map(node => @pinned_on(node, members) + min(spare[node], unpinned))
    gathering = ranked.filter(node => seats[node] == seats.max())[0]
    if not @can_gather(members, gathering) { continue }
    spare[gathering] -= seats[gathering] - @pinned_on(gathering, members)
    for task in members {
      for node in @all_nodes() {
        gathered = @accesses(task) * @distance(from: node, to: gathering)
        share = now[node] * @accesses(task) / accesses
        costs[task][node] = (@own_cost(task, node) + share + 2 * gathered) / 4
      }
    }
  }

  costs
}

// Whether a task works alone, links to no task on another node, and fetching its distant pages is
// both possible and cheaper.
fn Model.stays(self, task: Int) -> Bool {
  node = @node(task)
  distant =
    up_to(@homes.size).count(page => @last_seen[page]?.task == task and @homes[page] != node)
  @members(task).size == 1
    and not @tasks().any(other => @links(task, other) and @node(other) != node)
    and @tuning.page_limit > 0
    and distant <= @free_pages(node)
    and distant * @plan.prices.page_move < @plan.prices.task_move
}

// Returns what a task saves by going to a node, less the price of its move.
fn Model.profit(self, costs: [List<Int>], task: Int, to: Int) -> Int {
  costs[task][@node(task)] - costs[task][to] - @plan.prices.task_move
}

// Lists the steps that would pay, to the nodes that the task itself would gain by.
fn Model.open_steps(self, costs: [List<Int>], task: TaskId, moved: [Int]) -> List<Step> {
  var steps = List<Step>()
  for to in @all_nodes().filter(to => @profit(costs, task, to) > 0) {
    step = Step { task, from: NodeId(@node(task)), to: NodeId(to), partner: none, profit: 0 }
    residents = @tasks().filter(other => @nodes[other] == to)
    if residents.size < @plan.nodes[to].cores {
      steps.push(Step { ..step, profit: @profit(costs, task, to) })
    }

    for partner in residents.filter(other => not moved.has(other) and not @is_pinned(other)) {
      profit = @profit(costs, task, to) + @profit(costs, partner, step.from)
      steps.push(Step { ..step, partner: TaskId(partner), profit })
    }
  }

  steps.filter(step => step.profit > 0)
}

fn Model.end_tick(edit self, tick: Int) {
  @sampled_by_tick.push(replace(edit @sampled_this_tick, Set()))
  @groups = @find_groups()
  costs = @estimates()
  running = @tasks().filter(task => @nodes[task] is not none)
  keenness =
    Map.of(running, task => (task, @all_nodes().map(to => @profit(costs, task, to)).max() else 0))
  keen = running.filter(task => keenness[task] > 0 and not @stays(task) and not @is_pinned(task))

  var moved = List<Int>()
  @waiting.clear()
  for task in keen.sorted_by(task => -keenness[task]) {
    if moved.has(task) { continue }
    if @activity.task_moves + @activity.swaps == @tuning.task_limit {
      @waiting.push(task)
      continue
    }

    steps = @open_steps(costs, TaskId(task), moved).sorted_by(step => -step.profit)
    step = steps.first() else continue
    @events.push(:step(step))
    @nodes[task] = step.to
    moved.push(task)
    if step.partner is some(partner) {
      @nodes[partner] = step.from
      moved.push(partner)
      @activity.swaps += 1
    } else {
      @activity.task_moves += 1
    }
  }

  if tick % @tuning.half_life == 0 {
    @counts = @counts.map(row => row.map(count => count / 2))
    @followed = @followed.map(row => row.map(count => count / 2))
    @samples = @samples.map(count => count / 2)
  }
}

fn sum_of(a: Activity, b: Activity) -> Activity {
  Activity {
    samples: a.samples + b.samples,
    page_moves: a.page_moves + b.page_moves,
    held: a.held + b.held,
    banks_full: a.banks_full + b.banks_full,
    over_limit: a.over_limit + b.over_limit,
    task_moves: a.task_moves + b.task_moves,
    swaps: a.swaps + b.swaps,
  }
}

// Makes up a small machine, whose distances differ each way. Its tasks share a few regions, start
// and stop, and have few spare cores or pages.
fn made_up_scenario(edit rng: random.Rng) -> Text {
  nodes = 2 + rng.below(3)
  regions = 1 + rng.below(5)
  var cores = List.filled_by(nodes, _ => rng.below(3))
  var pages = List.filled_by(nodes, _ => rng.below(5))
  var work = ""
  for region in 0..regions {
    homes = List.filled_by(1 + rng.below(2), _ => rng.below(nodes))
    size = 1 + rng.below(6)
    for page in 0..size { pages[homes[page % homes.size]] += 1 }
    work.add("region {region} pages {size} on {homes.map(home => "{home}").join(" ")}\n")
  }

  for task in 0..2 + rng.below(7) {
    node = rng.below(nodes)
    cores[node] += 1
    work.add("task {task} on {node}\n")
    for _ in 0..1 + rng.below(2) {
      first = 1 + rng.below(5)
      last = min(first + rng.below(10), 10)
      pattern = Pattern.all[rng.below(3)].name
      work.add("touch {rng.below(regions)} {1 + rng.below(24)} {pattern} from {first} to {last}\n")
    }
  }

  made_up_machine(edit rng, cores, pages) + work
}

// Makes up jobs that come and go. Tick 1's fit where they want to be, and the machine has little or
// no room beyond what its busiest ticks need.
fn made_up_night(edit rng: random.Rng) -> Text {
  nodes = 2 + rng.below(3)
  var cores = List.filled(nodes, 0), pages = List.filled(nodes, 0)
  var tasks_by_tick = [0; 11], pages_by_tick = [0; 11]
  var work = "", regions = List<(Int, Int)>()
  for task in 0..2 + rng.below(7) {
    node = rng.below(nodes)
    (first, last) = made_up_life(edit rng, max(1, rng.below(12) - 3))
    work.add("task {task} from {first} to {last} on {node}\n")
    cores[node] += Int(first == 1)
    for tick in first..=last { tasks_by_tick[tick] += 1 }

    for _ in 0..rng.below(3) {
      size = 1 + rng.below(6)
      var (from, to) = made_up_life(edit rng, max(1, rng.below(12) - 3))
      var homes = List.filled_by(1 + rng.below(3), _ => rng.below(nodes))
      var place = "from {from} to {to} on {homes.map(home => "{home}").join(" ")}"
      match rng.below(4) {
        0 => (from, to, homes, place) = (first, last, [node], "beside {task}")
        1 => {
          (from, to) = made_up_life(edit rng, first + rng.below(last - first + 1))
          (homes, place) = ([node], "from {from} to {to} beside {task}")
        }
        else => {}
      }

      work.add("region {regions.size} pages {size} {place}\n")
      regions.push((from, to))
      for page in 0..size { pages[homes[page % homes.size]] += Int(from == 1) }
      for tick in from..=to { pages_by_tick[tick] += size }
    }

    for region, (from, to) in regions {
      if from > last or to < first or rng.below(3) == 0 { continue }
      work.add("touch {region} {1 + rng.below(24)} {Pattern.all[rng.below(3)].name}\n")
    }
  }

  most_tasks = (tasks_by_tick.max() else 0) + rng.below(2)
  most_pages = (pages_by_tick.max() else 0) + rng.below(4)
  while cores.sum() < most_tasks { cores[rng.below(nodes)] += 1 }
  while pages.sum() < most_pages { pages[rng.below(nodes)] += 1 }
  made_up_machine(edit rng, cores, pages) + work
}

fn made_up_life(edit rng: random.Rng, first: Int) -> (Int, Int) {
  (first, min(first + rng.below(10), 10))
}

fn made_up_machine(edit rng: random.Rng, cores: [Int], pages: [Int]) -> Text {
  nodes = cores.size
  var machine = "ticks 10\npage-move {25 * rng.below(4)}\ntask-move {50 * rng.below(5)}\n"
  grain = [1, 25][rng.below(2)]  // Round distances make profits tie, with each other and with 0.
  for node in 0..nodes {
    distances = List.filled_by(
      nodes,
      to => (if to == node { 1 + rng.below(10) } else { 10 + grain + rng.below(50) }).round_up(
        grain
      ),
    )
    machine.add("node {node} cores {cores[node]} pages {pages[node]} distances ")
    machine.add(distances.map(distance => "{distance}").join(" ") + "\n")
  }

  machine
}

// Pins about a third of a scenario's tasks.
fn with_pins(edit rng: random.Rng, text: Str) -> Text {
  text.lines()
    .map(
      line => line + if line.starts_with("task ") and rng.below(3) == 0 { " pinned" } else { "" }
    )
    .join("\n")
}

// Returns what the kernel did in the run that a seed makes up, and what was placed elsewhere on the
// left-alone machine and on the balanced one.
fn compare_with_model(
  seed: u64,
  is_night: Bool,
  has_pins: Bool = false,
) -> (Activity, Elsewhere, Elsewhere) {
  var rng = random.new(seed)
  text = if is_night { made_up_night(edit rng) } else { made_up_scenario(edit rng) }
  plan = parser.parse(if has_pins { with_pins(edit rng, text) } else { text })
  tuning = Tuning {
    sample_every: Positive(1 + rng.below(3)),
    half_life: Positive(1 + rng.below(4)),
    page_limit: Size(rng.below(4)),
    task_limit: Size(rng.below(4)),
  }

  var model = Model.new(plan, tuning)
  (outcome, events) = recorded_run(plan, tuning, seed)

  // The outcome has only the last tick's groups, so a second kernel is given the same samples.
  var system = Kernel.new(plan, tuning), left_alone = Model.new(plan, tuning)
  for tick in 1..=plan.ticks {
    samples = events[tick].filter_map(event => if event is :sample(task, _, page, _) {
      Sample { task, page }
    } else {
      none
    })

    left_alone.arrive(tick)
    model.arrive(tick)
    system.admit(_ => {})
    if tuning.sample_every == 1 {
      expect outcome.periods[tick - 1].left_alone == left_alone.traffic(samples)
      expect outcome.periods[tick - 1].balanced == model.traffic(samples)
    }

    for sample in samples { model.sample(sample.task, sample.page) }
    system.handle_samples(samples, _ => {})

    left_alone.leave(tick)
    model.leave(tick)
    system.release(_ => {})
    model.end_tick(tick)
    _ = system.end_tick(_ => {})
    expect system.groups.map(group => group.map(task => Int(task))) == model.teams()
    expect events[tick] == replace(edit model.events, [])
    expect outcome.periods[tick - 1].activity == model.activity
    model.total = sum_of(model.total, replace(edit model.activity, Activity {}))
  }

  expect outcome.kernel.groups.map(group => group.map(task => Int(task))) == model.teams()
  expect outcome.kernel.memory.homes.map(home => NodeId.of(home).map(node => Int(node)))
    == model.homes
  expect outcome.kernel.placement.nodes.map(place => place.map(node => Int(node))) == model.nodes
  expect outcome.left_alone_elsewhere == left_alone.elsewhere
  expect outcome.kernel.placed_elsewhere == model.elsewhere
  expect outcome.total().activity == model.total
  (model.total, left_alone.elsewhere, model.elsewhere)
}

test "the kernel decides as the model does" (seed: u64) {
  _ = compare_with_model(seed, is_night: false)
}

test "they agree on runs that have every kind of move and refusal" {
  runs = List.filled_by(1000, seed => compare_with_model(u64(seed), is_night: false).0)
  expect runs.count(run => run.page_moves > 0) > 250 and runs.count(run => run.held > 0) > 250
  expect runs.count(run => run.banks_full > 0) > 125 and runs.count(run => run.over_limit > 0) > 125
  expect runs.count(run => run.task_moves > 0) > 250 and runs.count(run => run.swaps > 0) > 250
}

test "it does so as jobs come and go" (seed: u64) { _ = compare_with_model(seed, is_night: true) }

test "they agree on nights in which moves change where things arrive" {
  runs = List.filled_by(1000, seed => compare_with_model(u64(seed), is_night: true))
  expect runs.count(((run, _, _)) => run.page_moves > 0 and run.tasks_moved() > 0) > 250
  expect runs.count(((_, alone, balanced)) => alone.pages != balanced.pages) > 125
  expect runs.count(((_, alone, balanced)) => alone.tasks != balanced.tasks) > 125
}

test "it does so when some tasks are pinned" (seed: u64, is_night: Bool) {
  _ = compare_with_model(seed, is_night, has_pins: true)
}

test "they agree on runs in which tasks and pages move around pinned tasks" {
  runs = List.filled_by(
    1000,
    seed => compare_with_model(u64(seed), is_night: seed % 2 == 0, has_pins: true).0,
  )
  expect runs.count(run => run.page_moves > 0) > 250 and runs.count(run => run.held > 0) > 250
  expect runs.count(run => run.task_moves > 0) > 250 and runs.count(run => run.swaps > 0) > 125
}
