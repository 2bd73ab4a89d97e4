// Runs generated scenarios, and replays the kernel's events against a plain model of the rules in
// NOTES.md. The model calls none of the kernel's code.
import ./balancer { Step }
import ./helpers { OneToSix, ZeroToTwo, recorded_run }
import ./kernel { Tuning }
import ./parser
import ./scenario { Pattern, Scenario }

// Everything is small, so that banks and cores fill up and the limits are reached.
data Touch { region: ZeroToTwo, count: OneToSix, pattern: Pattern, from: OneToSix }
data Worker { node: ZeroToTwo, home: ZeroToTwo, touches: [Touch; 2] }

data Sketch {
  workers: [Worker; 5],
  spare_pages: [ZeroToTwo; 3],
  page_limit: ZeroToTwo,
  task_limit: ZeroToTwo,
  half_life: OneToSix,
  task_price: u8,
  seed: u64,
}

const ticks = 8
const page_price = 70
const distances: [[Int; 3]; 3] = [[10, 20, 40], [25, 11, 20], [35, 30, 12]]

// Each worker has a region of two pages. If `shares` is true, it may touch its neighbors' too.
fn Sketch.scenario(self, shares: Bool) -> Scenario {
  var text = "ticks {ticks}\npage-move {page_price}\ntask-move {@task_price}\n"
  for node, row in distances {
    cores = max(@workers.count(worker => worker.node == node), 1)
    pages = 2 * @workers.count(worker => worker.home == node) + @spare_pages[node]
    text.add("node {node} cores {cores} pages {pages} distances {row[0]} {row[1]} {row[2]}\n")
  }

  for id, worker in @workers { text.add("region {id} pages 2 on {worker.home}\n") }
  for id, worker in @workers {
    text.add("task {id} on {worker.node}\n")
    for touch in worker.touches {
      region = if shares { (id + touch.region) % 5 } else { id }
      text.add("touch {region} {4 * touch.count} {touch.pattern.name} from {touch.from} to 8\n")
    }
  }

  parser.parse(text)
}

// One sample, as the model saw it.
data Seen { task: Int, node: Int, page: Int }

type Model {
  plan: read Scenario,
  sketch: Sketch,
  homes: List<Int>,
  nodes: List<Int>,
  history: List<Seen> = [],
  counts: [[Int; 3]; 5] = [[0; 3]; 5],
  page_moves: Int = 0,
  tasks_moved: Int = 0,
}

fn Model.move_page(edit self, page: Int, from: Int, to: Int) {
  expect @history.last()?.page == page
  last_two = @history.filter(seen => seen.page == page).map(seen => seen.node).reversed()
  expect last_two.first_items(2) == [to, to] and @homes[page] == from and from != to

  @homes[page] = to
  @page_moves += 1
  expect @homes.count(home => home == to) <= @plan.nodes[to].capacity

  task = @history[@history.size - 1].task
  @counts[task][from] -= 1
  @counts[task][to] += 1
}

// What a task that works alone is estimated to gain by a move, in samples, times their distances.
fn Model.gain(self, task: Int, from: Int, to: Int) -> Int {
  [0, 1, 2].sum(home => @counts[task][home] * (distances[from][home] - distances[to][home]))
}

// Returns the step's profit, if its tasks work alone.
fn Model.take_step(edit self, step: Step, sample_every: Int) -> Int {
  expect @nodes[step.task] == step.from and step.from != step.to and step.profit > 0
  var profit = @gain(step.task, step.from, step.to) * sample_every - @sketch.task_price
  @nodes[step.task] = step.to
  @tasks_moved += 1
  if step.partner is some(partner) {
    expect @nodes[partner] == step.to
    profit += @gain(partner, step.to, step.from) * sample_every - @sketch.task_price
    @nodes[partner] = step.from
    @tasks_moved += 1
  }

  expect @nodes.count(node => node == step.to) <= @plan.nodes[step.to].cores
  profit
}

// Returns how many pages and tasks moved.
fn audit(sketch: Sketch, shares: Bool, sample_every: OneToSix) -> (Int, Int) {
  plan = sketch.scenario(shares)
  Sketch { half_life, page_limit, task_limit, workers, .. } = sketch
  tuning = Tuning { sample_every, half_life, page_limit, task_limit }
  (outcome, events) = recorded_run(plan, tuning, sketch.seed)

  first_homes = List.filled_by(10, page => Int(workers[page / 2].home))
  var model = Model {
    plan,
    sketch,
    homes: first_homes,
    nodes: workers.map(worker => Int(worker.node)),
  }

  var time = 0, distant = 0, time_left_alone = 0
  for tick in 1..=ticks {
    expect events[tick].count(event => event is :page_move(..)) <= page_limit
    expect events[tick].count(event => event is :step(_)) <= task_limit
    homes_at_start = model.homes
    for event in events[tick] {
      match event {
        :sample(task, node, page, home) => {
          expect model.nodes[task] == node and model.homes[page] == home
          model.history.push(Seen { task, node, page })
          model.counts[task][home] += 1
          time += distances[node][homes_at_start[page]]
          distant += Int(homes_at_start[page] != node)
          time_left_alone += distances[workers[task].node][first_homes[page]]
        }
        :page_move(page, from, to) => model.move_page(page, from, to)
        :step(step) => {
          profit = model.take_step(step, sample_every)
          if not shares { expect step.profit == profit }
        }
        :start(..) | :end(_) | :allocate(..) | :free(_) =>
          panic("nothing comes or goes in these runs")
      }
    }

    if tick % half_life == 0 {
      for edit row in model.counts {
        for edit count in row { count /= 2 }
      }
    }
  }

  // Nothing moved without an event.
  expect outcome.kernel.memory.homes.map(home => Int(home)) == model.homes
  expect outcome.kernel.placement.nodes.map(node => Int(node else panic("every task runs")))
    == model.nodes

  total = outcome.total()
  accesses = workers.sum(worker => worker.touches.sum(touch => 4 * touch.count * (9 - touch.from)))
  expect total.left_alone.accesses == accesses and total.balanced.accesses == accesses
  expect total.activity.samples == model.history.size
  expect total.balanced_time(plan) - total.balanced.time
    == model.page_moves * page_price + model.tasks_moved * sketch.task_price

  // If every access is a sample, the model has seen all that the report adds up.
  if sample_every == 1 {
    expect model.history.size == accesses and total.left_alone.time == time_left_alone
    expect total.balanced.time == time and total.balanced.distant == distant
  }

  (model.page_moves, model.tasks_moved)
}

test "every run keeps the rules" (sketch: Sketch, shares: Bool, sample_every: OneToSix) {
  _ = audit(sketch, shares, sample_every)
}

test "the report adds up every access and every move" (sketch: Sketch, shares: Bool) {
  _ = audit(sketch, shares, sample_every: 1)
}

test "the audit sees pages and tasks move" {
  touch = Touch { region: 1, count: 6, pattern: :random, from: 1 }
  worker = Worker { node: 0, home: 1, touches: [touch, Touch { ..touch, region: 0 }] }
  other = Worker { ..worker, node: 1, home: 2 }
  sketch = Sketch {
    workers: [worker, worker, other, other, Worker { ..worker, node: 2, home: 0 }],
    spare_pages: [2, 2, 2],
    page_limit: 1,
    task_limit: 1,
    half_life: 2,
    task_price: 5,
    seed: 1,
  }

  (pages, tasks) = audit(sketch, shares: each(false, true), sample_every: 1)
  expect pages > 0 and tasks > 1
}
