// Draws jobs that come and go, and checks the rules for them against what was drawn, and not
// against what the parser read. It knows nothing of how a place is chosen.
import ./events { Event }
import ./helpers { OneToSix, ZeroToTwo, recorded_run }
import ./kernel { Tuning }
import ./parser
import ./report
import ./scenario { Pattern }
import ./simulation

// A task, and a region that starts in one of its ticks. With no `home`, the region is beside it.
data Job {
  node: ZeroToTwo,
  start: OneToSix,
  stay: ZeroToTwo,
  home: ZeroToTwo?,
  more_pages: ZeroToTwo,
  delay: ZeroToTwo,
  keep: ZeroToTwo,
  pattern: Pattern,
  is_pinned: Bool,
}

type Jobs = List<Job> where it.size <= 6

const ticks = 6
const cores = [1, 2, 0]
const capacities = [2, 2, 3]

fn Job.pages(self) -> Int { 1 + @more_pages }

fn Job.task_ticks(self) -> (Int, Int) { (@start, min(@start + @stay, ticks)) }

fn Job.region_ticks(self) -> (Int, Int) {
  first = min(@start + @delay, @task_ticks().1)
  (first, min(first + @keep, ticks))
}

fn is_during(tick: Int, span: (Int, Int)) -> Bool { span.0 <= tick <= span.1 }

fn words_for(span: (Int, Int)) -> Text { "from {span.0} to {span.1}" }

// Returns the ticks in which a task and a region both exist.
fn shared_ticks(user: Job, owner: Job) -> (Int, Int)? {
  (task, region) = (user.task_ticks(), owner.region_ticks())
  (first, last) = (max(task.0, region.0), min(task.1, region.1))
  if first <= last { (first, last) } else { none }
}

// Each task touches its own region, and every earlier one that it meets. In a steady scenario
// there's room for everything throughout, and the touches give their own ticks.
fn text_of(jobs: [Job], is_steady: Bool = false) -> Text {
  var text = "ticks {ticks}\npage-move 70\ntask-move 5\n"
  for node, distances in ["10 20 40", "25 11 25", "35 30 12"] {
    spare = if is_steady { 20 } else { 0 }
    text.add("node {node} cores {cores[node] + spare} pages {capacities[node] + spare} ")
    text.add("distances {distances}\n")
  }

  for id, job in jobs {
    life = if is_steady { "" } else { words_for(job.task_ticks()) }
    region_life = if is_steady { "" } else { words_for(job.region_ticks()) }
    place = if job.home is some(home) { "on {home}" } else { "beside {id}" }
    text.add("task {id} {life} on {job.node} {if job.is_pinned { "pinned" } else { "" }}\n")
    text.add("region {id} pages {job.pages()} {region_life} {place}\n")
    for region, owner in jobs[..id + 1] {
      span = shared_ticks(job, owner) else continue
      text.add(
        "touch {region} 12 {job.pattern.name} {if is_steady { words_for(span) } else { "" }}\n"
      )
    }
  }

  text
}

// Returns how the message that refuses these jobs has to begin, if one has to.
fn objection(jobs: [Job]) -> Text? {
  for node in 0..3 {
    tasks = jobs.count(job => job.start == 1 and job.node == node)
    regions = jobs.filter(job => job.region_ticks().0 == 1 and (job.home else job.node) == node)
    if tasks > cores[node] or regions.sum(job => job.pages()) > capacities[node] { return "node " }
  }

  for tick in 2..=ticks {
    tasks = jobs.count(job => is_during(tick, job.task_ticks()))
    pages = jobs.filter(job => is_during(tick, job.region_ticks())).sum(job => job.pages())
    if tasks > cores.sum() or pages > capacities.sum() { return "tick {tick} " }
  }

  none
}

// Leaves out each job that the earlier ones leave no room for.
fn those_that_fit(jobs: [Job]) -> List<Job> {
  var kept = List<Job>()
  for job in jobs {
    if objection(kept + [job]) is none { kept.push(job) }
  }

  kept
}

test "jobs are refused just when tick 1 doesn't fit as given, or a later tick at all" (jobs: Jobs) {
  _ = parser.parse(text_of(jobs)) catch e {
    expect objection(jobs) is some(start) and e.message.starts_with(start)
    return
  }

  expect objection(jobs) is none
}

// Where the events so far have left each task, and how many pages each region has on each node.
type Replay { nodes: List<Int?>, pages: List<[Int; 3]> }

fn Replay.apply(edit self, event: Event, region_of: [Int]) {
  match event {
    :start(task, node) => expect replace(edit @nodes[task], node) is none
    :end(task) => expect replace(edit @nodes[task], none) is not none
    :allocate(region, by_node) => for node, pages in by_node { @pages[region][node] += pages }
    :free(region) => @pages[region] = [0; 3]
    :sample(task, node, page, home) =>
      expect @nodes[task] == Int(node) and @pages[region_of[page]][home] > 0
    :page_move(page, from, to) => {
      @pages[region_of[page]][from] -= 1
      @pages[region_of[page]][to] += 1
    }
    :step(step) => {
      expect replace(edit @nodes[step.task], step.to) == Int(step.from)
      if step.partner is some(partner) {
        expect replace(edit @nodes[partner], step.from) == Int(step.to)
      }
    }
  }

  for node in 0..3 {
    expect @nodes.count(place => place == node) <= cores[node]
    expect @pages.sum(row => row[node]) <= capacities[node] and @pages.all(row => row[node] >= 0)
  }
}

fn Replay.expect_just(self, jobs: [Job], exists: fn((Int, Int)) -> Bool) {
  for id, job in jobs {
    expect (@nodes[id] is not none) == exists(job.task_ticks())
    expect @pages[id].sum() == job.pages() * Int(exists(job.region_ticks()))
  }
}

test "all that exists has a place, and nothing else is placed, accessed, moved or charged for" (
  drawn: Jobs,
  page_limit: ZeroToTwo,
  task_limit: ZeroToTwo,
  half_life: OneToSix,
  seed: u64,
) {
  jobs = those_that_fit(drawn)
  plan = parser.parse(text_of(jobs))
  tuning = Tuning { sample_every: 1, half_life, page_limit, task_limit }
  (outcome, events) = recorded_run(plan, tuning, seed)

  var replay = Replay { nodes: [], pages: List.filled(jobs.size, [0; 3]) }, region_of = List<Int>()
  for id, job in jobs {
    replay.nodes.push(if job.start == 1 { job.node } else { none })
    if job.region_ticks().0 == 1 { replay.pages[id][job.home else job.node] = job.pages() }
    region_of.grow_by(job.pages(), id)
  }

  for tick in 1..=ticks {
    var samples = 0, charges = 0
    for event in events[tick] {
      if event is :sample(..) { replay.expect_just(jobs, span => is_during(tick, span)) }
      if event is :step(_) { replay.expect_just(jobs, span => outlasts(tick, span)) }
      replay.apply(event, region_of)
      match event {
        :sample(..) => samples += 1
        :page_move(..) => charges += 70
        :step(step) => charges += if step.partner is none { 5 } else { 10 }
        else => {}
      }
    }

    replay.expect_just(jobs, span => outlasts(tick, span))
    period = outcome.periods[tick - 1]
    expect period.left_alone.accesses == samples and period.balanced.accesses == samples
    expect period.balanced_time(plan) - period.balanced.time == charges
  }

  for node, bank in outcome.kernel.memory.banks {
    expect bank.used == replay.pages.sum(row => row[node])
  }
}

// Whether something is still there once a tick's departures are over.
fn outlasts(tick: Int, span: (Int, Int)) -> Bool {
  is_during(tick, span) and is_during(min(tick + 1, ticks), span)
}

fn samples_of(text: Str, sample_every: OneToSix, seed: u64) -> List<(Int, Int, Int)> {
  var samples = List<(Int, Int, Int)>()
  tuning = Tuning { sample_every, half_life: 2, page_limit: 2, task_limit: 1 }
  _ = simulation.run(parser.parse(text), tuning, seed, (tick, event) => {
    if event is :sample(task, _, page, _) { samples.push((tick, task, page)) }
  })

  samples
}

test "a touch draws the samples that it would if it gave its own ticks" (
  drawn: Jobs,
  sample_every: OneToSix,
  seed: u64,
) {
  jobs = those_that_fit(drawn)
  expect samples_of(text_of(jobs), sample_every, seed)
    == samples_of(text_of(jobs, is_steady: true), sample_every, seed)
}

test "a pinned task never moves, and loses its node only to older or pinned tasks" (
  drawn: Jobs,
  page_limit: ZeroToTwo,
  seed: u64,
) {
  jobs = those_that_fit(drawn)
  tuning = Tuning { sample_every: 1, half_life: 2, page_limit, task_limit: 2 }
  plan = parser.parse(text_of(jobs))
  (_, events) = recorded_run(plan, tuning, seed)

  var nodes = jobs.map(job => Int(job.node))
  for tick in 1..=ticks {
    for event in events[tick] {
      match event {
        :start(task, node) => nodes[task] = node
        :step(step) => {
          expect not jobs[step.task].is_pinned
          nodes[step.task] = step.to
          if step.partner is some(partner) {
            expect not jobs[partner].is_pinned
            nodes[partner] = step.from
          }
        }
        :sample(task, node, _, _) => {
          job = jobs[task]
          expect node == nodes[task]
          if job.is_pinned and job.start == tick and node != job.node {
            expect rivals_of(job, jobs, nodes) == cores[job.node]
          }
        }
        else => {}
      }
    }
  }
}

// Counts the tasks on a job's node in its first tick that are pinned, or that started before it.
fn rivals_of(job: Job, jobs: [Job], nodes: [Int]) -> Int {
  var rivals = 0
  for id, other in jobs {
    is_there = is_during(job.start, other.task_ticks()) and nodes[id] == job.node
    rivals += Int(is_there and (other.is_pinned or other.start < job.start))
  }

  rivals
}

// Returns a run's report, and the node that each task was sampled on last.
fn report_and_nodes(jobs: [Job], tuning: Tuning, seed: u64) -> (Text, Map<Int, Int>) {
  plan = parser.parse(text_of(jobs))
  var nodes = Map<Int, Int>()
  outcome = simulation.run(plan, tuning, seed, (_, event) => {
    if event is :sample(task, node, _, _) { nodes[task] = node }
  })

  (report.text(plan, outcome), nodes)
}

// The left-alone machine has no events, so a run in which nothing may move stands in for it.
test "the report names just the pinned tasks that ran off their nodes, on each machine" (
  drawn: Jobs,
  page_limit: ZeroToTwo,
  seed: u64,
) {
  jobs = those_that_fit(drawn)
  tuning = Tuning { sample_every: 1, half_life: 2, page_limit, task_limit: 2 }
  (text, balanced) = report_and_nodes(jobs, tuning, seed)
  (_, left_alone) = report_and_nodes(jobs, Tuning { ..tuning, page_limit: 0, task_limit: 0 }, seed)

  var expected = List<Text>()
  for id, job in jobs {
    for (node, machine) in [(left_alone[id], "left alone"), (balanced[id], "balanced")] {
      if job.is_pinned and node != job.node {
        expected.push("{id} is pinned to {job.node}, but ran on {node} when {machine}.")
      }
    }
  }

  // They come between the table of what was placed elsewhere and the last two paragraphs.
  paragraphs = text.split_text("\n\n").list()
  expect text.count("pinned") == expected.size and not text.contains("\n\n\n")
  if not expected.is_empty() {
    expect paragraphs[paragraphs.size - 4].contains("tasks placed elsewhere")
    expect paragraphs[paragraphs.size - 3] == expected.join("\n")
  }
}
