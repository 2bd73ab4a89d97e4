import ./helpers { OneToSix, ZeroToThree }
import ./kernel { Positive }
import ./parser
import ./sharing { Group }

const usual = Tuning { sample_every: 8, half_life: 4, page_limit: 1000, task_limit: 4 }

fn simulated(plan: Scenario, tuning: Tuning, seed: u64) -> Outcome {
  proved require are_laid_out(plan.regions)

  run(plan, tuning, seed, (_, _) => {})
}

fn two_nodes(cores: Int, pages: Int, rest: Str) -> Scenario {
  parser.parse("""
    ticks 20
    node a cores {cores} pages {pages} distances 100 300
    node b cores {cores} pages {pages} distances 300 100
    {rest}
    """)
}

// --- Periods and batches ---

test "periods cover every tick once" {
  for ticks in 1..=45 {
    var next = 1
    periods = split_into_periods(ticks)
    for period in periods {
      expect period.first_tick == next and period.last_tick >= next
      next = period.last_tick + 1
    }

    expect next == ticks + 1 and periods.size <= 10
  }
}

// The tick has four batches. The pages all move after the first, so only its accesses are distant.
test "a tick with many samples is handled in batches, under one rate limit" {
  plan = parser.parse("""
    ticks 1
    node a cores 1 pages 8 distances 100 300
    node b cores 0 pages 8 distances 300 100
    region data pages 8 on b
    task t on a
      touch data {4 * batch_samples} scan
    """)
  for (page_limit, distant_eighths) in [(Size(8), 8), (6, 8 + 3 * 2)] {
    total =
      simulated(plan, Tuning { ..usual, sample_every: 1, page_limit, task_limit: 0 }, 1).total()
    expect total.activity.samples == 4 * batch_samples and total.activity.page_moves == page_limit
    expect total.balanced.distant == distant_eighths * batch_samples / 8
  }
}

// A sample that was passed on twice would confirm itself, and move its page. Nothing can move here,
// so both runs have to cost the same.
test "a tick's batches have each of its accesses and samples just once" {
  plan = parser.parse("""
    ticks 1
    node a cores 1 pages 5000 distances 100 300
    node b cores 1 pages 5000 distances 250 90
    region data pages 4999 on a b b
    task t on a
      touch data {5 * batch_samples + 1} random
      touch data 2 scan
    task u on b
      touch data {2 * batch_samples + 3} hot
    """)
  tuning = Tuning { ..usual, sample_every: 3, page_limit: 0, task_limit: 0 }
  var expected = List<Sample>(), uses = [[0; 4999]; 2]
  for burst in workload.bursts(plan, 1, workload.stream_roster(plan)) {
    burst.add_samples(3, edit expected)
  }

  for sample in expected { uses[sample.task][sample.page] += 1 }

  total = run(plan, tuning, 1, (_, event) => {
    if event is :sample(task, _, page, _) { uses[task][page] -= 1 }
  }).total()

  expect uses.all(row => row.all(left => left == 0))
  expect total.balanced == total.left_alone and total.balanced.accesses == 7 * batch_samples + 6
}

// --- Task moves and swaps ---

test "two tasks that are each beside the other's full bank swap once" {
  plan = two_nodes(cores: 1, pages: 100, rest: """
    region left pages 100 on a
    region right pages 100 on b
    task t on a
      touch right 5000 random
    task u on b
      touch left 5000 scan
    """)
  outcome = simulated(plan, usual, seed: 1)
  total = outcome.total()
  expect outcome.kernel.placement.nodes == [1, 0]
  expect total.activity.swaps == 1 and total.activity.page_moves == 0
  expect total.balanced.distant == 10_000
  expect total.net_saving(plan) == 19 * 10_000 * 200 - 2 * 500_000
}

test "a task follows a change in its work sooner when counts decay faster" {
  plan = two_nodes(cores: 1, pages: 100, rest: """
    region left pages 100 on a
    region right pages 100 on b
    task t on a
      touch left 8000 scan from 1 to 8
      touch right 8000 scan from 9 to 20
    """)

  // The first eight ticks leave 996, 3,000 or 8,000 samples. Each later tick adds 1,000, and it
  // takes a lead of 313 to pay for a move.
  for (half_life, distant_ticks) in [(Positive(1), 2), (4, 4), (1000, 9)] {
    total = simulated(plan, Tuning { ..usual, half_life }, seed: 1).total()
    expect total.activity.task_moves == 1 and total.balanced.distant == 8000 * distant_ticks
  }
}

// `heavy` and `light` are a team. All three tasks would like one of node b's two cores.
test "tasks whose work never changes stop swapping" {
  plan = parser.parse("""
    ticks 20
    task-move 50000
    node a cores 1 pages 10 distances 100 300
    node b cores 2 pages 40 distances 300 100
    region team pages 20 on b
    region heavy pages 10 on a
    region light pages 10 on b
    region loner pages 10 on b
    task heavy on a
      touch team 4000 random
      touch heavy 6000 scan
    task light on b
      touch team 1000 random
      touch light 400 scan
    task loner on b
      touch loner 3000 scan
    """)
  outcome = simulated(plan, usual, seed: 1)
  expect outcome.periods[5..].sum(period => period.activity.swaps) == 0
}

// On the balanced machine, `forecast` takes node b's only core in tick 1. Once it has left, an
// unpinned `feed` goes there.
test "a pinned task whose node is full takes the nearest free core, and stays there" {
  for (ending, node) in [("pinned", scenario.NodeId(0)), ("", 1)] {
    plan = two_nodes(cores: 1, pages: 1, rest: """
      region sales pages 1 on b
      task forecast from 1 to 5 on a
        touch sales 5000 scan
      task feed from 2 to 20 on b {ending}
        touch sales 5000 scan
      """)
    outcome = simulated(plan, Tuning { ..usual, page_limit: 0 }, seed: 1)
    expect outcome.kernel.placement.nodes == [none, node]
    expect outcome.left_alone_elsewhere.tasks == 0 and outcome.kernel.placed_elsewhere.tasks == 1
  }
}

// --- Whether the task or its pages move ---

// Returns how many tasks and pages move when a task starts far from its data, with a core free
// there.
fn tasks_and_pages_moved(pages: Int, filler: Int, tuning: Tuning) -> (Int, Int) {
  plan = two_nodes(cores: 1, pages: 1000, rest: """
    region filler pages {filler} on a
    region data pages {pages} on b
    task t on a
      touch data 80000 scan
    """)
  activity = simulated(plan, tuning, seed: 1).total().activity
  (activity.tasks_moved(), activity.page_moves)
}

// Moving the task costs as much as moving 250 pages.
test "the task or its pages move, whichever is cheaper" {
  expect tasks_and_pages_moved(pages: 249, filler: 1, tuning: usual) == (0, 249)
  expect tasks_and_pages_moved(pages: 250, filler: 1, tuning: usual) == (1, 0)
}

test "if the cheaper one can't move, the other does" {
  expect tasks_and_pages_moved(pages: 10, filler: 990, tuning: usual) == (0, 10)
  expect tasks_and_pages_moved(pages: 10, filler: 991, tuning: usual) == (1, 0)
  expect tasks_and_pages_moved(10, 1, Tuning { ..usual, page_limit: 0 }) == (1, 0)
  expect tasks_and_pages_moved(900, 1, Tuning { ..usual, task_limit: 0 }) == (0, 900)
}

// Moving the task costs more than fetching one page, but less than fetching two. Its first page
// comes in tick 2, so in tick 9 only the second is distant.
test "a page that has come to its task no longer counts as one to fetch" {
  plan = two_nodes(cores: 1, pages: 10, rest: """
    task-move 3000
    region first pages 1 on b
    region second pages 1 on b
    task t on a
      touch first 100 scan from 1 to 1
      touch first 1 scan from 2 to 2
      touch second 1 scan from 9 to 9
      touch second 1 scan from 20 to 20
    """)
  total = simulated(plan, Tuning { ..usual, sample_every: 1 }, seed: 1).total()
  expect total.activity.page_moves == 2 and total.activity.tasks_moved() == 0
}

// The follower is idle in tick 2, when a core comes free, but half of its evidence is left.
test "an idle task still seeks a move while its own links lead to another node" {
  plan = two_nodes(cores: 2, pages: 12, rest: """
    page-move 0
    task-move 5000
    region sales pages 12 on a
    task leader on a pinned
      touch sales 1200 random
    task visitor from 1 to 2 on a pinned
    task follower on b
      touch sales 100 random from 1 to 1
    """)
  outcome = simulated(plan, Tuning { ..usual, sample_every: 1, half_life: 1 }, seed: 1)
  expect outcome.kernel.placement.nodes == [0, none, 0]
}

// --- Holds on pages ---

test "pages wait for a task that's queued behind the rate limit, or that starts late" {
  var text = ""
  for task, start in [1, 1, 1, 9] {
    text.add("region {task} pages 300 on b\ntask {task} on a\n")
    text.add("touch {task} 20000 random from {start} to 20\n")
  }

  plan = two_nodes(cores: 4, pages: 2000, rest: text)
  total = simulated(plan, Tuning { ..usual, task_limit: 1 }, seed: 1).total()
  expect total.activity.task_moves == 4 and total.activity.page_moves == 0
  expect total.balanced.distant == (1 + 2 + 3 + 1) * 20_000
}

// `u` takes the first tick's one move, so `t` waits. Its only sample is then forgotten.
test "a hold ends when its task stops waiting, even if the task has gone quiet" {
  plan = two_nodes(cores: 2, pages: 2, rest: """
    task-move 0
    region mine pages 1 on b
    region yours pages 1 on b
    task t on a
      touch mine 1 scan from 1 to 1
      touch mine 1 scan from 3 to 3
    task u on a
      touch yours 5 scan from 1 to 1
    """)
  tuning = Tuning { sample_every: 1, half_life: 1, page_limit: 1, task_limit: 1 }
  outcome = simulated(plan, tuning, seed: 1)
  expect outcome.kernel.memory.homes == [0, 1] and outcome.kernel.placement.nodes == [0, 1]
}

// --- Groups, and whether they gather ---

// Two teams of four start evenly split between the nodes, and so does their shared data. Each
// task's own pages are near it, so no task would gain by moving if it were costed by itself.
fn two_teams(pages: Int = 400) -> Scenario {
  var text = ""
  for team in ["x", "y"] {
    text.add("region {team} pages 200 on a b\n")
    for member, node in ["a", "b", "a", "b"] {
      name = "{team}{member}"
      text.add("region {name} pages 20 on {node}\ntask {name} on {node}\n")
      text.add("touch {team} 4000 random\ntouch {name} 1000 scan\n")
    }
  }

  two_nodes(cores: 4, pages, rest: "task-move 50000\n" + text)
}

test "teams are found, and each gathers on a node with all of its pages" {
  outcome = simulated(two_teams(), usual, seed: u64(each(1..=5)))
  expect outcome.kernel.groups == [[0, 1, 2, 3], [4, 5, 6, 7]]
  nodes = outcome.kernel.placement.nodes
  expect nodes == [0, 0, 0, 0, 1, 1, 1, 1] or nodes == [1, 1, 1, 1, 0, 0, 0, 0]
  expect outcome.periods[9].balanced.distant == 0
}

test "a group lasts as long as its work together, and not much longer" {
  cases: List<(Int, List<Group>)> = [(20, [[0, 1]]), (5, [])]
  for (last_tick, groups) in cases {
    plan = two_nodes(cores: 2, pages: 10, rest: """
      region data pages 4 on a
      task t on a
        touch data 800 random from 1 to {last_tick}
      task u on a
        touch data 800 random from 1 to {last_tick}
      """)
    expect simulated(plan, Tuning { ..usual, half_life: 1 }, seed: 1).kernel.groups == groups
  }
}

test "a team that has gathered stays put, even while its pages are still evenly split" {
  full_banks = simulated(two_teams(pages: 280), usual, seed: u64(each(1..=3)))
  expect full_banks.total().activity.tasks_moved() <= 4
  slow_pages = simulated(two_teams(), Tuning { ..usual, page_limit: 1 }, seed: 1)
  expect slow_pages.total().activity.tasks_moved() == 4
}

test "a team doesn't gather if no page could follow it" {
  plan = two_teams()
  total = simulated(plan, Tuning { ..usual, page_limit: 0 }, seed: 1).total()
  expect total.activity.tasks_moved() == 0 and total.net_saving(plan) == 0
}

test "with every bank full, tasks move as if pages weren't allowed to" (seed: u64) {
  plan = two_teams(pages: 280)
  allowed = simulated(plan, usual, seed)
  forbidden = simulated(plan, Tuning { ..usual, page_limit: 0 }, seed)
  expect allowed.kernel.placement.nodes == forbidden.kernel.placement.nodes
  expect allowed.total().net_saving(plan) == forbidden.total().net_saving(plan)
}

// Only node c can seat the whole team, and it has no memory.
test "a team doesn't leave its pages for a node that can't take them" {
  var text = """
    ticks 20
    task-move 50000
    node a cores 2 pages 100 distances 80 120 300
    node b cores 2 pages 100 distances 120 80 300
    node c cores 4 pages 0 distances 300 300 80
    region data pages 40 on a b
    """
  for task, node in ["a", "a", "b", "b"] {
    text.add("\ntask {task} on {node}\ntouch data 8000 random")
  }

  expect not simulated(parser.parse(text), usual, seed: 1).kernel.placement.nodes.has(2)
}

// Node c is far off, and alone can seat the team. Its bank has room for less than half of the
// team's pages. Any others there are idle, or are used by one task or by a second team.
test "no team goes where most of its pages could never follow" (
  more_members: ZeroToThree,
  spare: ZeroToThree,
  more_pages: ZeroToThree,
  tenants: ZeroToThree?,
  seed: u64,
) {
  filler = if tenants is none { 0 } else { 30 }
  var text = """
    ticks 6
    task-move 100
    node a cores {1 + more_members} pages 100 distances 80 120 300
    node b cores 1 pages 100 distances 120 80 300
    node c cores 9 pages {filler + spare} distances 300 300 80
    region data pages {2 * spare + 1 + more_pages} on a b
    """
  for task in 0..2 + more_members {
    text.add("\ntask {task} on {if task == 0 { "b" } else { "a" }}\ntouch data 100 scan")
  }

  if tenants is some(count) {
    text.add("\nregion filler pages {filler} on c")
    for task in 0..count { text.add("\ntask tenant{task} on c\ntouch filler 100 scan") }
  }

  var arrivals = 0
  _ = run(parser.parse(text), Tuning { ..usual, sample_every: 1 }, seed, (_, event) => {
    if event is :step(step) and step.to == 2 { arrivals += 1 }
  })

  expect arrivals == 0
}

test "teams still gather if they can trade pages, or if just their busiest pages fit" {
  expect simulated(two_teams(pages: 290), usual, seed: 1).periods[9].balanced.distant == 0

  plan = two_nodes(cores: 2, pages: 60, rest: """
    task-move 50000
    region data pages 100 on a b
    task t on a
      touch data 20000 hot
    task u on b
      touch data 20000 hot
    """)
  last = simulated(plan, usual, seed: 1).periods[9].balanced
  expect last.distant < last.accesses / 10
}

// In a tick, it scans its own pages and its team's table this many times each, in twenties.
data Teammate { own_pages: OneToSix, own_scans: OneToSix, table_scans: OneToSix }
type Team = List<Teammate> where 2 <= it.size <= 4

// The members are dealt to the nodes, each beside its own pages, and the table is evenly split. So
// no task would move for its own sake. The banks are the same size, and hold only the team's pages.
test "a team gathers just when a bank could hold as large a share as is near already" (
  team: Team,
  spare: OneToSix,
  seed: u64,
) {
  var text = "region table pages 4 on a b", pages = [2, 2], near = 0, distant = 0
  for task, member in team {
    node = ["a", "b"][task % 2]
    own = 20 * member.own_scans * member.own_pages
    half_of_table = 20 * member.table_scans * 2
    text.add("\nregion {task} pages {member.own_pages} on {node}\ntask {task} on {node}")
    text.add("\ntouch {task} {own} scan\ntouch table {2 * half_of_table} scan")
    pages[task % 2] += member.own_pages
    near += own + half_of_table
    distant += half_of_table
  }

  for capacity in [max(pages[0], pages[1]) + spare, 1 << 56] {
    plan = parser.parse("""
      ticks 1
      task-move 0
      node a cores 4 pages {capacity} distances 100 300
      node b cores 4 pages {capacity} distances 300 100
      {text}
      """)
    outcome = simulated(plan, Tuning { ..usual, sample_every: 1 }, seed)
    if outcome.kernel.groups.any(group => group.size == team.size) {
      fits = i128(capacity) * (near + distant) >= near * pages.sum()
      expect (outcome.total().activity.tasks_moved() > 0) == fits
    }
  }
}

// Either bank holds only half of the pages, and over half of the accesses are near. Once the pages
// are freed, the counts still draw the team together.
test "a team whose pages have all been freed has room anywhere" {
  for (last_tick, tasks_moved) in [(2, 0), (1, 1)] {
    plan = parser.parse("""
      ticks 2
      task-move 0
      node a cores 2 pages 3 distances 100 300 300
      node b cores 2 pages 3 distances 300 100 300
      node c cores 0 pages 1 distances 300 300 100
      region table pages 4 from 1 to {last_tick} on a b
      task t on a
      region mine pages 1 from 1 to {last_tick} beside t
        touch table 400 scan
        touch mine 100 scan
      task u on b
      region yours pages 1 from 1 to {last_tick} beside u
        touch table 400 scan
        touch yours 100 scan
      """)
    outcome = simulated(plan, Tuning { ..usual, sample_every: 1 }, seed: 1)
    expect outcome.periods[0].activity.tasks_moved() == tasks_moved
  }
}
