// These tests run the real main on a simulated machine.
import server/scenarios { CommandResult, run_command }

// One task scans ten distant pages.
const small = """
  ticks 4
  node a cores 1 pages 10 distances 100 300
  node b cores 0 pages 10 distances 300 100
  region table pages 10 on b
  task reader on a
    touch table 1000 scan
  """

fn with_tool(scene: fn()) {
  scenarios.run(main, autostart: false, files: [("small", small)], scene)
}

const case_files = embed "../test/cases/"
const example_files = embed "../examples/"

// Returns a file of test/cases/ or examples/.
fn case_file(name: Str) -> Text {
  found = case_files.first_where(file => file.0 == name)
    else example_files.first_where(file => file.0 == name)
  (_, contents) = found else panic("there's no such case")
  contents.utf8_lossy()
}

// Runs NAME.numa, as a file and as standard input, and expects just NAME.report.
fn expect_report(name: Str, options: Str = "") {
  input = case_file("{name}.numa")
  expected = CommandResult { stdout: case_file("{name}.report") }
  with_tool(() => {
    scenarios.write_file("case", input)
    expect run_command("case {options}".trim()) == expected
    expect run_command("- {options}".trim(), input: input) == expected
  })
}

// --- The report ---

// The first tick holds the pages, at every sample but each page's first. They move during the
// second, so two ticks' accesses are distant.
test "a report, worked by hand" with scenarios {
  expected = """
    2 nodes, 1 task, 10 pages, 4 ticks, 4,000 accesses

    node  pages  capacity  tasks at the end
    a        10        10  reader
    b         0        10  -

    No tasks were working together at the end.

           distant if  distant when  pages  tasks   net saving
    ticks  left alone      balanced  moved  moved  so far (ms)
    1          100.0%        100.0%      0      0        0.000
    2          100.0%        100.0%     10      0       -0.020
    3          100.0%          0.0%      0      0        0.180
    4          100.0%          0.0%      0      0        0.380

    samples                      4,000
    page moves                      10
      held for a task to come      990
      refused by a full bank         0
      refused by the rate limit      0
    task moves                       0
    task swaps                       0

                           left alone  balanced
    distant accesses            4,000     2,000
    share of all accesses      100.0%     50.0%
    accessing memory (ms)       1.200     0.800
    moving pages (ms)               -     0.020
    moving tasks (ms)               -     0.000
    total (ms)                  1.200     0.820

    Balancing saved 0.380 ms (31.7%).

    """
  with_tool(() => {
    expect run_command("small --sample-every 1") == CommandResult { stdout: expected }
    expect run_command("- --sample-every 1", input: small) == CommandResult { stdout: expected }
  })
}

test "the report says when balancing didn't pay" with scenarios {
  with_tool(() => {
    expect run_command("small --page-limit 0").stdout.ends_with("Balancing made no difference.\n")
    expect run_command("- --sample-every 1", input: small + "\npage-move 90000").stdout
      .ends_with("Balancing lost 0.500 ms (41.7%).\n")
  })
}

// Each of the eight pages is sampled twice in a tick. The first tick holds them at their second
// samples. In the next, two move and six meet the limit. In the last, one fills the bank.
test "the report gives each refusal its own reason" with scenarios {
  input = """
    ticks 3
    node a cores 1 pages 3 distances 100 300
    node b cores 0 pages 8 distances 300 100
    region table pages 8 on b
    task reader on a
      touch table 16 scan
    """
  with_tool(() => {
    expect run_command("- --sample-every 1 --page-limit 2", input: input).stdout.contains("""
      page moves                    3
        held for a task to come     8
        refused by a full bank     10
        refused by the rate limit  12
      """)
  })
}

test "an idle machine, and the most extreme numbers" with scenarios {
  most = 1 << 56
  extreme = """
    ticks 3
    page-move {most}
    task-move {most}
    node a cores {most} pages {most} distances 1 65535
    node b cores 1 pages 200 distances 65535 1
    region table pages 200 on b
    task idle on b
    task reader on a
      touch table 400 scan
    """
  with_tool(() => {
    expect run_command("-", input: "ticks 1\nnode a cores 0 pages 0 distances 1").stdout
      .ends_with("Balancing made no difference.\n")
    expect run_command("- --sample-every 1000000000 --half-life 1000000000", input: extreme).stdout
      .ends_with("Balancing made no difference.\n")

    // 200 page moves at this price are more nanoseconds than an Int holds.
    expect run_command("- --sample-every 1 --page-limit {most}", input: extreme).stdout
      .contains("14,411,518,807,585.587")
  })
}

// --- The trace ---

test "a trace lists the moves, or the samples too, before the report" with scenarios {
  input = """
    ticks 2
    task-move 100
    node a cores 1 pages 2 distances 100 300
    node b cores 1 pages 2 distances 300 100
    region left pages 1 on a
    region right pages 1 on b
    task t on a
      touch right 2 scan from 1 to 1
    """
  with_tool(() => {
    expect run_command("- --sample-every 1 --trace moves", input: input).stdout
      .starts_with("tick 1: move t from a to b, expecting to save 300 ns\n2 nodes")
    expect run_command("- --sample-every 1 --trace moves", input: input + "\ntask u on b").stdout
      .starts_with("tick 1: swap t on a with u on b, expecting to save 200 ns\n2 nodes")
    expect run_command("- --sample-every 1 --trace samples --task-limit 0", input: input).stdout
      .starts_with("""
        tick 1: sample t on a touched right:0 on b
        tick 1: sample t on a touched right:0 on b
        tick 1: page right:0 from b to a
        2 nodes
        """)
  })
}

test "the report shows where a task ended up, and a trace counts pages within their region"
    with scenarios {
  input = """
    ticks 2
    task-move 100
    node a cores 1 pages 3 distances 100 300
    node b cores 1 pages 2 distances 300 100
    region left pages 3 on a
    region right pages 2 on b
    task t on a
      touch right 1 scan
    """
  with_tool(() => {
    expect run_command("- --sample-every 1 --trace samples", input: input).stdout.starts_with("""
      tick 1: sample t on a touched right:0 on b
      tick 1: move t from a to b, expecting to save 100 ns
      tick 2: sample t on b touched right:1 on b
      2 nodes, 1 task, 5 pages, 2 ticks, 2 accesses

      node  pages  capacity  tasks at the end
      a         3         3  -
      b         2         2  t
      """)
  })
}

test "a trace of samples has the arrivals and departures too, as they happen" with scenarios {
  input = """
    ticks 3
    node a cores 1 pages 1000 distances 100 300
    node b cores 1 pages 1000 distances 300 100
    region early pages 1001 from 2 to 2 on b
    task t from 2 to 2 on a
    region late pages 1 beside t
      touch late 1 scan
    task u from 2 to 3 on a
    """
  with_tool(() => {
    expect run_command("- --sample-every 1 --trace samples", input: input).stdout.starts_with("""
      tick 2: start t on a
      tick 2: start u on b
      tick 2: allocate early, 1 on a, 1000 on b
      tick 2: allocate late, 1 on a
      tick 2: sample t on a touched late:0 on a
      tick 2: end t
      tick 2: free early
      tick 2: free late
      2 nodes, 2 tasks, 1,002 pages, 3 ticks, 1 access
      """)
  })
}

// --- Options ---

// Each option changes this report, so one that was dropped or mixed up would show.
test "each option reaches the simulation" with scenarios {
  input = """
    ticks 8
    task-move 1000
    node a cores 2 pages 90 distances 100 300
    node b cores 2 pages 90 distances 300 100
    region left pages 30 on a
    region right pages 30 on b
    task t on a
      touch right 2000 random from 1 to 4
      touch left 1000 random from 5 to 8
    task u on a
      touch right 2000 random
    """
  plan = parser.parse(input)
  usual = Tuning { sample_every: 32, half_life: 4, page_limit: 1_000, task_limit: 4 }
  with_tool(() => {
    var reports = Set<Text>()
    for (options, tuning, seed) in [
      ("", usual, 1),
      (" --sample-every 100", Tuning { ..usual, sample_every: 100 }, 1),
      (" --half-life 1", Tuning { ..usual, half_life: 1 }, 1),
      (" --page-limit 3", Tuning { ..usual, page_limit: 3 }, 1),
      (" --task-limit 1", Tuning { ..usual, task_limit: 1 }, 1),
      (" --seed 2", usual, 2),
    ] {
      expected = report.text(plan, simulation.run(plan, tuning, u64(seed), (_, _) => {}))
      expect run_command("-" + options, input: input) == CommandResult { stdout: expected }
      reports.add(expected)
    }

    expect reports.size == 6
  })
}

test "the defaults are the README's" with scenarios {
  with_tool(() => {
    help = run_command("--help").stdout.lines().map(line => copy line)
    for (option, value) in [
      ("--sample-every", 32),
      ("--half-life", 4),
      ("--page-limit", 1000),
      ("--task-limit", 4),
      ("--seed", 1),
    ] {
      expect help.any(line => line.contains(option) and line.ends_with("({value} by default)"))
    }
  })
}

// --- Mistakes ---

test "each mistake has its message and exit code" with scenarios {
  with_tool(() => {
    expect run_command("-", input: "ticks 1\ntask t") == CommandResult {
      exit_code: 1,
      stderr: "numasim: line 2: expected: task NAME [from TICK to TICK] on NODE [pinned]\n",
    }

    expect run_command("-", input: "")
      == CommandResult { exit_code: 1, stderr: "numasim: there's no ticks line\n" }
    expect run_command("x")
      == CommandResult { exit_code: 2, stderr: "numasim: \"x\": no such file or folder\n" }
    expect run_command("small --sample-every 0").exit_code == 2
    scenarios.write_file("binary", [u8(255)])
    expect run_command("binary")
      == CommandResult { exit_code: 1, stderr: "numasim: the scenario isn't UTF-8\n" }
  })
}

test "a refusal names the full node, or the first of two mistakes" with scenarios {
  machine = """
    ticks 5
    node west cores 1 pages 4 distances 80 200
    node east cores 1 pages 9 distances 200 80

    """
  with_tool(() => {
    for (lines, message) in [
      (
        "task audit on west\nregion scratch pages 5 beside audit\n",
        "line 5: node west has no room for these pages",
      ),
      (
        "task audit from 4 to 2 on west twice\n",
        "line 4: expected: task NAME [from TICK to TICK] on NODE [pinned]",
      ),
      ("task audit from 4 to 2 on south\n", "line 4: expected a number from 4 to 5, but found '2'"),
      (
        "task a on west\ntask b from 2 to 3 on west\ntask c from 3 to 4 on east\n"
          + "region big pages 14 from 3 to 3 on east\n",
        "tick 3 has more tasks than the machine has cores",
      ),
    ] {
      expect run_command("-", input: machine + lines)
        == CommandResult { exit_code: 1, stderr: "numasim: {message}\n" }
    }
  })
}

test "a tick that asks too much is refused, and so is a touch of what has gone" with scenarios {
  with_tool(() => {
    for (name, message) in [
      ("overfull", "tick 4 has more pages than all the banks hold"),
      ("late-touch", "line 6: region sales doesn't exist in tick 5"),
    ] {
      expect run_command("- --trace samples", input: case_file("{name}.numa"))
        == CommandResult { exit_code: 1, stderr: "numasim: {message}\n" }
    }
  })
}

test "a word after pinned is refused" with scenarios {
  with_tool(() => {
    expect run_command("-", input: case_file("after-pinned.numa")) == CommandResult {
      exit_code: 1,
      stderr: "numasim: line 6: expected: task NAME [from TICK to TICK] on NODE [pinned]\n",
    }
  })
}

// Changes one byte of a valid scenario, or cuts the scenario off there.
test "a damaged scenario is refused or run, and never crashes" (position: u16, new_byte: u8?) {
  var input = copy small.bytes
  index = Int(position) % input.size
  if new_byte is some(byte) { input[index] = byte } else { input.truncate(index) }
  plan = parser.parse(input.utf8() else return) catch _ { return }
  tuning = Tuning { sample_every: 32, half_life: 4, page_limit: 5, task_limit: 1 }
  expect report.text(plan, simulation.run(plan, tuning, 1, (_, _) => {})).contains("Balancing")
}

// --- The examples ---

const readme: [u8] = embed "../README.md"

test "the README's first run goes as it's shown" with scenarios {
  expect_report("first")
  for name in ["first.numa", "first.report"] {
    lines = case_file(name).lines().map(line => if line.is_empty() { "" } else { "    {line}" })
    expect readme.contains(lines.join("\n"))
  }
}

test "the forecast example's whole report" with scenarios { expect_report("forecast") }

test "the night's twelve jobs share four cores" with scenarios { expect_report("night") }

// --- Groups ---

test "a chain of tasks that follow each other is one group" with scenarios {
  expect_report("chain", "--sample-every 1")
}

test "a bystander doesn't merge two teams" with scenarios {
  expect_report("bystander", "--sample-every 1")
}

test "a task that only reads the calendar doesn't spoil the example" with scenarios {
  with_tool(() => {
    input = case_file("forecast.numa") + "task clock on west\n  touch calendar 500 random\n"
    stdout = run_command("-", input: input).stdout
    expect stdout.lines().filter(line => line.starts_with("Working together")) == [
      "Working together: grocery-1 grocery-2 grocery-3",
      "Working together: apparel-1 apparel-2 apparel-3",
    ]
    percent = stdout.cut_last('(').1?.trim_suffix("%).\n").to_float()
    expect stdout.contains("Balancing saved") and percent?.round() == 35.0
  })
}

test "a finished loader doesn't bind strangers" with scenarios {
  expect_report("loader", "--sample-every 1")
}

test "a task leaves its group after a whole half-life without a sample" with scenarios {
  expect_report(each("nearly-idle", "just-idle"), "--sample-every 1")
}

test "a task that has left is idle at once" with scenarios {
  expect_report("broken-chain", "--sample-every 1 --page-limit 0 --trace moves")
}

// --- Gathering ---

test "a well-placed team doesn't gather where its pages don't fit" with scenarios {
  expect_report("well-placed", "--sample-every 1 --page-limit 4")
}

// Three quarters of the accesses are near, and a bank holds 12 or 11 of the 16 pages.
test "a team gathers if the shares are equal, but not with room for a page less" with scenarios {
  expect_report(each("equal-shares", "one-page-short"), "--sample-every 1 --page-limit 4")
}

test "a team gathers though tasks that are declared before it are gone or yet to come"
    with scenarios {
  expect_report("late-team", "--sample-every 1 --page-limit 1 --trace moves")
}

test "a group gathers around its pinned member" with scenarios {
  expect_report("pinned-member", "--sample-every 1 --trace moves --page-limit 1")
}

test "a group doesn't count on a pinned task's core" with scenarios {
  expect_report("pinned-core", "--sample-every 1 --trace moves --page-limit 1")
}

// --- Links that lead one way ---

test "a task that shares pages with busier ones takes the free core beside them" with scenarios {
  expect_report("follower", "--trace moves")
}

test "a task that links to another node seeks a swap, though nobody links back" with scenarios {
  expect_report("follower-swap", "--sample-every 1 --trace moves")
}

test "an idle task's own links count" with scenarios {
  expect_report("idle-link", "--sample-every 1 --half-life 1 --trace moves")
}

test "a task that links only to its own node, or to none, has its pages fetched" with scenarios {
  expect_report(each("near-link", "no-link"), "--sample-every 1 --trace moves")
}

// --- Jobs that come and go ---

test "what arrives at a full node takes the nearest with room" with scenarios {
  expect_report("nearest", "--sample-every 1 --page-limit 0 --task-limit 0 --trace moves")
}

test "each machine places what arrives by its own state" with scenarios {
  expect_report("own-state", "--sample-every 1 --trace moves")
}

test "a region arrives beside a task that has moved, and outlasts it" with scenarios {
  expect_report("beside-moved", "--sample-every 1 --trace samples")
}

test "a job takes the core and the memory that another has freed" with scenarios {
  expect_report("handover", "--sample-every 1 --trace moves")
}

test "a task can move to a core in the tick that it's freed" with scenarios {
  expect_report("freed-core", "--sample-every 1 --trace moves")
}

test "a task doesn't go to pages that have been freed" with scenarios {
  expect_report("freed-pages", "--sample-every 1 --trace moves")
}

test "pages that a full bank refused move once a region there is freed" with scenarios {
  expect_report(
    "freed-bank",
    "--sample-every 1 --half-life 2 --seed 7 --page-limit 2 --trace moves",
  )
}

test "jobs and their lines needn't be declared in order" with scenarios {
  expect_report("out-of-order", "--sample-every 1 --page-limit 2 --trace moves")
}

// --- Pinned tasks ---

test "a pinned task's pages come to it, even in its first tick" with scenarios {
  expect_report("pinned", "--sample-every 1 --trace moves")
}

test "a task whose best partner is pinned takes the best step that's left" with scenarios {
  expect_report("pinned-partner", "--sample-every 1 --trace moves --page-limit 0")
}

test "a pinned task doesn't wait on the task limit" with scenarios {
  expect_report("pinned-no-wait", "--sample-every 1 --trace moves --task-limit 1 --page-limit 2")
}

test "a pinned task keeps its core until it leaves" with scenarios {
  expect_report("pinned-visit", "--sample-every 1 --trace moves --page-limit 0")
}

test "a node that's named pinned pins nothing" with scenarios {
  expect_report("pinned-as-name", "--sample-every 1 --trace moves")
}

test "a pinned task has first call on its node, and the trace keeps the file's order"
    with scenarios {
  input = """
    ticks 2
    node a cores 0 pages 0 distances 1 2 3 4
    node b cores 1 pages 0 distances 2 1 3 4
    node c cores 1 pages 0 distances 2 2 1 2
    node d cores 2 pages 0 distances 2 2 2 1
    task early from 2 to 2 on b
    task crowded-out from 2 to 2 on a pinned
    task feed from 2 to 2 on b pinned
    task rival from 2 to 2 on b pinned
    """
  with_tool(() => {
    stdout = run_command("- --trace moves", input: input).stdout
    expect stdout.starts_with("""
      tick 2: start early on c
      tick 2: start crowded-out on d
      tick 2: start feed on b
      tick 2: start rival on d
      """)
    expect stdout.contains("tasks placed elsewhere           3         3\n")
  })
}

test "the report names a pinned task that missed its node" with scenarios {
  expect_report("missed-pin", "--sample-every 1 --trace moves")
}

test "it names those of both machines in the file's order, though they've left" with scenarios {
  expect_report("missed-pins", "--sample-every 1 --trace moves")
}
