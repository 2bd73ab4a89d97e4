import ./memory { Memory }
import ./scenario { Prices }

const machine = """
  ticks 10
  node a cores 1 pages 5 distances 80 140
  node b cores 2 pages 4 distances 150 90

  """

// Returns why a scenario is refused, after its line number.
fn refusal(text: Str) -> Text {
  _ = parse(text) catch e { return "{e.line else 0}: {e.message}" }
  "accepted"
}

test "every kind of line is read" {
  parsed = parse(
    machine + """
      page-move 7  # A comment runs to the end of its line.

      region sales pages 5 on a b
      region stock pages 1 on b
      task shoes on b
        touch stock 30 scan
        touch sales 20 hot from 2 to 3
      """
  )
  expect parsed.ticks == 10 and parsed.prices == Prices { page_move: 7, task_move: 500_000 }
  expect parsed.nodes[1] == Node { name: "b", cores: 2, capacity: 4, distances: [150, 90] }
  expect parsed.regions == [
    Region { name: "sales", first_page: 0, pages: 5, site: :on([0, 1]) },
    Region { name: "stock", first_page: 5, pages: 1, site: :on([1]) },
  ]
  expect parsed.tasks == [Task { name: "shoes", node: 1 }]
  expect parsed.streams == [
    Stream {
      task: 0,
      region: 1,
      per_tick: 30,
      pattern: :scan,
      life: Lifetime { first_tick: 1, last_tick: 10 },
    },
    Stream {
      task: 0,
      region: 0,
      per_tick: 20,
      pattern: :hot,
      life: Lifetime { first_tick: 2, last_tick: 3 },
    },
  ]
}

test "a scenario can fill its banks and cores, but not overfill them" {
  expect refusal(machine + "region r pages 9 on a b") == "accepted"
  expect refusal(machine + "region r pages 9 on b a") == "4: node b has no room for these pages"
  expect refusal(machine + "region r pages 6 on a a") == "4: node a has no room for these pages"
  expect refusal(machine + "region r pages 3 on a\nregion s pages 3 on a")
    == "5: node a has no room for these pages"
  expect refusal(machine + "task t on a\ntask u on a") == "5: node a has no free core for this task"
}

// The parser works out each node's share of a region. Here the pages are dealt one at a time.
test "a region is accepted just when its pages fit, however they're dealt" {
  for homes in [
    "a", "b", "a b", "b a", "a a b", "a b a", "b a a", "a b b", "b b a a", "a b a b b",
  ] {
    nodes = homes.words().list()
    for pages in 1..=9 {
      on_a = List.filled_by(pages, page => nodes[page % nodes.size]).count(node => node == "a")
      on_b = pages - on_a + 1
      text = machine + "region first pages 1 on b\nregion r pages {pages} on {homes}"
      expect (refusal(text) == "accepted") == (on_a <= 5 and on_b <= 4)
      if on_a <= 5 and on_b <= 4 {
        expect Memory.new(parse(text), 0).banks.map(bank => Int(bank.used)) == [on_a, on_b]
      }
    }
  }
}

test "distances have to describe the machine" {
  expect refusal(machine + "node c cores 0 pages 0 distances 2 2 1")
    == "2: expected one distance for each node, 3 in all"
  expect refusal(machine.replace("150 90", "90 90"))
    == "3: a node has to be nearer to its own memory than to any other"
  expect refusal(machine.replace("150", "65536"))
    == "3: expected a number from 1 to 65,535, but found '65536'"
}

test "a mistake is explained" {
  start = machine + "region r pages 1 on a\ntask t on a\n"
  for (line, message) in [
    ("tasks u", "'tasks' isn't one of ticks, page-move, task-move, node, region, task, touch"),
    ("task u", "expected: task NAME [from TICK to TICK] on NODE [pinned]"),
    (
      "region s pages 1 on",
      "expected: region NAME pages COUNT [from TICK to TICK] on NODE...|beside TASK",
    ),
    ("ticks 5", "ticks is given twice"),
    ("task t on b", "the name 't' is already taken"),
    ("region r pages 1 on b", "the name 'r' is already taken"),
    ("node a cores 1 pages 1 distances 1", "the name 'a' is already taken"),
    ("task \u{1b} on b", "a name can't hold a control character"),
    ("task u on c", "no node named 'c' comes before this line"),
    ("touch s 1 scan", "no region named 's' comes before this line"),
    ("touch r 1 zigzag", "'zigzag' isn't random, scan or hot"),
    ("touch r 1 scan from 5 to 4", "expected a number from 5 to 10, but found '4'"),
    ("touch r 1 scan from 11 to 12", "expected a number from 1 to 10, but found '11'"),
  ] {
    expect refusal(start + line) == "6: {message}"
  }

  expect refusal("") == "0: there's no ticks line"
  expect refusal("ticks 1") == "0: there are no nodes"
  expect refusal(machine + "touch r 1 scan") == "4: a touch has to follow its task"
  expect refusal(start.replace("ticks 10", "") + "touch r 1 scan")
    == "6: ticks has to come before the first touch"
}

test "of a line's mistakes, its shape is reported first, and the rest in a fixed order" {
  start = machine + "region r pages 1 on a\ntask t on a\n"
  for (line, message) in [
    ("region r pages 0 from 0 to 1 beside t t", "expected: region"),
    ("region r pages 0 from 1 to on a", "expected: region"),
    ("region r pages 0 from 3 to 2 beside u", "expected a number from 3"),
    ("region r pages 0 from 3 to 2 on c", "expected a number from 3"),
    ("region r pages 0 beside u", "no task named 'u'"),
    ("region r pages 0 on c", "the name 'r'"),
    ("region s pages 99 on a c", "node a has no room"),
    ("task t from 3 to 2 on c", "expected a number from 3"),
    ("touch s 1 scan from 3 to 2 twice", "expected: touch"),
    ("touch r 1 zigzag from 3 to 2", "'zigzag' isn't"),
  ] {
    expect refusal(start + line).starts_with("6: {message}")
  }
}

test "each limit can be reached, but not passed" {
  huge =
    "ticks 10\nnode a cores 99999 pages 9999999999 distances 1\nregion r pages 4294967296 on a\n"
  expect refusal(huge + "region s pages 1 on a") == "4: there are more than 4,294,967,296 pages"
  expect refusal(huge + "task t on a\ntouch r 1000000000000 hot\ntouch r 1 hot from 1 to 1")
    == "6: there are more than 10,000,000,000,000 accesses"
  expect refusal(huge + List.filled_by(65_536, i => "task t{i} on a").join("\n"))
    == "65539: there are more than 65,535 tasks"
  expect refusal(List.filled_by(256, i => "node n{i} cores 1 pages 1 distances 1").join("\n"))
    == "256: there are more than 255 nodes"
}

test "a task's ticks are checked as a touch's are" {
  expect parse(machine + "task t from 2 to 10 on b").tasks
    == [Task { name: "t", node: 1, life: Lifetime { first_tick: 2, last_tick: 10 } }]
  for (ticks, message) in [
    ("0 to 4", "expected a number from 1 to 10, but found '0'"),
    ("5 to 4", "expected a number from 5 to 10, but found '4'"),
    ("5 to 11", "expected a number from 5 to 10, but found '11'"),
  ] {
    expect refusal(machine + "task t from {ticks} on a") == "4: {message}"
  }

  late_ticks = machine.replace("ticks 10", "") + "task t from 1 to 1 on a\nticks 10"
  expect refusal(late_ticks) == "4: ticks has to come before the first lifetime"
  expect refusal(late_ticks.replace("from 1 to 1", "")) == "accepted"
}

test "a touch keeps within its task's ticks" {
  start = machine + "region r pages 1 on a\ntask t from 3 to 6 on a\ntouch r 1 scan"
  expect parse(start).streams == parse(start + " from 3 to 6").streams
  expect refusal(start + " from 2 to 6") == "6: task t doesn't exist in tick 2"
  expect refusal(start + " from 3 to 7") == "6: task t doesn't exist in tick 7"
}

test "only in tick 1 does a task need a core on its own node" {
  expect refusal(machine + "task t on a\ntask u from 1 to 1 on a")
    == "5: node a has no free core for this task"

  full = machine + "task t on a\ntask u from 2 to 4 on a\ntask v from 2 to 9 on a\n"
  expect refusal(full + "task w from 5 to 9 on a") == "accepted"
  expect refusal(full + "task w from 8 to 9 on a\ntask x from 4 to 9 on b")
    == "0: tick 4 has more tasks than the machine has cores"
}

test "a touch keeps within the ticks that its task and its region share" {
  start = machine + "region r pages 1 from 4 to 8 on a\ntask t from 2 to 6 on a\ntouch r 1 scan"
  expect parse(start).streams == parse(start + " from 4 to 6").streams
  expect refusal(start + " from 3 to 6") == "6: region r doesn't exist in tick 3"
  expect refusal(start.replace("2 to 6", "2 to 4")) == "accepted"
  expect refusal(start.replace("2 to 6", each("2 to 3", "9 to 9")))
    == "6: task t and region r never exist in the same tick"
}

test "only in tick 1 does a page need room on its own node" {
  expect refusal(machine + "region r pages 6 from 1 to 1 on a")
    == "4: node a has no room for these pages"

  full = machine + "region r pages 9 from 2 to 3 on a\n"
  expect refusal(full + "region s pages 9 from 4 to 10 on b") == "accepted"
  expect refusal(full + "region s pages 1 from 3 to 10 on b")
    == "0: tick 3 has more pages than all the banks hold"
}

test "the limits count all that's declared, and a machine may hold more than an Int" {
  most = 1 << 56
  var text = "ticks {most}\n"
  for node in 0..255 {
    distances = List.filled_by(255, to => if to == node { "1" } else { "2" }).join(" ")
    text.add("node {node} cores {most} pages {most} distances {distances}\n")
  }

  text.add("region r pages 4294967296 from {most} to {most} on 0\ntask t on 0\ntouch r 9 hot\n")
  expect refusal(text) == "accepted"
  expect refusal(text + "region s pages 1 from 1 to 1 on 0")
    == "260: there are more than 4,294,967,296 pages"
}

test "a region beside a task takes its ticks, or has its own and may outlast it" {
  start = machine + "task t from 3 to 6 on b\nregion r pages 1 "
  expect parse(start + "beside t").regions[0].life == Lifetime { first_tick: 3, last_tick: 6 }
  expect parse(start + "from 6 to 9 beside t").regions[0].life
    == Lifetime { first_tick: 6, last_tick: 9 }
  expect refusal(start + "from 2 to 6 beside t") == "5: task t doesn't exist in tick 2"
  expect refusal(start + "from 7 to 9 beside t") == "5: task t doesn't exist in tick 7"
  expect refusal(start + "beside u\ntask u on a") == "5: no task named 'u' comes before this line"
}

test "in tick 1, a region has to fit beside its task" {
  start = machine.replace("ticks 10", "") + "task t on b\nregion r pages "
  expect Memory.new(parse(start + "4 beside t\nticks 3"), 0).homes == [1, 1, 1, 1]
  expect refusal(start + "5 beside t\nticks 3") == "5: node b has no room for these pages"
}

test "a touch is the latest task's, whichever task its region is beside" {
  plan = parse(machine + "task t on a\ntask u on b\nregion r pages 1 beside t\ntouch r 1 scan")
  expect plan.streams[0].task == 1
}

test "only pinned can follow a task's node, and it's still a name" {
  ticks = each("", "from 2 to 3")
  start = machine.replace("node b", "node pinned") + "task pinned {ticks} on pinned"
  plain = parse(start)
  expect not plain.tasks[0].is_pinned
  expect parse(start + " pinned").tasks == [Task { ..plain.tasks[0], is_pinned: true }]
  expect refusal(start + each(" a", " Pinned", " pinned pinned", " pinned from 2 to 3"))
    == "4: expected: task NAME [from TICK to TICK] on NODE [pinned]"
}
