import ./parser

fn plan_with(regions: Str) -> Scenario {
  parser.parse("""
      ticks 2
      node a cores 1 pages 4 distances 1 2 2
      node b cores 1 pages 3 distances 2 1 2
      node c cores 1 pages 2 distances 2 2 1
      {regions}
      """)
}

fn memory_with(regions: Str) -> Memory { Memory.new(plan_with(regions), move_limit: 2) }

test "a region's pages are dealt to its nodes in turn" {
  memory = memory_with("region r pages 5 on b a\nregion s pages 1 on c")
  expect memory.homes == [1, 0, 1, 0, 1, 2]
  expect memory.banks.map(bank => bank.used) == [2, 3, 1]
}

test "a page moves on the second sample in a row from one distant node" {
  var memory = memory_with("region r pages 2 on a")
  expect memory.sample(0, node: 1) == :unconfirmed
  expect memory.sample(1, node: 2) == :unconfirmed  // Another page's sample doesn't break the row.
  expect memory.sample(0, node: 1) == :moved(0)
  expect memory.sample(0, node: 1) == :near
  expect memory.homes == [1, 0] and memory.banks.map(bank => bank.used) == [1, 1, 0]
}

test "a sample from any other node breaks the row" {
  var memory = memory_with("region r pages 1 on a")
  for node in [NodeId(1), 2, 1, 0, 1, 2, 0, 0, 2] { _ = memory.sample(0, node) }
  expect memory.homes == [0]
}

test "a full bank takes a page only once another has left" {
  var memory = memory_with("region r pages 3 on c c a")
  for page in [PageId(2), 2] { _ = memory.sample(page, node: 2) }
  expect memory.sample(2, node: 2) == :bank_full
  for page in [PageId(0), 0] { _ = memory.sample(page, node: 1) }
  expect memory.sample(2, node: 2) == :moved(0)
}

test "the rate limit holds a page back until the next tick" {
  var memory = memory_with("region r pages 3 on a")
  for page in [PageId(0), 0, 1, 1, 2] { _ = memory.sample(page, node: 1) }
  expect memory.sample(2, node: 1) == :over_limit
  memory.start_tick()
  expect memory.sample(2, node: 1) == :moved(0)
}

test "a held page stays, but its samples still count" {
  var memory = memory_with("region r pages 1 on a")
  expect memory.sample(0, node: 1, is_held: true) == :unconfirmed
  expect memory.sample(0, node: 1, is_held: true) == :held
  expect memory.sample(0, node: 1) == :moved(0)
}

// Pages that want c spill to a, and take the room that the last page wanted there.
test "a region is placed page by page, and that's no move" {
  plan = plan_with("region r pages 1 on a\nregion s pages 8 from 2 to 2 on c c c a")
  :on(wanted) = plan.regions[1].site else panic("the region gives its nodes")
  var memory = Memory.new(plan, move_limit: 0)
  expect memory.homes == [0] + List.filled(8, nowhere)
  expect memory.allocate(plan, plan.regions[1], wanted)
    == Allocation { by_node: [3, 3, 2], elsewhere: 5 }
  expect memory.homes == [0, 2, 2, 0, 0, 0, 1, 1, 1] and memory.moves_this_tick == 0
}

test "a page that's freed leaves room in the bank that it had moved to" {
  var memory = memory_with("region r pages 2 on a")
  for page in [PageId(0), 0] { _ = memory.sample(page, node: 1) }
  expect memory.free(0) == 1
  expect memory.homes == [nowhere, 0] and memory.banks.map(bank => bank.used) == [1, 0, 0]
}
