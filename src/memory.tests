import ./parser

fn memory_with(regions: Str) -> Memory {
  Memory.new(
    parser.parse("""
      ticks 1
      node a cores 1 pages 4 distances 1 2 2
      node b cores 1 pages 3 distances 2 1 2
      node c cores 1 pages 2 distances 2 2 1
      {regions}
      """),
    move_limit: 2,
  )
}

test "a region's pages are dealt to its nodes in turn" {
  memory = memory_with("region r pages 5 on b a\nregion s pages 1 on c")
  expect memory.homes == [1, 0, 1, 0, 1, 2]
  expect memory.banks.map(bank => bank.used) == [2, 3, 1]
}

test "a page moves on the second sample in a row from one distant node" {
  var memory = memory_with("region r pages 2 on a")
  expect memory.sample(0, node: 1) == :unconfirmed
  expect memory.sample(1, node: 2) == :unconfirmed  // Another page's sample doesn't break the row.
  expect memory.sample(0, node: 1) == :moved(0)
  expect memory.sample(0, node: 1) == :near
  expect memory.homes == [1, 0] and memory.banks.map(bank => bank.used) == [1, 1, 0]
}

test "a sample from any other node breaks the row" {
  var memory = memory_with("region r pages 1 on a")
  for node in [NodeId(1), 2, 1, 0, 1, 2, 0, 0, 2] { _ = memory.sample(0, node) }
  expect memory.homes == [0]
}

test "a full bank takes a page only once another has left" {
  var memory = memory_with("region r pages 3 on c c a")
  for page in [PageId(2), 2] { _ = memory.sample(page, node: 2) }
  expect memory.sample(2, node: 2) == :bank_full
  for page in [PageId(0), 0] { _ = memory.sample(page, node: 1) }
  expect memory.sample(2, node: 2) == :moved(0)
}

test "the rate limit holds a page back until the next tick" {
  var memory = memory_with("region r pages 3 on a")
  for page in [PageId(0), 0, 1, 1, 2] { _ = memory.sample(page, node: 1) }
  expect memory.sample(2, node: 1) == :over_limit
  memory.start_tick()
  expect memory.sample(2, node: 1) == :moved(0)
}

test "a held page stays, but its samples still count" {
  var memory = memory_with("region r pages 1 on a")
  expect memory.sample(0, node: 1, is_held: true) == :unconfirmed
  expect memory.sample(0, node: 1, is_held: true) == :held
  expect memory.sample(0, node: 1) == :moved(0)
}
