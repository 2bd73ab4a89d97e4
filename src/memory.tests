import ./parser

fn memory_with(regions: Str) -> Memory {
  Memory.new(parser.parse("""
    ticks 1
    node a cores 1 pages 4 distances 1 2 2
    node b cores 1 pages 3 distances 2 1 2
    node c cores 1 pages 2 distances 2 2 1
    {regions}
    """))
}

test "a region's pages are dealt to its nodes in turn" {
  memory = memory_with("region r pages 5 on b a\nregion s pages 1 on c")
  expect memory.homes == [1, 0, 1, 0, 1, 2]
  expect memory.banks.map(bank => bank.used) == [2, 3, 1]
}
