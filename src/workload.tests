import ./helpers { OneToTwelve }
import ./parser

fn two_streams(pages: Int, per_tick: Int, pattern: Pattern) -> Scenario {
  parser.parse("""
    ticks 9
    node a cores 1 pages 9999 distances 80 140
    node b cores 1 pages 9999 distances 150 90
    region before pages 3 on a
    region r pages {pages} on a b
    task t on a
      touch r {per_tick} {pattern.name} from 2 to 3
      touch r {per_tick} {pattern.name} from 3 to 9
    """)
}

fn bursts_in(plan: Scenario, seed: u64, tick: Size) -> List<Burst> {
  var streams = stream_roster(plan)
  while streams.tick < tick { streams.advance() }
  bursts(plan, seed, streams)
}

fn Burst.pages(self) -> List<Int> {
  var pages = List<Int>()
  @walk.each_page(@start, @end, page => pages.push(page))
  pages
}

test "noise is SplitMix64" {
  expect noise(1234567, 0) == 6457827717110365317 and noise(1234567, 2) == 9817491932198370423
}

test "a scan goes on where the last tick left it, and wraps" {
  plan = two_streams(5, 7, :scan)
  expect bursts_in(plan, 1, tick: 1).is_empty()
  expect bursts_in(plan, 1, tick: 2).map(burst => burst.pages()) == [[0, 1, 2, 3, 4, 0, 1]]
  expect bursts_in(plan, 1, tick: 3)[0].pages() == [2, 3, 4, 0, 1, 2, 3]
  expect bursts_in(plan, 1, tick: 4).size == 1
}

test "random accesses are even, and hot ones are nine in ten to the first tenth" {
  even = bursts_in(two_streams(20, 100_000, :random), 1, tick: 2)[0].pages()
  hot = bursts_in(two_streams(20, 100_000, :hot), 1, tick: 2)[0].pages()
  for page in 0..20 {
    expect 4500 < even.count(touched => touched == page) < 5500
    times = hot.count(touched => touched == page)
    expect if page < 2 { 43_500 < times < 46_500 } else { 375 < times < 750 }
  }
}

test "a small region has a hot page too, since its tenth is rounded up" {
  for (pages, hot_pages) in [(1, 1), (2, 1), (9, 1), (11, 2)] {
    touched = bursts_in(two_streams(pages, 10_000, :hot), 1, tick: 2)[0].pages()
    expect Set.of(touched) == Set.of(List.filled_by(pages, page => page))
    expect pages == 1 or 8_800 < touched.count(page => page < hot_pages) < 9_200
  }
}

test "each stream and each seed has its own accesses" {
  plan = two_streams(1000, 20, :random)
  first = bursts_in(plan, 1, tick: 2)[0].pages()
  expect first != bursts_in(plan, 2, tick: 2)[0].pages()
  expect first != bursts_in(plan, 1, tick: 3)[1].pages()
}

test "traffic prices each access by its page's home" (
  on_b: List<Bool>,
  count: u8,
  pattern: Pattern,
  seed: u64,
) {
  if on_b.is_empty() { return }
  plan = two_streams(on_b.size, Int(count) + 1, pattern)
  var homes: List<u8> = [0, 0, 0]
  for is_on_b in on_b {
    homes.push(if is_on_b { 1 } else { 0 })
  }

  for burst in bursts_in(plan, seed, tick: 3) {
    accesses = Int(count) + 1
    to_b = burst.pages().count(page => on_b[page])
    to_a = accesses - to_b
    expect burst.traffic(plan, 0, homes)
      == Traffic { accesses, distant: to_b, time: 80 * to_a + 140 * to_b }
    expect burst.traffic(plan, 1, homes)
      == Traffic { accesses, distant: to_a, time: 150 * to_a + 90 * to_b }
  }
}

fn Burst.samples(self, interval: Size) -> List<Int> {
  var samples = List<Sample>()
  @add_samples(interval, edit samples)
  samples.map(sample => Int(sample.page) - @region.first_page)
}

test "each block of accesses gives one of its pages as a sample" (
  interval: OneToTwelve,
  blocks: OneToTwelve,
  pattern: Pattern,
  seed: u64,
) {
  plan = two_streams(100, interval * blocks, pattern)
  for burst in bursts_in(plan, seed, tick: 3) {
    samples = burst.samples(interval)
    expect samples.size == blocks
    for block, page in samples {
      expect burst.pages()[block * interval..][..interval].has(page)
    }
  }
}

test "cutting a burst into parts changes neither its accesses nor its samples" (
  count: u8,
  parts: OneToTwelve,
  interval: OneToTwelve,
  pattern: Pattern,
) {
  plan = two_streams(7, Int(count) + 1, pattern)
  for burst in bursts_in(plan, 1, tick: 3) {
    var pages = List<Int>(), samples = List<Int>()
    for index in 0..parts {
      pages.append(burst.part(index, parts).pages())
      samples.append(burst.part(index, parts).samples(interval))
    }

    expect pages == burst.pages() and samples == burst.samples(interval)
  }
}

test "a scan in step with the interval still shows every page" {
  plan = two_streams(8, 800, :scan)
  expect Set.of(bursts_in(plan, 1, tick: 2)[0].samples(8)).size == 8
}
