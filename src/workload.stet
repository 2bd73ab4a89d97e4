// Makes the tasks' accesses. Which page an access touches depends only on the seed, its stream and
// its number in that stream, so every run of a scenario sees the same accesses whatever has moved.
import ./roster { Roster }
import ./scenario { NodeId, PageId, Pattern, Region, Scenario, TaskId }

// A count of accesses, and the nanoseconds that they took.
pub data Traffic { accesses: Int = 0, distant: Int = 0, time: Int = 0 }

pub fn Traffic.add(edit self, other: Traffic) {
  @accesses += other.accesses
  @distant += other.distant
  @time += other.time
}

pub data Sample { task: TaskId, page: PageId }

// The endless series of pages that a stream touches, numbered from the start of its region.
type Walk { pattern: Pattern, pages: Size, key: u64 }

// The accesses of one stream that are numbered from `start` up to `end`.
pub type Burst {
  pub readonly task: TaskId,
  region: read Region,
  walk: Walk,
  start: Size,
  end: Size,
}

pub fn stream_roster(plan: Scenario) -> Roster {
  Roster.new(plan.streams.map(stream => stream.life), plan.ticks)
}

// Returns the accesses that are made in the roster's tick.
pub fn bursts(plan: Scenario, seed: u64, streams: Roster) -> List<Burst> {
  from plan

  streams.ids.map(index => {
    stream = plan.streams[index]
    region = plan.regions[stream.region]
    walk = Walk { pattern: stream.pattern, pages: region.pages, key: noise(noise(seed, 0), index) }
    start = (streams.tick - stream.life.first_tick) * stream.per_tick
    Burst { task: stream.task, region, walk, start, end: start + stream.per_tick }
  })
}

pub fn Burst.size(self) -> Size { @end - @start }

// Returns one of `count` nearly equal parts of the burst.
pub fn Burst.part(self, index: Size, count: Size) -> Burst {
  require index < count

  start = @start + Int(i128(@size()) * index / count)
  end = @start + Int(i128(@size()) * (index + 1) / count)
  Burst { ..self, start, end }
}

// A stream is cut into blocks of `interval` accesses, and one access in each block is sampled. Its
// place in the block is random, or a scan in step with the interval would show only a few pages.
pub fn Burst.add_samples(self, interval: Size, edit samples: List<Sample>) {
  require interval >= 1

  for block in @start / interval..@end.ceil_div(interval) {
    access = block * interval + below(noise(~@walk.key, block), interval)
    if @start <= access < @end {
      samples.push(Sample { task: @task, page: PageId(@region.first_page + @walk.page(access)) })
    }
  }
}

// Returns what the burst costs a task on `node`, while the pages are at `homes`.
pub fn Burst.traffic(self, plan: Scenario, node: NodeId, homes: [u8]) -> Traffic {
  var distances = [u16(0); 256]
  for home, distance in plan.nodes[node].distances { distances[home] = u16(distance) }
  region_homes = homes[@region.first_page..][..@region.pages]

  var distant = 0, time = 0
  @walk.each_page(@start, @end, page => {
    home = region_homes[page]
    distant += Int(home != node)
    time += distances[home]
  })

  Traffic { accesses: @size(), distant, time }
}

fn Walk.page(self, access: Size) -> Int {
  match @pattern {
    :random => @random_page(access)
    :hot => @hot_page(access)
    :scan => access % @pages
  }
}

// Visits the pages of a run of accesses. Each pattern has a loop of its own, as this is where a
// simulation spends its time.
inline fn Walk.each_page(self, start: Size, end: Size, visit: fn(Int)) {
  match @pattern {
    :random => for access in start..end { visit(@random_page(access)) }
    :hot => for access in start..end { visit(@hot_page(access)) }
    :scan => {
      var page = start % @pages, left = end - start
      while left > 0 {
        run = min(left, @pages - page)
        for next in page..page + run { visit(next) }
        (page, left) = (0, left - run)
      }
    }
  }
}

fn Walk.random_page(self, access: Size) -> Int { below(noise(@key, access), @pages) }

// The low bits of the noise choose between hot and cold, and the high bits choose the page.
fn Walk.hot_page(self, access: Size) -> Int {
  bits = noise(@key, access)
  hot_pages = @pages.ceil_div(10)
  is_cold = Int(u16.wrap(bits) < 6554) & Int(hot_pages < @pages)
  is_cold * hot_pages + below(bits, hot_pages + is_cold * (@pages - 2 * hot_pages))
}

// Returns a key's random number at any position, without making those before it (SplitMix64).
fn noise(key: u64, position: Size) -> u64 {
  var bits = key +% u64(position + 1) *% 0x9e37_79b9_7f4a_7c15
  bits = (bits ^ (bits >> 30)) *% 0xbf58_476d_1ce4_e5b9
  bits = (bits ^ (bits >> 27)) *% 0x94d0_49bb_1331_11eb
  bits ^ (bits >> 31)
}

// Scales 64 random bits to a number from 0 to `limit - 1`.
fn below(bits: u64, limit: Size) -> Int { Int(bits.mul_high(u64(limit))) }
