// Runs a scenario twice over the same accesses: left alone, and balanced by the kernel.
import parallel
import random
import ./events { Activity, Elsewhere, Event }
import ./kernel { Kernel, Tuning }
import ./scenario { Scenario, are_laid_out }
import ./workload { Burst, Sample, Traffic }

// A run is reported in at most this many stretches of ticks.
const max_periods = 10

// A tick with more samples than this is run in parts, so that they needn't all be held at once.
const batch_samples = 1 << 16

pub data Period {
  first_tick: Size,
  last_tick: Size,
  left_alone: Traffic = Traffic {},
  balanced: Traffic = Traffic {},
  activity: Activity = Activity {},
}

// `kernel` is the balanced machine, as the run left it.
pub data Outcome { periods: List<Period>, kernel: Kernel, left_alone_elsewhere: Elsewhere }

// `observe` is told of each event in the balanced run, with its tick.
pub fn run<E>(
  plan: Scenario,
  tuning: Tuning,
  seed: u64,
  observe: fn(Size, Event) fails E,
) -> Outcome {
  proved require are_laid_out(plan.regions)

  // The limits start again once for each of the scenario's ticks, and every period keeps to them.
  claim if succeeds {
    result.kernel.tick == plan.ticks + 1 and every period in result.periods {
      tuning.allows(period.activity, ticks: period.last_tick - period.first_tick + 1)
    }
  }

  var system = Kernel.new(plan, tuning), periods = split_into_periods(plan.ticks)
  var streams = workload.stream_roster(plan)
  for index, edit period in periods {
    invariant cover(periods, plan.ticks)
    invariant every each in periods { each.activity == Activity {} }
    invariant is_ready(system, plan, ticks_before(periods, index) + 1)
    invariant system.tick == 1 and system.tuning == tuning

    for tick in period.first_tick..period.last_tick + 1 {
      invariant is_ready(system, plan, tick) and system.tick == 1 and system.tuning == tuning

      system.admit(tick, _ => {})
      period.left_alone.add(traffic(plan, system, tick, workload.bursts(plan, seed, streams)))
      system.release(tick, _ => {})
      streams.advance()
    }
  }

  // The first machine goes before the second is made, or a page would take eight bytes.
  left_alone_elsewhere = system.placed_elsewhere
  if system.has_turnover() {
    drop(system)
    system = Kernel.new(plan, tuning)
  }

  streams = workload.stream_roster(plan)
  var rng = random.new(seed), samples = List<Sample>()
  for index, edit period in periods {
    invariant cover(periods, plan.ticks) and system.tuning == tuning
    invariant system.tick == ticks_before(periods, index) + 1
      and is_ready(system, plan, system.tick)
    invariant every done in periods[..index] {
      tuning.allows(done.activity, done.last_tick - done.first_tick + 1)
    }

    invariant every later in periods[index..] { later.activity == Activity {} }

    for tick in period.first_tick..period.last_tick + 1 {
      invariant system.tick == tick and system.tuning == tuning and is_ready(system, plan, tick)
      invariant tuning.allows(period.activity, tick - period.first_tick)

      system.admit(tick, event => observe(tick, event))
      bursts = workload.bursts(plan, seed, streams)
      batches = bursts.sum(burst => burst.size()).ceil_div(tuning.sample_every * batch_samples)
      for batch in 0..batches {
        invariant identical(system.plan, plan) and system.holds_just(from: tick, to: tick)

        parts = bursts.map(burst => burst.part(batch, batches))
        period.balanced.add(traffic(plan, system, tick, parts))

        // The tasks run at the same time, so their samples reach the kernel mixed together.
        samples.clear()
        for part in parts { part.add_samples(tuning.sample_every, edit samples) }
        rng.shuffle(edit samples)
        system.handle_samples(samples, event => observe(tick, event))
      }

      system.release(tick, event => observe(tick, event))
      period.activity.add(system.end_tick(event => observe(tick, event)))
      streams.advance()
    }
  }

  Outcome { periods, kernel: system, left_alone_elsewhere }
}

// Whether a machine has just what lasts from the tick before into this one.
spec fn is_ready(system: Kernel, plan: Scenario, tick: Int) -> Bool {
  identical(system.plan, plan)
    and system.holds_just(from: max(tick - 1, 1), to: min(tick, plan.ticks))
}

// Whether the periods follow one another from the first tick to the last, and none is empty.
spec fn cover(periods: [Period], ticks: Int) -> Bool {
  ticks_before(periods, periods.size) == ticks and every index, period in periods {
    period.first_tick == ticks_before(periods, index) + 1 and period.first_tick <= period.last_tick
  }
}

spec fn ticks_before(periods: [Period], index: Int) -> Int {
  if 0 < index <= periods.size { periods[index - 1].last_tick } else { 0 }
}

fn split_into_periods(ticks: Size) -> List<Period> {
  claim cover(result, ticks)
  claim every period in result { period.activity == Activity {} }

  length = ticks.ceil_div(max_periods)
  List.filled_by(ticks.ceil_div(length), index => Period {
    first_tick: index * length + 1,
    last_tick: min((index + 1) * length, ticks),
  })
}

// Returns what the bursts cost, with every task and page where it is now.
fn traffic(plan: Scenario, system: Kernel, tick: Size, bursts: [Burst]) -> Traffic {
  // On either machine, all that exists in the tick has a place, and nothing else has.
  proved require system.holds_just(from: tick, to: tick)

  placement = system.placement
  homes = system.memory.homes
  var total = Traffic {}
  parts = parallel.map(bursts, burst => burst.traffic(plan, placement.node_of(burst.task), homes))
  for part in parts { total.add(part) }
  total
}

// Returns the whole run as one period.
pub fn Outcome.total(self) -> Period {
  var total = Period { first_tick: 1, last_tick: 0 }
  for period in @periods {
    total.last_tick = period.last_tick
    total.left_alone.add(period.left_alone)
    total.balanced.add(period.balanced)
    total.activity.add(period.activity)
  }

  total
}

// Returns the nanoseconds that the balanced run spent, on accesses and on moves.
pub fn Period.balanced_time(self, plan: Scenario) -> i128 {
  @activity.page_time(plan.prices) + @activity.task_time(plan.prices) + @balanced.time
}

// Returns the nanoseconds that balancing saved after paying for its moves, which may be negative.
pub fn Period.net_saving(self, plan: Scenario) -> i128 {
  i128(@left_alone.time) - @balanced_time(plan)
}
