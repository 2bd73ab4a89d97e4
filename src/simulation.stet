// Runs a scenario twice over the same accesses: left alone, and balanced by the kernel.
import parallel
import random
import ./events { Activity, Elsewhere, Event }
import ./kernel { Kernel, Tuning }
import ./scenario { Scenario, are_laid_out }
import ./workload { Burst, Sample, Traffic }

// A run is reported in at most this many stretches of ticks.
const max_periods = 10

// A tick with more samples than this is run in parts, so that they needn't all be held at once.
const batch_samples = 1 << 16

pub data Period {
  first_tick: Size,
  last_tick: Size,
  left_alone: Traffic = Traffic {},
  balanced: Traffic = Traffic {},
  activity: Activity = Activity {},
}

// `kernel` is the balanced machine, as the run left it.
pub data Outcome { periods: List<Period>, kernel: Kernel, left_alone_elsewhere: Elsewhere }

// `observe` is told of each event in the balanced run, with its tick.
pub fn run<E>(
  plan: Scenario,
  tuning: Tuning,
  seed: u64,
  observe: fn(Size, Event) fails E,
) -> Outcome {
  proved require are_laid_out(plan.regions)

  // The limits start again once for each of the scenario's ticks, and every period keeps to them.
  claim if succeeds {
    result.kernel.tick == plan.ticks + 1
      and every period in result.periods { period.keeps_to(tuning) }
  }

  var periods = split_into_periods(plan.ticks)

  var left_alone = Kernel.new(plan, tuning)
  run_left_alone(edit left_alone, seed, edit periods)
  left_alone_elsewhere = copy left_alone.placed_elsewhere

  var balanced = Kernel.start_over(take left_alone)
  run_balanced(edit balanced, seed, edit periods, observe)

  Outcome { periods, kernel: balanced, left_alone_elsewhere }
}

// Fills in each period's `left_alone`. Tasks and pages come and go, but the kernel gets no samples
// and decides nothing.
fn run_left_alone(edit system: Kernel, seed: u64, edit periods: List<Period>) {
  proved require system.is_ready_for(1), system.is_left_alone(), cover(periods, system.plan.ticks)
  claim has_same_setup(system, old system) and system.is_left_alone()
  claim system.is_ready_for(system.plan.ticks + 1) and cover(periods, system.plan.ticks)
  claim periods.size == (old periods).size
  claim every index, period in periods { period.activity == (old periods)[index].activity }

  var streams = workload.stream_roster(system.plan)
  for edit period in periods {
    invariant cover(periods, system.plan.ticks)

    for tick in period.first_tick..period.last_tick + 1 {
      invariant system.is_ready_for(tick)

      system.admit(_ => {})
      period.left_alone.add(traffic(system, workload.bursts(system.plan, seed, streams)))
      system.release(_ => {})
      system.pass_tick()
      streams.advance()
    }
  }
}

// Fills in each period's `balanced` and `activity`.
fn run_balanced<E>(
  edit system: Kernel,
  seed: u64,
  edit periods: List<Period>,
  observe: fn(Size, Event) fails E,
) {
  proved require system.is_ready_for(1), cover(periods, system.plan.ticks)
  proved require every period in periods { period.activity == Activity {} }
  claim has_same_setup(system, old system)
  claim if succeeds {
    system.tick == system.plan.ticks + 1
      and every period in periods { period.keeps_to(system.tuning) }
  }

  plan = system.plan
  tuning = system.tuning
  var streams = workload.stream_roster(plan), rng = random.new(seed), samples = List<Sample>()
  for index, edit period in periods {
    invariant cover(periods, plan.ticks) and has_same_setup(system, old system)
    invariant system.is_ready_for(ticks_before(periods, index) + 1)
    invariant every other, each in periods {
      if other < index { each.keeps_to(tuning) } else { each.activity == Activity {} }
    }

    for tick in period.first_tick..period.last_tick + 1 {
      invariant system.is_ready_for(tick) and has_same_setup(system, old system)
      invariant tuning.allows(period.activity, tick - period.first_tick)

      system.admit(event => observe(tick, event))
      bursts = workload.bursts(plan, seed, streams)
      period.balanced.add(
        run_sampled(edit system, bursts, edit rng, edit samples, event => observe(tick, event))
      )
      system.release(event => observe(tick, event))
      period.activity.add(system.end_tick(event => observe(tick, event)))
      streams.advance()
    }
  }
}

// Makes a tick's accesses, gives the kernel their samples, and returns what they cost. `samples` is
// only a buffer, which is kept from tick to tick.
fn run_sampled<E>(
  edit system: Kernel,
  bursts: [Burst],
  edit rng: random.Rng,
  edit samples: List<Sample>,
  observe: fn(Event) fails E,
) -> Traffic {
  proved require system.holds_just(from: system.tick, to: system.tick)
  claim has_same_setup(system, old system) and system.tick == old system.tick
  claim system.holds_just(from: system.tick, to: system.tick)

  sample_every = system.tuning.sample_every
  batches = bursts.sum(burst => burst.size()).ceil_div(sample_every * batch_samples)
  var total = Traffic {}
  for batch in 0..batches {
    parts = bursts.map(burst => burst.part(batch, batches))
    total.add(traffic(system, parts))

    // The tasks run at the same time, so their samples reach the kernel mixed together.
    samples.clear()
    for part in parts { part.add_samples(sample_every, edit samples) }
    rng.shuffle(edit samples)
    system.handle_samples(samples, observe)
  }

  total
}

spec fn has_same_setup(a: Kernel, b: Kernel) -> Bool {
  identical(a.plan, b.plan) and a.tuning == b.tuning
}

spec fn Period.keeps_to(self, tuning: Tuning) -> Bool {
  tuning.allows(@activity, ticks: @last_tick - @first_tick + 1)
}

// Whether the periods follow one another from the first tick to the last, and none is empty.
spec fn cover(periods: [Period], ticks: Int) -> Bool {
  ticks_before(periods, periods.size) == ticks and every index, period in periods {
    period.first_tick == ticks_before(periods, index) + 1 and period.first_tick <= period.last_tick
  }
}

spec fn ticks_before(periods: [Period], index: Int) -> Int {
  if 0 < index <= periods.size { periods[index - 1].last_tick } else { 0 }
}

fn split_into_periods(ticks: Size) -> List<Period> {
  require ticks >= 1
  claim cover(result, ticks)
  claim every period in result { period.activity == Activity {} }

  length = ticks.ceil_div(max_periods)
  List.filled_by(ticks.ceil_div(length), index => Period {
    first_tick: index * length + 1,
    last_tick: min((index + 1) * length, ticks),
  })
}

// Returns what the bursts cost, with every task and page where it is now.
fn traffic(system: Kernel, bursts: [Burst]) -> Traffic {
  // On either machine, all that exists in the tick has a place, and nothing else has.
  proved require system.holds_just(from: system.tick, to: system.tick)

  plan = system.plan
  placement = system.placement
  homes = system.memory.homes
  var total = Traffic {}
  parts = parallel.map(bursts, burst => burst.traffic(plan, placement.node_of(burst.task), homes))
  for part in parts { total.add(part) }
  total
}

// Returns the whole run as one period.
pub fn Outcome.total(self) -> Period {
  var total = Period { first_tick: 1, last_tick: 0 }
  for period in @periods {
    total.last_tick = period.last_tick
    total.left_alone.add(period.left_alone)
    total.balanced.add(period.balanced)
    total.activity.add(period.activity)
  }

  total
}

// Returns the nanoseconds that the balanced run spent, on accesses and on moves.
pub fn Period.balanced_time(self, plan: Scenario) -> i128 {
  @activity.page_time(plan.prices) + @activity.task_time(plan.prices) + @balanced.time
}

// Returns the nanoseconds that balancing saved after paying for its moves, which may be negative.
pub fn Period.net_saving(self, plan: Scenario) -> i128 {
  i128(@left_alone.time) - @balanced_time(plan)
}
