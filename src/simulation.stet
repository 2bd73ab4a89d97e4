// Runs a scenario, tick by tick.
import ./memory { Memory }
import ./scenario { Scenario }
import ./workload { Traffic }

// A run is reported in at most this many stretches of ticks.
const max_periods = 10

pub data Period { first_tick: Size, last_tick: Size, left_alone: Traffic = Traffic {} }

pub data Outcome { periods: List<Period>, memory: Memory }

pub fn run(plan: Scenario, seed: u64) -> Outcome {
  memory = Memory.new(plan)
  var periods = split_into_periods(plan.ticks)
  for edit period in periods {
    period.left_alone = traffic_left_alone(plan, seed, memory, period)
  }

  Outcome { periods, memory }
}

fn split_into_periods(ticks: Size) -> List<Period> {
  length = ticks.ceil_div(max_periods)
  List.filled_by(ticks.ceil_div(length), index => Period {
    first_tick: index * length + 1,
    last_tick: min((index + 1) * length, ticks),
  })
}

// Returns what a period's accesses cost if every task and page stays where it started.
fn traffic_left_alone(plan: Scenario, seed: u64, memory: Memory, period: Period) -> Traffic {
  var traffic = Traffic {}
  for tick in period.first_tick..=period.last_tick {
    for burst in workload.bursts(plan, seed, tick) {
      traffic.add(burst.traffic(plan, plan.tasks[burst.task()].node, memory.homes))
    }
  }

  traffic
}
