// What tests in several files use.
import ./estimates { Estimates }
import ./events { Event }
import ./kernel { Tuning }
import ./roster { ByPosition, Roster }
import ./scenario { Cost, Lifetime, Scenario }
import ./simulation { Outcome }

// Generated numbers are kept small, so that they often coincide.
pub type ZeroToTwo = Int where 0 <= it <= 2
pub type ZeroToThree = Int where 0 <= it <= 3
pub type OneToSix = Int where 1 <= it <= 6
pub type OneToTwelve = Int where 1 <= it <= 12

// They're constant so that estimates can borrow them.
const rosters: List<Roster> =
  List.filled_by(8, tasks => Roster.new(List.filled(tasks, Lifetime {}), ticks: 1))

// Returns a roster of a few tasks that exist throughout.
pub fn steady(tasks: Size) -> read Roster { rosters[tasks] }

// Returns estimates, by task and node, for tasks that share nothing.
pub fn costing(own: List<List<Cost>>) -> Estimates {
  Estimates.new(steady(own.size), nodes: [], ByPosition<List<Cost>> { items: own }, gatherings: [])
}

// Returns a run's outcome, and its events by tick. There are none at 0, since ticks count from 1.
pub fn recorded_run(plan: Scenario, tuning: Tuning, seed: u64) -> (Outcome, List<List<Event>>) {
  var by_tick = List.filled(plan.ticks + 1, List<Event>())
  outcome = simulation.run(plan, tuning, seed, (tick, event) => by_tick[tick].push(event))
  (outcome, by_tick)
}
