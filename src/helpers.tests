import ./estimates { Estimates }
import ./roster { ByPosition, Roster }
import ./scenario { Cost, Lifetime }

// They're constant so that estimates can borrow them.
const rosters: List<Roster> =
  List.filled_by(8, tasks => Roster.new(List.filled(tasks, Lifetime {}), ticks: 1))

// Returns a roster of a few tasks that exist throughout.
pub fn steady(tasks: Size) -> read Roster { rosters[tasks] }

// Returns estimates, by task and node, for tasks that share nothing.
pub fn costing(own: List<List<Cost>>) -> Estimates {
  Estimates.new(steady(own.size), nodes: [], ByPosition<List<Cost>> { items: own }, gatherings: [])
}
