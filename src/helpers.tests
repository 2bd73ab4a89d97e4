import ./estimates { Estimates }
import ./scenario { Cost }

// Returns estimates, by task and node, for tasks that share nothing.
pub fn costing(own: List<List<Cost>>) -> Estimates {
  groups = List.filled_by(own.size, task => Size(task))
  Estimates.new(
    [],
    own,
    accesses: List.filled(own.size, 1),
    groups,
    running_on: [],
    is_pinned: [],
    can_gather: (_, _) => true,
  )
}
