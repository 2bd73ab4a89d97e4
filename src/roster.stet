// Lists the tasks, or the streams, that exist in one tick after another. A tick that works from a
// roster takes no time for those that have gone, or are yet to come.
//
// So a task has two numbers. Its id is its place in the scenario, and never changes. Its position
// is its place in the roster, and holds for one tick. What's named `task` is always an id.
import ./scenario { Lifetime, TaskId }
import ./timetable { Timetable }

// The compiler refuses a position where an id is needed, and an id where a position is.
pub type Position = index of Roster.ids
pub type ByPosition<T> = SideTable<Position, T>

pub type Roster {
  pub readonly lifetimes: List<Lifetime>,
  pub readonly ticks: Size,
  times: Timetable,
  pub readonly tick: Size = 1,

  // Those that exist in the tick, in the scenario's order.
  pub readonly ids: List<Size>,

  // By id, where it is in `ids`.
  positions: List<Position?>,
}
  // All that exists in the tick is listed once, and nothing else is.
  claim every id in @ids { id < @lifetimes.size }
  claim every id, life in @lifetimes { @ids.count(each => each == id) == Int(life.has(@tick)) }

  // An id's position is its own, and never another's.
  claim @positions.size == @lifetimes.size
  claim every id, place in @positions {
    if place is some(position) { @ids.get(Int(position)) == id }
  }

  claim @tick >= 1 and @times.lists(@lifetimes, @ticks)

pub fn Roster.new(take lifetimes: List<Lifetime>, ticks: Size) -> Roster {
  var ids = List<Size>(), positions = List.filled<Position?>(lifetimes.size, none)
  for id, life in lifetimes {
    invariant every listed in ids { listed < id }

    if not life.has(1) { continue }
    positions[id] = Position(ids.size)
    ids.push(id)
  }

  times = Timetable.new(lifetimes, ticks)
  Roster { lifetimes, ticks, times, ids, positions }
}

// Goes on to the next tick, if the run has one.
pub fn Roster.advance(edit self) {
  if @tick >= @ticks { return }

  @tick += 1
  if @times.is_empty() { return }

  arriving = @times.arriving(@tick)
  if arriving.is_empty() and @times.leaving(@tick - 1).is_empty() { return }

  for done, id in @ids {
    invariant every other, place in @positions {
      if place is some(position) { Int(position) >= done and @ids.get(Int(position)) == other }
    }

    @positions[id] = none
  }

  @ids.retain(id => @lifetimes[id].has(@tick))
  @ids.extend(arriving)
  @ids.sort()
  for position: Position, id in @ids { @positions[id] = position }
}

pub fn Roster.has(self, id: Size) -> Bool { @positions[id] is not none }

pub fn Roster.position_of(self, id: Size) -> Position {
  @positions[id] else panic("a tick only asks about what exists in it")
}

// It's only for a roster of tasks.
pub fn Roster.task_at(self, position: Position) -> TaskId {
  claim not @lists_before(result, Int(position))

  task = TaskId(@ids[position])
  prove @ids[..Int(position)].count(each => each == task) == 0 by {
    prove @ids.count(each => each == task) == Int(@lifetimes[task].has(@tick))
  }

  task
}

pub spec fn Roster.lists_before(self, id: Int, position: Int) -> Bool {
  any earlier, each in @ids { earlier < position and each == id }
}

pub spec fn Roster.find(self, id: Int) -> Position? { @positions.get(id) else none }
