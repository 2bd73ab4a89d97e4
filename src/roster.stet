// Lists the tasks, or the streams, that exist in one tick after another. A tick that works from a
// roster takes no time for those that have gone, or are yet to come.
import ./scenario { Lifetime }
import ./timetable { Timetable }

pub type Roster {
  lifetimes: List<Lifetime>,
  times: Timetable,
  pub readonly tick: Size = 1,

  // Those that exist in the tick, in the scenario's order.
  pub readonly ids: List<Size>,
}

pub fn Roster.new(take lifetimes: List<Lifetime>, ticks: Size) -> Roster {
  var ids = List<Size>()
  for id, life in lifetimes {
    if life.has(1) { ids.push(id) }
  }

  times = Timetable.new(lifetimes, ticks)
  Roster { lifetimes, times, ids }
}

pub fn Roster.advance(edit self) {
  @tick += 1
  if @times.is_empty() { return }

  arriving = @times.arriving(@tick)
  if arriving.is_empty() and @times.leaving(@tick - 1).is_empty() { return }

  @ids.retain(id => @lifetimes[id].has(@tick))
  @ids.extend(arriving)
  @ids.sort()
}
