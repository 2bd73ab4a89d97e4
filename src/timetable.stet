// Says which tasks, or which regions, come and go in a tick, without a look at all the others.
import ./scenario { Lifetime }

// Each list has ids, which are places among the lifetimes, in order.
pub type Timetable {
  arrivals: Map<Size, List<Size>> = Map(),
  departures: Map<Size, List<Size>> = Map(),
}

// What exists in tick 1 is there from the start, and nothing leaves in the run's last tick.
pub fn Timetable.new(lifetimes: [Lifetime], ticks: Size) -> Timetable {
  claim result.lists(lifetimes, ticks)

  var times = Timetable {}
  for id, life in lifetimes {
    invariant times.lists(lifetimes[..id], ticks)

    if life.first_tick > 1 { times.arrivals.get_or_insert(life.first_tick, []).push(id) }
    if life.last_tick < ticks { times.departures.get_or_insert(life.last_tick, []).push(id) }
  }

  times
}

pub fn Timetable.arriving(self, tick: Size) -> [Size] { @arrivals.get(tick) else [] }

pub fn Timetable.leaving(self, tick: Size) -> [Size] { @departures.get(tick) else [] }

pub fn Timetable.is_empty(self) -> Bool { @arrivals.is_empty() and @departures.is_empty() }

// Whether it has all of these lifetimes' arrivals and departures, and no others.
pub spec fn Timetable.lists(self, lifetimes: [Lifetime], ticks: Int) -> Bool {
  (every tick, ids in @arrivals {
    every id in ids {
      id < lifetimes.size and lifetimes[id].first_tick == tick and tick > 1
    }
  })
    and (every tick, ids in @departures {
      every id in ids {
        id < lifetimes.size and lifetimes[id].last_tick == tick and tick < ticks
      }
    })
    and every id, life in lifetimes {
      (life.first_tick <= 1
          or (@arrivals.get(life.first_tick) is some(ids) and ids.count(each => each == id) == 1))
        and (life.last_tick >= ticks
          or (@departures.get(life.last_tick) is some(ids) and ids.any(each => each == id)))
    }
}
