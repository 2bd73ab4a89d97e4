import ./helpers { OneToSix }

test "each tick lists just what exists then, once and in order" (
  spans: List<(OneToSix, OneToSix)>,
) {
  lifetimes = spans.map(((a, b)) => Lifetime { first_tick: min(a, b), last_tick: max(a, b) })
  all = List.filled_by(spans.size, id => Size(id))
  var roster = Roster.new(lifetimes, ticks: 6)
  for tick in 1..=6 {
    expect roster.tick == tick and roster.ids == all.filter(id => lifetimes[id].has(tick))
    expect all.filter(id => roster.has(id)) == roster.ids
    for position: Position, id in roster.ids { expect roster.position_of(id) == position }
    roster.advance()
  }
}
