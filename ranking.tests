// These test the depths of ranking/circles.stet. The tests in tests/ cover the rest of a ranking.

fn exits_for(patterns: Size) -> Exits {
  var exits = Exits.new()
  for _ in 0..patterns { exits.add_pattern() }
  exits
}

test "a chain's stops are each past the one before, in whatever order it's linked" {
  var exits = exits_for(4), winners: List<Size> = [0, 1, 2]
  for at in 0..2 { winners.swap(at, each(at..3)) }
  for id in winners { exits.add(id, Stop { id: id + 1 }) }
  for id in 0..4 {
    for end in 0..4 { expect exits.is_past(Stop { id }, end) == (id > end) }
  }
}

test "two patterns that may each contain the other make no circle" {
  var exits = exits_for(3)
  exits.add(0, Stop { id: 1, is_by_containment: true })
  exits.add(1, Stop { id: 0, is_by_containment: true })
  exits.add(1, Stop { id: 2 })
  expect exits.is_past(Stop { id: 2 }, each(0, 1))
}

test "a circle leaves none of its stops past another" {
  var exits = exits_for(3)
  for id in 0..3 { exits.add(id, Stop { id: (id + 1) % 3 }) }
  expect not exits.is_past(Stop { id: each(0..3) }, each(0..3))
}
