test "each way of seating each round is counted once, turned to face north" {
  rounds = each(1, rounds_at_once + 5)
  var expected = Map<(u32, u32), Int>()
  for round in 8..8 + rounds {
    drawn = lineup.draw_places(3, round, 2)
    for seating in [drawn, drawn.reversed()] {
      var places = copy seating
      while places[0].facing != :north { places = places.map(turned_right) }
      expected.increment((starting_code(places[0]), starting_code(places[1])))
    }
  }

  Bouts { robots, weights } = starts<2>(3, 7, rounds)
  expect weights.size == expected.size
  for i, weight in weights { expect expected[(robots[0][i], robots[1][i])] == weight }
}
