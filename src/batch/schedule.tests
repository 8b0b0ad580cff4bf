import ../lineup
import ./lanes { has }

// Returns each lane's entrants and their places' codes, in order of entrant.
fn bouts_of<n>(card: Card<n>) -> List<List<(Int, Int)>> {
  List.filled_by(lanes.count(card.filled), lane => {
    card.entries
      .filter(entry => has(entry.lanes, lane))
      .sorted_by(entry => entry.seat)
      .map(entry => {
        var code = 0
        for bit in 0..place_bits { code += Int(has(card.starts[entry.seat][bit], lane)) << bit }
        (entry.entrant, code)
      })
  })
}

// Returns every way to put different entrants on these places.
fn seatings(entrant_count: Int, places: [Place]) -> List<List<(Int, Int)>> {
  if places.is_empty() { return [[]] }
  var all = List<List<(Int, Int)>>()
  for rest in seatings(entrant_count, places[1..]) {
    for entrant in 0..entrant_count {
      if rest.any(seated => seated.0 == entrant) { continue }
      all.push((rest + [(entrant, heat.place_code(places[0]))]).sorted())
    }
  }

  all
}

fn check_schedule<n>(entrant_count: Int, round_count: Size) {
  rounds = List.filled_by(round_count, round => lineup.draw_places(5, round, n))
  schedule = Schedule.new<n>(entrant_count, rounds)
  dealt = List.filled_by(schedule.heat_count(), number => bouts_of(schedule.card(number))).flatten()
  expect dealt.sorted() == rounds.flat_map(places => seatings(entrant_count, places)).sorted()
}

test "the heats have every seating of every round once" {
  check_schedule<2>(2, each(1, 256, 700))
  check_schedule<2>(40, 1)
  check_schedule<3>(6, 11)
  check_schedule<4>(7, 3)
  check_schedule<5>(6, 5)
}
