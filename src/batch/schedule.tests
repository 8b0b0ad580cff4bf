import ../lineup
import ./lanes { has }

// Returns each lane's entrants and their robots' codes, in order of entrant.
fn bouts_of<n>(card: Card<n>) -> List<List<(Int, u32)>> {
  entries = card.entries().sorted_by(entry => entry.seat)
  List.filled_by(card.robots[0].count(code => code != 0), lane => {
    entries
      .filter(entry => has(entry.lanes, lane))
      .map(entry => (entry.entrant, card.robots[entry.seat][lane]))
  })
}

// Returns every way to put different entrants on these places.
fn seatings(entrant_count: Int, places: [Place]) -> List<List<(Int, u32)>> {
  if places.is_empty() { return [[]] }
  var all = List<List<(Int, u32)>>()
  for rest in seatings(entrant_count, places[1..]) {
    for entrant in 0..entrant_count {
      if rest.any(seated => seated.0 == entrant) { continue }
      all.push((rest + [(entrant, starting_code(places[0]))]).sorted())
    }
  }

  all
}

fn check_schedule<n>(entrant_count: Int, round_count: Size) {
  rounds = List.filled_by(round_count, round => lineup.draw_places(5, round, n))
  bouts = starts<n>(rounds)
  total = group_count(entrant_count, n) * bouts.size()
  var dealt = List<List<(Int, u32)>>(), card = Card.new<n>()
  for (first, end) in [(0, total / 3), (total / 3, total)] {
    var dealer = Dealer {}
    while dealer.deal(bouts, runs<n>(bouts.size(), first, end), edit card) {
      dealt += bouts_of(card)
    }
  }

  expect dealt.sorted() == rounds.flat_map(places => seatings(entrant_count, places)).sorted()
}

test "the heats have every seating of every round once" {
  check_schedule<2>(2, each(1, 256, 700))
  check_schedule<2>(40, 1)
  check_schedule<3>(6, 11)
  check_schedule<4>(7, 3)
  check_schedule<5>(6, 5)
}
