import random
import ./samples { random_program }

pub type Seats = Int where 2 <= it <= 4

pub fn field(seed: u64, count: Size) -> List<Entrant> {
  var rng = random.new(seed)
  List.filled_by(count, i => Entrant.new("robot {i}", random_program(edit rng)))
}

test "a round has every seating once, all on the same places" {
  (seats, per_round) = each((2, 20), (3, 60), (5, 120))
  tournament = Tournament.new(field(0, 5), seats, 3, 9)
  expect tournament.bout_count == 3 * per_round
  fixtures = List.filled_by(tournament.bout_count, number => tournament.fixture(number))
  for round in 1..=3 {
    played = fixtures.filter(fixture => fixture.round == round)
    expect Set.of(played.map(fixture => fixture.seating)).size == per_round
    expect played.all(fixture => Set.of(fixture.seating).size == seats)
    expect played.all(fixture => fixture.places == played[0].places)
  }

  expect fixtures[0].places != fixtures[per_round].places
}

test "a tournament that can't be held is refused" {
  expect Tournament.new(field(0, 2), 3, 1, 0) fails :too_few_entrants
  expect Tournament.new(field(0, 30), 30, 1, 0) fails :too_many_bouts
  expect Tournament.new(field(0, 2) + field(1, 1), 2, 1, 0) fails :name_used_twice("robot 0")
}
