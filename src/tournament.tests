import random
import ./samples { random_program }

fn field(seed: u64, count: Size) -> List<Entrant> {
  var rng = random.new(seed)
  List.filled_by(count, i => Entrant { name: "robot {i}", program: random_program(edit rng) })
}

test "a round has every seating once, all on the same places" {
  (seats, per_round) = each((2, 20), (3, 60), (5, 120))
  tournament = Tournament.new(field(0, 5), seats, 3, 9)
  expect tournament.bout_count == 3 * per_round
  fixtures = List.filled_by(tournament.bout_count, number => tournament.fixture(number))
  for round in 1..=3 {
    played = fixtures.filter(fixture => fixture.round == round)
    expect Set.of(played.map(fixture => fixture.seating)).size == per_round
    expect played.all(fixture => Set.of(fixture.seating).size == seats)
    expect played.all(fixture => fixture.places == played[0].places)
  }

  expect fixtures[0].places != fixtures[per_round].places
}

test "points go to those who last" {
  expect score([101, 40, 40, 7], 0) == Score { points: 6, wins: 1 }
  expect score([101, 40, 40, 7], 1) == Score { points: 3, losses: 1 }
  expect score([101, 40, 40, 7], 3) == Score { losses: 1 }
  expect score([40, 40, 7], 1) == Score { points: 3, draws: 1 }
}

type Seats = Int where 2 <= it <= 4

test "a score depends on a robot's bytes, and not on its name or order" (seed: u64, seats: Seats) {
  var entrants = field(seed, 4), rng = random.new(seed)
  entrants[3].program = entrants[0].program
  tournament = Tournament.new(entrants, seats, 1, seed)
  scores = tournament.scores()
  expect scores[3] == scores[0]
  expect scores.sum(score => score.points) == tournament.bout_count * seats * (seats - 1)
  expect scores.all(
    score => 4 * (score.wins + score.draws + score.losses) == tournament.bout_count * seats
  )

  order = rng.sample([0, 1, 2, 3], 4)
  renamed = List.filled_by(4, i => Entrant { name: "{i}", program: entrants[order[i]].program })
  expect Tournament.new(renamed.reversed(), seats, 1, seed).scores() == order.map(i => scores[i])
}

test "a tournament that can't be held is refused" {
  expect Tournament.new(field(0, 2), 3, 1, 0) fails :too_few_entrants
  expect Tournament.new(field(0, 30), 30, 1, 0) fails :too_many_bouts
  expect Tournament.new(field(0, 2) + field(1, 1), 2, 1, 0) fails :name_used_twice("robot 0")
}
