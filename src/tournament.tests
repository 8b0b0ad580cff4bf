import random
import ./processor { Program }
import ./samples { any_program, club_programs, random_program }

pub fn field(seed: u64, count: Size) -> List<Entrant> {
  var rng = random.new(seed)
  List.filled_by(count, i => Entrant.new("robot {i}", random_program(edit rng)))
}

test "a round has every seating once, all on the same places" {
  (seats, per_round) = each((2, 20), (3, 60), (5, 120))
  tournament = Tournament.new(field(0, 5), seats, 3, 9)
  expect tournament.bout_count == 3 * per_round
  fixtures = List.filled_by(tournament.bout_count, number => tournament.fixture(number))
  for round in 1..=3 {
    played = fixtures.filter(fixture => fixture.round == round)
    expect Set.of(played.map(fixture => fixture.seating)).size == per_round
    expect played.all(fixture => Set.of(fixture.seating).size == seats)
    expect played.all(fixture => fixture.places == played[0].places)
  }

  expect fixtures[0].places != fixtures[per_round].places
}

pub type Seats = Int where 2 <= it <= 4

test "a score depends on a robot's bytes, and not on its name or order" (seed: u64, seats: Seats) {
  var entrants = field(seed, 4), rng = random.new(seed)
  entrants[3].program = entrants[0].program
  tournament = Tournament.new(entrants, seats, 1, seed)
  scores = tournament.scores()
  expect scores[3] == scores[0]
  expect scores.sum(score => score.points) == tournament.bout_count * seats * (seats - 1)
  expect scores.all(
    score => 4 * (score.wins + score.draws + score.losses) == tournament.bout_count * seats
  )

  order = rng.sample([0, 1, 2, 3], 4)
  renamed = List.filled_by(4, i => Entrant.new("{i}", entrants[order[i]].program))
  expect Tournament.new(renamed.reversed(), seats, 1, seed).scores() == order.map(i => scores[i])
}

fn entrants_of(programs: [Program]) -> List<Entrant> {
  List.filled_by(programs.size, i => Entrant.new("robot {i}", programs[i]))
}

// Compares the scores and the list with those of bouts that are played one at a time.
fn Tournament.check(self) {
  var listed = List<u8>()
  plain = @plain_scores()
  expect @scores() == plain
  expect @list(text => listed.extend(text)) == plain
  expect listed == List.filled_by(@bout_count, number => @report(number)).join("").bytes
}

test "the club's scores and lists are those of plain bouts" {
  (count, seats, rounds) = each((12, 2, 5), (7, 3, 3), (6, 4, 2), (6, 5, 2), (6, 6, 1))
  Tournament.new(entrants_of(club_programs().last_items(count)), seats, rounds, 1).check()
}

test "so are those of any field, with names of any length" (seed: u64) {
  var rng = random.new(seed)
  seats = rng.between(2, 5)
  entrants = List.filled_by(rng.between(seats, 5), i => {
    Entrant.new("é".repeat(rng.below(40)) + "x".repeat(i), any_program(edit rng))
  })

  Tournament.new(entrants, seats, rng.between(1, 6 - seats), seed).check()
}

test "so are those of more rounds than are scheduled at once" {
  drive: Program = [0xb0, 1, 0xc0, 0]
  entrants = entrants_of([drive, drive, drive, [0xb0, 2, 0xc0, 0]])
  Tournament.new(entrants, 4, league.most_rounds(4) + 3, 1).check()
}

test "so are those of enough rounds that bouts are counted and merged" {
  (count, seats, rounds) = each((3, 2, 2000), (3, 3, 400), (4, 4, 90))
  tournament = Tournament.new(entrants_of(club_programs()[3..3 + count]), seats, rounds, 1)
  expect tournament.scores() == tournament.plain_scores()
}

test "a tournament that can't be held is refused" {
  expect Tournament.new(field(0, 2), 3, 1, 0) fails :too_few_entrants
  expect Tournament.new(field(0, 30), 30, 1, 0) fails :too_many_bouts
  expect Tournament.new(field(0, 2) + field(1, 1), 2, 1, 0) fails :name_used_twice("robot 0")
}
