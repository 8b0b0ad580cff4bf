import random
import ./lineup { Entrant }
import ./processor { Program }
import ./samples { any_program, club_programs }
import ./tournament { Seats, field }

pub fn scores_of(contest: Tournament) -> List<Score> {
  play(contest, false, _ => {})
}

test "a score depends on a robot's bytes, and not on its name or order" (seed: u64, seats: Seats) {
  var entrants = field(seed, 4), rng = random.new(seed)
  entrants[3].program = entrants[0].program
  tournament = Tournament.new(entrants, seats, 1, seed)
  scores = scores_of(tournament)
  expect scores[3] == scores[0]
  expect scores.sum(score => score.points) == tournament.bout_count * seats * (seats - 1)
  expect scores.all(
    score => 4 * (score.wins + score.draws + score.losses) == tournament.bout_count * seats
  )

  order = rng.sample([0, 1, 2, 3], 4)
  renamed = List.filled_by(4, i => Entrant.new("{i}", entrants[order[i]].program))
  expect scores_of(Tournament.new(renamed.reversed(), seats, 1, seed)) == order.map(i => scores[i])
}

fn entrants_of(programs: [Program]) -> List<Entrant> {
  List.filled_by(programs.size, i => Entrant.new("robot {i}", programs[i]))
}

// Compares the scores and the list with those of bouts that are played one at a time.
fn check(contest: Tournament) {
  var listed = List<u8>()
  plain = plain_league.scores(contest)
  expect scores_of(contest) == plain
  expect play(contest, true, text => listed.extend(text)) == plain
  expect listed == plain_league.lines_of(contest).join("").bytes
}

test "the club's scores and lists are those of plain bouts" {
  (count, seats, rounds) = each((12, 2, 5), (7, 3, 3), (6, 4, 2), (6, 5, 2), (6, 6, 1))
  check(Tournament.new(entrants_of(club_programs().last_items(count)), seats, rounds, 1))
}

test "so are those of any field, with names of any length" (seed: u64) {
  var rng = random.new(seed)
  seats = rng.between(2, 5)
  entrants = List.filled_by(rng.between(seats, 5), i => {
    Entrant.new("é".repeat(rng.below(40)) + "x".repeat(i), any_program(edit rng))
  })

  check(Tournament.new(entrants, seats, rng.between(1, 6 - seats), seed))
}

test "so are those of more rounds than are scheduled at once" {
  drive: Program = [0xb0, 1, 0xc0, 0]
  entrants = entrants_of([drive, drive, drive, [0xb0, 2, 0xc0, 0]])
  check(Tournament.new(entrants, 4, league.most_rounds(4) + 3, 1))
}

test "so are those of enough rounds that bouts are counted and merged" {
  (count, seats, rounds) = each((3, 2, 2000), (3, 3, 400), (4, 4, 90))
  tournament = Tournament.new(entrants_of(club_programs()[3..3 + count]), seats, rounds, 1)
  expect scores_of(tournament) == plain_league.scores(tournament)
}
