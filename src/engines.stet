// Chooses the engine that plays a tournament. Both give the same results.
import ./batch/league
import ./batch/listing
import ./batch/scrum
import ./plain_league
import ./scoring { Score }
import ./tournament { Tournament }

// Plays every bout, and returns each entrant's total. If `is_listed`, it passes each bout's line to
// `add`.
pub fn play<E>(
  contest: Tournament,
  is_listed: Bool,
  add: nonblocking fn([u8]) fails E,
) -> List<Score> {
  // The batch engine is built once for each number of seats, up to the five that a scrum can have.
  match contest.seats {
    2 => play_in_heats<2, E>(contest, is_listed, add)
    3 => play_in_heats<3, E>(contest, is_listed, add)
    4 => play_in_heats<4, E>(contest, is_listed, add)
    scrum.max_seats => play_in_heats<scrum.max_seats, E>(contest, is_listed, add)
    else => if is_listed { plain_league.list(contest, add) } else { plain_league.scores(contest) }
  }
}

// Listing by heats holds a whole round's endings, at 2 bytes each. Past this, it would take too
// much.
const most_endings = 1 << 24

fn play_in_heats<n, E>(
  contest: Tournament,
  is_listed: Bool,
  add: nonblocking fn([u8]) fails E,
) -> List<Score> {
  if not is_listed {
    return league.scores<n>(contest.entrants, contest.rounds, contest.seed)
  }

  if contest.seatings_per_round > most_endings { return plain_league.list(contest, add) }
  listing.list<n, E>(contest.entrants, contest.rounds, contest.seed, add)
}
