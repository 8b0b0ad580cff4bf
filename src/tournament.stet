// A tournament, and its standings.
//
// Each round draws a set of starting places, and plays one bout for every way of seating entrants
// on them. So whatever luck a place brings, everyone has it equally often, against the same rivals.
part proofs/tournament

import parallel
import unicode
import ./batch/league
import ./batch/listing
import ./bout { Bout }
import ./lineup { Entrant, RobotCount }
import ./naming
import ./robot { Place }
import ./scoring { Score, add_each }

pub type Rounds = Int where it >= 1, "must be at least 1"

pub type Tournament {
  entrants: List<Entrant>,
  seats: RobotCount,
  rounds: Rounds,
  seed: u64,
  seatings_per_round: Int,
  bout_count: Int,
}

pub type SetupError = too_few_entrants | too_many_bouts | name_used_twice(Text)

pub fn Tournament.new(
  entrants: [Entrant],
  seats: RobotCount,
  rounds: Rounds,
  seed: u64,
) -> Tournament {
  if entrants.size < seats { fail SetupError.too_few_entrants }
  if naming.repeated(entrants.map(entrant => entrant.name)) is some(name) {
    fail SetupError.name_used_twice(name)
  }

  var bout_count: Int = rounds
  for seat in 0..seats {
    bout_count = bout_count.checked_mul(entrants.size - seat) else fail SetupError.too_many_bouts
  }

  by_name = entrants.sorted_by(entrant => entrant.name.printed[..])
  seatings_per_round = bout_count / rounds
  Tournament { entrants: by_name, seats, rounds, seed, seatings_per_round, bout_count }
}

// One bout of the schedule. Entrant `seating[i]` starts on `places[i]`.
type Fixture { round: Int, seating: List<Int>, places: List<Place> }

// Works out a bout from its number alone, so that bouts can be played in any order.
fn Tournament.fixture(self, number: Int) -> Fixture {
  round = 1 + number / @seatings_per_round
  var waiting = List.filled_by(@entrants.size, i => i), seating = List<Int>(), digits = number
  for _ in 0..@seats {
    choices = waiting.size
    seating.push(waiting.swap_remove(digits % choices))
    digits /= choices
  }

  Fixture { round, seating, places: lineup.draw_places(@seed, round, @seats) }
}

fn Tournament.play(self, fixture: Fixture) -> Bout {
  var bout = Bout.new()
  for seat, entrant in fixture.seating {
    bout.enter(@entrants[entrant].program, fixture.places[seat]) catch _ {
      panic("places are drawn on different squares")
    }
  }

  bout.play()
  bout
}

// Scores a robot from how long everyone in its bout lasted. It gets 2 points for each rival that it
// outlasted, and 1 for each that fell in the same tick.
fn score(lasted: [Int], seat: Int) -> Score {
  outlasted = lasted.count(rival => rival < lasted[seat])
  tied = lasted.count(rival => rival == lasted[seat]) - 1
  points = 2 * outlasted + tied
  if outlasted + tied < lasted.size - 1 { return Score { points, losses: 1 } }
  if tied > 0 { Score { points, draws: 1 } } else { Score { points, wins: 1 } }
}

fn Tournament.add_bout(self, edit scores: [Score], number: Int) {
  fixture = @fixture(number)
  var lasted = List.filled(@seats, bout.last_tick + 1)
  for fall in @play(fixture).falls { lasted[fall.robot.seat] = fall.tick }
  for seat, entrant in fixture.seating { scores[entrant].add(score(lasted, seat)) }
}

const parallel_parts = 256

// Plays every bout by itself, and returns each entrant's total.
fn Tournament.plain_scores(self) -> List<Score> {
  parallel.fold(
    @bout_count,
    parallel_parts,
    List.filled(@entrants.size, Score {}),
    (edit scores, number) => @add_bout(edit scores, number),
    (edit scores, take part) => add_each(edit scores, part),
  )
}

// Returns the same totals, by playing hundreds of bouts at once if they have few enough seats.
pub fn Tournament.scores(self) -> List<Score> {
  match @seats {
    2 => league.scores<2>(@entrants, @rounds, @seed)
    3 => league.scores<3>(@entrants, @rounds, @seed)
    4 => league.scores<4>(@entrants, @rounds, @seed)
    5 => league.scores<5>(@entrants, @rounds, @seed)
    else => @plain_scores()
  }
}

// Robots with equal points share a rank.
fn rank(scores: [Score], points: Int) -> Int { 1 + scores.count(other => other.points > points) }

// Returns the table.
pub fn Tournament.standings(self, scores: [Score]) -> Text {
  var rows: List<List<Text>> = [["Rank", "Robot", "Points", "Won", "Drawn", "Lost"]]
  for i in List.filled_by(scores.size, i => i).sorted_by(i => -scores[i].points) {
    Score { points, wins, draws, losses } = scores[i]
    name = @entrants[i].name.printed
    rows.push(["{rank(scores, points)}", name, "{points}", "{wins}", "{draws}", "{losses}"])
  }

  unicode.format_table(rows, [:right, :left, :right, :right, :right, :right])
    + "{@bout_count} bouts, seed {@seed}\n"
}

// Returns the numbers of the entrants that go through to a final. All who tie for its last place
// do, since only their names set their order in the table.
fn finalists(scores: [Score], size: Int) -> List<Int> {
  // A robot goes through just if fewer than `size` have more points.
  claim every i in result { 0 <= i < scores.size }
  claim every i, mine in scores {
    result.has(i) == (scores.count(other => other.points > mine.points) < size)
  }

  // Nobody is left out while a robot that did no better goes through, and the final is never short.
  claim every i in result {
    every j, other in scores {
      if other.points >= scores[i].points { result.has(j) }
    }
  }

  claim result.size >= min(size, scores.size)

  proof enough_go_through(scores, size)
  List.filled_by(scores.size, i => i).filter(i => rank(scores, scores[i].points) <= size)
}

// Returns a new tournament among the best, given this one's scores.
pub fn Tournament.final(self, scores: [Score], size: Int) -> Tournament {
  require scores.size == @entrants.size, @seats <= size <= @entrants.size

  Tournament.new(finalists(scores, size).map(i => @entrants[i]), @seats, @rounds, @seed) catch _ {
    panic("enough of a tournament's entrants can hold one of their own")
  }
}

// Plays one bout, and returns a line with all that's needed to replay it.
fn Tournament.report(self, number: Int) -> Text {
  fixture = @fixture(number)
  names = fixture.seating.map(entrant => @entrants[entrant].name.printed)
  starts = List.filled_by(@seats, seat => "{names[seat]} at {fixture.places[seat]}")
  finished = @play(fixture)
  outcome = finished.standing.first().map(winner => "{names[winner.seat]} wins") else "a draw"
  "Round {fixture.round}: {starts.join("; ")}: {outcome} in tick {finished.tick}\n"
}

const reports_at_once = 512

fn Tournament.plain_list<E>(self, add: fn([u8]) fails E) -> List<Score> {
  for first in 0..@bout_count by reports_at_once {
    size = min(@bout_count - first, reports_at_once)
    add(parallel.filled_by(size, i => @report(first + i)).join(""))
  }

  @scores()
}

// Listing by heats holds a whole round's endings, at 2 bytes each. Past this, it would take too
// much.
const most_endings = 1 << 24

// Plays every bout, passes on its report, and returns each entrant's total.
pub fn Tournament.list<E>(self, add: nonblocking fn([u8]) fails E) -> List<Score> {
  if @seatings_per_round > most_endings { return @plain_list(add) }
  match @seats {
    2 => listing.list<2, E>(@entrants, @rounds, @seed, add)
    3 => listing.list<3, E>(@entrants, @rounds, @seed, add)
    4 => listing.list<4, E>(@entrants, @rounds, @seed, add)
    5 => listing.list<5, E>(@entrants, @rounds, @seed, add)
    else => @plain_list(add)
  }
}
