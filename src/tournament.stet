// A tournament.
//
// Each round draws a set of starting places, and plays one bout for every way of seating entrants
// on them. So whatever luck a place brings, everyone has it equally often, against the same rivals.
import parallel
import ./batch/league
import ./batch/listing
import ./bout { Bout }
import ./lineup { Entrant, RobotCount }
import ./naming
import ./robot { Place }
import ./scoring { Score, add_each, score }

pub type Rounds = Int where it >= 1, "must be at least 1"

pub type Tournament {
  pub readonly entrants: List<Entrant>,  // in order of their names
  pub readonly seats: RobotCount,
  pub readonly rounds: Rounds,
  pub readonly seed: u64,
  pub readonly seatings_per_round: Int,
  pub readonly bout_count: Int,
}

pub type SetupError = too_few_entrants | too_many_bouts | name_used_twice(Text)

pub fn Tournament.new(
  entrants: [Entrant],
  seats: RobotCount,
  rounds: Rounds,
  seed: u64,
) -> Tournament {
  if entrants.size < seats { fail SetupError.too_few_entrants }
  if naming.repeated(entrants.map(entrant => entrant.name)) is some(name) {
    fail SetupError.name_used_twice(name)
  }

  var bout_count: Int = rounds
  for seat in 0..seats {
    bout_count = bout_count.checked_mul(entrants.size - seat) else fail SetupError.too_many_bouts
  }

  by_name = entrants.sorted_by(entrant => entrant.name.printed[..])
  seatings_per_round = bout_count / rounds
  Tournament { entrants: by_name, seats, rounds, seed, seatings_per_round, bout_count }
}

// One bout of the schedule. Entrant `seating[i]` starts on `places[i]`.
type Fixture { round: Int, seating: List<Int>, places: List<Place> }

// Works out a bout from its number alone, so that bouts can be played in any order.
fn Tournament.fixture(self, number: Int) -> Fixture {
  round = 1 + number / @seatings_per_round
  var waiting = List.filled_by(@entrants.size, i => i), seating = List<Int>(), digits = number
  for _ in 0..@seats {
    choices = waiting.size
    seating.push(waiting.swap_remove(digits % choices))
    digits /= choices
  }

  Fixture { round, seating, places: lineup.draw_places(@seed, round, @seats) }
}

fn Tournament.play(self, fixture: Fixture) -> Bout {
  var bout = Bout.new()
  for seat, entrant in fixture.seating {
    bout.enter(@entrants[entrant].program, fixture.places[seat]) catch _ {
      panic("places are drawn on different squares")
    }
  }

  bout.play()
  bout
}

fn Tournament.add_bout(self, edit scores: [Score], number: Int) {
  fixture = @fixture(number)
  var lasted = List.filled(@seats, bout.last_tick + 1)
  for fall in @play(fixture).falls { lasted[fall.robot.seat] = fall.tick }
  for seat, entrant in fixture.seating { scores[entrant].add(score(lasted, seat)) }
}

const parallel_parts = 256

// Plays every bout by itself, and returns each entrant's total.
fn Tournament.plain_scores(self) -> List<Score> {
  parallel.fold(
    @bout_count,
    parallel_parts,
    List.filled(@entrants.size, Score {}),
    (edit scores, number) => @add_bout(edit scores, number),
    (edit scores, take part) => add_each(edit scores, part),
  )
}

// Returns the same totals, by playing hundreds of bouts at once if they have few enough seats.
pub fn Tournament.scores(self) -> List<Score> {
  match @seats {
    2 => league.scores<2>(@entrants, @rounds, @seed)
    3 => league.scores<3>(@entrants, @rounds, @seed)
    4 => league.scores<4>(@entrants, @rounds, @seed)
    5 => league.scores<5>(@entrants, @rounds, @seed)
    else => @plain_scores()
  }
}

// Plays one bout, and returns a line with all that's needed to replay it.
fn Tournament.report(self, number: Int) -> Text {
  fixture = @fixture(number)
  names = fixture.seating.map(entrant => @entrants[entrant].name.printed)
  starts = List.filled_by(@seats, seat => "{names[seat]} at {fixture.places[seat]}")
  finished = @play(fixture)
  outcome = finished.standing.first().map(winner => "{names[winner.seat]} wins") else "a draw"
  "Round {fixture.round}: {starts.join("; ")}: {outcome} in tick {finished.tick}\n"
}

const reports_at_once = 512

fn Tournament.plain_list<E>(self, add: fn([u8]) fails E) -> List<Score> {
  for first in 0..@bout_count by reports_at_once {
    size = min(@bout_count - first, reports_at_once)
    add(parallel.filled_by(size, i => @report(first + i)).join(""))
  }

  @scores()
}

// Listing by heats holds a whole round's endings, at 2 bytes each. Past this, it would take too
// much.
const most_endings = 1 << 24

// Plays every bout, passes on its report, and returns each entrant's total.
pub fn Tournament.list<E>(self, add: nonblocking fn([u8]) fails E) -> List<Score> {
  if @seatings_per_round > most_endings { return @plain_list(add) }
  match @seats {
    2 => listing.list<2, E>(@entrants, @rounds, @seed, add)
    3 => listing.list<3, E>(@entrants, @rounds, @seed, add)
    4 => listing.list<4, E>(@entrants, @rounds, @seed, add)
    5 => listing.list<5, E>(@entrants, @rounds, @seed, add)
    else => @plain_list(add)
  }
}
