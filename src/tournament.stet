// Sets up a tournament, and says which bouts it has.
//
// Each round draws a set of starting places, and plays one bout for every way of seating entrants
// on them. So whatever luck a place brings, everyone has it equally often, against the same rivals.
import ./lineup { Entrant, RobotCount }
import ./naming
import ./robot { Place }

pub type Rounds = Int where it >= 1, "must be at least 1"

pub type Tournament {
  pub readonly entrants: List<Entrant>,  // in order of their names
  pub readonly seats: RobotCount,
  pub readonly rounds: Rounds,
  pub readonly seed: u64,
  pub readonly seatings_per_round: Int,
  pub readonly bout_count: Int,
}

pub type SetupError = too_few_entrants | too_many_bouts | name_used_twice(Text)

pub fn Tournament.new(
  entrants: [Entrant],
  seats: RobotCount,
  rounds: Rounds,
  seed: u64,
) -> Tournament {
  if entrants.size < seats { fail SetupError.too_few_entrants }
  if naming.repeated(entrants.map(entrant => entrant.name)) is some(name) {
    fail SetupError.name_used_twice(name)
  }

  var bout_count: Int = rounds
  for seat in 0..seats {
    bout_count = bout_count.checked_mul(entrants.size - seat) else fail SetupError.too_many_bouts
  }

  by_name = entrants.sorted_by(entrant => entrant.name.printed[..])
  seatings_per_round = bout_count / rounds
  Tournament { entrants: by_name, seats, rounds, seed, seatings_per_round, bout_count }
}

// One bout of the schedule. Entrant `seating[i]` starts on `places[i]`.
pub data Fixture { round: Int, seating: List<Int>, places: List<Place> }

// Works out a bout from its number alone, so that bouts can be played in any order.
pub fn Tournament.fixture(self, number: Int) -> Fixture {
  round = 1 + number / @seatings_per_round
  var waiting = List.filled_by(@entrants.size, i => i), seating = List<Int>(), digits = number
  for _ in 0..@seats {
    choices = waiting.size
    seating.push(waiting.swap_remove(digits % choices))
    digits /= choices
  }

  Fixture { round, seating, places: lineup.draw_places(@seed, round, @seats) }
}
