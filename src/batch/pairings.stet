// The starts of a long tournament of pairs. Two robots can only start in 58,080 ways that aren't
// turns of each other, so each of those is played once, with the weight of all that drew it.
import ../grid { Direction, side, square_at }
import ../lineup { max_robots }
import ../robot { Place }
import ./robots { starting_code }
import ./schedule { Bouts }

// With fewer rounds than this, too few are the same to be worth counting.
pub const fewest_rounds = 2000

// A round is two bouts, and all of a group's together have to fit in one weight.
pub const most_rounds = 1 << 30

const rounds_at_once = 1 << 16

fn turned_right(place: Place) -> Place {
  square = square_at(side + 1 - grid.row_of(place.square), grid.column_of(place.square))
  Place { square, facing: place.facing.turned(1) }
}

const all_places = List.filled_by(4 * max_robots, i => {
  Place { square: square_at(1 + i / 4 % side, 1 + i / 4 / side), facing: Direction.all[i % 4] }
})

fn number_of(place: Place) -> Int {
  4 * (side * (grid.row_of(place.square) - 1) + grid.column_of(place.square) - 1)
    + Int(place.facing)
}

// The number of each place after 0 to 3 quarter turns to the left.
const turned_left = all_places.map(place => {
  var numbers = [u16(number_of(place)); 4], turned = place
  for quarters in reverse 1..4 {
    turned = turned_right(turned)
    numbers[quarters] = u16(number_of(turned))
  }

  numbers
})

// A pairing is the two places, turned until the first faces north, as one number.
const pairing_count = max_robots * all_places.size

fn pairing(first: Int, second: Int) -> u16 {
  quarters = first % 4
  u16(turned_left[first][quarters] / 4 * all_places.size + turned_left[second][quarters])
}

// Returns the bouts that every pair has to play, for the rounds after `played`.
pub fn starts<n>(seed: u64, played: Int, rounds: Int) -> Bouts<n> {
  require n == 2, rounds <= most_rounds

  var counts = List.filled(pairing_count, u32(0)), drawn = List<(u16, u16)>()
  for before in 0..rounds by rounds_at_once {
    drawn = List.filled(min(rounds - before, rounds_at_once), (0, 0))
    drawn.parallel_chunks(512, (start, edit chunk) => {
      for i, edit both_ways in chunk {
        places = lineup.draw_places(seed, played + before + start + i + 1, 2)
        (a, b) = (number_of(places[0]), number_of(places[1]))
        both_ways = (pairing(a, b), pairing(b, a))
      }
    })

    for (one_way, other_way) in drawn {
      counts[one_way] += 1
      counts[other_way] += 1
    }
  }

  var bouts = Bouts.new<n>(counts.count(count => count > 0)), size = 0
  for number, count in counts {
    if count == 0 { continue }
    bouts.robots[0][size] = starting_code(all_places[number / all_places.size * 4])
    bouts.robots[1][size] = starting_code(all_places[number % all_places.size])
    bouts.weights[size] = count
    size += 1
  }

  bouts
}
