// Who takes part, and where they start.
import random
import ./grid { Direction, side, square_at }
import ./naming { Name }
import ./processor { Program }
import ./robot { Place }

pub data Entrant {
  path: Text,  // of its file, as the command line gave it
  name: Name,
  program: Program,
  lines: Map<Int, Int>,  // if it came as source, each instruction's line by its address
}

pub fn Entrant.new(path: Str, program: Program, lines: Map<Int, Int> = Map()) -> Entrant {
  Entrant { path, name: Name.of_file(path), program, lines }
}

pub const max_robots = side * side
pub type RobotCount = Int where 2 <= it <= max_robots, "must be from 2 to 121"

const squares = List.filled_by(max_robots, i => square_at(1 + i % side, 1 + i / side))

// Returns a round's starting places. They depend on nothing but these three numbers.
pub fn draw_places(seed: u64, round: Int, count: RobotCount) -> List<Place> {
  var rng = random.stream(seed, round)
  rng.sample(squares, count).map(square => Place { square, facing: Direction.all[rng.below(4)] })
}

// Puts entrants in an order that doesn't depend on how they were listed. Names only break ties
// between identical programs, so renaming a robot gains nothing. Lines break the last ties, since a
// trace shows them.
pub fn in_standard_order(entrants: [Entrant]) -> List<Entrant> {
  entrants.sorted_by(
    entrant => (
      entrant.program[..],
      entrant.name.printed[..],
      entrant.lines.map((address, line) => (address, line)),
    )
  )
}

test "places are on different squares of the platform" (seed: u64, round: u8, count: RobotCount) {
  drawn = draw_places(seed, round, count).map(place => place.square)
  expect Set.of(drawn).size == count
  expect drawn.all(square => grid.is_on_platform(square, grid.full_radius))
}

test "every place can be drawn" {
  drawn = List.filled_by(100, round => draw_places(1, round, max_robots)).flatten()
  expect Set.of(drawn).size == 4 * max_robots
}
