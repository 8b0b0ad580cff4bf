// Who takes part, and where they start.
import printf
import random
import ./grid { Direction, side, square_at }
import ./processor { Program }
import ./robot { Place }

pub data Entrant {
  name: Text,      // as it's printed
  raw_name: Text,  // as it was given, with any control characters and direction marks
  program: Program,
  lines: Map<Int, Int>,  // if it came as source, each instruction's line by its address
}

pub fn Entrant.new(raw_name: Str, program: Program, lines: Map<Int, Int> = Map()) -> Entrant {
  Entrant { name: printf.replace_control_chars(raw_name), raw_name, program, lines }
}

// Returns a name that two entrants share, once what a reader can't see is left out.
pub fn repeated_name(entrants: [Entrant]) -> Text? {
  // Both forms are needed. A direction mark is invisible in a file's name, but it's printed as
  // U+FFFD, just as a control character is.
  least_repeated(entrants.map(entrant => bare_name(entrant.raw_name)))
    else least_repeated(entrants.map(entrant => bare_name(entrant.name)))
}

fn least_repeated(names: [Text]) -> Text? {
  sorted = names.sorted()
  for i in 1..sorted.size {
    if sorted[i] == sorted[i - 1] { return sorted[i] }
  }

  none
}

// Leaves out the invisible characters, and then the spaces at either end.
fn bare_name(name: Str) -> Text {
  chars = name.chars.filter(char => not is_invisible(char))
  first = chars.find_where(char => not is_space(char)) else return ""
  last = chars.find_last_where(char => not is_space(char)) else return ""
  printf.replace_control_chars(chars[first..=last].map(char => "{char}").join(""))
}

fn is_invisible(char: Char) -> Bool {
  char is '\u{ad}' | '\u{200b}'..='\u{200f}' | '\u{2060}' | '\u{feff}'
}

fn is_space(char: Char) -> Bool { char is ' ' | '\u{a0}' }

pub const max_robots = side * side
pub type RobotCount = Int where 2 <= it <= max_robots, "must be from 2 to 121"

const squares = List.filled_by(max_robots, i => square_at(1 + i % side, 1 + i / side))

// Returns a round's starting places. They depend on nothing but these three numbers.
pub fn draw_places(seed: u64, round: Int, count: RobotCount) -> List<Place> {
  var rng = random.stream(seed, round)
  rng.sample(squares, count).map(square => Place { square, facing: Direction.all[rng.below(4)] })
}

// Puts entrants in an order that doesn't depend on how they were listed. Names only break ties
// between identical programs, so renaming a robot gains nothing. Lines break the last ties, since a
// trace shows them.
pub fn in_standard_order(entrants: [Entrant]) -> List<Entrant> {
  entrants.sorted_by(
    entrant => (
      entrant.program[..],
      entrant.name[..],
      entrant.lines.map((address, line) => (address, line)),
    )
  )
}

test "places are on different squares of the platform" (seed: u64, round: u8, count: RobotCount) {
  drawn = draw_places(seed, round, count).map(place => place.square)
  expect Set.of(drawn).size == count
  expect drawn.all(square => grid.is_on_platform(square, grid.full_radius))
}

test "every place can be drawn" {
  drawn = List.filled_by(100, round => draw_places(1, round, max_robots)).flatten()
  expect Set.of(drawn).size == 4 * max_robots
}
