// The squares of the arena, and the directions between them.
import ./rules { spot_of }

// The platform's columns and rows are numbered from 1 to `side`, starting in the northwest. The
// side is odd, so that the platform crumbles down to a single square.
pub const side = 11
pub const full_radius = side / 2
const middle = full_radius + 1

// A square is 16 * row + column. That leaves a margin all around the platform for robots to fall
// into, and lets any square index a table of `square_count` items.
pub type Square = u8
pub const square_count = 256
const stride = 16

pub type Coordinate = Int where 1 <= it <= side

// How many rings of the platform surround its middle square.
pub type Radius = Int where 0 <= it <= full_radius

// The directions are in clockwise order.
pub table Direction | eastward: Int | southward: Int | arrow: Str {
  north             | 0             | -1             | "^"
  east              | 1             | 0              | ">"
  south             | 0             | 1              | "v"
  west              | -1            | 0              | "<"
}

// Returns the direction after this many quarter turns to the right.
pub fn Direction.turned(self, quarters: u8) -> Direction {
  Direction.all[(Int(self) + quarters) % 4]
}

pub fn Direction.opposite(self) -> Direction {
  claim result == rules.against(self)

  @turned(2)
}

pub fn square_at(column: Coordinate, row: Coordinate) -> Square { u8(stride * row + column) }
pub fn column_of(square: Square) -> Int { Int(square) % stride }
pub fn row_of(square: Square) -> Int { Int(square) / stride }

// Returns the neighbor of a square of the platform, which may be in the margin.
pub fn next(square: Square, direction: Direction) -> Square {
  claim if is_on_platform(square, full_radius) {
    spot_of(result) == spot_of(square).next(direction)
  }

  u8(Int(square) + stride * direction.southward + direction.eastward)
}

pub fn is_on_platform(square: Square, radius: Radius) -> Bool {
  claim result
    == (middle - radius <= spot_of(square).column <= middle + radius
      and middle - radius <= spot_of(square).row <= middle + radius)

  (column_of(square) - middle).abs() <= radius and (row_of(square) - middle).abs() <= radius
}

// Returns how many steps a robot on the platform can take in this direction without falling.
pub fn steps_to_edge(square: Square, direction: Direction, radius: Radius) -> Int {
  radius
    - (column_of(square) - middle) * direction.eastward
    - (row_of(square) - middle) * direction.southward
}

expect Direction.west.turned(1) == :north and Direction.east.opposite() == :west
expect next(square_at(3, 4), :north) == square_at(3, 3)

test "the distance to the edge is the number of steps that are safe" {
  radius: Radius = each(0..=full_radius)
  direction = each(Direction.all)
  for row in middle - radius..=middle + radius {
    for column in middle - radius..=middle + radius {
      var square = square_at(column, row), steps = 0
      while is_on_platform(next(square, direction), radius) {
        square = next(square, direction)
        steps += 1
      }

      expect steps_to_edge(square_at(column, row), direction, radius) == steps
    }
  }
}
