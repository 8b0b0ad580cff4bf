// The robots in one seat of a heat, which follow the rules of the robot module in every lane.
//
// The long functions here are `simd` and not `inline`, so that every size of heat shares their
// code.
import cpu/simd512
import ../grid
import ../processor { Input }
import ../robot { Place, full_battery }
import ../rules { Spot }
import ./crew { Crew, saved_bits }
import ./lanes {
  Lane, is_in, nibble_in, Nibble, Numbers, Row, Word, add_or_subtract, both, choose, choose_each,
  differ, either, flip, include, is_less, is_nonzero, no_lanes, without,
}
import ./ports { Board, Orders, first_bit, offset_of }
import ./scrum { Position }

// Between heats, a robot is a code of 32 bits, whose fields start at these. An empty seat has 0.
const column_bit = 0
const row_bit = 4
const vertical_bit = 8
const onward_bit = 9
const battery_bit = 10
const state_bit = 32 - saved_bits

pub fn starting_code(place: Place) -> u32 {
  u32(
    ((grid.column_of(place.square) - 1) << column_bit)
      + ((grid.row_of(place.square) - 1) << row_bit)
      + (Int(place.facing is :north | :south) << vertical_bit)
      + (Int(place.facing is :south | :east) << onward_bit)
      + (full_battery << battery_bit)
  )
}

// One seat's robots. Positions count from the northwest corner of what's left of the platform,
// and a parameter named `last` is the number of its last column and row.
pub data Robots {
  position: Position = Position { column: [no_lanes; 4], row: [no_lanes; 4] },
  faces_vertically: Row = no_lanes,
  faces_onward: Row = no_lanes,
  battery: [Row; 5] = [no_lanes; 5],
  standing: Row = no_lanes,
}

pub spec fn Robots.spot(self, lane: Lane) -> Spot { @position.spot(lane) }

inline fn field<n>(code: Word, first: Int) -> [Row; n] {
  var number = [no_lanes; n]
  for bit in 0..n { number[bit] = code[first + bit] }
  number
}

// Takes the robots from their codes. If their bouts have begun, so do the crews' processors.
pub simd fn Robots.load(edit self, codes: Numbers, edit crews: [Crew], has_begun: Bool) {
  simd512.enable()
  var code = [no_lanes; 32]
  lanes.split_into_rows(codes, edit code)
  @position = Position { column: field<4>(code, column_bit), row: field<4>(code, row_bit) }
  (@faces_vertically, @faces_onward) = (code[vertical_bit], code[onward_bit])
  @battery = field<5>(code, battery_bit)
  @standing = is_nonzero(@battery)
  @clear_away_fallen()
  if has_begun {
    for edit crew in crews { crew.resume(code[state_bit..]) }
  }
}

inline fn set_field<n>(edit code: Word, first: Int, number: [Row; n]) {
  for bit in 0..n { code[first + bit] = number[bit] }
}

// How far to turn each platform to the right.
pub data Rotation { quarter: Row, half: Row }

// Writes the codes of the robots that are still `playing`, on platforms that have been turned.
pub simd fn Robots.save(
  self,
  crews: [Crew],
  playing: Row,
  rotation: Rotation,
  last: Nibble,
  edit codes: Numbers,
) {
  simd512.enable()
  Rotation { quarter, half } = rotation
  column = choose_each(quarter, lanes.subtract(last, @position.row).0, @position.column)
  row = choose_each(quarter, @position.column, @position.row)
  var code = [no_lanes; 32]
  set_field(edit code, column_bit, choose_each(half, lanes.subtract(last, column).0, column))
  set_field(edit code, row_bit, choose_each(half, lanes.subtract(last, row).0, row))
  code[vertical_bit] = differ(@faces_vertically, quarter)
  code[onward_bit] = differ(differ(@faces_onward, both(quarter, @faces_vertically)), half)
  set_field(edit code, battery_bit, @battery)
  for crew in crews { crew.pause(edit code[state_bit..]) }

  goes_on = both(playing, @standing)
  for edit bits in code { bits = both(bits, goes_on) }
  lanes.join_into_numbers(code, edit codes)
}

pub inline fn put<n>(edit board: Board, input: Input, number: [Row; n]) {
  for bit in 0..n { board.set(offset_of(first_bit(input) + bit), number[bit]) }
}

// `touches` is for north, east, south and west.
inline fn Robots.sense(self, touches: [Row; 4], last: Nibble, edit board: Board) {
  (vertical, onward) = (@faces_vertically, @faces_onward)
  right_is_onward = differ(vertical, onward)
  [north, east, south, west] = touches
  (before, after) = (choose(vertical, north, west), choose(vertical, south, east))
  (side_before, side_after) = (choose(vertical, west, north), choose(vertical, east, south))
  put(edit board, :bumpers, [
    choose(onward, after, before),
    choose(right_is_onward, side_after, side_before),
    choose(onward, before, after),
    choose(right_is_onward, side_before, side_after),
  ])

  along = choose_each(vertical, @position.row, @position.column)
  along_to_last = lanes.subtract(last, along).0
  put(edit board, :edge_ahead, choose_each(onward, along_to_last, along))
  put(edit board, :edge_behind, choose_each(onward, along, along_to_last))

  across = choose_each(vertical, @position.column, @position.row)
  across_to_last = lanes.subtract(last, across).0
  put(edit board, :edge_right, choose_each(right_is_onward, across_to_last, across))
  put(edit board, :edge_left, choose_each(right_is_onward, across, across_to_last))
  put(edit board, :battery, @battery)
}

// A step in some lanes, which is onward if it's to the south or the east.
pub data Step { is_taken: Row = no_lanes, is_vertical: Row = no_lanes, is_onward: Row = no_lanes }
pub data Effort { heading: Step = Step {}, power: [Row; 2] = [no_lanes; 2] }

// Has the crews decide what to do, and records what the wheels try to do. The countdown has to be
// on the board already.
pub simd fn Robots.take_turn(
  edit self,
  edit crews: [Crew],
  touches: [Row; 4],
  playing: Row,
  is_first: Bool,
  last_column: u8,
  edit board: Board,
  edit effort: Effort,
) {
  claim @position == old @position and @standing == old @standing

  simd512.enable()
  @sense(touches, lanes.constant<4>(last_column), edit board)
  var orders = Orders {}
  active = both(playing, @standing)
  for edit crew in crews { crew.run_tick(is_first, edit board, active, edit orders) }
  @act(orders, edit effort)
}

// Turns, and pays for the power.
inline fn Robots.act(edit self, orders: Orders, edit effort: Effort) {
  charge = [@battery[0], @battery[1]]
  has_plenty = is_nonzero([@battery[2], @battery[3], @battery[4]])
  [low, high] =
    choose_each(without(is_less(charge, orders.power), has_plenty), charge, orders.power)

  // The battery gains 1 less the power: 1 if it isn't full, 0, -1 or -2.
  change = [without(either(high, flip(@battery[4])), low), both(high, low)]
  @battery = add_or_subtract(@battery, change, high).0

  (has_power, has_sign) = (is_nonzero(orders.power), either(orders.plus, orders.minus))
  effort.heading.is_taken = both(has_sign, has_power)
  effort.heading.is_vertical = @faces_vertically
  effort.heading.is_onward = differ(@faces_onward, orders.minus)
  (effort.power[0], effort.power[1]) = (low, high)

  reverses = without(choose(@faces_vertically, orders.plus, orders.minus), has_power)
  @faces_onward = differ(@faces_onward, reverses)
  @faces_vertically = differ(@faces_vertically, without(has_sign, has_power))
}

// Returns a column or a row after a step along it, which wraps around.
inline fn stepped(from: Nibble, is_taken: Row, is_onward: Row) -> Nibble {
  claim every lane: Lane {
    nibble_in(result, lane)
      == if not is_in(is_taken, lane) {
        nibble_in(from, lane)
      } else {
        rules.wrapped(nibble_in(from, lane) + if is_in(is_onward, lane) { 1 } else { -1 })
      }
  }

  add_or_subtract(from, [is_taken], flip(is_onward)).0
}

pub inline fn Robots.move(edit self, step: Step) {
  claim every lane: Lane {
    @spot(lane)
      == (old self).spot(lane)
        .after(scrum.way_of(step.is_taken, step.is_vertical, step.is_onward, lane))
        .wrapped()
  }

  (down, across) = (both(step.is_taken, step.is_vertical), without(step.is_taken, step.is_vertical))
  @position.row = stepped(@position.row, down, step.is_onward)
  @position.column = stepped(@position.column, across, step.is_onward)
}

inline fn less_one(number: Nibble) -> Nibble {
  claim every lane: Lane {
    nibble_in(result, lane) == rules.wrapped(nibble_in(number, lane) - 1)
  }

  lanes.subtract(number, [lanes.all_lanes]).0
}

// When a ring crumbles, the corner that positions count from moves in.
pub inline fn Robots.follow_corner(edit self) {
  claim every lane: Lane { @spot(lane) == (old self).spot(lane).from_next_corner() }

  @position = Position { column: less_one(@position.column), row: less_one(@position.row) }
}

inline fn is_past(number: Nibble, last: Nibble) -> Row {
  claim every lane: Lane {
    is_in(result, lane) == (nibble_in(number, lane) > nibble_in(last, lane))
  }

  is_less(last, number)
}

// A step back from column or row 0 wraps around, so every square that's off is past the last.
pub inline fn Robots.fall(edit self, last: Nibble) {
  claim every lane: Lane {
    is_in(@standing, lane)
      == (is_in(old @standing, lane) and (old self).spot(lane).is_within(nibble_in(last, lane)))
  }

  claim every lane: Lane {
    if is_in(@standing, lane) {
      @spot(lane) == (old self).spot(lane)
    } else {
      @spot(lane).row == 15
    }
  }

  is_off = either(is_past(@position.column, last), is_past(@position.row, last))
  @standing = without(@standing, is_off)
  @clear_away_fallen()
}

inline fn Robots.clear_away_fallen(edit self) {
  claim every lane: Lane {
    if is_in(@standing, lane) {
      @spot(lane) == (old self).spot(lane)
    } else {
      @spot(lane).row == 15
    }
  }

  for bit in 0..4 { include(edit @position.row[bit], flip(@standing)) }
}
