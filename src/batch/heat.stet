// A heat is a batch of bouts of n robots, with one in each lane. It plays them by the rules of the
// bout and robot modules, and keeps only what a tournament needs to know.
import cpu/simd512
import ../bout { Tick, last_tick, ticks_per_ring }
import ../grid
import ../processor { Input, Program }
import ../robot { Place, full_battery }
import ./circuit { Circuit }
import ./interpreter { Interpreter }
import ./lanes {
  Numbers, Row, Word, add_or_subtract, both, choose, choose_each, constant, differ, either, flip,
  include, is_empty, is_less, is_nonzero, no_lanes, without,
}
import ./ports { Board, Orders, first_bit, offset_of }
import ./scrum { Efforts, Position, Scrum, Steps }

// Between heats, a robot is a code of 32 bits, whose fields start at these. An empty seat has 0.
const column_bit = 0
const row_bit = 4
const vertical_bit = 8
const onward_bit = 9
const battery_bit = 10
const state_bit = 15

pub fn starting_code(place: Place) -> u32 {
  u32(
    ((grid.column_of(place.square) - 1) << column_bit)
      + ((grid.row_of(place.square) - 1) << row_bit)
      + (Int(place.facing is :north | :south) << vertical_bit)
      + (Int(place.facing is :south | :east) << onward_bit)
      + (full_battery << battery_bit)
  )
}

// An entrant's program, and its circuit if it has one.
pub data Player { program: Program, circuit: Circuit? }

pub fn Player.new(program: Program) -> Player {
  Player { program, circuit: circuit.compile(program) }
}

// Whether all that its processor needs to go on with a bout fits in a code.
pub fn Player.can_pause(self) -> Bool {
  @circuit is some(wiring) and state_bit + wiring.state_bits() <= 32
}

type Brain = wired(read Circuit, state: List<Row>) | interpreted(Box<Interpreter>)

// The lanes in which one player has a seat.
pub type Crew { seat: Int, lanes: Row, brain: Brain }

pub fn Crew.new(player: Player, seat: Int, these: Row) -> Crew {
  brain: Brain = match player.circuit {
    some(wiring) => :wired(wiring, List.filled(wiring.state_bits(), no_lanes))
    none => :interpreted(Box.of(Interpreter.new(player.program)))
  }

  Crew { seat, lanes: these, brain }
}

// What happened in the ticks that a heat played.
pub data Results<n> {
  started: [Row; n],        // the lanes in which each seat was standing at the start
  outlasts: [[Row; n]; n],  // the lanes in which one seat lasted longer than another
  ticks: [Row; 7],          // the last tick of each bout
}

// One seat's robots. Positions count from the northwest corner of what's left of the platform.
data Robots {
  position: Position,
  faces_vertically: Row,
  faces_onward: Row,
  battery: [Row; 5],
  standing: Row,
}

inline fn field<n>(code: Word, first: Int) -> [Row; n] {
  var number = [no_lanes; n]
  for bit in 0..n { number[bit] = code[first + bit] }
  number
}

inline fn Robots.new(code: Word) -> Robots {
  Robots {
    position: Position { column: field<4>(code, column_bit), row: field<4>(code, row_bit) },
    faces_vertically: code[vertical_bit],
    faces_onward: code[onward_bit],
    battery: field<5>(code, battery_bit),
    standing: is_nonzero(field<5>(code, battery_bit)),
  }
}

inline fn set_field<n>(edit code: Word, first: Int, number: [Row; n]) {
  for bit in 0..n { code[first + bit] = number[bit] }
}

inline fn Robots.write(self, edit code: Word) {
  set_field(edit code, column_bit, @position.column)
  set_field(edit code, row_bit, @position.row)
  (code[vertical_bit], code[onward_bit]) = (@faces_vertically, @faces_onward)
  set_field(edit code, battery_bit, @battery)
}

// Turns the platform a quarter to the right in the lanes of `quarter`, and a half in those of
// `half`.
inline fn Robots.rotate(edit self, quarter: Row, half: Row, last: [Row; 4]) {
  column = choose_each(quarter, lanes.subtract(last, @position.row).0, @position.column)
  row = choose_each(quarter, @position.column, @position.row)
  @position.column = choose_each(half, lanes.subtract(last, column).0, column)
  @position.row = choose_each(half, lanes.subtract(last, row).0, row)
  @faces_onward = differ(differ(@faces_onward, both(quarter, @faces_vertically)), half)
  @faces_vertically = differ(@faces_vertically, quarter)
}

inline fn put<n>(edit board: Board, input: Input, number: [Row; n]) {
  for bit in 0..n { board.set(offset_of(first_bit(input) + bit), number[bit]) }
}

// `touches` is for north, east, south and west, and `last` is the last column and row.
inline fn Robots.sense(self, touches: [Row; 4], last: [Row; 4], edit board: Board) {
  (vertical, onward) = (@faces_vertically, @faces_onward)
  right_is_onward = differ(vertical, onward)
  [north, east, south, west] = touches
  (before, after) = (choose(vertical, north, west), choose(vertical, south, east))
  (side_before, side_after) = (choose(vertical, west, north), choose(vertical, east, south))
  put(edit board, :bumpers, [
    choose(onward, after, before),
    choose(right_is_onward, side_after, side_before),
    choose(onward, before, after),
    choose(right_is_onward, side_before, side_after),
  ])

  along = choose_each(vertical, @position.row, @position.column)
  along_to_last = lanes.subtract(last, along).0
  put(edit board, :edge_ahead, choose_each(onward, along_to_last, along))
  put(edit board, :edge_behind, choose_each(onward, along, along_to_last))

  across = choose_each(vertical, @position.column, @position.row)
  across_to_last = lanes.subtract(last, across).0
  put(edit board, :edge_right, choose_each(right_is_onward, across_to_last, across))
  put(edit board, :edge_left, choose_each(right_is_onward, across, across_to_last))
  put(edit board, :battery, @battery)
}

// Turns, pays for the power, and records what the wheels try to do.
inline fn Robots.act<n>(edit self, orders: Orders, seat: Int, edit efforts: Efforts<n>) {
  charge = [@battery[0], @battery[1]]
  has_plenty = is_nonzero([@battery[2], @battery[3], @battery[4]])
  [low, high] =
    choose_each(without(is_less(charge, orders.power), has_plenty), charge, orders.power)

  // The battery gains 1 less the power: 1 if it isn't full, 0, -1 or -2.
  change = [without(either(high, flip(@battery[4])), low), both(high, low)]
  @battery = add_or_subtract(@battery, change, high).0

  (has_power, has_sign) = (is_nonzero(orders.power), either(orders.plus, orders.minus))
  efforts.heading.is_taken[seat] = both(has_sign, has_power)
  efforts.heading.is_vertical[seat] = @faces_vertically
  efforts.heading.is_onward[seat] = differ(@faces_onward, orders.minus)
  (efforts.power[0][seat], efforts.power[1][seat]) = (low, high)

  reverses = without(choose(@faces_vertically, orders.plus, orders.minus), has_power)
  @faces_onward = differ(@faces_onward, reverses)
  @faces_vertically = differ(@faces_vertically, without(has_sign, has_power))
}

inline fn Robots.move<n>(edit self, steps: Steps<n>, seat: Int) {
  down = [both(steps.is_taken[seat], steps.is_vertical[seat])]
  across = [without(steps.is_taken[seat], steps.is_vertical[seat])]
  @position.row = add_or_subtract(@position.row, down, flip(steps.is_onward[seat])).0
  @position.column = add_or_subtract(@position.column, across, flip(steps.is_onward[seat])).0
}

inline fn Robots.follow_corner(edit self) {
  @position.row = lanes.subtract(@position.row, [lanes.all_lanes]).0
  @position.column = lanes.subtract(@position.column, [lanes.all_lanes]).0
}

// A step back from column or row 0 wraps around, so every square that's off is past the last.
inline fn Robots.fall(edit self, last: [Row; 4]) {
  is_off = either(is_less(last, @position.column), is_less(last, @position.row))
  @standing = without(@standing, is_off)
  for bit in 0..4 { include(edit @position.row[bit], flip(@standing)) }
}

// Notes who has outlasted whom, and returns the lanes in which two or more are still standing.
inline fn Results.record<n>(edit self, seats: [Robots; n]) -> Row {
  var one = no_lanes, two = no_lanes
  for i in 0..n {
    include(edit two, both(one, seats[i].standing))
    include(edit one, seats[i].standing)
    for j in 0..n {
      if j != i {
        include(edit @outlasts[i][j], without(seats[i].standing, seats[j].standing))
      }
    }
  }

  two
}

// The ticks after one, up to and including another.
pub data Stage { after: Tick, until: Tick }
pub const whole_bout = Stage { after: 0, until: last_tick }

// Plays a stage of the bouts of these robots, each of which has to be in just one crew. If there
// are ticks left, every player has to be able to pause, and it leaves their codes for the next
// stage.
pub simd fn play<n>(edit robots: [Numbers; n], edit crews: [Crew], stage: Stage) -> Results<n> {
  require n <= scrum.max_robots

  simd512.enable()
  var codes = [[no_lanes; 32]; n], started = [no_lanes; n]
  for seat in 0..n { lanes.split_into_rows(robots[seat], edit codes[seat]) }
  if stage.after > 0 {
    for edit crew in crews { crew.resume(codes[crew.seat]) }
  }

  var seats = [Robots.new(codes[0]); n], last_column = u8(2 * bout.radius_after(stage.after))
  for seat in 0..n {
    seats[seat] = Robots.new(codes[seat])
    seats[seat].fall(constant<4>(last_column))
    started[seat] = seats[seat].standing
  }

  var results = Results<n> { started, outlasts: [[no_lanes; n]; n], ticks: [no_lanes; 7] }
  var scrum = Scrum.new<n>(), board = Board.new()
  var playing = results.record(seats)
  for tick in u8(stage.after + 1)..=u8(stage.until) {
    var positions = [seats[0].position; n]
    for seat in 0..n { positions[seat] = seats[seat].position }
    scrum.survey(positions)
    [north, east, south, west] = scrum.touches()

    nobody = [no_lanes; n]
    heading = Steps { is_taken: nobody, is_vertical: nobody, is_onward: nobody }
    var efforts = Efforts { heading, power: [nobody, nobody] }
    put(edit board, :countdown, constant<5>(ticks_per_ring - (tick - 1) % ticks_per_ring))
    for seat in 0..n {
      touches = [north[seat], east[seat], south[seat], west[seat]]
      seats[seat].sense(touches, constant<4>(last_column), edit board)
      active = both(playing, seats[seat].standing)
      orders = give_orders(edit crews, seat, tick == 1, edit board, active)
      seats[seat].act(orders, seat, edit efforts)
    }

    steps = scrum.settle(efforts)
    for seat in 0..n { seats[seat].move(steps, seat) }
    if tick % ticks_per_ring == 0 {
      for seat in 0..n { seats[seat].follow_corner() }
      last_column -= 2
    }

    for seat in 0..n { seats[seat].fall(constant<4>(last_column)) }
    results.ticks = choose_each(playing, constant<7>(tick), results.ticks)
    playing = results.record(seats)
    if is_empty(playing) { break }
  }

  if stage.until < last_tick {
    face_north(edit seats, constant<4>(last_column))
    for seat in 0..n { seats[seat].write(edit codes[seat]) }
    for crew in crews { crew.pause(edit codes[crew.seat]) }
    for seat in 0..n {
      goes_on = both(playing, seats[seat].standing)
      for bit in 0..32 { codes[seat][bit] = both(codes[seat][bit], goes_on) }
      lanes.join_into_numbers(codes[seat], edit robots[seat])
    }
  }

  results
}

// Turns each platform until its first robot faces north. No direction is favored, so that changes
// nothing, except that bouts which only differed by a turn now have the same codes.
inline fn face_north<n>(edit seats: [Robots; n], last: [Row; 4]) {
  var vertical = no_lanes, onward = no_lanes
  for seat in reverse 0..n {
    vertical = choose(seats[seat].standing, seats[seat].faces_vertically, vertical)
    onward = choose(seats[seat].standing, seats[seat].faces_onward, onward)
  }

  for seat in 0..n { seats[seat].rotate(flip(vertical), onward, last) }
}

inline fn Crew.resume(edit self, code: Word) {
  if edit @brain is :wired(_, state) {
    for bit, edit row in state { row = code[state_bit + bit] }
  } else {
    panic("an interpreter can't resume")
  }
}

inline fn Crew.pause(self, edit code: Word) {
  :wired(_, state) = @brain else panic("an interpreter can't pause")
  for bit, row in state {
    code[state_bit + bit] = choose(@lanes, row, code[state_bit + bit])
  }
}

inline fn give_orders(
  edit crews: [Crew],
  seat: Int,
  is_first: Bool,
  edit board: Board,
  playing: Row,
) -> Orders {
  var orders = Orders {}
  for edit crew in crews {
    if crew.seat != seat { continue }
    these = both(crew.lanes, playing)
    if is_empty(these) { continue }
    match edit crew.brain {
      :wired(wiring, state) => wiring.run_tick(is_first, edit state, edit board, these, edit orders)
      :interpreted(processors) => processors.run_tick(board, these, edit orders)
    }
  }

  orders
}
