// The rules of shoving, for n robots in each lane. They're those of the shove and bids modules,
// with a row for each edge that the graph of intended moves could have.
//
// The robots are first sorted into reading order. A push to the south or east then only passes to
// a later robot, and one to the north or west to an earlier one, so one sweep carries each.
import ./lanes {
  Byte, Nibble, Row, all_lanes, both, choose, either, equals, flip, include, is_less, no_lanes,
  without,
}

// This many robots can push with 15, which is the most that a Nibble holds.
pub const max_robots = 5

// Columns and rows count from 0. A robot that has fallen is kept in row 15, far from the rest.
pub data Position { column: Nibble, row: Nibble }

// The lanes in which each robot takes a step. Onward is south or east, as in reading order.
pub data Steps<n> { is_taken: [Row; n], is_vertical: [Row; n], is_onward: [Row; n] }

// A robot that takes no step holds its ground. `power[bit][i]` is a bit of robot i's power.
pub data Efforts<n> { heading: Steps<n>, power: [[Row; n]; 2] }

// `edges[i][j]`, for i < j, has the lanes in which robots i and j are related in some way.
type Edges<n> = [[Row; n]; n]

// Where the robots are, with each seen from those that are before it.
pub type Scrum<n> {
  swaps: [Row; 9],  // the lanes in which the sort made each exchange
  east: Edges<n>,
  south: Edges<n>,
  two_east: Edges<n>,
  two_south: Edges<n>,
  southeast: Edges<n>,
  southwest: Edges<n>,
}

// A sorting network for five. Its first five exchanges sort four, or fewer.
const exchanges = [(0, 1), (2, 3), (0, 2), (1, 3), (1, 2), (0, 4), (2, 4), (1, 2), (3, 4)]

inline fn is_needed<n>(exchange: Int) -> Bool {
  n == max_robots or (exchange < 5 and exchanges[exchange].1 < n)
}

inline fn exchange<n>(edit rows: [Row; n], number: Int, swap: Row) {
  (i, j) = exchanges[number]
  (rows[i], rows[j]) = (choose(swap, rows[j], rows[i]), choose(swap, rows[i], rows[j]))
}

inline fn Scrum.sorted<n>(self, by_seat: [Row; n]) -> [Row; n] {
  var rows = by_seat
  for e in 0..9 {
    if is_needed<n>(e) { exchange(edit rows, e, @swaps[e]) }
  }

  rows
}

inline fn Scrum.by_seat<n>(self, sorted: [Row; n]) -> [Row; n] {
  var rows = sorted
  for e in 0..9 {
    if is_needed<n>(8 - e) { exchange(edit rows, 8 - e, @swaps[8 - e]) }
  }

  rows
}

pub inline fn Scrum.new<n>() -> Scrum<n> {
  none_yet = [[no_lanes; n]; n]
  Scrum {
    swaps: [no_lanes; 9],
    east: none_yet,
    south: none_yet,
    two_east: none_yet,
    two_south: none_yet,
    southeast: none_yet,
    southwest: none_yet,
  }
}

// Robot i's number, out of a row for each bit and robot.
inline fn number_of<bits, n>(rows: [[Row; n]; bits], i: Int) -> [Row; bits] {
  var number = [no_lanes; bits]
  for bit in 0..bits { number[bit] = rows[bit][i] }
  number
}

inline fn column_of(square: Byte) -> Nibble { [square[0], square[1], square[2], square[3]] }
inline fn row_of(square: Byte) -> Nibble { [square[4], square[5], square[6], square[7]] }

// Notes how the robots stand at the start of a tick.
pub inline fn Scrum.survey<n>(edit self, positions: [Position; n]) {
  var squares = [[no_lanes; n]; 8]
  for i in 0..n {
    for bit in 0..4 {
      squares[bit][i] = positions[i].column[bit]
      squares[4 + bit][i] = positions[i].row[bit]
    }
  }

  for e in 0..9 {
    if not is_needed<n>(e) { continue }
    swap = is_less(number_of(squares, exchanges[e].1), number_of(squares, exchanges[e].0))
    @swaps[e] = swap
    for bit in 0..8 { exchange(edit squares[bit], e, swap) }
  }

  for i in 0..n {
    for j in i + 1..n {
      (earlier, later) = (number_of(squares, i), number_of(squares, j))
      across = lanes.subtract(column_of(later), column_of(earlier))
      down = lanes.subtract(row_of(later), row_of(earlier))
      if j == i + 1 { @east[i][j] = both(equals(across, 1), equals(down, 0)) }
      if j <= i + 2 { @two_east[i][j] = both(equals(across, 2), equals(down, 0)) }
      @south[i][j] = both(equals(across, 0), equals(down, 1))
      @two_south[i][j] = both(equals(across, 0), equals(down, 2))
      @southeast[i][j] = both(equals(across, 1), equals(down, 1))
      @southwest[i][j] = both(equals(across, 15), equals(down, 1))
    }
  }
}

// These two say what reading order rules out, so that the compiler can drop that work.
inline fn Scrum.is_east<n>(self, i: Int, j: Int) -> Row {
  if j == i + 1 { @east[i][j] } else { no_lanes }
}

inline fn Scrum.is_two_east<n>(self, i: Int, j: Int) -> Row {
  if j <= i + 2 { @two_east[i][j] } else { no_lanes }
}

// Returns, for north, east, south and west, the lanes in which each seat has a neighbor there.
pub inline fn Scrum.touches<n>(self) -> [[Row; n]; 4] {
  var north = [no_lanes; n], east = [no_lanes; n], south = [no_lanes; n], west = [no_lanes; n]
  for i in 0..n {
    for j in i + 1..n {
      include(edit north[j], @south[i][j])
      include(edit east[i], @is_east(i, j))
      include(edit south[i], @south[i][j])
      include(edit west[j], @is_east(i, j))
    }
  }

  [@by_seat(north), @by_seat(east), @by_seat(south), @by_seat(west)]
}

// The push that reaches a robot from behind, and what's left of it after the robot's own effort.
data Push { arriving: Nibble, surplus: Nibble }

// Carries the push in one direction, through the robots that are `linked` one behind another.
inline fn sweep<n>(efforts: Efforts<n>, linked: Edges<n>, is_onward: Bool) -> [Push; n] {
  var pushes = [Push { arriving: [no_lanes; 4], surplus: [no_lanes; 4] }; n]
  for place in 0..n {
    robot = if is_onward { place } else { n - 1 - place }
    var arriving = [no_lanes; 4]
    for earlier in 0..place {
      behind = if is_onward { earlier } else { n - 1 - earlier }
      link = linked[min(robot, behind)][max(robot, behind)]
      for bit in 0..4 {
        include(edit arriving[bit], both(link, pushes[behind].surplus[bit]))
      }
    }

    (drives, onward) = (efforts.heading.is_taken[robot], efforts.heading.is_onward[robot])
    helps = if is_onward { both(drives, onward) } else { without(drives, onward) }
    power = lanes.resize<4, 2>(number_of(efforts.power, robot))
    (total, is_used_up) = lanes.add_or_subtract(arriving, power, flip(helps))

    // Each robot adds at most 3, so the first few can't set the higher bits.
    var surplus = [no_lanes; 4]
    for bit in 0..4 {
      if place == 0 {
        surplus[bit] = both(power[bit], helps)
      } else if place > 1 or bit < 3 {
        surplus[bit] = without(total[bit], is_used_up)
      }
    }

    pushes[robot] = Push { arriving, surplus }
  }

  pushes
}

// Returns the net push on each robot along one axis. `is_across` has those that drive across it,
// which pass no push on.
inline fn net_pushes<n>(efforts: Efforts<n>, touch: Edges<n>, is_across: [Row; n]) -> [Nibble; n] {
  var linked = touch
  for i in 0..n {
    for j in i + 1..n {
      linked[i][j] = without(touch[i][j], either(is_across[i], is_across[j]))
    }
  }

  (onward, back) = (sweep(efforts, linked, true), sweep(efforts, linked, false))
  var net = [[no_lanes; 4]; n]
  for i in 0..n {
    net[i] = if i == 0 {
      back[i].arriving
    } else if i == n - 1 {
      onward[i].arriving
    } else {
      lanes.distance(onward[i].arriving, back[i].arriving)
    }
  }

  net
}

// The one axis, if any, on which each robot can be moved.
data Axes<n> { vertical: [Row; n], horizontal: [Row; n] }

inline fn Scrum.yielding_axes<n>(self, efforts: Efforts<n>) -> Axes<n> {
  drives = efforts.heading.is_taken
  var axes = Axes<n> { vertical: drives, horizontal: drives }, east = [[no_lanes; n]; n]
  for i in 0..n {
    axes.vertical[i] = both(drives[i], efforts.heading.is_vertical[i])
    axes.horizontal[i] = without(drives[i], efforts.heading.is_vertical[i])
    for j in i + 1..n { east[i][j] = @is_east(i, j) }
  }

  down = net_pushes(efforts, @south, axes.horizontal)
  across = net_pushes(efforts, east, axes.vertical)
  for i in 0..n {
    include(edit axes.vertical[i], without(is_less(across[i], down[i]), drives[i]))
    include(edit axes.horizontal[i], without(is_less(down[i], across[i]), drives[i]))
  }

  axes
}

// The moves that the chains intend, and their bids.
data Moves<n> {
  north: [Row; n],
  east: [Row; n],
  south: [Row; n],
  west: [Row; n],
  bids: [Nibble; n],
}

// Returns the lanes in which each robot is in a chain that goes this way, and records its bid. The
// rest of a chain bids 15, which only a chain that has every robot, and so no rival, could match.
inline fn chains<n>(
  efforts: Efforts<n>,
  linked: Edges<n>,
  is_onward: Bool,
  edit bids: [Nibble; n],
) -> [Row; n] {
  pushes = sweep(efforts, linked, is_onward)
  var members = [no_lanes; n]
  for place in 0..n {
    robot = if is_onward { n - 1 - place } else { place }
    var follows = no_lanes, is_held_up = no_lanes
    for earlier in 0..place {
      ahead = if is_onward { n - 1 - earlier } else { earlier }
      link = linked[min(robot, ahead)][max(robot, ahead)]
      include(edit follows, link)
      include(edit is_held_up, without(link, members[ahead]))
    }

    surplus = pushes[robot].surplus
    members[robot] = without(lanes.is_nonzero(surplus), is_held_up)
    for bit in 0..4 {
      include(edit bids[robot][bit], both(members[robot], either(surplus[bit], follows)))
    }
  }

  members
}

inline fn Scrum.intended_moves<n>(self, efforts: Efforts<n>) -> Moves<n> {
  Axes { vertical, horizontal } = @yielding_axes(efforts)
  var linked = [[no_lanes; n]; n], bids = [[no_lanes; 4]; n]
  for i in 0..n {
    for j in i + 1..n {
      linked[i][j] = either(
        both(@south[i][j], both(vertical[i], vertical[j])),
        both(@is_east(i, j), both(horizontal[i], horizontal[j])),
      )
    }
  }

  onward = chains(efforts, linked, true, edit bids)
  back = chains(efforts, linked, false, edit bids)
  var moves = Moves { north: back, east: onward, south: onward, west: back, bids }
  for i in 0..n {
    (moves.north[i], moves.west[i]) = (both(back[i], vertical[i]), without(back[i], vertical[i]))
    moves.south[i] = both(onward[i], vertical[i])
    moves.east[i] = without(onward[i], vertical[i])
  }

  moves
}

// Returns the lanes in which robots i and j would enter the same square.
inline fn Scrum.are_rivals<n>(self, moves: Moves<n>, i: Int, j: Int) -> Row {
  Moves { north, east, south, west, .. } = moves
  var meet = both(@is_two_east(i, j), both(east[i], west[j]))
  include(edit meet, both(@two_south[i][j], both(south[i], north[j])))
  include(
    edit meet,
    both(@southeast[i][j], either(both(east[i], north[j]), both(south[i], west[j]))),
  )
  include(
    edit meet,
    both(@southwest[i][j], either(both(west[i], north[j]), both(south[i], east[j]))),
  )
  meet
}

// Returns the step that each seat takes.
pub inline fn Scrum.settle<n>(self, by_seat: Efforts<n>) -> Steps<n> {
  moves = @intended_moves(Efforts {
    heading: Steps {
      is_taken: @sorted(by_seat.heading.is_taken),
      is_vertical: @sorted(by_seat.heading.is_vertical),
      is_onward: @sorted(by_seat.heading.is_onward),
    },
    power: [@sorted(by_seat.power[0]), @sorted(by_seat.power[1])],
  })

  Moves { north, east, south, west, bids } = moves
  var is_taken = [no_lanes; n], is_vertical = [no_lanes; n], is_onward = [no_lanes; n]
  for i in 0..n {
    (is_vertical[i], is_onward[i]) = (either(north[i], south[i]), either(east[i], south[i]))
    is_taken[i] = either(is_onward[i], either(north[i], west[i]))
  }

  // `enters[i][j]` has the lanes in which i would enter the square that j is on.
  var enters = [[no_lanes; n]; n]
  for i in 0..n {
    for j in i + 1..n {
      rivals = @are_rivals(moves, i, j)
      is_taken[i] = without(is_taken[i], without(rivals, is_less(bids[j], bids[i])))
      is_taken[j] = without(is_taken[j], without(rivals, is_less(bids[i], bids[j])))
      enters[i][j] = either(both(@south[i][j], south[i]), both(@is_east(i, j), east[i]))
      enters[j][i] = either(both(@south[i][j], north[j]), both(@is_east(i, j), west[j]))
    }
  }

  // A robot that stays stops whoever would enter its square, and so on down a queue of them.
  for _ in 1..n {
    for i in 0..n {
      for j in 0..n {
        if j != i {
          is_taken[i] = without(is_taken[i], without(enters[i][j], is_taken[j]))
        }
      }
    }
  }

  Steps {
    is_taken: @by_seat(is_taken),
    is_vertical: @by_seat(is_vertical),
    is_onward: @by_seat(is_onward),
  }
}
