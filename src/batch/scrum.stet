// The rules of shoving, for n robots in each lane. They're those of the shove and bids modules,
// with a row for each edge that the graph of intended moves could have.
//
// The robots are first sorted into reading order. A push to the south or east then only passes to
// a later robot, and one to the north or west to an earlier one, so one sweep carries each.
import ./lanes {
  Byte, Nibble, Row, both, choose, differ, either, equals, flip, include, is_less, no_lanes,
  without,
}

// This many robots can push with 15, which is the most that a Nibble holds.
pub const max_robots = 5

// Columns and rows count from 0. A robot that has fallen is kept in row 15, far from the rest.
pub data Position { column: Nibble, row: Nibble }

// The lanes in which each robot takes a step. Onward is south or east, as in reading order.
pub data Steps<n> { is_taken: [Row; n], is_vertical: [Row; n], is_onward: [Row; n] }

// A robot that takes no step holds its ground. `power[bit][i]` is a bit of robot i's power.
pub data Efforts<n> { heading: Steps<n>, power: [[Row; n]; 2] }

// `edges[i][j]`, for i < j, has the lanes in which robots i and j are related in some way.
type Edges<n> = [[Row; n]; n]

// Where the robots are, with each seen from those that are before it. In reading order, only the
// very next robot can be to the east, and only the next two can be two to the east.
pub type Scrum<n> {
  swaps: [Row; 9],  // the lanes in which the sort made each exchange
  east: Edges<n>,
  south: Edges<n>,
  two_east: Edges<n>,
  two_south: Edges<n>,
  southeast: Edges<n>,
  southwest: Edges<n>,
}

// A sorting network for five. Its first five exchanges sort four, or fewer.
const exchanges = [(0, 1), (2, 3), (0, 2), (1, 3), (1, 2), (0, 4), (2, 4), (1, 2), (3, 4)]

inline fn is_needed<n>(exchange: Int) -> Bool {
  n == max_robots or (exchange < 5 and exchanges[exchange].1 < n)
}

inline fn exchange<n>(edit rows: [Row; n], number: Int, swap: Row) {
  (i, j) = exchanges[number]
  (rows[i], rows[j]) = (choose(swap, rows[j], rows[i]), choose(swap, rows[i], rows[j]))
}

inline fn Scrum.sorted<n>(self, by_seat: [Row; n]) -> [Row; n] {
  var rows = by_seat
  for e in 0..9 {
    if is_needed<n>(e) { exchange(edit rows, e, @swaps[e]) }
  }

  rows
}

inline fn Scrum.by_seat<n>(self, sorted: [Row; n]) -> [Row; n] {
  var rows = sorted
  for e in 0..9 {
    if is_needed<n>(8 - e) { exchange(edit rows, 8 - e, @swaps[8 - e]) }
  }

  rows
}

pub inline fn Scrum.new<n>() -> Scrum<n> {
  none_yet = [[no_lanes; n]; n]
  Scrum {
    swaps: [no_lanes; 9],
    east: none_yet,
    south: none_yet,
    two_east: none_yet,
    two_south: none_yet,
    southeast: none_yet,
    southwest: none_yet,
  }
}

// Robot i's number, out of a row for each bit and robot.
inline fn number_of<bits, n>(rows: [[Row; n]; bits], i: Int) -> [Row; bits] {
  var number = [no_lanes; bits]
  for bit in 0..bits { number[bit] = rows[bit][i] }
  number
}

inline fn column_of(square: Byte) -> Nibble { [square[0], square[1], square[2], square[3]] }
inline fn row_of(square: Byte) -> Nibble { [square[4], square[5], square[6], square[7]] }

// Notes how the robots stand at the start of a tick.
pub inline fn Scrum.survey<n>(edit self, positions: [Position; n]) {
  var squares = [[no_lanes; n]; 8]
  for i in 0..n {
    for bit in 0..4 {
      squares[bit][i] = positions[i].column[bit]
      squares[4 + bit][i] = positions[i].row[bit]
    }
  }

  for e in 0..9 {
    if not is_needed<n>(e) { continue }
    swap = is_less(number_of(squares, exchanges[e].1), number_of(squares, exchanges[e].0))
    @swaps[e] = swap
    for bit in 0..8 { exchange(edit squares[bit], e, swap) }
  }

  for i in 0..n {
    for j in i + 1..n {
      (earlier, later) = (number_of(squares, i), number_of(squares, j))
      across = lanes.subtract(column_of(later), column_of(earlier)).0
      down = lanes.subtract(row_of(later), row_of(earlier)).0
      if j == i + 1 { @east[i][j] = both(equals(across, 1), equals(down, 0)) }
      if j <= i + 2 { @two_east[i][j] = both(equals(across, 2), equals(down, 0)) }
      @south[i][j] = both(equals(across, 0), equals(down, 1))
      @two_south[i][j] = both(equals(across, 0), equals(down, 2))
      @southeast[i][j] = both(equals(across, 1), equals(down, 1))
      @southwest[i][j] = both(equals(across, 15), equals(down, 1))
    }
  }
}

// Returns, for north, east, south and west, the lanes in which each seat has a neighbor there.
pub inline fn Scrum.touches<n>(self) -> [[Row; n]; 4] {
  var north = [no_lanes; n], east = [no_lanes; n], south = [no_lanes; n], west = [no_lanes; n]
  for i in 0..n - 1 {
    (east[i], west[i + 1]) = (@east[i][i + 1], @east[i][i + 1])
    for j in i + 1..n {
      north[j] = if i == 0 { @south[i][j] } else { either(north[j], @south[i][j]) }
      south[i] = if j == i + 1 { @south[i][j] } else { either(south[i], @south[i][j]) }
    }
  }

  [@by_seat(north), @by_seat(east), @by_seat(south), @by_seat(west)]
}

// The push that reaches a robot from behind, and what's left of it after the robot's own effort.
data Push { arriving: Nibble, surplus: Nibble }

// Each robot adds at most 3 to a push, so that of a few leaves the higher bits empty.
inline fn push_bits(robots: Int) -> Int {
  if robots == 0 { 0 } else { min(robots + 1, 4) }
}

inline fn surplus_of(arriving: Nibble, behind: Int, power: [Row; 2], helps: Row) -> Nibble {
  if behind == 0 {
    return [both(power[0], helps), both(power[1], helps), no_lanes, no_lanes]
  }

  var surplus = [no_lanes; 4], carry = both(differ(arriving[0], flip(helps)), power[0])
  var total = [differ(arriving[0], power[0]), no_lanes, no_lanes, no_lanes]
  total[1] = differ(differ(arriving[1], power[1]), carry)
  carry = lanes.majority(differ(arriving[1], flip(helps)), power[1], carry)
  for bit in 2..4 {
    if bit >= push_bits(behind) { continue }
    total[bit] = differ(arriving[bit], carry)
    carry = both(differ(arriving[bit], flip(helps)), carry)
  }

  // A carry out of the top is one more bit of push, or else means that the push is used up.
  for bit in 0..4 {
    if bit < push_bits(behind) {
      surplus[bit] = without(total[bit], without(carry, helps))
    } else if bit < push_bits(behind + 1) {
      surplus[bit] = both(carry, helps)
    }
  }

  surplus
}

// Carries the push in one direction, through the robots that are `linked` one behind another. Only
// those that are within `reach` of each other in reading order can be.
inline fn sweep<n>(
  efforts: Efforts<n>,
  linked: Edges<n>,
  reach: Int,
  is_onward: Bool,
) -> [Push; n] {
  var pushes = [Push { arriving: [no_lanes; 4], surplus: [no_lanes; 4] }; n]
  for place in 0..n {
    robot = if is_onward { place } else { n - 1 - place }
    var arriving = [no_lanes; 4]
    for gap in 1..n {
      if gap > min(place, reach) { continue }
      behind = if is_onward { robot - gap } else { robot + gap }
      link = linked[min(robot, behind)][max(robot, behind)]
      for bit in 0..4 {
        if bit >= push_bits(place - gap + 1) { continue }
        passed = both(link, pushes[behind].surplus[bit])
        arriving[bit] = if gap == 1 { passed } else { either(arriving[bit], passed) }
      }
    }

    (drives, onward) = (efforts.heading.is_taken[robot], efforts.heading.is_onward[robot])
    helps = if is_onward { both(drives, onward) } else { without(drives, onward) }
    surplus = surplus_of(arriving, place, number_of(efforts.power, robot), helps)
    pushes[robot] = Push { arriving, surplus }
  }

  pushes
}

// Returns the net push on each robot along one axis. `is_across` has those that drive across it,
// which pass no push on.
inline fn net_pushes<n>(
  efforts: Efforts<n>,
  touch: Edges<n>,
  reach: Int,
  is_across: [Row; n],
) -> [Nibble; n] {
  var linked = touch
  for i in 0..n {
    for j in i + 1..n {
      linked[i][j] = without(touch[i][j], either(is_across[i], is_across[j]))
    }
  }

  (onward, back) = (sweep(efforts, linked, reach, true), sweep(efforts, linked, reach, false))
  var net = [[no_lanes; 4]; n]
  (net[0], net[n - 1]) = (back[0].arriving, onward[n - 1].arriving)
  for i in 1..n - 1 {
    net[i] = lanes.distance(onward[i].arriving, back[i].arriving, push_bits(max(i, n - 1 - i)))
  }

  net
}

// The one axis, if any, on which each robot can be moved.
data Axes<n> { vertical: [Row; n], horizontal: [Row; n] }

inline fn Scrum.yielding_axes<n>(self, efforts: Efforts<n>) -> Axes<n> {
  drives = efforts.heading.is_taken
  var axes = Axes<n> { vertical: drives, horizontal: drives }
  for i in 0..n {
    axes.vertical[i] = both(drives[i], efforts.heading.is_vertical[i])
    axes.horizontal[i] = without(drives[i], efforts.heading.is_vertical[i])
  }

  down = net_pushes(efforts, @south, n, axes.horizontal)
  across = net_pushes(efforts, @east, 1, axes.vertical)
  for i in 0..n {
    bits = push_bits(max(i, n - 1 - i))
    include(edit axes.vertical[i], without(is_less(across[i], down[i], bits), drives[i]))
    include(edit axes.horizontal[i], without(is_less(down[i], across[i], bits), drives[i]))
  }

  axes
}

// The moves that the chains intend, and their bids.
data Moves<n> {
  north: [Row; n],
  east: [Row; n],
  south: [Row; n],
  west: [Row; n],
  bids: [Nibble; n],
}

// Returns the lanes in which each robot is in a chain that goes this way, and adds its bid. The
// rest of a chain bids with every bit, which no chain that has a rival is long enough to match.
inline fn chains<n>(
  efforts: Efforts<n>,
  linked: Edges<n>,
  is_onward: Bool,
  edit bids: [Nibble; n],
) -> [Row; n] {
  pushes = sweep(efforts, linked, n, is_onward)
  var members = [no_lanes; n]
  for place in 0..n {
    robot = if is_onward { n - 1 - place } else { place }
    (surplus, bits) = (pushes[robot].surplus, push_bits(n - place))
    var member = surplus[0], follows = no_lanes
    for bit in 1..4 {
      if bit < bits { member = either(member, surplus[bit]) }
    }

    for gap in 1..n {
      if gap > place { continue }
      ahead = if is_onward { robot + gap } else { robot - gap }
      link = linked[min(robot, ahead)][max(robot, ahead)]
      follows = if gap == 1 { link } else { either(follows, link) }
      member = without(member, without(link, members[ahead]))
    }

    members[robot] = member
    for bit in 0..4 {
      bid = if place == 0 {
        surplus[bit]
      } else {
        both(member, if bit < bits { either(surplus[bit], follows) } else { follows })
      }

      bids[robot][bit] = if is_onward { bid } else { either(bids[robot][bit], bid) }
    }
  }

  members
}

inline fn Scrum.intended_moves<n>(self, efforts: Efforts<n>) -> Moves<n> {
  Axes { vertical, horizontal } = @yielding_axes(efforts)
  var linked = [[no_lanes; n]; n], bids = [[no_lanes; 4]; n]
  for i in 0..n - 1 {
    for j in i + 1..n {
      linked[i][j] = both(@south[i][j], both(vertical[i], vertical[j]))
    }

    include(edit linked[i][i + 1], both(@east[i][i + 1], both(horizontal[i], horizontal[i + 1])))
  }

  onward = chains(efforts, linked, true, edit bids)
  back = chains(efforts, linked, false, edit bids)
  var moves = Moves { north: back, east: onward, south: onward, west: back, bids }
  for i in 0..n {
    (moves.north[i], moves.west[i]) = (both(back[i], vertical[i]), without(back[i], vertical[i]))
    moves.south[i] = both(onward[i], vertical[i])
    moves.east[i] = without(onward[i], vertical[i])
  }

  moves
}

// Returns the lanes in which robots i and j would enter the same square.
inline fn Scrum.are_rivals<n>(self, moves: Moves<n>, i: Int, j: Int) -> Row {
  Moves { north, east, south, west, .. } = moves
  var meet = both(@two_south[i][j], both(south[i], north[j]))
  if j <= i + 2 {
    include(edit meet, both(@two_east[i][j], both(east[i], west[j])))
  }

  include(
    edit meet,
    both(@southeast[i][j], either(both(east[i], north[j]), both(south[i], west[j]))),
  )
  include(
    edit meet,
    both(@southwest[i][j], either(both(west[i], north[j]), both(south[i], east[j]))),
  )
  meet
}

// Returns the step that each seat takes.
pub inline fn Scrum.settle<n>(self, by_seat: Efforts<n>) -> Steps<n> {
  moves = @intended_moves(Efforts {
    heading: Steps {
      is_taken: @sorted(by_seat.heading.is_taken),
      is_vertical: @sorted(by_seat.heading.is_vertical),
      is_onward: @sorted(by_seat.heading.is_onward),
    },
    power: [@sorted(by_seat.power[0]), @sorted(by_seat.power[1])],
  })

  Moves { north, east, south, west, bids } = moves
  var is_taken = [no_lanes; n], is_vertical = [no_lanes; n], is_onward = [no_lanes; n]
  for i in 0..n {
    (is_vertical[i], is_onward[i]) = (either(north[i], south[i]), either(east[i], south[i]))
    is_taken[i] = either(is_onward[i], either(north[i], west[i]))
  }

  // `enters[i][j]` has the lanes in which i would enter the square that j is on.
  var enters = [[no_lanes; n]; n]
  for i in 0..n {
    for j in i + 1..n {
      rivals = @are_rivals(moves, i, j)
      bits = push_bits(n - 1)
      is_taken[i] = without(is_taken[i], without(rivals, is_less(bids[j], bids[i], bits)))
      is_taken[j] = without(is_taken[j], without(rivals, is_less(bids[i], bids[j], bits)))
      (enters[i][j], enters[j][i]) = (both(@south[i][j], south[i]), both(@south[i][j], north[j]))
      if j == i + 1 {
        include(edit enters[i][j], both(@east[i][j], east[i]))
        include(edit enters[j][i], both(@east[i][j], west[j]))
      }
    }
  }

  // A robot that stays stops whoever would enter its square, and so on down a queue of them.
  for _ in 1..n {
    for i in 0..n {
      for j in 0..n {
        if j != i {
          is_taken[i] = without(is_taken[i], without(enters[i][j], is_taken[j]))
        }
      }
    }
  }

  Steps {
    is_taken: @by_seat(is_taken),
    is_vertical: @by_seat(is_vertical),
    is_onward: @by_seat(is_onward),
  }
}
