// The rules of shoving, for n robots in each lane. They're those of the shove and bids modules,
// with a row for each edge that the graph of intended moves could have.
//
// The robots are first sorted into reading order. A push to the south or east then only passes to
// a later robot, and one to the north or west to an earlier one, so one sweep carries each.
part proofs/scrum

import ./lanes {
  Byte, Lane, Nibble, Row, bit_in, both, choose, choose_each, differ, either, equals, flip, include,
  is_in, is_less, nibble_in, no_lanes, without,
}

// This many robots can push with 15, which is the most that a Nibble holds.
pub const max_robots = 5

// Columns and rows count from 0. A robot that has fallen is kept in row 15, far from the rest.
pub data Position { column: Nibble, row: Nibble }

// The lanes in which each robot takes a step. Onward is south or east, as in reading order.
pub data Steps<n> { is_taken: [Row; n], is_vertical: [Row; n], is_onward: [Row; n] }

// A robot that takes no step holds its ground. `power[bit][i]` is a bit of robot i's power.
pub data Efforts<n> { heading: Steps<n>, power: [[Row; n]; 2] }

// `edges[i][j]`, for i < j, has the lanes in which robots i and j are related in some way.
type Edges<n> = [[Row; n]; n]

// Where the robots are, with each seen from those that are before it. In reading order, only the
// very next robot can be to the east, and only the next two can be two to the east.
pub type Scrum<n> {
  swaps: [Row; 9],  // the lanes in which the sort made each exchange
  east: Edges<n>,
  south: Edges<n>,
  two_east: Edges<n>,
  two_south: Edges<n>,
  southeast: Edges<n>,
  southwest: Edges<n>,
}

// A sorting network for five. Its first five exchanges sort four, or fewer.
const exchanges = [(0, 1), (2, 3), (0, 2), (1, 3), (1, 2), (0, 4), (2, 4), (1, 2), (3, 4)]

inline fn is_needed<n>(exchange: Int) -> Bool {
  claim if 0 <= exchange < 9 { result == is_used(n, exchange) }

  n == max_robots or (exchange < 5 and exchanges[exchange].1 < n)
}

inline fn exchange<n>(edit rows: [Row; n], number: Int, swap: Row) {
  proved require 0 <= number < 9 and is_used(n, number)
  claim every lane: Lane {
    every i in 0..n {
      is_in(rows[i], lane) == is_in((old rows)[partner(number, is_in(swap, lane), i)], lane)
    }
  }

  (i, j) = exchanges[number]
  (rows[i], rows[j]) = (choose(swap, rows[j], rows[i]), choose(swap, rows[i], rows[j]))
}

inline fn Scrum.sorted<n>(self, by_seat: [Row; n]) -> [Row; n] {
  claim every lane: Lane {
    every i in 0..n {
      is_in(result[i], lane) == is_in(by_seat[seat_at(@swaps, n, lane, 9, i)], lane)
    }
  }

  var rows = by_seat
  for e in 0..9 {
    invariant every lane: Lane {
      every i in 0..n {
        is_in(rows[i], lane) == is_in(by_seat[seat_at(@swaps, n, lane, e, i)], lane)
      }
    }

    if is_needed<n>(e) { exchange(edit rows, e, @swaps[e]) }
  }

  rows
}

inline fn Scrum.by_seat<n>(self, sorted: [Row; n]) -> [Row; n] {
  claim every lane: Lane {
    every seat in 0..n {
      is_in(result[seat], lane) == is_in(sorted[place_of(@swaps, n, lane, 9, seat)], lane)
    }
  }

  var rows = sorted
  for e in 0..9 {
    invariant every lane: Lane {
      every seat in 0..n {
        is_in(rows[place_of(@swaps, n, lane, 9 - e, seat)], lane)
          == is_in(sorted[place_of(@swaps, n, lane, 9, seat)], lane)
      }
    }

    if is_needed<n>(8 - e) { exchange(edit rows, 8 - e, @swaps[8 - e]) }
  }

  rows
}

pub inline fn Scrum.new<n>() -> Scrum<n> {
  none_yet = [[no_lanes; n]; n]
  Scrum {
    swaps: [no_lanes; 9],
    east: none_yet,
    south: none_yet,
    two_east: none_yet,
    two_south: none_yet,
    southeast: none_yet,
    southwest: none_yet,
  }
}

// Robot i's number, out of a row for each bit and robot.
inline fn number_of<bits, n>(rows: [[Row; n]; bits], i: Int) -> [Row; bits] {
  var number = [no_lanes; bits]
  for bit in 0..bits { number[bit] = rows[bit][i] }
  number
}

inline fn Position.square(self) -> Byte {
  (column, row) = (@column, @row)
  [column[0], column[1], column[2], column[3], row[0], row[1], row[2], row[3]]
}

inline fn is_before(a: Position, b: Position) -> Row {
  claim every lane: Lane {
    is_in(result, lane) == (a.spot(lane).order() < b.spot(lane).order())
  }

  is_less(a.square(), b.square())
}

inline fn choose_position(condition: Row, yes: Position, no: Position) -> Position {
  claim every lane: Lane {
    result.spot(lane) == if is_in(condition, lane) { yes.spot(lane) } else { no.spot(lane) }
  }

  Position {
    column: choose_each(condition, yes.column, no.column),
    row: choose_each(condition, yes.row, no.row),
  }
}

// Makes one exchange of the sort, in the lanes that it returns.
inline fn put_in_order<n>(edit positions: [Position; n], number: Int) -> Row {
  proved require 0 <= number < 9 and is_used(n, number)
  claim every lane: Lane {
    every i in 0..n {
      positions[i].spot(lane) == (old positions)[partner(number, is_in(result, lane), i)].spot(lane)
    }
  }

  claim every lane: Lane {
    order_at(positions, lane, first_of(number)) <= order_at(positions, lane, second_of(number))
  }

  (i, j) = exchanges[number]
  (a, b) = (positions[i], positions[j])
  swap = is_before(b, a)
  (positions[i], positions[j]) = (choose_position(swap, b, a), choose_position(swap, a, b))
  swap
}

// Returns the positions in reading order, and notes the exchanges that put them so.
inline fn sort<n>(by_seat: [Position; n], edit swaps: [Row; 9]) -> [Position; n] {
  proved require n <= max_robots
  claim every lane: Lane {
    every i in 0..n {
      result[i].spot(lane) == by_seat[seat_at(swaps, n, lane, 9, i)].spot(lane)
    }
  }

  claim every lane: Lane { is_sorted_after(result, lane, 9) }

  var positions = by_seat
  for e in 0..9 {
    invariant every lane: Lane {
      every i in 0..n {
        positions[i].spot(lane) == by_seat[seat_at(swaps, n, lane, e, i)].spot(lane)
      }
    }

    invariant every lane: Lane { is_sorted_after(positions, lane, e) }

    spec earlier = swaps
    spec before = positions
    if is_needed<n>(e) { swaps[e] = put_in_order(edit positions, e) }
    prove every lane: Lane {
      every i in 0..n {
        seat_at(swaps, n, lane, e, i) == seat_at(earlier, n, lane, e, i)
      }
    } by {
      later_swaps_are_ignored(swaps, earlier, n, lane, e)
    }

    prove every lane: Lane { is_sorted_after(positions, lane, e + 1) } by {
      sorts_further(before, positions, lane, e, is_in(swaps[e], lane))
    }
  }

  positions
}

// Returns the lanes in which `later` is this far east and south of `earlier`, counting modulo 16.
inline fn is_offset(earlier: Position, later: Position, across: u8, down: u8) -> Row {
  proved require across < 16 and down < 16
  claim every lane: Lane {
    is_in(result, lane) == earlier.spot(lane).leads_to(later.spot(lane), across, down)
  }

  both(is_more_by(earlier.column, later.column, across), is_more_by(earlier.row, later.row, down))
}

inline fn is_more_by(a: Nibble, b: Nibble, amount: u8) -> Row {
  proved require amount < 16
  claim every lane: Lane {
    is_in(result, lane) == wraps_to(nibble_in(a, lane), amount, nibble_in(b, lane))
  }

  difference = lanes.subtract(b, a).0
  prove every lane: Lane {
    lanes.has_bits_of(difference, lane, amount, 0) == (nibble_in(difference, lane) == amount)
  } by {
    bits_decide_nibble(difference, lane, amount)
  }

  equals(difference, amount)
}

// Notes how robots i and j stand, where i is before j.
inline fn Scrum.relate<n>(edit self, i: Int, j: Int, earlier: Position, later: Position) {
  proved require 0 <= i < j < n
  claim every lane: Lane { @relates(lane, i, j, earlier.spot(lane), later.spot(lane)) }

  if j == i + 1 { @east[i][j] = is_offset(earlier, later, 1, 0) }
  if j <= i + 2 { @two_east[i][j] = is_offset(earlier, later, 2, 0) }
  @south[i][j] = is_offset(earlier, later, 0, 1)
  @two_south[i][j] = is_offset(earlier, later, 0, 2)
  @southeast[i][j] = is_offset(earlier, later, 1, 1)
  @southwest[i][j] = is_offset(earlier, later, 15, 1)
}

// Notes how the robots stand at the start of a tick.
pub inline fn Scrum.survey<n>(edit self, by_seat: [Position; n]) {
  proved require n <= max_robots
  claim every lane: Lane { @describes(by_seat, lane) }

  positions = sort(by_seat, edit @swaps)
  for i in 0..n {
    invariant every lane: Lane {
      every a in 0..i {
        every b in a + 1..n {
          @relates(lane, a, b, positions[a].spot(lane), positions[b].spot(lane))
        }
      }
    }

    for j in i + 1..n {
      invariant every lane: Lane {
        every a in 0..=i {
          every b in a + 1..n {
            if a < i or b < j {
              @relates(lane, a, b, positions[a].spot(lane), positions[b].spot(lane))
            }
          }
        }
      }

      @relate(i, j, positions[i], positions[j])
    }
  }
}

// Returns, for north, east, south and west, the lanes in which each seat has a neighbor there.
pub inline fn Scrum.touches<n>(self) -> [[Row; n]; 4] {
  var north = [no_lanes; n], east = [no_lanes; n], south = [no_lanes; n], west = [no_lanes; n]
  for i in 0..n - 1 {
    (east[i], west[i + 1]) = (@east[i][i + 1], @east[i][i + 1])
    for j in i + 1..n {
      north[j] = if i == 0 { @south[i][j] } else { either(north[j], @south[i][j]) }
      south[i] = if j == i + 1 { @south[i][j] } else { either(south[i], @south[i][j]) }
    }
  }

  [@by_seat(north), @by_seat(east), @by_seat(south), @by_seat(west)]
}

// The push that reaches a robot from behind, and what's left of it after the robot's own effort.
data Push { arriving: Nibble, surplus: Nibble }

// Each robot adds at most 3 to a push, so that of a few leaves the higher bits empty.
inline fn push_bits(robots: Int) -> Int {
  if robots == 0 { 0 } else { min(robots + 1, 4) }
}

inline fn surplus_of(arriving: Nibble, behind: Int, power: [Row; 2], helps: Row) -> Nibble {
  if behind == 0 {
    return [both(power[0], helps), both(power[1], helps), no_lanes, no_lanes]
  }

  var surplus = [no_lanes; 4], carry = both(differ(arriving[0], flip(helps)), power[0])
  var total = [differ(arriving[0], power[0]), no_lanes, no_lanes, no_lanes]
  total[1] = differ(differ(arriving[1], power[1]), carry)
  carry = lanes.majority(differ(arriving[1], flip(helps)), power[1], carry)
  for bit in 2..4 {
    if bit >= push_bits(behind) { continue }
    total[bit] = differ(arriving[bit], carry)
    carry = both(differ(arriving[bit], flip(helps)), carry)
  }

  // A carry out of the top is one more bit of push, or else means that the push is used up.
  for bit in 0..4 {
    if bit < push_bits(behind) {
      surplus[bit] = without(total[bit], without(carry, helps))
    } else if bit < push_bits(behind + 1) {
      surplus[bit] = both(carry, helps)
    }
  }

  surplus
}

// Carries the push in one direction, through the robots that are `linked` one behind another. Only
// those that are within `reach` of each other in reading order can be.
inline fn sweep<n>(
  efforts: Efforts<n>,
  linked: Edges<n>,
  reach: Int,
  is_onward: Bool,
) -> [Push; n] {
  var pushes = [Push { arriving: [no_lanes; 4], surplus: [no_lanes; 4] }; n]
  for place in 0..n {
    robot = if is_onward { place } else { n - 1 - place }
    var arriving = [no_lanes; 4]
    for gap in 1..n {
      if gap > min(place, reach) { continue }
      behind = if is_onward { robot - gap } else { robot + gap }
      link = linked[min(robot, behind)][max(robot, behind)]
      for bit in 0..4 {
        if bit >= push_bits(place - gap + 1) { continue }
        passed = both(link, pushes[behind].surplus[bit])
        arriving[bit] = if gap == 1 { passed } else { either(arriving[bit], passed) }
      }
    }

    (drives, onward) = (efforts.heading.is_taken[robot], efforts.heading.is_onward[robot])
    helps = if is_onward { both(drives, onward) } else { without(drives, onward) }
    surplus = surplus_of(arriving, place, number_of(efforts.power, robot), helps)
    pushes[robot] = Push { arriving, surplus }
  }

  pushes
}

// Returns the net push on each robot along one axis. `is_across` has those that drive across it,
// which pass no push on.
inline fn net_pushes<n>(
  efforts: Efforts<n>,
  touch: Edges<n>,
  reach: Int,
  is_across: [Row; n],
) -> [Nibble; n] {
  var linked = touch
  for i in 0..n {
    for j in i + 1..n {
      linked[i][j] = without(touch[i][j], either(is_across[i], is_across[j]))
    }
  }

  (onward, back) = (sweep(efforts, linked, reach, true), sweep(efforts, linked, reach, false))
  var net = [[no_lanes; 4]; n]
  (net[0], net[n - 1]) = (back[0].arriving, onward[n - 1].arriving)
  for i in 1..n - 1 {
    net[i] = lanes.distance(onward[i].arriving, back[i].arriving, push_bits(max(i, n - 1 - i)))
  }

  net
}

// The one axis, if any, on which each robot can be moved.
data Axes<n> { vertical: [Row; n], horizontal: [Row; n] }

inline fn Scrum.yielding_axes<n>(self, efforts: Efforts<n>) -> Axes<n> {
  drives = efforts.heading.is_taken
  var axes = Axes<n> { vertical: drives, horizontal: drives }
  for i in 0..n {
    axes.vertical[i] = both(drives[i], efforts.heading.is_vertical[i])
    axes.horizontal[i] = without(drives[i], efforts.heading.is_vertical[i])
  }

  down = net_pushes(efforts, @south, n, axes.horizontal)
  across = net_pushes(efforts, @east, 1, axes.vertical)
  for i in 0..n {
    bits = push_bits(max(i, n - 1 - i))
    include(edit axes.vertical[i], without(is_less(across[i], down[i], bits), drives[i]))
    include(edit axes.horizontal[i], without(is_less(down[i], across[i], bits), drives[i]))
  }

  axes
}

// The moves that the chains intend, and their bids.
data Moves<n> {
  north: [Row; n],
  east: [Row; n],
  south: [Row; n],
  west: [Row; n],
  bids: [Nibble; n],
}

// Returns the lanes in which each robot is in a chain that goes this way, and adds its bid. The
// rest of a chain bids with every bit, which no chain that has a rival is long enough to match.
inline fn chains<n>(
  efforts: Efforts<n>,
  linked: Edges<n>,
  is_onward: Bool,
  edit bids: [Nibble; n],
) -> [Row; n] {
  pushes = sweep(efforts, linked, n, is_onward)
  var members = [no_lanes; n]
  for place in 0..n {
    robot = if is_onward { n - 1 - place } else { place }
    (surplus, bits) = (pushes[robot].surplus, push_bits(n - place))
    var member = surplus[0], follows = no_lanes
    for bit in 1..4 {
      if bit < bits { member = either(member, surplus[bit]) }
    }

    for gap in 1..n {
      if gap > place { continue }
      ahead = if is_onward { robot + gap } else { robot - gap }
      link = linked[min(robot, ahead)][max(robot, ahead)]
      follows = if gap == 1 { link } else { either(follows, link) }
      member = without(member, without(link, members[ahead]))
    }

    members[robot] = member
    for bit in 0..4 {
      bid = if place == 0 {
        surplus[bit]
      } else {
        both(member, if bit < bits { either(surplus[bit], follows) } else { follows })
      }

      bids[robot][bit] = if is_onward { bid } else { either(bids[robot][bit], bid) }
    }
  }

  members
}

inline fn Scrum.intended_moves<n>(self, efforts: Efforts<n>) -> Moves<n> {
  claim every lane: Lane {
    every i in 0..n { result.keeps_to_one_axis(lane, i) }
  }

  Axes { vertical, horizontal } = @yielding_axes(efforts)
  var linked = [[no_lanes; n]; n], bids = [[no_lanes; 4]; n]
  for i in 0..n - 1 {
    for j in i + 1..n {
      linked[i][j] = both(@south[i][j], both(vertical[i], vertical[j]))
    }

    include(edit linked[i][i + 1], both(@east[i][i + 1], both(horizontal[i], horizontal[i + 1])))
  }

  onward = chains(efforts, linked, true, edit bids)
  back = chains(efforts, linked, false, edit bids)
  var moves = Moves { north: back, east: onward, south: onward, west: back, bids }
  for i in 0..n {
    invariant every lane: Lane {
      every done in 0..i { moves.keeps_to_one_axis(lane, done) }
    }

    (moves.north[i], moves.west[i]) = (both(back[i], vertical[i]), without(back[i], vertical[i]))
    moves.south[i] = both(onward[i], vertical[i])
    moves.east[i] = without(onward[i], vertical[i])
  }

  moves
}

// Returns the lanes in which robots i and j would enter the same square.
inline fn Scrum.are_rivals<n>(self, moves: Moves<n>, i: Int, j: Int) -> Row {
  claim every lane: Lane { is_in(result, lane) == @would_meet(moves, lane, i, j) }

  Moves { north, east, south, west, .. } = moves
  var meet = both(@two_south[i][j], both(south[i], north[j]))
  if j <= i + 2 {
    include(edit meet, both(@two_east[i][j], both(east[i], west[j])))
  }

  include(
    edit meet,
    both(@southeast[i][j], either(both(east[i], north[j]), both(south[i], west[j]))),
  )
  include(
    edit meet,
    both(@southwest[i][j], either(both(west[i], north[j]), both(south[i], east[j]))),
  )
  meet
}

// The step that each robot intends.
inline fn Moves.steps<n>(self) -> Steps<n> {
  claim every lane: Lane {
    every i in 0..n {
      result.follows(self, lane, i) and is_in(result.is_taken[i], lane) == @goes(lane, i)
    }
  }

  nobody = [no_lanes; n]
  var steps = Steps { is_taken: nobody, is_vertical: nobody, is_onward: nobody }
  for i in 0..n {
    invariant every lane: Lane {
      every k in 0..i {
        steps.follows(self, lane, k) and is_in(steps.is_taken[k], lane) == @goes(lane, k)
      }
    }

    steps.is_vertical[i] = either(@north[i], @south[i])
    steps.is_onward[i] = either(@east[i], @south[i])
    steps.is_taken[i] = either(steps.is_onward[i], either(@north[i], @west[i]))
  }

  steps
}

// Returns the lanes in which one bid is greater than another, of which only the low `bits` count.
inline fn outbids(bid: Nibble, other: Nibble, bits: Int) -> Row {
  claim every lane: Lane {
    is_in(result, lane) == (low_bits(bid, lane, bits) > low_bits(other, lane, bits))
  } by {
    cases bits <= 1
    cases bits == 2
    cases bits == 3
  }

  is_less(other, bid, bits)
}

// Stops each robot that would enter the same square as another, unless its bid is the greater.
inline fn Scrum.stop_losers<n>(self, moves: Moves<n>, edit is_taken: [Row; n]) {
  claim every lane: Lane { only_stops(is_taken, old is_taken, lane) }
  claim every lane: Lane {
    every j in 0..n {
      every i in 0..j { @only_winner_goes(moves, is_taken, lane, i, j) }
    }
  }

  bits = push_bits(n - 1)
  for i in 0..n {
    invariant every lane: Lane { only_stops(is_taken, old is_taken, lane) }
    invariant every lane: Lane {
      every a in 0..i {
        every b in a + 1..n { @only_winner_goes(moves, is_taken, lane, a, b) }
      }
    }

    for j in i + 1..n {
      invariant every lane: Lane { only_stops(is_taken, old is_taken, lane) }
      invariant every lane: Lane {
        every a in 0..=i {
          every b in a + 1..n {
            if a < i or b < j { @only_winner_goes(moves, is_taken, lane, a, b) }
          }
        }
      }

      (rivals, first, second) = (@are_rivals(moves, i, j), moves.bids[i], moves.bids[j])
      is_taken[i] = without(is_taken[i], without(rivals, outbids(first, second, bits)))
      is_taken[j] = without(is_taken[j], without(rivals, outbids(second, first, bits)))
    }
  }
}

// Returns the lanes in which robot i would enter the square that robot j is on.
inline fn Scrum.enters<n>(self, moves: Moves<n>, i: Int, j: Int) -> Row {
  claim every lane: Lane { is_in(result, lane) == @would_enter(moves, lane, i, j) }

  along_column = if i < j {
    both(@south[i][j], moves.south[i])
  } else {
    both(@south[j][i], moves.north[i])
  }

  if j == i + 1 {
    return either(along_column, both(@east[i][j], moves.east[i]))
  }

  if i == j + 1 { either(along_column, both(@east[j][i], moves.west[i])) } else { along_column }
}

// Stops robot i if it would enter the square of one that stays.
inline fn Scrum.still_goes<n>(self, moves: Moves<n>, is_taken: [Row; n], i: Int) -> Row {
  claim every lane: Lane {
    is_in(result, lane) == (is_in(is_taken[i], lane) and @has_room(moves, is_taken, lane, i, n))
  }

  var goes = is_taken[i]
  for j in 0..n {
    invariant every lane: Lane {
      is_in(goes, lane) == (is_in(is_taken[i], lane) and @has_room(moves, is_taken, lane, i, j))
    }

    if j != i {
      goes = without(goes, without(@enters(moves, i, j), is_taken[j]))
    }
  }

  goes
}

// Makes one pass over the robots, and stops those that are blocked.
inline fn Scrum.stop_blocked<n>(self, moves: Moves<n>, edit is_taken: [Row; n]) {
  claim every lane: Lane { @is_pass(moves, old is_taken, is_taken, lane, n) }

  for i in 0..n {
    invariant every k in i..n { is_taken[k] == (old is_taken)[k] }
    invariant every lane: Lane { @is_pass(moves, old is_taken, is_taken, lane, i) }

    spec before = is_taken
    is_taken[i] = @still_goes(moves, is_taken, i)
  }
}

// A robot that stays stops whoever would enter its square, and so on down a queue of them.
inline fn Scrum.stop_queues<n>(self, moves: Moves<n>, edit is_taken: [Row; n]) {
  proved require n <= max_robots
  claim every lane: Lane {
    only_stops(is_taken, old is_taken, lane) and @nobody_is_blocked(moves, is_taken, lane)
  }

  for passes in 0..n - 1 {
    invariant every lane: Lane { only_stops(is_taken, old is_taken, lane) }

    // Until nobody is blocked, each pass stops another robot.
    invariant every lane: Lane {
      @nobody_is_blocked(moves, is_taken, lane) or staying(is_taken, lane) > passes
    }

    spec before = is_taken
    @stop_blocked(moves, edit is_taken)
    prove every lane: Lane {
      @nobody_is_blocked(moves, is_taken, lane) or staying(is_taken, lane) > passes + 1
    } by {
      pass_makes_progress(self, moves, before, is_taken, lane)
    }
  }

  prove every lane: Lane { @nobody_is_blocked(moves, is_taken, lane) } by {
    blocking_takes_two(self, moves, is_taken, lane)
  }
}

inline fn Scrum.sorted_steps<n>(self, by_seat: Steps<n>) -> Steps<n> {
  Steps {
    is_taken: @sorted(by_seat.is_taken),
    is_vertical: @sorted(by_seat.is_vertical),
    is_onward: @sorted(by_seat.is_onward),
  }
}

// Returns the step that each robot takes, in reading order.
inline fn Scrum.settle_in_order<n>(self, efforts: Efforts<n>) -> Steps<n> {
  proved require n <= max_robots
  claim every lane: Lane {
    every j in 0..n {
      every i in 0..j {
        not @would_collide(lane, i, j, result.step(lane, i), result.step(lane, j))
      }
    }
  }

  moves = @intended_moves(efforts)
  var steps = moves.steps()
  @stop_losers(moves, edit steps.is_taken)
  @stop_queues(moves, edit steps.is_taken)
  prove every lane: Lane {
    every j in 0..n {
      every i in 0..j {
        not @would_collide(lane, i, j, steps.step(lane, i), steps.step(lane, j))
      }
    }
  } by {
    pair_is_safe(self, moves, steps, lane, i, j)
  }

  steps
}

// Returns the step that each seat takes.
pub inline fn Scrum.settle<n>(self, by_seat: Efforts<n>) -> Steps<n> {
  proved require n <= max_robots
  claim every lane: Lane { @has_no_collision(result, lane) }

  steps = @settle_in_order(Efforts {
    heading: @sorted_steps(by_seat.heading),
    power: [@sorted(by_seat.power[0]), @sorted(by_seat.power[1])],
  })

  seated = Steps {
    is_taken: @by_seat(steps.is_taken),
    is_vertical: @by_seat(steps.is_vertical),
    is_onward: @by_seat(steps.is_onward),
  }

  prove every lane: Lane {
    every i in 0..n {
      seated.step(lane, seat_at(@swaps, n, lane, 9, i)) == steps.step(lane, i)
    }
  } by {
    places_undo_seats(@swaps, n, lane, 9)
  }

  seated
}
