// The rules of shoving, for n robots in each lane. They're those of the shove and bids modules,
// with a row for each edge that the graph of intended moves could have.
//
// The robots are first sorted into reading order. A push to the south or east then only passes to
// a later robot, and one to the north or west to an earlier one, so one sweep carries each.
part proofs/scrum, proofs/agreement

import ../grid { Direction }
import ../rules { Pusher, Spot, against, find }
import ../shove { Effort }
import ./lanes {
  Byte, Lane, Nibble, Row, bit_in, both, choose, choose_each, differ, either, equals, flip, include,
  is_in, is_less, nibble_in, no_lanes, without,
}

// This many robots can push with 15, which is the most that a Nibble holds.
pub const max_seats = 5

// Columns and rows count from 0. A robot that has fallen is kept in row 15, far from the rest.
pub data Position { column: Nibble, row: Nibble }

// The lanes in which each robot takes a step. Onward is south or east, as in reading order.
pub data Steps<n> { is_taken: [Row; n], is_vertical: [Row; n], is_onward: [Row; n] }

// A robot that takes no step holds its ground. `power[bit][i]` is a bit of robot i's power.
pub data Efforts<n> { heading: Steps<n>, power: [[Row; n]; 2] }

// `edges[i][j]`, for i < j, has the lanes in which robots i and j are related in some way.
type Edges<n> = [[Row; n]; n]

// Where the robots are, with each seen from those that are before it. In reading order, only the
// very next robot can be to the east, and only the next two can be two to the east.
pub type Scrum<n> {
  swaps: [Row; 9],  // the lanes in which the sort made each exchange
  east: Edges<n>,
  south: Edges<n>,
  two_east: Edges<n>,
  two_south: Edges<n>,
  southeast: Edges<n>,
  southwest: Edges<n>,
  positions: ProofOnly<[Position; n]>,  // by seat
}

// A sorting network for five. Its first five exchanges sort four, or fewer.
const exchanges = [(0, 1), (2, 3), (0, 2), (1, 3), (1, 2), (0, 4), (2, 4), (1, 2), (3, 4)]

inline fn is_needed<n>(exchange: Int) -> Bool {
  claim if 0 <= exchange < 9 { result == is_used(n, exchange) }

  n == max_seats or (exchange < 5 and exchanges[exchange].1 < n)
}

inline fn exchange<n>(edit rows: [Row; n], number: Int, swap: Row) {
  proved require 0 <= number < 9 and is_used(n, number)
  claim every lane: Lane {
    every i in 0..n {
      is_in(rows[i], lane) == is_in((old rows)[partner(number, is_in(swap, lane), i)], lane)
    }
  }

  (i, j) = exchanges[number]
  (rows[i], rows[j]) = (choose(swap, rows[j], rows[i]), choose(swap, rows[i], rows[j]))
}

inline fn Scrum.sorted<n>(self, by_seat: [Row; n]) -> [Row; n] {
  claim every lane: Lane {
    every i in 0..n {
      is_in(result[i], lane) == is_in(by_seat[seat_at(@swaps, n, lane, 9, i)], lane)
    }
  }

  var rows = by_seat
  for e in 0..9 {
    invariant every lane: Lane {
      every i in 0..n {
        is_in(rows[i], lane) == is_in(by_seat[seat_at(@swaps, n, lane, e, i)], lane)
      }
    }

    if is_needed<n>(e) { exchange(edit rows, e, @swaps[e]) }
  }

  rows
}

inline fn Scrum.by_seat<n>(self, sorted: [Row; n]) -> [Row; n] {
  claim every lane: Lane {
    every seat in 0..n {
      is_in(result[seat], lane) == is_in(sorted[place_of(@swaps, n, lane, 9, seat)], lane)
    }
  }

  var rows = sorted
  for e in 0..9 {
    invariant every lane: Lane {
      every seat in 0..n {
        is_in(rows[place_of(@swaps, n, lane, 9 - e, seat)], lane)
          == is_in(sorted[place_of(@swaps, n, lane, 9, seat)], lane)
      }
    }

    if is_needed<n>(8 - e) { exchange(edit rows, 8 - e, @swaps[8 - e]) }
  }

  rows
}

pub inline fn Scrum.new<n>() -> Scrum<n> {
  none_yet = [[no_lanes; n]; n]
  Scrum {
    swaps: [no_lanes; 9],
    east: none_yet,
    south: none_yet,
    two_east: none_yet,
    two_south: none_yet,
    southeast: none_yet,
    southwest: none_yet,
    positions: proof_only([Position { column: [no_lanes; 4], row: [no_lanes; 4] }; n]),
  }
}

inline fn Position.square(self) -> Byte {
  (column, row) = (@column, @row)
  [column[0], column[1], column[2], column[3], row[0], row[1], row[2], row[3]]
}

inline fn is_before(a: Position, b: Position) -> Row {
  claim every lane: Lane {
    is_in(result, lane) == (a.spot(lane).order() < b.spot(lane).order())
  }

  is_less(a.square(), b.square())
}

inline fn choose_position(condition: Row, yes: Position, no: Position) -> Position {
  claim every lane: Lane {
    result.spot(lane) == if is_in(condition, lane) { yes.spot(lane) } else { no.spot(lane) }
  }

  Position {
    column: choose_each(condition, yes.column, no.column),
    row: choose_each(condition, yes.row, no.row),
  }
}

// Makes one exchange of the sort, in the lanes that it returns.
inline fn put_in_order<n>(edit positions: [Position; n], number: Int) -> Row {
  proved require 0 <= number < 9 and is_used(n, number)
  claim every lane: Lane {
    every i in 0..n {
      positions[i].spot(lane) == (old positions)[partner(number, is_in(result, lane), i)].spot(lane)
    }
  }

  claim every lane: Lane {
    order_at(positions, lane, first_of(number)) <= order_at(positions, lane, second_of(number))
  }

  (i, j) = exchanges[number]
  (a, b) = (positions[i], positions[j])
  swap = is_before(b, a)
  (positions[i], positions[j]) = (choose_position(swap, b, a), choose_position(swap, a, b))
  swap
}

// Returns the positions in reading order, and notes the exchanges that put them so.
inline fn sort<n>(by_seat: [Position; n], edit swaps: [Row; 9]) -> [Position; n] {
  proved require n <= max_seats
  claim every lane: Lane {
    every i in 0..n {
      result[i].spot(lane) == by_seat[seat_at(swaps, n, lane, 9, i)].spot(lane)
    }
  }

  claim every lane: Lane { is_sorted_after(result, lane, 9) }

  var positions = by_seat
  for e in 0..9 {
    invariant every lane: Lane {
      every i in 0..n {
        positions[i].spot(lane) == by_seat[seat_at(swaps, n, lane, e, i)].spot(lane)
      }
    }

    invariant every lane: Lane { is_sorted_after(positions, lane, e) }

    spec earlier = swaps
    if is_needed<n>(e) { swaps[e] = put_in_order(edit positions, e) }
    prove every lane: Lane {
      every i in 0..n {
        seat_at(swaps, n, lane, e, i) == seat_at(earlier, n, lane, e, i)
      }
    } by {
      later_swaps_are_ignored(swaps, earlier, n, lane, e)
    }
  }

  positions
}

// Returns the lanes in which `later` is this far east and south of `earlier`, counting modulo 16.
inline fn is_offset(earlier: Position, later: Position, across: u8, down: u8) -> Row {
  proved require across < 16 and down < 16
  claim every lane: Lane {
    is_in(result, lane) == earlier.spot(lane).leads_to(later.spot(lane), across, down)
  }

  both(is_more_by(earlier.column, later.column, across), is_more_by(earlier.row, later.row, down))
}

inline fn is_more_by(a: Nibble, b: Nibble, amount: u8) -> Row {
  proved require amount < 16
  claim every lane: Lane {
    is_in(result, lane) == (rules.wrapped(nibble_in(a, lane) + amount) == nibble_in(b, lane))
  }

  difference = lanes.subtract(b, a).0
  prove every lane: Lane {
    lanes.has_bits_of(difference, lane, amount, 0) == (nibble_in(difference, lane) == amount)
  } by {
    bits_decide_nibble(difference, lane, amount)
  }

  equals(difference, amount)
}

// Notes how robots i and j stand, where i is before j.
inline fn Scrum.relate<n>(edit self, i: Int, j: Int, earlier: Position, later: Position) {
  proved require 0 <= i < j < n
  claim every lane: Lane { @relates(lane, i, j, earlier.spot(lane), later.spot(lane)) }

  if j == i + 1 { @east[i][j] = is_offset(earlier, later, 1, 0) }
  if j <= i + 2 { @two_east[i][j] = is_offset(earlier, later, 2, 0) }
  @south[i][j] = is_offset(earlier, later, 0, 1)
  @two_south[i][j] = is_offset(earlier, later, 0, 2)
  @southeast[i][j] = is_offset(earlier, later, 1, 1)
  @southwest[i][j] = is_offset(earlier, later, 15, 1)
}

// Notes how the robots stand at the start of a tick.
pub inline fn Scrum.survey<n>(edit self, by_seat: [Position; n]) {
  proved require n <= max_seats
  claim @positions == by_seat and every lane: Lane { @describes(by_seat, lane) }

  @positions = proof_only(by_seat)
  positions = sort(by_seat, edit @swaps)
  for i in 0..n {
    invariant every lane: Lane {
      every a in 0..i {
        every b in a + 1..n {
          @relates(lane, a, b, positions[a].spot(lane), positions[b].spot(lane))
        }
      }
    }

    for j in i + 1..n {
      invariant every lane: Lane {
        every a in 0..=i {
          every b in a + 1..n {
            if a < i or b < j {
              @relates(lane, a, b, positions[a].spot(lane), positions[b].spot(lane))
            }
          }
        }
      }

      @relate(i, j, positions[i], positions[j])
    }
  }
}

// Returns, for north, east, south and west, the lanes in which each seat has a neighbor there.
pub inline fn Scrum.touches<n>(self) -> [[Row; n]; 4] {
  var north = [no_lanes; n], east = [no_lanes; n], south = [no_lanes; n], west = [no_lanes; n]
  for i in 0..n - 1 {
    (east[i], west[i + 1]) = (@east[i][i + 1], @east[i][i + 1])
    for j in i + 1..n {
      north[j] = if i == 0 { @south[i][j] } else { either(north[j], @south[i][j]) }
      south[i] = if j == i + 1 { @south[i][j] } else { either(south[i], @south[i][j]) }
    }
  }

  [@by_seat(north), @by_seat(east), @by_seat(south), @by_seat(west)]
}

// The push that reaches a robot from behind, and what's left of it after the robot's own effort.
data Push { arriving: Nibble, surplus: Nibble }

// Each robot adds at most 3 to a push, so that of a few leaves the higher bits empty.
inline fn push_bits(robots: Int) -> Int {
  if robots == 0 { 0 } else { min(robots + 1, 4) }
}

inline fn surplus_of(arriving: Nibble, behind: Int, power: [Row; 2], helps: Row) -> Nibble {
  proved require 0 <= behind < max_seats
  claim every lane: Lane {
    if nibble_in(arriving, lane) <= 3 * behind {
      nibble_in(result, lane)
        == max(nibble_in(arriving, lane) + push_in(power[0], power[1], is_in(helps, lane), lane), 0)
    }
  }

  if behind == 0 {
    return [both(power[0], helps), both(power[1], helps), no_lanes, no_lanes]
  }

  var surplus = [no_lanes; 4], carry = both(differ(arriving[0], flip(helps)), power[0])
  var total = [differ(arriving[0], power[0]), no_lanes, no_lanes, no_lanes]
  total[1] = differ(differ(arriving[1], power[1]), carry)
  carry = lanes.majority(differ(arriving[1], flip(helps)), power[1], carry)
  for bit in 2..4 {
    if bit >= push_bits(behind) { continue }
    total[bit] = differ(arriving[bit], carry)
    carry = both(differ(arriving[bit], flip(helps)), carry)
  }

  // A carry out of the top is one more bit of push, or else means that the push is used up.
  for bit in 0..4 {
    if bit < push_bits(behind) {
      surplus[bit] = without(total[bit], without(carry, helps))
    } else if bit < push_bits(behind + 1) {
      surplus[bit] = both(carry, helps)
    }
  }

  surplus
}

// Adds the surplus of a line of this many robots, in the lanes of a link to it.
inline fn pass_on(surplus: Nibble, robots: Int, link: Row, is_first: Bool, edit arriving: Nibble) {
  proved require 0 < robots < max_seats
  claim every lane: Lane {
    if nibble_in(surplus, lane) <= 3 * robots
        and (nibble_in(old arriving, lane) == 0 or not (is_first or is_in(link, lane))) {
      nibble_in(arriving, lane)
        == if is_in(link, lane) { nibble_in(surplus, lane) } else { nibble_in(old arriving, lane) }
    }
  }

  for bit in 0..4 {
    if bit >= push_bits(robots) { continue }
    passed = both(link, surplus[bit])
    arriving[bit] = if is_first { passed } else { either(arriving[bit], passed) }
  }
}

// The robots that are one behind another, for a push that goes onward or back. Only those that are
// within `reach` of each other in reading order can be.
data Lines<n> { linked: Edges<n>, reach: Int, is_onward: Bool }

// Returns the push that reaches the robot that a sweep comes to after `place` others.
inline fn Lines.arriving<n>(self, pushes: [Push; n], place: Int) -> Nibble {
  proved require 0 <= place < n <= max_seats
  claim every lane: Lane {
    if @are_single(lane) and @are_bounded(pushes, lane, place) {
      @has_arrived(pushes, lane, @rank(place), nibble_in(result, lane), n)
    }
  }

  robot = if @is_onward { place } else { n - 1 - place }
  var arriving = [no_lanes; 4]
  for gap in 1..n {
    invariant every lane: Lane {
      if @are_single(lane) and @are_bounded(pushes, lane, place) {
        @has_arrived(pushes, lane, robot, nibble_in(arriving, lane), gap)
      }
    }

    if gap > min(place, @reach) { continue }
    behind = if @is_onward { robot - gap } else { robot + gap }
    link = @linked[min(robot, behind)][max(robot, behind)]
    prove every lane: Lane { is_in(link, lane) == @link(lane, behind, robot) }
    pass_on(pushes[behind].surplus, place - gap + 1, link, gap == 1, edit arriving)
  }

  arriving
}

// Carries the push along the lines.
inline fn Lines.sweep<n>(self, efforts: Efforts<n>) -> [Push; n] {
  proved require n <= max_seats
  claim every lane: Lane {
    if @are_single(lane) { @are_swept(efforts, result, lane, n) }
  }

  var pushes = [Push { arriving: [no_lanes; 4], surplus: [no_lanes; 4] }; n]
  for place in 0..n {
    invariant every lane: Lane {
      if @are_single(lane) { @are_swept(efforts, pushes, lane, place) }
    }

    robot = if @is_onward { place } else { n - 1 - place }
    arriving = @arriving(pushes, place)
    (drives, onward) = (efforts.heading.is_taken[robot], efforts.heading.is_onward[robot])
    helps = if @is_onward { both(drives, onward) } else { without(drives, onward) }
    surplus = surplus_of(arriving, place, [efforts.power[0][robot], efforts.power[1][robot]], helps)
    pushes[robot] = Push { arriving, surplus }
  }

  pushes
}

// Returns the edges between robots that touch, of which neither is in `is_across`.
inline fn unless_across<n>(touch: Edges<n>, is_across: [Row; n]) -> Edges<n> {
  claim every lane: Lane {
    every a in 0..n {
      every b in a + 1..n { is_unless_across(result, touch, is_across, lane, a, b) }
    }
  }

  var linked = touch
  for i in 0..n {
    for j in i + 1..n {
      linked[i][j] = without(touch[i][j], either(is_across[i], is_across[j]))
    }
  }

  linked
}

// Returns the difference between two pushes, neither of which is from more than this many robots.
inline fn imbalance(a: Nibble, b: Nibble, robots: Int) -> Nibble {
  proved require 0 < robots < max_seats
  claim every lane: Lane {
    if nibble_in(a, lane) <= 3 * robots and nibble_in(b, lane) <= 3 * robots {
      nibble_in(result, lane) == (nibble_in(a, lane) - nibble_in(b, lane)).abs()
    }
  }

  lanes.distance(a, b, push_bits(robots))
}

// Returns the net push on each robot along one axis. `is_across` has those that drive across it,
// which pass no push on.
inline fn Scrum.net_pushes<n>(
  self,
  efforts: Efforts<n>,
  is_vertical: Bool,
  is_across: [Row; n],
) -> [Nibble; n] {
  proved require 2 <= n <= max_seats
  proved require every lane: Lane { efforts.drive_across(is_across, is_vertical, lane) }
  claim every lane: Lane {
    every i in 0..n {
      @is_net_push(efforts, is_vertical, lane, i, nibble_in(result[i], lane))
    }
  }

  linked = unless_across(if is_vertical { @south } else { @east }, is_across)
  reach = if is_vertical { n } else { 1 }
  (onward_lines, back_lines) =
    (Lines { linked, reach, is_onward: true }, Lines { linked, reach, is_onward: false })
  (onward, back) = (onward_lines.sweep(efforts), back_lines.sweep(efforts))
  prove every lane: Lane {
    every i in 0..n {
      @is_pressure(
        efforts,
        way_along(is_vertical, true),
        lane,
        i,
        nibble_in(onward[i].arriving, lane),
        i,
      )
    }
  } by {
    sweep_gives_pressure(self, efforts, onward_lines, is_vertical, is_across, onward, lane, i)
  }

  prove every lane: Lane {
    every i in 0..n {
      @is_pressure(
        efforts,
        way_along(is_vertical, false),
        lane,
        i,
        nibble_in(back[i].arriving, lane),
        n - 1 - i,
      )
    }
  } by {
    sweep_gives_pressure(self, efforts, back_lines, is_vertical, is_across, back, lane, i)
  }

  var net = [[no_lanes; 4]; n]
  (net[0], net[n - 1]) = (back[0].arriving, onward[n - 1].arriving)
  for i in 1..n - 1 {
    invariant every lane: Lane {
      every k in 0..n {
        if k < i or k == n - 1 {
          @is_net_push(efforts, is_vertical, lane, k, nibble_in(net[k], lane))
        }
      }
    }

    net[i] = imbalance(onward[i].arriving, back[i].arriving, max(i, n - 1 - i))
  }

  net
}

// The one axis, if any, on which each robot can be moved.
data Axes<n> { vertical: [Row; n], horizontal: [Row; n] }

// Returns the axis along which each robot drives.
inline fn Efforts.axes<n>(self) -> Axes<n> {
  claim every lane: Lane {
    @drive_across(result.horizontal, true, lane) and @drive_across(result.vertical, false, lane)
  }

  drives = @heading.is_taken
  var axes = Axes<n> { vertical: drives, horizontal: drives }
  for i in 0..n {
    axes.vertical[i] = both(drives[i], @heading.is_vertical[i])
    axes.horizontal[i] = without(drives[i], @heading.is_vertical[i])
  }

  axes
}

inline fn Scrum.yielding_axes<n>(self, efforts: Efforts<n>) -> Axes<n> {
  proved require 2 <= n <= max_seats
  claim every lane: Lane {
    every i in 0..n { @gives_way_on(efforts, result, lane, i) }
  }

  driving = efforts.axes()
  down = @net_pushes(efforts, true, driving.horizontal)
  across = @net_pushes(efforts, false, driving.vertical)
  var axes = driving
  for i in 0..n {
    (bits, drives) = (push_bits(max(i, n - 1 - i)), efforts.heading.is_taken[i])
    axes.vertical[i] =
      either(driving.vertical[i], without(exceeds(down[i], across[i], bits), drives))
    axes.horizontal[i] =
      either(driving.horizontal[i], without(exceeds(across[i], down[i], bits), drives))
    prove every lane: Lane { @gives_way_on(efforts, axes, lane, i) } by {
      greater_push_decides(self, efforts, axes, lane, i, down[i], across[i])
    }
  }

  axes
}

// The moves that the chains intend, and their bids.
data Moves<n> {
  north: [Row; n],
  east: [Row; n],
  south: [Row; n],
  west: [Row; n],
  bids: [Nibble; n],
}

// The lanes in which each robot is in a chain that goes one way, and its bid.
data Chains<n> { members: [Row; n], bids: [Nibble; n] }

// Returns the lanes in which a line of at most this many robots has any surplus.
inline fn has_surplus(surplus: Nibble, robots: Int) -> Row {
  proved require 0 < robots <= max_seats
  claim every lane: Lane {
    if nibble_in(surplus, lane) <= 3 * robots {
      is_in(result, lane) == (nibble_in(surplus, lane) > 0)
    }
  }

  var found = surplus[0]
  for bit in 1..4 {
    if bit < push_bits(robots) { found = either(found, surplus[bit]) }
  }

  found
}

// Returns the lanes in which a robot, with `place` others still to come in the sweep, follows one
// of them. It isn't a `member` of a chain if that one isn't.
inline fn Lines.follows<n>(self, members: [Row; n], place: Int, edit member: Row) -> Row {
  proved require 0 <= place < n and @reach == n
  claim every lane: Lane {
    is_in(result, lane) == @has_leader(lane, @rank(n - 1 - place), n)
      and is_in(member, lane)
        == (is_in(old member, lane) and @leaders_go(members, lane, @rank(n - 1 - place), n))
  }

  robot = if @is_onward { n - 1 - place } else { place }
  var follows = no_lanes
  for gap in 1..n {
    invariant every lane: Lane {
      is_in(follows, lane) == @has_leader(lane, robot, gap)
        and is_in(member, lane)
          == (is_in(old member, lane) and @leaders_go(members, lane, robot, gap))
    }

    if gap > place { continue }
    ahead = if @is_onward { robot + gap } else { robot - gap }
    link = @linked[min(robot, ahead)][max(robot, ahead)]
    prove every lane: Lane { is_in(link, lane) == @link(lane, robot, ahead) }
    follows = if gap == 1 { link } else { either(follows, link) }
    member = without(member, without(link, members[ahead]))
  }

  follows
}

// The rest of a chain bids with every bit, which no chain that has a rival is long enough to match.
inline fn bid_of(surplus: Nibble, robots: Int, member: Row, follows: Row) -> Nibble {
  proved require 0 < robots <= max_seats
  claim every lane: Lane {
    if nibble_in(surplus, lane) <= 3 * robots {
      nibble_in(result, lane)
        == if not is_in(member, lane) {
          0
        } else if is_in(follows, lane) {
          15
        } else {
          nibble_in(surplus, lane)
        }
    }
  }

  var bid = [no_lanes; 4]
  for bit in 0..4 {
    bid[bit] =
      both(member, if bit < push_bits(robots) { either(surplus[bit], follows) } else { follows })
  }

  bid
}

inline fn Lines.chains<n>(self, pushes: [Push; n]) -> Chains<n> {
  proved require n <= max_seats and @reach == n
  claim every lane: Lane { @are_chained(pushes, result, lane, 0) }

  var chains = Chains { members: [no_lanes; n], bids: [[no_lanes; 4]; n] }
  for place in 0..n {
    invariant every lane: Lane { @are_chained(pushes, chains, lane, n - place) }

    robot = if @is_onward { n - 1 - place } else { place }
    surplus = pushes[robot].surplus
    var member = has_surplus(surplus, n - place)
    follows = @follows(chains.members, place, edit member)
    chains.members[robot] = member
    chains.bids[robot] = if place == 0 {
      surplus
    } else {
      bid_of(surplus, n - place, member, follows)
    }
  }

  chains
}

// Returns the edges between robots that touch, and give way along that line.
inline fn Scrum.links<n>(self, axes: Axes<n>) -> Edges<n> {
  claim every lane: Lane {
    every a in 0..n {
      every b in a + 1..n { @is_linked(axes, result, lane, a, b) }
    }
  }

  Axes { vertical, horizontal } = axes
  var linked = [[no_lanes; n]; n]
  for i in 0..n {
    invariant every lane: Lane {
      every a in 0..i {
        every b in a + 1..n { @is_linked(axes, linked, lane, a, b) }
      }
    }

    for j in i + 1..n {
      invariant every lane: Lane {
        every a in 0..=i {
          every b in a + 1..n {
            if a < i or b < j { @is_linked(axes, linked, lane, a, b) }
          }
        }
      }

      in_column = both(@south[i][j], both(vertical[i], vertical[j]))
      linked[i][j] = if j == i + 1 {
        either(in_column, both(@east[i][j], both(horizontal[i], horizontal[j])))
      } else {
        in_column
      }
    }
  }

  linked
}

// Returns whichever number isn't 0, where only one can be.
inline fn either_bid(a: Nibble, b: Nibble) -> Nibble {
  claim every lane: Lane {
    if nibble_in(a, lane) == 0 or nibble_in(b, lane) == 0 {
      nibble_in(result, lane) == nibble_in(a, lane) + nibble_in(b, lane)
    }
  }

  [either(a[0], b[0]), either(a[1], b[1]), either(a[2], b[2]), either(a[3], b[3])]
}

inline fn Scrum.intended_moves<n>(self, efforts: Efforts<n>) -> Moves<n> {
  proved require 2 <= n <= max_seats
  claim every lane: Lane {
    every i in 0..n {
      result.keeps_to_one_axis(lane, i) and @is_intended(efforts, result, lane, i)
    }
  }

  axes = @yielding_axes(efforts)
  linked = @links(axes)
  (onward_lines, back_lines) =
    (Lines { linked, reach: n, is_onward: true }, Lines { linked, reach: n, is_onward: false })
  (onward_pushes, back_pushes) = (onward_lines.sweep(efforts), back_lines.sweep(efforts))
  (onward, back) = (onward_lines.chains(onward_pushes), back_lines.chains(back_pushes))
  prove every lane: Lane {
    every i in 0..n { @is_in_chain(efforts, onward, true, lane, i) }
  } by {
    chains_set_off(self, efforts, axes, onward_lines, onward_pushes, onward, lane, i)
  }

  prove every lane: Lane {
    every i in 0..n { @is_in_chain(efforts, back, false, lane, i) }
  } by {
    chains_set_off(self, efforts, axes, back_lines, back_pushes, back, lane, i)
  }

  nobody = [no_lanes; n]
  var moves = Moves { north: nobody, east: nobody, south: nobody, west: nobody, bids: onward.bids }
  for i in 0..n {
    invariant every lane: Lane {
      every k in 0..i {
        moves.keeps_to_one_axis(lane, k) and @is_intended(efforts, moves, lane, k)
      }
    }

    (vertical, goes_onward, goes_back) = (axes.vertical[i], onward.members[i], back.members[i])
    (moves.north[i], moves.west[i]) = (both(goes_back, vertical), without(goes_back, vertical))
    (moves.south[i], moves.east[i]) = (both(goes_onward, vertical), without(goes_onward, vertical))
    moves.bids[i] = either_bid(onward.bids[i], back.bids[i])
    prove every lane: Lane { @is_intended(efforts, moves, lane, i) } by {
      chains_give_intent(self, efforts, axes, onward, back, moves, lane, i)
    }
  }

  moves
}

// Returns the lanes in which robots i and j would enter the same square.
inline fn Scrum.are_rivals<n>(self, moves: Moves<n>, i: Int, j: Int) -> Row {
  claim every lane: Lane { is_in(result, lane) == @would_meet(moves, lane, i, j) }

  Moves { north, east, south, west, .. } = moves
  var meet = both(@two_south[i][j], both(south[i], north[j]))
  if j <= i + 2 {
    include(edit meet, both(@two_east[i][j], both(east[i], west[j])))
  }

  include(
    edit meet,
    both(@southeast[i][j], either(both(east[i], north[j]), both(south[i], west[j]))),
  )
  include(
    edit meet,
    both(@southwest[i][j], either(both(west[i], north[j]), both(south[i], east[j]))),
  )
  meet
}

// The step that each robot intends.
inline fn Moves.steps<n>(self) -> Steps<n> {
  claim every lane: Lane {
    every i in 0..n {
      result.follows(self, lane, i) and is_in(result.is_taken[i], lane) == @goes(lane, i)
    }
  }

  nobody = [no_lanes; n]
  var steps = Steps { is_taken: nobody, is_vertical: nobody, is_onward: nobody }
  for i in 0..n {
    steps.is_vertical[i] = either(@north[i], @south[i])
    steps.is_onward[i] = either(@east[i], @south[i])
    steps.is_taken[i] = either(steps.is_onward[i], either(@north[i], @west[i]))
  }

  steps
}

// Returns the lanes in which one number is greater than another, of which only the low `bits`
// count.
inline fn exceeds(number: Nibble, other: Nibble, bits: Int) -> Row {
  claim every lane: Lane {
    is_in(result, lane) == (low_bits(number, lane, bits) > low_bits(other, lane, bits))
  }

  is_less(other, number, bits)
}

// Stops each robot that would enter the same square as another, unless its bid is the greater.
inline fn Scrum.stop_losers<n>(self, moves: Moves<n>, edit is_taken: [Row; n]) {
  claim every lane: Lane {
    only_stops(is_taken, old is_taken, lane)
      and @only_losers_stop(moves, old is_taken, is_taken, lane)
  }

  claim every lane: Lane {
    every j in 0..n {
      every i in 0..j { @only_winner_goes(moves, is_taken, lane, i, j) }
    }
  }

  bits = push_bits(n - 1)
  for i in 0..n {
    invariant every lane: Lane {
      only_stops(is_taken, old is_taken, lane)
        and @only_losers_stop(moves, old is_taken, is_taken, lane)
    }

    invariant every lane: Lane {
      every a in 0..i {
        every b in a + 1..n { @only_winner_goes(moves, is_taken, lane, a, b) }
      }
    }

    for j in i + 1..n {
      invariant every lane: Lane {
        every a in 0..=i {
          every b in a + 1..n {
            if a < i or b < j { @only_winner_goes(moves, is_taken, lane, a, b) }
          }
        }
      }

      prove every lane: Lane {
        (if @loses_to(moves, lane, i, j) { @loses(moves, lane, i) })
          and (if @loses_to(moves, lane, j, i) { @loses(moves, lane, j) })
      }

      (rivals, first, second) = (@are_rivals(moves, i, j), moves.bids[i], moves.bids[j])
      is_taken[i] = without(is_taken[i], without(rivals, exceeds(first, second, bits)))
      is_taken[j] = without(is_taken[j], without(rivals, exceeds(second, first, bits)))
    }
  }
}

// Returns the lanes in which robot i would enter the square that robot j is on.
inline fn Scrum.enters<n>(self, moves: Moves<n>, i: Int, j: Int) -> Row {
  claim every lane: Lane { is_in(result, lane) == @would_enter(moves, lane, i, j) }

  along_column = if i < j {
    both(@south[i][j], moves.south[i])
  } else {
    both(@south[j][i], moves.north[i])
  }

  if j == i + 1 {
    return either(along_column, both(@east[i][j], moves.east[i]))
  }

  if i == j + 1 { either(along_column, both(@east[j][i], moves.west[i])) } else { along_column }
}

// Stops robot i if it would enter the square of one that stays.
inline fn Scrum.still_goes<n>(self, moves: Moves<n>, is_taken: [Row; n], i: Int) -> Row {
  claim every lane: Lane {
    is_in(result, lane) == (is_in(is_taken[i], lane) and @has_room(moves, is_taken, lane, i, n))
  }

  var goes = is_taken[i]
  for j in 0..n {
    if j != i {
      goes = without(goes, without(@enters(moves, i, j), is_taken[j]))
    }
  }

  goes
}

// Makes one pass over the robots, and stops those that are blocked.
inline fn Scrum.stop_blocked<n>(
  self,
  moves: Moves<n>,
  edit is_taken: [Row; n],
  efforts: ProofOnly<Efforts<n>>,
) {
  claim every lane: Lane {
    @still_only_stopped_stay(efforts, moves, old is_taken, is_taken, lane)
  }

  claim every lane: Lane { @is_pass(moves, old is_taken, is_taken, lane, n) }

  for i in 0..n { is_taken[i] = @still_goes(moves, is_taken, i) }
}

// A robot that stays stops whoever would enter its square, and so on down a queue of them.
inline fn Scrum.stop_queues<n>(
  self,
  moves: Moves<n>,
  edit is_taken: [Row; n],
  efforts: ProofOnly<Efforts<n>>,
) {
  proved require n <= max_seats
  claim every lane: Lane {
    @still_only_stopped_stay(efforts, moves, old is_taken, is_taken, lane)
  }

  claim every lane: Lane {
    only_stops(is_taken, old is_taken, lane) and @nobody_is_blocked(moves, is_taken, lane)
  }

  for passes in 0..n - 1 {
    // Until nobody is blocked, each pass stops another robot.
    invariant every lane: Lane {
      @nobody_is_blocked(moves, is_taken, lane) or staying(is_taken, lane) > passes
    }

    @stop_blocked(moves, edit is_taken, efforts)
  }
}

inline fn Scrum.sorted_efforts<n>(self, by_seat: Efforts<n>) -> Efforts<n> {
  claim every lane: Lane {
    every i in 0..n {
      result.effort(lane, i) == by_seat.effort(lane, seat_at(@swaps, n, lane, 9, i))
    }
  }

  Efforts {
    heading: Steps {
      is_taken: @sorted(by_seat.heading.is_taken),
      is_vertical: @sorted(by_seat.heading.is_vertical),
      is_onward: @sorted(by_seat.heading.is_onward),
    },
    power: [@sorted(by_seat.power[0]), @sorted(by_seat.power[1])],
  }
}

// Returns the step that each robot takes, in reading order.
inline fn Scrum.settle_in_order<n>(self, efforts: Efforts<n>) -> Steps<n> {
  proved require 2 <= n <= max_seats
  claim every lane: Lane {
    if @is_sound(lane) { rules.are_settled(@crowd(efforts, lane), result.list(lane)) }
  }

  claim every lane: Lane {
    every j in 0..n {
      every i in 0..j {
        not @would_collide(lane, i, j, result.step(lane, i), result.step(lane, j))
      }
    }
  }

  moves = @intended_moves(efforts)
  var steps = moves.steps()
  spec intended = steps.is_taken
  @stop_losers(moves, edit steps.is_taken)
  spec winners = steps.is_taken
  prove every lane: Lane {
    if @is_sound(lane) {
      @only_winners_go(efforts, winners, lane)
        and @only_stopped_stay(efforts, winners, lane)
        and @queues_stop(efforts, moves, lane)
    }
  } by {
    bids_decide_standoffs(self, efforts, moves, intended, winners, lane)
  }

  @stop_queues(moves, edit steps.is_taken, proof_only(efforts))
  prove every lane: Lane {
    if @is_sound(lane) { rules.are_settled(@crowd(efforts, lane), steps.list(lane)) }
  } by {
    steps_are_settled(self, efforts, moves, steps, lane)
  }

  prove every lane: Lane {
    every j in 0..n {
      every i in 0..j {
        not @would_collide(lane, i, j, steps.step(lane, i), steps.step(lane, j))
      }
    }
  } by {
    pair_is_safe(self, moves, steps, lane, i, j)
  }

  steps
}

// Returns the step that each seat takes.
pub inline fn Scrum.settle<n>(self, by_seat: Efforts<n>) -> Steps<n> {
  proved require 2 <= n <= max_seats
  claim every lane: Lane { @has_no_collision(result, lane) }

  // Each robot that's standing takes just the step that the rules give it.
  claim every lane: Lane {
    if @describes(@positions, lane) and start_apart(@positions, lane) {
      follow_the_rules(@positions, by_seat, result, lane)
    }
  }

  efforts = @sorted_efforts(by_seat)
  steps = @settle_in_order(efforts)
  seated = Steps {
    is_taken: @by_seat(steps.is_taken),
    is_vertical: @by_seat(steps.is_vertical),
    is_onward: @by_seat(steps.is_onward),
  }

  prove every lane: Lane {
    every i in 0..n {
      seated.step(lane, seat_at(@swaps, n, lane, 9, i)) == steps.step(lane, i)
    }
  } by {
    places_undo_seats(@swaps, n, lane, 9)
  }

  prove every lane: Lane {
    if @describes(@positions, lane) and start_apart(@positions, lane) {
      follow_the_rules(@positions, by_seat, seated, lane)
    }
  } by {
    seats_follow_the_rules(self, by_seat, efforts, steps, seated, lane)
  }

  seated
}
