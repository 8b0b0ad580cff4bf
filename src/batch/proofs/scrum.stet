// The terms and lemmas of the proof that a scrum's steps keep its robots apart.
part of scrum

// Where a robot is, in one lane.
pub spec fn Position.spot(self, lane: Lane) -> Spot {
  opaque

  claim 0 <= result.column < 16 and 0 <= result.row < 16

  Spot { column: nibble_in(@column, lane), row: nibble_in(@row, lane) }
}

spec fn first_of(e: Int) -> Int {
  match e {
    0 | 2 | 5 => 0
    3 | 4 | 7 => 1
    1 | 6 => 2
    else => 3
  }
}

spec fn second_of(e: Int) -> Int {
  match e {
    0 => 1
    2 | 4 | 7 => 2
    1 | 3 => 3
    else => 4
  }
}

spec fn is_used(n: Int, e: Int) -> Bool { n == max_seats or (e < 5 and second_of(e) < n) }

// The place that an exchange swaps with place i.
spec fn partner(e: Int, is_swap: Bool, i: Int) -> Int {
  if is_swap and i == first_of(e) { return second_of(e) }
  if is_swap and i == second_of(e) { first_of(e) } else { i }
}

// The seat that's in place i after the first `done` exchanges.
spec fn seat_at(swaps: [Row; 9], n: Int, lane: Lane, done: Int, i: Int) -> Int {
  claim if 0 <= i < n { 0 <= result < n }

  if done <= 0 or done > 9 { return i }
  is_swap = is_used(n, done - 1) and is_in(swaps[done - 1], lane)
  seat_at(swaps, n, lane, done - 1, partner(done - 1, is_swap, i))
}

// The place that a seat is in after them.
spec fn place_of(swaps: [Row; 9], n: Int, lane: Lane, done: Int, seat: Int) -> Int {
  claim if 0 <= seat < n { 0 <= result < n }

  if done <= 0 or done > 9 { return seat }
  is_swap = is_used(n, done - 1) and is_in(swaps[done - 1], lane)
  partner(done - 1, is_swap, place_of(swaps, n, lane, done - 1, seat))
}

proof fn places_undo_seats(swaps: [Row; 9], n: Int, lane: Lane, done: Int) {
  require 0 <= done <= 9
  claim every i in 0..n {
    place_of(swaps, n, lane, done, seat_at(swaps, n, lane, done, i)) == i
  }

  claim every i in 0..n {
    seat_at(swaps, n, lane, done, place_of(swaps, n, lane, done, i)) == i
  }

  if done > 0 { places_undo_seats(swaps, n, lane, done - 1) }
}

proof fn later_swaps_are_ignored(a: [Row; 9], b: [Row; 9], n: Int, lane: Lane, done: Int) {
  require 0 <= done <= 9, every e in 0..done { a[e] == b[e] }
  claim every i in 0..n { seat_at(a, n, lane, done, i) == seat_at(b, n, lane, done, i) }

  if done > 0 { later_swaps_are_ignored(a, b, n, lane, done - 1) }
}

// A place with no robot counts as coming after every square.
spec fn order_at(positions: [Position], lane: Lane, i: Int) -> Int {
  if 0 <= i < positions.size { positions[i].spot(lane).order() } else { 256 }
}

// What the first `done` exchanges have made true of five numbers.
spec fn is_ordered_after(done: Int, a: Int, b: Int, c: Int, d: Int, e: Int) -> Bool {
  match done {
    0 => true
    1 => a <= b
    2 => a <= b and c <= d
    3 => a <= b and a <= c and a <= d and (c <= b or c <= d)
    4 => a <= b <= d and a <= c <= d
    5 => a <= b <= c <= d
    6 => a <= b <= c <= d and a <= e
    7 => a <= b <= d and a <= c <= d and b <= e and c <= e
    8 => a <= b <= c <= d and c <= e
    else => a <= b <= c <= d <= e
  }
}

spec fn is_sorted_after(positions: [Position], lane: Lane, done: Int) -> Bool {
  is_ordered_after(
    if positions.size < max_seats and done >= 5 { 9 } else { done },
    order_at(positions, lane, 0),
    order_at(positions, lane, 1),
    order_at(positions, lane, 2),
    order_at(positions, lane, 3),
    order_at(positions, lane, 4),
  )
}

// Whether the edges from place i to place j are those of robots on these spots.
spec fn Scrum.relates<n>(self, lane: Lane, i: Int, j: Int, a: Spot, b: Spot) -> Bool {
  0 <= i < j < n
    and (if j == i + 1 { is_in(@east[i][j], lane) == a.leads_to(b, 1, 0) })
    and (if j <= i + 2 { is_in(@two_east[i][j], lane) == a.leads_to(b, 2, 0) })
    and is_in(@south[i][j], lane) == a.leads_to(b, 0, 1)
    and is_in(@two_south[i][j], lane) == a.leads_to(b, 0, 2)
    and is_in(@southeast[i][j], lane) == a.leads_to(b, 1, 1)
    and is_in(@southwest[i][j], lane) == a.leads_to(b, 15, 1)
}

spec fn Scrum.spot_at<n>(self, by_seat: [Position; n], lane: Lane, i: Int) -> Spot {
  if 0 <= i < n {
    by_seat[seat_at(@swaps, n, lane, 9, i)].spot(lane)
  } else {
    Spot { column: 0, row: 0 }
  }
}

// Whether this is the survey of robots in these positions.
pub spec fn Scrum.describes<n>(self, by_seat: [Position; n], lane: Lane) -> Bool {
  every j in 0..n {
    every i in 0..j {
      @spot_at(by_seat, lane, i).order() <= @spot_at(by_seat, lane, j).order()
        and @relates(lane, i, j, @spot_at(by_seat, lane, i), @spot_at(by_seat, lane, j))
    }
  }
}

proof fn bits_decide_nibble(number: Nibble, lane: Lane, value: u8) {
  require value < 16
  claim lanes.has_bits_of(number, lane, value, 0) == (nibble_in(number, lane) == value)
}

spec fn low_bits(number: Nibble, lane: Lane, bits: Int) -> Int {
  bit_in(number[0], lane)
    + (if bits > 1 { 2 * bit_in(number[1], lane) } else { 0 })
    + (if bits > 2 { 4 * bit_in(number[2], lane) } else { 0 })
    + (if bits > 3 { 8 * bit_in(number[3], lane) } else { 0 })
}

// Whether robot i's row has this lane.
spec fn has_at(rows: [Row], i: Int, lane: Lane) -> Bool {
  0 <= i < rows.size and is_in(rows[i], lane)
}

spec fn has_edge<n>(edges: Edges<n>, i: Int, j: Int, lane: Lane) -> Bool {
  0 <= i < n and 0 <= j < n and is_in(edges[i][j], lane)
}

// What one robot does in one lane.
pub spec fn way_of(is_taken: Row, is_vertical: Row, is_onward: Row, lane: Lane) -> Direction? {
  if not is_in(is_taken, lane) { return none }
  if is_in(is_vertical, lane) {
    if is_in(is_onward, lane) { :south } else { :north }
  } else {
    if is_in(is_onward, lane) { :east } else { :west }
  }
}

pub spec fn Steps.step<n>(self, lane: Lane, i: Int) -> Direction? {
  if 0 <= i < n { way_of(@is_taken[i], @is_vertical[i], @is_onward[i], lane) } else { none }
}

spec fn Moves.intends<n>(self, lane: Lane, i: Int, step: Direction?) -> Bool {
  match step {
    none => true
    some(:north) => has_at(@north, i, lane)
    some(:east) => has_at(@east, i, lane)
    some(:south) => has_at(@south, i, lane)
    some(:west) => has_at(@west, i, lane)
  }
}

spec fn Moves.keeps_to_one_axis<n>(self, lane: Lane, i: Int) -> Bool {
  not ((has_at(@north, i, lane) or has_at(@south, i, lane))
    and (has_at(@east, i, lane) or has_at(@west, i, lane)))
}

spec fn Moves.goes<n>(self, lane: Lane, i: Int) -> Bool {
  has_at(@north, i, lane)
    or has_at(@south, i, lane)
    or has_at(@east, i, lane)
    or has_at(@west, i, lane)
}

spec fn Steps.follows<n>(self, moves: Moves<n>, lane: Lane, i: Int) -> Bool {
  has_at(@is_vertical, i, lane) == (has_at(moves.north, i, lane) or has_at(moves.south, i, lane))
    and has_at(@is_onward, i, lane) == (has_at(moves.east, i, lane) or has_at(moves.south, i, lane))
}

spec fn Scrum.would_meet<n>(self, moves: Moves<n>, lane: Lane, i: Int, j: Int) -> Bool {
  opaque
  Moves { north, east, south, west, .. } = moves
  (has_edge(@two_south, i, j, lane) and has_at(south, i, lane) and has_at(north, j, lane))
    or (j <= i + 2
      and has_edge(@two_east, i, j, lane)
      and has_at(east, i, lane)
      and has_at(west, j, lane))
    or (has_edge(@southeast, i, j, lane) and has_at(east, i, lane) and has_at(north, j, lane))
    or (has_edge(@southeast, i, j, lane) and has_at(south, i, lane) and has_at(west, j, lane))
    or (has_edge(@southwest, i, j, lane) and has_at(west, i, lane) and has_at(north, j, lane))
    or (has_edge(@southwest, i, j, lane) and has_at(south, i, lane) and has_at(east, j, lane))
}

spec fn Scrum.would_enter<n>(self, moves: Moves<n>, lane: Lane, i: Int, j: Int) -> Bool {
  opaque
  (i < j and has_edge(@south, i, j, lane) and has_at(moves.south, i, lane))
    or (i >= j and has_edge(@south, j, i, lane) and has_at(moves.north, i, lane))
    or (j == i + 1 and has_edge(@east, i, j, lane) and has_at(moves.east, i, lane))
    or (i == j + 1 and has_edge(@east, j, i, lane) and has_at(moves.west, i, lane))
}

spec fn Moves.bid<n>(self, lane: Lane, i: Int) -> Int {
  if 0 <= i < n { low_bits(@bids[i], lane, push_bits(n - 1)) } else { 0 }
}

spec fn Scrum.only_winner_goes<n>(
  self,
  moves: Moves<n>,
  is_taken: [Row; n],
  lane: Lane,
  i: Int,
  j: Int,
) -> Bool {
  if @would_meet(moves, lane, i, j) {
    (if has_at(is_taken, i, lane) { moves.bid(lane, i) > moves.bid(lane, j) })
      and (if has_at(is_taken, j, lane) { moves.bid(lane, j) > moves.bid(lane, i) })
  }
}

spec fn only_stops<n>(is_taken: [Row; n], before: [Row; n], lane: Lane) -> Bool {
  every i in 0..n {
    if is_in(is_taken[i], lane) { is_in(before[i], lane) }
  }
}

// Whether none of the first `count` robots stays in robot i's way.
spec fn Scrum.has_room<n>(
  self,
  moves: Moves<n>,
  is_taken: [Row; n],
  lane: Lane,
  i: Int,
  count: Int,
) -> Bool {
  every j in 0..min(count, n) {
    if j != i and @would_enter(moves, lane, i, j) { is_in(is_taken[j], lane) }
  }
}

spec fn Scrum.nobody_is_blocked<n>(self, moves: Moves<n>, is_taken: [Row; n], lane: Lane) -> Bool {
  every i in 0..n {
    if is_in(is_taken[i], lane) { @has_room(moves, is_taken, lane, i, n) }
  }
}

// A pass has stopped those of the first `count` robots that were blocked, and stops nobody if none
// was.
spec fn Scrum.is_pass<n>(
  self,
  moves: Moves<n>,
  before: [Row; n],
  after: [Row; n],
  lane: Lane,
  count: Int,
) -> Bool {
  only_stops(after, before, lane)
    and (every i in 0..min(count, n) {
      if is_in(after[i], lane) { @has_room(moves, before, lane, i, n) }
    })
    and (if @nobody_is_blocked(moves, before, lane) { only_stops(before, after, lane) })
}

spec fn stays(is_taken: [Row], lane: Lane, i: Int) -> Int {
  if 0 <= i < is_taken.size and not is_in(is_taken[i], lane) { 1 } else { 0 }
}

spec fn staying(is_taken: [Row], lane: Lane) -> Int {
  stays(is_taken, lane, 0)
    + stays(is_taken, lane, 1)
    + stays(is_taken, lane, 2)
    + stays(is_taken, lane, 3)
    + stays(is_taken, lane, 4)
}

proof fn blocking_takes_two<n>(scrum: Scrum<n>, moves: Moves<n>, is_taken: [Row; n], lane: Lane) {
  about scrum.nobody_is_blocked(moves, is_taken, lane)

  require n <= max_seats

  claim scrum.nobody_is_blocked(moves, is_taken, lane) or 0 < staying(is_taken, lane) < n
}

// Whether, going by the edges, robots i and j would end on one square after these steps.
spec fn Scrum.would_collide<n>(
  self,
  lane: Lane,
  i: Int,
  j: Int,
  a: Direction?,
  b: Direction?,
) -> Bool {
  opaque
  match (a, b) {
    (some(:south), none) | (none, some(:north)) => has_edge(@south, i, j, lane)
    (some(:east), none) | (none, some(:west)) => j == i + 1 and has_edge(@east, i, j, lane)
    (some(:south), some(:north)) => has_edge(@two_south, i, j, lane)
    (some(:east), some(:west)) => j <= i + 2 and has_edge(@two_east, i, j, lane)
    (some(:east), some(:north)) | (some(:south), some(:west)) => has_edge(@southeast, i, j, lane)
    (some(:west), some(:north)) | (some(:south), some(:east)) => has_edge(@southwest, i, j, lane)
    else => false
  }
}

proof fn pair_is_safe<n>(
  scrum: Scrum<n>,
  moves: Moves<n>,
  steps: Steps<n>,
  lane: Lane,
  i: Int,
  j: Int,
) {
  require 0 <= i < j < n
  require moves.intends(lane, i, steps.step(lane, i)), moves.intends(lane, j, steps.step(lane, j))
  require scrum.only_winner_goes(moves, steps.is_taken, lane, i, j)
  require scrum.nobody_is_blocked(moves, steps.is_taken, lane)
  claim not scrum.would_collide(lane, i, j, steps.step(lane, i), steps.step(lane, j))
}

pub spec fn Scrum.has_no_collision<n>(self, steps: Steps<n>, lane: Lane) -> Bool {
  every j in 0..n {
    every i in 0..j {
      not @would_collide(
        lane,
        i,
        j,
        steps.step(lane, seat_at(@swaps, n, lane, 9, i)),
        steps.step(lane, seat_at(@swaps, n, lane, 9, j)),
      )
    }
  }
}

// Whether the robots that are standing are on different squares of the platform.
pub spec fn start_apart<n>(positions: [Position; n], lane: Lane) -> Bool {
  (every a in 0..n { positions[a].spot(lane).is_valid() }) and every a in 0..n {
    every b in 0..n {
      if a != b and positions[a].spot(lane).is_standing() {
        positions[a].spot(lane) != positions[b].spot(lane)
      }
    }
  }
}

// Whether they still are after these steps, counting the squares just off it too.
pub spec fn end_apart<n>(positions: [Position; n], steps: Steps<n>, lane: Lane) -> Bool {
  every a in 0..n {
    every b in 0..n {
      if a != b
          and positions[a].spot(lane).is_standing()
          and positions[b].spot(lane).is_standing() {
        positions[a].spot(lane).after(steps.step(lane, a))
          != positions[b].spot(lane).after(steps.step(lane, b))
      }
    }
  }
}

// Each robot that's standing is at least one square later in reading order than the one before it.
proof fn places_are_spread<n>(
  scrum: Scrum<n>,
  positions: [Position; n],
  lane: Lane,
  i: Int,
  j: Int,
) {
  require 0 <= i <= j < n, scrum.describes(positions, lane), start_apart(positions, lane)
  require scrum.spot_at(positions, lane, j).is_standing()
  claim scrum.spot_at(positions, lane, j).order() - scrum.spot_at(positions, lane, i).order()
    >= j - i
  decreases j - i

  if i < j {
    places_undo_seats(scrum.swaps, n, lane, 9)
    prove scrum.spot_at(positions, lane, j - 1) != scrum.spot_at(positions, lane, j)
    prove scrum.spot_at(positions, lane, j - 1).order() <= scrum.spot_at(positions, lane, j).order()
    places_are_spread(scrum, positions, lane, i, j - 1)
  }
}

proof fn edges_show_collisions<n>(
  scrum: Scrum<n>,
  lane: Lane,
  i: Int,
  j: Int,
  a: Spot,
  b: Spot,
  first: Direction?,
  second: Direction?,
) {
  require scrum.relates(lane, i, j, a, b), b.order() - a.order() >= j - i
  require a.is_within(10), b.is_within(10)
  claim if a.after(first) == b.after(second) { scrum.would_collide(lane, i, j, first, second) }
}

proof fn two_end_apart<n>(
  scrum: Scrum<n>,
  positions: [Position; n],
  steps: Steps<n>,
  lane: Lane,
  a: Int,
  b: Int,
) {
  require 0 <= a < n,
    0 <= b < n,
    scrum.describes(positions, lane),
    scrum.has_no_collision(steps, lane),
    start_apart(positions, lane)
  require positions[a].spot(lane).is_standing(), positions[b].spot(lane).is_standing()
  require place_of(scrum.swaps, n, lane, 9, a) <= place_of(scrum.swaps, n, lane, 9, b), a != b
  claim positions[a].spot(lane).after(steps.step(lane, a))
    != positions[b].spot(lane).after(steps.step(lane, b))

  (i, j) = (place_of(scrum.swaps, n, lane, 9, a), place_of(scrum.swaps, n, lane, 9, b))
  places_undo_seats(scrum.swaps, n, lane, 9)
  prove seat_at(scrum.swaps, n, lane, 9, i) == a and seat_at(scrum.swaps, n, lane, 9, j) == b
  places_are_spread(scrum, positions, lane, i, j)
  prove scrum.relates(
    lane,
    i,
    j,
    scrum.spot_at(positions, lane, i),
    scrum.spot_at(positions, lane, j),
  )
  edges_show_collisions(
    scrum,
    lane,
    i,
    j,
    positions[a].spot(lane),
    positions[b].spot(lane),
    steps.step(lane, a),
    steps.step(lane, b),
  )
}

// The survey of some positions, and steps that it has settled, never put two robots on one square.
pub proof fn keeps_apart<n>(
  scrum: Scrum<n>,
  positions: [Position; n],
  steps: Steps<n>,
  lane: Lane,
) {
  require scrum.describes(positions, lane),
    scrum.has_no_collision(steps, lane),
    start_apart(positions, lane)
  claim end_apart(positions, steps, lane)

  prove every a in 0..n {
    every b in 0..n {
      if a != b
          and positions[a].spot(lane).is_standing()
          and positions[b].spot(lane).is_standing() {
        positions[a].spot(lane).after(steps.step(lane, a))
          != positions[b].spot(lane).after(steps.step(lane, b))
      }
    }
  } by {
    if place_of(scrum.swaps, n, lane, 9, a) <= place_of(scrum.swaps, n, lane, 9, b) {
      two_end_apart(scrum, positions, steps, lane, a, b)
    } else {
      two_end_apart(scrum, positions, steps, lane, b, a)
    }
  }
}
