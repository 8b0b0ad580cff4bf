// The four rules of shoving, as README.md words them, for claims to use. None of this is built.
//
// The rules only ever ask what's on a spot, so they can't tell the order of the robots.
part proofs/rules, proofs/fairness, proofs/nibbles

import ./grid { Direction, Square }
import ./shove { Effort }

pub spec data Spot { column: Int, row: Int }

pub spec fn spot_of(square: Square) -> Spot {
  opaque

  claim 0 <= result.column < 16
    and 0 <= result.row < 16
    and square == 16 * result.row + result.column

  Spot { column: Int(square) % 16, row: Int(square) / 16 }
}

pub spec fn Spot.next(self, way: Direction) -> Spot {
  match way {
    :north => Spot { column: @column, row: @row - 1 }
    :east => Spot { column: @column + 1, row: @row }
    :south => Spot { column: @column, row: @row + 1 }
    :west => Spot { column: @column - 1, row: @row }
  }
}

pub spec fn Spot.after(self, step: Direction?) -> Spot {
  if step is some(way) { @next(way) } else { self }
}

pub spec fn right_of(way: Direction) -> Direction {
  match way {
    :north => :east
    :east => :south
    :south => :west
    :west => :north
  }
}

pub spec fn against(way: Direction) -> Direction {
  match way {
    :north => :south
    :east => :west
    :south => :north
    :west => :east
  }
}

pub spec fn is_vertical(way: Direction) -> Bool { way is :north | :south }

pub spec fn Spot.behind(self, way: Direction) -> Spot { @next(against(way)) }

// This covers the platform whether its columns and rows count from 0 or from 1.
pub spec fn Spot.is_in_play(self) -> Bool { 0 <= @column <= 11 and 0 <= @row <= 11 }

// How many spots in play there are from this one on.
pub spec fn Spot.room(self, way: Direction) -> Int {
  match way {
    :north => max(@row + 1, 0)
    :east => max(12 - @column, 0)
    :south => max(12 - @row, 0)
    :west => max(@column + 1, 0)
  }
}

// A crowd is a list of these. One that isn't in play is ignored.
pub spec data Pusher { spot: Spot, effort: Effort }

// The position in the crowd of the robot on a spot, or -1.
pub spec fn find(crowd: [Pusher], spot: Spot) -> Int {
  opaque

  claim -1 <= result < crowd.size
  claim if result >= 0 { crowd[result].spot == spot and spot.is_in_play() }
  claim if result < 0 and spot.is_in_play() {
    every i in 0..crowd.size { crowd[i].spot != spot }
  }

  if spot.is_in_play() { crowd.find_where(robot => robot.spot == spot) else -1 } else { -1 }
}

pub spec fn is_taken(crowd: [Pusher], spot: Spot) -> Bool { find(crowd, spot) >= 0 }

pub spec fn effort_at(crowd: [Pusher], spot: Spot) -> Effort {
  if is_taken(crowd, spot) { crowd[find(crowd, spot)].effort } else { Effort {} }
}

// Whether no two robots are on one spot.
pub spec fn is_spread(crowd: [Pusher]) -> Bool {
  every i in 0..crowd.size {
    if crowd[i].spot.is_in_play() { find(crowd, crowd[i].spot) == i }
  }
}

// A robot that drives this way adds its power to a push. Any other takes its power off.
pub spec fn push_at(crowd: [Pusher], spot: Spot, way: Direction) -> Int {
  opaque

  claim -3 <= result <= 3

  Effort { heading, power } = effort_at(crowd, spot)
  if heading == way { Int(power) } else { -Int(power) }
}

// Crossings: a robot that's driving can't be shoved sideways.
pub spec fn feels(crowd: [Pusher], spot: Spot, way: Direction) -> Bool {
  is_taken(crowd, spot)
    and if effort_at(crowd, spot).heading is some(heading) {
      is_vertical(heading) == is_vertical(way)
    }
}

// The push that a robot passes on, before it's known who gives way.
pub spec fn pressure(crowd: [Pusher], spot: Spot, way: Direction) -> Int {
  opaque

  claim result >= 0
  decreases spot.room(against(way))

  if not feels(crowd, spot, way) { return 0 }
  max(push_at(crowd, spot, way) + pressure(crowd, spot.behind(way), way), 0)
}

pub spec fn net_pressure(crowd: [Pusher], spot: Spot, way: Direction) -> Int {
  (pressure(crowd, spot.behind(way), way) - pressure(crowd, spot.next(way), against(way))).abs()
}

// Any other gives way only along the axis on which the net push on it is greater.
pub spec fn gives_way(crowd: [Pusher], spot: Spot, way: Direction) -> Bool {
  opaque

  claim if result { is_taken(crowd, spot) }

  feels(crowd, spot, way)
    and (effort_at(crowd, spot).heading is not none
      or net_pressure(crowd, spot, way) > net_pressure(crowd, spot, right_of(way)))
}

// Chains: what's left of the push at a robot, of the line of those that give way behind it.
pub spec fn surplus(crowd: [Pusher], spot: Spot, way: Direction) -> Int {
  opaque

  claim 0 <= result <= 3 * spot.room(against(way))
  claim if result > 0 { gives_way(crowd, spot, way) }
  decreases spot.room(against(way))

  if not gives_way(crowd, spot, way) { return 0 }
  max(push_at(crowd, spot, way) + surplus(crowd, spot.behind(way), way), 0)
}

// A chain sets off only if some push is left at every link, up to its front.
pub spec fn sets_off(crowd: [Pusher], spot: Spot, way: Direction) -> Bool {
  opaque

  claim if result { surplus(crowd, spot, way) > 0 }
  decreases spot.room(way)

  if surplus(crowd, spot, way) == 0 { return false }
  if gives_way(crowd, spot.next(way), way) { sets_off(crowd, spot.next(way), way) }
}

// The front of a chain bids its surplus. Those behind it have first call on the squares it leaves.
pub spec fn bid(crowd: [Pusher], spot: Spot, way: Direction) -> Int {
  if gives_way(crowd, spot.next(way), way) { 254 } else { surplus(crowd, spot, way) }
}

// Whether a robot outbids the one, if any, that heads for the same square by going `other`.
pub spec fn beats(crowd: [Pusher], spot: Spot, way: Direction, other: Direction) -> Bool {
  rival = spot.next(way).behind(other)
  other == way
    or not sets_off(crowd, rival, other)
    or bid(crowd, rival, other) < bid(crowd, spot, way)
}

// Standoffs: if several chains want one square, the greatest surplus gets it. In a tie, none does.
pub spec fn wins(crowd: [Pusher], spot: Spot, way: Direction) -> Bool {
  opaque

  claim if result { sets_off(crowd, spot, way) }

  sets_off(crowd, spot, way)
    and beats(crowd, spot, way, :north)
    and beats(crowd, spot, way, :east)
    and beats(crowd, spot, way, :south)
    and beats(crowd, spot, way, :west)
}

pub spec fn winning_way(crowd: [Pusher], spot: Spot) -> Direction? {
  if wins(crowd, spot, :north) { return :north }
  if wins(crowd, spot, :east) { return :east }
  if wins(crowd, spot, :south) { return :south }
  if wins(crowd, spot, :west) { :west } else { none }
}

// Circles: a robot is stopped if it wins no square, or waits for one that's stopped. That takes a
// queue with an end, so a circle isn't.
pub spec fn is_stopped_within(crowd: [Pusher], spot: Spot, queue: Int) -> Bool {
  opaque
  way = winning_way(crowd, spot) else return true
  queue > 0
    and is_taken(crowd, spot.next(way))
    and is_stopped_within(crowd, spot.next(way), queue - 1)
}

pub spec data Queue { length: Int }

pub spec fn is_stopped(crowd: [Pusher], spot: Spot) -> Bool {
  opaque
  any queue: Queue { is_stopped_within(crowd, spot, queue.length) }
}

// The step that the robot on a spot takes.
pub spec fn step(crowd: [Pusher], spot: Spot) -> Direction? {
  if is_stopped(crowd, spot) { none } else { winning_way(crowd, spot) }
}
