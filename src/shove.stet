// Works out where every robot ends up, from the forces that they all apply in one tick.
//
// Robots that touch along a row or a column pass their push on. This module finds the chains whose
// push exceeds their resistance, and the bids module then settles which of those have room to move.
// Each phase reads only what earlier phases wrote, so the order of the robots makes no difference.
import ./bids { Auction, Bid, Move }
import ./grid { Direction, Square, next, square_count }

pub const max_power = 3
pub type Power = u8 where it <= max_power

// What a robot does with its wheels. One with no heading holds its ground with that much power, so
// with no power it rolls freely.
pub data Effort { heading: Direction? = none, power: Power = 0 }

pub data Body { square: Square, effort: Effort }

// Returns what this robot adds to a push in that direction. Resistance is negative.
fn Effort.push(self, direction: Direction) -> Int {
  if @heading == direction { Int(@power) } else { -Int(@power) }
}

// The set of axes along which a square passes a push on. An empty square has none.
type Axes = u8
const no_axis: Axes = 0
const vertical: Axes = 1
const horizontal: Axes = 2
const both_axes = vertical | horizontal

table axis_of(direction: Direction) -> Axes {
  :north or :south => vertical
  :east or :west   => horizontal
}

// Robots that touch in a line, and by how much their push exceeds their resistance.
data Chain { length: Int, surplus: Int }

// The rest of a chain outbids any other robot for the square that its next member leaves.
const following: Bid = bids.staying - 1

// These tables are scratch space, indexed by square. The two of axes are empty between ticks.
pub type Referee {
  efforts: [Effort; square_count],
  feels: [Axes; square_count],   // the axes on which a robot feels a push
  yields: [Axes; square_count],  // the one axis, if any, on which it can be moved
  intended: [Move; square_count],
  auction: Auction,
}

pub fn Referee.new() -> Referee {
  Referee {
    efforts: [Effort {}; square_count],
    feels: [no_axis; square_count],
    yields: [no_axis; square_count],
    intended: [Move.stay(0); square_count],
    auction: Auction.new(),
  }
}

// Replaces `moves` with one move for each body. The bodies have to be on different squares of the
// platform.
pub fn Referee.settle(edit self, bodies: [Body], edit moves: List<Move>) {
  claim moves.size == bodies.size and bids.end_apart(moves)

  for body in bodies {
    @efforts[body.square] = body.effort
    @feels[body.square] = body.effort.heading.map(axis_of) else both_axes
    @intended[body.square] = Move.stay(body.square)
  }

  for body in bodies { @yields[body.square] = @yielding_axis(body) }

  for body in bodies {
    if @yields[body.square] == no_axis { continue }
    forward: Direction = if @yields[body.square] == vertical { :south } else { :east }
    @propose_chain(body.square, forward)
    @propose_chain(body.square, forward.opposite())
  }

  moves.clear()
  for body in bodies {
    moves.push(@intended[body.square])
    @feels[body.square] = no_axis
    @yields[body.square] = no_axis
  }

  @auction.settle(edit moves)
}

// A robot that drives can only move along its own line. Any other gives way along the axis on which
// it's pushed harder, so no robot is ever in two chains.
fn Referee.yielding_axis(self, body: Body) -> Axes {
  if body.effort.heading is some(heading) { return axis_of(heading) }
  down = (@pressure(body.square, :south) - @pressure(body.square, :north)).abs()
  across = (@pressure(body.square, :east) - @pressure(body.square, :west)).abs()
  if down > across { vertical } else if across > down { horizontal } else { no_axis }
}

// Returns the push that reaches a square from behind.
fn Referee.pressure(self, square: Square, direction: Direction) -> Int {
  strongest_chain(@efforts, @feels, next(square, direction.opposite()), direction).surplus
}

// If the robot on `front` leads a chain, records the moves that the chain intends.
fn Referee.propose_chain(edit self, front: Square, direction: Direction) {
  if @yields[next(front, direction)] == axis_of(direction) { return }
  chain = strongest_chain(@efforts, @yields, front, direction)
  var square = front
  for place in 0..chain.length {
    bid = if place == 0 { Bid(chain.surplus) } else { following }
    @intended[square] = Move { from: square, to: next(square, direction), bid }
    square = next(square, direction.opposite())
  }
}

// The square that's `count` steps behind `front`.
spec fn behind(front: Square, direction: Direction, count: Int) -> Int {
  front
    - count * match direction {
      :north => -16
      :east => 1
      :south => 16
      :west => -1
    }
}

// The push of the `count` robots that end at `front`, less their resistance.
spec fn net_push(efforts: [Effort], front: Square, direction: Direction, count: Int) -> Int {
  if count <= 0 { return 0 }
  effort = efforts.get(behind(front, direction, count - 1)) else Effort {}
  net_push(efforts, front, direction, count - 1)
    + if effort.heading == direction { Int(effort.power) } else { -Int(effort.power) }
}

// Of the chains that end at `front`, returns the shortest one with the greatest surplus. That's the
// one in which the push exceeds the resistance at every link. It's empty if none has a surplus.
fn strongest_chain(
  efforts: [Effort; square_count],
  axes: [Axes; square_count],
  front: Square,
  direction: Direction,
) -> Chain {
  claim result.surplus == net_push(efforts, front, direction, result.length)

  // The chain has no gaps, and the push that reaches each member exceeds the resistance up to it.
  claim every ahead in 0..result.length {
    (axes.get(behind(front, direction, ahead)) else no_axis) != no_axis
      and result.surplus - net_push(efforts, front, direction, ahead) > 0
  }

  // No other chain that ends here has a greater surplus, so one that could move isn't overlooked.
  claim every length in 0..=grid.side {
    if every n in 0..length {
      (axes.get(behind(front, direction, n)) else no_axis) & axis_of(direction) != 0
    } {
      net_push(efforts, front, direction, length) <= result.surplus
    }
  }

  var best = Chain { length: 0, surplus: 0 }, chain = best, square = front
  while axes[square] & axis_of(direction) != 0 {
    invariant 0 <= best.length <= chain.length and square == behind(front, direction, chain.length)
    invariant chain.surplus == net_push(efforts, front, direction, chain.length)
    invariant every n in 0..chain.length {
      (axes.get(behind(front, direction, n)) else no_axis) != no_axis
    }

    invariant every n in 0..=chain.length { net_push(efforts, front, direction, n) <= best.surplus }

    decreases if direction is :south | :east { Int(square) } else { 255 - square }

    chain.length += 1
    chain.surplus += efforts[square].push(direction)
    if chain.surplus > best.surplus { best = chain }
    square = next(square, direction.opposite())
  }

  best
}
