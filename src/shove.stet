// Works out where every robot ends up, from the forces that they all apply in one tick.
//
// Robots that touch along a row or a column pass their push on. This module finds the chains whose
// push exceeds their resistance, and the bids module then settles which of those have room to move.
// Each phase reads only what earlier phases wrote, so the order of the robots makes no difference.
part proofs/shove

import ./bids { Auction, Bid, Move }
import ./grid { Direction, Square, next, square_count }
import ./rules { Pusher, Queue, against, find, gives_way, is_spread, sets_off, spot_of }

pub const max_power = 3
pub type Power = u8 where it <= max_power

// What a robot does with its wheels. One with no heading holds its ground with that much power, so
// with no power it rolls freely.
pub data Effort { heading: Direction? = none, power: Power = 0 }

pub data Body { square: Square, effort: Effort }

// Returns what this robot adds to a push in that direction. Resistance is negative.
fn Effort.push(self, direction: Direction) -> Int {
  if @heading == direction { Int(@power) } else { -Int(@power) }
}

// The set of axes along which a square passes a push on. An empty square has none.
type Axes = u8
const no_axis: Axes = 0
const vertical: Axes = 1
const horizontal: Axes = 2
const both_axes = vertical | horizontal

table axis_of(direction: Direction) -> Axes {
  :north or :south => vertical
  :east or :west   => horizontal
}

// Robots that touch in a line, and by how much their push exceeds their resistance.
data Chain { length: Int, surplus: Int }

// The rest of a chain outbids any other robot for the square that its next member leaves.
const following: Bid = bids.staying - 1

// These tables are scratch space, indexed by square. The two of axes are empty between ticks.
pub type Referee {
  efforts: [Effort; square_count],
  feels: [Axes; square_count],   // the axes on which a robot feels a push
  yields: [Axes; square_count],  // the one axis, if any, on which it can be moved
  intended: [Move; square_count],
  auction: Auction,
}

pub fn Referee.new() -> Referee {
  claim result.is_clear()

  Referee {
    efforts: [Effort {}; square_count],
    feels: [no_axis; square_count],
    yields: [no_axis; square_count],
    intended: [Move.stay(0); square_count],
    auction: Auction.new(),
  }
}

pub spec fn Referee.is_clear(self) -> Bool {
  every square: Square { @feels[square] == no_axis and @yields[square] == no_axis }
}

// Whether the bodies are on different squares of the platform.
pub spec fn are_placed(bodies: [Body]) -> Bool {
  (every i in 0..bodies.size { is_placed(bodies[i].square) }) and every i in 0..bodies.size {
    every j in 0..i { bodies[i].square != bodies[j].square }
  }
}

pub spec fn is_placed(square: Square) -> Bool {
  1 <= spot_of(square).column <= grid.side and 1 <= spot_of(square).row <= grid.side
}

pub spec fn crowd_of(bodies: [Body]) -> [Pusher] {
  opaque

  claim result.size == bodies.size and every i in 0..bodies.size {
    result[i].spot == spot_of(bodies[i].square) and result[i].effort == bodies[i].effort
  }

  bodies.map(body => Pusher { spot: spot_of(body.square), effort: body.effort })
}

// Replaces `moves` with one move for each body.
pub fn Referee.settle(edit self, bodies: [Body], edit moves: List<Move>) {
  proved require @is_clear() and are_placed(bodies)
  claim never panics
  claim @is_clear() and moves.size == bodies.size and bids.end_apart(moves)

  // Each robot takes just the step that the rules give it.
  claim every i in 0..bodies.size {
    spot_of(moves[i].to)
      == spot_of(bodies[i].square).after(rules.step(crowd_of(bodies), spot_of(bodies[i].square)))
  }

  @note_efforts(bodies)
  @note_yielding(bodies)
  @propose_chains(bodies)
  @collect(bodies, edit moves)
  spec intended = moves
  @auction.settle(edit moves)
  prove every queue: Queue {
    if bids.only_stuck_stay(moves, intended, queue.length) { follow_the_rules(bodies, moves) }
  } by {
    auction_follows_the_rules(bodies, intended, moves, queue.length)
  }
}

inline fn Referee.note_efforts(edit self, bodies: [Body]) {
  proved require @is_clear() and is_crowd(bodies)
  claim @has_efforts(crowd_of(bodies), bodies.size)
  claim every i in 0..bodies.size { @intended[bodies[i].square] == Move.stay(bodies[i].square) }

  for body in bodies {
    @efforts[body.square] = body.effort
    @feels[body.square] = felt_axes(body.effort)
    @intended[body.square] = Move.stay(body.square)
  }
}

fn felt_axes(effort: Effort) -> Axes { effort.heading.map(axis_of) else both_axes }

inline fn Referee.note_yielding(edit self, bodies: [Body]) {
  proved require is_crowd(bodies) and @has_efforts(crowd_of(bodies), bodies.size)
  proved require every square: Square { @yields[square] == no_axis }
  claim has_yielding(@yields, crowd_of(bodies), bodies.size)

  for body in bodies {
    @yields[body.square] = @yielding_axis(body, proof_only(crowd_of(bodies)))
  }
}

// A robot that drives can only move along its own line. Any other gives way along the axis on which
// it's pushed harder, so no robot is ever in two chains.
fn Referee.yielding_axis(self, body: Body, crowd: ProofOnly<[Pusher]>) -> Axes {
  proved require @has_efforts(crowd, crowd.size) and is_on_the_platform(crowd)
  proved require rules.is_taken(crowd, spot_of(body.square))
    and rules.effort_at(crowd, spot_of(body.square)) == body.effort
  claim never panics
  claim result == yielding_axis_at(crowd, body.square)

  if body.effort.heading is some(heading) { return axis_of(heading) }
  down = (@pressure(body.square, :south, crowd) - @pressure(body.square, :north, crowd)).abs()
  across = (@pressure(body.square, :east, crowd) - @pressure(body.square, :west, crowd)).abs()
  if down > across { vertical } else if across > down { horizontal } else { no_axis }
}

// Returns the push that reaches a square from behind.
fn Referee.pressure(self, square: Square, direction: Direction, crowd: ProofOnly<[Pusher]>) -> Int {
  proved require @has_efforts(crowd, crowd.size) and is_on_the_platform(crowd) and is_placed(square)
  claim never panics
  claim result == rules.pressure(crowd, spot_of(square).behind(direction), direction)
    and result < 50

  back = next(square, direction.opposite())
  proof feeling_carries_pressure(self, crowd, back, direction)
  strongest_chain(@efforts, @feels, back, direction).surplus
}

inline fn Referee.propose_chains(edit self, bodies: [Body]) {
  proved require is_crowd(bodies) and @is_ready(crowd_of(bodies))
  proved require every i in 0..bodies.size {
    @intended[bodies[i].square] == Move.stay(bodies[i].square)
  }

  claim every i in 0..bodies.size {
    is_plan(@intended[bodies[i].square], crowd_of(bodies), bodies[i].square)
  }

  spec crowd = crowd_of(bodies)
  for i, body in bodies {
    invariant every square: Square {
      every way: Direction {
        if find(crowd, spot_of(square)) < i and leads(crowd, square, way) {
          is_going(@intended, square)
        }
      }
    }

    if @yields[body.square] == no_axis { continue }
    forward: Direction = if @yields[body.square] == vertical { :south } else { :east }
    @propose_chain(body.square, forward, proof_only(crowd))
    @propose_chain(body.square, forward.opposite(), proof_only(crowd))
  }

  prove every i in 0..bodies.size {
    is_plan(@intended[bodies[i].square], crowd, bodies[i].square)
  } by {
    all_chains_are_planned(@intended, crowd, bodies[i].square)
  }
}

// If the robot on `front` leads a chain, records the moves that the chain intends.
fn Referee.propose_chain(
  edit self,
  front: Square,
  direction: Direction,
  crowd: ProofOnly<[Pusher]>,
) {
  proved require @is_ready(crowd) and is_on_the_platform(crowd) and is_placed(front)
  proved require is_sound(@intended, crowd) and has_whole_chains(@intended, crowd)
  claim never panics
  claim is_sound(@intended, crowd) and has_whole_chains(@intended, crowd)
  claim every square: Square {
    if is_going(old @intended, square) { is_going(@intended, square) }
  }

  claim if leads(crowd, front, direction) { is_going(@intended, front) }

  ahead = next(front, direction)
  proof yielding_is_giving_way(@yields, crowd, ahead, direction)
  if @yields[ahead] == axis_of(direction) { return }
  proof yielding_carries_surplus(self, crowd, front, direction)
  chain = strongest_chain(@efforts, @yields, front, direction)
  var square = front
  for place in 0..chain.length {
    invariant square == behind(front, direction, place)
    invariant rules.surplus(crowd, spot_of(square), direction)
      == chain.surplus - net_push(@efforts, front, direction, place)
    invariant if place > 0 {
      sets_off(crowd, spot_of(square).next(direction), direction) and is_going(@intended, front)
    }

    invariant is_sound(@intended, crowd) and has_whole_chains_but(@intended, crowd, square)
    invariant if place == 0 { has_whole_chains(@intended, crowd) }

    prove rules.surplus(crowd, spot_of(square), direction) > 0 and is_placed(square)
    prove sets_off(crowd, spot_of(square), direction)
    prove @efforts[square].push(direction) == rules.push_at(crowd, spot_of(square), direction)
    spec before = @intended
    bid = if place == 0 { Bid(chain.surplus) } else { following }
    @intended[square] = Move { from: square, to: next(square, direction), bid }
    back = next(square, direction.opposite())
    proof chain_grows(before, @intended, crowd, square, back, direction)
    square = back
  }
}

// Lists the intended moves, and leaves the tables clear.
inline fn Referee.collect(edit self, bodies: [Body], edit moves: List<Move>) {
  proved require @is_ready(crowd_of(bodies))
  claim @is_clear() and moves.size == bodies.size
  claim every i in 0..bodies.size { moves[i] == @intended[bodies[i].square] }

  moves.clear()
  for i, body in bodies {
    invariant every square: Square {
      if find(crowd_of(bodies), spot_of(square)) < i {
        @feels[square] == no_axis and @yields[square] == no_axis
      }
    }

    moves.push(@intended[body.square])
    @feels[body.square] = no_axis
    @yields[body.square] = no_axis
  }
}

// The square that's `count` steps behind `front`.
spec fn behind(front: Square, direction: Direction, count: Int) -> Int {
  front
    - count * match direction {
      :north => -16
      :east => 1
      :south => 16
      :west => -1
    }
}

// The push of the `count` robots that end at `front`, less their resistance.
spec fn net_push(efforts: [Effort], front: Square, direction: Direction, count: Int) -> Int {
  if count <= 0 { return 0 }
  effort = efforts.get(behind(front, direction, count - 1)) else Effort {}
  net_push(efforts, front, direction, count - 1)
    + if effort.heading == direction { Int(effort.power) } else { -Int(effort.power) }
}

// Of the chains that end at `front`, returns the shortest one with the greatest surplus. That's the
// one in which the push exceeds the resistance at every link. It's empty if none has a surplus.
fn strongest_chain(
  efforts: [Effort; square_count],
  axes: [Axes; square_count],
  front: Square,
  direction: Direction,
) -> Chain {
  proved require every square: Square {
    if axes[square] != no_axis { is_placed(square) }
  }

  claim never panics
  claim result.surplus == carried(efforts, axes, front, direction) and 0 <= result.surplus < 50

  // The push that reaches each member exceeds the resistance up to it. `propose_chain` needs these.
  claim result.surplus == net_push(efforts, front, direction, result.length)
  claim every ahead in 0..result.length {
    result.surplus - net_push(efforts, front, direction, ahead) > 0
  }

  var best = Chain { length: 0, surplus: 0 }, chain = best, square = front
  while axes[square] & axis_of(direction) != 0 {
    invariant 0 <= best.length <= chain.length and square == behind(front, direction, chain.length)
    invariant -3 * chain.length <= chain.surplus <= 3 * chain.length
      and 0 <= best.surplus <= 3 * chain.length
    invariant chain.length + spot_of(square).room(against(direction)) <= 16
    invariant carried(efforts, axes, front, direction)
      == max(best.surplus, chain.surplus + carried(efforts, axes, square, direction))
    invariant chain.surplus == net_push(efforts, front, direction, chain.length)
    invariant every n in 0..=chain.length { net_push(efforts, front, direction, n) <= best.surplus }

    decreases if direction is :south | :east { Int(square) } else { 255 - square }

    chain.length += 1
    chain.surplus += efforts[square].push(direction)
    if chain.surplus > best.surplus { best = chain }
    square = next(square, direction.opposite())
  }

  best
}
