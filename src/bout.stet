// A bout, one tick at a time. Every robot senses and acts before any of them moves.
part proofs/bout

import ./bids { Move }
import ./grid { Direction, Radius, Square, is_on_platform, next, square_count, steps_to_edge }
import ./processor { Program, Readings }
import ./robot { Place, Robot }
import ./rules { Spot, View, spot_of }
import ./shove { Body, Referee }

// The outer ring crumbles at the end of every tick that's a multiple of this. After `last_tick`
// there's room for only one robot.
pub const ticks_per_ring = 20
pub const last_tick = ticks_per_ring * grid.full_radius

pub type Tick = Int where 0 <= it <= last_tick

pub fn radius_after(tick: Tick) -> Radius { grid.full_radius - tick / ticks_per_ring }

pub data Fall { robot: Robot, tick: Tick }

pub type Bout {
  pub readonly tick: Tick = 0,  // how many ticks have been played
  pub readonly standing: List<Robot> = [],
  pub readonly falls: List<Fall> = [],
  // The rest is scratch space.
  is_occupied: [Bool; square_count] = [false; square_count],
  bodies: List<Body> = [],
  moves: List<Move> = [],
  referee: Referee,
}
  // Two robots never occupy one square.
  claim are_apart(@standing)
  claim every robot in @standing { is_on_platform(robot.square, radius_after(@tick)) }
  claim @referee.is_clear() and every square: Square { not @is_occupied[square] }

spec fn are_apart(robots: [Robot]) -> Bool {
  every i in 0..robots.size {
    every j in 0..i { robots[i].square != robots[j].square }
  }
}

pub type SquareTaken {}

pub fn Bout.new() -> Bout { Bout { referee: Referee.new() } }

// Puts a robot on the platform, in the next seat.
pub fn Bout.enter(edit self, program: Program, place: Place) {
  require @tick == 0, is_on_platform(place.square, grid.full_radius)

  if @standing.any(robot => robot.square == place.square) { fail SquareTaken {} }
  @standing.push(Robot.new(@standing.size, program, place))
}

pub fn Bout.radius(self) -> Radius { radius_after(@tick) }

pub fn Bout.is_over(self) -> Bool {
  // No bout goes past the last tick.
  claim if @tick == last_tick { result }

  @standing.size <= 1
}

pub fn Bout.play(edit self) {
  claim terminates
  claim never panics
  claim @standing.size <= 1

  while not @is_over() {
    decreases last_tick - @tick

    @play_tick()
  }
}

pub fn Bout.play_tick(edit self) {
  require not @is_over()
  claim never panics
  claim @tick == old @tick + 1 and is_tick(old @standing, old @tick, @standing)

  @act()
  @referee.settle(@bodies, edit @moves)
  spec acted = @standing
  for i, move in @moves {
    invariant every k in i..@standing.size { @standing[k] == acted[k] }

    @standing[i].square = move.to
  }

  @tick += 1

  radius = radius_after(@tick)
  for robot in @standing {
    if not is_on_platform(robot.square, radius) { @falls.push(Fall { robot, tick: @tick }) }
  }

  @standing.retain(robot => is_on_platform(robot.square, radius))
}

// Has every robot decide what to do, from the same view.
fn Bout.act(edit self) {
  claim @bodies == bodies_of(old @standing, @tick)
  claim @standing.size == (old @standing).size
    and every i in 0..@standing.size { @standing[i] == acted(old @standing, @tick, i) }

  for robot in @standing { @is_occupied[robot.square] = true }

  @bodies.clear()
  for i in 0..@standing.size {
    invariant @bodies.size == i
      and every k in 0..i { @bodies[k] == bodies_of(old @standing, @tick)[k] }

    sensed = readings(@standing[i], @is_occupied, @tick)
    proof readings_are_sensed(old @standing, @is_occupied, @standing[i], @tick, sensed)
    effort = @standing[i].act(sensed)
    @bodies.push(Body { square: @standing[i].square, effort })
  }

  for i, robot in @standing {
    invariant every square: Square {
      if @is_occupied[square] {
        any k in i..@standing.size { (old @standing)[k].square == square }
      }
    }

    @is_occupied[robot.square] = false
  }
}

// Returns what `standing[index]` will sense in the next tick.
pub fn Bout.readings_of(self, index: Size) -> Readings {
  require index < @standing.size
  claim result == sensed_by(@standing[index], @standing, @tick)

  var is_occupied = [false; square_count]
  for robot in @standing { is_occupied[robot.square] = true }
  sensed = readings(@standing[index], is_occupied, @tick)
  proof readings_are_sensed(@standing, is_occupied, @standing[index], @tick, sensed)
  sensed
}

// Everything that a robot senses is relative to the way it faces, and none of it depends on its
// seat. The readings are in the order of `processor.Input`.
fn readings(robot: Robot, is_occupied: [Bool; square_count], tick: Tick) -> Readings {
  proved require is_on_platform(robot.square, radius_after(tick))
  claim never panics
  claim are_readings(result, robot, is_occupied, tick)

  var bumpers: u8 = 0, edges = [u8(0); 4]
  for side in u8(0)..4 {
    direction = robot.facing.turned(side)
    bumpers |= u8(Int(is_occupied[next(robot.square, direction)])) << side
    edges[side] = u8(steps_to_edge(robot.square, direction, radius_after(tick)))
  }

  countdown = u8(ticks_per_ring - tick % ticks_per_ring)
  [bumpers, edges[0], edges[1], edges[2], edges[3], robot.battery, countdown]
}
