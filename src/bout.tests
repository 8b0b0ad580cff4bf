import random
import ./grid { Coordinate, Direction, square_at }
import ./lineup
import ./samples { random_program }

const idle: Program = []
const drive: Program = [0xb0, 1, 0xc0, 0]
const charge: Program = [0xb1, 3, 0xb0, 1, 0xc0, 2]
const brace: Program = [0xb0, 5, 0xc0, 0]

fn bout_of(entrants: [(Program, Coordinate, Coordinate, Direction)]) -> Bout {
  var bout = Bout.new()
  for (program, column, row, facing) in entrants {
    bout.enter(program, Place { square: square_at(column, row), facing })
  }

  bout
}

fn Bout.fallen(self) -> List<(Int, Int)> {
  @falls.map(fall => (Int(fall.robot.seat), Int(fall.tick)))
}

test "a robot is shoved off the edge, and its pusher remains" {
  var bout = bout_of([(drive, 8, 6, :east), (idle, 10, 6, :north)])
  bout.play()
  expect bout.fallen() == [(1, 3)] and bout.standing[0].square == square_at(11, 6)
}

test "the platform crumbles under robots that wait, and the middle is safe" {
  var bout = bout_of([(idle, 1, 6, :east), (idle, 6, 6, :east), (idle, 7, 7, :east)])
  bout.play()
  expect bout.fallen() == [(0, 20), (2, 100)]
}

test "the last two can fall together" {
  var bout = bout_of([(drive, 1, 6, :west), (drive, 11, 6, :east)])
  bout.play()
  expect bout.fallen() == [(0, 1), (1, 1)] and bout.standing.is_empty()
}

test "a robot can't start on another's square" {
  expect bout_of([(idle, 2, 3, :east), (idle, 2, 3, :west)]) fails SquareTaken {}
}

test "full power drains the battery, and then falls back to 1" {
  var bout = bout_of([(charge, 2, 6, :east), (brace, 3, 6, :east)]), powers = List<u8>()
  for _ in 0..10 {
    bout.play_tick()
    powers.push(bout.standing[0].power)
  }

  expect powers == [3, 3, 3, 3, 3, 3, 3, 2, 1, 1]
  expect bout.standing[1].square == square_at(11, 6) and bout.standing[0].battery == 1
}

test "robots turn on the spot, reverse, and go nowhere with no power" {
  steering: Program = [0xb0, 4, 0xb0, 2, 0xb0, 3, 0xb0, 9, 0xb1, 0, 0xb0, 1]
  var bout = bout_of([(steering, 6, 6, :north), (idle, 2, 2, :east)])
  for expected in [(6, Direction.east), (5, :east), (5, :north), (5, :north), (5, :north)] {
    bout.play_tick()
    expect (grid.column_of(bout.standing[0].square), bout.standing[0].facing) == expected
    expect grid.row_of(bout.standing[0].square) == 6
  }
}

test "each port reads what its name says" {
  var bout = bout_of([(idle, 3, 4, :east), (idle, 4, 4, :east), (idle, 3, 3, :east)])
  for _ in 0..23 { bout.play_tick() }
  for robot in bout.standing { bout.is_occupied[robot.square] = true }
  sensed = readings(bout.standing[0], bout.is_occupied, bout.tick)
  for input in processor.Input.all {
    expect sensed[Int(input)] == match input {
      :bumpers => 0b1001
      :edge_ahead => 7
      :edge_right => 6
      :edge_behind => 1
      :edge_left => 2
      :battery => 16
      :countdown => 17
    }
  }
}

test "a bumper feels a robot that leaves in this tick, and not one that arrives" {
  obey_bumpers: Program = [0xa0, 0, 0xb4, 0, 0xc0, 0]  // A touch in front drives it forward.
  var bout = bout_of([
    (drive, 6, 6, :east),
    (obey_bumpers, 5, 6, :east),
    (drive, 6, 1, :south),
    (obey_bumpers, 5, 2, :east),
  ])

  bout.play_tick()
  expect bout.standing.map(robot => robot.command) == [:forward, :forward, :forward, :coast]
}

// Returns where the robots are after each tick, with entrant `order[i]` in seat i.
fn history(programs: [Program], places: [Place], order: [Int]) -> List<List<Place?>> {
  var bout = Bout.new(), ticks = List<List<Place?>>()
  for entrant in order { bout.enter(programs[entrant], places[entrant]) }
  while not bout.is_over() {
    bout.play_tick()
    var now = List<Place?>.filled(order.size, none)
    for robot in bout.standing {
      now[order[robot.seat]] = Place { square: robot.square, facing: robot.facing }
    }

    expect Set.of(bout.standing.map(robot => robot.square)).size == bout.standing.size
    expect bout.standing.size + bout.falls.size == order.size
    ticks.push(now)
  }

  ticks
}

fn rotated(place: Place) -> Place {
  square = square_at(grid.side + 1 - grid.row_of(place.square), grid.column_of(place.square))
  Place { square, facing: place.facing.turned(1) }
}

test "neither the order of entry nor a turn of the platform changes a bout" (seed: u64) {
  var rng = random.new(seed)
  places = lineup.draw_places(seed, 1, rng.between(2, lineup.max_robots))
  programs = List.filled_by(places.size, _ => random_program(edit rng))
  in_order = List.filled_by(places.size, i => i)
  ticks = history(programs, places, in_order)
  expect ticks.size <= 100
  expect history(programs, places, rng.sample(in_order, places.size)) == ticks
  expect history(programs, places.map(rotated), in_order)
    == ticks.map(now => now.map(place => place.map(rotated)))
}
