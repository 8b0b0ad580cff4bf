import random { Rng }
import ../bids { Move }
import ../grid { Direction, next, side, square_at }
import ../shove { Body, Effort, Referee }
import ./bench { fill_lane, mark }
import ./lanes { has, lane_count }

// Settles a huddle in each lane, and compares that with the referee. None is a fallen robot.
fn check_huddles<n>(huddles: [List<Body?>]) {
  nobody = [no_lanes; n]
  var positions = [Position { column: [no_lanes; 4], row: [no_lanes; 4] }; n]
  var efforts = Efforts {
    heading: Steps { is_taken: nobody, is_vertical: nobody, is_onward: nobody },
    power: [nobody, nobody],
  }

  for lane, huddle in huddles {
    for i, seated in huddle {
      body = seated else Body { square: huddle[0]?.square else 17, effort: Effort { power: 3 } }
      fill_lane(edit positions[i].column, lane, u8(grid.column_of(body.square) - 1))
      fill_lane(edit positions[i].row, lane, if seated is none { 15 } else { body.square / 16 - 1 })
      Effort { heading, power } = body.effort
      mark(edit efforts.heading.is_taken[i], lane, heading is not none)
      mark(edit efforts.heading.is_vertical[i], lane, heading is some(:north | :south))
      mark(edit efforts.heading.is_onward[i], lane, heading is some(:south | :east))
      for bit in 0..2 {
        mark(edit efforts.power[bit][i], lane, (power >> bit) & 1 == 1)
      }
    }
  }

  var scrum = Scrum.new<n>(), referee = Referee.new(), moves = List<Move>()
  scrum.survey(positions)
  (touches, steps) = (scrum.touches(), scrum.settle(efforts))
  for lane, huddle in huddles {
    bodies = huddle.filter_map(body => body)
    referee.settle(bodies, edit moves)
    var ends = List<u8>()
    for i, seated in huddle {
      square = seated?.square else continue
      for way in Direction.all {
        is_touched = bodies.any(body => body.square == next(square, way))
        expect has(touches[Int(way)][i], lane) == is_touched
      }

      onward: Direction = if has(steps.is_vertical[i], lane) { :south } else { :east }
      way = if has(steps.is_onward[i], lane) { onward } else { onward.opposite() }
      ends.push(if has(steps.is_taken[i], lane) { next(square, way) } else { square })
    }

    expect ends == moves.map(move => move.to)
  }
}

// Returns robots in a small rectangle, so that most of them touch or want the same squares.
fn huddle(edit rng: Rng, count: Int) -> List<Body?> {
  width = rng.between(1, count + 1)
  height = count.ceil_div(width) + rng.below(2)
  (left, top) = (rng.between(1, side + 1 - width), rng.between(1, side + 1 - height))
  squares = List.filled_by(width * height, i => square_at(left + i % width, top + i / width))
  (driving, most_brace) = (rng.float().sqrt(), rng.below(4))
  rng.sample(squares, count).map(square => {
    if rng.chance(0.05) { return none }
    some(Body {
      square,
      effort: if rng.chance(driving) {
        Effort { heading: rng.choice(Direction.all), power: u8(rng.between(1, 3)) }
      } else {
        Effort { power: u8(rng.between(0, most_brace)) }
      },
    })
  })
}

fn check_random_huddles<n>(seed: u64) {
  var rng = random.new(seed)
  check_huddles<n>(List.filled_by(lane_count, _ => huddle(edit rng, n)))
}

test "huddles of every size are settled as the referee would" (seed: u64) {
  check_random_huddles<2>(seed)
  check_random_huddles<3>(seed)
  check_random_huddles<4>(seed)
  check_random_huddles<5>(seed)
}

test "so is every block and line of four, with any efforts" {
  var choices = List.filled_by(4, power => Effort { power: u8(power) })
  for heading in Direction.all {
    for power in u8(1)..=3 { choices.push(Effort { heading, power }) }
  }

  width = each(1, 2, 3, 4)
  for first in 0..choices.size.pow(4) by lane_count {
    check_huddles<4>(List.filled_by(lane_count, lane => List.filled_by(4, i => {
      effort = choices[(first + lane) / choices.size.pow(i) % choices.size]
      some(Body { square: square_at(1 + i % width, 1 + i / width), effort })
    })))
  }
}

test "five robots at full power push as one" {
  line = List.filled_by(5, i => {
    some(Body { square: square_at(7 + i, 11), effort: Effort { heading: :east, power: 3 } })
  })

  check_huddles<5>([line, line.reversed()])
}
