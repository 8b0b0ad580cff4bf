import random
import ./grid { column_of, row_of, square_at }
import ./plain_shove { Point }

// Settles a drawing, and returns the way that each robot went, or "o" if it stayed. In the drawing,
// ">2" drives east with power 2, "#1" braces with power 1, and "." is an empty square.
fn outcome(drawing: Str) -> Text {
  var bodies = List<Body>(), picture = List<List<Text>>()
  for row, line in drawing.split('/').list() {
    picture.push(line.words().map(_ => "."))
    for column, word in line.words().list() {
      if word == "." { continue }
      heading = Direction.all.first_where(direction => word.starts_with(direction.arrow))
      effort = Effort { heading, power: word[1] - '0' }
      bodies.push(Body { square: square_at(column + 1, row + 1), effort })
    }
  }

  var referee = Referee.new(), moves = List<Move>()
  referee.settle(bodies, edit moves)
  for move in moves {
    way = Direction.all.first_where(direction => next(move.from, direction) == move.to)
    picture[row_of(move.from) - 1][column_of(move.from) - 1] = way?.arrow else "o"
  }

  picture.map(row => row.join(" ")).join(" / ")
}

test "a chain moves only when its push exceeds the resistance" {
  expect outcome(">1 #0 #0 #0") == "> > > >"
  expect outcome(">2 #1") == "> >"
  expect outcome(">2 #1 #1") == "o o o"
  expect outcome(">2 #3") == "o o"
  expect outcome(">1 #0 >1 #1") == "> > > >"
  expect outcome(">1 <2") == "< <"
  expect outcome(">2 >2 <3") == "> > >"
}

test "equal forces cancel" {
  expect outcome(">3 <3") == "o o"
  expect outcome(">1 >2 #0 <3") == "o o o o"
  expect outcome(">2 . <2") == "o . o"
  expect outcome(". v1 / >1 #0") == ". o / o o"
  expect outcome(">3 #1 . <2") == "o o . o"
}

test "robots push, and never pull" {
  expect outcome("#0 >3") == "o >"
  expect outcome("#3 >1") == "o >"
  expect outcome("<1 #0 >1") == "< o >"
  expect outcome(">1 #1 >3") == "o o >"
}

test "the chain with the greater surplus takes a square" {
  expect outcome(">2 . <1") == "> . o"
  expect outcome(">1 >1 . <1") == "> > . o"
  expect outcome(">3 #2 . <2") == "o o . <"
}

test "a robot that's pushed two ways goes with the stronger, and its pusher takes its square" {
  expect outcome(". v1 / >2 #0") == ". o / > >"
  expect outcome(". v1 . / >3 #0 <3") == ". v . / o v o"
}

test "a robot that drives across a chain is waited for, and not shoved" {
  expect outcome(">3 v1") == "> v"
  expect outcome(">3 v1 / . ^1") == "o o / . o"
  expect outcome(">1 v1 <2") == "o v <"
}

test "a circle turns" {
  expect outcome(">1 v3 / ^2 <1") == "> v / ^ <"
  expect outcome(">1 #0 v1 / ^1 #0 <1") == "> > v / ^ < <"
}

test "a circle jams if one of its chains is too weak" {
  expect outcome(">1 #1 v1 / ^1 #0 <1") == "o o o / o o o"
}

test "a whole row pushes as one" {
  expect outcome(">3 ".repeat(grid.side)) == "> ".repeat(grid.side).trim()
}

// Returns a crowd in a rectangle of any shape, in a random order. Some crowds are mostly weak or
// idle, since only those have long chains and many ties.
fn crowd(seed: u64) -> List<Body> {
  var rng = random.new(seed), bodies = List<Body>()
  (width, height) = (rng.between(1, grid.side), rng.between(1, grid.side))
  (density, driving) = (0.5 + rng.float() / 2.0, rng.float())
  (most_drive, most_brace) = (rng.between(1, max_power), rng.between(0, max_power))
  for row in 1..=height {
    for column in 1..=width {
      if not rng.chance(density) { continue }
      effort = if rng.chance(driving) {
        Effort { heading: rng.choice(Direction.all), power: u8(rng.between(1, most_drive)) }
      } else {
        Effort { power: u8(rng.between(0, most_brace)) }
      }

      bodies.push(Body { square: square_at(column, row), effort })
    }
  }

  rng.shuffle(edit bodies)
  bodies
}

fn point(square: Square) -> Point { (column_of(square), row_of(square)) }

fn Referee.ends(edit self, bodies: [Body]) -> List<Point> {
  var moves = List<Move>()
  @settle(bodies, edit moves)
  moves.map(move => point(move.to))
}

fn ends(bodies: [Body]) -> List<Point> {
  var referee = Referee.new()
  referee.ends(bodies)
}

fn plain(body: Body) -> plain_shove.Robot {
  heading = body.effort.heading.map(way => (way.eastward, way.southward)) else (0, 0)
  plain_shove.Robot { at: point(body.square), heading, power: body.effort.power }
}

test "it agrees with the plain version, whatever the referee settled before" (seed: u64) {
  var referee = Referee.new()
  for tick in 0..5 {
    bodies = crowd(seed +% u64(tick))
    expect referee.ends(bodies) == plain_shove.settle(bodies.map(plain))
  }
}

test "it agrees with the plain version on every block of four with powers up to 2" {
  var choices: List<Effort?> = [none, Effort {}], referee = Referee.new()
  for power in u8(1)..=2 {
    choices.push(Effort { power })
    for heading in Direction.all { choices.push(Effort { heading, power }) }
  }

  width = each(2, 4)
  for number in 0..choices.size.pow(4) {
    var bodies = List<Body>()
    for i in 0..4 {
      effort = choices[number / choices.size.pow(i) % choices.size] else continue
      bodies.push(Body { square: square_at(1 + i % width, 1 + i / width), effort })
    }

    expect referee.ends(bodies) == plain_shove.settle(bodies.map(plain))
  }
}

test "robots never share a square, jump or pass through each other" (seed: u64) {
  bodies = crowd(seed)
  after = ends(bodies)
  expect Set.of(after).size == bodies.size
  for i, body in bodies {
    from = point(body.square)
    expect (after[i].0 - from.0).abs() + (after[i].1 - from.1).abs() <= 1
    for j in 0..i {
      expect not (after[j] == from and after[i] == point(bodies[j].square))
    }
  }
}

test "a robot only moves if it and those moving behind it push more than they resist" (seed: u64) {
  bodies = crowd(seed)
  robots = bodies.map(plain)
  after = ends(bodies)
  for i, robot in robots {
    way = (after[i].0 - robot.at.0, after[i].1 - robot.at.1)
    if way == (0, 0) { continue }
    var member = i, surplus = 0
    loop {
      at = robots[member].at
      surplus += robots[member].power * if robots[member].heading == way { 1 } else { -1 }
      if surplus > 0 { break }
      member = after.find(at) else panic("a robot moved with too little behind it")
      expect robots[member].at == (at.0 - way.0, at.1 - way.1)
    }
  }
}

test "the order of the robots makes no difference" (seed: u64, order: u64) {
  bodies = crowd(seed)
  var shuffled = List.filled_by(bodies.size, i => i), rng = random.new(order)
  rng.shuffle(edit shuffled)
  after = ends(bodies)
  expect ends(shuffled.map(i => bodies[i])) == shuffled.map(i => after[i])
}

// Between them, these two reflections make every rotation and reflection of the platform.
fn reflect(at: Point, is_diagonal: Bool) -> Point {
  if is_diagonal { (at.1, at.0) } else { (grid.side + 1 - at.0, at.1) }
}

test "a mirror image has the mirrored outcome" (seed: u64, is_diagonal: Bool) {
  bodies = crowd(seed)
  images: [Direction; 4] = if is_diagonal {
    [:west, :south, :east, :north]
  } else {
    [:north, :west, :south, :east]
  }

  mirrored = bodies.map(body => {
    (column, row) = reflect(point(body.square), is_diagonal)
    heading = body.effort.heading.map(way => images[Int(way)])
    Body { square: square_at(column, row), effort: Effort { ..body.effort, heading } }
  })

  expect ends(mirrored) == ends(bodies).map(at => reflect(at, is_diagonal))
}
