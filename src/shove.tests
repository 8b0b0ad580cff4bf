import ./grid { column_of, row_of, square_at }

// Settles a drawing, and returns the way that each robot went, or "o" if it stayed. In the drawing,
// ">2" drives east with power 2, "#1" braces with power 1, and "." is an empty square.
fn outcome(drawing: Str) -> Text {
  var bodies = List<Body>(), picture = List<List<Text>>()
  for row, line in drawing.split('/').list() {
    picture.push(line.words().map(_ => "."))
    for column, word in line.words().list() {
      if word == "." { continue }
      heading = Direction.all.first_where(direction => word.starts_with(direction.arrow))
      effort = Effort { heading, power: word[1] - '0' }
      bodies.push(Body { square: square_at(column + 1, row + 1), effort })
    }
  }

  var referee = Referee.new(), moves = List<Move>()
  referee.settle(bodies, edit moves)
  for move in moves {
    way = Direction.all.first_where(direction => next(move.from, direction) == move.to)
    picture[row_of(move.from) - 1][column_of(move.from) - 1] = way?.arrow else "o"
  }

  picture.map(row => row.join(" ")).join(" / ")
}

test "a chain moves only when its push exceeds the resistance" {
  expect outcome(">1 #0 #0 #0") == "> > > >"
  expect outcome(">2 #1") == "> >"
  expect outcome(">2 #1 #1") == "o o o"
  expect outcome(">2 #3") == "o o"
  expect outcome(">1 #0 >1 #1") == "> > > >"
  expect outcome(">1 <2") == "< <"
  expect outcome(">2 >2 <3") == "> > >"
}

test "equal forces cancel" {
  expect outcome(">3 <3") == "o o"
  expect outcome(">1 >2 #0 <3") == "o o o o"
  expect outcome(">2 . <2") == "o . o"
  expect outcome(". v1 / >1 #0") == ". o / o o"
  expect outcome(">3 #1 . <2") == "o o . o"
}

test "robots push, and never pull" {
  expect outcome("#0 >3") == "o >"
  expect outcome("#3 >1") == "o >"
  expect outcome("<1 #0 >1") == "< o >"
  expect outcome(">1 #1 >3") == "o o >"
}

test "the chain with the greater surplus takes a square" {
  expect outcome(">2 . <1") == "> . o"
  expect outcome(">1 >1 . <1") == "> > . o"
  expect outcome(">3 #2 . <2") == "o o . <"
}

test "a robot that's pushed two ways goes with the stronger, and its pusher takes its square" {
  expect outcome(". v1 / >2 #0") == ". o / > >"
  expect outcome(". v1 . / >3 #0 <3") == ". v . / o v o"
}

test "a robot that drives across a chain is waited for, and not shoved" {
  expect outcome(">3 v1") == "> v"
  expect outcome(">3 v1 / . ^1") == "o o / . o"
  expect outcome(">1 v1 <2") == "o v <"
}

test "a circle turns" {
  expect outcome(">1 v3 / ^2 <1") == "> v / ^ <"
  expect outcome(">1 #0 v1 / ^1 #0 <1") == "> > v / ^ < <"
}

test "a circle jams if one of its chains is too weak" {
  expect outcome(">1 #1 v1 / ^1 #0 <1") == "o o o / o o o"
}

test "a whole row pushes as one" {
  expect outcome(">3 ".repeat(grid.side)) == "> ".repeat(grid.side).trim()
}
