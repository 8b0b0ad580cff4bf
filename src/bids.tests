fn going(from: Square, to: Square, bid: Bid = 1) -> Move { Move { from, to, bid } }

fn ends(take moves: List<Move>) -> List<Square> {
  var auction = Auction.new()
  auction.settle(edit moves)
  moves.map(move => move.to)
}

test "the highest bid takes a square, and a tie leaves it empty" {
  expect ends([going(1, 2, 2), going(3, 2)]) == [2, 3]
  expect ends([going(1, 2), going(3, 2)]) == [1, 3]
  expect ends([going(1, 2, 2), going(3, 2, 2), going(18, 2)]) == [1, 3, 18]
  expect ends([going(1, 2), going(3, 2), going(18, 2, 2)]) == [1, 3, 2]
}

test "a robot that stays blocks everyone who waits behind it" {
  expect ends([going(1, 2), going(2, 3), going(3, 4), Move.stay(4)]) == [1, 2, 3, 4]
  expect ends([going(1, 2), going(2, 3), going(3, 4)]) == [2, 3, 4]
}

test "a circle turns, unless an outsider matches a bid in it" {
  circle: List<Move> = [going(1, 2), going(2, 18), going(18, 17), going(17, 1)]
  expect ends(circle) == [2, 18, 17, 1]
  expect ends(circle + [going(3, 2)]) == [1, 2, 18, 17, 3]
}
