// Decides which intended moves happen.
//
// The moves form a graph, with an edge from each robot to the square that it would end on. Every
// robot bids for that square. One that's outbid or tied has to stay where it is, which may in turn
// block the robot behind it, so the bidding repeats until nobody loses. Nobody in a circle is ever
// outbid, so a circle turns.
part proofs/bids

import ./grid { Square, square_count }
import ./rules { Queue }

// A bid for a square. A robot that's staying on its own square outbids any that would enter it.
pub type Bid = u8
pub const staying: Bid = 255

pub data Move { from: Square, to: Square, bid: Bid }

pub fn Move.stay(square: Square) -> Move { Move { from: square, to: square, bid: staying } }

// The highest bid for a square, and which move made it. After a tie there's no winner.
type Lot { highest: Bid = 0, winner: Int = no_winner }
const no_winner = -1

// This is scratch space, which is kept so that a tick needn't clear a whole table.
pub type Auction { lots: [Lot; square_count] }

pub fn Auction.new() -> Auction { Auction { lots: [Lot {}; square_count] } }

pub spec fn end_apart(moves: [Move]) -> Bool {
  every i in 0..moves.size {
    every j in 0..i { moves[i].to != moves[j].to }
  }
}

// Whether the moves start on different squares, and only one that stays makes the highest bid.
pub spec fn can_bid(moves: [Move]) -> Bool {
  (every i in 0..moves.size {
    if moves[i].bid == staying { moves[i].to == moves[i].from }
  })
    and every i in 0..moves.size {
      every j in 0..moves.size {
        if i != j { moves[i].from != moves[j].from }
      }
    }
}

// Whether move i bids for its square, and more than each of the first `count` others that want it.
pub spec fn outbids(moves: [Move], i: Int, count: Int) -> Bool {
  0 <= i < count <= moves.size and moves[i].bid > 0 and every j in 0..count {
    if j != i and moves[j].to == moves[i].to { moves[j].bid < moves[i].bid }
  }
}

// Whether a square's lot sums up the first `count` bids.
spec fn describes(lot: Lot, square: Square, moves: [Move], count: Int) -> Bool {
  0 <= count <= moves.size
    and (every j in 0..count {
      if moves[j].to == square { moves[j].bid <= lot.highest }
    })
    and (lot.highest == 0
      or any j in 0..count { moves[j].to == square and moves[j].bid == lot.highest })
    and (lot.winner == no_winner
      or (outbids(moves, lot.winner, count) and moves[lot.winner].to == square))
    and every j in 0..count {
      if moves[j].to == square and outbids(moves, j, count) { lot.winner == j }
    }
}

// Whether each move has either been canceled, or is as intended and outbid all its rivals.
pub spec fn only_winners_move(moves: [Move], intended: [Move]) -> Bool {
  moves.size == intended.size and every i in 0..moves.size {
    moves[i] == Move.stay(intended[i].from)
      or (moves[i] == intended[i] and outbids(intended, i, intended.size))
  }
}

// Whether move i stays or is outbid, or is at most `queue` places behind one that does.
pub spec fn is_stuck_within(moves: [Move], i: Int, queue: Int) -> Bool {
  if not outbids(moves, i, moves.size) or moves[i].bid == staying { return true }
  queue > 0 and any j in 0..moves.size {
    moves[j].from == moves[i].to and is_stuck_within(moves, j, queue - 1)
  }
}

pub spec fn only_stuck_stay(moves: [Move], intended: [Move], queue: Int) -> Bool {
  every i in 0..moves.size {
    if moves[i].bid == staying { is_stuck_within(intended, i, queue) }
  }
}

// Cancels every move that can't happen, and no other.
pub fn Auction.settle(edit self, edit moves: [Move]) {
  proved require can_bid(moves)
  claim terminates
  claim never panics
  claim end_apart(moves)
  claim only_winners_move(moves, old moves)  // So equal bids cancel.
  claim any queue: Queue { only_stuck_stay(moves, old moves, queue.length) }

  spec var queue = 0
  var has_loser = @cancel_losers(edit moves)
  while has_loser {
    // The first round settled the contests. Later ones only cancel moves that it has blocked.
    invariant only_winners_move(moves, old moves) and can_bid(moves)

    // Each round reaches one place further down the queues.
    invariant queue >= 0 and only_stuck_stay(moves, old moves, queue)
    decreases moves.count(move => move.bid != staying) + Int(has_loser)

    prove every i in 0..moves.size {
      if moves[i].bid == staying or not outbids(moves, i, moves.size) {
        is_stuck_within(old moves, i, queue + 1)
      }
    } by {
      loser_is_stuck(moves, old moves, queue, i)
    }

    has_loser = @cancel_losers(edit moves)
    spec queue += 1
  }
}

// Holds one round of bidding, and returns whether anyone lost. All the bids are in before any move
// is canceled, so the order of the moves makes no difference.
fn Auction.cancel_losers(edit self, edit moves: [Move]) -> Bool {
  proved require can_bid(moves)
  claim never panics
  claim can_bid(moves)
  claim result or moves == old moves
  claim every i in 0..moves.size {
    moves[i]
      == if outbids(old moves, i, moves.size) {
        (old moves)[i]
      } else {
        Move.stay((old moves)[i].from)
      }
  }

  claim result == any i in 0..moves.size { not outbids(old moves, i, moves.size) }
  claim if result {
    moves.count(move => move.bid != staying) < (old moves).count(move => move.bid != staying)
  }

  for move in moves { @lots[move.to] = Lot {} }

  for i, move in moves {
    invariant every k in 0..moves.size { describes(@lots[moves[k].to], moves[k].to, moves, i) }

    edit lot = @lots[move.to]
    if move.bid > lot.highest {
      lot = Lot { highest: move.bid, winner: i }
    } else if move.bid == lot.highest {
      lot.winner = no_winner
    }
  }

  // A robot that stays keeps its square.
  prove every i in 0..moves.size {
    if moves[i].bid == staying { outbids(moves, i, moves.size) }
  }

  var has_loser = false
  for i in 0..moves.size {
    if @lots[moves[i].to].winner != i {
      moves[i] = Move.stay(moves[i].from)
      has_loser = true
    }
  }

  has_loser
}
