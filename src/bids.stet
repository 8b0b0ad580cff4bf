// Decides which intended moves happen.
//
// The moves form a graph, with an edge from each robot to the square that it would end on. Every
// robot bids for that square. One that's outbid or tied has to stay where it is, which may in turn
// block the robot behind it, so the bidding repeats until nobody loses. Nobody in a circle is ever
// outbid, so a circle turns.
import ./grid { Square, square_count }

// A bid for a square. A robot that's staying on its own square outbids any that would enter it.
pub type Bid = u8
pub const staying: Bid = 255

pub data Move { from: Square, to: Square, bid: Bid }

pub fn Move.stay(square: Square) -> Move { Move { from: square, to: square, bid: staying } }

// The highest bid for a square, and which move made it. After a tie there's no winner.
type Lot { highest: Bid = 0, winner: Int = no_winner }
const no_winner = -1

// This is scratch space, which is kept so that a tick needn't clear a whole table.
pub type Auction { lots: [Lot; square_count] }

pub fn Auction.new() -> Auction { Auction { lots: [Lot {}; square_count] } }

// Cancels every move that can't happen.
pub fn Auction.settle(edit self, edit moves: [Move]) {
  while @cancel_losers(edit moves) {}
}

// Holds one round of bidding, and returns whether anyone lost. All the bids are in before any move
// is canceled, so the order of the moves makes no difference.
fn Auction.cancel_losers(edit self, edit moves: [Move]) -> Bool {
  for move in moves { @lots[move.to] = Lot {} }
  for i, move in moves {
    edit lot = @lots[move.to]
    if move.bid > lot.highest {
      lot = Lot { highest: move.bid, winner: i }
    } else if move.bid == lot.highest {
      lot.winner = no_winner
    }
  }

  var has_loser = false
  for i in 0..moves.size {
    if @lots[moves[i].to].winner != i {
      moves[i] = Move.stay(moves[i].from)
      has_loser = true
    }
  }

  has_loser
}
