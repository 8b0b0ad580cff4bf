// The lemmas of the proof that only moves that are stuck are canceled.
part of bids

proof fn stays_stuck(moves: [Move], i: Int, queue: Int) {
  claim if is_stuck_within(moves, i, queue) { is_stuck_within(moves, i, queue + 1) }
  decreases max(queue, 0)

  if queue > 0 {
    prove every j in 0..moves.size {
      if is_stuck_within(moves, j, queue - 1) { is_stuck_within(moves, j, queue) }
    } by {
      stays_stuck(moves, j, queue - 1)
    }
  }
}

// After the first round, a move can only lose to a robot that's staying in its way.
proof fn loser_is_stuck(moves: [Move], intended: [Move], queue: Int, i: Int) {
  require only_winners_move(moves, intended), only_stuck_stay(moves, intended, queue), queue >= 0
  require 0 <= i < moves.size, moves[i].bid == staying or not outbids(moves, i, moves.size)
  claim is_stuck_within(intended, i, queue + 1)

  stays_stuck(intended, i, queue)
}
