// Who goes through from a tournament to its final.
part proofs/finals

import ./scoring { Score }
import ./standings { rank }
import ./tournament { Tournament }

// Returns the numbers of the entrants that go through to a final. All who tie for its last place
// do, since only their names set their order in the table.
fn finalists(scores: [Score], size: Int) -> List<Int> {
  // A robot goes through just if fewer than `size` have more points.
  claim every i in result { 0 <= i < scores.size }
  claim every i, mine in scores {
    result.has(i) == (scores.count(other => other.points > mine.points) < size)
  }

  // Nobody is left out while a robot that did no better goes through, and the final is never short.
  claim every i in result {
    every j, other in scores {
      if other.points >= scores[i].points { result.has(j) }
    }
  }

  claim result.size >= min(size, scores.size)

  proof enough_go_through(scores, size)
  List.filled_by(scores.size, i => i).filter(i => rank(scores, scores[i].points) <= size)
}

// Returns a new tournament among the best, given this one's scores.
pub fn final_of(contest: Tournament, scores: [Score], size: Int) -> Tournament {
  require scores.size == contest.entrants.size, contest.seats <= size <= contest.entrants.size

  best = finalists(scores, size).map(i => contest.entrants[i])
  Tournament.new(best, contest.seats, contest.rounds, contest.seed) catch _ {
    panic("enough of a tournament's entrants can hold one of their own")
  }
}
