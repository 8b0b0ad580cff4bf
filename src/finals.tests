import random
import ./engines { scores_of }
import ./lineup { Entrant }
import ./tournament { Seats, field }

test "the best go through to a final, with all who tie for its last place" {
  scores = [3, 9, 5, 9, 5, 0, 5].map(points => Score { points })
  expect finalists(scores, 2) == [1, 3]
  expect finalists(scores, each(3..=5)) == [1, 2, 3, 4, 6]
  expect finalists(scores, 6) == [0, 1, 2, 3, 4, 6]
  expect finalists(scores, 7) == [0, 1, 2, 3, 4, 5, 6]
}

test "wins don't break a tie for a final" {
  scores = [Score { points: 2, wins: 1 }, Score { points: 2, draws: 2 }, Score { points: 8 }]
  expect finalists(scores, 2) == [0, 1, 2]
}

test "who is in a final doesn't depend on names or order" (seed: u64, seats: Seats) {
  var entrants = field(seed, 5), rng = random.new(seed)
  entrants[4].program = entrants[0].program
  order = rng.sample([0, 1, 2, 3, 4], 5)
  renamed = List.filled_by(5, i => Entrant.new("{i}", entrants[order[i]].program))
  (first, second) =
    (Tournament.new(entrants, seats, 1, seed), Tournament.new(renamed.reversed(), seats, 1, seed))
  (first_scores, second_scores) = (scores_of(first), scores_of(second))
  for size in seats..=5 {
    through = final_of(first, first_scores, size).entrants
    renamed_through = final_of(second, second_scores, size).entrants
    for i in 0..5 {
      expect renamed_through.has(renamed[i]) == through.has(entrants[order[i]])
    }
  }
}
