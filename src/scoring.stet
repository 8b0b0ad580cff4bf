// What a robot earns in a tournament.

pub data Score { points: Int = 0, wins: Int = 0, draws: Int = 0, losses: Int = 0 }

pub fn Score.add(edit self, other: Score) {
  @points += other.points
  @wins += other.wins
  @draws += other.draws
  @losses += other.losses
}

pub fn add_each(edit totals: [Score], more: [Score]) {
  for entrant, score in more { totals[entrant].add(score) }
}

// Scores a robot from how long everyone in its bout lasted. It gets 2 points for each rival that it
// outlasted, and 1 for each that fell in the same tick.
pub fn score(lasted: [Int], seat: Int) -> Score {
  outlasted = lasted.count(rival => rival < lasted[seat])
  tied = lasted.count(rival => rival == lasted[seat]) - 1
  points = 2 * outlasted + tied
  if outlasted + tied < lasted.size - 1 { return Score { points, losses: 1 } }
  if tied > 0 { Score { points, draws: 1 } } else { Score { points, wins: 1 } }
}

test "points go to those who last" {
  expect score([101, 40, 40, 7], 0) == Score { points: 6, wins: 1 }
  expect score([101, 40, 40, 7], 1) == Score { points: 3, losses: 1 }
  expect score([101, 40, 40, 7], 3) == Score { losses: 1 }
  expect score([40, 40, 7], 1) == Score { points: 3, draws: 1 }
}
