// What a robot earns in a tournament.

pub data Score { points: Int = 0, wins: Int = 0, draws: Int = 0, losses: Int = 0 }

pub fn Score.add(edit self, other: Score) {
  @points += other.points
  @wins += other.wins
  @draws += other.draws
  @losses += other.losses
}

pub fn add_each(edit totals: [Score], more: [Score]) {
  for entrant, score in more { totals[entrant].add(score) }
}
