// The table that ranks a tournament's robots.
import unicode
import ./scoring { Score }
import ./tournament { Tournament }

// Robots with equal points share a rank.
pub fn rank(scores: [Score], points: Int) -> Int {
  1 + scores.count(other => other.points > points)
}

// Returns the table, given each entrant's total.
pub fn standings(contest: Tournament, scores: [Score]) -> Text {
  var rows: List<List<Text>> = [["Rank", "Robot", "Points", "Won", "Drawn", "Lost"]]
  for i in List.filled_by(scores.size, i => i).sorted_by(i => -scores[i].points) {
    Score { points, wins, draws, losses } = scores[i]
    name = contest.entrants[i].name.printed
    rows.push(["{rank(scores, points)}", name, "{points}", "{wins}", "{draws}", "{losses}"])
  }

  unicode.format_table(rows, [:right, :left, :right, :right, :right, :right])
    + "{contest.bout_count} bouts, seed {contest.seed}\n"
}
