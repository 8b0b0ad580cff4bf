// The lemmas of the proof that a final is never short of robots.
part of finals

spec fn above(scores: [Score], points: Int) -> Int { scores.count(other => other.points > points) }

spec fn through(scores: [Score], size: Int) -> Int {
  scores.count(mine => above(scores, mine.points) < size)
}

proof fn enough_go_through(scores: [Score], size: Int) {
  claim through(scores, size) >= min(size, scores.size)

  if scores.first_where(mine => above(scores, mine.points) >= size) is some(left_out) {
    filled_from_above(scores, size, left_out.points)
  }
}

// Climbs to the best robot that's left out. All those above it go through, and they fill the final.
proof fn filled_from_above(scores: [Score], size: Int, points: Int) {
  require above(scores, points) >= size
  claim through(scores, size) >= size
  decreases above(scores, points)

  if scores.first_where(mine => mine.points > points and above(scores, mine.points) >= size)
      is some(better) {
    filled_from_above(scores, size, better.points)
  }
}
