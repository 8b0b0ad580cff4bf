import ./tournament { field }

// Returns the line of each bout, which is played by itself.
pub fn lines_of(contest: Tournament) -> List<Text> {
  List.filled_by(contest.bout_count, number => report(contest, number).line)
}

test "a list of several pages has each bout's line, and gives the same totals" {
  contest = Tournament.new(field(3, 6), 5, 1, 1)
  expect contest.bout_count > reports_at_once
  var listed = List<u8>()
  expect list(contest, text => listed.extend(text)) == scores(contest)
  expect listed == lines_of(contest).join("").bytes
}
