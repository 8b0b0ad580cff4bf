import random
import ../lineup
import ../processor { Program }
import ../samples

// Returns the totals of all the groups, with a cut between two calls at some bout.
fn totals_of<n>(players: [Player], starts: Bouts<n>, cut: Int, pauses: [Tick]) -> List<Score> {
  var totals = List.filled(players.size, Score {})
  end = schedule.group_count(players.size, n) * starts.size()
  play(edit totals, players, starts, 0, cut % end, pauses)
  play(edit totals, players, starts, cut % end, end, pauses)
  totals
}

fn check_pauses<n>(seed: u64, programs: [Program]) {
  var rng = random.new(seed)
  players = rng.sample(programs.map(Player.new).filter(player => player.can_pause()), n + 1)
  if players.size < n { return }
  rounds = 360 / schedule.factorial(n)
  starts = schedule.starts<n>(List.filled_by(rounds, round => lineup.draw_places(seed, round, n)))
  pauses = rng.sample(List.filled_by(99, i => Tick(i + 1)), rng.between(1, 8)).sorted()
  expect totals_of(players, starts, rng.below(2000), pauses) == totals_of(players, starts, 0, [])
}

fn check_any_size(seed: u64, programs: [Program]) {
  match seed % 4 {
    0 => check_pauses<2>(seed, programs)
    1 => check_pauses<3>(seed, programs)
    2 => check_pauses<4>(seed, programs)
    else => check_pauses<5>(seed, programs)
  }
}

test "merging after any ticks leaves the club's scores as they are" (seed: u64) {
  check_any_size(seed, samples.club_programs())
}

test "and those of any other robots" (seed: u64) {
  var rng = random.new(seed)
  check_any_size(seed, List.filled_by(8, _ => samples.any_program(edit rng)))
}

test "bouts that are the same are merged within a group, and those that are over are dropped" {
  var card = Card.new<2>(), pool = Pool.new<2>(lane_count)
  for lane in 62..70 {
    (card.robots[1][lane], card.weights[lane]) = (u32(1 + lane % 2), 3)
  }

  card.runs = [
    Run { group: [0, 1], start: 0, end: 69 },
    Run { group: [0, 2], start: 69, end: 80 },
    Run { group: [1, 2], start: 80, end: 90 },
  ]

  pool.add(card)
  expect pool.finish_stage().map(run => (run.start, run.end)) == [(0, 2), (2, 3)]
  expect pool.bouts.weights[..3] == [12, 9, 3]
}
