// Plays the rounds of a tournament in heats, on all cores.
import parallel
import ../bout { Tick }
import ../lineup { Entrant }
import ../scoring { Score }
import ./crew { Player }
import ./heat { Results }
import ./lanes { Numbers, both, lane_count, no_lanes }
import ./pairings
import ./relay { Track }
import ./schedule { Bouts, Dealer }

// Rounds are scheduled a few at a time, so that a long tournament takes no more memory.
pub fn most_rounds(seats: Int) -> Int { 16_384 / schedule.factorial(seats) }

const parallel_parts = 64

pub fn prepare(entrants: [Entrant]) -> List<Player> {
  parallel.map(entrants, entrant => Player.new(entrant.program))
}

// Divides a range of bouts into parts for the cores. Bouts are only merged within a part, so a
// small range has fewer.
fn part_bounds(first: Int, end: Int, bouts_in_group: Int) -> List<Int> {
  share = max((end - first).ceil_div(parallel_parts), min((end - first) / 8, relay.bouts_at_once))
  size = max(share, 1).round_up(if share > bouts_in_group { bouts_in_group } else { lane_count })
  List.filled_by((end - first).ceil_div(size) + 1, i => min(first + i * size, end))
}

fn add_scores<n>(
  edit totals: [Score],
  players: [Player],
  starts: Bouts<n>,
  groups: (Int, Int),
  pauses: [Tick],
) {
  bounds = part_bounds(groups.0 * starts.size(), groups.1 * starts.size(), starts.size())
  parts = parallel.filled_by(bounds.size - 1, i => {
    var part_totals = List.filled(players.size, Score {})
    relay.play(edit part_totals, players, starts, bounds[i], bounds[i + 1], pauses)
    part_totals
  })

  for part in parts { scoring.add_each(edit totals, part) }
}

// Returns the bouts that every group has to play for the next few rounds, and how many that is.
fn next_starts<n>(seed: u64, played: Int, rounds_left: Int) -> (Bouts<n>, Int) {
  if n == 2 and rounds_left >= pairings.fewest_rounds {
    size = min(rounds_left, pairings.most_rounds)
    return (pairings.starts<n>(seed, played, size), size)
  }

  size = min(rounds_left, most_rounds(n))
  (schedule.starts<n>(List.filled_by(size, i => lineup.draw_places(seed, played + i + 1, n))), size)
}

// Plays every seating of n entrants in each round, and returns each entrant's total.
pub fn scores<n>(entrants: [Entrant], rounds: Int, seed: u64) -> List<Score> {
  // With the players that can pause first, so are the groups that only have those.
  prepared = prepare(entrants)
  order = List.filled_by(entrants.size, i => i).sorted_by(i => not prepared[i].can_pause())
  players = order.map(i => prepared[i])
  pausing = schedule.group_count(players.count(player => player.can_pause()), n)
  all = schedule.group_count(players.size, n)

  var totals = List.filled(players.size, Score {}), played = 0
  while played < rounds {
    (starts, size) = next_starts<n>(seed, played, rounds - played)
    add_scores(edit totals, players, starts, (0, pausing), relay.best_pauses(n, starts.size()))
    add_scores(edit totals, players, starts, (pausing, all), [])
    played += size
  }

  var by_entrant = copy totals
  for player, entrant in order { by_entrant[entrant] = totals[player] }
  by_entrant
}

// How a bout ended. The winner is a seat, or the number of seats after a draw.
pub data Ending { tick: u8, winner: u8 }

simd fn write_endings<n>(results: Results<n>, edit endings: [Ending]) {
  var winners = lanes.constant<3>(u8(n))
  for seat in 0..n {
    var won = lanes.all_lanes
    for rival in 0..n {
      if rival != seat { won = both(won, results.outlasts[seat][rival]) }
    }

    winners = lanes.choose_each(won, lanes.constant<3>(u8(seat)), winners)
  }

  var word = [no_lanes; 32], numbers: Numbers = [0; lane_count]
  word[..7].copy_from(results.ticks)
  word[8..11].copy_from(winners)
  lanes.join_into_numbers(word, edit numbers)
  for lane, edit ending in endings {
    ending = Ending { tick: u8.wrap(numbers[lane]), winner: u8.wrap(numbers[lane] >> 8) }
  }
}

// Plays every group's bouts, adds to each entrant's total, and returns how each bout ended.
pub fn endings<n>(edit totals: [Score], players: [Player], starts: Bouts<n>) -> List<Ending> {
  bounds = part_bounds(0, schedule.group_count(players.size, n) * starts.size(), starts.size())
  var all = List.filled(bounds[bounds.size - 1], Ending { tick: 0, winner: 0 })
  parts = parallel.map_parts(edit all, bounds, (i, edit part) => {
    var part_totals = List.filled(players.size, Score {})
    var track = Track.new<n>()
    var dealer = Dealer {}
    runs = schedule.runs<n>(starts.size(), bounds[i], bounds[i + 1])
    var at = 0
    while dealer.deal(starts, runs, edit track.card) {
      results = track.play(edit part_totals, players, heat.whole_bout)
      write_endings(results, edit part[at..min(at + lane_count, part.size)])
      at += lane_count
    }

    part_totals
  })

  for part in parts { scoring.add_each(edit totals, part) }
  all
}
