// Plays the rounds of a tournament in heats, on all cores.
import parallel
import ../lineup { Entrant }
import ../scoring { Score }
import ./heat { Crew, Player, Results }
import ./lanes { Numbers, both, count, include, lane_count, no_lanes }
import ./schedule { Bouts, Card, Dealer, Entry }

// Rounds are scheduled a few at a time, so that a long tournament takes no more memory.
pub fn most_rounds(seats: Int) -> Int { 16_384 / schedule.factorial(seats) }

const parallel_parts = 64

pub fn prepare(entrants: [Entrant]) -> List<Player> {
  parallel.map(entrants, entrant => Player.new(entrant.program))
}

// Plays a heat, and adds to each entrant's total.
fn play<n>(edit totals: [Score], players: [Player], card: Card<n>) -> Results<n> {
  entries = card.entries()
  var crews = entries.map(entry => Crew.new(players[entry.entrant], entry.seat, entry.lanes))
  results = heat.play(card.robots, edit crews)
  for entry in entries { totals[entry.entrant].add(score_of(entry, results)) }
  results
}

// A robot gets 1 point for each rival, 1 more if it outlasts that one, and 1 less if it's
// outlasted.
fn score_of<n>(entry: Entry, results: Results<n>) -> Score {
  bouts = count(entry.lanes)
  var points = (n - 1) * bouts, won = copy entry.lanes, lost = no_lanes
  for rival in 0..n {
    if rival == entry.seat { continue }
    ahead = both(entry.lanes, results.outlasts[entry.seat][rival])
    behind = both(entry.lanes, results.outlasts[rival][entry.seat])
    points += count(ahead) - count(behind)
    won = both(won, ahead)
    include(edit lost, behind)
  }

  (wins, losses) = (count(won), count(lost))
  Score { points, wins, draws: bouts - wins - losses, losses }
}

// Divides all the groups' bouts into parts for the cores, which end at whole heats.
fn part_bounds<n>(player_count: Int, starts: Bouts<n>) -> List<Int> {
  total = schedule.group_count(player_count, n) * starts.size()
  size = total.ceil_div(parallel_parts).round_up(lane_count)
  List.filled_by(total.ceil_div(size) + 1, i => min(i * size, total))
}

fn add_scores<n>(edit totals: [Score], players: [Player], starts: Bouts<n>) {
  bounds = part_bounds(players.size, starts)
  parts = parallel.filled_by(bounds.size - 1, i => {
    var part_totals = List.filled(players.size, Score {}), card = Card.new<n>(), dealer = Dealer {}
    runs = schedule.runs<n>(starts.size(), bounds[i], bounds[i + 1])
    while dealer.deal(starts, runs, edit card) { _ = play(edit part_totals, players, card) }
    part_totals
  })

  for part in parts { scoring.add_each(edit totals, part) }
}

// Plays every seating of n players in each round, and returns each entrant's total.
pub fn scores<n>(entrants: [Entrant], rounds: Int, seed: u64) -> List<Score> {
  players = prepare(entrants)
  var totals = List.filled(players.size, Score {}), played = 0
  while played < rounds {
    size = min(rounds - played, most_rounds(n))
    drawn = List.filled_by(size, i => lineup.draw_places(seed, played + i + 1, n))
    add_scores(edit totals, players, schedule.starts<n>(drawn))
    played += size
  }

  totals
}

// How a bout ended. The winner is a seat, or the number of seats after a draw.
pub data Ending { tick: u8, winner: u8 }

simd fn write_endings<n>(results: Results<n>, edit endings: [Ending]) {
  var winners = lanes.constant<3>(u8(n))
  for seat in 0..n {
    var won = lanes.all_lanes
    for rival in 0..n {
      if rival != seat { won = both(won, results.outlasts[seat][rival]) }
    }

    winners = lanes.choose_each(won, lanes.constant<3>(u8(seat)), winners)
  }

  var word = [no_lanes; 32], numbers: Numbers = [0; lane_count]
  word[..7].copy_from(results.ticks)
  word[8..11].copy_from(winners)
  lanes.join_into_numbers(word, edit numbers)
  for lane, edit ending in endings {
    ending = Ending { tick: u8.wrap(numbers[lane]), winner: u8.wrap(numbers[lane] >> 8) }
  }
}

// Plays every group's bouts, adds to each entrant's total, and returns how each bout ended.
pub fn endings<n>(edit totals: [Score], players: [Player], starts: Bouts<n>) -> List<Ending> {
  bounds = part_bounds(players.size, starts)
  var all = List.filled(bounds[bounds.size - 1], Ending { tick: 0, winner: 0 })
  parts = parallel.map_parts(edit all, bounds, (i, edit part) => {
    var part_totals = List.filled(players.size, Score {}), card = Card.new<n>(), dealer = Dealer {}
    runs = schedule.runs<n>(starts.size(), bounds[i], bounds[i + 1])
    var at = 0
    while dealer.deal(starts, runs, edit card) {
      results = play(edit part_totals, players, card)
      write_endings(results, edit part[at..min(at + lane_count, part.size)])
      at += lane_count
    }

    part_totals
  })

  for part in parts { scoring.add_each(edit totals, part) }
  all
}
