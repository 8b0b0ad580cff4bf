// Plays the rounds of a tournament in heats, on all cores.
import parallel
import ../lineup { Entrant }
import ../scoring { Score }
import ./heat { Crew, Player, Results }
import ./lanes { both, count, include, lane_count, no_lanes }
import ./schedule { Card, Entry, Schedule }

// Rounds are scheduled a few at a time, so that a long tournament takes no more memory.
pub fn most_rounds(seats: Int) -> Int { 16_384 / schedule.factorial(seats) }

const parallel_parts = 64

pub fn prepare(entrants: [Entrant]) -> List<Player> {
  parallel.map(entrants, entrant => Player.new(entrant.program))
}

// Plays a heat, and adds to each entrant's total.
fn play<n>(edit totals: [Score], players: [Player], card: Card<n>) -> Results<n> {
  var crews = card.entries.map(entry => Crew.new(players[entry.entrant], entry.seat, entry.lanes))
  results = heat.play(card.starts, card.filled, edit crews)
  for entry in card.entries { totals[entry.entrant].add(score_of(entry, results)) }
  results
}

// A robot gets 1 point for each rival, 1 more if it outlasts that one, and 1 less if it's
// outlasted.
fn score_of<n>(entry: Entry, results: Results<n>) -> Score {
  bouts = count(entry.lanes)
  var points = (n - 1) * bouts, won = copy entry.lanes, lost = no_lanes
  for rival in 0..n {
    if rival == entry.seat { continue }
    ahead = both(entry.lanes, results.outlasts[entry.seat][rival])
    behind = both(entry.lanes, results.outlasts[rival][entry.seat])
    points += count(ahead) - count(behind)
    won = both(won, ahead)
    include(edit lost, behind)
  }

  (wins, losses) = (count(won), count(lost))
  Score { points, wins, draws: bouts - wins - losses, losses }
}

fn add_scores<n>(edit totals: [Score], players: [Player], plan: Schedule<n>) {
  scores = parallel.fold(
    plan.heat_count(),
    parallel_parts,
    List.filled(players.size, Score {}),
    (edit part, number) => { _ = play(edit part, players, plan.card(number)) },
    (edit sum, take part) => scoring.add_each(edit sum, part),
  )

  scoring.add_each(edit totals, scores)
}

// Plays every seating of n players in each round, and returns each entrant's total.
pub fn scores<n>(entrants: [Entrant], rounds: Int, seed: u64) -> List<Score> {
  players = prepare(entrants)
  var totals = List.filled(players.size, Score {}), played = 0
  while played < rounds {
    size = min(rounds - played, most_rounds(n))
    drawn = List.filled_by(size, i => lineup.draw_places(seed, played + i + 1, n))
    add_scores(edit totals, players, Schedule.new<n>(players.size, drawn))
    played += size
  }

  totals
}

// How a bout ended. The winner is a seat, or the number of seats after a draw.
pub data Ending { tick: u8, winner: u8 }

simd fn write_endings<n>(results: Results<n>, edit endings: [Ending]) {
  var winners = lanes.constant<3>(u8(n))
  for seat in 0..n {
    var won = lanes.all_lanes
    for rival in 0..n {
      if rival != seat { won = both(won, results.outlasts[seat][rival]) }
    }

    winners = lanes.choose_each(won, lanes.constant<3>(u8(seat)), winners)
  }

  for first in 0..lane_count by 8 {
    (ticks, seats) = (lanes.read_eight(results.ticks, first), lanes.read_eight(winners, first))
    for i in 0..8 {
      endings[first + i] = Ending { tick: ticks[i], winner: seats[i] }
    }
  }
}

// Plays a schedule, adds to each entrant's total, and returns an ending for each lane of each heat.
pub fn endings<n>(edit totals: [Score], players: [Player], plan: Schedule<n>) -> List<Ending> {
  var all = List.filled(plan.heat_count() * lane_count, Ending { tick: 0, winner: 0 })
  bounds =
    List.filled_by(parallel_parts + 1, i => i * plan.heat_count() / parallel_parts * lane_count)
  parts = parallel.map_parts(edit all, bounds, (i, edit part) => {
    var part_totals = List.filled(players.size, Score {})
    for at in 0..part.size by lane_count {
      results = play(edit part_totals, players, plan.card((bounds[i] + at) / lane_count))
      write_endings(results, edit part[at..at + lane_count])
    }

    part_totals
  })

  for part in parts { scoring.add_each(edit totals, part) }
  all
}
