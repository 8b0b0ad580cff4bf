// Plays the rounds of a tournament in heats, on all cores.
import parallel
import ../lineup { Entrant }
import ../scoring { Score }
import ./heat { Crew, Results }
import ./interpreter { Interpreter }
import ./lanes { both, count, include, no_lanes }
import ./schedule { Card, Entry, Schedule }

// Rounds are scheduled a few at a time, so that a long tournament takes no more memory.
const most_lanes_in_group = 16_384

const parallel_parts = 64

fn play<n>(entrants: [Entrant], card: Card<n>) -> Results<n> {
  var crews = card.entries.map(entry => {
    Crew {
      seat: entry.seat,
      lanes: entry.lanes,
      brain: Interpreter.new(entrants[entry.entrant].program),
    }
  })

  heat.play(card.starts, card.filled, edit crews)
}

// A robot gets 1 point for each rival, 1 more if it outlasts that one, and 1 less if it's
// outlasted.
fn score_of<n>(entry: Entry, results: Results<n>) -> Score {
  bouts = count(entry.lanes)
  var points = (n - 1) * bouts, won = copy entry.lanes, lost = no_lanes
  for rival in 0..n {
    if rival == entry.seat { continue }
    ahead = both(entry.lanes, results.outlasts[entry.seat][rival])
    behind = both(entry.lanes, results.outlasts[rival][entry.seat])
    points += count(ahead) - count(behind)
    won = both(won, ahead)
    include(edit lost, behind)
  }

  (wins, losses) = (count(won), count(lost))
  Score { points, wins, draws: bouts - wins - losses, losses }
}

fn add_scores<n>(edit totals: [Score], entrants: [Entrant], plan: Schedule<n>) {
  scores = parallel.fold(
    plan.heat_count(),
    parallel_parts,
    List.filled(entrants.size, Score {}),
    (edit part, number) => {
      card = plan.card(number)
      results = play(entrants, card)
      for entry in card.entries { part[entry.entrant].add(score_of(entry, results)) }
    },
    (edit sum, take part) => scoring.add_each(edit sum, part),
  )

  scoring.add_each(edit totals, scores)
}

// Plays every seating of n entrants in each round, and returns each entrant's total.
pub fn scores<n>(entrants: [Entrant], rounds: Int, seed: u64) -> List<Score> {
  var totals = List.filled(entrants.size, Score {}), played = 0
  while played < rounds {
    size = min(rounds - played, most_lanes_in_group / schedule.factorial(n))
    drawn = List.filled_by(size, i => lineup.draw_places(seed, played + i + 1, n))
    add_scores(edit totals, entrants, Schedule.new<n>(entrants.size, drawn))
    played += size
  }

  totals
}
