// Plays a tournament with the plain engine, in which each core plays one bout at a time.
import parallel
import ./bout { Bout, last_tick }
import ./scoring { Score, add_each, score }
import ./tournament { Fixture, Tournament }

const parallel_parts = 256

// Plays every bout, and returns each entrant's total.
pub fn scores(contest: Tournament) -> List<Score> {
  parallel.fold(
    contest.bout_count,
    parallel_parts,
    List.filled(contest.entrants.size, Score {}),
    (edit totals, number) => {
      fixture = contest.fixture(number)
      add_bout(edit totals, fixture.seating, ticks_lasted(play(contest, fixture)))
    },
    (edit totals, take part) => add_each(edit totals, part),
  )
}

const reports_at_once = 512

// Plays every bout, passes on its line, and returns each entrant's total.
pub fn list<E>(contest: Tournament, add: fn([u8]) fails E) -> List<Score> {
  var totals = List.filled(contest.entrants.size, Score {})
  for first in 0..contest.bout_count by reports_at_once {
    size = min(contest.bout_count - first, reports_at_once)
    var page = ""
    for played in parallel.filled_by(size, i => report(contest, first + i)) {
      page.add(played.line)
      add_bout(edit totals, played.seating, played.lasted)
    }

    add(page)
  }

  totals
}

// A bout that has been played. Its line has all that's needed to replay it.
data Report { line: Text, seating: List<Int>, lasted: List<Int> }

fn report(contest: Tournament, number: Int) -> Report {
  fixture = contest.fixture(number)
  names = fixture.seating.map(entrant => contest.entrants[entrant].name.printed)
  starts = List.filled_by(contest.seats, seat => "{names[seat]} at {fixture.places[seat]}")
  finished = play(contest, fixture)
  outcome = finished.standing.first().map(winner => "{names[winner.seat]} wins") else "a draw"
  line = "Round {fixture.round}: {starts.join("; ")}: {outcome} in tick {finished.tick}\n"
  Report { line, seating: fixture.seating, lasted: ticks_lasted(finished) }
}

fn play(contest: Tournament, fixture: Fixture) -> Bout {
  var bout = Bout.new()
  for seat, entrant in fixture.seating {
    bout.enter(contest.entrants[entrant].program, fixture.places[seat]) catch _ {
      panic("places are drawn on different squares")
    }
  }

  bout.play()
  bout
}

// Returns the tick in which each seat fell. A winner lasts longer than any bout.
fn ticks_lasted(finished: Bout) -> List<Int> {
  var lasted = List.filled(finished.standing.size + finished.falls.size, last_tick + 1)
  for fall in finished.falls { lasted[fall.robot.seat] = fall.tick }
  lasted
}

fn add_bout(edit totals: [Score], seating: [Int], lasted: [Int]) {
  for seat, entrant in seating { totals[entrant].add(score(lasted, seat)) }
}
