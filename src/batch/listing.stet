// Writes a line for each bout, in the tournament's order, from the endings of its heats.
import parallel
import ../bout { last_tick }
import ../lineup { Entrant }
import ../robot { Place }
import ../scoring { Score }
import ./crew { Player }
import ./league { Ending }
import ./schedule { Numbering }

// A list is played a few rounds at a time, which is at least one, however many bouts that has.
const bouts_at_once = 1 << 18

// The text is written out in pieces of about this size.
const page_bytes = 1 << 17

// Text whose start is padded to a block, since that's quicker to copy than an exact number of
// bytes.
const block = 32
type Snippet { first: [u8; block], size: u32, rest: List<u8> }

fn Snippet.new(text: Str) -> Snippet {
  var first = [u8(0); block]
  size = min(text.size, block)
  first[..size].copy_from(text.bytes[..size])
  Snippet { first, size: u32(text.size), rest: text.bytes[size..] }
}

// Returns where the text ends. What follows it is overwritten, for up to a block.
inline fn Snippet.write(self, edit page: [u8], at: Size) -> Size {
  page[at..at + block].copy_from(@first)
  if @size > block { page[at + block..at + @size].copy_from(@rest) }
  at + @size
}

// The parts of the lines that don't depend on the round.
type Phrases {
  names: List<Snippet>,
  outcomes: List<Snippet>,  // each entrant's win, and then a draw
  ticks: List<Snippet>,
  longest_line: Size,  // with room for its last block
}

fn Phrases.new(entrants: [Entrant], seats: Int) -> Phrases {
  longest_name = entrants.map(entrant => entrant.name.printed.size).max() else 0
  longest_rest =
    "Round {Int.max_value()}: a draw in tick 100\n".size + seats * " at 11,11,north; ".size
  Phrases {
    names: entrants.map(entrant => Snippet.new(entrant.name.printed)),
    outcomes: entrants.map(entrant => Snippet.new("{entrant.name.printed} wins"))
      + [Snippet.new("a draw")],
    ticks: List.filled_by(last_tick + 1, tick => Snippet.new(" in tick {tick}\n")),
    longest_line: (seats + 1) * longest_name + longest_rest + block,
  }
}

// Some rounds that have been played.
type PlayedRounds<n> {
  first_round: Int,
  rounds: List<List<Place>>,
  numbering: Numbering<n>,
  endings: List<Ending>,
}

// Which of their bouts is next. `choices` has the digits of its number within the round, and each
// picks an entrant for a place from those that are still waiting, as `Tournament.fixture` does.
type Cursor<n> { round: Int = 0, choices: [Int; n] = [0; n] }

inline fn Cursor.seating<n>(self, entrant_count: Int) -> [Int; n] {
  var seating = @choices
  for place in 1..n {
    for earlier in reverse 0..place {
      // The last one waiting took the place of each one that was picked.
      if seating[place] == @choices[earlier] { seating[place] = entrant_count - 1 - earlier }
    }
  }

  seating
}

// Returns whether the round has more bouts.
inline fn Cursor.advance<n>(edit self, entrant_count: Int) -> Bool {
  for place in 0..n {
    @choices[place] += 1
    if @choices[place] < entrant_count - place { return true }
    @choices[place] = 0
  }

  @round += 1
  false
}

type Page { bytes: List<u8>, size: Size = 0 }

// Writes the next lines on a page, which is left empty if there are no more.
simd fn PlayedRounds.fill<n>(self, phrases: Phrases, edit next: Cursor<n>, edit page: Page) {
  var at: Size = 0, cursor = next
  edit bytes = page.bytes[..]
  count = phrases.names.size
  while cursor.round < @rounds.size and at < page_bytes {
    heading = Snippet.new("Round {@first_round + cursor.round}: ")
    places = List.filled_by(n, i => {
      Snippet.new(" at {@rounds[cursor.round][i]}{if i < n - 1 { ";" } else { ":" }} ")
    })

    var winners = [count; n + 1]
    while at < page_bytes {
      seating = cursor.seating(count)
      at = heading.write(edit bytes, at)
      for place in 0..n {
        at = phrases.names[seating[place]].write(edit bytes, at)
        at = places[place].write(edit bytes, at)
      }

      Ending { tick, winner } = @endings[@numbering.locate(cursor.round, seating, edit winners)]
      at = phrases.outcomes[winners[winner]].write(edit bytes, at)
      at = phrases.ticks[tick].write(edit bytes, at)
      if not cursor.advance(count) { break }
    }
  }

  (next, page.size) = (cursor, at)
}

// One core fills each page while another passes on the one before.
fn PlayedRounds.print<n, E>(self, phrases: Phrases, add: nonblocking fn([u8]) fails E) {
  var filled = Page { bytes: List.filled(page_bytes + phrases.longest_line, 0) }
  var spare = copy filled, cursor = Cursor<n> {}
  @fill(phrases, edit cursor, edit filled)
  while filled.size > 0 {
    _ = parallel.both_complete(
      () => add(filled.bytes[..filled.size]),
      () => @fill(phrases, edit cursor, edit spare),
    )

    swap(edit filled, edit spare)
  }
}

// Plays the next few rounds, if there are any, and adds to each entrant's total.
fn PlayedRounds.play<n>(
  edit totals: [Score],
  players: [Player],
  seed: u64,
  played: Int,
  rounds: Int,
) -> PlayedRounds<n>? {
  if played == rounds { return none }
  bouts_in_round = schedule.group_count(players.size, n) * schedule.factorial(n)
  size = min(rounds - played, (bouts_at_once / bouts_in_round).clamp(1, league.most_rounds(n)))
  drawn = List.filled_by(size, i => lineup.draw_places(seed, played + i + 1, n))
  endings = league.endings(edit totals, players, schedule.starts<n>(drawn))
  PlayedRounds {
    first_round: played + 1,
    rounds: drawn,
    numbering: Numbering.new<n>(players.size, size),
    endings,
  }
}

// Lists every seating of n entrants in each round, and returns each entrant's total.
pub fn list<n, E>(
  entrants: [Entrant],
  rounds: Int,
  seed: u64,
  add: nonblocking fn([u8]) fails E,
) -> List<Score> {
  (players, phrases) = (league.prepare(entrants), Phrases.new(entrants, n))
  var totals = List.filled(entrants.size, Score {})
  var next = PlayedRounds.play<n>(edit totals, players, seed, 0, rounds)
  while next.take() is some(current) {
    played = current.first_round - 1 + current.rounds.size
    next = parallel.both_complete(
      () => current.print(phrases, add),
      () => PlayedRounds.play<n>(edit totals, players, seed, played, rounds),
    ).1
  }

  totals
}
