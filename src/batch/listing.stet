// Writes a line for each bout, in the tournament's order, from the endings of its heats.
import ../bout { last_tick }
import ../lineup { Entrant }
import ../robot { Place }
import ../scoring { Score }
import ./league { Ending }
import ./schedule { Numbering }

// A list is played a few rounds at a time, which is at least one, however many bouts that has.
const bouts_at_once = 1 << 18

// The text is written out in pieces of about this size.
const page_bytes = 1 << 16

// Text that's padded to whole blocks, since it's quicker to copy those than an exact number of
// bytes.
const block = 32
type Snippet { size: Size, blocks: List<[u8; block]> }

fn Snippet.new(text: Str) -> Snippet {
  var blocks = List.filled(text.size.ceil_div(block), [u8(0); block])
  for i, byte in text.bytes { blocks[i / block][i % block] = byte }
  Snippet { size: text.size, blocks }
}

// Returns where the text ends. What follows it is overwritten, for up to a block.
inline fn Snippet.write(self, edit page: [u8], at: Size) -> Size {
  for i, bytes in @blocks {
    page[at + block * i..at + block * i + block].copy_from(bytes)
  }

  at + @size
}

// The parts of the lines that don't depend on the round.
type Phrases {
  names: List<Snippet>,
  wins: List<Snippet>,   // by tick
  draws: List<Snippet>,  // by tick
  longest_line: Size,    // with room for its last block
}

fn Phrases.new(entrants: [Entrant], seats: Int) -> Phrases {
  longest_name = entrants.map(entrant => entrant.name.size).max() else 0
  longest_rest =
    "Round {Int.max_value()}: a draw in tick 100\n".size + seats * " at 11,11,north; ".size
  Phrases {
    names: entrants.map(entrant => Snippet.new(entrant.name)),
    wins: List.filled_by(last_tick + 1, tick => Snippet.new(" wins in tick {tick}\n")),
    draws: List.filled_by(last_tick + 1, tick => Snippet.new("a draw in tick {tick}\n")),
    longest_line: (seats + 1) * longest_name + longest_rest + block,
  }
}

// Some rounds that have been played.
type Stretch<n> {
  first_round: Int,
  rounds: List<List<Place>>,
  numbering: Numbering<n>,
  endings: List<Ending>,
}

// Which bout of a stretch is next. `choices` has the digits of its number within the round, and
// each picks an entrant for a place from those that are still waiting, as `Tournament.fixture`
// does.
type Cursor<n> { round: Int = 0, choices: [Int; n] = [0; n] }

inline fn Cursor.seating<n>(self, entrant_count: Int) -> [Int; n] {
  var seating = @choices
  for place in 1..n {
    for earlier in reverse 0..place {
      // The last one waiting took the place of each one that was picked.
      if seating[place] == @choices[earlier] { seating[place] = entrant_count - 1 - earlier }
    }
  }

  seating
}

// Returns whether the round has more bouts.
inline fn Cursor.advance<n>(edit self, entrant_count: Int) -> Bool {
  for place in 0..n {
    @choices[place] += 1
    if @choices[place] < entrant_count - place { return true }
    @choices[place] = 0
  }

  @round += 1
  false
}

// Writes the next lines on a page, and returns their size, which is 0 if there are no more.
simd fn Stretch.fill<n>(self, phrases: Phrases, edit cursor: Cursor<n>, edit page: [u8]) -> Size {
  var at: Size = 0
  while cursor.round < @rounds.size and at < page_bytes {
    heading = Snippet.new("Round {@first_round + cursor.round}: ")
    places = List.filled_by(n, i => {
      Snippet.new(" at {@rounds[cursor.round][i]}{if i < n - 1 { ";" } else { ":" }} ")
    })

    while at < page_bytes {
      seating = cursor.seating(phrases.names.size)
      at = heading.write(edit page, at)
      for place in 0..n {
        at = phrases.names[seating[place]].write(edit page, at)
        at = places[place].write(edit page, at)
      }

      (bout, group) = @numbering.locate(cursor.round, seating)
      Ending { tick, winner } = @endings[bout]
      if winner < n {
        at = phrases.names[group[winner]].write(edit page, at)
        at = phrases.wins[tick].write(edit page, at)
      } else {
        at = phrases.draws[tick].write(edit page, at)
      }

      if not cursor.advance(phrases.names.size) { break }
    }
  }

  at
}

// Lists every seating of n entrants in each round, and returns each entrant's total.
pub fn list<n, E>(
  entrants: [Entrant],
  rounds: Int,
  seed: u64,
  add: fn([u8]) fails E,
) -> List<Score> {
  (players, phrases) = (league.prepare(entrants), Phrases.new(entrants, n))
  bouts_in_round = schedule.group_count(entrants.size, n) * schedule.factorial(n)
  rounds_at_once = (bouts_at_once / bouts_in_round).clamp(1, league.most_rounds(n))
  var totals = List.filled(entrants.size, Score {}), played = 0
  var page = List.filled(page_bytes + phrases.longest_line, u8(0))
  while played < rounds {
    size = min(rounds - played, rounds_at_once)
    drawn = List.filled_by(size, i => lineup.draw_places(seed, played + i + 1, n))
    endings = league.endings(edit totals, players, schedule.starts<n>(drawn))
    stretch = Stretch {
      first_round: played + 1,
      rounds: drawn,
      numbering: Numbering.new<n>(entrants.size, size),
      endings,
    }

    var cursor = Cursor<n> {}
    loop {
      filled = stretch.fill(phrases, edit cursor, edit page)
      if filled == 0 { break }
      add(page[..filled])
    }

    played += size
  }

  totals
}
