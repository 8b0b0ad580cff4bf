// Plays bouts in stages, and between stages merges those that have come to the same state.
//
// Most robots make for the same few squares, and the platform shrinks, so one group's bouts soon
// forget where they started. A merged bout is played once, and scored with the weight of them all.
import masks { bitmask_x16 }
import cpu/simd
import cpu/simd512
import ../bout { Tick, last_tick }
import ../scoring { Score }
import ./crew { Crew, Player }
import ./heat { Results, Stage }
import ./lanes { Row, both, include, is_empty, lane_count, no_lanes }
import ./ports { Board }
import ./schedule { Bouts, Card, Dealer, Entry, Run }

// Returns the ticks after which to merge. The more bouts a group has, the sooner they coincide.
pub table best_pauses(seats: Int, bouts_in_group: Int) -> List<Tick> {
  _ | 0..=199    => []
  2 | 200..=999  => [20]
  2 | _          => [10, 20, 40]
  _ | 200..=499  => [60, 80]
  _ | 500..=1999 => [40, 60, 80]
  _ | _          => [25, 40, 60, 80]
}

// Groups with few bouts are played together, up to about this many, so that heats stay full.
pub const bouts_at_once = 8192

// Plays the bouts from `first` up to `end`, as `schedule.runs` numbers them, and adds to each
// player's total.
pub fn play<n>(
  edit totals: [Score],
  players: [Player],
  starts: Bouts<n>,
  first: Int,
  end: Int,
  pauses: [Tick],
) {
  var pool = Pool.new<n>(if pauses.is_empty() { 1 } else { starts.size() })
  var track = Track.new<n>()
  size = bouts_at_once.round_up(starts.size())
  for start in first..end by size {
    var runs = schedule.runs<n>(starts.size(), start, min(start + size, end)), after: Tick = 0
    for until in pauses + [last_tick] {
      var dealer = Dealer {}
      while dealer.deal(if after == 0 { starts } else { pool.bouts }, runs, edit track.card) {
        _ = track.play(edit totals, players, Stage { after, until })
        if until < last_tick { pool.add(track.card) }
      }

      (runs, after) = (pool.finish_stage(), until)
    }
  }
}

// The bouts that go on to the next stage. They overwrite those of this stage that have been dealt.
type Pool<n> {
  bouts: Bouts<n>,
  size: Int = 0,
  runs: List<Run<n>> = [],
  // By a bout's hash, the position of the latest that had it. If two bouts that are the same miss
  // each other, that only costs time.
  latest: List<u32>,
}

fn Pool.new<n>(bouts_in_group: Int) -> Pool<n> {
  slots = min(2 << bouts_in_group.bit_width(), 1 << 15)
  Pool { bouts: Bouts.new<n>(0), latest: List.filled(slots, 0) }
}

fn Pool.finish_stage<n>(edit self) -> List<Run<n>> {
  @size = 0
  replace(edit @runs, []).filter(run => run.end > run.start)
}

// A card's lanes are looked up a block at a time, by vector code, before any of those is added.
type Block = Int where 0 <= it < lane_count / 64

// For each lane of a block, its slot in `latest`, and the position that was there.
data Sightings {
  slots: [u32; 64] = [0; 64],
  positions: [u32; 64] = [0; 64],
  unfinished: u64 = 0,
  repeated: u64 = 0,  // the lanes whose bout is the one at that position
}

// Only the bouts from `group_start` on are of the same group.
inline fn Pool.look_up<n>(
  self,
  card: Card<n>,
  block: Block,
  group_start: u32,
  edit found: Sightings,
) {
  (size, slot_mask) = (u32(@size), u32(@latest.size - 1))
  (found.unfinished, found.repeated) = (0, 0)
  for part in 0..4 {
    var hash = no_lanes, seen = no_lanes, any_bits = no_lanes, differences = no_lanes
    first = 64 * block + 16 * part
    for seat in 0..n {
      for k in 0..16 {
        hash[k] = (hash[k].rotate_left(15) ^ card.robots[seat][first + k]) *% 0x9e37_79b1
      }

      for k in 0..16 { any_bits[k] |= card.robots[seat][first + k] }
    }

    for k in 0..16 { hash[k] = (hash[k] >> 16) & slot_mask }
    for k in 0..16 { seen[k] = @latest[hash[k]] }
    for seat in 0..n {
      codes = @bouts.robots[seat][..]
      for k in 0..16 {
        differences[k] |= codes[seen[k]] ^ card.robots[seat][first + k]
      }
    }

    same = bitmask_x16(k => (differences[k] == 0) & (seen[k] >= group_start) & (seen[k] < size))
    found.repeated |= u64(same) << (16 * part)
    found.unfinished |= u64(bitmask_x16(k => any_bits[k] != 0)) << (16 * part)
    for k in 0..16 { found.slots[16 * part + k] = hash[k] }
    for k in 0..16 { found.positions[16 * part + k] = seen[k] }
  }
}

// Adds the bouts of a card that aren't over.
simd fn Pool.add<n>(edit self, card: Card<n>) {
  simd512.enable()
  simd.enable_gathers()
  @bouts.grow_to(@size + lane_count)
  var found = Sightings {}
  for run in card.runs {
    if @runs.last()?.group != run.group {
      @runs.push(Run { group: run.group, start: @size, end: @size })
    }

    for block in run.start / 64..run.end.ceil_div(64) {
      @look_up(card, block, u32(@runs[@runs.size - 1].start), edit found)
      first = 64 * block
      in_run = (~u64(0) <<% max(run.start - first, 0)) & (~u64(0) >> max(first + 64 - run.end, 0))
      for_each_bit(in_run & found.repeated, k => {
        @bouts.weights[found.positions[k]] += card.weights[first + k]
      })

      var size = u32(@size)
      for_each_bit(in_run & found.unfinished & ~found.repeated, k => {
        for seat in 0..n { @bouts.robots[seat][size] = card.robots[seat][first + k] }
        @bouts.weights[size] = card.weights[first + k]
        @latest[found.slots[k]] = size
        size += 1
      })

      @size = size
    }

    @runs[@runs.size - 1].end = @size
  }
}

inline fn for_each_bit(mask: u64, visit: fn(Int)) {
  var left = mask
  while left != 0 {
    visit(masks.first_set_bit(left))
    left = masks.clear_first_set_bit(left)
  }
}

// The space in which one core plays its heats. A Box starts on a cache line, as vectors need to.
pub data Track<n> { board: Board, card: Card<n> }

pub fn Track.new<n>() -> Box<Track<n>> { Box.of(Track { board: Board.new(), card: Card.new<n>() }) }

// Plays a stage of the card's bouts, and adds what that decided to each player's total.
pub fn Track.play<n>(
  edit self,
  edit totals: [Score],
  players: [Player],
  stage: Stage,
) -> Results<n> {
  entries = @card.entries()
  var crews = [List<Crew>(); n]
  for entry in entries {
    crews[entry.seat].push(Crew.new(players[entry.entrant], entry.lanes))
  }

  results = heat.play(edit @card.robots, edit crews, stage, edit @board)
  add_scores(edit totals, entries, @card.weights, results, stage)
  results
}

// A robot starts with a draw, and 1 point for each rival. Whenever one of the two outlasts the
// other, it takes that one's point. The draw is lost or won in the stage that settles it.
simd fn add_scores<n>(
  edit totals: [Score],
  entries: [Entry],
  weights: lanes.Numbers,
  results: Results<n>,
  stage: Stage,
) {
  simd512.enable()
  var rows = [no_lanes; 32], bits = 32
  lanes.split_into_rows(weights, edit rows)
  while bits > 0 and is_empty(rows[bits - 1]) { bits -= 1 }
  for entry in entries {
    these = both(entry.lanes, results.started[entry.seat])
    bouts = if stage.after == 0 { weigh(these, rows[..bits]) } else { 0 }
    var points = (n - 1) * bouts, won = copy these, lost = no_lanes
    for rival in 0..n {
      if rival == entry.seat { continue }
      met = both(these, results.started[rival])
      behind = both(met, results.outlasts[rival][entry.seat])
      points += weigh(both(met, results.outlasts[entry.seat][rival]), rows[..bits])
      points -= weigh(behind, rows[..bits])
      won = both(won, results.outlasts[entry.seat][rival])
      include(edit lost, behind)
    }

    (wins, losses) = (weigh(won, rows[..bits]), weigh(lost, rows[..bits]))
    totals[entry.entrant].add(Score { points, wins, draws: bouts - wins - losses, losses })
  }
}

// Returns the total weight of some lanes.
inline fn weigh(these: Row, weights: [Row]) -> Int {
  var total = 0
  for row in reverse weights { total = 2 * total + lanes.count(both(these, row)) }
  total
}
