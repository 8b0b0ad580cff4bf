// Deals the bouts of some rounds into heats.
//
// A heat is quickest when it has few programs. So the bouts are taken a group at a time, where a
// group is n entrants, in rising order of their numbers. They keep those seats, and it's the places
// that change: a group has a lane for every round, and every way to deal out that round's places.
import ../robot { Place }
import ./lanes { Numbers, Row, include, lane_count }
import ./robots { starting_code }

pub type Group<n> = [Int; n]

pub fn factorial(n: Int) -> Int {
  if n <= 1 { 1 } else { n * factorial(n - 1) }
}

// Returns the number of groups of this size that can be made from this many entrants.
pub fn group_count(entrants: Int, size: Int) -> Int {
  var count = 1
  for taken in 0..size { count = count * (entrants - taken) / (taken + 1) }
  count
}

// Groups are numbered in order of their last entrant, then of the one before, and so on.
fn group_at<n>(number: Int) -> Group<n> {
  var group = [0; n], rest = number
  for seat in reverse 0..n {
    while group_count(group[seat] + 1, seat + 1) <= rest { group[seat] += 1 }
    rest -= group_count(group[seat], seat + 1)
  }

  group
}

fn advance<n>(edit group: Group<n>) {
  for seat in 0..n {
    group[seat] += 1
    if seat == n - 1 or group[seat] < group[seat + 1] { return }
    group[seat] = seat
  }
}

// Returns which of a round's places each seat gets, in one of the n! deals.
fn deal_at<n>(number: Int) -> [Int; n] {
  var deal = [0; n], rest = number
  for seat in reverse 0..n {
    (deal[seat], rest) = (rest % (n - seat), rest / (n - seat))
    for later in seat + 1..n { deal[later] += Int(deal[later] >= deal[seat]) }
  }

  deal
}

// The code of the robot in each seat, for some bouts. Each stands for `weights[i]` identical ones.
pub data Bouts<n> { robots: [List<u32>; n], weights: List<u32> }

pub fn Bouts.new<n>(size: Size) -> Bouts<n> {
  Bouts { robots: [List.filled(size, u32(0)); n], weights: List.filled(size, 1) }
}

pub fn Bouts.size<n>(self) -> Int { @weights.size }

pub fn Bouts.grow_to<n>(edit self, size: Size) {
  for edit codes in @robots { codes.grow_to(size, 0) }
  @weights.grow_to(size, 0)
}

// Returns the bouts that every group has to play, for these rounds.
pub fn starts<n>(rounds: [List<Place>]) -> Bouts<n> {
  deals = List.filled_by(factorial(n), number => deal_at<n>(number))
  var bouts = Bouts.new<n>(rounds.size * deals.size)
  for round, places in rounds {
    codes = places.map(starting_code)
    for number, deal in deals {
      for seat in 0..n {
        bouts.robots[seat][round * deals.size + number] = codes[deal[seat]]
      }
    }
  }

  bouts
}

// A range of bouts that one group plays.
pub data Run<n> { group: Group<n>, start: Int, end: Int }

// Numbers every group's bouts, one group after another, and returns those from `first` up to `end`.
pub fn runs<n>(bouts_in_group: Int, first: Int, end: Int) -> List<Run<n>> {
  var found = List<Run<n>>(), group = group_at<n>(first / bouts_in_group)
  for number in first / bouts_in_group..end.ceil_div(bouts_in_group) {
    base = number * bouts_in_group
    found.push(Run { group, start: max(first - base, 0), end: min(end - base, bouts_in_group) })
    advance(edit group)
  }

  found
}

// The bouts of one heat. Its runs are ranges of lanes.
pub data Card<n> { robots: [Numbers; n], weights: Numbers, runs: List<Run<n>> }

pub fn Card.new<n>() -> Card<n> {
  Card { robots: [[0; lane_count]; n], weights: [0; lane_count], runs: [] }
}

// How far the dealing has got, through some runs.
pub data Dealer { run: Int = 0, dealt: Int = 0 }

// Fills a card with the next bouts, or returns false if there are no more.
pub fn Dealer.deal<n>(edit self, bouts: Bouts<n>, all: [Run<n>], edit card: Card<n>) -> Bool {
  card.runs.clear()
  var lane = 0
  while lane < lane_count and all.get(@run) is some(run) {
    start = run.start + @dealt
    size = min(run.end - start, lane_count - lane)
    for seat in 0..n {
      card.robots[seat][lane..lane + size].copy_from(bouts.robots[seat][start..start + size])
    }

    card.weights[lane..lane + size].copy_from(bouts.weights[start..start + size])
    card.runs.push(Run { group: run.group, start: lane, end: lane + size })
    lane += size
    (@run, @dealt) = if start + size == run.end { (@run + 1, 0) } else { (@run, @dealt + size) }
  }

  for seat in 0..n { card.robots[seat][lane..].fill(0) }
  card.weights[lane..].fill(0)
  lane > 0
}

// The lanes in which an entrant has a seat.
pub data Entry { entrant: Int, seat: Int, lanes: Row }

pub simd fn Card.entries<n>(self) -> List<Entry> {
  var entries = List<Entry>()
  for run in @runs {
    these = lanes.span(run.start, run.end)
    for seat, entrant in run.group {
      match entries.find_last_where(entry => entry.entrant == entrant and entry.seat == seat) {
        some(i) => include(edit entries[i].lanes, these)
        none => entries.push(Entry { entrant, seat, lanes: these })
      }
    }
  }

  entries
}

// Finds a bout among all the groups', as `runs` numbers them.
pub type Numbering<n> {
  // The lanes of the earlier groups, which add up over the entrants. It's by entrant and seat.
  lanes_before: List<[Int; n]>,
  deals_per_choice: [Int; n],  // the deals that share each seat's choice of place
}

pub fn Numbering.new<n>(entrant_count: Int, round_count: Int) -> Numbering<n> {
  var lanes_before = List.filled(entrant_count, [0; n]), deals_per_choice = [0; n]
  for seat in 0..n {
    deals_per_choice[seat] = factorial(n - 1 - seat)
    for entrant in 0..=entrant_count - n + seat {
      lanes_before[entrant][seat] = group_count(entrant, seat + 1) * round_count * factorial(n)
    }
  }

  Numbering { lanes_before, deals_per_choice }
}

// Returns the number of the bout in which `seating[i]` has a round's place i, and writes its group.
pub inline fn Numbering.locate<n>(self, round: Int, seating: [Int; n], edit group: [Int]) -> Int {
  var number = round * n * @deals_per_choice[0]
  for place in 0..n {
    var seat = 0, choice = 0
    for other in 0..n {
      seat += Int(seating[other] < seating[place])
      choice += Int(other < place) & Int(seating[other] > seating[place])
    }

    number += @lanes_before[seating[place]][seat] + choice * @deals_per_choice[seat]
    group[seat] = seating[place]
  }

  number
}
