// Deals the bouts of some rounds into heats.
//
// A heat is quickest when it has few programs. So the bouts are taken a group at a time, where a
// group is n entrants, in rising order of their numbers. They keep those seats, and it's the places
// that change: a group has a lane for every round, and every way to deal out that round's places.
import ../robot { Place }
import ./heat { Places, place_bits }
import ./lanes { Row, both, include, lane_count, no_lanes, row_words }

pub type Group<n> = [Int; n]

pub fn factorial(n: Int) -> Int {
  if n <= 1 { 1 } else { n * factorial(n - 1) }
}

// Returns the number of groups of this size that can be made from this many entrants.
pub fn group_count(entrants: Int, size: Int) -> Int {
  var count = 1
  for taken in 0..size { count = count * (entrants - taken) / (taken + 1) }
  count
}

// Groups are numbered in order of their last entrant, then of the one before, and so on.
fn group_at<n>(number: Int) -> Group<n> {
  var group = [0; n], rest = number
  for seat in reverse 0..n {
    while group_count(group[seat] + 1, seat + 1) <= rest { group[seat] += 1 }
    rest -= group_count(group[seat], seat + 1)
  }

  group
}

fn advance<n>(edit group: Group<n>) {
  for seat in 0..n {
    group[seat] += 1
    if seat == n - 1 or group[seat] < group[seat + 1] { return }
    group[seat] = seat
  }
}

// Returns which of a round's places each seat gets, in one of the n! deals.
fn deal_at<n>(number: Int) -> [Int; n] {
  var deal = [0; n], rest = number
  for seat in reverse 0..n {
    (deal[seat], rest) = (rest % (n - seat), rest / (n - seat))
    for later in seat + 1..n { deal[later] += Int(deal[later] >= deal[seat]) }
  }

  deal
}

// One bit for each of a group's lanes. It has a row's worth of padding at each end, so that it can
// be read as a row that starts at any lane of a heat.
type Strip = List<u64>

fn empty_strip(lanes_in_group: Int) -> Strip {
  List.filled(lanes_in_group / 64 + 2 * row_words + 2, 0)
}

fn write_bits(edit strips: [Strip], lane: Int, value: Int) {
  for bit, edit strip in strips {
    strip[row_words + lane / 64] |= u64((value >> bit) & 1) << (lane % 64)
  }
}

inline fn row_from(strip: Strip, lane: Int) -> Row {
  (word, shift) = ((lane + lane_count) / 64, (lane + lane_count) & 63)
  words = strip[word..word + row_words + 1]
  var row = no_lanes
  for w in 0..row_words {
    row[w] = (words[w] >> shift) | ((words[w + 1] <<% (63 - shift)) <<% 1)
  }

  row
}

pub type Schedule<n> {
  pub readonly lanes_in_group: Int,
  bout_count: Int,
  places: List<Strip>,  // the bits of each seat's place, one seat after another
}

pub fn Schedule.new<n>(entrant_count: Int, rounds: [List<Place>]) -> Schedule<n> {
  deals = List.filled_by(factorial(n), number => deal_at<n>(number))
  lanes_in_group = rounds.size * deals.size
  var places = List.filled(n * place_bits, empty_strip(lanes_in_group))
  for round, drawn in rounds {
    for number, deal in deals {
      for seat in 0..n {
        code = heat.place_code(drawn[deal[seat]])
        write_bits(edit places.chunk(seat, place_bits), round * deals.size + number, code)
      }
    }
  }

  Schedule { lanes_in_group, bout_count: group_count(entrant_count, n) * lanes_in_group, places }
}

pub fn Schedule.heat_count<n>(self) -> Int { @bout_count.ceil_div(lane_count) }

// The lanes in which an entrant has a seat.
pub data Entry { entrant: Int, seat: Int, lanes: Row }

// Who starts where in one heat.
pub data Card<n> { filled: Row, starts: [Places; n], entries: List<Entry> }

pub simd fn Schedule.card<n>(self, heat_number: Int) -> Card<n> {
  first = heat_number * lane_count
  end = min(@bout_count - first, lane_count)
  var card = Card<n> {
    filled: lanes.span(0, end),
    starts: [[no_lanes; place_bits]; n],
    entries: [],
  }

  var group = group_at<n>(first / @lanes_in_group)

  // The first group may have started in an earlier heat.
  var start = -(first % @lanes_in_group)
  while start < end {
    these = both(card.filled, lanes.span(start, start + @lanes_in_group))
    for seat in 0..n {
      card.enter(group[seat], seat, these)
      for bit in 0..place_bits {
        row = row_from(@places[seat * place_bits + bit], -start)
        include(edit card.starts[seat][bit], both(these, row))
      }
    }

    advance(edit group)
    start += @lanes_in_group
  }

  card
}

fn Card.enter<n>(edit self, entrant: Int, seat: Int, these: Row) {
  if edit @entries.last_where(entry => entry.entrant == entrant and entry.seat == seat)
      is some(entry) {
    include(edit entry.lanes, these)
  } else {
    @entries.push(Entry { entrant, seat, lanes: these })
  }
}

// Finds a bout among the lanes of all of a schedule's heats.
pub type Numbering<n> {
  // The lanes of the earlier groups, which add up over the entrants. It's by entrant and seat.
  lanes_before: List<[Int; n]>,
  deals_per_choice: [Int; n],  // the deals that share each seat's choice of place
}

pub fn Numbering.new<n>(entrant_count: Int, round_count: Int) -> Numbering<n> {
  var lanes_before = List.filled(entrant_count, [0; n]), deals_per_choice = [0; n]
  for seat in 0..n {
    deals_per_choice[seat] = factorial(n - 1 - seat)
    for entrant in 0..=entrant_count - n + seat {
      lanes_before[entrant][seat] = group_count(entrant, seat + 1) * round_count * factorial(n)
    }
  }

  Numbering { lanes_before, deals_per_choice }
}

// Returns the number and the group of the bout in which `seating[i]` has a round's place i.
pub inline fn Numbering.locate<n>(self, round: Int, seating: [Int; n]) -> (Int, Group<n>) {
  var number = round * n * @deals_per_choice[0], group = [0; n]
  for place in 0..n {
    var seat = 0, choice = 0
    for other in 0..n {
      seat += Int(seating[other] < seating[place])
      choice += Int(other < place) & Int(seating[other] > seating[place])
    }

    number += @lanes_before[seating[place]][seat] + choice * @deals_per_choice[seat]
    group[seat] = seating[place]
  }

  (number, group)
}
