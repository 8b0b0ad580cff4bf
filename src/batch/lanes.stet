// Arithmetic on a batch of bouts at once. Each bout has a lane, which is one bit of every row. So a
// number takes a row for each of its bits, and an operation on it is a small logic circuit.
//
// These functions are inline so that, in a `simd fn`, a row stays in a vector register. The
// compiler doesn't drop the work on a row that's known to be empty, so they leave that out
// themselves.
import masks
import cpu/simd512

pub const row_words = 16
pub const lane_count = 32 * row_words
pub type Lane = Int where 0 <= it < lane_count

// One bit for each lane, which also serves as a set of lanes. Lane i is bit i / 16 of word i % 16,
// since that's where it's quickest to put it from an array of ordinary numbers.
pub type Row = [u32; row_words]
pub const no_lanes: Row = [0; row_words]
pub const all_lanes: Row = [~u32(0); row_words]

// A number in each lane, with its lowest bit first.
pub type Nibble = [Row; 4]
pub type Byte = [Row; 8]

// What one lane holds. Claims use these to speak of one bout at a time.
pub spec fn is_in(lanes: Row, lane: Lane) -> Bool {
  opaque
  (lanes[lane % row_words] >> (lane / row_words)) & 1 == 1
}

pub spec fn bit_in(row: Row, lane: Lane) -> Int {
  if is_in(row, lane) { 1 } else { 0 }
}

pub spec fn nibble_in(number: Nibble, lane: Lane) -> Int {
  claim 0 <= result < 16

  bit_in(number[0], lane)
    + 2 * bit_in(number[1], lane)
    + 4 * bit_in(number[2], lane)
    + 8 * bit_in(number[3], lane)
}

pub proof fn no_lanes_is_empty(lane: Lane) {
  about is_in(no_lanes, lane)
  claim not is_in(no_lanes, lane)
}

pub proof fn all_lanes_is_full(lane: Lane) {
  about is_in(all_lanes, lane)
  claim is_in(all_lanes, lane)
}

inline fn by_word(word_at: fn(Int) -> u32) -> Row {
  var row = no_lanes
  for w in 0..row_words { row[w] = word_at(w) }
  row
}

pub inline fn both(a: Row, b: Row) -> Row {
  claim every lane: Lane { is_in(result, lane) == (is_in(a, lane) and is_in(b, lane)) }

  by_word(w => a[w] & b[w])
}

pub inline fn either(a: Row, b: Row) -> Row {
  claim every lane: Lane { is_in(result, lane) == (is_in(a, lane) or is_in(b, lane)) }

  by_word(w => a[w] | b[w])
}

pub inline fn differ(a: Row, b: Row) -> Row {
  claim every lane: Lane { is_in(result, lane) == (is_in(a, lane) != is_in(b, lane)) }

  by_word(w => a[w] ^ b[w])
}

pub inline fn without(a: Row, b: Row) -> Row {
  claim every lane: Lane {
    is_in(result, lane) == (is_in(a, lane) and not is_in(b, lane))
  }

  by_word(w => a[w] & ~b[w])
}

pub inline fn flip(a: Row) -> Row {
  claim every lane: Lane { is_in(result, lane) == not is_in(a, lane) }

  by_word(w => ~a[w])
}

pub inline fn include(edit set: Row, lanes: Row) { set = either(set, lanes) }

pub inline fn choose(condition: Row, yes: Row, no: Row) -> Row {
  claim every lane: Lane {
    is_in(result, lane) == if is_in(condition, lane) { is_in(yes, lane) } else { is_in(no, lane) }
  }

  by_word(w => (condition[w] & yes[w]) | (~condition[w] & no[w]))
}

pub inline fn majority(a: Row, b: Row, c: Row) -> Row { either(both(a, b), both(c, either(a, b))) }

pub spec fn has_any(lanes: Row) -> Bool {
  any w in 0..row_words { lanes[w] != 0 }
}

pub inline fn is_empty(lanes: Row) -> Bool {
  claim result == not has_any(lanes)

  masks.bitmask_x16(w => lanes[w] != 0) == 0
}

pub inline fn count(lanes: Row) -> Int {
  var total = 0
  for w in 0..row_words { total += lanes[w].count_ones() }
  total
}

// Returns one of these lanes, of which there has to be one.
pub inline fn one_of(lanes: Row) -> Lane {
  proved require has_any(lanes)
  claim never panics
  claim is_in(lanes, result)

  w = masks.bitmask_x16(w => lanes[w] != 0).trailing_zeros()
  row_words * lanes[w].trailing_zeros() + w
}

// Returns the lanes from `start` up to `end`.
pub inline fn span(start: Int, end: Int) -> Row { without(before(end), before(start)) }

inline fn before(end: Int) -> Row {
  require 0 <= end <= lane_count

  whole = u32((1 << (end / row_words)) - 1)
  by_word(w => if w < end % row_words { (whole <<% 1) | 1 } else { whole })
}

pub inline fn has(lanes: Row, lane: Lane) -> Bool {
  claim result == is_in(lanes, lane)

  (lanes[lane % row_words] >> (lane / row_words)) & 1 == 1
}

pub inline fn read_lane<n>(number: [Row; n], lane: Lane) -> u8 {
  claim if n <= 8 { has_bits_of(number, lane, result, 0) }

  var value: u8 = 0
  for at, row in reverse number {
    invariant if n <= 8 {
      every bit in at..n { is_in(number[bit], lane) == ((value >> (bit - at)) & 1 == 1) }
    }

    value = (value <<% 1) | u8((row[lane % row_words] >> (lane / row_words)) & 1)
  }

  value
}

// The same 32 bits for each lane, as ordinary numbers and as rows.
pub type Numbers = [u32; lane_count]
pub type Word = [Row; 32]

pub simd fn split_into_rows(numbers: Numbers, edit word: Word) {
  simd512.enable()
  var rows = [no_lanes; 32]
  for r in 0..32 { rows[r] = by_word(w => numbers[row_words * r + w]) }
  transpose(edit rows)
  for r in 0..32 { word[r] = rows[r] }
}

pub simd fn join_into_numbers(word: Word, edit numbers: Numbers) {
  simd512.enable()
  var rows = [no_lanes; 32]
  for r in 0..32 { rows[r] = word[r] }
  transpose(edit rows)
  for r in 0..32 {
    for w in 0..row_words { numbers[row_words * r + w] = rows[r][w] }
  }
}

// In each word, swaps bit i of row j with bit j of row i, by swapping ever smaller blocks.
inline fn transpose(edit rows: Word) {
  swap_blocks(edit rows, 16, 0x0000_ffff)
  swap_blocks(edit rows, 8, 0x00ff_00ff)
  swap_blocks(edit rows, 4, 0x0f0f_0f0f)
  swap_blocks(edit rows, 2, 0x3333_3333)
  swap_blocks(edit rows, 1, 0x5555_5555)
}

inline fn swap_blocks(edit rows: Word, size: Int, low_halves: u32) {
  for r in 0..32 {
    if r & size != 0 { continue }
    (a, b) = (rows[r], rows[r + size])
    rows[r] = by_word(w => (a[w] & low_halves) | ((b[w] <<% size) & ~low_halves))
    rows[r + size] = by_word(w => ((a[w] >> size) & low_halves) | (b[w] & ~low_halves))
  }
}

// For each byte, a word of ones or zeros for each of its bits.
const spread: [[u32; 8]; 256] = spread_bytes()

fn spread_bytes() -> [[u32; 8]; 256] {
  var words = [[u32(0); 8]; 256]
  for value in 0..256 {
    for bit in 0..8 {
      words[value][bit] = if (value >> bit) & 1 == 1 { ~u32(0) } else { 0 }
    }
  }

  words
}

proof fn spread_has_the_bits(value: u8, bit: Int) {
  require 0 <= bit < 8
  claim spread[value][bit] == if (value >> bit) & 1 == 1 { ~u32(0) } else { 0 }
}

inline fn in_every_word(word: u32) -> Row {
  claim every lane: Lane {
    (if word == 0 { not is_in(result, lane) }) and if word == ~u32(0) { is_in(result, lane) }
  }

  by_word(_ => word)
}

// Returns the same number in every lane.
pub inline fn constant<n>(value: u8) -> [Row; n] {
  claim every lane: Lane { has_bits_of(result, lane, value, 0) }

  var number = [no_lanes; n]
  for bit in 0..n {
    word = spread[value][bit]
    proof spread_has_the_bits(value, bit)
    number[bit] = in_every_word(word)
  }

  number
}

// Returns the same number from 0 to 15 in every lane.
pub inline fn nibble_of(value: u8) -> Nibble {
  claim every lane: Lane { nibble_in(result, lane) == value % 16 }

  constant<4>(value)
}

// Returns the same number in more bits, or its lowest bits.
pub inline fn resize<n, m>(number: [Row; m]) -> [Row; n] {
  var resized = [no_lanes; n]
  for bit in 0..n {
    if bit < m { resized[bit] = number[bit] }
  }

  resized
}

pub inline fn choose_each<n>(condition: Row, yes: [Row; n], no: [Row; n]) -> [Row; n] {
  var number = [no_lanes; n]
  for bit in 0..n { number[bit] = choose(condition, yes[bit], no[bit]) }
  number
}

pub inline fn is_nonzero<n>(number: [Row; n]) -> Row {
  var found = number[0]
  for bit in 1..n { found = either(found, number[bit]) }
  found
}

pub spec fn has_bits_of(number: [Row], lane: Lane, value: u8, first: Int) -> Bool {
  every bit in max(first, 0)..min(number.size, 8) {
    is_in(number[bit], lane) == ((value >> bit) & 1 == 1)
  }
}

// It starts from the top, so that tests of one number for small values share most of their work.
pub inline fn equals<n>(number: [Row; n], value: u8) -> Row {
  claim every lane: Lane {
    if n > 0 { is_in(result, lane) == has_bits_of(number, lane, value, 0) }
  }

  var same = no_lanes
  for bit in reverse 0..n {
    invariant every lane: Lane {
      if bit < n { is_in(same, lane) == has_bits_of(number, lane, value, bit) }
    }

    matches = if (value >> bit) & 1 == 1 { number[bit] } else { flip(number[bit]) }
    same = if bit == n - 1 { matches } else { both(same, matches) }
  }

  same
}

// Returns a + b, or a - b in the lanes of `is_minus`, and the lanes in which that wrapped around.
pub inline fn add_or_subtract<n, m>(a: [Row; n], b: [Row; m], is_minus: Row) -> ([Row; n], Row) {
  var total = [no_lanes; n], carry = both(differ(a[0], is_minus), b[0])
  total[0] = differ(a[0], b[0])
  for bit in 1..n {
    if bit < m {
      total[bit] = differ(differ(a[bit], b[bit]), carry)
      carry = majority(differ(a[bit], is_minus), b[bit], carry)
    } else {
      total[bit] = differ(a[bit], carry)
      carry = both(differ(a[bit], is_minus), carry)
    }
  }

  (total, carry)
}

// Returns a - b, and the lanes in which that wrapped around.
pub inline fn subtract<n, m>(a: [Row; n], b: [Row; m]) -> ([Row; n], Row) {
  var total = [no_lanes; n], borrow = without(b[0], a[0])
  total[0] = differ(a[0], b[0])
  for bit in 1..n {
    if bit < m {
      total[bit] = differ(differ(a[bit], b[bit]), borrow)
      borrow = majority(flip(a[bit]), b[bit], borrow)
    } else {
      total[bit] = differ(a[bit], borrow)
      borrow = without(borrow, a[bit])
    }
  }

  (total, borrow)
}

// It can be told that both numbers fit in fewer bits.
pub inline fn is_less<n>(a: [Row; n], b: [Row; n], bits: Int = 8) -> Row {
  var less = without(b[0], a[0])
  for bit in 1..n {
    if bit < bits { less = majority(flip(a[bit]), b[bit], less) }
  }

  less
}

// Returns |a - b|, of numbers that fit in `bits`.
pub inline fn distance<n>(a: [Row; n], b: [Row; n], bits: Int) -> [Row; n] {
  (difference, is_negative) = (subtract(a, b).0, is_less(a, b, bits))
  var magnitude = difference, lower = difference[0]
  for bit in 1..n {
    magnitude[bit] = if bit < bits {
      differ(difference[bit], both(is_negative, lower))
    } else {
      no_lanes
    }

    lower = either(lower, difference[bit])
  }

  magnitude
}
