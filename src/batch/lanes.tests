import random
import ./bench { fill_lane }

test "arithmetic agrees with that of plain numbers, for every pair of nibbles" {
  var a = [no_lanes; 4], b = [no_lanes; 4]
  for lane in 0..512 {
    fill_lane(edit a, lane, u8(lane % 16))
    fill_lane(edit b, lane, u8(lane / 16 % 16))
  }

  (total, has_wrapped) = add_or_subtract(a, b, span(256, 512))
  (less, apart, fives, nonzero) = (is_less(a, b), distance(a, b, 4), equals(a, 5), is_nonzero(b))
  for lane in 0..512 {
    (x, y) = (lane % 16, lane / 16 % 16)
    exact = if lane < 256 { x + y } else { x - y }
    expect read_lane(total, lane) == exact.floor_mod(16)
    expect has(has_wrapped, lane) == (exact != exact.floor_mod(16))
    expect has(less, lane) == (x < y) and read_lane(apart, lane) == (x - y).abs()
    expect has(fives, lane) == (x == 5) and has(nonzero, lane) == (y != 0)
  }
}

test "a constant is in every lane" (value: u8, lane: Lane) {
  expect read_lane(constant<8>(value), lane) == value
  expect read_lane(resize<4, 8>(constant<8>(value)), lane) == value % 16
}

test "a span has just its own lanes" (start: Lane, last: Lane) {
  lanes = span(start, last + 1)
  for lane in 0..lane_count { expect has(lanes, lane) == (start <= lane <= last) }
  expect count(lanes) == max(last + 1 - start, 0) and is_empty(lanes) == (last < start)
  if start <= last { expect start <= one_of(lanes) <= last }
}

test "numbers are split into a row for each bit, and joined again" (seed: u64) {
  var rng = random.new(seed), numbers: Numbers = [0; lane_count], word = [no_lanes; 32]
  for edit number in numbers { number = u32.wrap(rng.next()) }
  split_into_rows(numbers, edit word)
  for lane, number in numbers {
    for bit in 0..32 { expect has(word[bit], lane) == ((number >> bit) & 1 == 1) }
  }

  var joined: Numbers = [0; lane_count]
  join_into_numbers(word, edit joined)
  expect joined == numbers
}
