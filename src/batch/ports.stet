// What passes between a seat's robots and their processors in a tick, in every lane.
import ../processor { Input }
import ../robot { Command }
import ./lanes { Byte, Row, both, either, equals, include, no_lanes, row_words }

// A board starts with the bits of every input port, one port after another. A circuit works in the
// rest of it.
pub const sensor_bits = 30
pub const board_rows = 256
pub type Board { words: [u32; board_rows * row_words] }

// A row is named by the position of its first word, which saves each gate four multiplications.
pub type Offset = u16 where it <= (board_rows - 1) * row_words
pub inline fn offset_of(row: Int) -> Offset { u16(row * row_words) }

pub inline fn Board.new() -> Board { Board { words: [0; board_rows * row_words] } }

pub inline fn Board.get(self, at: Offset) -> Row {
  var row = no_lanes
  for w in 0..row_words { row[w] = @words[Int(at) + w] }
  row
}

pub inline fn Board.set(edit self, at: Offset, row: Row) {
  for w in 0..row_words { @words[Int(at) + w] = row[w] }
}

pub table first_bit(input: Input) -> Int {
  :bumpers     => 0
  :edge_ahead  => 4
  :edge_right  => 8
  :edge_behind => 12
  :edge_left   => 16
  :battery     => 20
  :countdown   => 25
}

pub fn bit_count(input: Input) -> Int {
  if input is :battery | :countdown { 5 } else { 4 }
}

// A command to the wheels, with the throttle's power if it uses any. With power, `plus` drives
// forward, `minus` drives backward and neither braces. Without, they turn right and left.
pub data Orders { power: [Row; 2] = [no_lanes; 2], plus: Row = no_lanes, minus: Row = no_lanes }

// Gives these lanes, which have no orders yet, those of the bytes that were written to the ports.
pub inline fn Orders.add(edit self, these: Row, wheels: Byte, throttle: Byte) {
  is_high =
    lanes.is_nonzero([throttle[2], throttle[3], throttle[4], throttle[5], throttle[6], throttle[7]])
  (low, high) =
    (both(these, either(throttle[0], is_high)), both(these, either(throttle[1], is_high)))
  (forward, backward) = (commands(wheels, :forward), commands(wheels, :backward))
  uses_power = either(either(forward, backward), commands(wheels, :brace))
  include(edit @power[0], both(uses_power, low))
  include(edit @power[1], both(uses_power, high))
  include(
    edit @plus,
    either(both(forward, either(low, high)), both(these, commands(wheels, :right))),
  )
  include(
    edit @minus,
    either(both(backward, either(low, high)), both(these, commands(wheels, :left))),
  )
}

inline fn commands(wheels: Byte, command: Command) -> Row { equals(wheels, u8(Int(command))) }
