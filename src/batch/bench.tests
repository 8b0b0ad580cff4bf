// A test bench, which compares a program that's run in lanes with plain processors.
import random { Rng }
import ../processor { Input, Processor, Program, Readings }
import ./lanes { Row, has, lane_count, no_lanes, read_lane, row_words }
import ./ports { Board, Orders, bit_count, first_bit, offset_of, sensor_bits }

pub fn mark(edit row: Row, lane: Int, is_set: Bool) {
  row[lane % row_words] |= u32(Int(is_set)) << (lane / row_words)
}

// Gives a value to a lane that holds 0.
pub fn fill_lane<n>(edit number: [Row; n], lane: Int, value: u8) {
  for bit in 0..n { mark(edit number[bit], lane, (value >> bit) & 1 == 1) }
}

// Returns a lane's orders as (power, plus, minus).
fn plain_orders(wheels: u8?, throttle: u8) -> (u8, Bool, Bool) {
  power = min(throttle, 3)
  match wheels else 0 {
    1 => (power, power > 0, false)
    2 => (power, false, power > 0)
    3 => (0, false, true)
    4 => (0, true, false)
    5 => (power, false, false)
    else => (0, false, false)
  }
}

// Half of the readings are small, so that they're often equal, or 0.
fn any_readings(edit rng: Rng) -> Readings {
  var readings = [u8(0); 7]
  for port, input in Input.all {
    readings[port] = u8(rng.below(if rng.chance(0.5) { 2 } else { 1 << bit_count(input) }))
  }

  readings
}

// Runs some lanes for some ticks on random readings, while a few of them drop out.
pub fn check_orders(program: Program, edit rng: Rng, run_tick: fn(Board, Row) -> Orders) {
  var players = rng.sample(List.filled_by(lane_count, lane => lane), 60)
  var processors = List.filled_by(players.size, _ => Processor.new(program))
  for _ in 0..30 {
    readings = List.filled_by(players.size, _ => any_readings(edit rng))
    var sensors = [no_lanes; sensor_bits], board = Board.new(), playing = no_lanes
    for i, lane in players {
      mark(edit playing, lane, true)
      for port, input in Input.all {
        for bit in 0..bit_count(input) {
          mark(edit sensors[first_bit(input) + bit], lane, (readings[i][port] >> bit) & 1 == 1)
        }
      }
    }

    for bit, row in sensors { board.set(offset_of(bit), row) }
    orders = run_tick(board, playing)
    for i, lane in players {
      wheels = processors[i].run_tick(readings[i])
      expect (read_lane(orders.power, lane), has(orders.plus, lane), has(orders.minus, lane))
        == plain_orders(wheels, processors[i].throttle)
    }

    // Other lanes may belong to another program.
    given = lanes.is_nonzero([orders.power[0], orders.power[1], orders.plus, orders.minus])
    expect lanes.is_empty(lanes.without(given, playing))
    _ = players.pop()
  }
}
