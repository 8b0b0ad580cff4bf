import random { Rng }
import ../assembler { bytes_of }
import ../samples
import ./bench

fn Circuit.check(self, program: Program, edit rng: Rng) {
  var state = List.filled(@state_bits(), no_lanes), is_first = true
  bench.check_orders(program, edit rng, (sensors, playing) => {
    var orders = Orders {}, board = copy sensors
    @run_tick(replace(edit is_first, false), edit state, edit board, playing, edit orders)
    orders
  })
}

fn compiled(program: Program) -> Circuit { compile(program) else panic("it has no circuit") }

test "the club's robots all have circuits, which give the orders that plain processors do" {
  var rng = random.new(1)
  for program in samples.club_programs() { compiled(program).check(program, edit rng) }
}

test "so does any other program that has one" (seed: u64) {
  var rng = random.new(seed)
  for _ in 0..4 {
    program = samples.any_program(edit rng)
    if compile(program) is some(circuit) { circuit.check(program, edit rng) }
  }
}

test "a count is only kept as far as it steers the robot" {
  counter = "top: set a, [100]\nadd a, 1\nstore a, 100\nand a, 3\nout wheels, a\njump top"
  expect compiled(bytes_of(counter)).state_bits() == 2
  pass = compiled(bytes_of(counter.replace("wheels, a", "wheels, forward"))).later_ticks
  expect pass.state.is_empty() and pass.gates.is_empty()
}

test "a hostile program is either refused or given the right circuit" (seed: u64) {
  var rng = random.new(seed)
  program = samples.hostile_program(edit rng)
  if compile(program) is some(circuit) { circuit.check(program, edit rng) }
}

// Checks a program that's just within a limit, and that the next larger one is refused.
fn check_limit(largest: Text, too_large: Text) {
  var rng = random.new(1)
  compiled(bytes_of(largest)).check(bytes_of(largest), edit rng)
  expect compile(bytes_of(too_large)) is none
}

fn with_stops(count: Int) -> Text {
  List.filled_by(count, i => "out wheels, {i % 6}\n").join("") + "jump 0"
}

test "a program can have 48 stops" { check_limit(with_stops(48), with_stops(49)) }

// Each cell passes its byte on to the one before, and the first steers the robot.
fn with_cells(count: Int, new_byte: Str) -> Text {
  shifts = List.filled_by(count - 1, i => "set a, [{201 + i}]\nstore a, {200 + i}\n").join("")
  "out wheels, [200]\n{shifts}in a, edge_ahead\n{new_byte}\nstore a, {199 + count}\njump 0"
}

test "a program can store to 35 cells" {
  check_limit(with_cells(35, "and a, 1"), with_cells(36, "and a, 1"))
}

test "a program that fills the board is either refused or given the right circuit" {
  var rng = random.new(1), fitting = 0
  for count in 10..=35 by 5 {
    program = bytes_of(with_cells(count, "sub a, [200]"))
    circuit = compile(program) else continue
    circuit.check(program, edit rng)
    fitting += 1
  }

  expect 0 < fitting < 6
}
