import random { Rng }
import ../assembler { assemble }
import ../samples
import ./bench

fn Circuit.check(self, program: Program, edit rng: Rng) {
  var state = List.filled(@state_bits(), no_lanes), is_first = true
  bench.check_orders(program, edit rng, (sensors, playing) => {
    var orders = Orders {}, board = copy sensors
    @run_tick(replace(edit is_first, false), edit state, edit board, playing, edit orders)
    orders
  })
}

fn compiled(program: Program) -> Circuit { compile(program) else panic("it has no circuit") }

test "the club's robots all have circuits, which give the orders that plain processors do" {
  var rng = random.new(1)
  for program in samples.club_programs() { compiled(program).check(program, edit rng) }
}

test "so does any other program that has one" (seed: u64) {
  var rng = random.new(seed)
  for _ in 0..4 {
    program = samples.any_program(edit rng)
    if compile(program) is some(circuit) { circuit.check(program, edit rng) }
  }
}

test "a count is only kept as far as it steers the robot" {
  counter = "top: set a, [100]\nadd a, 1\nstore a, 100\nand a, 3\nout wheels, a\njump top"
  expect compiled(assemble(counter)).state_bits() == 2
  pass = compiled(assemble(counter.replace("wheels, a", "wheels, forward"))).later_ticks
  expect pass.state.is_empty() and pass.steps.is_empty()
}
