import random { Rng }
import ../samples
import ./bench

fn check(program: Program, edit rng: Rng) {
  var interpreter = Interpreter.new(program)
  bench.check_orders(program, edit rng, (sensors, playing) => {
    var orders = Orders {}
    interpreter.run_tick(sensors, playing, edit orders)
    orders
  })
}

test "the club's robots give the orders that plain processors do" {
  var rng = random.new(1)
  for program in samples.club_programs() { check(program, edit rng) }
}

test "so does any other program" (seed: u64) {
  var rng = random.new(seed)
  for _ in 0..4 { check(samples.any_program(edit rng), edit rng) }
}
