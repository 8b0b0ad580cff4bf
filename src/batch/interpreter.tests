import random { Rng }
import ../assembler
import ../samples
import ./bench

fn check(program: Program, edit rng: Rng) {
  var interpreter = Interpreter.new(program)
  bench.check_orders(program, edit rng, (sensors, playing) => {
    var orders = Orders {}
    interpreter.run_tick(sensors, playing, edit orders)
    orders
  })
}

test "the club's robots give the orders that plain processors do" {
  var rng = random.new(1)
  for program in samples.club_programs() { check(program, edit rng) }
}

test "so does any other program" (seed: u64) {
  var rng = random.new(seed)
  for _ in 0..4 { check(samples.any_program(edit rng), edit rng) }
}

test "and so does a hostile one" (seed: u64) {
  var rng = random.new(seed)
  check(samples.hostile_program(edit rng), edit rng)
}

test "a program can store all over its memory, at a different place in each lane" {
  var rng = random.new(1)
  check(
    assembler.bytes_of("top: in a, countdown\nadd b, a\nstore c, b\nout wheels, [b]\njump top"),
    edit rng,
  )
}
