// Random robots, for tests.
import random { Rng }
import ./processor { Program }

// Random bytes seldom move a robot, so most of these programs loop over a few steps that do. They
// turn at the edge, and some of their choices depend on a sensor.
pub fn random_program(edit rng: Rng) -> Program {
  if rng.chance(0.2) { return rng.bytes(rng.between(0, 256)) }
  var code = List<u8>()
  for _ in 0..rng.between(1, 6) {
    (command, throttle, port) = (u8(rng.below(6)), u8(rng.below(5)), u8(rng.below(7)))
    code.extend([0xa0, 1, 0xe0, u8(code.size + 6), 0xb0, 4])
    code.extend([0xb1, throttle, 0xb0, 1, 0xb0, command])
    if rng.chance(0.5) { code.extend([0xa0, port, 0x40, 7, 0xb4, 0]) }
  }

  code + [0xc0, 0]
}
