// Real and random robots, for tests.
import random { Rng }
import ./assembler
import ./processor { Program }

// Random bytes seldom move a robot, so most of these programs loop over a few steps that do. They
// turn at the edge, and some of their choices depend on a sensor.
pub fn random_program(edit rng: Rng) -> Program {
  if rng.chance(0.2) { return rng.bytes(rng.between(0, 256)) }
  var code = List<u8>()
  for _ in 0..rng.between(1, 6) {
    (command, throttle, port) = (u8(rng.below(6)), u8(rng.below(5)), u8(rng.below(7)))
    code.extend([0xa0, 1, 0xe0, u8(code.size + 6), 0xb0, 4])
    code.extend([0xb1, throttle, 0xb0, 1, 0xb0, command])
    if rng.chance(0.5) { code.extend([0xa0, port, 0x40, 7, 0xb4, 0]) }
  }

  code + [0xc0, 0]
}

// Each file's name and contents. The samples are the robots that README.md shows.
pub const sample_sources = embed "../robots/"
pub const club_sources = embed "../test/club/"

// The samples, and the robots of the season that slow/season.sh times.
pub fn club_programs() -> List<Program> {
  var programs = List<Program>()
  for (_, source) in sample_sources { programs.push(assembler.bytes_of(source.utf8_lossy())) }
  for (_, source) in club_sources { programs.push(assembler.bytes_of(source.utf8_lossy())) }
  programs
}

// Returns a short program that reads its sensors often, and so goes a different way in each bout.
// Its jumps and stores mostly land in its own code, and may be at odd addresses.
pub fn tangled_program(edit rng: Rng) -> Program {
  var code = List<u8>()
  (length, wildness) = (rng.between(2, 24), rng.float() * rng.float())
  for _ in 0..length {
    (r, address) = (u8(rng.below(4)), u8(2 * rng.below(length + 2)))
    mode = if rng.chance(wildness) { u8(4 * rng.below(4)) } else { 0 }
    code.extend(match rng.below(12) {
      0 | 1 | 2 => [0xa0 + mode + r, u8(rng.below(8))]
      3 | 4 | 5 => [u8(16 * rng.between(1, 8) + 4 * rng.below(3) + r), u8(rng.below(9))]
      6 | 7 => [u8(16 * rng.between(12, 15) + mode + r), address]
      8 | 9 => [u8(0xb0 + 4 * rng.below(2) + rng.below(2)), u8(rng.below(6))]
      10 => [0x90 + mode + r, if rng.chance(wildness) { address + r % 2 } else { r + 100 }]
      else => if rng.chance(wildness) { [u8(rng.below(256)), address] } else { [0x18 + r, 101] }
    })
  }

  code + [0xc0, 0]
}

// Returns a program of up to the full size, which mixes its sensors together and then jumps, stores
// and looks things up by the results. Many of these run into a limit of the explorer or a circuit.
pub fn hostile_program(edit rng: Rng) -> Program {
  var code = List<u8>()
  length = 1 + rng.below(2 << rng.between(2, 6)) % 127
  kinds = List.filled_by(8, _ => rng.below(7))  // Each program favors a few.
  for _ in 0..length {
    (r, other, mode) = (u8(rng.below(4)), u8(rng.below(4)), u8(4 * rng.below(4)))
    code.extend(match kinds[rng.below(kinds.size)] {
      0 => [0xa0 + r, u8(rng.below(7))]
      1 => [u8(16 * rng.between(2, 8)) + 4 + r, other]
      2 => [0x40 + r, u8(rng.below(16))]
      3 => [if rng.chance(0.5) { 0xa4 + r } else { 0x2c + r }, other]
      4 => [u8(16 * rng.between(12, 15)) + mode + r, u8(2 * rng.below(length))]
      5 => [0x90 + mode + r, u8(rng.below(256))]
      else => [0xb4 + r % 2, other]
    })
  }

  code + [0xc0, 0]
}

// Returns a random or a tangled program, or a club's with a byte or two changed.
pub fn any_program(edit rng: Rng) -> Program {
  match rng.below(3) {
    0 => random_program(edit rng)
    1 => tangled_program(edit rng)
    else => {
      var code: List<u8> = rng.choice(club_programs()) else []
      for _ in 0..rng.below(3) { code[rng.below(code.size)] ^= u8(1) << rng.below(8) }
      code
    }
  }
}
