import random
import ./assembler { bytes_of, every_start }

// Every instruction that source can have, as README.md gives them, with its value as a number.
fn every_instruction() -> List<Text> {
  var values = List<Text>()
  for number in 0..256 { values.append(["{number}", "[{number}]"]) }
  for register in ["a", "b", "c", "d"] { values.append([register, "[{register}]"]) }
  every_start().flat_map(start => values.map(value => "{start} {value}")) + ["wait"]
}

test "every pair of bytes assembles back, and is data just if no instruction gives it" {
  instructions = Set.of(every_instruction().map(line => bytes_of(line)))
  for code in u8(0)..=255 {
    for argument in u8(0)..=255 {
      pair: Program = [code, argument]
      source = disassemble(pair)
      expect bytes_of(source) == pair
      expect (source == "byte {code}, {argument} ; 0\n") == not instructions.has(pair)
    }
  }
}

test "a robot of any size assembles back, and each line has its address" (seed: u64) {
  var rng = random.new(seed)
  program = rng.bytes(each(rng.between(0, 254), 255, 256))
  source = disassemble(program)
  expect bytes_of(source) == program
  expect source.lines().size == program.size.ceil_div(2)
  for index, line in source.lines() { expect line.ends_with(" ; {2 * index}") }
}

test "inputs and wheel commands are given by name" {
  line = each(
    "in d, {each("bumpers", "edge_ahead", "edge_right", "edge_behind", "edge_left")}",
    "in a, {each("battery", "countdown")}",
    "out wheels, {each("coast", "forward", "backward", "left", "right", "brace")}",
  )
  expect disassemble(bytes_of(line)) == "{line} ; 0\n"
}

test "no other value is" {
  line = each("in a, 7", "in a, [0]", "in a, b", "out wheels, 6", "out wheels, [1]", "set a, 1")
  expect disassemble(bytes_of(line)) == "{line} ; 0\n"
}

test "an instruction's wording leaves out the bits that the processor ignores" {
  expect instruction(0x0f, 200) == "wait" and instruction(0xc3, 12) == "jump 12"
  expect instruction(0x15, 4) == "set b, a" and instruction(0x9e, 255) == "store c, [d]"
  expect instruction(0xb2, 5) == "out 2, 5" and instruction(0xb7, 1) == "out 3, b"
}

test "any pair is worded as the instruction that has only the bits that count" {
  for code in u8(0)..=255 {
    for argument in u8(0)..=255 {
      (operation, names_register) = (code / 16, code / 4 % 2 == 1)
      counted = if names_register { argument % 4 } else { argument }
      wording = instruction(code, argument)
      if operation == 0xb and code % 4 >= 2 {
        expect wording.starts_with("out {code % 4}, ")
        expect bytes_of("out throttle{wording[5..]}") == [code - code % 4 + 1, counted]
      } else {
        expect bytes_of(wording) == match operation {
          0x0 => [0, 0]
          0xc => [code - code % 4, counted]
          else => [code, counted]
        }
      }
    }
  }
}
