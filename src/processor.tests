import random
import ./samples { tangled_program }

const readings: Readings = [10, 11, 12, 13, 14, 15, 16]

// Returns what a program writes to the wheels in each of its first ticks.
fn wheels(program: Program, ticks: Size = 1) -> List<u8?> {
  var processor = Processor.new(program), written = List<u8?>()
  for _ in 0..ticks { written.push(processor.run_tick(readings)) }
  written
}

// Sets register a, runs one instruction, and returns what a then holds.
fn calculate(a: u8, code: u8, argument: u8) -> u8? { wheels([0x10, a, code, argument, 0xb4, 0])[0] }

test "arithmetic wraps" {
  expect calculate(200, 0x20, 100) == 44 and calculate(1, 0x30, 2) == 255
  expect calculate(12, 0x40, 10) == 8 and calculate(12, 0x50, 10) == 14
  expect calculate(12, 0x60, 10) == 6
  expect calculate(255, 0x70, 7) == 1 and calculate(255, 0x70, 8) == 0
  expect calculate(4, 0x80, 5) == 1 and calculate(5, 0x80, 5) == 0
}

test "a value is a number, a register, or the memory at either" {
  expect calculate(4, 0x20, 2) == 6 and calculate(4, 0x24, 0) == 8
  expect calculate(4, 0x18, 2) == 0x18 and calculate(4, 0x1c, 0) == 0xb4
}

test "ports that aren't connected read 0 and ignore writes" {
  expect calculate(9, 0xa0, 6) == 16 and calculate(9, 0xa0, 7) == 0
  expect calculate(9, 0xb2, 1) == 9
}

test "a tick ends at a wait or at the wheels, and the next goes on from there" {
  expect wheels([0xb0, 1, 0x00, 0, 0xb0, 2, 0xc0, 0], 4) == [1, none, 2, 1]
  expect wheels([], 2) == [none, none]
}

test "a tick has exactly 32 instructions" {
  filler = List.filled(2 * 31, u8(0x10))
  expect wheels(filler + [0xb0, 1]) == [1]
  expect wheels(filler + [0x10, 0, 0xb0, 1], 2) == [none, 1]
}

test "a program can rewrite itself" { expect wheels([0x10, 7, 0x90, 5, 0xb0, 1]) == [7] }

test "an instruction at the last byte takes its argument from the first" {
  expect wheels([0xc0, 255] + List.filled(253, u8(0)) + [0xb0]) == [0xc0]
}

// README.md's processor, in whole numbers, with one case for each hexadecimal digit.
type Plain { memory: List<Int>, registers: List<Int>, counter: Int = 0, throttle: Int = 1 }

fn Plain.run_tick(edit self) -> Int? {
  for _ in 0..32 {
    (code, argument) = (@memory[@counter], @memory[(@counter + 1) % 256])
    register = @registers[argument % 4]
    value = [argument, register, @memory[argument], @memory[register]][code / 4 % 4]
    @counter = (@counter + 2) % 256
    var r = @registers[code % 4]
    match code / 16 {
      0x0 => return none
      0x1 => r = value
      0x2 => r = (r + value) % 256
      0x3 => r = (r + 256 - value) % 256
      0x4 => r &= value
      0x5 => r |= value
      0x6 => r ^= value
      0x7 => for _ in 0..value { r /= 2 }
      0x8 => r = if r < value { 1 } else { 0 }
      0x9 => @memory[value] = r
      0xa => r = if value < 7 { 10 + value } else { 0 }
      0xb => if code % 4 == 0 { return value } else if code % 4 == 1 { @throttle = value }
      0xc => @counter = value
      0xd => if r == 0 { @counter = value }
      0xe => if r != 0 { @counter = value }
      else => (r, @counter) = (@counter, value)
    }

    @registers[code % 4] = r
  }

  none
}

test "any bytes run as README.md says" (seed: u64) {
  var rng = random.new(seed)
  program = rng.bytes(memory_size)
  var processor = Processor.new(program)
  var plain = Plain { memory: program.map(byte => Int(byte)), registers: [0, 0, 0, 0] }
  for _ in 0..20 {
    expect processor.run_tick(readings).map(byte => Int(byte)) == plain.run_tick()
    expect processor.memory.map(byte => Int(byte)) == plain.memory
    expect processor.registers.map(byte => Int(byte)) == plain.registers
    expect Int(processor.counter) == plain.counter and Int(processor.throttle) == plain.throttle
  }
}

test "a traced tick is the same tick, and its effects account for every change" (seed: u64) {
  var rng = random.new(seed)
  var traced = Processor.new(each(rng.bytes(memory_size), tangled_program(edit rng)))
  var untraced = copy traced, retold = copy traced
  for _ in 0..20 {
    var written: u8? = none
    trace = traced.trace_tick(readings)
    expect trace[0].address == untraced.counter
    for executed in trace {
      expect executed.code == retold.memory[executed.address]
      expect executed.argument == retold.memory[executed.address +% 1]
      match executed.effect {
        :wrote_register(register, byte) => retold.registers[register] = byte
        :wrote_memory(address, byte) => retold.memory[address] = byte
        :wrote_throttle(byte) => retold.throttle = byte
        :wrote_wheels(byte) => written = byte
        :wrote_nothing | :waited => {}
      }
    }

    expect untraced.run_tick(readings) == written
    expect traced == untraced and Processor { ..retold, counter: traced.counter } == untraced
  }
}
