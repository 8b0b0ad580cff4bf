// The robots' processor. It has four registers, and 256 bytes that hold both program and data.
//
// An instruction is two bytes, `oooommrr` and an argument: o is the operation, m says how the
// argument gives a value, and r is a register. Every pair of bytes means something, and all
// arithmetic wraps, so no program can fault.
must not panic

part proofs/processor

pub const memory_size = 256
pub const instructions_per_tick = 32

pub type Program = List<u8> where it.size <= memory_size

// The order of the cases in these four types gives their numbers.
pub table Operation | mnemonic: Str {
  wait              | "wait"
  set               | "set"
  add               | "add"
  subtract          | "sub"
  bit_and           | "and"
  bit_or            | "or"
  bit_xor           | "xor"
  shift_right       | "shr"
  less              | "less"
  store             | "store"
  input             | "in"
  output            | "out"
  jump              | "jump"
  jump_if_zero      | "jz"
  jump_unless_zero  | "jnz"
  call              | "call"
}

pub type Mode = number | register | memory | memory_at_register
pub type Input = bumpers | edge_ahead | edge_right | edge_behind | edge_left | battery | countdown
pub type Output = wheels | throttle

// What each input port reads, for the whole of one tick.
pub type Readings = [u8; 7]

pub fn encode(operation: Operation, mode: Mode, register: u8) -> u8 {
  require register < 4
  claim decode(result) == (operation, mode, register)

  u8(16 * Int(operation) + 4 * Int(mode) + register)
}

pub fn decode(code: u8) -> (Operation, Mode, u8) {
  (Operation.all[code >> 4], Mode.all[(code >> 2) & 3], code & 3)
}

pub type Register = u8 where it < 4

// What an instruction did, apart from choosing the next one.
pub type Effect =
  | wrote_nothing
  | wrote_register(register: Register, byte: u8)
  | wrote_memory(address: u8, byte: u8)
  | wrote_throttle(u8)
  | wrote_wheels(u8)
  | waited

// An instruction that ran, with its two bytes as they were just before.
pub data Executed { address: u8, code: u8, argument: u8, effect: Effect }

pub type Processor {
  memory: [u8; memory_size],
  pub readonly registers: [u8; 4],
  counter: u8,
  pub readonly throttle: u8,  // the last byte that was written to that port
}

pub fn Processor.new(program: Program) -> Processor {
  var memory = [u8(0); memory_size]
  memory[..program.size].copy_from(program)
  Processor { memory, registers: [0; 4], counter: 0, throttle: 1 }
}

// Runs until the program writes to the wheels, and returns that byte. Returns none if it waits or
// runs out of instructions first. The next tick goes on from where this one stopped.
pub fn Processor.run_tick(edit self, readings: Readings) -> u8? {
  claim never panics
  claim terminates
  claim (self, result) == (old self).tick_from(0, readings)

  for count in 0..instructions_per_tick {
    invariant @tick_from(count, readings) == (old self).tick_from(0, readings)

    match @execute(readings).effect {
      :waited => return none
      :wrote_wheels(byte) => return byte
      else => {}
    }
  }

  none
}

// Runs a tick as `run_tick` does, and returns the instructions that it ran.
pub fn Processor.trace_tick(edit self, readings: Readings) -> List<Executed> {
  claim 1 <= result.size <= instructions_per_tick
  claim (self, wheels_of(result[result.size - 1])) == (old self).tick_from(0, readings)
  claim every i in 0..result.size {
    result[i] == (old self).after(i, readings).executing(readings).1
  }

  claim self == (old self).after(result.size, readings)
  claim every i in 0..result.size - 1 { not ends_tick(result[i]) }
  claim result.size == instructions_per_tick or ends_tick(result[result.size - 1])

  var trace = List<Executed>()
  for count in 0..instructions_per_tick {
    invariant @tick_from(count, readings) == (old self).tick_from(0, readings)
    invariant trace.size == count and self == (old self).after(count, readings)

    executed = @execute(readings)
    trace.push(executed)
    if executed.effect is :waited | :wrote_wheels(_) { return trace }
  }

  trace
}

// Runs one instruction. It's inlined so that `run_tick` doesn't pay for a result that it drops.
inline fn Processor.execute(edit self, readings: Readings) -> Executed {
  // The result has the bytes that ran, and its effect is all that changed but the counter.
  claim result.address == old @counter and result.code == (old @memory)[result.address]
  claim result.argument == (old @memory)[result.address +% 1]
  claim (old self).is_changed_by(result.effect, self)

  (address, code, argument) = (@counter, @memory[@counter], @memory[@counter +% 1])
  (operation, mode, r) = decode(code)
  value = @value(mode, argument)
  @counter +%= 2
  effect: Effect = match operation {
    :wait => :waited
    :set => @set(r, value)
    :add => @set(r, @registers[r] +% value)
    :subtract => @set(r, @registers[r] -% value)
    :bit_and => @set(r, @registers[r] & value)
    :bit_or => @set(r, @registers[r] | value)
    :bit_xor => @set(r, @registers[r] ^ value)
    :shift_right => @set(r, if value < 8 { @registers[r] >> value } else { 0 })
    :less => @set(r, u8(Int(@registers[r] < value)))
    :store => {
      @memory[value] = @registers[r]
      :wrote_memory(value, @registers[r])
    }
    :input => @set(r, readings.get(value) else 0)  // A port that isn't connected reads 0.
    :output => match Output.all.get(r) {
      some(:wheels) => :wrote_wheels(value)
      some(:throttle) => {
        @throttle = value
        :wrote_throttle(value)
      }
      none => :wrote_nothing
    }
    :jump => @jump_if(true, value)
    :jump_if_zero => @jump_if(@registers[r] == 0, value)
    :jump_unless_zero => @jump_if(@registers[r] != 0, value)
    :call => @set(r, replace(edit @counter, value))
  }

  Executed { address, code, argument, effect }
}

fn Processor.set(edit self, register: Register, byte: u8) -> Effect {
  @registers[register] = byte
  :wrote_register(register, byte)
}

fn Processor.jump_if(edit self, is_taken: Bool, address: u8) -> Effect {
  if is_taken { @counter = address }
  :wrote_nothing
}

fn Processor.value(self, mode: Mode, argument: u8) -> u8 {
  match mode {
    :number => argument
    :register => @registers[argument & 3]
    :memory => @memory[argument]
    :memory_at_register => @memory[@registers[argument & 3]]
  }
}
