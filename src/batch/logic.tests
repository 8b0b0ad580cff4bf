import random
import ../processor { Processor, encode }

const inputs = List.filled_by(16, i => wire_of(1 + i))

fn input_bus(first: Int, width: Int) -> Bus {
  var bus = [off; 8]
  bus[..width].copy_from(inputs[first..first + width])
  bus
}

// Works a wire out the slow way, from the bits of all the inputs.
fn Logic.bit(self, wire: Wire, bits: Int) -> Wire {
  if is_constant(wire) { return wire }
  gate = @gate(node_of(wire)) else return u16((bits >> (node_of(wire) - 1)) & 1) ^ (wire & 1)
  @bit(if @bit(gate.condition, bits) == on { gate.yes } else { gate.no }, bits) ^ (wire & 1)
}

fn Logic.value(self, bus: Bus, bits: Int) -> u8 {
  var value: u8 = 0
  for bit, wire in bus { value |= u8(@bit(wire, bits)) << bit }
  value
}

test "a circuit calculates what the processor does" (a: u8, b: u8, is_constant_b: Bool) {
  var logic = Logic.new(16)
  operand = if is_constant_b { bus_of(b) } else { input_bus(8, 8) }
  for operation in Operation.all[1..=Int(Operation.less)] {
    var plain = Processor.new([0x10, a, encode(operation, :number, 0), b, 0xb4, 0])
    bus = logic.calculate(operation, input_bus(0, 8), operand)
    expect logic.value(bus, 256 * Int(b) + a) == plain.run_tick([0; 7])
  }
}

test "a gate chooses rightly among any wires, however it's simplified" (seed: u64) {
  var rng = random.new(seed), logic = Logic.new(16), wires = [off] + inputs[..3]
  for _ in 0..40 {
    picked = List.filled_by(3, _ => wires[rng.below(wires.size)] ^ u16(rng.below(2)))
    wire = logic.choose(picked[0], picked[1], picked[2])
    for bits in 0..8 {
      known = picked.map(from => logic.bit(from, bits))
      expect logic.bit(wire, bits) == if known[0] == on { known[1] } else { known[2] }
    }

    wires.push(wire)
  }
}

test "constants and repeats take no gates" {
  var logic = Logic.new(16)
  expect constant_of(logic.calculate(:add, bus_of(200), bus_of(100))) == 44
  expect logic.calculate(:bit_and, input_bus(0, 8), bus_of(15)) == input_bus(0, 4)
  expect logic.gates.is_empty()
  expect logic.both(inputs[0], inputs[1]) == logic.both(inputs[1], inputs[0])
  expect logic.gates.size == 1
}

test "an index into a table has only the cases that can happen, and selects by them" {
  var logic = Logic.new(16)
  Cases { wires, values } = logic.cases(logic.calculate(:add, input_bus(0, 3), bus_of(61)))
  expect values == [61, 62, 63, 64, 65, 66, 67, 68]
  doubled = logic.select(wires, values.map(value => bus_of(2 * value)))
  for bits in 0..8 { expect logic.value(doubled, bits) == 2 * (61 + bits) }
}

test "a byte's cases give its value, however its gates are tangled" (seed: u64) {
  var rng = random.new(seed), logic = Logic.new(16)
  var wires = [off] + inputs[..rng.between(1, 10)]
  for _ in 0..rng.below(40) {
    picked = List.filled_by(3, _ => wires[rng.below(wires.size)] ^ u16(rng.below(2)))
    wires.push(logic.choose(picked[0], picked[1], picked[2]))
  }

  var bus = [off; 8]
  for edit wire in bus { wire = wires[rng.below(wires.size)] ^ u16(rng.below(2)) }
  found = logic.cases(bus)
  for _ in 0..40 {
    bits = rng.below(1 << 10)
    var position = 0
    for i, wire in found.wires { position += Int(logic.bit(wire, bits)) << i }
    expect found.values[position] == logic.value(bus, bits)
  }
}
