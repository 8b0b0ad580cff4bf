// Builds a logic circuit. It has one kind of gate, which chooses between two wires by a third, and
// it never builds a gate that it already has, or whose answer is plain.
import ../processor { Operation }

// Twice the number of a node, plus 1 if the wire has the opposite of that node's bit. Node 0 is
// always off, the next are the circuit's inputs, and the rest are its gates.
pub type Wire = u16
pub const off: Wire = 0
pub const on: Wire = 1

pub fn wire_of(node: Int) -> Wire { u16(2 * node) }
pub fn node_of(wire: Wire) -> Int { wire >> 1 }
pub fn opposite(wire: Wire) -> Wire { wire ^ 1 }
pub fn is_constant(wire: Wire) -> Bool { wire <= on }

// Of the three wires, only `yes` may be an opposite.
pub data Gate { condition: Wire, yes: Wire, no: Wire }

pub fn Gate.wires(self) -> [Wire; 3] { [@condition, @yes, @no] }

// A byte, with its lowest bit first.
pub type Bus = [Wire; 8]

pub fn bus_of(value: u8) -> Bus {
  var bus = [off; 8]
  for bit in 0..8 { bus[bit] = (value >> bit) & 1 }
  bus
}

pub fn constant_of(bus: Bus) -> u8? {
  var value: u8 = 0
  for bit, wire in bus {
    if not is_constant(wire) { return none }
    value |= u8(wire) << bit
  }

  value
}

// A program that's too involved for a circuit to be worth having.
pub data TooLarge {}
const most_gates = 4000

pub type Logic { first_gate: Int, gates: List<Gate> = [], built: Map<u64, Wire> = Map() }

pub fn Logic.new(input_count: Int) -> Logic { Logic { first_gate: 1 + input_count } }

pub fn Logic.node_count(self) -> Int { @first_gate + @gates.size }

// Returns none for an input or a constant.
pub fn Logic.gate(self, node: Int) -> Gate? { @gates.get(node - @first_gate) }

// Returns a simpler wire that's the same whenever `condition`, which isn't an opposite, is `known`.
fn Logic.given(self, wire: Wire, condition: Wire, known: Wire) -> Wire {
  if wire & ~1 == condition { return known ^ (wire & 1) }
  if @gate(node_of(wire)) is some(gate) and gate.condition == condition {
    return (if known == on { gate.yes } else { gate.no }) ^ (wire & 1)
  }

  wire
}

pub fn Logic.choose(edit self, condition: Wire, if_on: Wire, if_off: Wire) -> Wire {
  if condition == off or if_on == if_off { return if_off }
  if condition == on { return if_on }
  if condition & 1 == 1 { return @choose(opposite(condition), if_off, if_on) }
  (yes, no) = (@given(if_on, condition, on), @given(if_off, condition, off))
  if yes == no { return no }
  flip = no & 1
  gate = Gate { condition, yes: yes ^ flip, no: no ^ flip }
  if gate.yes == on and gate.no == off { return condition ^ flip }

  key = (u64(gate.condition) << 32) | (u64(gate.yes) << 16) | gate.no
  wire = @built.get_or_insert(key, wire_of(@node_count()))
  if node_of(wire) == @node_count() {
    if @gates.size == most_gates { fail TooLarge {} }
    @gates.push(gate)
  }

  wire ^ flip
}

pub fn Logic.both(edit self, a: Wire, b: Wire) -> Wire { @choose(min(a, b), max(a, b), off) }
pub fn Logic.either(edit self, a: Wire, b: Wire) -> Wire { @choose(min(a, b), on, max(a, b)) }

fn Logic.differ(edit self, a: Wire, b: Wire) -> Wire {
  @choose(min(a, b), opposite(max(a, b)), max(a, b))
}

// The gates form a balanced tree, since each has to wait for those below it.
pub fn Logic.is_nonzero(edit self, wires: [Wire]) -> Wire {
  var waiting = List<Wire>(), next = 0
  for wire in wires {
    if wire != off { waiting.push_unique(wire) }
  }

  while next + 1 < waiting.size {
    waiting.push(@either(waiting[next], waiting[next + 1]))
    next += 2
  }

  waiting.last() else off
}

pub fn Logic.equals(edit self, bus: Bus, value: u8) -> Wire {
  var same = on
  for bit in reverse 0..8 { same = @both(same, bus[bit] ^ (~(value >> bit) & 1)) }
  same
}

pub fn Logic.choose_each(edit self, condition: Wire, yes: Bus, no: Bus) -> Bus {
  var bus = [off; 8]
  for bit in 0..8 { bus[bit] = @choose(condition, yes[bit], no[bit]) }
  bus
}

// Returns what one of the operations from `set` to `less` leaves in a register that held `a`.
pub fn Logic.calculate(edit self, operation: Operation, a: Bus, b: Bus) -> Bus {
  if operation == :shift_right { return @shift_right(a, b) }
  var bus = [off; 8], carry = off
  for bit in 0..8 {
    (x, y) = (a[bit], b[bit])
    bus[bit] = match operation {
      :add | :subtract => @differ(@differ(x, y), carry)
      :bit_and => @both(x, y)
      :bit_or => @either(x, y)
      :bit_xor => @differ(x, y)
      :less => off
      else => y
    }

    if operation == :add { carry = @choose(@differ(x, y), carry, min(x, y)) }
    if operation is :subtract | :less { carry = @choose(@differ(x, y), min(opposite(x), y), carry) }
  }

  if operation == :less { bus[0] = carry }
  bus
}

fn Logic.shift_right(edit self, value: Bus, places: Bus) -> Bus {
  var bus = value
  for stage in 0..3 {
    var shifted = [off; 8]
    shifted[..8 - (1 << stage)].copy_from(bus[1 << stage..])
    bus = @choose_each(places[stage], shifted, bus)
  }

  @choose_each(@is_nonzero(places[3..]), [off; 8], bus)
}

// What a byte can be: `values[i]` is its value when `wires`, lowest first, have the bits of i.
pub data Cases { wires: List<Wire>, values: List<u8> }

// It splits by the circuit's inputs if that makes no more cases, since then all of them can happen.
pub fn Logic.cases(self, bus: Bus) -> Cases {
  var own = List<Wire>(), seen = List<Wire>()
  for wire in bus {
    if not is_constant(wire) { own.push_unique(wire & ~1) }
  }

  is_small = own.all(wire => @add_sources(wire, edit seen))
  inputs = seen.filter(wire => node_of(wire) < @first_gate)
  wires = if is_small and inputs.size <= own.size { inputs.sorted() } else { own }
  values = List.filled_by(1 << wires.size, bits => {
    var value: u8 = 0
    for bit, wire in bus { value |= u8(@evaluate(wire, wires, bits)) << bit }
    value
  })

  Cases { wires, values }
}

// Adds a wire and all that it depends on. It gives up, and returns false, if that's a lot.
fn Logic.add_sources(self, wire: Wire, edit seen: List<Wire>) -> Bool {
  if is_constant(wire) or seen.has(wire & ~1) { return true }
  seen.push(wire & ~1)
  gate = @gate(node_of(wire)) else return true
  seen.size < 32 and gate.wires().all(from => @add_sources(from, edit seen))
}

// Returns a wire's constant when `wires`, which have to decide it, have the bits of a number.
fn Logic.evaluate(self, wire: Wire, wires: [Wire], bits: Int) -> Wire {
  if is_constant(wire) { return wire }
  if wires.find(wire & ~1) is some(i) { return u16((bits >> i) & 1) ^ (wire & 1) }
  gate = @gate(node_of(wire)) else panic("an input has no value")
  chosen = if @evaluate(gate.condition, wires, bits) == on { gate.yes } else { gate.no }
  @evaluate(chosen, wires, bits) ^ (wire & 1)
}

// Returns the bus whose position in `options` has the bits that are on `wires`.
pub fn Logic.select(edit self, wires: [Wire], options: [Bus]) -> Bus {
  top = wires.last() else return options[0]
  (rest, half) = (wires[..wires.size - 1], options.size / 2)
  @choose_each(top, @select(rest, options[half..]), @select(rest, options[..half]))
}
