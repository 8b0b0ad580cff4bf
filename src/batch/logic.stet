// Builds a logic circuit. It has one kind of gate, which chooses between two wires by a third, and
// it never builds a gate that it already has, or whose answer is plain.
import cost
import ../processor { Operation }

// Twice the number of a node, plus 1 if the wire has the opposite of that node's bit. Node 0 is
// always off, the next are the circuit's inputs, and the rest are its gates.
pub type Wire = u16
pub const off: Wire = 0
pub const on: Wire = 1

pub fn wire_of(node: Int) -> Wire { u16(2 * node) }
pub fn node_of(wire: Wire) -> Int { wire >> 1 }
pub fn opposite(wire: Wire) -> Wire { wire ^ 1 }
pub fn is_constant(wire: Wire) -> Bool { wire <= on }

// Of the three wires, only `yes` may be an opposite.
pub data Gate { condition: Wire, yes: Wire, no: Wire }

pub fn Gate.wires(self) -> [Wire; 3] { [@condition, @yes, @no] }

// A byte, with its lowest bit first.
pub type Bus = [Wire; 8]

pub fn bus_of(value: u8) -> Bus {
  claim is_known(result)

  var bus = [off; 8]
  for bit in 0..8 { bus[bit] = (value >> bit) & 1 }
  bus
}

pub spec fn is_known(bus: Bus) -> Bool {
  every bit in 0..8 { bus[bit] <= on }
}

pub fn constant_of(bus: Bus) -> u8? {
  claim never panics
  claim (result is not none) == is_known(bus)

  var value: u8 = 0
  for bit, wire in bus {
    if not is_constant(wire) { return none }
    value |= u8(wire) << bit
  }

  value
}

// A program that's too involved for a circuit to be worth having.
pub data TooLarge {}
const most_built_gates = 4000

pub type Logic { first_gate: Int, gates: List<Gate> = [], built: Map<u64, Wire> = Map() }
  claim 0 < @first_gate <= 1024 and @gates.size <= most_built_gates

pub fn Logic.new(input_count: Int) -> Logic {
  proved require 0 <= input_count < 1024

  Logic { first_gate: 1 + input_count }
}

pub fn Logic.node_count(self) -> Int { @first_gate + @gates.size }

// Returns none for an input or a constant.
pub fn Logic.gate(self, node: Int) -> Gate? { @gates.get(node - @first_gate) }

// Returns a simpler wire that's the same whenever `condition`, which isn't an opposite, is `known`.
fn Logic.given(self, wire: Wire, condition: Wire, known: Wire) -> Wire {
  if wire & ~1 == condition { return known ^ (wire & 1) }
  if @gate(node_of(wire)) is some(gate) and gate.condition == condition {
    return (if known == on { gate.yes } else { gate.no }) ^ (wire & 1)
  }

  wire
}

pub fn Logic.choose(edit self, condition: Wire, if_on: Wire, if_off: Wire) -> Wire {
  claim never panics except ["deep recursion"]

  if condition == off or if_on == if_off { return if_off }
  if condition == on { return if_on }
  if condition & 1 == 1 { return @choose(opposite(condition), if_off, if_on) }
  (yes, no) = (@given(if_on, condition, on), @given(if_off, condition, off))
  if yes == no { return no }
  flip = no & 1
  gate = Gate { condition, yes: yes ^ flip, no: no ^ flip }
  if gate.yes == on and gate.no == off { return condition ^ flip }

  key = (u64(gate.condition) << 32) | (u64(gate.yes) << 16) | gate.no
  wire = @built.get_or_insert(key, wire_of(@node_count()))
  if node_of(wire) == @node_count() {
    if @gates.size == most_built_gates { fail TooLarge {} }
    @gates.push(gate)
  }

  wire ^ flip
}

pub fn Logic.both(edit self, a: Wire, b: Wire) -> Wire { @choose(min(a, b), max(a, b), off) }
pub fn Logic.either(edit self, a: Wire, b: Wire) -> Wire { @choose(min(a, b), on, max(a, b)) }

fn Logic.differ(edit self, a: Wire, b: Wire) -> Wire {
  @choose(min(a, b), opposite(max(a, b)), max(a, b))
}

// The gates form a balanced tree, since each has to wait for those below it.
pub fn Logic.is_nonzero(edit self, wires: [Wire]) -> Wire {
  var waiting = List<Wire>(), next = 0
  for wire in wires {
    if wire != off { waiting.push_unique(wire) }
  }

  while next + 1 < waiting.size {
    waiting.push(@either(waiting[next], waiting[next + 1]))
    next += 2
  }

  waiting.last() else off
}

pub fn Logic.equals(edit self, bus: Bus, value: u8) -> Wire {
  var same = on
  for bit in reverse 0..8 { same = @both(same, bus[bit] ^ (~(value >> bit) & 1)) }
  same
}

pub fn Logic.choose_each(edit self, condition: Wire, yes: Bus, no: Bus) -> Bus {
  var bus = [off; 8]
  for bit in 0..8 { bus[bit] = @choose(condition, yes[bit], no[bit]) }
  bus
}

// Returns what one of the operations from `set` to `less` leaves in a register that held `a`.
pub fn Logic.calculate(edit self, operation: Operation, a: Bus, b: Bus) -> Bus {
  claim never panics except ["deep recursion"]

  if operation == :shift_right { return @shift_right(a, b) }
  var bus = [off; 8], carry = off
  for bit in 0..8 {
    (x, y) = (a[bit], b[bit])
    bus[bit] = match operation {
      :add | :subtract => @differ(@differ(x, y), carry)
      :bit_and => @both(x, y)
      :bit_or => @either(x, y)
      :bit_xor => @differ(x, y)
      :less => off
      else => y
    }

    if operation == :add { carry = @choose(@differ(x, y), carry, min(x, y)) }
    if operation is :subtract | :less { carry = @choose(@differ(x, y), min(opposite(x), y), carry) }
  }

  if operation == :less { bus[0] = carry }
  bus
}

fn Logic.shift_right(edit self, value: Bus, places: Bus) -> Bus {
  var bus = value
  for bit in 0..3 {
    var shifted = [off; 8]
    shifted[..8 - (1 << bit)].copy_from(bus[1 << bit..])
    bus = @choose_each(places[bit], shifted, bus)
  }

  @choose_each(@is_nonzero(places[3..]), [off; 8], bus)
}

// What a byte can be: `values[i]` is its value when `wires`, lowest first, have the bits of i.
pub data Cases { wires: List<Wire>, values: List<u8> }

// A byte that depends on more nodes than this is split by its own wires.
const most_sources = 32

// It splits by the circuit's inputs if that makes no more cases, since then all of them can happen.
pub fn Logic.cases(self, bus: Bus) -> Cases {
  claim never panics
  claim result.wires.size <= 8 and result.values.size == 1 << result.wires.size

  // No tangle of gates makes a case slow to work out.
  claim cost.steps() <= 40_000 + 5000 * result.values.size

  var wires = List<Wire>(), between = List<Wire>()
  add_nodes(edit wires, bus)
  if @with_sources(wires) is some(sources) {
    inputs = sources.filter(wire => @gate(node_of(wire)) is none)
    if inputs.size <= wires.size { (wires, between) = (inputs, sources) }
  }

  values = List.filled_by(1 << wires.size, bits => @value_when(bus, wires, bits, between))
  Cases { wires, values }
}

// Adds the wire of each node that these come from, unless it's a constant or is there already.
fn add_nodes(edit found: List<Wire>, wires: [Wire]) {
  proved require wires.size <= 8 and found.size <= most_sources
  claim found.size <= (old found).size + wires.size
  claim cost.steps() <= 45 * wires.size

  for wire in wires {
    if not is_constant(wire) { found.push_unique(wire & ~1) }
  }
}

// Returns some wires and all that they depend on, oldest first, or none if that's a lot.
fn Logic.with_sources(self, wires: [Wire]) -> List<Wire>? {
  proved require wires.size <= 8
  claim if result is some(all) { all.size <= most_sources }
  claim cost.steps() <= 38_000

  var found = copy wires, next = 0
  while next < found.size {
    if @gate(node_of(found[next])) is some(gate) { add_nodes(edit found, gate.wires()) }
    if found.size > most_sources { return none }
    next += 1
  }

  found.sorted()
}

// Returns a byte's value when `wires` have the bits of a number. `between` has every gate on the
// way from those to the byte, oldest first, so each is worked out once, after those that it reads.
fn Logic.value_when(self, bus: Bus, wires: [Wire], bits: Int, between: [Wire]) -> u8 {
  proved require wires.size <= 8 and between.size <= most_sources
  claim cost.steps() <= 4500

  var lit = List<Wire>(), value: u8 = 0
  for i, wire in wires {
    if (bits >> i) & 1 == 1 { lit.push(wire) }
  }

  for i, wire in between {
    invariant lit.size <= 8 + i

    gate = @gate(node_of(wire)) else continue
    if is_on(if is_on(gate.condition, lit) { gate.yes } else { gate.no }, lit) { lit.push(wire) }
  }

  for bit, wire in bus { value |= u8(Int(is_on(wire, lit))) << bit }
  value
}

// `lit` has the wires of the nodes that are on.
fn is_on(wire: Wire, lit: [Wire]) -> Bool { lit.has(wire & ~1) != (wire & 1 == 1) }

// Returns the bus whose position in `options` has the bits that are on `wires`.
pub fn Logic.select(edit self, wires: [Wire], options: [Bus]) -> Bus {
  proved require wires.size <= 8 and options.size == 1 << wires.size
  claim never panics except ["deep recursion"]

  top = wires.last() else return options[0]
  (rest, half) = (wires[..wires.size - 1], options.size / 2)
  @choose_each(top, @select(rest, options[half..]), @select(rest, options[..half]))
}
