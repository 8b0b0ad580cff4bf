// Compiles a program to a list of gates, which run its tick in every lane with no branches.
//
// Only the bits that can affect the orders are computed or kept between ticks. So a robot that only
// reacts to its sensors has no state at all, and a tick of it takes a few dozen gates.
import ../processor { Program }
import ./lanes { Row, both, choose, differ, include, no_lanes, row_words }
import ./logic { Logic, TooLarge, Wire, is_constant, node_of, off, on, wire_of }
import ./ports { Board, Offset, Orders, board_rows, offset_of, sensor_bits }
import ./explorer { Exploration, Leaf, Tree, first_slot_node, first_stop_node }

// With more gates than this, the interpreter is usually quicker.
const most_gates_per_tick = 1500

// After the sensors, the board has a row that's always off, then the state, and then scratch space.
const off_row = sensor_bits
const first_state_row = off_row + 1

// A row of the board, and a word that's all ones if its opposite is meant.
data Source { row: Offset, flip: u32 }

// A gate that has been given its rows of the board.
data PlacedGate { condition: Offset, yes: Offset, no: Offset, target: Offset, flip: u32 }
type Pass { gates: List<PlacedGate>, orders: [Source; 4], state: List<Source> }

pub type Circuit { first_tick: Pass, later_ticks: Pass }

// Returns none if the program is too involved.
pub fn compile(program: Program) -> Circuit? {
  some(build(explorer.explore_program(program))) catch TooLarge {} { none }
}

// What a tick gives: a bit of the orders, or the next value of one of the circuit's inputs.
type Output = order(Int) | input(node: Int)

// Returns none if it makes no difference, because the leaf's stop knows that bit.
fn output_at(exploration: Exploration, leaf: Leaf, output: Output) -> Wire? {
  match output {
    :order(bit) => leaf.orders[bit]
    :input(node) if node < first_slot_node => if node == first_stop_node + leaf.stop {
      on
    } else {
      off
    }
    :input(node) => {
      (slot, bit) = ((node - first_slot_node) / 8, (node - first_slot_node) % 8)
      if is_constant(exploration.stops[leaf.stop].slots[slot][bit]) {
        none
      } else {
        leaf.slots[slot][bit]
      }
    }
  }
}

fn output_of(edit gates: Logic, exploration: Exploration, tree: Tree, output: Output) -> Wire? {
  var wires = List<Wire?>()
  for branch in tree {
    wires.push(match branch {
      :leaf(leaf) => output_at(exploration, leaf, output)
      :fork(condition, yes, no) => match (wires[yes], wires[no]) {
        (some(if_on), some(if_off)) => gates.choose(condition, if_on, if_off)
        (if_on, if_off) => if_on else if_off
      }
    })
  }

  wires[wires.size - 1]
}

// Stops that agree on an output needn't be told apart, and nor need those with the commonest
// answer.
fn later_output(edit gates: Logic, exploration: Exploration, output: Output) -> Wire {
  var stops_by_wire = Map<Wire, List<Wire>>()
  for number, stop in exploration.stops {
    wire = output_of(edit gates, exploration, stop.tree, output) else continue
    stops_by_wire.get_or_insert(wire, []).push(wire_of(first_stop_node + number))
  }

  answers = stops_by_wire.entry_list().sorted_by(answer => -answer.value.size)
  var wire = answers.first()?.key else return off
  for answer in answers[1..] {
    wire = gates.choose(gates.is_nonzero(answer.value), answer.key, wire)
  }

  wire
}

fn build(take explored: Exploration) -> Circuit {
  var exploration = explored
  var gates = replace(edit exploration.logic, Logic.new(0))
  var outputs = List.filled_by(4, bit => Output.order(bit)), state = List<Int>()
  var first = List<Wire>(), later = List<Wire>(), needed = Set<Int>()

  // Each input that an output turns out to need is one more output.
  while later.size < outputs.size {
    output = outputs[later.size]
    first.push(output_of(edit gates, exploration, exploration.first_tick, output) else off)
    later.push(later_output(edit gates, exploration, output))
    for node in add_sources(gates, later[later.size - 1], edit needed) {
      if node >= first_stop_node and gates.gate(node) is none {
        state.push(node)
        outputs.push(:input(node))
      }
    }

    if needed.size > most_gates_per_tick { fail TooLarge {} }
  }

  Circuit { first_tick: lay_out(gates, state, first), later_ticks: lay_out(gates, state, later) }
}

// Adds the nodes that a wire depends on, and returns those that are new.
fn add_sources(gates: Logic, wire: Wire, edit needed: Set<Int>) -> List<Int> {
  var found = List<Int>(), waiting: List<Wire> = [wire]
  while waiting.pop() is some(next) {
    if needed.has(node_of(next)) { continue }
    needed.add(node_of(next))
    found.push(node_of(next))
    if gates.gate(node_of(next)) is some(gate) { waiting.extend(gate.wires()) }
  }

  found
}

// Returns the gates that these wires need, by depth, so that few of them wait for the one before.
fn in_running_order(gates: Logic, outputs: [Wire]) -> List<(Int, logic.Gate)> {
  var needed = Set<Int>(), depths = List.filled(gates.node_count(), u16(0))
  for wire in outputs { _ = add_sources(gates, wire, edit needed) }
  built = needed.keys().sorted().filter_map(node => gates.gate(node).map(gate => (node, gate)))
  for (node, gate) in built {
    for wire in gate.wires() { depths[node] = max(depths[node], depths[node_of(wire)] + 1) }
  }

  built.sorted_by(((node, _)) => depths[node])
}

// Gives each gate a row of the board, which is used again once nothing more reads it.
fn lay_out(gates: Logic, state: [Int], outputs: [Wire]) -> Pass {
  order = in_running_order(gates, outputs)
  var readers = List.filled(gates.node_count(), u16(0))
  var rows = List<Offset>.filled(gates.node_count(), 0)
  for wire in outputs + order.flat_map(((_, gate)) => copy gate.wires()[..]) {
    readers[node_of(wire)] += 1
  }

  rows[0] = offset_of(off_row)
  for bit in 0..sensor_bits { rows[1 + bit] = offset_of(bit) }
  if first_state_row + state.size > board_rows { fail TooLarge {} }
  for i, node in state { rows[node] = offset_of(first_state_row + i) }

  var free =
    List.filled_by(board_rows - first_state_row - state.size, i => offset_of(board_rows - 1 - i))

  var placed = List<PlacedGate>()
  for (node, gate) in order {
    for wire in gate.wires() {
      readers[node_of(wire)] -= 1
      if readers[node_of(wire)] == 0 and gates.gate(node_of(wire)) is not none {
        free.push(rows[node_of(wire)])
      }
    }

    rows[node] = free.pop() else fail TooLarge {}
    placed.push(PlacedGate {
      condition: rows[node_of(gate.condition)],
      yes: rows[node_of(gate.yes)],
      no: rows[node_of(gate.no)],
      target: rows[node],
      flip: flip_of(gate.yes),
    })
  }

  sources = outputs.map(wire => Source { row: rows[node_of(wire)], flip: flip_of(wire) })
  Pass {
    gates: placed,
    orders: [sources[0], sources[1], sources[2], sources[3]],
    state: sources[4..],
  }
}

fn flip_of(wire: Wire) -> u32 {
  if wire & 1 == 1 { ~u32(0) } else { 0 }
}

inline fn flipped(board: Board, row: Offset, flip: u32) -> Row {
  differ(board.get(row), [flip; row_words])
}

// How many rows it keeps between ticks.
pub fn Circuit.state_bits(self) -> Size { @later_ticks.state.size }

// Runs a tick in every lane, and adds the orders of those that are `playing`.
pub inline fn Circuit.run_tick(
  self,
  is_first: Bool,
  edit state: [Row],
  edit board: Board,
  playing: Row,
  edit orders: Orders,
) {
  pass = if is_first { @first_tick } else { @later_ticks }
  board.set(offset_of(off_row), no_lanes)
  for i, row in state { board.set(offset_of(first_state_row + i), row) }
  for gate in pass.gates {
    yes = flipped(board, gate.yes, gate.flip)
    board.set(gate.target, choose(board.get(gate.condition), yes, board.get(gate.no)))
  }

  for i, source in pass.state { state[i] = flipped(board, source.row, source.flip) }
  [low, high, plus, minus] = pass.orders
  include(edit orders.power[0], both(playing, flipped(board, low.row, low.flip)))
  include(edit orders.power[1], both(playing, flipped(board, high.row, high.flip)))
  include(edit orders.plus, both(playing, flipped(board, plus.row, plus.flip)))
  include(edit orders.minus, both(playing, flipped(board, minus.row, minus.flip)))
}
