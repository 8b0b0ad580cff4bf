// Finds every way that a program's ticks can go, by running it on wires in place of numbers.
//
// A tick starts at a stop, which is an address, with the bits that are known to be the same
// whenever the program resumes there. The other bits are inputs of the circuit, like the sensors.
// Each stop has a tree of the tick's branches, whose leaves lead to other stops. A leaf that
// disagrees with what's known at its stop makes that less, so the stop is explored again, until
// nothing changes.
import ../processor { Input, Program, decode, instructions_per_tick, memory_size }
import ../robot { Command }
import ./logic {
  Bus, Cases, Logic, TooLarge, Wire, bus_of, constant_of, is_known, off, on, opposite, wire_of,
}
import ./ports { sensor_bits }

// A processor's slots are its four registers, its throttle, and the cells that it may store to.
const throttle = 4
const first_cell = 5

// Past these limits, a circuit would be too slow to build or to run.
const most_slots = 40
const most_stops = 48
const most_work = 20_000

// A count of the instructions that have been explored, and the cases that have been worked out.
type Work = Int where 0 <= it <= most_work

// The circuit's inputs are the sensors, a bit that says whether it's at each stop, and the slots.
pub const first_stop_node = 1 + sensor_bits
pub const first_slot_node = first_stop_node + most_stops
const input_count = first_slot_node - 1 + 8 * most_slots

// The bits of `ports.Orders`, in order.
pub type OrderWires = [Wire; 4]

pub data Leaf { orders: OrderWires, slots: List<Bus>, stop: Int }

// A fork has the positions of its branches, which come before it. So a tree's root is its last.
pub type Branch = fork(condition: Wire, yes: Int, no: Int) | leaf(Leaf)
pub type Tree = List<Branch>

pub data Stop {
  address: u8,
  progress: Int,     // the jumps that it has already made in this tick, to get there
  key: List<u8?>,    // what its pinned slots hold
  slots: List<Bus>,  // constants where they're known, and otherwise inputs
  tree: Tree = [],
  is_stale: Bool = true,
}

pub data Exploration { logic: Logic, first_tick: Tree, stops: List<Stop> }

// What has been learned about the program, from earlier tries.
data Layout {
  cells: List<u8> = [],  // the address of each slot from `first_cell` on
  // The slots that steer it, as a loop's count or a return address does. To keep them known, an
  // address can have a few stops that differ in what these hold.
  pinned: List<Int> = [],
}

const stops_per_address = 8

type Explorer {
  program: [u8; memory_size],
  layout: Layout,
  learned: Layout,
  logic: Logic = Logic.new(input_count),
  stops: List<Stop> = [],
  tree: Tree = [],
  taken: List<Wire> = [],  // the wires that are on, in the branch that's being explored
  work: Work = 0,
}

// Whether every stop has a bus for each slot, and only slots are pinned.
spec fn Explorer.is_sound(self) -> Bool {
  slots = first_cell + @layout.cells.size
  @layout.cells.size <= @learned.cells.size <= most_slots - first_cell
    and @stops.size <= most_stops
    and (every i in 0..@stops.size {
      @stops[i].slots.size == slots and 0 <= @stops[i].progress <= 2
    })
    and (every slot in @layout.pinned { 0 <= slot < slots })
    and every slot in @learned.pinned { 0 <= slot < slots }
}

spec fn Explorer.fits(self, machine: Machine) -> Bool {
  machine.slots.size == first_cell + @layout.cells.size
}

// Exploring only adds stops, and leaves the layout and the branch that it's in as they were.
spec fn Explorer.follows(self, before: Explorer) -> Bool {
  @is_sound()
    and @layout == before.layout
    and @stops.size >= before.stops.size
    and @taken.size == before.taken.size
}

// Fails with TooLarge if the program has too many ways to go.
pub fn explore_program(program: Program) -> Exploration {
  claim never panics except ["deep recursion"]

  var memory = [u8(0); memory_size]
  memory[..program.size].copy_from(program)
  var explorer = Explorer { program: memory, layout: Layout {}, learned: Layout {} }
  loop {
    if explorer.explore_all() is some(first_tick) {
      return Exploration { logic: take explorer.logic, first_tick, stops: take explorer.stops }
    }

    explorer.layout = copy explorer.learned
    explorer.stops.clear()
  }
}

// Returns the first tick's tree, or none if it has to start again with what it has learned.
fn Explorer.explore_all(edit self) -> Tree? {
  proved require @is_sound()
  claim never panics except ["deep recursion"]
  claim if succeeds { @follows(old self) }

  start = [u8(0), 0, 0, 0, 1].map(bus_of) + @layout.cells.map(cell => bus_of(@program[cell]))
  first_tick = try @explore_tick(Machine { address: 0, progress: 0, slots: start })
  while @stops.find_where(stop => stop.is_stale) is some(i) {
    @stops[i].is_stale = false
    Stop { address, progress, slots, .. } = @stops[i]
    tree = try @explore_tick(Machine { address, progress, slots })
    @stops[i].tree = tree
  }

  first_tick
}

fn Explorer.explore_tick(edit self, take machine: Machine) -> Tree? {
  proved require @is_sound() and @fits(machine)
  claim never panics except ["deep recursion"]
  claim if succeeds { @follows(old self) }

  _ = @run(machine)
  tree = replace(edit @tree, [])
  if @learned == @layout { tree } else { none }
}

data Machine { address: u8, progress: Int, slots: List<Bus> }

fn Explorer.slot_of(self, address: u8) -> Int? { first_cell + (try @layout.cells.find(address)) }

spec fn byte_at(program: [u8; memory_size], cells: [u8], slots: [Bus], address: u8) -> Bus {
  if cells.find(address) is some(i) {
    slots.get(first_cell + i) else [off; 8]
  } else {
    bus_of(program[address])
  }
}

fn Explorer.load(self, machine: Machine, address: u8) -> Bus {
  proved require @fits(machine)
  claim never panics
  claim result == byte_at(@program, @layout.cells, machine.slots, address)

  if @slot_of(address) is some(slot) { machine.slots[slot] } else { bus_of(@program[address]) }
}

fn Explorer.spend(edit self, amount: Size) { @work = Work.of(@work + amount) else fail TooLarge {} }

// Every case is paid for, since each takes work even if another has the same value.
fn Explorer.cases(edit self, bus: Bus) -> Cases {
  found = @logic.cases(bus)
  @spend(found.values.size)
  found
}

fn Explorer.grow(edit self, take branch: Branch) -> Int {
  @tree.push(branch)
  @tree.size - 1
}

// Explores the rest of a tick, and returns the position of its branch.
fn Explorer.run(edit self, take start: Machine) -> Int {
  proved require @is_sound() and @fits(start)
  claim never panics except ["deep recursion"]
  claim if succeeds { @follows(old self) }

  var machine = start
  while machine.progress < instructions_per_tick and @learned.cells.size == @layout.cells.size {
    @spend(1)
    if @execute(edit machine) is some(branch) { return branch }
  }

  @end_tick(machine, bus_of(0))
}

// Explores the rest of a tick for each value that a slot can have.
fn Explorer.split(edit self, machine: Machine, slot: Int) -> Int {
  proved require @is_sound() and @fits(machine) and 0 <= slot < machine.slots.size
  claim never panics except ["deep recursion"]
  claim if succeeds { @follows(old self) }

  Cases { wires, values } = @cases(machine.slots[slot])
  var explored = Map<u8, Int>(), branches = List<Int>()
  for value in values {
    if not explored.has(value) {
      var known = copy machine
      known.slots[slot] = bus_of(value)
      branch = @run(known)
      explored[value] = branch
    }

    branches.push(explored[value])
  }

  for at, wire in wires {
    invariant @follows(old self) and branches.size == 1 << (wires.size - at)

    for i in 0..branches.size / 2 {
      branches[i] = @grow(:fork(wire, branches[2 * i + 1], branches[2 * i]))
    }

    branches.truncate(branches.size / 2)
  }

  branches[0]
}

// Whether the next instruction is known, and where it would jump to.
spec fn Explorer.can_run(self, machine: Machine) -> Bool {
  code =
    constant_of(byte_at(@program, @layout.cells, machine.slots, machine.address)) else return false
  (operation, mode, _) = decode(code)
  is_jump = operation is :jump | :jump_if_zero | :jump_unless_zero | :call
  if operation == :wait or (mode == :number and not is_jump) { return true }
  argument = constant_of(byte_at(@program, @layout.cells, machine.slots, machine.address +% 1))
    else return false
  if not is_jump { return true }
  match mode {
    :number => true
    :register => is_known(machine.slots[argument & 3])
    :memory => is_known(byte_at(@program, @layout.cells, machine.slots, argument))
    :memory_at_register => constant_of(machine.slots[argument & 3]) is some(address)
      and is_known(byte_at(@program, @layout.cells, machine.slots, address))
  }
}

// Returns the slot that has to be split before an instruction can run, because it holds part of the
// instruction, or where it jumps to.
fn Explorer.unknown_slot(edit self, machine: Machine) -> Int? {
  proved require @is_sound() and @fits(machine)
  claim never panics
  claim @is_sound()
    and if result is some(slot) { 0 <= slot < machine.slots.size } else { @can_run(machine) }

  if @steering(machine, @slot_of(machine.address)) is some(slot) { return slot }
  (operation, mode, _) = decode(@number(machine, machine.address))
  is_jump = operation is :jump | :jump_if_zero | :jump_unless_zero | :call
  if operation == :wait or (mode == :number and not is_jump) { return none }
  if @steering(machine, @slot_of(machine.address +% 1)) is some(slot) { return slot }
  if not is_jump { return none }
  argument = @number(machine, machine.address +% 1)
  match mode {
    :number => none
    :register => @steering(machine, argument & 3)
    :memory => @steering(machine, @slot_of(argument))
    :memory_at_register => @steering(machine, argument & 3)
      else @steering(machine, @slot_of(known_value(machine.slots[argument & 3])))
  }
}

// Pins a slot, and returns it if it isn't known.
fn Explorer.steering(edit self, machine: Machine, maybe: Int?) -> Int? {
  proved require @is_sound()
    and @fits(machine)
    and if maybe is some(slot) { 0 <= slot < machine.slots.size }
  claim never panics
  claim @is_sound()
    and result
      == if maybe is some(slot) and not is_known(machine.slots[slot]) { maybe } else { none }

  slot = try maybe
  @learned.pinned.push_unique(slot)
  if constant_of(machine.slots[slot]) is none { slot } else { none }
}

fn known_value(bus: Bus) -> u8 {
  proved require is_known(bus)
  claim never panics
  claim constant_of(bus) == result

  constant_of(bus) else panic("its slot has been split")
}

fn Explorer.number(self, machine: Machine, address: u8) -> u8 {
  proved require @fits(machine) and is_known(@load(machine, address))
  claim never panics
  claim constant_of(byte_at(@program, @layout.cells, machine.slots, address)) == result

  known_value(@load(machine, address))
}

// Where an instruction can look up a byte.
type Space = memory | input_ports

// Returns the byte of memory, or the input port's reading, for whichever value `index` has.
fn Explorer.look_up(edit self, index: Bus, machine: Machine, space: Space) -> Bus {
  proved require @fits(machine)
  claim never panics except ["deep recursion"]
  claim if succeeds and space == :memory and constant_of(index) is some(value) {
    result == byte_at(@program, @layout.cells, machine.slots, value)
  }

  if constant_of(index) is some(value) {
    return if space == :input_ports { reading(value) } else { @load(machine, value) }
  }

  Cases { wires, values } = @cases(index)
  @logic.select(wires, values.map(value => if space == :input_ports {
    reading(value)
  } else {
    @load(machine, value)
  }))
}

fn reading(port: u8) -> Bus {
  var bus = [off; 8]
  if Input.all.get(port) is some(input) {
    for bit in 0..ports.bit_count(input) { bus[bit] = wire_of(1 + ports.first_bit(input) + bit) }
  }

  bus
}

// Runs one instruction. If that ends the tick or forks it, returns the branch for all the rest.
fn Explorer.execute(edit self, edit machine: Machine) -> Int? {
  proved require @is_sound() and @fits(machine) and machine.progress < instructions_per_tick
  claim never panics except ["deep recursion"]
  claim if succeeds { @follows(old self) and @fits(machine) }

  if @unknown_slot(machine) is some(slot) { return @split(machine, slot) }
  (operation, mode, r) = decode(@number(machine, machine.address))
  argument = @load(machine, machine.address +% 1)
  (machine.address, machine.progress) = (machine.address +% 2, machine.progress + 1)
  if operation == :wait { return @end_tick(machine, bus_of(0)) }
  value = match mode {
    :number => argument
    :register => machine.slots[known_value(argument) & 3]
    :memory => @load(machine, known_value(argument))
    :memory_at_register => @look_up(machine.slots[known_value(argument) & 3], machine, :memory)
  }

  match operation {
    :wait => {}
    :set | :add | :subtract | :bit_and | :bit_or | :bit_xor | :shift_right | :less => {
      machine.slots[r] = @logic.calculate(operation, machine.slots[r], value)
    }
    :store => @store(edit machine, value, machine.slots[r])
    :input => machine.slots[r] = @look_up(value, machine, :input_ports)
    :output => if r == 0 {
      return @end_tick(machine, value)
    } else if r == 1 {
      is_high = @logic.is_nonzero(value[2..])
      for bit in 0..2 {
        machine.slots[throttle][bit] = @logic.either(value[bit], is_high)
      }
    }
    :jump => machine.address = known_value(value)
    :jump_if_zero | :jump_unless_zero => {
      (target, nonzero) = (known_value(value), @logic.is_nonzero(machine.slots[r]))
      is_count = target < machine.address and constant_of(machine.slots[r]) is some(n) and n > 1
      if is_count { @learned.pinned.push_unique(r) }
      return @jump_if(
        edit machine,
        if operation == :jump_if_zero { opposite(nonzero) } else { nonzero },
        target,
      )
    }
    :call => (machine.slots[r], machine.address) = (bus_of(machine.address), known_value(value))
  }

  none
}

fn Explorer.jump_if(edit self, edit machine: Machine, condition: Wire, target: u8) -> Int? {
  proved require @is_sound() and @fits(machine)
  claim never panics except ["deep recursion"]
  claim if succeeds { @follows(old self) and @fits(machine) }

  if condition == off or @taken.has(opposite(condition)) { return none }
  if condition == on or @taken.has(condition) {
    machine.address = target
    return none
  }

  @taken.push(condition)
  yes = @run(Machine { ..machine, address: target })
  @taken[@taken.size - 1] = opposite(condition)
  no = @run(machine)
  _ = @taken.pop()
  @grow(:fork(condition, yes, no))
}

fn Explorer.store(edit self, edit machine: Machine, address: Bus, value: Bus) {
  proved require @is_sound() and @fits(machine)
  claim never panics except ["deep recursion"]
  claim if succeeds { @follows(old self) and @fits(machine) }

  targets = Set.of(@cases(address).values)
  for target in targets {
    if @slot_of(target) is some(slot) {
      is_hit = if targets.size == 1 { on } else { @logic.equals(address, target) }
      machine.slots[slot] = @logic.choose_each(is_hit, value, machine.slots[slot])
    } else {
      @learned.cells.push_unique(target)
      if first_cell + @learned.cells.size > most_slots { fail TooLarge {} }
    }
  }
}

fn Explorer.end_tick(edit self, machine: Machine, wheels: Bus) -> Int {
  proved require @is_sound() and @fits(machine)
  claim never panics except ["deep recursion"]
  claim if succeeds { @follows(old self) }

  orders = @orders(wheels, machine.slots[throttle])
  @grow(:leaf(Leaf { orders, slots: machine.slots, stop: @arrive(machine) }))
}

fn Explorer.orders(edit self, wheels: Bus, power: Bus) -> OrderWires {
  var is_given = [off; 6]
  for command in Command.all {
    is_given[Int(command)] = @logic.equals(wheels, u8(Int(command)))
  }

  [_, forward, backward, left, right, brace] = is_given
  uses_power = @logic.is_nonzero([forward, backward, brace])
  has_power = @logic.is_nonzero(power)
  [
    @logic.both(uses_power, power[0]),
    @logic.both(uses_power, power[1]),
    @logic.choose(forward, has_power, right),
    @logic.choose(backward, has_power, left),
  ]
}

// Returns the stop at which a machine resumes, and makes what's known there true of it.
fn Explorer.arrive(edit self, machine: Machine) -> Int {
  proved require @is_sound() and @fits(machine)
  claim never panics
  claim if succeeds { @follows(old self) }

  // Most ticks start by jumping to the top of a loop, so they share a stop if that's done here.
  var address = machine.address, progress = 0
  while progress < 2
      and @slot_of(address) is none
      and @slot_of(address +% 1) is none
      and decode(@program[address]) is (:jump, :number, _) {
    (address, progress) = (@program[address +% 1], progress + 1)
  }

  var key = @layout.pinned.map(slot => constant_of(machine.slots[slot]))
  is_new = not @stops.any(
    stop => stop.address == address and stop.progress == progress and stop.key == key
  )
  if is_new and @stops.count(stop => stop.address == address) >= stops_per_address { key.clear() }
  found = @stops.find_where(
    stop => stop.address == address and stop.progress == progress and stop.key == key
  )
  if found is none {
    if @stops.size == most_stops { fail TooLarge {} }
    @stops.push(Stop { address, progress, key, slots: machine.slots })
  }

  number = found else @stops.size - 1
  edit stop = @stops[number]
  for slot, edit known in stop.slots {
    for bit in 0..8 {
      input = wire_of(first_slot_node + 8 * slot + bit)
      is_kept = logic.is_constant(known[bit]) and known[bit] == machine.slots[slot][bit]
      if is_kept or known[bit] == input { continue }
      (known[bit], stop.is_stale) = (input, true)
    }
  }

  number
}
