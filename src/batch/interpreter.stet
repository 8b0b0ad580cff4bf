// Runs one program in many lanes, each of which has a processor of its own.
//
// Lanes that are at the same instruction run it together. They part at a branch, or when they
// differ in a byte that's needed as a plain number, such as an address, and they join up again
// wherever they jump to the same place after the same number of instructions.
part proofs/interpreter

import cpu/simd512
import ../processor { Input, Operation, Program, decode, instructions_per_tick, memory_size }
import ./lanes {
  Byte, Lane, Row, is_in, both, choose_each, constant, differ, either, has_any, include, is_empty,
  is_nonzero, no_lanes, without,
}
import ./ports { Board, Orders, offset_of }

// The lanes that are waiting at an address.
data Group { lanes: Row, address: u8 }

// A group's progress is how many instructions it has run in this tick. One that has finished it is
// counted as having run them all.
const finished = instructions_per_tick
type Progress = Int where 0 <= it <= finished

type Agenda {
  members: [List<Row>; finished + 1],
  addresses: [List<u8>; finished + 1],
  busy: u64 = 0,
}
  claim every progress in 0..=finished { @members[progress].size == @addresses[progress].size }

inline fn Agenda.add(edit self, progress: Progress, address: u8, these: Row) {
  claim never panics
  claim @work() <= (old self).work() + work_of(these, progress)

  @busy |= u64(1) << progress
  for i, listed in @addresses[progress] {
    if listed == address {
      spec before = @members
      proof union_is_no_larger(@members[progress][i], these, either(@members[progress][i], these))
      include(edit @members[progress][i], these)
      proof one_list_changes(before, @members, progress, size_of(these), finished)
      return
    }
  }

  @addresses[progress].push(address)
  spec before = @members
  @members[progress].push(these)
  proof one_list_changes(before, @members, progress, size_of(these), finished)
}

// Removes one of the groups that are furthest behind, unless they've all finished.
inline fn Agenda.next(edit self) -> (Progress, Group)? {
  claim if result is some((progress, group)) {
    progress < finished
      and @work() <= (old self).work() - work_of(group.lanes, progress)
      and @groups() < (old self).groups()
  }

  progress = @busy.trailing_zeros()
  if progress >= finished { return none }
  group = Group { lanes: try @members[progress].pop(), address: try @addresses[progress].pop() }
  proof one_list_changes(old @members, @members, progress, -size_of(group.lanes), finished)
  if @addresses[progress].is_empty() { @busy &= ~(u64(1) << progress) }
  (progress, group)
}

inline fn Agenda.start_tick(edit self) {
  @members.swap(0, finished)
  @addresses.swap(0, finished)
  @busy >>= finished
}

// `bytes` starts with the four registers and these two ports, and then has each cell of memory
// that any lane has stored to.
const throttle = 4
const wheels = 5
const first_cell = 6

pub type Interpreter {
  program: [u8; memory_size],
  cells: [u16; memory_size],  // where each cell is in `bytes`, or 0 if it still has the program's
  bytes: List<Byte>,
  agenda: Agenda,
}
  claim @bytes.size == first_cell + @cells.count(cell => cell != 0)
  claim every cell in @cells { cell < @bytes.size }

pub fn Interpreter.new(program: Program) -> Interpreter {
  claim never panics

  var memory = [u8(0); memory_size], bytes = List.filled(first_cell, constant<8>(0))
  memory[..program.size].copy_from(program)
  bytes[throttle] = constant<8>(1)
  var agenda = Agenda {
    members: [List<Row>(); finished + 1],
    addresses: [List<u8>(); finished + 1],
  }

  agenda.add(finished, 0, lanes.all_lanes)
  Interpreter { program: memory, cells: [0; memory_size], bytes, agenda }
}

// Runs a tick in these lanes, and adds their orders. A lane that misses a tick never runs again.
pub simd fn Interpreter.run_tick(edit self, sensors: Board, playing: Row, edit orders: Orders) {
  claim never panics
  claim terminates

  simd512.enable()
  @agenda.start_tick()
  @write(wheels, lanes.all_lanes, constant<8>(0))
  while @agenda.next() is some((progress, group)) {
    decreases (@agenda.work(), @agenda.groups())

    these = both(group.lanes, playing)
    proof parts_add_up(group.lanes, these, without(group.lanes, these), progress)
    if not is_empty(these) { @run(progress, group.address, these, sensors) }
  }

  orders.add(playing, @bytes[wheels], @bytes[throttle])
}

// The lanes that are running an instruction, and whether some may have been left behind.
data Party { lanes: Row, is_split: Bool = false }

// Returns one lane's byte, and drops the lanes that have another.
inline fn agree(byte: Byte, edit party: Party) -> u8 {
  proved require has_any(party.lanes)
  claim never panics
  claim has_any(party.lanes) and party.is_part_of(old party)

  lane = lanes.one_of(party.lanes)
  value = lanes.read_lane(byte, lane)
  rows = constant<8>(value)
  for bit in 0..8 {
    invariant is_in(party.lanes, lane) and is_subset(party.lanes, (old party).lanes)

    party.lanes = without(party.lanes, differ(byte[bit], rows[bit]))
  }

  party.is_split = true
  value
}

inline fn Interpreter.fetch(self, address: u8, edit party: Party) -> u8 {
  proved require has_any(party.lanes)
  claim never panics
  claim has_any(party.lanes) and party.is_part_of(old party)

  if @cells[address] == 0 { @program[address] } else { agree(@bytes[@cells[address]], edit party) }
}

// An instruction's value is the same number in every lane, or is one of `bytes`.
type Operand = number(u8) | byte(u16)

inline fn Interpreter.cell(self, address: u8) -> Operand {
  if @cells[address] == 0 { :number(@program[address]) } else { :byte(@cells[address]) }
}

inline fn Interpreter.rows_of(self, operand: Operand) -> Byte {
  match operand {
    :number(value) => constant<8>(value)
    :byte(index) => @bytes[index]
  }
}

inline fn Interpreter.number_of(self, operand: Operand, edit party: Party) -> u8 {
  proved require has_any(party.lanes) and if operand is :byte(index) { index < @bytes.size }
  claim never panics
  claim has_any(party.lanes) and party.is_part_of(old party)

  match operand {
    :number(value) => value
    :byte(index) => agree(@bytes[index], edit party)
  }
}

inline fn Interpreter.write(edit self, index: Int, these: Row, value: Byte) {
  edit byte = @bytes[index]
  for bit in 0..8 { byte[bit] = lanes.choose(these, value[bit], byte[bit]) }
}

// Runs some lanes until they jump, part or finish the tick, and puts them back on the agenda.
inline fn Interpreter.run(edit self, first_progress: Int, start: u8, these: Row, sensors: Board) {
  proved require has_any(these) and 0 <= first_progress < finished
  claim never panics
  claim @agenda.work() < (old self).agenda.work() + work_of(these, first_progress)

  var address = start
  for progress in first_progress..finished {
    invariant @agenda.work() <= (old self).agenda.work()

    var party = Party { lanes: these }
    goes_on = @execute(progress + 1, address, edit party, sensors)
    proof running_makes_progress(
      these,
      party.lanes,
      without(these, party.lanes),
      first_progress,
      progress,
    )
    if party.is_split {
      left = without(these, party.lanes)
      if not is_empty(left) { @agenda.add(progress, address, left) }
      if goes_on { @agenda.add(progress + 1, address +% 2, party.lanes) }
    }

    if party.is_split or not goes_on { return }
    address +%= 2
  }

  proof any_lane_is_work(these, lanes.one_of(these), first_progress)
  @agenda.add(finished, address, these)
}

// Runs the instruction at an address in as many of a party's lanes as can run it together. It
// returns true if they go on to the next, and otherwise puts them on the agenda.
inline fn Interpreter.execute(
  edit self,
  next_progress: Progress,
  address: u8,
  edit party: Party,
  sensors: Board,
) -> Bool {
  proved require has_any(party.lanes)
  claim never panics
  claim has_any(party.lanes) and party.is_part_of(old party)
  claim @agenda.work()
    <= (old self).agenda.work() + if result { 0 } else { work_of(party.lanes, next_progress) }

  (operation, mode, r) = decode(@fetch(address, edit party))
  following = address +% 2
  if operation == :wait {
    @agenda.add(finished, following, party.lanes)
    return false
  }

  operand: Operand = if mode == :number {
    @cell(address +% 1)
  } else {
    argument = @fetch(address +% 1, edit party)
    match mode {
      :number | :register => :byte(argument & 3)
      :memory => @cell(argument)
      :memory_at_register => @cell(agree(@bytes[argument & 3], edit party))
    }
  }

  match operation {
    :wait => {}
    :set | :add | :subtract | :bit_and | :bit_or | :bit_xor | :shift_right | :less => {
      @write(r, party.lanes, calculate(operation, @bytes[r], @rows_of(operand)))
    }
    :store => {
      target = @number_of(operand, edit party)
      if @cells[target] == 0 { @add_cell(target) }
      @write(@cells[target], party.lanes, @rows_of(:byte(r)))
    }
    :input => {
      port = @number_of(operand, edit party)
      @write(r, party.lanes, reading(sensors, port))
    }
    :output => if r == 0 {
      @write(wheels, party.lanes, @rows_of(operand))
      @agenda.add(finished, following, party.lanes)
      return false
    } else if r == 1 {
      @write(throttle, party.lanes, @rows_of(operand))
    }
    :jump | :call => {
      target = @number_of(operand, edit party)
      if operation == :call { @write(r, party.lanes, constant<8>(following)) }
      @agenda.add(next_progress, target, party.lanes)
      return false
    }
    :jump_if_zero | :jump_unless_zero => {
      target = @number_of(operand, edit party)
      nonzero = both(party.lanes, is_nonzero(@bytes[r]))
      jumping = if operation == :jump_if_zero { without(party.lanes, nonzero) } else { nonzero }
      if is_empty(jumping) { return true }
      @agenda.add(next_progress, target, jumping)
      staying = without(party.lanes, jumping)
      proof parts_add_up(party.lanes, jumping, staying, next_progress)
      if not is_empty(staying) { @agenda.add(next_progress, following, staying) }
      return false
    }
  }

  true
}

simd fn Interpreter.add_cell(edit self, address: u8) {
  proved require @cells[address] == 0
  claim never panics

  @cells[address] = u16(@bytes.size)
  @bytes.push(constant<8>(@program[address]))
}

inline fn reading(sensors: Board, port: u8) -> Byte {
  var value = [no_lanes; 8]
  if Input.all.get(port) is some(input) {
    first = ports.first_bit(input)
    for bit in 0..4 { value[bit] = sensors.get(offset_of(first + bit)) }
    if ports.bit_count(input) == 5 { value[4] = sensors.get(offset_of(first + 4)) }
  }

  value
}

inline fn by_bit(bit_at: fn(Int) -> Row) -> Byte {
  var byte = [no_lanes; 8]
  for bit in 0..8 { byte[bit] = bit_at(bit) }
  byte
}

inline fn calculate(operation: Operation, a: Byte, b: Byte) -> Byte {
  match operation {
    :add => lanes.add_or_subtract(a, b, no_lanes).0
    :subtract => lanes.subtract(a, b).0
    :bit_and => by_bit(bit => both(a[bit], b[bit]))
    :bit_or => by_bit(bit => either(a[bit], b[bit]))
    :bit_xor => by_bit(bit => differ(a[bit], b[bit]))
    :shift_right => {
      shifted = shift_if(b[2], 4, shift_if(b[1], 2, shift_if(b[0], 1, a)))
      shift_if(is_nonzero([b[3], b[4], b[5], b[6], b[7]]), 8, shifted)
    }
    :less => lanes.resize<8, 1>([lanes.is_less(a, b)])
    else => b
  }
}

inline fn shift_if(condition: Row, places: Int, byte: Byte) -> Byte {
  shifted = by_bit(bit => if bit + places < 8 { byte[bit + places] } else { no_lanes })
  choose_each(condition, shifted, byte)
}
