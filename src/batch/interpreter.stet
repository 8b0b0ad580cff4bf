// Runs one program in many lanes, each of which has a processor of its own.
//
// Lanes that are at the same instruction run it together. They part at a branch, or when they
// differ in a byte that's needed as a plain number, such as an address, and they join up again
// wherever they meet after the same number of instructions.
import cpu/simd512
import ../processor { Input, Operation, Program, decode, instructions_per_tick, memory_size }
import ./lanes {
  Byte, Row, both, choose_each, constant, differ, either, include, is_empty, is_nonzero, no_lanes,
  without,
}
import ./ports { Board, Orders }

// The lanes that are at each address.
type Groups {
  count: Int = 0,
  addresses: [u8; memory_size] = [0; memory_size],
  positions: [u8; memory_size] = [0; memory_size],  // where each address is, if it's listed
  members: List<Row> = [],
}

inline fn Groups.add(edit self, address: u8, these: Row) {
  position = @positions[address]
  if position < @count and @addresses[position] == address {
    include(edit @members[position], these)
    return
  }

  if @count == @members.size { @members.push(no_lanes) }
  (@addresses[@count], @positions[address]) = (address, u8(@count))
  @members[@count] = these
  @count += 1
}

// `bytes` starts with the four registers and these two ports, and then has each cell of memory
// that any lane has stored to.
const throttle = 4
const wheels = 5
const first_cell = 6

pub type Interpreter {
  program: [u8; memory_size],
  cells: [u16; memory_size],  // where each cell is in `bytes`, or 0 if it still has the program's
  bytes: List<Byte>,
  groups: [Groups; 3],  // for this instruction, the next, and the next tick, in no fixed order
  resuming: Int,        // which of those is for the next tick
}

pub fn Interpreter.new(program: Program) -> Interpreter {
  var memory = [u8(0); memory_size], bytes = List.filled(first_cell, constant<8>(0))
  memory[..program.size].copy_from(program)
  bytes[throttle] = constant<8>(1)
  var groups = [Groups {}, Groups {}, Groups {}]
  groups[0].add(0, lanes.all_lanes)
  Interpreter { program: memory, cells: [0; memory_size], bytes, groups, resuming: 0 }
}

// Runs a tick in these lanes, and adds their orders. A lane that misses a tick never runs again.
pub simd fn Interpreter.run_tick(edit self, sensors: Board, playing: Row, edit orders: Orders) {
  simd512.enable()
  var now = @resuming, next = (now + 1) % 3
  @resuming = (now + 2) % 3
  @groups[@resuming].count = 0
  @bytes[wheels] = constant<8>(0)
  for step in 1..=instructions_per_tick {
    if step == instructions_per_tick { next = @resuming } else { @groups[next].count = 0 }
    for i in 0..@groups[now].count {
      var waiting = both(@groups[now].members[i], playing)
      while not is_empty(waiting) {
        waiting = without(waiting, @execute(@groups[now].addresses[i], waiting, sensors, next))
      }
    }

    if @groups[next].count == 0 { break }
    (now, next) = (next, now)
  }

  orders.add(playing, @bytes[wheels], @bytes[throttle])
}

// Returns one lane's byte, and drops the lanes that have another.
inline fn agree(byte: Byte, edit these: Row) -> u8 {
  value = lanes.read_lane(byte, lanes.one_of(these))
  rows = constant<8>(value)
  for bit in 0..8 { these = without(these, differ(byte[bit], rows[bit])) }
  value
}

inline fn Interpreter.fetch(self, address: u8, edit these: Row) -> u8 {
  if @cells[address] == 0 { @program[address] } else { agree(@bytes[@cells[address]], edit these) }
}

// An instruction's value is the same number in every lane, or is one of `bytes`.
type Operand = number(u8) | byte(u16)

inline fn Interpreter.cell(self, address: u8) -> Operand {
  if @cells[address] == 0 { :number(@program[address]) } else { :byte(@cells[address]) }
}

inline fn Interpreter.rows_of(self, operand: Operand) -> Byte {
  match operand {
    :number(value) => constant<8>(value)
    :byte(index) => @bytes[index]
  }
}

inline fn Interpreter.number_of(self, operand: Operand, edit these: Row) -> u8 {
  match operand {
    :number(value) => value
    :byte(index) => agree(@bytes[index], edit these)
  }
}

inline fn Interpreter.write(edit self, index: Int, these: Row, value: Byte) {
  @bytes[index] = choose_each(these, value, @bytes[index])
}

// Runs the instruction at an address in as many of these lanes as can run it together, and returns
// those. It adds them to the groups at `next`, or to those of the next tick.
inline fn Interpreter.execute(
  edit self,
  address: u8,
  waiting: Row,
  sensors: Board,
  next: Int,
) -> Row {
  var these = copy waiting
  (operation, mode, r) = decode(@fetch(address, edit these))
  following = address +% 2
  if operation == :wait {
    @groups[@resuming].add(following, these)
    return these
  }

  operand: Operand = match mode {
    :number => @cell(address +% 1)
    :register => :byte(@fetch(address +% 1, edit these) & 3)
    :memory => @cell(@fetch(address +% 1, edit these))
    :memory_at_register => @cell(agree(@bytes[@fetch(address +% 1, edit these) & 3], edit these))
  }

  match operation {
    :wait => {}
    :set | :add | :subtract | :bit_and | :bit_or | :bit_xor | :shift_right | :less => {
      @write(r, these, calculate(operation, @bytes[r], @rows_of(operand)))
    }
    :store => {
      target = @number_of(operand, edit these)
      if @cells[target] == 0 {
        @cells[target] = u16(@bytes.size)
        @bytes.push(constant<8>(@program[target]))
      }

      @write(@cells[target], these, @bytes[r])
    }
    :input => {
      port = @number_of(operand, edit these)
      @write(r, these, reading(sensors, port))
    }
    :output => if r == 0 {
      @write(wheels, these, @rows_of(operand))
      @groups[@resuming].add(following, these)
      return these
    } else if r == 1 {
      @write(throttle, these, @rows_of(operand))
    }
    :jump | :call => {
      target = @number_of(operand, edit these)
      if operation == :call { @write(r, these, constant<8>(following)) }
      @groups[next].add(target, these)
      return these
    }
    :jump_if_zero | :jump_unless_zero => {
      target = @number_of(operand, edit these)
      nonzero = both(these, is_nonzero(@bytes[r]))
      zero = without(these, nonzero)
      (if_zero, unless_zero) = if operation == :jump_if_zero {
        (target, following)
      } else {
        (following, target)
      }

      if not is_empty(zero) { @groups[next].add(if_zero, zero) }
      if not is_empty(nonzero) { @groups[next].add(unless_zero, nonzero) }
      return these
    }
  }

  @groups[next].add(following, these)
  these
}

inline fn reading(sensors: Board, port: u8) -> Byte {
  var value = [no_lanes; 8]
  if Input.all.get(port) is some(input) {
    first = ports.first_bit(input)
    for bit in 0..4 { value[bit] = sensors[first + bit] }
    if ports.bit_count(input) == 5 { value[4] = sensors[first + 4] }
  }

  value
}

inline fn by_bit(bit_at: fn(Int) -> Row) -> Byte {
  var byte = [no_lanes; 8]
  for bit in 0..8 { byte[bit] = bit_at(bit) }
  byte
}

inline fn calculate(operation: Operation, a: Byte, b: Byte) -> Byte {
  match operation {
    :add => lanes.add_or_subtract(a, b, no_lanes).0
    :subtract => lanes.subtract(a, b).0
    :bit_and => by_bit(bit => both(a[bit], b[bit]))
    :bit_or => by_bit(bit => either(a[bit], b[bit]))
    :bit_xor => by_bit(bit => differ(a[bit], b[bit]))
    :shift_right => {
      shifted = shift_if(b[2], 4, shift_if(b[1], 2, shift_if(b[0], 1, a)))
      shift_if(is_nonzero([b[3], b[4], b[5], b[6], b[7]]), 8, shifted)
    }
    :less => lanes.resize<8, 1>([lanes.is_less(a, b)])
    else => b
  }
}

inline fn shift_if(condition: Row, places: Int, byte: Byte) -> Byte {
  shifted = by_bit(bit => if bit + places < 8 { byte[bit + places] } else { no_lanes })
  choose_each(condition, shifted, byte)
}
