// Turns assembly source into a robot's bytes. README.md describes the language.
import ./processor { Input, Mode, Operation, Output, Program, encode, memory_size }
import ./robot { Command }

pub table Problem   | message: Str {
  unknown_operation | "there's no such operation"
  wrong_operands    | "this operation takes a different number of operands"
  bad_register      | "expected a register: a, b, c or d"
  bad_port          | "expected an output port: wheels or throttle"
  bad_value         | "expected a number from 0 to 255, or a name that's defined"
  not_an_input      | "expected an input: bumpers, edge_ahead, edge_right, edge_behind, edge_left, battery or countdown"
  not_a_command     | "expected a wheel command: coast, forward, backward, left, right or brace"
  bad_label         | "a label is made of letters, digits and _, and can't start with a digit"
  name_taken        | "this label's name is already in use"
  too_long          | "the program doesn't fit in 256 bytes"
}

pub data SourceError { line_number: Int, problem: Problem }

pub const register_names: List<Text> = ["a", "b", "c", "d"]

type Names = Map<Text, Int>
type Statement { line_number: Int, mnemonic: Str, operands: List<Str> }

// `lines` has the line of each instruction in the source, by its address. Data has no line.
pub data Assembly { program: Program, lines: Map<Int, Int> }

pub fn assemble(source: Str) -> Assembly {
  // Str.lines doesn't end a line at a lone CR.
  text = source.replace("\r\n", "\n").replace("\r", "\n")

  // The first pass finds each label's address, so that the second can refer to later ones.
  var names = built_in_names(), statements = List<Statement>(), size = 0
  for index, line in text.lines() {
    line_number = index + 1
    var code = line.cut(';').0
    while code.cut(':') is (label, some(rest)) {
      define(edit names, label.trim(), size) catch problem {
        fail SourceError { line_number, problem }
      }

      code = rest
    }

    statement = Statement.parse(line_number, code) else continue
    size += if statement.mnemonic == "byte" { statement.operands.size } else { 2 }
    if size > memory_size { fail SourceError { line_number, problem: :too_long } }
    statements.push(statement)
  }

  var program = List<u8>(), lines = Map<Int, Int>()
  for statement in statements {
    if statement.mnemonic != "byte" { lines[program.size] = statement.line_number }
    program.append(statement.bytes(names) catch problem {
      fail SourceError { line_number: statement.line_number, problem }
    })
  }

  Assembly { program, lines }
}

fn built_in_names() -> Names {
  var names = Names()
  for input in Input.all { names[input.name] = Int(input) }
  for command in Command.all { names[command.name] = Int(command) }
  names
}

fn define(edit names: Names, label: Str, address: Int) {
  is_word = label.bytes.all(byte => byte.is_letter() or byte.is_digit() or byte == '_')
  if label.is_empty() or label[0].is_digit() or not is_word { fail Problem.bad_label }
  if names.has(label) or register_number(label) is not none { fail Problem.name_taken }
  names[label] = address
}

// Returns none for a blank line.
fn Statement.parse(line_number: Int, code: Str) -> Statement? {
  mnemonic = try code.words().first()
  rest = code.trim().trim_prefix(mnemonic)
  operands = if rest.is_empty() { List<Str>() } else { rest.split(',').map(part => part.trim()) }
  Statement { line_number, mnemonic, operands }
}

fn Statement.bytes(self, names: Names) -> List<u8> {
  if @mnemonic == "byte" {
    if @operands.is_empty() { fail Problem.wrong_operands }
    return @operands.map(operand => number(operand, names))
  }

  operation = Operation.all.first_where(known => known.mnemonic == @mnemonic)
    else fail Problem.unknown_operation
  match (operation, @operands[..]) {
    (:wait, []) => instruction(operation, 0, "0", names)
    (:jump, [value]) => instruction(operation, 0, value, names)
    (:wait | :jump, _) => fail Problem.wrong_operands
    (:output, [name, value]) => {
      output = Output.from_name(name) else fail Problem.bad_port
      if output == :wheels and Input.from_name(value) is not none { fail Problem.not_a_command }
      instruction(operation, u8(Int(output)), value, names)
    }
    (_, [name, value]) => {
      register = register_number(name) else fail Problem.bad_register
      if operation == :input and Command.from_name(value) is not none { fail Problem.not_an_input }
      instruction(operation, register, value, names)
    }
    else => fail Problem.wrong_operands
  }
}

fn instruction(operation: Operation, register: u8, value: Str, names: Names) -> List<u8> {
  address = value.strip_prefix("[")?.strip_suffix("]")
  word = (address else value).trim()
  if register_number(word) is some(source) {
    mode: Mode = if address is none { :register } else { :memory_at_register }
    [encode(operation, mode, register), source]
  } else {
    mode: Mode = if address is none { :number } else { :memory }
    [encode(operation, mode, register), number(word, names)]
  }
}

fn register_number(word: Str) -> u8? {
  register_names.find_where(name => name == word).map(position => u8(position))
}

fn number(word: Str, names: Names) -> u8 {
  if names.get(word) is some(value) { return u8.of(value) else fail Problem.bad_value }
  digits = if word.strip_prefix("0x") is some(hex) {
    hex.parse_digits(16)
  } else {
    word.parse_digits(10)
  }

  u8.of(digits else fail Problem.bad_value) else fail Problem.bad_value
}
