import ./samples { sample_sources }

pub fn bytes_of(source: Str) -> Program { assemble(source).program }

test "each operation has the number that README.md gives it" {
  mnemonics = "wait set add sub and or xor shr less store in out jump jz jnz call"
  for digit, mnemonic in mnemonics.words().list() {
    operands = match mnemonic {
      "wait" => ""
      "jump" => "0"
      "out" => "wheels, 0"
      else => "a, 0"
    }

    expect bytes_of("{mnemonic} {operands}") == [u8(16 * digit), 0]
  }
}

test "values, names and labels" {
  expect bytes_of("add d, 0xff\nadd c, b\nadd b, [9]\nadd a, [ d ]")
    == [0x23, 255, 0x26, 1, 0x29, 9, 0x2c, 3]
  expect bytes_of("in b, edge_left\nout\tthrottle,3\r\nout wheels, brace")
    == [0xa1, 4, 0xb1, 3, 0xb0, 5]
  expect bytes_of("; note: none\ntop: jump end\n\nbyte 7, top, end ; data\nend:\nalso: jump also")
    == [0xc0, 5, 7, 0, 5, 0xc0, 5]
  expect bytes_of("").is_empty()
}

fn problem_in(source: Str) -> (Int, Problem)? {
  _ = bytes_of(source) catch error { return (error.line_number, error.problem) }
  none
}

test "a mistake is reported with its line" {
  expect problem_in("wait\n\nfly a, 1") == (3, :unknown_operation)
  expect problem_in(each("wait 1", "jump a, 1", "set a", "set a, 1,", "byte"))
    == (1, :wrong_operands)
  expect problem_in("set e, 1") == (1, :bad_register)
  expect problem_in("out a, 1") == (1, :bad_port)
  expect problem_in(each("jump 256", "jump -1", "jump nowhere", "jump [1", "jump 0x", "set a,"))
    == (1, :bad_value)
  expect problem_in(each(":", "1st:", "two words:")) == (1, :bad_label)
  expect problem_in(each("x: x:", "a:", "left:")) == (1, :name_taken)
}

// These are README.md's names, in the order of their numbers.
const inputs = "bumpers edge_ahead edge_right edge_behind edge_left battery countdown"
const commands = "coast forward backward left right brace"

// Every way that a line can begin, up to its value.
pub fn every_start() -> List<Text> {
  var starts: List<Text> = ["jump", "out wheels,", "out throttle,"]
  for mnemonic in "set add sub and or xor shr less store in jz jnz call".words() {
    for register in "a b c d".words() { starts.push("{mnemonic} {register},") }
  }

  starts
}

test "a robot never reads a sensor or gives a wheel command other than the one that's named" {
  for start in every_start() + ["byte", "byte 0xa0,"] {
    for names in [inputs, commands] {
      is_in_place = if start.starts_with("in ") {
        names == inputs
      } else {
        start != "out wheels," or names == commands
      }

      for position, name in names.words().list() {
        source = "wait\nhere: {start}\t{name} ; as meant"
        if is_in_place {
          expect bytes_of(source) == bytes_of("wait\n{start} {position}")
        } else {
          expect problem_in(source) is some((2, _))
        }
      }
    }
  }
}

test "the message for a misplaced name lists all that belong there" {
  for input in Input.all {
    expect Problem.not_an_input.message.contains(" {input.name}")
  }

  for command in Command.all {
    expect Problem.not_a_command.message.contains(" {command.name}")
  }
}

test "a label that only resembles such a name is still a number" {
  label = each("Right", "right_", "BATTERY", "edge")
  expect bytes_of("in a, {label}\n{label}: out wheels, {label}") == [0xa0, 2, 0xb0, 2]
}

test "in brackets, any name is an address" {
  for start in every_start() {
    for names in [inputs, commands] {
      for position, name in names.words().list() {
        expect bytes_of("{start} [{name}]") == bytes_of("{start} [{position}]")
      }
    }
  }
}

table Ending | characters: Str {
  lf         | "\n"
  cr_lf      | "\r\n"
  cr         | "\r"
}

table Line    | code: Str                    | bytes: List<u8> {
  empty       | ""                           | []
  comment     | "; wait"                     | []
  instruction | "out wheels, forward"        | [0xb0, 1]
  commented   | "\tjump 7 ; no: not a label" | [0xc0, 7]
  numbers     | "byte 1, 2, 3 "              | [1, 2, 3]
}

type Lines = List<(Line, Ending)> where it.size <= 80  // So many always fit in the memory.

test "however lines end, each gives its own bytes and has its own number" (lines: Lines) {
  var source = copy each("", "\u{feff}"), expected = List<u8>()
  for (line, ending) in lines {
    // With nothing between them, this CR and LF would be one ending.
    if source.ends_with("\r") and (line, ending) is (:empty, :lf) { source.add(" ") }
    source.add(line.code + ending.characters)
    expected.extend(line.bytes)
  }

  last_ending = each("", "\n", "\r\n", "\r")
  expect bytes_of(source) == expected
  expect bytes_of("{source}end: byte end{last_ending}") == expected + [u8(expected.size)]
  expect problem_in("{source}1st:{last_ending}") == (lines.size + 1, :bad_label)
  expect problem_in("{source}fly{last_ending}") == (lines.size + 1, :unknown_operation)
}

test "each instruction keeps its line, at any address, and data has none" {
  source = "; first\r\ntop:\rwait\n\nbyte 0xb0, 1, 7\nend: jump top\nbyte 0"
  expect assemble(source).lines == Map.of_pairs([(0, 3), (5, 6)])
}

test "a program may fill the memory, and no more" {
  full = "wait\n".repeat(128)
  expect bytes_of(full).size == 256
  expect problem_in(full + "byte 0") == (129, :too_long)
  expect problem_in("jump end\n" + "wait\n".repeat(127) + "end:") == (1, :bad_value)
}

test "damaged source is assembled or refused, and never panics" (at: u8, damage: Text) {
  source = "top: in a, bumpers ; feel\njnz a, [b]\nout wheels, 0x01\nbyte top, 2"
  cut = Int(at) % source.size
  _ = problem_in(source[..cut] + damage + source[cut..])
}

test "the sample robots assemble" {
  expect sample_sources.size > 0
  for (_, source) in sample_sources { expect problem_in(source.utf8_lossy()) is none }
}
