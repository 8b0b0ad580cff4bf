// Turns a robot's bytes back into assembly source.
import ./assembler { register_names }
import ./processor { Input, Output, Program, decode }
import ./robot { Command }

// Returns a line for each pair of bytes, and one for an odd last byte.
pub fn disassemble(program: Program) -> Text {
  var source = ""
  for address in 0..program.size by 2 {
    bytes = program[address..].first_items(2)
    statement = if bytes is [code, argument] and can_be_assembled(code, argument) {
      instruction(code, argument)
    } else {
      "byte {bytes.map(byte => "{byte}").join(", ")}"
    }

    source.add("{statement} ; {address}\n")
  }

  source
}

// Source has no way to set the bits that the processor ignores, or to name output ports 2 and 3.
fn can_be_assembled(code: u8, argument: u8) -> Bool {
  (operation, mode, r) = decode(code)
  if mode is :register | :memory_at_register and argument >= register_names.size { return false }
  match operation {
    :wait => code == 0 and argument == 0
    :jump => r == 0
    :output => r < Output.all.size
    else => true
  }
}

// Words any two bytes as the instruction that the processor takes them for.
pub fn instruction(code: u8, argument: u8) -> Text {
  (operation, mode, r) = decode(code)
  port = Output.all.get(r)
  name = match (operation, port) {
    (:input, _) => Input.all.get(argument)?.name
    (:output, some(:wheels)) => Command.all.get(argument)?.name
    else => none
  }

  value: Text = match mode {
    :number => name else "{argument}"
    :register => register_names[argument & 3]
    :memory => "[{argument}]"
    :memory_at_register => "[{register_names[argument & 3]}]"
  }

  match operation {
    :wait => operation.mnemonic
    :jump => "{operation.mnemonic} {value}"
    :output => "{operation.mnemonic} {port?.name else "{r}"}, {value}"
    else => "{operation.mnemonic} {register_names[r]}, {value}"
  }
}
