// Which files are read as source, and which are refused as bad robots.
import server/scenarios { CommandResult, run_command, write_file }
import ../main { ram_source, refusal, warning, with_robots }

with scenarios

// Starts a robot just behind an idle one, which a rammer shoves off in tick 2. Left alone, the idle
// one falls in tick 40.
fn play_against_idle(name: Str, contents: [u8]) -> CommandResult {
  write_file(name, contents)
  run_command("bout {name} idle.bin --at 9,6,east --at 10,6,north --brief")
}

// Runs a command on a file that can be read, so that any fault is the robot's.
fn check_blame(command: Str, name: Str, contents: [u8]) {
  write_file(name, contents)
  ran = run_command("{command} {name}")
  is_source = name.ends_with(".asm") or command == "assemble"
  if is_source and contents.utf8() is none {
    expect ran == refusal(1, "{name}: source must be UTF-8 text")
  } else if ran.exit_code != 0 {
    expect ran.exit_code == 1 and ran.stdout == "" and ran.stderr.starts_with("arena: {name}:")
  }
}

test "source may have a name in capitals" {
  with_robots(() => {
    expect play_against_idle("RAM.ASM", ram_source)
      == CommandResult { stdout: "B idle fell in tick 2\nA RAM wins\n" }

    write_file("SLIP.ASM", "wait\njump nowhere\n")
    expect run_command("tournament ram.asm SLIP.ASM")
      == refusal(1, "SLIP.ASM:2: expected a number from 0 to 255, or a name that's defined")
  })
}

test "a name that ends in .asm, in any capitals, plays as source" {
  with_robots(() => {
    stem = each("ram", "Ram.v2", "ram.bin")
    name = "{stem}.{each("a", "A")}{each("s", "S")}{each("m", "M")}"
    expect play_against_idle(name, ram_source)
      == CommandResult { stdout: "B idle fell in tick 2\nA {stem} wins\n" }
  })
}

test "any other name plays as bytes, though assemble takes it as source" {
  with_robots(() => {
    name = each("ram.txt", "ram.asm.txt", "RAM.ASM.TXT", "ram.asmx", "ram.as", "ram.wasm", "ASM")
    expect play_against_idle(name, ram_source).stdout.starts_with("B idle fell in tick 40\n")

    write_file(name, "byte 104, 105")
    expect run_command("assemble {name}") == CommandResult { stdout: "hi" }
  })
}

test "a lone CR ends a line, and any comment on it" {
  with_robots(() => {
    expect play_against_idle("ram.asm", each("; rams\r", "") + "go: out wheels, forward\rjump go\r")
      == CommandResult { stdout: "B idle fell in tick 2\nA ram wins\n" }
    expect play_against_idle("quiet.asm", "; nothing yet\r; out wheels, forward\r")
      == CommandResult {
        stdout: "B idle fell in tick 40\nA quiet wins\n",
        stderr: warning("quiet.asm"),
      }

    write_file("TWIN.ASM", "; rams\rgo: out wheels, forward\rjump go\r")
    expect run_command("tournament ram.asm TWIN.ASM --rounds 1").stdout == """
      Rank  Robot  Points  Won  Drawn  Lost
         1  TWIN        2    1      0     1
         1  ram         2    1      0     1
      2 bouts, seed 1

      """
  })
}

test "a file may mix its line endings, and a message counts them all" {
  with_robots(() => {
    mixed = "; rams\r\ngo: ; start\r  out wheels, forward ; push\n\r  jump go"
    expect play_against_idle("Ram.Asm", mixed)
      == CommandResult { stdout: "B idle fell in tick 2\nA Ram wins\n" }

    write_file("slip.asm", "; one\rwait\r\n\n\rbogus\rwait\r")
    expect run_command("assemble slip.asm") == refusal(1, "slip.asm:5: there's no such operation")
  })
}

test "a bad robot is refused" {
  with_robots(() => {
    write_file("full", List.filled(256, u8(0)))
    write_file("large", List.filled(257, u8(0)))
    write_file("bad.asm", "wait\nfly")
    expect run_command("bout full idle.bin").exit_code == 0
    expect run_command("bout large idle.bin")
      == refusal(1, "large: a robot can have at most 256 bytes")
    expect run_command("bout bad.asm idle.bin")
      == refusal(1, "bad.asm:2: there's no such operation")
    expect run_command("bout x idle.bin") == refusal(2, "\"x\": no such file or folder")
    expect run_command("bout x.asm idle.bin") == refusal(2, "\"x.asm\": no such file or folder")
  })
}

test "source may have 1,048,576 bytes, and no more, whatever they are" {
  with_robots(() => {
    command =
      each("bout idle.bin BIG.ASM", "tournament idle.bin BIG.ASM --rounds 1", "assemble BIG.ASM")
    write_file("BIG.ASM", "byte 104, 105")
    unpadded = run_command(command)
    expect unpadded.exit_code == 0

    // The byte order mark, the CR and both bytes of the é all count.
    full = "\u{feff}byte 104, 105\r\n; é" + " ".repeat(1_048_554)
    expect full.size == 1_048_576
    write_file("BIG.ASM", full)
    expect run_command(command) == unpadded

    // The extra byte may be in the comment, or one that's never in UTF-8.
    write_file("BIG.ASM", concat([full, [each(u8(' '), 0xff)]]))
    expect run_command(command) == refusal(1, "BIG.ASM: source can have at most 1048576 bytes")
  })
}

test "source that isn't UTF-8 is a bad robot" {
  with_robots(() => {
    write_file("ram.asm", concat(["; caf", [u8(0xe9)], "\n", ram_source]))
    expect run_command("tournament ram.asm fox.asm")
      == refusal(1, "ram.asm: source must be UTF-8 text")
  })
}

test "whatever is in a member's file, it's accepted or it's a bad robot" (
  damage: List<u8>,
  at: u8,
) {
  with_robots(() => {
    cut = Int(at) % (ram_source.size + 1)
    contents = concat([ram_source[..cut], damage, ram_source[cut..]])
    for command in [
      "assemble",
      "disassemble",
      "bout idle.bin --brief",
      "tournament idle.bin --rounds 1",
    ] {
      for name in ["entry.asm", "entry.bin"] { check_blame(command, name, contents) }
    }
  })
}
