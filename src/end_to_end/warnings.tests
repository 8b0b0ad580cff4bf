// The warning of an empty robot.
import server/scenarios { CommandResult, run_command, write_file }
import ../main { idle_bytes, ram_source, warning, with_robots }

with scenarios

// A blank and its stand-in fill the memory with the same zeros, and come in the same order among
// the other robots, but only the blank is empty.
table Entry | extension: Str | contents: Str             | stand_in: Str? = none {
  no_bytes  | "bin"          | ""                        | "\0"
  no_source | "asm"          | ""                        | "byte 0"
  comments  | "ASM"          | "\u{feff}; wait\r top:\n" | "byte 0"
  zeros     | "bin"          | "\0\0"
  waits     | "asm"          | "wait"
  as_bytes  | "txt"          | "; not source"
  rams      | "asm"          | ram_source
}

type Entries = List<Entry> where 2 <= it.size <= 4

test "an empty robot plays, with a warning" {
  with_robots(() => {
    write_file("mine.bin", "")
    stdout = """
      Rank  Robot  Points  Won  Drawn  Lost
         1  fox        40   20      0     0
         2  rock       20   10      0    10
         3  mine        0    0      0    20
      30 bouts, seed 1

      """
    expect run_command("tournament fox.asm mine.bin rock.asm --rounds 5")
      == CommandResult { stdout, stderr: warning("mine.bin") }

    write_file("club/quiet.asm", "; nothing yet\nlater:\n")
    ending = "B quiet fell in tick 2\nA ram wins\n"
    expect run_command("bout ram.asm club/quiet.asm --at 9,6,east --at 10,6,north --brief")
      == CommandResult { stdout: ending, stderr: warning("club/quiet.asm") }
  })
}

test "a contest warns of just its empty entries, in order, and is otherwise the same" (
  entries: Entries,
) {
  with_robots(() => {
    files = List.filled_by(entries.size, i => "club/{"mzap"[i..=i]}.{entries[i].extension}")
    robots = files.join(" ")
    commands: List<Text> = [
      "bout {robots}",
      "bout {robots} --watch m --ticks 1 --brief",
      "tournament {robots} --rounds 1",
      "tournament {robots} --rounds 1 --list --final {files.size}",
      "tournament {robots} --rounds 1 --final 2",
    ]

    for i, entry in entries { write_file(files[i], entry.stand_in else entry.contents) }
    unwarned = commands.map(command => run_command(command))
    var stderr = ""
    for i, entry in entries {
      write_file(files[i], entry.contents)
      if entry.stand_in is not none { stderr.add(warning(files[i])) }
    }

    for i, command in commands {
      expect unwarned[i].stderr == ""
      expect run_command(command) == CommandResult { stdout: unwarned[i].stdout, stderr }
    }
  })
}

test "a file that's entered twice is warned of twice, each on one line" {
  with_robots(() => {
    write_file("x\ny", "")
    write_file("empty", "")
    expect run_command("bout empty 'x\ny' ram.bin empty").stderr
      == warning("empty") + warning("x\\x0ay") + warning("empty")
  })
}

test "a contest that's refused gives only its refusal, though a robot is empty" {
  with_robots(() => {
    write_file("large", List.filled(257, u8(0)))
    write_file("bad.asm", "wait\nfly")
    write_file("long.asm", " ".repeat(1_048_577))
    command = each(
      "{each("bout", "tournament")} mine {each("large", "bad.asm", "long.asm", "missing")}",
      "bout mine mine --at 1,1,east{each("", " --at 1,1,west")}",
      "bout" + " mine".repeat(122),
      "bout mine ram.asm --watch {each("bull", "mine --ticks 0")}",
      "tournament mine ./mine",
      "tournament mine ram.asm {each("--seats 3", "--rounds 9223372036854775807", "--final 3")}",
    )
    write_file("mine", idle_bytes)
    refused = run_command(command)
    expect refused.exit_code != 0 and refused.stdout == ""

    write_file("mine", "")
    expect run_command(command) == refused
  })
}

test "assemble and disassemble don't warn" {
  with_robots(() => {
    write_file("quiet.asm", "; nothing yet")
    write_file("empty", "")
    expect run_command("{each("assemble", "disassemble")} {each("quiet.asm", "empty")}")
      == CommandResult {}
  })
}
