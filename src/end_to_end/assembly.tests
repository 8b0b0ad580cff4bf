// The assemble and disassemble commands, and the names that source can use.
import server/scenarios { CommandResult, run_command, write_file }
import ../main { ram_source, refusal, with_robots }

with scenarios

test "assemble prints the bytes" {
  with_robots(() => {
    write_file("hi.asm", "byte 104, 105")
    expect run_command("assemble hi.asm") == CommandResult { stdout: "hi" }
  })
}

test "a wheel command isn't a sensor, and a sensor isn't a wheel command" {
  with_robots(() => {
    inputs = "bumpers, edge_ahead, edge_right, edge_behind, edge_left, battery or countdown"
    write_file(
      "slip.asm",
      "look: in b, edge_ahead\nin a, right ; the edge on my right\njump look\n",
    )
    expect run_command("assemble slip.asm") == refusal(1, "slip.asm:2: expected an input: {inputs}")

    commands = "coast, forward, backward, left, right or brace"
    write_file("slip.asm", "; turns\n\ngo: out wheels, edge_right\njump go\n")
    expect run_command("tournament ram.bin slip.asm")
      == refusal(1, "slip.asm:3: expected a wheel command: {commands}")
  })
}

test "everywhere else, their names are numbers" {
  with_robots(() => {
    write_file(
      "fine.asm",
      """
        top: in a, edge_right
        in a, 4
        in a, [right]
        in a, top
        set b, left
        in c, b
        out throttle, backward
        out throttle, battery
        out wheels, [battery]
        out wheels, 2
        byte 0xa0, right

        """,
    )
    stdout = """
      in a, edge_right ; 0
      in a, edge_left ; 2
      in a, [4] ; 4
      in a, bumpers ; 6
      set b, 3 ; 8
      in c, b ; 10
      out throttle, 2 ; 12
      out throttle, 5 ; 14
      out wheels, [5] ; 16
      out wheels, backward ; 18
      in a, edge_left ; 20

      """
    expect run_command("disassemble fine.asm") == CommandResult { stdout }
  })
}

test "disassemble prints each pair of bytes as an instruction or as data" {
  with_robots(() => {
    write_file(
      "mix.asm",
      """
        top: in a, 1
        jz a, 8
        out wheels, 1
        byte 193, 4
        in b, 7
        in c, [1]
        out wheels, 6
        out throttle, forward
        store d, [c]
        add a, b
        wait
        byte 0, 1, 0xb2, 5, 0x14, 4
        jump top
        byte 9
        """,
    )
    stdout = """
      in a, edge_ahead ; 0
      jz a, 8 ; 2
      out wheels, forward ; 4
      byte 193, 4 ; 6
      in b, 7 ; 8
      in c, [1] ; 10
      out wheels, 6 ; 12
      out throttle, 1 ; 14
      store d, [c] ; 16
      add a, b ; 18
      wait ; 20
      byte 0, 1 ; 22
      byte 178, 5 ; 24
      byte 20, 4 ; 26
      jump 0 ; 28
      byte 9 ; 30

      """
    expect run_command("disassemble mix.asm") == CommandResult { stdout }
  })
}

test "disassemble reads a robot as bout does" {
  with_robots(() => {
    write_file("RAM.ASM", ram_source)
    write_file("empty.bin", "")
    expect run_command("disassemble {each("ram.bin", "RAM.ASM")}")
      == CommandResult { stdout: "out wheels, forward ; 0\njump 0 ; 2\n" }
    expect run_command("disassemble empty.bin") == CommandResult {}

    write_file("large", List.filled(257, u8(0)))
    write_file("bad.asm", "wait\nfly")
    for name in ["large", "bad.asm", "missing"] {
      expect run_command("disassemble {name}") == run_command("bout {name} idle.bin")
    }
  })
}
