// The traces that `bout --watch` prints.
import server/scenarios { CommandResult, run_command, write_file }
import ../main { idle_bytes, ox_source, ram_source, refusal, with_robots }

with scenarios

test "a trace tells apart a bad wheel command, a wait and the limit" {
  with_robots(() => {
    write_file(
      "slow.asm",
      "out throttle, 9\r\nout wheels, 6\rwait\n\n"
        + "set b, 16\nspin: sub b, 1\njnz b, spin\nout wheels, forward\n",
    )
    spins = List.filled_by(15, i => "  8 (line 6): sub b, 1 => b {15 - i}\n  10 (line 7): jnz b, 8")
    stdout = """
      B slow in tick 1, at 11,6,east
        reads bumpers 0, edge_ahead 0, edge_right 5, edge_behind 10, edge_left 5, battery 16, countdown 20
        holds a 0, b 0, c 0, d 0, throttle 1
        0 (line 1): out throttle, 9 => throttle 9
        2 (line 2): out wheels, 6
        ends at wheels: coast

      B slow in tick 2, at 11,6,east
        reads bumpers 0, edge_ahead 0, edge_right 5, edge_behind 10, edge_left 5, battery 16, countdown 19
        holds a 0, b 0, c 0, d 0, throttle 9
        4 (line 3): wait
        ends at wait: coast

      B slow in tick 3, at 11,6,east
        reads bumpers 0, edge_ahead 0, edge_right 5, edge_behind 10, edge_left 5, battery 16, countdown 18
        holds a 0, b 0, c 0, d 0, throttle 9
        6 (line 5): set b, 16 => b 16
      {spins.join("\n")}
        8 (line 6): sub b, 1 => b 0
        ends at the limit: coast

      B slow in tick 4, at 11,6,east
        reads bumpers 0, edge_ahead 0, edge_right 5, edge_behind 10, edge_left 5, battery 16, countdown 17
        holds a 0, b 0, c 0, d 0, throttle 9
        10 (line 7): jnz b, 8
        12 (line 8): out wheels, forward
        ends at wheels: forward 3

      B slow fell in tick 4
      A idle wins

      """
    expect run_command("bout slow.asm idle.bin --at 11,6,east --at 6,6,north --watch slow --brief")
      == CommandResult { stdout }
  })
}

test "data and rewritten code are traced as they run, with no line" {
  with_robots(() => {
    write_file(
      "morph.asm",
      """
        set a, 2
        store a, 15
        call d, data
        data: byte 0xb2, 5, 0x15, 4, 0xc1, 12
        store a, 200
        out wheels, forward

        """,
    )
    stdout = """
      A morph in tick 1, at 1,6,east
        reads bumpers 0, edge_ahead 10, edge_right 5, edge_behind 0, edge_left 5, battery 16, countdown 20
        holds a 0, b 0, c 0, d 0, throttle 1
        0 (line 1): set a, 2 => a 2
        2 (line 2): store a, 15 => [15] 2
        4 (line 3): call d, 6 => d 6
        6: out 2, 5
        8: set b, a => b 2
        10: jump 12
        12 (line 5): store a, 200 => [200] 2
        14: out wheels, backward
        ends at wheels: backward 1

      A morph fell in tick 1
      B idle wins

      """
    expect run_command("bout morph.asm idle.bin --at 1,6,east --at 6,6,north --watch morph --brief")
      == CommandResult { stdout }
  })
}

test "the order of twins that differ only in their lines doesn't change a trace" {
  with_robots(() => {
    write_file("ram.ASM", "\n" + ram_source)
    watched = run_command("bout ram.asm ram.ASM ram.bin --watch ram")
    expect watched.stdout.contains("0 (line 2): out wheels")
    expect run_command("bout ram.bin ram.ASM ram.asm --watch ram") == watched
  })
}

test "every robot of a name is traced once, in letter order" {
  with_robots(() => {
    write_file("x/twin.asm", "out wheels, forward\n")
    write_file("y/twin.bin", [u8(0x10), 65])
    stdout = """
      B twin in tick 1, at 10,6,west
        reads bumpers 4, edge_ahead 9, edge_right 5, edge_behind 1, edge_left 5, battery 16, countdown 20
        holds a 0, b 0, c 0, d 0, throttle 1
        0: set a, 65 => a 65
        2: wait
        ends at wait: coast

      C twin in tick 1, at 11,6,east
        reads bumpers 4, edge_ahead 0, edge_right 5, edge_behind 10, edge_left 5, battery 16, countdown 20
        holds a 0, b 0, c 0, d 0, throttle 1
        0 (line 1): out wheels, forward
        ends at wheels: forward 1

      C twin fell in tick 1
      B twin fell in tick 40
      A idle wins

      """
    command = "bout x/twin.asm y/twin.bin idle.bin --at 11,6,east --at 10,6,west --at 6,6,north"
    expect run_command("{command} --watch twin --watch twin --ticks 1 --brief")
      == CommandResult { stdout }
  })
}

test "a quiet tick with a trace has a line to itself" {
  with_robots(() => {
    write_file("late.asm", "wait\n".repeat(6) + "out wheels, forward\n")
    stdout = """
      Start
        A^ .  .  .  .  .  .  .  .  .  .    A late at 1,1,north
        .  .  .  .  .  .  .  .  .  .  .    B idle at 6,6,north
        .  .  .  .  .  .  .  .  .  .  .
        .  .  .  .  .  .  .  .  .  .  .
        .  .  .  .  .  .  .  .  .  .  .
        .  .  .  .  .  B^ .  .  .  .  .
        .  .  .  .  .  .  .  .  .  .  .
        .  .  .  .  .  .  .  .  .  .  .
        .  .  .  .  .  .  .  .  .  .  .
        .  .  .  .  .  .  .  .  .  .  .
        .  .  .  .  .  .  .  .  .  .  .

      Ticks 1 to 2: A coast, B coast

      A late in tick 3, at 1,1,north
        reads bumpers 0, edge_ahead 0, edge_right 10, edge_behind 10, edge_left 0, battery 16, countdown 18
        holds a 0, b 0, c 0, d 0, throttle 1
        4 (line 3): wait
        ends at wait: coast

      Tick 3: A coast, B coast

      A late in tick 4, at 1,1,north
        reads bumpers 0, edge_ahead 0, edge_right 10, edge_behind 10, edge_left 0, battery 16, countdown 17
        holds a 0, b 0, c 0, d 0, throttle 1
        6 (line 4): wait
        ends at wait: coast

      Tick 4: A coast, B coast
      Ticks 5 to 6: A coast, B coast

      Tick 7
        .  .  .  .  .  .  .  .  .  .  .    A late: forward 1 (battery 16), goes north, and falls
        .  .  .  .  .  .  .  .  .  .  .    B idle: coast (battery 16)
        .  .  .  .  .  .  .  .  .  .  .
        .  .  .  .  .  .  .  .  .  .  .
        .  .  .  .  .  .  .  .  .  .  .
        .  .  .  .  .  B^ .  .  .  .  .
        .  .  .  .  .  .  .  .  .  .  .
        .  .  .  .  .  .  .  .  .  .  .
        .  .  .  .  .  .  .  .  .  .  .
        .  .  .  .  .  .  .  .  .  .  .
        .  .  .  .  .  .  .  .  .  .  .

      A late fell in tick 7
      B idle wins

      """
    command = "bout late.asm idle.bin --at 1,1,north --at 6,6,north --watch late --ticks 3-4"
    expect run_command(command) == CommandResult { stdout }
  })
}

test "a bout from a tournament's list can be traced, as README.md shows" {
  with_robots(() => {
    expect run_command("tournament bull.asm fox.asm rock.asm sumo.asm --rounds 1 --list").stdout
      .contains("Round 1: bull at 11,3,west; fox at 1,10,north: bull wins in tick 69\n")

    command = "bout bull.asm fox.asm --at 11,3,west --at 1,10,north --watch fox --ticks 69 --brief"
    traced = run_command(command).stdout
    expect traced.starts_with("B fox in tick 69, at 6,8,south\n")
    expect traced.ends_with("ends at wheels: turn right\n\nB fox fell in tick 69\nA bull wins\n")
  })
}

test "a name that no robot has can't be watched" {
  with_robots(() => {
    name = each("bull", "RAM", "ram.bin")
    expect run_command("bout ram.bin idle.bin {each("", "--watch idle")} --watch {name}")
      == refusal(2, "no robot is named {name}")
  })
}

test "a name with a control character is watched as it's typed or as it's printed" {
  with_robots(() => {
    write_file("x\u{1b}y", idle_bytes)
    expect run_command("bout x\u{1b}y idle.bin --watch x{each("\u{1b}", "\u{fffd}")}y").stdout
      .contains(" x\u{fffd}y in tick 1, at ")
  })
}

test "only the chosen ticks are traced, but the whole bout is played" {
  with_robots(() => {
    write_file(
      "scout.asm",
      """
        ; Drives up to the edge, and turns right.
        look: in a, edge_ahead
        jz a, turn
        out wheels, forward
        jump look
        turn: out wheels, right
        jump look

        """,
    )
    stdout = """
      B scout in tick 1, at 10,6,east
        reads bumpers 0, edge_ahead 1, edge_right 5, edge_behind 9, edge_left 5, battery 16, countdown 20
        holds a 0, b 0, c 0, d 0, throttle 1
        0 (line 2): in a, edge_ahead => a 1
        2 (line 3): jz a, 8
        4 (line 4): out wheels, forward
        ends at wheels: forward 1

      B scout in tick 2, at 11,6,east
        reads bumpers 0, edge_ahead 0, edge_right 5, edge_behind 10, edge_left 5, battery 16, countdown 19
        holds a 1, b 0, c 0, d 0, throttle 1
        6 (line 5): jump 0
        0 (line 2): in a, edge_ahead => a 0
        2 (line 3): jz a, 8
        8 (line 6): out wheels, right
        ends at wheels: turn right

      B scout fell in tick 20
      A idle wins

      """
    command = "bout scout.asm idle.bin --at 10,6,east --at 6,6,north --watch scout --brief"
    expect run_command("{command} --ticks 1-2") == CommandResult { stdout }
    expect run_command("{command} --ticks 1-100") == run_command(command)
    expect run_command("{command} --ticks 21-100")
      == CommandResult { stdout: "B scout fell in tick 20\nA idle wins\n" }
  })
}

test "a robot is watched by its name, without its folder or its last extension" {
  with_robots(() => {
    write_file("club/x\ty.v2.asm", ox_source)
    stdout = """
      B x\u{fffd}y.v2 in tick 1, at 11,3,east
        reads bumpers 4, edge_ahead 0, edge_right 8, edge_behind 10, edge_left 2, battery 16, countdown 20
        holds a 0, b 0, c 0, d 0, throttle 1
        0 (line 1): out throttle, 3 => throttle 3
        2 (line 2): out wheels, forward
        ends at wheels: forward 3

      B x\u{fffd}y.v2 fell in tick 1
      A idle wins

      """
    command = "bout 'club/x\ty.v2.asm' idle.bin --at 11,3,east --at 10,3,south"
    expect run_command("{command} --watch 'x\ty.v2' --brief") == CommandResult { stdout }
  })
}

test "ticks need a robot to watch, and have to run forward from 1 to 100" {
  with_robots(() => {
    options = each(
      "--ticks {each("7", "1-100")}",
      "--watch ram --ticks {each("9-7", "0", "0-5", "101", "5-101", "99999999999999999999")}",
      "--watch ram --ticks={each("", "-", "7-", "-7", "7-8-9", "7,9", "+7", "0x7", "seven")}",
    )
    refused = run_command("bout ram.bin idle.bin {options}")
    expect refused.exit_code == 2 and refused.stdout == "" and refused.stderr.contains("--ticks")
  })
}
