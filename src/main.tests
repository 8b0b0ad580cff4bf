// The fixtures of the tests in end_to_end/, which run the real main on a simulated machine.
import random
import server/scenarios { CommandResult, read_file_bytes, run_command, write_file }
import ./samples { any_program, club_sources, sample_sources }

// The rammer drives straight ahead for ever. The idle robot only waits, but it isn't empty, so it
// brings no warning.
pub const ram_source = "go: out wheels, forward\njump go\n"
pub const ram_bytes = [u8(0xb0), 1, 0xc0, 0]
pub const idle_bytes = [u8(0), 0]

// Runs a scene in a folder that has those two robots, the samples and the club's robots.
pub fn with_robots(scene: fn()) {
  scenarios.run(main, autostart: false, () => {
    for (name, source) in sample_sources { write_file(name, source) }
    for (name, source) in club_sources { write_file(name, source) }
    write_file("ram.asm", ram_source)
    write_file("ram.bin", ram_bytes)
    write_file("idle.bin", idle_bytes)
    scene()
  })
}

pub fn refusal(exit_code: u8, message: Str) -> CommandResult {
  CommandResult { exit_code, stderr: "arena: {message}\n" }
}

pub fn warning(file: Str) -> Text {
  "arena: {file}: this robot is empty, so it will only coast\n"
}

test "a bout starts from the places that are given" with scenarios {
  with_robots(() => {
    expect run_command("bout ./ram.bin idle.bin --at 8,6,east --at 10,6,north --brief")
      == CommandResult { stdout: "B idle fell in tick 3\nA ram wins\n" }
  })
}

test "the order of the robots doesn't change a byte of the replay" with scenarios {
  with_robots(() => {
    placed = run_command("bout sumo.asm fox.asm --at 2,3,east --at 9,9,west")
    expect placed.exit_code == 0
    expect run_command("bout fox.asm sumo.asm --at 9,9,west --at 2,3,east") == placed

    drawn = run_command("bout bull.asm rock.asm sumo.asm --seed 7")
    expect run_command("bout sumo.asm bull.asm rock.asm --seed 7") == drawn
    expect run_command("bout bull.asm rock.asm sumo.asm --seed 8") != drawn
  })
}

test "a bout that can't be set up is refused" with scenarios {
  with_robots(() => {
    expect run_command("bout idle.bin idle.bin --at 1,1,east --at 1,1,west")
      == refusal(2, "two robots can't start on one square")
    expect run_command("bout idle.bin idle.bin --at 1,1,east")
      == refusal(2, "give --at once for each robot, or not at all")
    expect run_command("bout" + " idle.bin".repeat(122))
      == refusal(2, "the platform has room for 121 robots")
    expect run_command("bout idle.bin").exit_code == 2
    expect run_command("bout idle.bin idle.bin --at 0,1,east --at 1,1,west").exit_code == 2
  })
}

test "twins share a rank, whatever the order" with scenarios {
  with_robots(() => {
    write_file("idle2.bin", idle_bytes)
    stdout = """
      Rank  Robot  Points  Won  Drawn  Lost
         1  rock       40   20      0     0
         2  idle       10    2      6    12
         2  idle2      10    2      6    12
      30 bouts, seed 1

      """
    robots = each("idle2.bin rock.asm idle.bin", "idle.bin idle2.bin rock.asm")
    expect run_command("tournament {robots} --rounds 5") == CommandResult { stdout }
  })
}

test "the bouts that a tournament lists can be replayed, and add up to its standings"
    with scenarios {
  with_robots(() => {
    lines = run_command("tournament bull.asm fox.asm --rounds 5 --list").stdout
      .lines()
      .map(line => copy line)
    var wins = 0
    for line in lines[..10] {
      ["Round", _, first, "at", here, second, "at", there, winner, ..] =
        line.words().list() else panic("a line that can't be read")
      places = "--at {here.trim_suffix(";")} --at {there.trim_suffix(":")}"
      ending = run_command("bout {first}.asm {second}.asm {places} --brief").stdout
      expect ending.ends_with(if winner == "a" { "a draw\n" } else { " {winner} wins\n" })
      if winner == "fox" { wins += 1 }
    }

    expect lines[12..14].any(
      row => row.words().list() is [_, "fox", _, won, ..] and won == "{wins}"
    )
  })
}

test "a tournament that can't be held is refused" with scenarios {
  with_robots(() => {
    expect run_command("tournament idle.bin ./idle.bin") == refusal(2, "two robots are named idle")
    expect run_command("tournament idle.bin ram.bin --seats 3")
      == refusal(2, "there are more seats than robots")
    expect run_command("tournament idle.bin ram.bin --rounds 9223372036854775807")
      == refusal(2, "that's too many bouts to count: use fewer seats or rounds")
    expect run_command("tournament idle.bin ram.bin --rounds 0").exit_code == 2
    expect run_command("tournament idle.bin ram.bin --seats 1").exit_code == 2
  })
}

test "a trace tells apart a bad wheel command, a wait and the limit" with scenarios {
  with_robots(() => {
    write_file(
      "slow.asm",
      "out throttle, 9\r\nout wheels, 6\rwait\n\n"
        + "set b, 16\nspin: sub b, 1\njnz b, spin\nout wheels, forward\n",
    )
    spins = List.filled_by(15, i => "  8 (line 6): sub b, 1 => b {15 - i}\n  10 (line 7): jnz b, 8")
    stdout = """
      B slow in tick 1, at 11,6,east
        reads bumpers 0, edge_ahead 0, edge_right 5, edge_behind 10, edge_left 5, battery 16, countdown 20
        holds a 0, b 0, c 0, d 0, throttle 1
        0 (line 1): out throttle, 9 => throttle 9
        2 (line 2): out wheels, 6
        ends at wheels: coast

      B slow in tick 2, at 11,6,east
        reads bumpers 0, edge_ahead 0, edge_right 5, edge_behind 10, edge_left 5, battery 16, countdown 19
        holds a 0, b 0, c 0, d 0, throttle 9
        4 (line 3): wait
        ends at wait: coast

      B slow in tick 3, at 11,6,east
        reads bumpers 0, edge_ahead 0, edge_right 5, edge_behind 10, edge_left 5, battery 16, countdown 18
        holds a 0, b 0, c 0, d 0, throttle 9
        6 (line 5): set b, 16 => b 16
      {spins.join("\n")}
        8 (line 6): sub b, 1 => b 0
        ends at the limit: coast

      B slow in tick 4, at 11,6,east
        reads bumpers 0, edge_ahead 0, edge_right 5, edge_behind 10, edge_left 5, battery 16, countdown 17
        holds a 0, b 0, c 0, d 0, throttle 9
        10 (line 7): jnz b, 8
        12 (line 8): out wheels, forward
        ends at wheels: forward 3

      B slow fell in tick 4
      A idle wins

      """
    expect run_command("bout slow.asm idle.bin --at 11,6,east --at 6,6,north --watch slow --brief")
      == CommandResult { stdout }
  })
}

test "data and rewritten code are traced as they run, with no line" with scenarios {
  with_robots(() => {
    write_file(
      "morph.asm",
      """
        set a, 2
        store a, 15
        call d, data
        data: byte 0xb2, 5, 0x15, 4, 0xc1, 12
        store a, 200
        out wheels, forward

        """,
    )
    stdout = """
      A morph in tick 1, at 1,6,east
        reads bumpers 0, edge_ahead 10, edge_right 5, edge_behind 0, edge_left 5, battery 16, countdown 20
        holds a 0, b 0, c 0, d 0, throttle 1
        0 (line 1): set a, 2 => a 2
        2 (line 2): store a, 15 => [15] 2
        4 (line 3): call d, 6 => d 6
        6: out 2, 5
        8: set b, a => b 2
        10: jump 12
        12 (line 5): store a, 200 => [200] 2
        14: out wheels, backward
        ends at wheels: backward 1

      A morph fell in tick 1
      B idle wins

      """
    expect run_command("bout morph.asm idle.bin --at 1,6,east --at 6,6,north --watch morph --brief")
      == CommandResult { stdout }
  })
}

test "the order of twins that differ only in their lines doesn't change a trace" with scenarios {
  with_robots(() => {
    write_file("ram.ASM", "\n" + ram_source)
    watched = run_command("bout ram.asm ram.ASM ram.bin --watch ram")
    expect watched.stdout.contains("0 (line 2): out wheels")
    expect run_command("bout ram.bin ram.ASM ram.asm --watch ram") == watched
  })
}

test "a name that no robot has can't be watched" with scenarios {
  with_robots(() => {
    name = each("bull", "RAM", "ram.bin")
    expect run_command("bout ram.bin idle.bin {each("", "--watch idle")} --watch {name}")
      == refusal(2, "no robot is named {name}")
  })
}

test "a name with a control character is watched as it's typed or as it's printed" with scenarios {
  with_robots(() => {
    write_file("x\u{1b}y", idle_bytes)
    expect run_command("bout x\u{1b}y idle.bin --watch x{each("\u{1b}", "\u{fffd}")}y").stdout
      .contains(" x\u{fffd}y in tick 1, at ")
  })
}

test "only the chosen ticks are traced, but the whole bout is played" with scenarios {
  with_robots(() => {
    write_file(
      "scout.asm",
      """
        ; Drives up to the edge, and turns right.
        look: in a, edge_ahead
        jz a, turn
        out wheels, forward
        jump look
        turn: out wheels, right
        jump look

        """,
    )
    stdout = """
      B scout in tick 1, at 10,6,east
        reads bumpers 0, edge_ahead 1, edge_right 5, edge_behind 9, edge_left 5, battery 16, countdown 20
        holds a 0, b 0, c 0, d 0, throttle 1
        0 (line 2): in a, edge_ahead => a 1
        2 (line 3): jz a, 8
        4 (line 4): out wheels, forward
        ends at wheels: forward 1

      B scout in tick 2, at 11,6,east
        reads bumpers 0, edge_ahead 0, edge_right 5, edge_behind 10, edge_left 5, battery 16, countdown 19
        holds a 1, b 0, c 0, d 0, throttle 1
        6 (line 5): jump 0
        0 (line 2): in a, edge_ahead => a 0
        2 (line 3): jz a, 8
        8 (line 6): out wheels, right
        ends at wheels: turn right

      B scout fell in tick 20
      A idle wins

      """
    command = "bout scout.asm idle.bin --at 10,6,east --at 6,6,north --watch scout --brief"
    expect run_command("{command} --ticks 1-2") == CommandResult { stdout }
    expect run_command("{command} --ticks 1-100") == run_command(command)
    expect run_command("{command} --ticks 21-100")
      == CommandResult { stdout: "B scout fell in tick 20\nA idle wins\n" }
  })
}

test "every robot of a name is traced once, in letter order" with scenarios {
  with_robots(() => {
    write_file("x/twin.asm", "out wheels, forward\n")
    write_file("y/twin.bin", [u8(0x10), 65])
    stdout = """
      B twin in tick 1, at 10,6,west
        reads bumpers 4, edge_ahead 9, edge_right 5, edge_behind 1, edge_left 5, battery 16, countdown 20
        holds a 0, b 0, c 0, d 0, throttle 1
        0: set a, 65 => a 65
        2: wait
        ends at wait: coast

      C twin in tick 1, at 11,6,east
        reads bumpers 4, edge_ahead 0, edge_right 5, edge_behind 10, edge_left 5, battery 16, countdown 20
        holds a 0, b 0, c 0, d 0, throttle 1
        0 (line 1): out wheels, forward
        ends at wheels: forward 1

      C twin fell in tick 1
      B twin fell in tick 40
      A idle wins

      """
    command = "bout x/twin.asm y/twin.bin idle.bin --at 11,6,east --at 10,6,west --at 6,6,north"
    expect run_command("{command} --watch twin --watch twin --ticks 1 --brief")
      == CommandResult { stdout }
  })
}

test "a quiet tick with a trace has a line to itself" with scenarios {
  with_robots(() => {
    write_file("late.asm", "wait\n".repeat(6) + "out wheels, forward\n")
    stdout = """
      Start
        A^ .  .  .  .  .  .  .  .  .  .    A late at 1,1,north
        .  .  .  .  .  .  .  .  .  .  .    B idle at 6,6,north
        .  .  .  .  .  .  .  .  .  .  .
        .  .  .  .  .  .  .  .  .  .  .
        .  .  .  .  .  .  .  .  .  .  .
        .  .  .  .  .  B^ .  .  .  .  .
        .  .  .  .  .  .  .  .  .  .  .
        .  .  .  .  .  .  .  .  .  .  .
        .  .  .  .  .  .  .  .  .  .  .
        .  .  .  .  .  .  .  .  .  .  .
        .  .  .  .  .  .  .  .  .  .  .

      Ticks 1 to 2: A coast, B coast

      A late in tick 3, at 1,1,north
        reads bumpers 0, edge_ahead 0, edge_right 10, edge_behind 10, edge_left 0, battery 16, countdown 18
        holds a 0, b 0, c 0, d 0, throttle 1
        4 (line 3): wait
        ends at wait: coast

      Tick 3: A coast, B coast

      A late in tick 4, at 1,1,north
        reads bumpers 0, edge_ahead 0, edge_right 10, edge_behind 10, edge_left 0, battery 16, countdown 17
        holds a 0, b 0, c 0, d 0, throttle 1
        6 (line 4): wait
        ends at wait: coast

      Tick 4: A coast, B coast
      Ticks 5 to 6: A coast, B coast

      Tick 7
        .  .  .  .  .  .  .  .  .  .  .    A late: forward 1 (battery 16), goes north, and falls
        .  .  .  .  .  .  .  .  .  .  .    B idle: coast (battery 16)
        .  .  .  .  .  .  .  .  .  .  .
        .  .  .  .  .  .  .  .  .  .  .
        .  .  .  .  .  .  .  .  .  .  .
        .  .  .  .  .  B^ .  .  .  .  .
        .  .  .  .  .  .  .  .  .  .  .
        .  .  .  .  .  .  .  .  .  .  .
        .  .  .  .  .  .  .  .  .  .  .
        .  .  .  .  .  .  .  .  .  .  .
        .  .  .  .  .  .  .  .  .  .  .

      A late fell in tick 7
      B idle wins

      """
    command = "bout late.asm idle.bin --at 1,1,north --at 6,6,north --watch late --ticks 3-4"
    expect run_command(command) == CommandResult { stdout }
  })
}

test "ticks need a robot to watch, and have to run forward from 1 to 100" with scenarios {
  with_robots(() => {
    options = each(
      "--ticks {each("7", "1-100")}",
      "--watch ram --ticks {each("9-7", "0", "0-5", "101", "5-101", "99999999999999999999")}",
      "--watch ram --ticks={each("", "-", "7-", "-7", "7-8-9", "7,9", "+7", "0x7", "seven")}",
    )
    refused = run_command("bout ram.bin idle.bin {options}")
    expect refused.exit_code == 2 and refused.stdout == "" and refused.stderr.contains("--ticks")
  })
}

test "a bout from a tournament's list can be traced, as README.md shows" with scenarios {
  with_robots(() => {
    expect run_command("tournament bull.asm fox.asm rock.asm sumo.asm --rounds 1 --list").stdout
      .contains("Round 1: bull at 11,3,west; fox at 1,10,north: bull wins in tick 69\n")

    command = "bout bull.asm fox.asm --at 11,3,west --at 1,10,north --watch fox --ticks 69 --brief"
    traced = run_command(command).stdout
    expect traced.starts_with("B fox in tick 69, at 6,8,south\n")
    expect traced.ends_with("ends at wheels: turn right\n\nB fox fell in tick 69\nA bull wins\n")
  })
}

test "a final carries no points over, and may have another winner" with scenarios {
  with_robots(() => {
    stdout = """
      Rank  Robot   Points  Won  Drawn  Lost
         1  bull      1262  615     32   153
         2  hunter    1168  567     34   199
         3  sumo      1010  503      4   293
         4  fox        478  239      0   561
         5  rock        82   41      0   759
      2000 bouts, seed 1

      Final
      Rank  Robot   Points  Won  Drawn  Lost
         1  hunter     508  237     34   129
         2  bull       474  221     32   147
         3  sumo       218  107      4   289
      600 bouts, seed 1

      """
    command = "tournament rock.asm fox.asm hunter.asm sumo.asm bull.asm --final 3"
    expect run_command(command) == CommandResult { stdout }
  })
}

test "a final's bouts are listed from round 1" with scenarios {
  with_robots(() => {
    stdout = """
      Round 1: bull at 5,4,west; ram at 10,9,south: bull wins in tick 3
      Round 1: idle at 5,4,west; bull at 10,9,south: bull wins in tick 53
      Round 1: ram at 5,4,west; bull at 10,9,south: bull wins in tick 5
      Round 1: bull at 5,4,west; idle at 10,9,south: bull wins in tick 24
      Round 1: idle at 5,4,west; ram at 10,9,south: idle wins in tick 3
      Round 1: ram at 5,4,west; idle at 10,9,south: idle wins in tick 5
      Round 2: bull at 11,9,east; ram at 8,3,south: bull wins in tick 40
      Round 2: idle at 11,9,east; bull at 8,3,south: bull wins in tick 20
      Round 2: ram at 11,9,east; bull at 8,3,south: bull wins in tick 1
      Round 2: bull at 11,9,east; idle at 8,3,south: bull wins in tick 29
      Round 2: idle at 11,9,east; ram at 8,3,south: idle wins in tick 9
      Round 2: ram at 11,9,east; idle at 8,3,south: idle wins in tick 1

      Rank  Robot  Points  Won  Drawn  Lost
         1  bull       16    8      0     0
         2  idle        8    4      0     4
         3  ram         0    0      0     8
      12 bouts, seed 5

      Final
      Round 1: bull at 5,4,west; idle at 10,9,south: bull wins in tick 24
      Round 1: idle at 5,4,west; bull at 10,9,south: bull wins in tick 53
      Round 2: bull at 11,9,east; idle at 8,3,south: bull wins in tick 29
      Round 2: idle at 11,9,east; bull at 8,3,south: bull wins in tick 20

      Rank  Robot  Points  Won  Drawn  Lost
         1  bull        8    4      0     0
         2  idle        0    0      0     4
      4 bouts, seed 5

      """
    command = "tournament ram.asm idle.bin bull.asm --rounds 2 --seed 5 --final 2 --list"
    expect run_command(command) == CommandResult { stdout }
  })
}

test "a final has the same seats, rounds and seed" with scenarios {
  with_robots(() => {
    stdout = """
      Rank  Robot  Points  Won  Drawn  Lost
         1  bull      529  126      1    17
         2  sumo      396   80      0    64
         3  fox       272   33      0   111
         4  rock      243    0      1   143
         5  ram         0    0      0   144
      240 bouts, seed 9

      Final
      Rank  Robot  Points  Won  Drawn  Lost
         1  bull      255   61      1    10
         2  sumo      142   25      0    47
         3  rock       99    0      1    71
         4  fox        80    9      0    63
      96 bouts, seed 9

      """
    command = "tournament sumo.asm ram.asm bull.asm rock.asm fox.asm"
    expect run_command("{command} --seats 3 --rounds 4 --seed 9 --final 4")
      == CommandResult { stdout }
  })
}

test "the last --final counts, and may take everyone" with scenarios {
  with_robots(() => {
    stdout = """
      Rank  Robot  Points  Won  Drawn  Lost
         1  bull       77   38      1     1
         2  idle       37   18      1    21
         3  ram         6    3      0    37
      60 bouts, seed 1

      Final
      Rank  Robot  Points  Won  Drawn  Lost
         1  bull       77   38      1     1
         2  idle       37   18      1    21
         3  ram         6    3      0    37
      60 bouts, seed 1

      """
    command = "tournament idle.bin bull.asm ram.asm --final 2 --rounds 10 --final 3"
    expect run_command(command) == CommandResult { stdout }
    expect run_command("{command} --final {each("1", "4", "two")} --final 3")
      == CommandResult { stdout }
  })
}

test "a final can't have fewer robots than seats, or more than were entered" with scenarios {
  with_robots(() => {
    command = "tournament idle.bin ram.asm bull.asm"
    out_of_range = each(
      "rock.asm --seats 3 --final 2",
      "--final 4 --list",
      "--final {each("1", "0", "-2", "9223372036854775807")}",
      "--final 2 --final 4",
      "large --final 5",
    )
    write_file("large", List.filled(257, u8(0)))
    expect run_command("{command} {out_of_range}")
      == refusal(2, "--final must be from the number of seats to the number of robots")
  })
}

test "a final's size that isn't a whole number is refused" with scenarios {
  with_robots(() => {
    size = each("two", "2.5", "2.0", "99999999999999999999", "")
    refused = run_command("tournament idle.bin ram.asm bull.asm --final {size}")
    expect refused.exit_code == 2 and refused.stdout == "" and refused.stderr.contains("--final")
  })
}

test "twins that tie for a final's last place both go through" with scenarios {
  with_robots(() => {
    write_file("idle2.bin", idle_bytes)
    table_text = run_command("tournament idle2.bin rock.asm idle.bin --rounds 5").stdout
    expect table_text.contains("   2  idle ") and table_text.contains("   2  idle2 ")
    expect run_command("tournament idle2.bin rock.asm idle.bin --rounds 5 --final 2")
      == CommandResult { stdout: "{table_text}\nFinal\n{table_text}" }
  })
}

test "the help describes --final" with scenarios {
  with_robots(() => {
    expect run_command("tournament --help").stdout.contains("--final N   then play a final")
  })
}

// Reads the table as an organizer would: its first rows, and any that tie with the last of them.
fn best_in_table(printed: Str, size: Int) -> List<Text> {
  (_, some(body)) = printed.cut_text("Lost\n") else panic("there's no table")
  rows = body.lines().map(line => line.words().list()).filter(row => row.size == 6)
  rows.filter(row => row[2] == rows[size - 1][2] or rows[..size].has(row)).map(row => copy row[1])
}

test "a final adds just what a tournament of its robots prints" (seed: u64) with scenarios {
  with_robots(() => {
    var rng = random.new(seed)
    seats = rng.between(2, 4)
    names = List.filled_by(rng.between(seats, 5), i => "x".repeat(rng.below(9)) + "r{i}")
    programs = List.filled_by(4, _ => any_program(edit rng))  // With so few, twins are common.
    for name in names { write_file(name, programs[rng.below(4)]) }

    size = rng.between(seats, names.size)
    list = if rng.chance(0.5) { " --list" } else { "" }
    command = "tournament --seats {seats} --rounds {rng.between(1, 2)} --seed {seed}{list}"
    first = run_command("{command} {names.join(" ")}").stdout
    alone = run_command("{command} {best_in_table(first, size).join(" ")}").stdout
    stderr =
      names.reversed().filter(name => read_file_bytes(name) is some([])).map(warning).join("")
    expect run_command("{command} {names.reversed().join(" ")} --final {size}")
      == CommandResult { stdout: "{first}\nFinal\n{alone}", stderr }
  })
}
