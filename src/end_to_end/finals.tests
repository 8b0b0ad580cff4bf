// A tournament's final.
import random
import server/scenarios { CommandResult, read_file_bytes, run_command, write_file }
import ../main { idle_bytes, refusal, warning, with_robots }
import ../samples { any_program }

with scenarios

// Reads the table as an organizer would: its first rows, and any that tie with the last of them.
fn best_in_table(printed: Str, size: Int) -> List<Text> {
  (_, some(body)) = printed.cut_text("Lost\n") else panic("there's no table")
  rows = body.lines().map(line => line.words().list()).filter(row => row.size == 6)
  rows.filter(row => row[2] == rows[size - 1][2] or rows[..size].has(row)).map(row => copy row[1])
}

test "a final carries no points over, and may have another winner" {
  with_robots(() => {
    stdout = """
      Rank  Robot   Points  Won  Drawn  Lost
         1  bull      1262  615     32   153
         2  hunter    1168  567     34   199
         3  sumo      1010  503      4   293
         4  fox        478  239      0   561
         5  rock        82   41      0   759
      2000 bouts, seed 1

      Final
      Rank  Robot   Points  Won  Drawn  Lost
         1  hunter     508  237     34   129
         2  bull       474  221     32   147
         3  sumo       218  107      4   289
      600 bouts, seed 1

      """
    command = "tournament rock.asm fox.asm hunter.asm sumo.asm bull.asm --final 3"
    expect run_command(command) == CommandResult { stdout }
  })
}

test "a final's bouts are listed from round 1" {
  with_robots(() => {
    stdout = """
      Round 1: bull at 5,4,west; ram at 10,9,south: bull wins in tick 3
      Round 1: idle at 5,4,west; bull at 10,9,south: bull wins in tick 53
      Round 1: ram at 5,4,west; bull at 10,9,south: bull wins in tick 5
      Round 1: bull at 5,4,west; idle at 10,9,south: bull wins in tick 24
      Round 1: idle at 5,4,west; ram at 10,9,south: idle wins in tick 3
      Round 1: ram at 5,4,west; idle at 10,9,south: idle wins in tick 5
      Round 2: bull at 11,9,east; ram at 8,3,south: bull wins in tick 40
      Round 2: idle at 11,9,east; bull at 8,3,south: bull wins in tick 20
      Round 2: ram at 11,9,east; bull at 8,3,south: bull wins in tick 1
      Round 2: bull at 11,9,east; idle at 8,3,south: bull wins in tick 29
      Round 2: idle at 11,9,east; ram at 8,3,south: idle wins in tick 9
      Round 2: ram at 11,9,east; idle at 8,3,south: idle wins in tick 1

      Rank  Robot  Points  Won  Drawn  Lost
         1  bull       16    8      0     0
         2  idle        8    4      0     4
         3  ram         0    0      0     8
      12 bouts, seed 5

      Final
      Round 1: bull at 5,4,west; idle at 10,9,south: bull wins in tick 24
      Round 1: idle at 5,4,west; bull at 10,9,south: bull wins in tick 53
      Round 2: bull at 11,9,east; idle at 8,3,south: bull wins in tick 29
      Round 2: idle at 11,9,east; bull at 8,3,south: bull wins in tick 20

      Rank  Robot  Points  Won  Drawn  Lost
         1  bull        8    4      0     0
         2  idle        0    0      0     4
      4 bouts, seed 5

      """
    command = "tournament ram.asm idle.bin bull.asm --rounds 2 --seed 5 --final 2 --list"
    expect run_command(command) == CommandResult { stdout }
  })
}

test "a final has the same seats, rounds and seed" {
  with_robots(() => {
    stdout = """
      Rank  Robot  Points  Won  Drawn  Lost
         1  bull      529  126      1    17
         2  sumo      396   80      0    64
         3  fox       272   33      0   111
         4  rock      243    0      1   143
         5  ram         0    0      0   144
      240 bouts, seed 9

      Final
      Rank  Robot  Points  Won  Drawn  Lost
         1  bull      255   61      1    10
         2  sumo      142   25      0    47
         3  rock       99    0      1    71
         4  fox        80    9      0    63
      96 bouts, seed 9

      """
    command = "tournament sumo.asm ram.asm bull.asm rock.asm fox.asm"
    expect run_command("{command} --seats 3 --rounds 4 --seed 9 --final 4")
      == CommandResult { stdout }
  })
}

test "twins that tie for a final's last place both go through" {
  with_robots(() => {
    write_file("idle2.bin", idle_bytes)
    table_text = run_command("tournament idle2.bin rock.asm idle.bin --rounds 5").stdout
    expect table_text.contains("   2  idle ") and table_text.contains("   2  idle2 ")
    expect run_command("tournament idle2.bin rock.asm idle.bin --rounds 5 --final 2")
      == CommandResult { stdout: "{table_text}\nFinal\n{table_text}" }
  })
}

test "a tie for the last place makes a larger final, still without those below it" {
  with_robots(() => {
    write_file("pebble.asm", read_file_bytes("rock.asm") else panic("it's a sample"))
    stdout = """
      Rank  Robot   Points  Won  Drawn  Lost
         1  bull       114   57      0     3
         2  pebble      62   31      0    29
         2  rock        62   31      0    29
         4  ram          2    1      0    59
      120 bouts, seed 1

      Final
      Rank  Robot   Points  Won  Drawn  Lost
         1  bull        76   38      0     2
         2  pebble      22   11      0    29
         2  rock        22   11      0    29
      60 bouts, seed 1

      """
    command = "tournament rock.asm ram.asm bull.asm pebble.asm --rounds 10 --final 2"
    expect run_command(command) == CommandResult { stdout }
  })
}

test "a final adds just what a tournament of its robots prints" (seed: u64) {
  with_robots(() => {
    var rng = random.new(seed)
    seats = rng.between(2, 4)
    names = List.filled_by(rng.between(seats, 5), i => "x".repeat(rng.below(9)) + "r{i}")
    programs = List.filled_by(4, _ => any_program(edit rng))  // With so few, twins are common.
    for name in names { write_file(name, programs[rng.below(4)]) }

    size = rng.between(seats, names.size)
    list = if rng.chance(0.5) { " --list" } else { "" }
    command = "tournament --seats {seats} --rounds {rng.between(1, 2)} --seed {seed}{list}"
    first = run_command("{command} {names.join(" ")}").stdout
    alone = run_command("{command} {best_in_table(first, size).join(" ")}").stdout
    stderr =
      names.reversed().filter(name => read_file_bytes(name) is some([])).map(warning).join("")
    expect run_command("{command} {names.reversed().join(" ")} --final {size}")
      == CommandResult { stdout: "{first}\nFinal\n{alone}", stderr }
  })
}

test "the last --final counts, and may take everyone" {
  with_robots(() => {
    stdout = """
      Rank  Robot  Points  Won  Drawn  Lost
         1  bull       77   38      1     1
         2  idle       37   18      1    21
         3  ram         6    3      0    37
      60 bouts, seed 1

      Final
      Rank  Robot  Points  Won  Drawn  Lost
         1  bull       77   38      1     1
         2  idle       37   18      1    21
         3  ram         6    3      0    37
      60 bouts, seed 1

      """
    command = "tournament idle.bin bull.asm ram.asm --final 2 --rounds 10 --final 3"
    expect run_command(command) == CommandResult { stdout }
    expect run_command("{command} --final {each("1", "4", "two")} --final 3")
      == CommandResult { stdout }
  })
}

test "a final can't have fewer robots than seats, or more than were entered" {
  with_robots(() => {
    command = "tournament idle.bin ram.asm bull.asm"
    out_of_range = each(
      "rock.asm --seats 3 --final 2",
      "--final 4 --list",
      "--final {each("1", "0", "-2", "9223372036854775807")}",
      "--final 2 --final 4",
      "large --final 5",
    )
    write_file("large", List.filled(257, u8(0)))
    expect run_command("{command} {out_of_range}")
      == refusal(2, "--final must be from the number of seats to the number of robots")
  })
}

test "a final's size that isn't a whole number is refused" {
  with_robots(() => {
    size = each("two", "2.5", "2.0", "99999999999999999999", "")
    refused = run_command("tournament idle.bin ram.asm bull.asm --final {size}")
    expect refused.exit_code == 2 and refused.stdout == "" and refused.stderr.contains("--final")
  })
}

test "the help describes --final" {
  with_robots(() => {
    expect run_command("tournament --help").stdout.contains("--final N   then play a final")
  })
}
