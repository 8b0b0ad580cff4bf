// A tournament's standings and its list.
import server/scenarios { CommandResult, run_command, write_file }
import ../main { idle_bytes, refusal, with_robots }

with scenarios

const mapper_source: [u8] = embed "../../test/mapper.asm"

test "twins share a rank, whatever the order" {
  with_robots(() => {
    write_file("idle2.bin", idle_bytes)
    stdout = """
      Rank  Robot  Points  Won  Drawn  Lost
         1  rock       40   20      0     0
         2  idle       10    2      6    12
         2  idle2      10    2      6    12
      30 bouts, seed 1

      """
    robots = each("idle2.bin rock.asm idle.bin", "idle.bin idle2.bin rock.asm")
    expect run_command("tournament {robots} --rounds 5") == CommandResult { stdout }
  })
}

test "the bouts that a tournament lists can be replayed, and add up to its standings" {
  with_robots(() => {
    lines = run_command("tournament bull.asm fox.asm --rounds 5 --list").stdout
      .lines()
      .map(line => copy line)
    var wins = 0
    for line in lines[..10] {
      ["Round", _, first, "at", here, second, "at", there, winner, ..] =
        line.words().list() else panic("a line that can't be read")
      places = "--at {here.trim_suffix(";")} --at {there.trim_suffix(":")}"
      ending = run_command("bout {first}.asm {second}.asm {places} --brief").stdout
      expect ending.ends_with(if winner == "a" { "a draw\n" } else { " {winner} wins\n" })
      if winner == "fox" { wins += 1 }
    }

    expect lines[12..14].any(
      row => row.words().list() is [_, "fox", _, won, ..] and won == "{wins}"
    )
  })
}

test "a tournament that can't be held is refused" {
  with_robots(() => {
    expect run_command("tournament idle.bin ./idle.bin") == refusal(2, "two robots are named idle")
    expect run_command("tournament idle.bin ram.bin --seats 3")
      == refusal(2, "there are more seats than robots")
    expect run_command("tournament idle.bin ram.bin --rounds 9223372036854775807")
      == refusal(2, "that's too many bouts to count: use fewer seats or rounds")
    expect run_command("tournament idle.bin ram.bin --rounds 0").exit_code == 2
    expect run_command("tournament idle.bin ram.bin --seats 1").exit_code == 2
  })
}

test "six seats are more than a heat has, and are played too" {
  with_robots(() => {
    stdout = """
      Rank  Robot   Points  Won  Drawn  Lost
         1  bull      4201  182     11   527
         2  sumo      3900  199      2   519
         3  hunter    3688  102     10   608
         4  rock      3659   35      2   683
         5  fox       3190  160      1   559
         6  crab      2962   28      3   689
      720 bouts, seed 4

      """
    robots = "sumo.asm crab.asm bull.asm rock.asm hunter.asm fox.asm"
    expect run_command("tournament {robots} --seats 6 --rounds 1 --seed 4")
      == CommandResult { stdout }
  })
}

test "a robot that has no circuit is ranked among those that have" {
  with_robots(() => {
    write_file("mapper.asm", mapper_source)
    stdout = """
      Rank  Robot   Points   Won  Drawn  Lost
         1  bull     15597  7700    197   103
         2  fox       8136  4067      2  3931
         3  mapper     267    36    195  7769
      12000 bouts, seed 6

      """
    command = "tournament mapper.asm fox.asm bull.asm --rounds 2000 --seed 6"
    expect run_command(command) == CommandResult { stdout }
  })
}
