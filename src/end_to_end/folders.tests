// Entering a whole folder, where a file may be named like an option.
import server/scenarios { CommandResult, run_command, write_file }
import ../main { with_robots }

with scenarios

test "the help says how to enter a whole folder" {
  with_robots(() => {
    expect run_command("tournament --help").stdout
      .contains(each("is taken for an option", "by ./* or by -- * after the options"))
  })
}

test "a file named like an option is one before --, and a robot after it or after ./" {
  with_robots(() => {
    folder = ["--rounds=1", "--seed=8", "bull.asm", "fox.asm", "rock.asm", "sumo.asm"]
    for name in folder[..2] { write_file(name, "x") }
    expect run_command("tournament {folder.join(" ")}").stdout.ends_with("\n12 bouts, seed 8\n")

    safe = run_command("tournament ./{folder.join(" ./")}")
    expect safe.stdout.contains("   1  bull ") and safe.stdout.ends_with("\n3000 bouts, seed 1\n")
    expect run_command("tournament -- {folder.join(" ")}") == safe
  })
}

test "options still count before --" {
  with_robots(() => {
    write_file("--seed=8", [u8(0x10), 65])
    stdout = """
      Rank  Robot     Points  Won  Drawn  Lost
         1  bull          52   26      0     4
         2  sumo          46   23      0     7
         3  fox           22   11      0    19
         4  --seed=8       0    0      0    30
      60 bouts, seed 1

      """
    expect run_command("tournament --rounds 5 -- --seed=8 bull.asm sumo.asm fox.asm")
      == CommandResult { stdout }
  })
}
