// How a robot's name is printed, and when two names are the same.
import random { Rng }
import server/scenarios { CommandResult, read_file_bytes, run_command, write_file }
import ../main { ox_source, ram_source, refusal, with_robots }

with scenarios

const unseen = "\u{ad}\u{200b}\u{200c}\u{200d}\u{200e}\u{200f}\u{2060}\u{feff}"

fn padding(edit rng: Rng, chars: Str) -> Text {
  List.filled_by(rng.below(3), _ => "{chars.char_list()[rng.below(chars.char_count())]}").join("")
}

// Returns another spelling of a name, which a reader would take for the same.
fn disguised(edit rng: Rng, name: Str) -> Text {
  around = " \u{a0}".repeat(4) + unseen
  var spelling = padding(edit rng, around)
  for char in name.chars { spelling.add("{char}{padding(edit rng, unseen)}") }
  spelling + padding(edit rng, around)
}

test "a name is printed and ordered with all that's in it" {
  with_robots(() => {
    names = ["a", " z", "\u{200e}b", "\u{200b}c"]
    for name in names { write_file(name, ram_source) }
    rows = run_command("tournament '{names.join("' '")}' --rounds 1").stdout
    for row, name in [" z", "a", "\u{200b}c", "\u{fffd}b"] {
      expect rows.lines()[1 + row].starts_with("   1  {name} ")
    }
  })
}

test "capitals and inner spaces tell names apart" {
  with_robots(() => {
    names = [("bull", "big bull"), ("sumo", "bigbull"), ("fox", "Bigbull")]
    for (sample, name) in names {
      write_file("{name}.asm", read_file_bytes("{sample}.asm") else panic("it's a sample"))
    }

    stdout = """
      Rank  Robot     Points  Won  Drawn  Lost
         1  big bull      52   26      0     4
         2  bigbull       46   23      0     7
         3  Bigbull       22   11      0    19
         4  idle           0    0      0    30
      60 bouts, seed 1

      """
    expect run_command("tournament idle.bin 'big bull.asm' bigbull.asm Bigbull.asm --rounds 5")
      == CommandResult { stdout }
  })
}

test "names that differ only by what can't be seen are repeated names" {
  with_robots(() => {
    twin = each("bull .asm", "bull\u{200b}.asm", "bull\u{200e}.asm")
    write_file(twin, ram_source)
    expect run_command("tournament '{twin}' fox.asm bull.asm")
      == refusal(2, "two robots are named bull")
    expect run_command("bout '{twin}' bull.asm --brief").exit_code == 0

    (first, second) = ("\u{200b}\u{a0}ram.asm", "r\u{ad}am\u{feff} .asm")
    for name in [first, second] { write_file(name, ram_source) }
    expect run_command("tournament '{first}' sumo.asm '{second}'")
      == refusal(2, "two robots are named ram")
  })
}

test "names that are printed alike are repeated names" {
  with_robots(() => {
    (first, second) = ("x\u{1b}", each("x\u{1}", "x\u{fffd}", "x\u{200e}", "x\u{200f} "))
    for name in [first, second] { write_file(name, ram_source) }
    expect run_command("tournament '{first}' '{second}'")
      == refusal(2, "two robots are named x\u{fffd}")
  })
}

test "a direction mark is printed as a tab is, so the two clash" {
  with_robots(() => {
    write_file("x\t.asm", ram_source)
    write_file("x\u{200e}.asm", ox_source)
    expect run_command("tournament 'x\t.asm' idle.bin 'x\u{200e}.asm'")
      == refusal(2, "two robots are named x\u{fffd}")
  })
}

test "names that would be printed alike without what's invisible are repeated names" {
  with_robots(() => {
    (first, second) = ("x\u{200e}\u{1b}", "x\u{1}")
    for name in [first, second] { write_file(name, ram_source) }
    expect run_command("tournament '{first}' '{second}'")
      == refusal(2, "two robots are named x\u{fffd}")
  })
}

test "a tournament is refused just if two names read the same" (seed: u64) {
  with_robots(() => {
    var rng = random.new(seed)

    // These all count as different. The last has a Cyrillic letter.
    choices: List<Text> = ["ab", "Ab", "a b", "a  b", "a\u{a0}b", "ab\u{200a}", "\u{430}b"]
    names = List.filled_by(rng.between(2, 4), _ => choices[rng.below(choices.size)])
    files = List.filled_by(names.size, i => "{i}/{disguised(edit rng, names[i])}.asm")
    for file in files { write_file(file, ram_source) }

    ran = run_command("tournament '{files.join("' '")}' --rounds 1 --final 2")
    expect run_command("tournament '{files.reversed().join("' '")}' --rounds 1 --final 2") == ran
    repeated = names.filter(name => names.count(other => other == name) > 1)
    if repeated.is_empty() {
      expect ran.exit_code == 0
    } else {
      expect repeated.any(name => ran == refusal(2, "two robots are named {name}"))
    }
  })
}
