import ../assembler { bytes_of }
import ../samples

fn resumes(source: Str) -> List<u8> {
  explore_program(bytes_of(source)).stops.map(stop => stop.address)
}

test "ticks that go back to the top of a loop share a stop" {
  expect resumes("top: in a, bumpers\njz a, go\nwait\njump top\ngo: out wheels, 1\njump top") == [0]
}

test "a stop knows the bits that are always the same there" {
  [stop] = explore_program(bytes_of("top: add a, 2\nand a, 7\nwait\njump top")).stops
    else panic("one stop")
  expect stop.slots[0].map(logic.is_constant) == [true, false, false, true, true, true, true, true]
  expect constant_of(stop.slots[1]) == 0
}

test "a subroutine that ends a tick has a stop for each caller" {
  expect resumes("top: call d, rest\ncall d, rest\njump top\nrest: wait\njump d") == [8, 8]
}

test "a loop that waits for a sensor has just two ways to go" {
  exploration = explore_program(bytes_of("top: in a, bumpers\njz a, top\nwait\njump top"))
  expect exploration.first_tick.count(branch => branch is :leaf(_)) == 2
}

test "a program that may store anywhere is too large" {
  expect resumes("top: in a, battery\nadd b, a\nstore a, b\nwait\njump top") fails TooLarge {}
}

test "every robot of the club can be explored" {
  for program in samples.club_programs() { expect not explore_program(program).stops.is_empty() }
}

const staller: [u8] = embed "../../test/staller.asm"

test "a program that keeps looking things up by a long braid of gates is soon given up on" {
  expect resumes(staller.utf8_lossy()) fails TooLarge {}
}

// Leaves c as 0 or 128, by gates on eight bits of the sensors. So it has 256 cases.
const two_values = "in a, bumpers\n"
  + "add a, a\n".repeat(4)
  + "in b, edge_ahead\nor a, b\nwait\n"
  + "set b, a\nshr b, 1\nset c, a\nxor c, b\nxor c, b\nand a, 127\nxor c, a\nset b, 1\n"

test "every case of a byte counts toward the limit, even if few of them differ" {
  use = each("in a, d", "set a, [d]", "jz b, d", "store b, d")
  forks = List.filled_by(4, i => "in a, {2 + i}\njz a, on{i}\non{i}:\n").join("")
  start = two_values + forks
  expect resumes(start + "set d, c\n{use}\nwait\nend: jump end") succeeds
  expect resumes(start + "set d, c\n{use}\n".repeat(5) + "wait\nend: jump end") fails TooLarge {}
}
