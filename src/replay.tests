fn start(name: Str, take program: List<u8>, place: Str) -> Start {
  Start { entrant: Entrant { name, program }, place: Place.read(place) else panic("a bad place") }
}

test "a replay shows what each robot did and where that left it" {
  starts = [start("log", [], "11,2,north"), start("ram", [0xb0, 4, 0xb0, 1], "10,2,north")]
  expect replay(starts, false) == """
    Start
      .  .  .  .  .  .  .  .  .  .  .    A ram at 10,2,north
      .  .  .  .  .  .  .  .  .  A^ B^   B log at 11,2,north
    {"  .  .  .  .  .  .  .  .  .  .  .\n".repeat(9)}
    Tick 1: A turn right, B coast

    Tick 2
      .  .  .  .  .  .  .  .  .  .  .    A ram: forward 1 (battery 16), goes east
      .  .  .  .  .  .  .  .  .  .  A>   B log: coast (battery 16), is shoved east, and falls
    {"  .  .  .  .  .  .  .  .  .  .  .\n".repeat(9)}
    B log fell in tick 2
    A ram wins

    """
}

test "the picture shrinks with the platform" {
  ram = [u8(0xb0), 1, 0xc0, 0]
  text = replay([start("p", ram, "5,6,east"), start("q", ram, "7,6,west")], false)
  expect text.ends_with("""
    Tick 100: the edge crumbles
                     .                   A p: forward 1 (battery 16), is stopped, and falls
                                         B q: forward 1 (battery 16), is stopped, and falls

    A p fell in tick 100
    B q fell in tick 100
    Nobody remains, so it's a draw

    """)
}

test "ticks that repeat each other share a line" {
  text = replay([start("p", [0, 0, 0, 0, 0xb0, 5], "1,1,east"), start("q", [], "6,6,west")], false)
  expect text.contains("""

    Ticks 1 to 2: A coast, B coast
    Tick 3: A brace 1, B coast
    Ticks 4 to 19: A coast, B coast

    Tick 20: the edge crumbles
    """)
}

test "every robot on a full platform has its own letters" {
  places = lineup.draw_places(0, 1, lineup.max_robots)
  starts = places.map(place => Start { entrant: Entrant { name: "log", program: [] }, place })
  text = replay(starts, true)
  expect Set.of(text.lines().map(line => line[..2])).size == 121
  expect text.starts_with("AA log fell in tick 20\n") and text.ends_with("CI log wins\n")
}

test "a place reads back from its text" (seed: u64) {
  for place in lineup.draw_places(seed, 1, 20) { expect Place.read("{place}") == place }
}

expect Place.read(each("0,1,east", "1,12,east", "1,1,up", "1,1", "1,1,east,", "")) is none
