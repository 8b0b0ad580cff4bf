import random
import ./naming { Name }
import ./samples { any_program }
import ./watch { Ticks }

fn start(name: Str, take program: List<u8>, place: Str) -> Start {
  Start { entrant: Entrant.new(name, program), place: Place.read(place) else panic("a bad place") }
}

test "a replay shows what each robot did and where that left it" {
  starts = [start("log", [], "11,2,north"), start("ram", [0xb0, 4, 0xb0, 1], "10,2,north")]
  expect replay(starts, false) == """
    Start
      .  .  .  .  .  .  .  .  .  .  .    A ram at 10,2,north
      .  .  .  .  .  .  .  .  .  A^ B^   B log at 11,2,north
    {"  .  .  .  .  .  .  .  .  .  .  .\n".repeat(9)}
    Tick 1: A turn right, B coast

    Tick 2
      .  .  .  .  .  .  .  .  .  .  .    A ram: forward 1 (battery 16), goes east
      .  .  .  .  .  .  .  .  .  .  A>   B log: coast (battery 16), is shoved east, and falls
    {"  .  .  .  .  .  .  .  .  .  .  .\n".repeat(9)}
    B log fell in tick 2
    A ram wins

    """
}

test "the picture shrinks with the platform" {
  ram = [u8(0xb0), 1, 0xc0, 0]
  text = replay([start("p", ram, "5,6,east"), start("q", ram, "7,6,west")], false)
  expect text.ends_with("""
    Tick 100: the edge crumbles
                     .                   A p: forward 1 (battery 16), is stopped, and falls
                                         B q: forward 1 (battery 16), is stopped, and falls

    A p fell in tick 100
    B q fell in tick 100
    Nobody remains, so it's a draw

    """)
}

test "ticks that repeat each other share a line" {
  text = replay([start("p", [0, 0, 0, 0, 0xb0, 5], "1,1,east"), start("q", [], "6,6,west")], false)
  expect text.contains("""

    Ticks 1 to 2: A coast, B coast
    Tick 3: A brace 1, B coast
    Ticks 4 to 19: A coast, B coast

    Tick 20: the edge crumbles
    """)
}

test "every robot on a full platform has its own letters" {
  places = lineup.draw_places(0, 1, lineup.max_robots)
  starts = places.map(place => Start { entrant: Entrant.new("log", []), place })
  text = replay(starts, true)
  expect Set.of(text.lines().map(line => line[..2])).size == 121
  expect text.starts_with("AA log fell in tick 20\n") and text.ends_with("CI log wins\n")
}

test "a place reads back from its text" (seed: u64) {
  for place in lineup.draw_places(seed, 1, 20) { expect Place.read("{place}") == place }
}

expect Place.read(each("0,1,east", "1,12,east", "1,1,up", "1,1", "1,1,east,", "")) is none

// Returns a bout whose robots are named p, q or r, in letter order.
fn drawn_starts(seed: u64) -> List<Start> {
  var rng = random.new(seed), starts = List<Start>()
  for place in lineup.draw_places(seed, 1, rng.between(2, 8)).sorted_by(place => place.square) {
    name = "{Char("pqr"[rng.below(3)])}"
    starts.push(Start { entrant: Entrant.new(name, any_program(edit rng)), place })
  }

  starts
}

fn p_and_q() -> List<Name> { [Name.new("p"), Name.new("q")] }

fn is_trace(paragraph: Str) -> Bool { paragraph.contains("\n  reads ") }

// Returns a replay's lines apart from its traces, with one for each quiet tick.
fn without_traces(text: Str) -> List<Text> {
  var lines = List<Text>()
  for paragraph in text.split_text("\n\n") {
    if is_trace(paragraph) { continue }
    for line in paragraph.lines() {
      (label, actions) = line.cut(':')
      if label.words().list() is ["Ticks", first, "to", last] {
        for tick in number(first)..=number(last) { lines.push("Tick {tick}:{actions else ""}") }
      } else {
        lines.push(line)
      }
    }
  }

  lines
}

fn number(digits: Str) -> Int { digits.to_int() else panic("a bad number") }

test "watching adds traces, and changes nothing else in a replay" (seed: u64) {
  var rng = random.new(seed)
  (starts, first) = (drawn_starts(seed), rng.between(1, 40))
  watched = Watch { names: p_and_q(), ticks: Ticks { first, last: rng.between(first, 100) } }
  text = replay(starts, false, watched)
  expect without_traces(text) == without_traces(replay(starts, false))

  traces = text.split_text("\n\n").filter(is_trace).map(paragraph => "{paragraph}\n\n")
  expect replay(starts, true, watched) == traces.join("") + replay(starts, true)
}

test "each watched robot is traced in each tick that it acts, as the bout has it" (seed: u64) {
  starts = drawn_starts(seed)
  paragraphs = replay(starts, false, Watch { names: p_and_q() })
    .split_text("\n\n")
    .map(paragraph => copy paragraph)
  var bout = Bout.new(), next = 0
  for start in starts { bout.enter(start.entrant.program, start.place) }
  while not bout.is_over() {
    watched = bout.standing.filter(robot => starts[robot.seat].entrant.name.printed != "r")
    bout.play_tick()
    if watched.is_empty() { break }
    while not is_trace(paragraphs[next]) { next += 1 }
    for before in watched {
      robots = bout.standing + bout.falls.map(fall => fall.robot)
      after = robots.first_where(robot => robot.seat == before.seat) else panic("a lost robot")
      title = "{Char("ABCDEFGH"[before.seat])} {starts[before.seat].entrant.name.printed}"
      place = Place { square: before.square, facing: before.facing }
      expect paragraphs[next].starts_with("{title} in tick {bout.tick}, at {place}\n")
      expect paragraphs[next].contains(", battery {before.battery}, ")
      expect paragraphs[next].ends_with(": {after.action()}")
      expect held_after(paragraphs[next])
        == (copy after.processor.registers[..]) + [after.processor.throttle]
      next += 1
    }

    expect paragraphs[next].words().map(word => word.trim_suffix(":"))[..2]
      == ["Tick", "{bout.tick}"]
  }

  expect not paragraphs[next..].any(paragraph => is_trace(paragraph))
}

// Works out the registers and the throttle at a tick's end, from its trace alone.
fn held_after(paragraph: Str) -> List<u8> {
  lines = paragraph.lines()
  writes = lines.filter_map(line => line.cut_text(" => ").1)
  var held = Map<Text, u8>()
  for pair in lines[2].trim_prefix("  holds ").split_text(", ").list() + writes {
    (name, some(byte)) = pair.cut(' ') else panic("a name without a value")
    held[name] = u8(number(byte))
  }

  held.values()[..5]
}
