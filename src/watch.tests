import ./assembler { Assembly }
import ./grid { square_at }

// Returns the first tick's trace, of a robot that has another on its right.
fn first_trace(source: Str) -> Text {
  Assembly { program, lines } = assembler.assemble(source)
  var bout = Bout.new()
  bout.enter([], Place { square: square_at(3, 5), facing: :north })
  bout.enter(program, Place { square: square_at(3, 4), facing: :east })
  describe_tick(bout, 1, "B bot", Entrant.new("bot", program, lines))
}

// Returns that trace without its first three lines.
fn first_instructions(source: Str) -> Text {
  first_trace(source).lines()[3..].map(line => line.trim()).join("\n")
}

test "a trace begins with things as they were before the robot acted" {
  expect first_trace("set d, 7\nout throttle, 2\nout wheels, left") == """
    B bot in tick 1, at 3,4,east
      reads bumpers 2, edge_ahead 8, edge_right 7, edge_behind 2, edge_left 3, battery 16, countdown 20
      holds a 0, b 0, c 0, d 0, throttle 1
      0 (line 1): set d, 7 => d 7
      2 (line 2): out throttle, 2 => throttle 2
      4 (line 3): out wheels, left
      ends at wheels: turn left

    """
}

test "a write is shown even if nothing changed, and a store gives the address that it reached" {
  expect first_instructions("in c, 7\nout throttle, 1\nstore c, 99\nstore c, [5]\nout wheels, c")
    == """
      0 (line 1): in c, 7 => c 0
      2 (line 2): out throttle, 1 => throttle 1
      4 (line 3): store c, 99 => [99] 0
      6 (line 4): store c, [5] => [99] 0
      8 (line 5): out wheels, c
      ends at wheels: coast
      """
}

test "an instruction that overwrites itself is shown as it was" {
  expect first_instructions("top: store a, top\njump top") == """
    0 (line 1): store a, 0 => [0] 0
    2 (line 2): jump 0
    0: wait
    ends at wait: coast
    """
}

test "an instruction has its line again once its bytes are put back" {
  expect first_instructions("store a, 7\nset a, 5\nstore a, 7\nout wheels, brace")
    .ends_with("6 (line 4): out wheels, brace\nends at wheels: brace 1")
}

test "a change to a bit that's ignored loses the line" {
  expect first_instructions("set a, 1\nstore a, 5\nwait").ends_with("4: wait\nends at wait: coast")
}

test "a line goes with the address that it was laid at, odd or even" {
  expect first_instructions("jump go\nbyte 0\ngo: jump 6\nset a, 0xb0\nadd a, 0") == """
    0 (line 1): jump 3
    3 (line 3): jump 6
    6: out wheels, 32
    ends at wheels: coast
    """
}

test "an instruction at the last byte takes its argument from the first" {
  expect first_instructions("jump 255\n{"byte 0\n".repeat(253)}byte 0x10")
    == """
      0 (line 1): jump 255
      255: set a, 192 => a 192
      1: call d, [a] => d 3
      0 (line 1): jump 255
      255: set a, 192 => a 192
      """
      + "\n1: call d, [a] => d 3\n0 (line 1): jump 255\n255: set a, 192 => a 192".repeat(9)
      + "\nends at the limit: coast"
}

test "a tick only ends at the limit if its 32nd instruction doesn't end it" {
  (last, ending) = each(
    ("wait", "wait: coast"),
    ("out wheels, backward", "wheels: backward 1"),
    ("jump 0", "the limit: coast"),
  )
  expect first_instructions("set a, 0\n".repeat(31) + last)
    .ends_with("62 (line 32): {last}\nends at {ending}")
}
