// Traces a robot's tick. It only reads the bout, and runs a copy of the robot's processor on what
// the robot is about to sense, so watching can't change what happens.
import ./assembler { register_names }
import ./bout { Bout, last_tick }
import ./disassembler
import ./lineup { Entrant }
import ./naming { Name }
import ./processor { Effect, Executed, Input }
import ./robot { Place }

pub data Ticks { first: Int = 1, last: Int = last_tick } where 1 <= first <= last <= last_tick

pub Ticks is Shown {
  fn text(self) -> Text { "{@first}-{@last}" }
}

pub Ticks is FromText {
  misfit = "must be a tick from 1 to 100 or a rising range of them, as in 7 or 7-9"

  fn read(text: Str) -> Ticks? {
    (before, after) = text.cut('-')
    (first, last) = (try before.parse_digits(10), try (after else before).parse_digits(10))
    if 1 <= first <= last <= last_tick { Ticks { first, last } } else { none }
  }
}

// Which robots a replay traces, and when.
pub data Watch { names: List<Name> = [], ticks: Ticks = Ticks {} }

pub fn Watch.covers(self, name: Name, tick: Int) -> Bool {
  @ticks.first <= tick <= @ticks.last and @names.any(watched => watched.is_printed_as(name))
}

// Describes what `bout.standing[index]` does in the next tick.
pub fn describe_tick(bout: Bout, index: Size, title: Str, entrant: Entrant) -> Text {
  (robot, readings) = (bout.standing[index], bout.readings_of(index))
  place = Place { square: robot.square, facing: robot.facing }
  inputs = Input.all.map(input => "{input.name} {readings[Int(input)]}")
  registers = List.filled_by(4, r => "{register_names[r]} {robot.processor.registers[r]}")
  var text = "{title} in tick {bout.tick + 1}, at {place}\n"
  text.add("  reads {inputs.join(", ")}\n")
  text.add("  holds {registers.join(", ")}, throttle {robot.processor.throttle}\n")

  var processor = copy robot.processor
  trace = processor.trace_tick(readings)
  for executed in trace {
    line = source_line(entrant, executed).map(number => " (line {number})") else ""
    instruction = disassembler.instruction(executed.code, executed.argument)
    text.add("  {executed.address}{line}: {instruction}{written(executed.effect)}\n")
  }

  ending = match trace[trace.size - 1].effect {
    :wrote_wheels(_) => "wheels"
    :waited => "wait"
    else => "the limit"
  }

  // The processor alone can't say what power the battery allowed. So a copy of the whole robot runs
  // the tick again, by the code that the bout uses, and the rule isn't repeated here.
  text + "  ends at {ending}: {robot.after_acting(readings).action()}\n"
}

// An instruction only has its line while both of its bytes are as they were assembled.
fn source_line(entrant: Entrant, executed: Executed) -> Int? {
  number = try entrant.lines.get(executed.address)
  assembled = entrant.program[executed.address..].first_items(2)
  if assembled == [executed.code, executed.argument] { number } else { none }
}

fn written(effect: Effect) -> Text {
  match effect {
    :wrote_register(register, byte) => " => {register_names[register]} {byte}"
    :wrote_memory(address, byte) => " => [{address}] {byte}"
    :wrote_throttle(byte) => " => throttle {byte}"
    :wrote_nothing | :wrote_wheels(_) | :waited => ""
  }
}
