// Says what a tick is, one instruction at a time, so that a trace can be held to it.
part of processor

spec fn Processor.is_changed_by(self, effect: Effect, changed: Processor) -> Bool {
  (every r in 0..4 {
    changed.registers[r] == match effect {
      :wrote_register(register, byte) if register == r => byte
      else => @registers[r]
    }
  })
    and (every at in 0..memory_size {
      changed.memory[at] == match effect {
        :wrote_memory(address, byte) if address == at => byte
        else => @memory[at]
      }
    })
    and changed.throttle == if effect is :wrote_throttle(byte) { byte } else { @throttle }
}

// One instruction, in a form that claims can call.
fn Processor.stepped(self, readings: Readings) -> (Processor, Step) {
  claim never panics

  var processor = self
  step = processor.step(readings)
  (processor, step)
}

spec fn Processor.after(self, count: Int, readings: Readings) -> Processor {
  if count <= 0 { self } else { @after(count - 1, readings).stepped(readings).0 }
}

spec fn ends_tick(step: Step) -> Bool { step.effect is :waited | :wrote_wheels(_) }

spec fn wheels_of(step: Step) -> u8? {
  if step.effect is :wrote_wheels(byte) { byte } else { none }
}

// The processor at the end of a tick that has had `count` instructions, and what the wheels got.
spec fn Processor.tick_from(self, count: Int, readings: Readings) -> (Processor, u8?) {
  decreases instructions_per_tick - count

  if count >= instructions_per_tick { return (self, none) }
  (next, step) = @stepped(readings)
  if ends_tick(step) { (next, wheels_of(step)) } else { next.tick_from(count + 1, readings) }
}
