// Says what a tick is, one instruction at a time, so that a trace can be held to it.
part of processor

spec fn Processor.is_changed_by(self, effect: Effect, changed: Processor) -> Bool {
  (every r in 0..4 {
    changed.registers[r] == match effect {
      :wrote_register(register, byte) if register == r => byte
      else => @registers[r]
    }
  })
    and (every at in 0..memory_size {
      changed.memory[at] == match effect {
        :wrote_memory(address, byte) if address == at => byte
        else => @memory[at]
      }
    })
    and changed.throttle == if effect is :wrote_throttle(byte) { byte } else { @throttle }
}

// One instruction, in a form that claims can call.
fn Processor.executing(self, readings: Readings) -> (Processor, Executed) {
  claim never panics

  var processor = self
  executed = processor.execute(readings)
  (processor, executed)
}

spec fn Processor.after(self, count: Int, readings: Readings) -> Processor {
  if count <= 0 { self } else { @after(count - 1, readings).executing(readings).0 }
}

spec fn ends_tick(executed: Executed) -> Bool { executed.effect is :waited | :wrote_wheels(_) }

spec fn wheels_of(executed: Executed) -> u8? {
  if executed.effect is :wrote_wheels(byte) { byte } else { none }
}

// The processor at the end of a tick that has had `count` instructions, and what the wheels got.
spec fn Processor.tick_from(self, count: Int, readings: Readings) -> (Processor, u8?) {
  decreases instructions_per_tick - count

  if count >= instructions_per_tick { return (self, none) }
  (next, executed) = @executing(readings)
  if ends_tick(executed) {
    (next, wheels_of(executed))
  } else {
    next.tick_from(count + 1, readings)
  }
}
