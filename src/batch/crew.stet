// An entrant's processors in one seat of a heat, whichever way its program is run.
import ../processor { Program }
import ./circuit { Circuit }
import ./interpreter { Interpreter }
import ./lanes { Row, both, choose, is_empty, no_lanes }
import ./ports { Board, Orders }

// How many bits a processor can keep from one heat to the next.
pub const saved_bits = 17

// An entrant's program, and its circuit if it has one.
pub data Player { program: Program, circuit: Circuit? }

pub fn Player.new(program: Program) -> Player {
  Player { program, circuit: circuit.compile(program) }
}

// Whether its processor can be saved, to go on with a bout in another heat.
pub fn Player.can_pause(self) -> Bool {
  @circuit is some(wiring) and wiring.state_bits() <= saved_bits
}

type Brain = wired(read Circuit, state: List<Row>) | interpreted(Box<Interpreter>)

// The lanes in which one player has a seat.
pub type Crew { lanes: Row, brain: Brain }

pub fn Crew.new(player: Player, these: Row) -> Crew {
  brain: Brain = match player.circuit {
    some(wiring) => :wired(wiring, List.filled(wiring.state_bits(), no_lanes))
    none => :interpreted(Box.of(Interpreter.new(player.program)))
  }

  Crew { lanes: these, brain }
}

pub inline fn Crew.resume(edit self, saved: [Row]) {
  if edit @brain is :wired(_, state) {
    for bit, edit row in state { row = saved[bit] }
  } else {
    panic("an interpreter can't resume")
  }
}

pub inline fn Crew.pause(self, edit saved: [Row]) {
  :wired(_, state) = @brain else panic("an interpreter can't pause")
  for bit, row in state { saved[bit] = choose(@lanes, row, saved[bit]) }
}

// Runs a tick in its share of the `active` lanes, and adds their orders.
pub inline fn Crew.run_tick(
  edit self,
  is_first: Bool,
  edit board: Board,
  active: Row,
  edit orders: Orders,
) {
  these = both(@lanes, active)
  if is_empty(these) { return }
  match edit @brain {
    :wired(wiring, state) => wiring.run_tick(is_first, edit state, edit board, these, edit orders)
    :interpreted(processors) => processors.run_tick(board, these, edit orders)
  }
}
