// A heat is a batch of bouts of n robots, with one in each lane. It plays them by the rules of the
// bout module, and keeps only what a tournament needs to know.
import cpu/simd512
import ../bout { Tick, last_tick, ticks_per_ring }
import ../grid { Direction }
import ../rules { Spot }
import ./crew { Crew }
import ./lanes {
  Lane, is_in, Numbers, Row, both, choose, choose_each, constant, flip, include, is_empty, no_lanes,
  without,
}
import ./ports { Board }
import ./robots { Effort, Robots, Rotation, Step }
import ./scrum { Efforts, Position, Scrum, Steps }

// What happened in the ticks that a heat played.
pub data Results<n> {
  started: [Row; n],        // the lanes in which each seat was standing at the start
  outlasts: [[Row; n]; n],  // the lanes in which one seat lasted longer than another
  ticks: [Row; 7],          // the last tick of each bout
}

// Notes who has outlasted whom, and returns the lanes in which two or more are still standing.
inline fn Results.record<n>(edit self, seats: [Robots; n]) -> Row {
  var one = no_lanes, two = no_lanes
  for i in 0..n {
    include(edit two, both(one, seats[i].standing))
    include(edit one, seats[i].standing)
    for j in 0..n {
      if j != i {
        include(edit @outlasts[i][j], without(seats[i].standing, seats[j].standing))
      }
    }
  }

  two
}

// The ticks after one, up to and including another.
pub data Stage { after: Tick, until: Tick }
pub const whole_bout = Stage { after: 0, until: last_tick }

// Plays a stage of the bouts of these robots, each of which has to be in just one of its seat's
// crews. If there are ticks left, every player has to be able to pause, and it leaves their codes
// for the next stage.
pub simd fn play<n>(
  edit codes: [Numbers; n],
  edit crews: [List<Crew>; n],
  stage: Stage,
  edit board: Board,
) -> Results<n> {
  require 2 <= n <= scrum.max_seats

  simd512.enable()
  var seats = [Robots {}; n], started = [no_lanes; n]
  for seat in 0..n {
    seats[seat].load(codes[seat], edit crews[seat], stage.after > 0)
    started[seat] = seats[seat].standing
  }

  var results = Results<n> { started, outlasts: [[no_lanes; n]; n], ticks: [no_lanes; 7] }
  var scratch = Scratch { scrum: Scrum.new<n>(), efforts: [Effort {}; n] }
  var playing = results.record(seats), last_column = u8(2 * bout.radius_after(stage.after))
  spec entered = seats
  spec first_last_column = last_column
  for tick in u8(stage.after + 1)..=u8(stage.until) {
    // The platform is the size that it is in a plain bout.
    invariant last_column == 2 * (grid.full_radius - (tick - 1) / ticks_per_ring)

    // Robots that came in apart stay so, for the whole stage. README.md relies on this.
    invariant every lane: Lane {
      if are_apart(entered, lane, first_last_column) { are_apart(seats, lane, last_column) }
    }

    play_tick(edit seats, edit crews, playing, tick, edit last_column, edit scratch, edit board)
    results.ticks = choose_each(playing, constant<7>(tick), results.ticks)
    playing = results.record(seats)
    if is_empty(playing) { break }
  }

  if stage.until < last_tick {
    (rotation, last) = (to_face_north(seats), constant<4>(last_column))
    for seat in 0..n {
      seats[seat].save(crews[seat], playing, rotation, last, edit codes[seat])
    }
  }

  results
}

// Whether a lane's standing robots are on different squares, with columns and rows up to `last`.
spec fn are_apart<n>(seats: [Robots; n], lane: Lane, last: Int) -> Bool {
  last <= 10
    and (every a in 0..n {
      if is_in(seats[a].standing, lane) {
        seats[a].spot(lane).is_within(last)
      } else {
        seats[a].spot(lane).row == 15
      }
    })
    and share_no_square(seats, lane)
}

spec fn share_no_square<n>(seats: [Robots; n], lane: Lane) -> Bool {
  every a in 0..n {
    every b in 0..n {
      if a != b and is_in(seats[a].standing, lane) and is_in(seats[b].standing, lane) {
        seats[a].spot(lane) != seats[b].spot(lane)
      }
    }
  }
}

// Whether a robot that was standing is on this spot, or has fallen if that's past the `last`.
spec fn has_landed(before: Robots, after: Robots, lane: Lane, spot: Spot, last: Int) -> Bool {
  is_in(after.standing, lane) == (is_in(before.standing, lane) and spot.is_within(last))
    and if is_in(after.standing, lane) {
      after.spot(lane) == spot
    } else {
      after.spot(lane).row == 15
    }
}

data Scratch<n> { scrum: Scrum<n>, efforts: [Effort; n] }

inline fn play_tick<n>(
  edit seats: [Robots; n],
  edit crews: [List<Crew>; n],
  playing: Row,
  tick: u8,
  edit last_column: u8,
  edit scratch: Scratch<n>,
  edit board: Board,
) {
  proved require 2 <= n <= scrum.max_seats

  claim last_column == old last_column - if tick % ticks_per_ring == 0 { 2 } else { 0 }

  // Two robots never occupy one square, and none stands off the platform.
  claim every lane: Lane {
    if are_apart(old seats, lane, old last_column) { are_apart(seats, lane, last_column) }
  }

  // Each robot takes the step that the rules give it, and falls just if that leaves it off.
  claim every lane: Lane {
    if are_apart(old seats, lane, old last_column) {
      crowd = scrum.crowd_in(positions_of(old seats), by_field(scratch.efforts), lane)
      every i in 0..n {
        from = (old seats)[i].spot(lane)
        stepped = from.after(rules.step(crowd, from)).wrapped()
        to = if tick % ticks_per_ring == 0 { stepped.from_next_corner() } else { stepped }
        has_landed((old seats)[i], seats[i], lane, to, last_column)
      }
    }
  }

  positions = positions_of(seats)
  scratch.scrum.survey(positions)
  robots.put(edit board, :countdown, constant<5>(ticks_per_ring - (tick - 1) % ticks_per_ring))
  [north, east, south, west] = scratch.scrum.touches()
  for seat in 0..n {
    invariant every i in 0..n {
      seats[i].position == positions[i] and seats[i].standing == (old seats)[i].standing
    }

    touches = [north[seat], east[seat], south[seat], west[seat]]
    seats[seat].take_turn(
      edit crews[seat],
      touches,
      playing,
      tick == 1,
      last_column,
      edit board,
      edit scratch.efforts[seat],
    )
  }

  steps = scratch.scrum.settle(by_field(scratch.efforts))
  prove every lane: Lane {
    if are_apart(old seats, lane, last_column) { scrum.end_apart(positions, steps, lane) }
  } by {
    scrum.keeps_apart(scratch.scrum, positions, steps, lane)
  }

  spec before = seats
  move_all(edit seats, steps)
  prove every lane: Lane {
    if are_apart(old seats, lane, last_column) { share_no_square(seats, lane) }
  } by {
    steps_wrap_apart(before, seats, positions, steps, lane)
  }

  if tick % ticks_per_ring == 0 {
    follow_corner(edit seats)
    last_column -= 2
  }

  fall(edit seats, last_column)
}

inline fn positions_of<n>(seats: [Robots; n]) -> [Position; n] {
  claim every i in 0..n { result[i] == seats[i].position }

  var positions = [seats[0].position; n]
  for seat in 0..n { positions[seat] = seats[seat].position }
  positions
}

spec fn have_moved<n>(
  before: [Robots; n],
  after: [Robots; n],
  steps: Steps<n>,
  lane: Lane,
  count: Int,
) -> Bool {
  every i in 0..min(count, n) {
    after[i].standing == before[i].standing
      and after[i].spot(lane) == before[i].spot(lane).after(steps.step(lane, i)).wrapped()
  }
}

inline fn move_all<n>(edit seats: [Robots; n], steps: Steps<n>) {
  claim every lane: Lane { have_moved(old seats, seats, steps, lane, n) }

  Steps { is_taken, is_vertical, is_onward } = steps
  for i in 0..n {
    seats[i].move(Step {
      is_taken: is_taken[i],
      is_vertical: is_vertical[i],
      is_onward: is_onward[i],
    })
  }
}

// A step off the platform wraps around, but never as far as another robot's square.
proof fn steps_wrap_apart<n>(
  before: [Robots; n],
  after: [Robots; n],
  positions: [Position; n],
  steps: Steps<n>,
  lane: Lane,
) {
  require have_moved(before, after, steps, lane, n), scrum.end_apart(positions, steps, lane)
  require every i in 0..n { positions[i] == before[i].position }
  require every i in 0..n {
    if is_in(before[i].standing, lane) { before[i].spot(lane).is_within(10) }
  }

  claim share_no_square(after, lane)

  prove every a in 0..n {
    every b in 0..n {
      if a != b and is_in(after[a].standing, lane) and is_in(after[b].standing, lane) {
        after[a].spot(lane) != after[b].spot(lane)
      }
    }
  } by {
    prove positions[a].spot(lane).after(steps.step(lane, a))
      != positions[b].spot(lane).after(steps.step(lane, b))
  }
}

inline fn follow_corner<n>(edit seats: [Robots; n]) {
  claim every lane: Lane {
    every i in 0..n {
      seats[i].standing == (old seats)[i].standing
        and seats[i].spot(lane) == (old seats)[i].spot(lane).from_next_corner()
    }
  }

  claim every lane: Lane {
    if share_no_square(old seats, lane) { share_no_square(seats, lane) }
  }

  for seat in 0..n { seats[seat].follow_corner() }
}

inline fn fall<n>(edit seats: [Robots; n], last_column: u8) {
  claim every lane: Lane {
    if last_column <= 10 and share_no_square(old seats, lane) {
      are_apart(seats, lane, last_column)
    }
  }

  claim every lane: Lane {
    every i in 0..n {
      has_landed((old seats)[i], seats[i], lane, (old seats)[i].spot(lane), last_column % 16)
    }
  }

  last = lanes.nibble_of(last_column)
  for seat in 0..n {
    invariant every lane: Lane {
      every k in 0..seat {
        has_landed((old seats)[k], seats[k], lane, (old seats)[k].spot(lane), last_column % 16)
      }
    }

    seats[seat].fall(last)
  }
}

inline fn by_field<n>(by_seat: [Effort; n]) -> Efforts<n> {
  claim every seat in 0..n {
    Effort { heading, power } = by_seat[seat]
    result.heading.is_taken[seat] == heading.is_taken
      and result.heading.is_vertical[seat] == heading.is_vertical
      and result.heading.is_onward[seat] == heading.is_onward
      and result.power[0][seat] == power[0]
      and result.power[1][seat] == power[1]
  }

  nobody = [no_lanes; n]
  heading = Steps { is_taken: nobody, is_vertical: nobody, is_onward: nobody }
  var efforts = Efforts { heading, power: [nobody, nobody] }
  for seat in 0..n {
    efforts.heading.is_taken[seat] = by_seat[seat].heading.is_taken
    efforts.heading.is_vertical[seat] = by_seat[seat].heading.is_vertical
    efforts.heading.is_onward[seat] = by_seat[seat].heading.is_onward
    for bit in 0..2 { efforts.power[bit][seat] = by_seat[seat].power[bit] }
  }

  efforts
}

// Returns the turn that leaves each platform's first robot facing north. No direction is favored,
// so that changes nothing, except that bouts which only differed by a turn then have the same
// codes.
inline fn to_face_north<n>(seats: [Robots; n]) -> Rotation {
  var vertical = no_lanes, onward = no_lanes
  for seat in reverse 0..n {
    vertical = choose(seats[seat].standing, seats[seat].faces_vertically, vertical)
    onward = choose(seats[seat].standing, seats[seat].faces_onward, onward)
  }

  Rotation { quarter: flip(vertical), half: onward }
}
