// A heat is a batch of bouts of n robots, with one in each lane. It plays them by the rules of the
// bout module, and keeps only what a tournament needs to know.
import cpu/simd512
import ../bout { Tick, last_tick, ticks_per_ring }
import ./crew { Crew }
import ./lanes {
  Numbers, Row, both, choose, choose_each, constant, flip, include, is_empty, no_lanes, without,
}
import ./ports { Board }
import ./robots { Effort, Robots, Rotation, Step }
import ./scrum { Efforts, Scrum, Steps }

// What happened in the ticks that a heat played.
pub data Results<n> {
  started: [Row; n],        // the lanes in which each seat was standing at the start
  outlasts: [[Row; n]; n],  // the lanes in which one seat lasted longer than another
  ticks: [Row; 7],          // the last tick of each bout
}

// Notes who has outlasted whom, and returns the lanes in which two or more are still standing.
inline fn Results.record<n>(edit self, seats: [Robots; n]) -> Row {
  var one = no_lanes, two = no_lanes
  for i in 0..n {
    include(edit two, both(one, seats[i].standing))
    include(edit one, seats[i].standing)
    for j in 0..n {
      if j != i {
        include(edit @outlasts[i][j], without(seats[i].standing, seats[j].standing))
      }
    }
  }

  two
}

// The ticks after one, up to and including another.
pub data Stage { after: Tick, until: Tick }
pub const whole_bout = Stage { after: 0, until: last_tick }

// Plays a stage of the bouts of these robots, each of which has to be in just one of its seat's
// crews. If there are ticks left, every player has to be able to pause, and it leaves their codes
// for the next stage.
pub simd fn play<n>(
  edit codes: [Numbers; n],
  edit crews: [List<Crew>; n],
  stage: Stage,
  edit board: Board,
) -> Results<n> {
  require n <= scrum.max_robots

  simd512.enable()
  var seats = [Robots {}; n], started = [no_lanes; n]
  for seat in 0..n {
    seats[seat].load(codes[seat], edit crews[seat], stage.after > 0)
    started[seat] = seats[seat].standing
  }

  var results = Results<n> { started, outlasts: [[no_lanes; n]; n], ticks: [no_lanes; 7] }
  var scrum = Scrum.new<n>(), efforts = [Effort {}; n]
  var playing = results.record(seats), last_column = u8(2 * bout.radius_after(stage.after))
  for tick in u8(stage.after + 1)..=u8(stage.until) {
    var positions = [seats[0].position; n]
    for seat in 0..n { positions[seat] = seats[seat].position }
    scrum.survey(positions)
    [north, east, south, west] = scrum.touches()

    robots.put(edit board, :countdown, constant<5>(ticks_per_ring - (tick - 1) % ticks_per_ring))
    for seat in 0..n {
      touches = [north[seat], east[seat], south[seat], west[seat]]
      seats[seat].take_turn(
        edit crews[seat],
        touches,
        playing,
        tick == 1,
        last_column,
        edit board,
        edit efforts[seat],
      )
    }

    Steps { is_taken, is_vertical, is_onward } = scrum.settle(by_field(efforts))
    for i in 0..n {
      seats[i].move(Step {
        is_taken: is_taken[i],
        is_vertical: is_vertical[i],
        is_onward: is_onward[i],
      })
    }

    if tick % ticks_per_ring == 0 {
      for seat in 0..n { seats[seat].follow_corner() }
      last_column -= 2
    }

    for seat in 0..n { seats[seat].fall(constant<4>(last_column)) }
    results.ticks = choose_each(playing, constant<7>(tick), results.ticks)
    playing = results.record(seats)
    if is_empty(playing) { break }
  }

  if stage.until < last_tick {
    (rotation, last) = (to_face_north(seats), constant<4>(last_column))
    for seat in 0..n {
      seats[seat].save(crews[seat], playing, rotation, last, edit codes[seat])
    }
  }

  results
}

inline fn by_field<n>(by_seat: [Effort; n]) -> Efforts<n> {
  nobody = [no_lanes; n]
  heading = Steps { is_taken: nobody, is_vertical: nobody, is_onward: nobody }
  var efforts = Efforts { heading, power: [nobody, nobody] }
  for seat in 0..n {
    efforts.heading.is_taken[seat] = by_seat[seat].heading.is_taken
    efforts.heading.is_vertical[seat] = by_seat[seat].heading.is_vertical
    efforts.heading.is_onward[seat] = by_seat[seat].heading.is_onward
    for bit in 0..2 { efforts.power[bit][seat] = by_seat[seat].power[bit] }
  }

  efforts
}

// Returns the turn that leaves each platform's first robot facing north. No direction is favored,
// so that changes nothing, except that bouts which only differed by a turn then have the same
// codes.
inline fn to_face_north<n>(seats: [Robots; n]) -> Rotation {
  var vertical = no_lanes, onward = no_lanes
  for seat in reverse 0..n {
    vertical = choose(seats[seat].standing, seats[seat].faces_vertically, vertical)
    onward = choose(seats[seat].standing, seats[seat].faces_onward, onward)
  }

  Rotation { quarter: flip(vertical), half: onward }
}
