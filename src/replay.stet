// Plays a bout, and describes each tick.
import ./bout { Bout }
import ./grid { Direction, Square, is_on_platform, side, square_at }
import ./lineup { Entrant }
import ./robot { Place, Robot }
import ./watch { Watch, describe_tick }

pub data Start { entrant: Entrant, place: Place }

// Each robot's letter and name, by seat.
type Cast { letters: List<Text>, names: List<Text> }

// Returns the replay, or just its traces and its ending if `is_brief`. Fails if two robots start on
// one square.
pub fn replay(listed: [Start], is_brief: Bool, watched: Watch = Watch {}) -> Text {
  // Robots are lettered in reading order, so the text doesn't depend on how they were listed.
  starts = listed.sorted_by(start => start.place.square)
  var bout = Bout.new()
  for start in starts { bout.enter(start.entrant.program, start.place) }
  cast = Cast {
    letters: List.filled_by(starts.size, seat => letter(seat, starts.size)),
    names: starts.map(start => start.entrant.name.printed),
  }

  var scenes = List<Scene>()
  if not is_brief {
    notes = List.filled_by(starts.size, seat => "{cast.title(seat)} at {starts[seat].place}")
    scenes.push(:picture(cast.frame("Start", bout, notes)))
  }

  while not bout.is_over() {
    traces = cast.traces(bout, starts, watched)
    is_traced = not traces.is_empty()
    scenes.append(traces)
    if is_brief {
      bout.play_tick()
    } else {
      add_scene(edit scenes, cast.play_tick(edit bout, is_traced))
    }
  }

  (scenes.map(scene => scene.text()) + [cast.ending(bout)]).join("\n")
}

// Ticks in which nobody moves or falls, and nothing crumbles, need no picture.
type Scene = picture(Text) | robot_trace(Text) | lull(List<QuietTicks>)

// A run of ticks in which every robot keeps doing the same thing. A tick with a trace stays by
// itself.
type QuietTicks { first: Int, last: Int, actions: Text, is_traced: Bool }

fn add_scene(edit scenes: List<Scene>, take scene: Scene) {
  if scene is :lull(more) and edit scenes[scenes.size - 1] is :lull(lines) {
    for quiet in more {
      edit latest = lines[lines.size - 1]
      if latest.actions == quiet.actions and not latest.is_traced {
        latest.last = quiet.last
      } else {
        lines.push(quiet)
      }
    }
  } else {
    scenes.push(scene)
  }
}

fn Scene.text(self) -> Text {
  match self {
    :picture(text) | :robot_trace(text) => text
    :lull(lines) => lines.map(quiet => "{quiet.label()}: {quiet.actions}\n").join("")
  }
}

fn QuietTicks.label(self) -> Text {
  if @first == @last { "Tick {@first}" } else { "Ticks {@first} to {@last}" }
}

// With more than 26 robots, they all get two letters.
fn letter(seat: Int, robot_count: Int) -> Text {
  alphabet = "ABCDEFGHIJKLMNOPQRSTUVWXYZ"
  last = Char(alphabet[seat % 26])
  if robot_count <= 26 { "{last}" } else { "{Char(alphabet[seat / 26])}{last}" }
}

fn Cast.title(self, seat: Int) -> Text { "{@letters[seat]} {@names[seat]}" }

// Returns the traces of the tick that's about to be played, in letter order.
fn Cast.traces(self, bout: Bout, starts: [Start], watched: Watch) -> List<Scene> {
  var traces = List<Scene>()
  for index, robot in bout.standing {
    entrant = starts[robot.seat].entrant
    if watched.covers(entrant.name, bout.tick + 1) {
      traces.push(:robot_trace(describe_tick(bout, index, @title(robot.seat), entrant)))
    }
  }

  traces
}

fn Cast.play_tick(self, edit bout: Bout, is_traced: Bool) -> Scene {
  before = copy bout.standing
  (radius, fall_count) = (bout.radius(), bout.falls.size)
  bout.play_tick()
  after = (bout.standing + bout.falls[fall_count..].map(fall => fall.robot)).sorted_by(
    robot => robot.seat
  )
  has_crumbled = bout.radius() != radius
  if not has_crumbled and after.map(robot => robot.square) == before.map(robot => robot.square) {
    actions = after.map(robot => "{@letters[robot.seat]} {robot.action()}").join(", ")
    return :lull([QuietTicks { first: bout.tick, last: bout.tick, actions, is_traced }])
  }

  var notes = List<Text>()
  for i, robot in after {
    fall = if is_on_platform(robot.square, bout.radius()) { "" } else { ", and falls" }
    effect = movement(before[i].square, robot)
    notes.push("{@title(robot.seat)}: {robot.action()} (battery {robot.battery}){effect}{fall}")
  }

  heading = "Tick {bout.tick}{if has_crumbled { ": the edge crumbles" } else { "" }}"
  :picture(@frame(heading, bout, notes))
}

fn movement(from: Square, robot: Robot) -> Text {
  heading = robot.effort().heading
  direction = Direction.all.first_where(way => grid.next(from, way) == robot.square)
    else return if heading is none { "" } else { ", is stopped" }
  if heading == direction { ", goes {direction.name}" } else { ", is shoved {direction.name}" }
}

// Draws what's left of the platform, with the notes beside it.
fn Cast.frame(self, heading: Str, bout: Bout, notes: [Text]) -> Text {
  cell_width = @letters[0].size + 2
  var rows = List<Text>()
  for row in 1..=side {
    var line = ""
    for column in 1..=side {
      square = square_at(column, row)
      if not is_on_platform(square, bout.radius()) { continue }
      cell = match bout.standing.first_where(robot => robot.square == square) {
        some(robot) => "{@letters[robot.seat]}{robot.facing.arrow}"
        none => "."
      }

      line = line.pad_end(cell_width * (column - 1)) + cell
    }

    if not line.is_empty() { rows.push(line) }
  }

  var text = "{heading}\n"
  for i in 0..max(rows.size, notes.size) {
    picture = if i < rows.size { rows[i][..] } else { "" }
    line = if i < notes.size { "{picture.pad_end(cell_width * side)}  {notes[i]}" } else { picture }
    text.add("  {line}\n")
  }

  text
}

fn Cast.ending(self, bout: Bout) -> Text {
  var text = ""
  for fall in bout.falls {
    text.add("{@title(fall.robot.seat)} fell in tick {fall.tick}\n")
  }

  text + match bout.standing.first() {
    some(winner) => "{@title(winner.seat)} wins\n"
    none => "Nobody remains, so it's a draw\n"
  }
}
