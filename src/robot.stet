// One robot: its processor, and the wheels and battery that the processor drives.
import ./grid { Coordinate, Direction, Square }
import ./processor { Processor, Program, Readings }
import ./rules { View, spot_of }
import ./shove { Effort, Power, max_power }

// The byte that's written to the wheels gives one of these, by its position. Any other coasts.
pub type Command = coast | forward | backward | left | right | brace

// A battery gains 1 in each tick, so a power of 1 can be kept up for ever.
pub const full_battery = 16
pub type Charge = u8 where 1 <= it <= full_battery

pub data Place { square: Square, facing: Direction }

pub Place is Shown {
  fn text(self) -> Text {
    "{grid.column_of(@square)},{grid.row_of(@square)},{@facing.name}"
  }
}

pub Place is FromText {
  misfit = "must be a column and a row from 1 to 11 and a direction, as in 3,6,east"

  fn read(text: Str) -> Place? {
    [column, row, facing] = text.split(',').list() else return none
    square = grid.square_at(try coordinate(column), try coordinate(row))
    Place { square, facing: try Direction.from_name(facing) }
  }
}

fn coordinate(digits: Str) -> Coordinate? { Coordinate.of(try digits.parse_digits(10)) }

pub type Robot {
  pub readonly seat: Size,  // how many robots entered the bout before it
  pub square: Square,
  pub readonly facing: Direction,
  pub readonly battery: Charge = full_battery,
  pub readonly command: Command = :coast,  // what it did in its latest tick
  pub readonly power: Power = 0,           // and how hard
  pub readonly processor: Processor,
}

pub fn Robot.new(seat: Size, program: Program, place: Place) -> Robot {
  Robot { seat, square: place.square, facing: place.facing, processor: Processor.new(program) }
}

// Runs the program for one tick, and returns what the wheels try to do. The robot pays for its
// power whether or not it gets anywhere.
pub fn Robot.act(edit self, readings: Readings) -> Effort {
  @command = if @processor.run_tick(readings) is some(byte) {
    Command.all.get(byte) else :coast
  } else {
    :coast
  }

  @power = match @command {
    :forward | :backward | :brace => min(min(@processor.throttle, max_power), @battery)
    :coast | :left | :right => 0
  }

  @battery = min(@battery - @power + 1, full_battery)
  if @command == :left { @facing = @facing.turned(3) }
  if @command == :right { @facing = @facing.turned(1) }
  @effort()
}

// Returns the robot as `act` would leave it, without changing this one. Claims and traces use it.
pub fn Robot.after_acting(self, readings: Readings) -> Robot {
  claim never panics
  claim result.seat == @seat and result.square == @square

  var robot = self
  _ = robot.act(readings)
  robot
}

// Whether another robot is this one in all but its seat, on a platform that may have been turned.
pub spec fn Robot.is_shown_by(self, image: Robot, view: View) -> Bool {
  spot_of(image.square) == view.spot(spot_of(@square)) and @works_like(image, view)
}

pub spec fn Robot.works_like(self, image: Robot, view: View) -> Bool {
  image.facing == view.way(@facing) and image.battery == @battery and image.processor == @processor
}

// Whether this is another robot, on whatever square.
pub spec fn Robot.is_moved(self, from: Robot) -> Bool {
  @seat == from.seat and from.works_like(self, :same)
}

pub proof fn acts_alike(robot: Robot, image: Robot, view: View, readings: Readings) {
  require view is :same | :turned, robot.works_like(image, view)
  claim robot.after_acting(readings).works_like(image.after_acting(readings), view)
  claim image.after_acting(readings).effort() == view.effort(robot.after_acting(readings).effort())
}

// Returns what the wheels tried to do in the latest tick.
pub fn Robot.effort(self) -> Effort {
  match @command {
    :forward if @power > 0 => Effort { heading: @facing, power: @power }
    :backward if @power > 0 => Effort { heading: @facing.opposite(), power: @power }
    :forward | :backward | :brace | :coast | :left | :right => Effort { power: @power }
  }
}

// Returns what it did in its latest tick, in a replay's words.
pub fn Robot.action(self) -> Text {
  match @command {
    :forward | :backward | :brace => "{@command.name} {@power}"
    :left | :right => "turn {@command.name}"
    :coast => "coast"
  }
}
