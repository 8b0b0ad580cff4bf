// The bout command, which plays one bout and prints its replay.
import cli
import ../bout { SquareTaken }
import ../lineup { Entrant, RobotCount }
import ../naming { Name }
import ../replay { Start }
import ../robot { Place }
import ../watch { Ticks, Watch }
import ./failure { Failure }
import ./output { print, warn_of_empty }
import ./robot_files { RobotFiles, read_entrant }

pub data BoutOptions {
  at: List<Place>,    // where a robot starts, as in 3,6,east: give one for each robot, or none
  seed: u64 = 1,      // draws the starting places, if there's no --at
  brief: Bool,        // print only how it ended, and any traces
  watch: List<Text>,  // trace what every robot of this name reads and runs
  ticks: Ticks?,      // trace only these ticks, as in 7 or 7-9
} where ticks is none or not watch.is_empty(), "--ticks needs --watch"

pub BoutOptions is cli.Cli {
  at as "--at PLACE", watch as "--watch NAME", ticks as "--ticks TICKS"
}

pub fn run_bout(files: RobotFiles, options: BoutOptions) {
  count = RobotCount.of(files.size)
    else fail Failure.bad_usage("the platform has room for {lineup.max_robots} robots")
  if not options.at.is_empty() and options.at.size != count {
    fail Failure.bad_usage("give --at once for each robot, or not at all")
  }

  entrants = files.map(read_entrant)
  names = options.watch.map(name => Name.new(name))
  for name in names {
    if not entrants.any(entrant => entrant.name.is_printed_as(name)) {
      fail Failure.bad_usage("no robot is named {name.printed}")
    }
  }

  starts = if options.at.is_empty() {
    pair_up(lineup.in_standard_order(entrants), lineup.draw_places(options.seed, 1, count))
  } else {
    pair_up(entrants, options.at)
  }

  watched = Watch { names, ticks: options.ticks else Ticks {} }
  text = replay.replay(starts, options.brief, watched) catch SquareTaken {} {
    fail Failure.bad_usage("two robots can't start on one square")
  }

  warn_of_empty(entrants)
  print(text)
}

fn pair_up(entrants: [Entrant], places: [Place]) -> List<Start> {
  List.filled_by(entrants.size, i => Start { entrant: entrants[i], place: places[i] })
}
