// The command line.
import cli
import io
import system
import ./bout { SquareTaken }
import ./command/failure { Failure }
import ./command/output { print, warn_of_empty }
import ./command/robot_files { RobotFiles, read_entrant, read_source }
import ./disassembler { disassemble }
import ./lineup { Entrant, RobotCount }
import ./naming { Name }
import ./replay { Start }
import ./robot { Place }
import ./scoring { Score }
import ./tournament { Rounds, Tournament }
import ./watch { Ticks, Watch }

// Runs shoving contests between robots. A robot is a file of up to 256 bytes, or assembly source
// if its name ends in .asm, in capital or small letters.
type Command =
  // play one bout, and print its replay
  | bout(robots: RobotFiles, BoutOptions)
  // play every seating, and print the standings
  // Before --, a file named like --seed=8 is taken for an option, so enter
  // a whole folder by ./* or by -- * after the options.
  | tournament(robots: RobotFiles, TournamentOptions)
  // write a robot's bytes to standard output
  | assemble(source: cli.File)
  // print a robot's bytes as source
  | disassemble(robot: cli.File)

data BoutOptions {
  at: List<Place>,    // where a robot starts, as in 3,6,east: give one for each robot, or none
  seed: u64 = 1,      // draws the starting places, if there's no --at
  brief: Bool,        // print only how it ended, and any traces
  watch: List<Text>,  // trace what every robot of this name reads and runs
  ticks: Ticks?,      // trace only these ticks, as in 7 or 7-9
} where ticks is none or not watch.is_empty(), "--ticks needs --watch"

data TournamentOptions {
  seats: RobotCount = 2,  // how many robots are in each bout
  rounds: Rounds = 100,   // how many sets of starting places to draw
  seed: u64 = 1,          // draws the starting places
  list: Bool,             // first print a line for each bout
  final: Int?,            // then play a final among the best N, and any that tie with them
}

Command is cli.Cli
TournamentOptions is cli.Cli

BoutOptions is cli.Cli {
  at as "--at PLACE", watch as "--watch NAME", ticks as "--ticks TICKS"
}

fn pair_up(entrants: [Entrant], places: [Place]) -> List<Start> {
  List.filled_by(entrants.size, i => Start { entrant: entrants[i], place: places[i] })
}

fn run_bout(files: RobotFiles, options: BoutOptions) {
  count = RobotCount.of(files.size)
    else fail Failure.bad_usage("the platform has room for {lineup.max_robots} robots")
  if not options.at.is_empty() and options.at.size != count {
    fail Failure.bad_usage("give --at once for each robot, or not at all")
  }

  entrants = files.map(read_entrant)
  names = options.watch.map(name => Name.new(name))
  for name in names {
    if not entrants.any(entrant => entrant.name.is_printed_as(name)) {
      fail Failure.bad_usage("no robot is named {name.printed}")
    }
  }

  starts = if options.at.is_empty() {
    pair_up(lineup.in_standard_order(entrants), lineup.draw_places(options.seed, 1, count))
  } else {
    pair_up(entrants, options.at)
  }

  watched = Watch { names, ticks: options.ticks else Ticks {} }
  text = replay.replay(starts, options.brief, watched) catch SquareTaken {} {
    fail Failure.bad_usage("two robots can't start on one square")
  }

  warn_of_empty(entrants)
  print(text)
}

fn run_tournament(files: RobotFiles, options: TournamentOptions) {
  if options.final is some(size) and not (options.seats <= size <= files.size) {
    fail Failure.bad_usage("--final must be from the number of seats to the number of robots")
  }

  entrants = files.map(read_entrant)
  contest = Tournament.new(entrants, options.seats, options.rounds, options.seed) catch error {
    fail Failure.bad_usage(match error {
      :too_few_entrants => "there are more seats than robots"
      :too_many_bouts => "that's too many bouts to count: use fewer seats or rounds"
      :name_used_twice(name) => "two robots are named {name}"
    })
  }

  warn_of_empty(entrants)
  scores = play_stage(contest, options.list)
  if options.final is some(size) {
    print("\nFinal\n")
    _ = play_stage(contest.final(scores, size), options.list)
  }
}

// Plays and prints a tournament or its final, and returns each entrant's total.
fn play_stage(contest: Tournament, is_listed: Bool) -> List<Score> {
  scores = if is_listed { contest.list(print) } else { contest.scores() }
  if is_listed { print("\n") }
  print(contest.standings(scores))
  scores
}

fn run(command: Command) {
  match command {
    :bout(files, options) => run_bout(files, options)
    :tournament(files, options) => run_tournament(files, options)
    :assemble(source) => print(read_source(source).program)
    :disassemble(file) => print(disassemble(read_entrant(file).program))
  }
}

fn main() -> u8 {
  // However large a member's file is, every command reads it with a limit of a mebibyte or less.
  claim never uses files except [io.read, io.read_text]
  claim before io.read(_, max_bytes) { max_bytes <= 1_048_576 }
  claim before io.read_text(_, max_bytes) { max_bytes <= 1_048_576 }

  command = cli.read<Command>("arena") catch error { return cli.report(error) }
  run(command) catch error {
    return match error {
      Failure(:bad_robot(message)) => io.report(1, "arena: {system.unquoted_line(message)}")
      Failure(:bad_usage(message)) => io.report(2, "arena: {system.unquoted_line(message)}")
      io.Error(reason) => io.report(2, "arena: {reason}")
    }
  }

  0
}
