// The tournament command, which prints the standings, and any list or final.
import cli
import ../engines
import ../finals { final_of }
import ../lineup { RobotCount }
import ../scoring { Score }
import ../standings { standings }
import ../tournament { Rounds, Tournament }
import ./failure { Failure }
import ./output { print, warn_of_empty }
import ./robot_files { RobotFiles, read_entrant }

pub data TournamentOptions {
  seats: RobotCount = 2,  // how many robots are in each bout
  rounds: Rounds = 100,   // how many sets of starting places to draw
  seed: u64 = 1,          // draws the starting places
  list: Bool,             // first print a line for each bout
  final: Int?,            // then play a final among the best N, and any that tie with them
}

pub TournamentOptions is cli.Cli

pub fn run_tournament(files: RobotFiles, options: TournamentOptions) {
  if options.final is some(size) and not (options.seats <= size <= files.size) {
    fail Failure.bad_usage("--final must be from the number of seats to the number of robots")
  }

  entrants = files.map(read_entrant)
  contest = Tournament.new(entrants, options.seats, options.rounds, options.seed) catch error {
    fail Failure.bad_usage(match error {
      :too_few_entrants => "there are more seats than robots"
      :too_many_bouts => "that's too many bouts to count: use fewer seats or rounds"
      :name_used_twice(name) => "two robots are named {name}"
    })
  }

  warn_of_empty(entrants)
  scores = play_and_print(contest, options.list)
  if options.final is some(size) {
    print("\nFinal\n")
    _ = play_and_print(final_of(contest, scores, size), options.list)
  }
}

// Plays and prints a tournament or its final, and returns each entrant's total.
fn play_and_print(contest: Tournament, is_listed: Bool) -> List<Score> {
  scores = engines.play(contest, is_listed, print)
  if is_listed { print("\n") }
  print(standings(contest, scores))
  scores
}
