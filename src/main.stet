// The command line, and the exit status. The modules in command/ do each command's work.
import cli
import io
import system
import ./command/bout_command { BoutOptions, run_bout }
import ./command/failure { Failure }
import ./command/output { print }
import ./command/robot_files { RobotFiles, read_entrant, read_source }
import ./command/tournament_command { TournamentOptions, run_tournament }
import ./disassembler { disassemble }

// Runs shoving contests between robots. A robot is a file of up to 256 bytes, or assembly source
// if its name ends in .asm, in capital or small letters.
type Command =
  // play one bout, and print its replay
  | bout(robots: RobotFiles, BoutOptions)
  // play every seating, and print the standings
  // Before --, a file named like --seed=8 is taken for an option, so enter
  // a whole folder by ./* or by -- * after the options.
  | tournament(robots: RobotFiles, TournamentOptions)
  // write a robot's bytes to standard output
  | assemble(source: cli.File)
  // print a robot's bytes as source
  | disassemble(robot: cli.File)

Command is cli.Cli

fn run(command: Command) {
  match command {
    :bout(files, options) => run_bout(files, options)
    :tournament(files, options) => run_tournament(files, options)
    :assemble(source) => print(read_source(source).program)
    :disassemble(file) => print(disassemble(read_entrant(file).program))
  }
}

fn main() -> u8 {
  // However large a member's file is, every command reads it with a limit of a mebibyte or less.
  claim never uses files except [io.read, io.read_text]
  claim before io.read(_, max_bytes) { max_bytes <= 1_048_576 }
  claim before io.read_text(_, max_bytes) { max_bytes <= 1_048_576 }

  command = cli.read<Command>("arena") catch error { return cli.report(error) }
  run(command) catch error {
    return match error {
      Failure(:bad_robot(message)) => io.report(1, "arena: {system.unquoted_line(message)}")
      Failure(:bad_usage(message)) => io.report(2, "arena: {system.unquoted_line(message)}")
      io.Error(reason) => io.report(2, "arena: {reason}")
    }
  }

  0
}
