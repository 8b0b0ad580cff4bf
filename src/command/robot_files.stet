// Reads robots from members' files. The claims on `main` hold each read to a size limit.
import cli
import io
import ../assembler { Assembly }
import ../lineup { Entrant }
import ../processor { Program, memory_size }
import ./failure { Failure }

pub type RobotFiles = List<cli.File> where it.size >= 2, "a contest needs at least two robots"

pub fn read_entrant(file: cli.File) -> Entrant {
  is_source = file.text().lower_ascii().ends_with(".asm")
  if not is_source { return Entrant.new(file.text(), read_bytes(file)) }
  Assembly { program, lines } = read_source(file)
  Entrant.new(file.text(), program, lines)
}

const max_source_bytes = 1_048_576

pub fn read_source(file: cli.File) -> Assembly {
  source = io.read_text(file.path(), max_source_bytes) catch error {
    fail Failure.bad_robot(match error.reason {
      :too_large => "{file.text()}: source can have at most {max_source_bytes} bytes"
      :not_utf8 => "{file.text()}: source must be UTF-8 text"
      else => fail error
    })
  }

  assembler.assemble(source) catch error {
    fail Failure.bad_robot("{file.text()}:{error.line_number}: {error.problem.message}")
  }
}

fn read_bytes(file: cli.File) -> Program {
  io.read(file.path(), max_bytes: memory_size) catch io.Error { reason: :too_large, .. } {
    fail Failure.bad_robot("{file.text()}: a robot can have at most {memory_size} bytes")
  }
}
