// What the commands print.
import io
import system
import ../lineup { Entrant }

// Writes to standard output at once, and fails if any output has been lost, so that a long list
// stops there. Unlike the function that with_stdout gives, this can be called while other cores
// work.
pub fn print(text: [u8]) { io.with_stdout(add => add(text)) }

// Call this only when nothing can refuse the contest any more, since a refusal has to stand alone.
pub fn warn_of_empty(entrants: [Entrant]) {
  for entrant in entrants {
    if entrant.program.is_empty() {
      path = system.unquoted_line(entrant.path)
      Log.line("arena: {path}: this robot is empty, so it will only coast")
    }
  }
}
