// What the commands print.
import io

// Writes to standard output at once, and fails if any output has been lost, so that a long list
// stops there. Unlike the function that with_stdout gives, this can be called while other cores
// work.
pub fn print(text: [u8]) { io.with_stdout(add => add(text)) }
