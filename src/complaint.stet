// How the program says that there's no answer.
import io

pub data Refusal { message: Text }

// Prints the reason on standard error, and returns the exit code.
pub fn complain(reason: LogLine) -> u8 {
  claim result == 2

  io.report(2, "drain: {reason}")
}
