// How the program says that there's no answer.

pub data Refusal { message: Text }

// The complaint has been printed, since something had to follow it.
pub data AlreadyComplained {}

// Prints the reason on standard error.
pub fn complain(reason: LogLine) { Log.line("drain: {reason}") }
