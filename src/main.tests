// Helpers that run the real main on a simulated machine. The tests that use them are in command/,
// with a file for each subject.
import server/scenarios { CommandResult, read_file, run_command, write_file }

pub const example: [u8] = embed "../examples/fleet.csv"

// Runs `scene` on a machine that has the program and no files.
pub fn with_machine(scene: fn()) { scenarios.run(main, autostart: false, scene: scene) }

// The same, but with the README's example as fleet.csv.
pub fn with_example(scene: fn()) {
  scenarios.run(main, autostart: false, files: [("fleet.csv", example.utf8_lossy())], scene)
}

// Asks about this snapshot, from a file.
pub fn ask(input: Str, question: Str) -> CommandResult {
  write_file("any.csv", input)
  run_command("any.csv {question}")
}

pub fn refusal(message: Str) -> CommandResult {
  CommandResult { exit_code: 2, stderr: "drain: {message}\n" }
}

// The question is refused from a file and from standard input, and earlier files are left as they
// were.
pub fn expect_refusal(input: Str, question: Str, message: Str) {
  write_file("any.csv", input)
  write_file("out.csv", "earlier")
  write_file("routes.csv", "earlier")
  expect run_command("any.csv {question}") == refusal(message)
  expect run_command("- {question} --try 0 --forecast out.csv", input: input) == refusal(message)
  expect run_command("any.csv {question} --forecast out.csv --routes routes.csv")
    == refusal(message)
  expect read_file("out.csv") == "earlier" and read_file("routes.csv") == "earlier"
}
