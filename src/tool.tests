// Helpers for tests that run the real main on a simulated machine.
import server/scenarios { CommandResult, run_command }
import ./main
import ./samples { example_code }

pub fn with_tool(scene: fn()) { scenarios.run(main.main, autostart: false, scene) }

// Checks that a command exits with 2, and prints nothing but this message.
pub fn expect_refused(command: Str, message: Str, input: Str = "") {
  expect run_command(command, input: input)
    == CommandResult { exit_code: 2, stderr: "heapquiz: {message}\n" }
}

// The same, for an answer to the example.
pub fn expect_answer_refused(answer: Str, message: Str) {
  expect_refused("check {example_code}", message, input: answer)
}

// Checks that an answer, in a file or on standard input, gets the same feedback as these rows.
pub fn expect_marked_as(code: Str, answer: Str, rows: Str, exit_code: Int, verdict: Str) {
  alone = run_command("check {code}", input: rows)
  expect alone.exit_code == exit_code and alone.stdout.contains(verdict)
  expect run_command("check {code}", input: answer) == alone

  scenarios.write_file("sheet.txt", "\u{FEFF}{answer}")
  expect run_command("check {code} sheet.txt") == alone
}

pub fn code_on(page: Str) -> Str {
  page.words().get(2) else panic("a page starts with its code")
}
