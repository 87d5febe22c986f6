// Helpers for the tests in commands/, which run the real main on a simulated machine.
import server/scenarios { CommandResult, run_command }

pub fn with_tool(scene: fn()) { scenarios.run(main, autostart: false, scene) }

pub const borrowing = "make --skills subtract,borrow --focus borrow"
pub const multiplying = "--skills multiply --focus multiply"
pub const see_advice = "Run `worksheets advise` with the same options to see what would help."

pub fn refusal(exit_code: u8, message: Str) -> CommandResult {
  CommandResult { exit_code, stderr: "worksheets: {message}\n" }
}

const golden = embed "golden/"

// Expects the command to print just what golden/NAME.txt holds, with no message but the warning.
pub fn expect_golden(command: Str, name: Str, warning: Str = "") {
  (_, pages) = golden.first_where(((file, _)) => file == "{name}.txt")
    else panic("there's no such golden file")
  stderr = if warning.is_empty() { "" } else { "worksheets: {warning}\n" }
  with_tool(() => {
    expect run_command(command)
      == CommandResult { exit_code: 0, stdout: pages.utf8_lossy(), stderr }
  })
}

// `make` only says how many questions qualify if there are too few. So this asks for one more sheet
// than that, with a question on each, and reads the count in the refusal.
pub fn expect_qualifying(command: Str, count: Int) {
  sheets = count + 1
  with_tool(() => {
    expect run_command("{command} --sheets {sheets} --questions 1") == refusal(
      1,
      "nothing was printed. Only {count} questions qualify, and the {sheets} sheets have to match without sharing any. {see_advice}",
    )
  })
}
