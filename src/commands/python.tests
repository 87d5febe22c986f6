// `make` prints nothing if Python disagrees, can't read the pages or dies.
import glue
import sim
import server/scenarios { CommandResult, run_command }
import /src/checker { Checker, Entry, Reading }
import /src/main { borrowing, refusal, with_tool }

with scenarios

test "nothing is printed if Python disagrees" {
  Checker.find_faults.answer_next(["1/2 doesn't equal 1/3"])
  with_tool(() => {
    expect run_command(borrowing)
      == refusal(3, "nothing was printed, since Python found that 1/2 doesn't equal 1/3")
  })
}

test "nothing is printed if Python can't read the pages" {
  Checker.read_back.answer_next(glue.LibraryError { message: "number 3 is where 2 should be" })
  with_tool(() => {
    expect run_command(borrowing) == refusal(
      3,
      "nothing was printed, since Python's check failed: number 3 is where 2 should be",
    )
  })
}

// A call panics if Python dies in it. There's no `forward`, so a new call has to be added here.
type DyingPython { fatal: PythonCall }
type PythonCall = identity | find_faults | read_back

DyingPython is Checker {
  fn identity(self) -> Text {
    if @fatal == :identity { panic("Python died") }
    Checker.identity()
  }

  fn find_faults(self, entries: [Entry]) -> List<Text> {
    if @fatal == :find_faults { panic("Python died") }
    Checker.find_faults(entries)
  }

  fn read_back(self, text: Str) -> Reading {
    if @fatal == :read_back { panic("Python died") }
    Checker.read_back(text)
  }
}

fn python_died() -> CommandResult {
  refusal(
    3,
    "nothing was printed, since Python's check failed: it was stopped before it had finished",
  )
}

test "nothing is printed if Python dies, in any call" {
  sim.allow_panics(1)
  with Checker = DyingPython { fatal: each(PythonCall.all) } {
    with_tool(() => {
      expect run_command("{borrowing} --key {each("worked", "short")}") == python_died()
    })
  }
}

test "nothing is printed if another Python has taken over, for either check" {
  for _ in 0..each(1, 2) { Checker.identity.answer_next("the first Python") }
  with_tool(() => { expect run_command(borrowing) == python_died() })
}
