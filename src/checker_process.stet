// Turns Python's death into a failed check. Left alone, Stet panics in a call that's under way, and
// starts another Python for a later one.
import glue
import tasks
import ./checker { Checker }

// The process that has to last until the checks are done.
pub type CheckerProcess { identity: Text }

pub fn CheckerProcess.new() -> CheckerProcess {
  CheckerProcess { identity: contained(() => Checker.identity()) }
}

// Returns what the calls do, if this same process is still there after them.
pub fn CheckerProcess.ask<R: Copy + Owned>(
  self,
  calls: concurrent fn() -> R fails glue.LibraryError,
) -> R {
  (answer, identity) = contained(() => (calls(), Checker.identity()))
  if identity != @identity { fail died() }
  answer
}

fn contained<R: Copy + Owned>(calls: concurrent fn() -> R fails glue.LibraryError) -> R {
  tasks.isolated(calls) catch tasks.StopReport(_) { fail died() }
}

fn died() -> glue.LibraryError {
  glue.LibraryError { message: "it was stopped before it had finished" }
}
