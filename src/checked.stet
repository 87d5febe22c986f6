// Has Python check a pack. Only a pack that passes can be laid out for printing.
import ./checker { Checker, Entry }
import ./mistakes { Mistake }
import ./pack { Pack }
import ./working { Working }

pub check Checked { pub pack: Pack }

pub data Disagreement { fault: Text }

pub fn Checked.of(take pack: Pack) -> Checked {
  claim if succeeds { Checker.find_faults returned [] }

  entries = pack.sheets.flat_map(sheet => sheet.map(working => entry_for(working)))
  faults = Checker.find_faults(entries)
  if faults.first() is some(fault) { fail Disagreement { fault } }
  Checked { pack }
}

fn entry_for(working: Working) -> Entry {
  attempts = Mistake.all.flat_map(mistake => mistake.attempts(working.question))
  Entry {
    question: "{working.question}",
    lines: working.steps.map(step => "{step.line}"),
    mistaken: attempts.map(attempt => "{attempt.top}/{attempt.bottom}"),
  }
}
