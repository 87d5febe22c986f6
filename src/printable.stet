// Lays out a pack, and has Python check it. Only pages that pass can be printed.
import ./checker { Checker, Entry, Reading, Solution }
import ./checker_process { CheckerProcess }
import ./luck
import ./mistakes { Attempt, Mistake }
import ./numbers { Calculation, Line, Number }
import ./pack { Pack }
import ./pages { KeyStyle }
import ./working { Working }

pub check Printable { pub text: Text }

pub data Disagreement { fault: Text }

pub fn Printable.of(pack: Pack, seed: Int, style: KeyStyle, process: CheckerProcess) -> Printable {
  claim if succeeds {
    any Checker.find_faults(entries) returned faults {
      faults.is_empty() and every sheet in pack.sheets {
        every working in sheet { entries.has(entry_for(working, pack.lesson.ignored)) }
      }
    }
  }

  claim if succeeds {
    any Checker.read_back(text) returned reading {
      text == result.text and shows(reading, pack.sheets, pack.lesson.ignored, style)
    }
  }

  ignored = pack.lesson.ignored

  // Both are made first, so that Python doesn't wait between its checks.
  text = pages.render(pack, seed, style)
  entries = pack.sheets.flat_map(sheet => sheet.map(working => entry_for(working, ignored)))
  faults = process.ask(() => Checker.find_faults(entries))
  if faults.first() is some(fault) { fail Disagreement { fault } }

  if not is_faithful(process.ask(() => Checker.read_back(text)), pack.sheets, ignored, style) {
    fail Disagreement { fault: "the pages don't show the questions and answers that were worked" }
  }

  Printable { text }
}

// Each question is in the same place on its worksheet and its key, which has all of its lines,
// or just the last if it's short, and names the ignored mistakes that get it right. No page of a
// worksheet has more than twenty.
spec fn shows(
  reading: Reading,
  sheets: [List<Working>],
  ignored: Set<Mistake>,
  style: KeyStyle,
) -> Bool {
  reading.worksheets.size == sheets.size
    and reading.keys.size == sheets.size
    and (every length in reading.page_lengths { length <= 20 })
    and every number, sheet in sheets {
      (worksheet, key) = (reading.worksheets[number], reading.keys[number])
      worksheet.size == sheet.size and key.size == sheet.size and every at, working in sheet {
        worksheet[at] == working.question
          and (if style == :short { answers(key[at], working) } else { solves(key[at], working) })
          and luck.are_lucky_but_ignored(key[at].to_check_for, working, ignored)
      }
    }
}

spec fn solves(solution: Solution, working: Working) -> Bool {
  solution.question == working.question
    and solution.lines.size == working.steps.size
    and every at, line in solution.lines {
      step = working.steps[at]
      match line {
        :number(number) => step.line is :number(worked) and is_printed(number, worked)
        :calculation(calculation) => step.line is :calculation(worked)
          and calculation.operation == worked.operation
          and is_printed(calculation.left, worked.left)
          and is_printed(calculation.right, worked.right)
      }
    }
}

spec fn answers(solution: Solution, working: Working) -> Bool {
  solution.question == working.question
    and solution.lines is [:number(number)]
    and working.steps.last() is some(step)
    and step.line is :number(worked)
    and is_printed(number, worked)
}

spec fn is_printed(number: Number, worked: Number) -> Bool {
  number.whole == worked.whole
    and number.top == worked.top
    and number.bottom == if worked.top > 0 { worked.bottom } else { 1 }
}

fn is_faithful(
  reading: Reading,
  sheets: [List<Working>],
  ignored: Set<Mistake>,
  style: KeyStyle,
) -> Bool {
  claim if result { shows(reading, sheets, ignored, style) }

  reading.worksheets
      == sheets.map(sheet => sheet.map(working => Calculation { ..working.question }))
    and reading.keys
      == sheets.map(sheet => sheet.map(working => solution_of(working, ignored, style)))
    and reading.page_lengths.all(length => length <= pages.per_page)
}

fn solution_of(working: Working, ignored: Set<Mistake>, style: KeyStyle) -> Solution {
  Solution {
    question: working.question,
    lines: match style {
      :worked => working.steps.map(step => as_printed(step.line))
      :short => [as_printed(:number(working.answer))]
    },
    to_check_for: mistakes.to_check_for(working, ignored),
  }
}

fn as_printed(line: Line) -> Line {
  match line {
    :calculation(calculation) => :calculation(Calculation {
      ..calculation,
      left: without_idle_bottom(calculation.left),
      right: without_idle_bottom(calculation.right),
    })
    :number(number) => :number(without_idle_bottom(number))
  }
}

// A number with no fraction is printed as just its whole.
fn without_idle_bottom(number: Number) -> Number {
  if number.has_fraction() { number } else { Number { whole: number.whole } }
}

fn entry_for(working: Working, ignored: Set<Mistake>) -> Entry {
  // Python checks only what it's sent, so only the ignored mistakes may be left out.
  claim result.question == "{working.question}"
  claim every step in working.steps { result.lines.has("{step.line}") }
  claim every line in working.calculations() {
    every answer in mistaken_answers(line, ignored) { result.mistaken.has(answer) }
  }

  Entry {
    question: "{working.question}",
    lines: working.steps.map(step => "{step.line}"),
    mistaken: working.calculations().flat_map(line => mistaken_answers(line, ignored)),
  }
}

fn mistaken_answers(line: Calculation, ignored: Set<Mistake>) -> List<Text> {
  claim every mistake: Mistake {
    ignored.has(mistake) or every attempt in mistake.attempts(line) { result.has(as_text(attempt)) }
  }

  Mistake.all.flat_map(mistake => {
    attempts = if ignored.has(mistake) { List<Attempt>() } else { mistake.attempts(line) }
    attempts.map(attempt => as_text(attempt))
  })
}

fn as_text(attempt: Attempt) -> Text { "{attempt.top}/{attempt.bottom}" }
