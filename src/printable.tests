// These tests call the real Python, except where they set its answer.
import glue
import ./examples { Operand, calculation, lesson_of, number, question }
import ./numbers { Operation, Question }
import ./skills { Skill }

fn small_pack() -> Pack { Pack.make(lesson_of([:subtract, :borrow], :borrow), 2, 3, 1) }

test "a right pack passes, and all its questions are sent" {
  style = each(KeyStyle.all)
  expect Printable.of(small_pack(), 1, style, CheckerProcess.new()).text
    == pages.render(small_pack(), 1, style)
  expect Checker.find_faults.calls[0].args.entries.size == 6
}

test "a pack that Python disagrees with is refused" {
  Checker.find_faults.answer_next(["no"])
  expect Printable.of(
    small_pack(),
    1,
    each(KeyStyle.all),
    CheckerProcess.new(),
  ) fails Disagreement { fault: "no" }
}

test "Python finds a wrong line, however close it is" {
  entry = Entry {
    question: "1 − 2/3",
    lines: ["3/3 − 2/3", "333333333333333333/1000000000000000000", "1/3"],
    mistaken: ["-1/3"],
  }

  expect Checker.find_faults([entry])
    == ["1 − 2/3 doesn't equal 333333333333333333/1000000000000000000"]
}

test "Python finds a lucky question" {
  expect Checker.find_faults([entry_for(Working.of(question("5 − 1/2")), Set())])
    == ["a mistake gets 5 − 1/2 right, as 9/2"]
}

test "Python finds a question that's lucky on a later line" {
  expect Checker.find_faults([entry_for(Working.of(question("7 − 6 3/4")), Set())])
    == ["a mistake gets 7 − 6 3/4 right, as 1/4"]
}

test "Python still checks a mistake that gives the same answer as an ignored one" {
  working = Working.of(question("9 − 9/10"))  // Multiplying works too, on both lines.
  expect Checker.find_faults([entry_for(working, Set.of([:ten_borrowed]))])
    == ["a mistake gets 9 − 9/10 right, as 81/10", "a mistake gets 9 − 9/10 right, as 810/100"]
  expect Checker.find_faults([entry_for(working, Set.of([:ten_borrowed, :wrong_operation]))]) == []
}

test "a line that isn't a number is an error" {
  entry = Entry { question: "1 − 2/3", lines: [each("", "1/0", "1 − ")], mistaken: [] }
  expect Checker.find_faults([entry]) fails glue.LibraryError { .. }
}

test "Python agrees about any question" (
  left: Operand,
  operation: Operation,
  right: Operand,
  chosen: Set<Mistake>,
) {
  asked =
    Question.of(Calculation { left: left.number(), operation, right: right.number() }) else return
  working = Working.of(asked)
  ignored = if each(false, true) { chosen } else { Set() }
  faults = Checker.find_faults([entry_for(working, ignored)])
  expect faults.all(fault => fault.starts_with("a mistake gets"))
  expect faults.is_empty() != mistakes.is_lucky(working, ignored)
}

fn worksheet_page() -> Text {
  [
    "Fractions: set 7, worksheet 1",
    "",
    "Name: ____",
    "",
    "",
    "           2                  1     11",
    "1)   5  −  ─  =       2)   2 ──  +  ──  =",
    "           3                 12     12",
    "",
    "",
  ].join("\n")
}

fn key_page() -> Text {
  [
    "Fractions: set 7, worksheet 1, answer key",
    "",
    "1)    5 − 2/3",
    "    = 4 3/3 − 2/3  borrow one whole",
    "    = 4 1/3        subtract",
    "    Check the working for: ten_borrowed, first_flipped",
    "",
  ].join("\n")
}

fn two_pages() -> Text { "{worksheet_page()}\x0c{key_page()}" }

test "Python reads what the pages say" {
  lines: List<Line> = [:calculation(calculation("4 3/3 − 2/3")), :number(number("4 1/3"))]
  expect Checker.read_back(two_pages()) == Reading {
    worksheets: [[calculation("5 − 2/3"), calculation("2 1/12 + 11/12")]],
    keys: [
      [
        Solution {
          question: calculation("5 − 2/3"),
          lines,
          to_check_for: [:ten_borrowed, :first_flipped],
        },
      ],
    ],
    page_lengths: [2],
  }
}

fn further_page() -> Text { worksheet_page().replace("2)", "4)").replace("1)", "3)") }

test "Python reads a worksheet that goes on to a further page" {
  reading = Checker.read_back("{worksheet_page()}\x0c{further_page()}")
  expect reading.worksheets.map(sheet => sheet.size) == [4] and reading.page_lengths == [2, 2]
}

test "Python refuses a further page that's misnumbered, or doesn't begin as the first does" {
  (right, wrong) = each(
    ("3)", "1)"),
    ("worksheet 1", "worksheet 2"),
    ("Fractions: set 7, worksheet 1\n\n", ""),
    ("Name: ____\n\n", ""),
  )

  expect Checker.read_back(
    "{worksheet_page()}\x0c{further_page().replace(right, wrong)}"
  ) fails glue.LibraryError { .. }
}

test "Python refuses a question that's split between pages" {
  heading = "Fractions: set 7, worksheet 1\n\nName: ____\n\n\n"
  line = each("1)   5", "           3")
  expect Checker.read_back(
    worksheet_page().replace(line, "\x0c{heading}{line}")
  ) fails glue.LibraryError { .. }
}

test "Python refuses pages that are misnumbered or out of line" {
  (right, wrong) = each(
    ("  2                  1", " 2                   1"),
    ("   12     12", "    12    12"),
    ("──  +", "─   +"),
    ("5  −", "5   "),
    ("──  =", "──"),
    ("2)", "3)"),
    ("1)    5", "2)    5"),
    ("1, answer key", "2, answer key"),
    ("= 4 1/3", "  4 1/3"),
    ("ten_borrowed", "tenths"),
    ("ten_borrowed, first_flipped", ""),
    ("first_flipped\n", "first_flipped\n    = 4 1/3        subtract\n"),
    (
      "3                 12     12\n",
      "3                 12     12\n\nCheck the working for: ten_borrowed\n",
    ),
  )

  expect Checker.read_back(two_pages().replace(right, wrong)) fails glue.LibraryError { .. }
}

fn short_key_page() -> Text {
  [
    "Fractions: set 7, worksheet 1, answer key",
    "",
    "1)  5 − 2/3        = 4 1/3",
    "                   Check the working for: ten_borrowed, first_flipped",
    "2)  2 1/12 + 11/12 = 3",
    "",
  ].join("\n")
}

test "Python reads what a short key says" {
  expect Checker.read_back(short_key_page()).keys == [
    [
      Solution {
        question: calculation("5 − 2/3"),
        lines: [:number(number("4 1/3"))],
        to_check_for: [:ten_borrowed, :first_flipped],
      },
      Solution {
        question: calculation("2 1/12 + 11/12"),
        lines: [:number(number("3"))],
        to_check_for: [],
      },
    ],
  ]
}

test "Python refuses a short key that's misnumbered, or has more or less than its answers" {
  (right, wrong) = each(
    ("2)", "3)"),
    (" = 3", ""),
    (" = 3", " = "),
    ("= 3", "= 3  add"),
    ("= 3\n", "= 3\n    = 3\n"),
    ("\n2)", "\n\n2)"),
    ("ten_borrowed", "tenths"),
    ("first_flipped\n", "first_flipped\n    Check the working for: ten_carried\n"),
  )

  expect Checker.read_back(short_key_page().replace(right, wrong)) fails glue.LibraryError { .. }
}

type Misprint =
  | swapped_questions
  | swapped_keys
  | lost_question
  | lost_line
  | skipped_ahead
  | extra_page
  | crowded_page

test "pages that read differently from the pack are refused" {
  var reading = Checker.read_back(pages.render(small_pack(), 1, :worked))
  match each(Misprint.all) {
    :swapped_questions => reading.worksheets[1].swap(0, 2)
    :swapped_keys => reading.keys.swap(0, 1)
    :lost_question => reading.worksheets[0].truncate(2)
    :lost_line => reading.keys[1][2].lines.truncate(1)
    :skipped_ahead => reading.keys[0][0].lines[0] = reading.keys[0][0].lines[1]
    :extra_page => reading.worksheets.push([])
    :crowded_page => reading.page_lengths[1] = 21
  }

  Checker.read_back.answer_next(reading)
  expect Printable.of(small_pack(), 1, :worked, CheckerProcess.new()) fails Disagreement {
    fault: "the pages don't show the questions and answers that were worked",
  }
}

test "a short key with a wrong or an unfinished answer is refused" {
  var reading = Checker.read_back(pages.render(small_pack(), 1, :short))
  worked = Checker.read_back(pages.render(small_pack(), 1, :worked)).keys[1][2].lines
  reading.keys[1][2].lines = each([], reading.keys[1][0].lines, copy worked[..1], worked)
  Checker.read_back.answer_next(reading)
  expect Printable.of(small_pack(), 1, :short, CheckerProcess.new()) fails Disagreement { .. }
}

test "a short key is refused in place of a worked one" {
  Checker.read_back.answer_next(Checker.read_back(pages.render(small_pack(), 1, :short)))
  expect Printable.of(small_pack(), 1, :worked, CheckerProcess.new()) fails Disagreement { .. }
}

test "a key that doesn't name just the lucky mistakes, in order, is refused" {
  pack = Pack.make(lesson_of([:subtract, :borrow], :borrow, [2], 1, Mistake.all), 1, 1, 1)
  style = each(KeyStyle.all)
  var reading = Checker.read_back(pages.render(pack, 1, style))
  named = copy reading.keys[0][0].to_check_for
  expect named == [:wholes_ignored, :borrowed_and_turned, :wrong_operation]  // for 1 − 1/2

  reading.keys[0][0].to_check_for =
    each([], copy named[1..], named.reversed(), named + [:ten_carried])
  Checker.read_back.answer_next(reading)
  expect Printable.of(pack, 1, style, CheckerProcess.new()) fails Disagreement { .. }
}

test "the pages of any lesson read back" (seed: Int, chosen: List<Mistake>) {
  ignored = if each(false, true) { chosen } else { [] }
  lesson = lesson_of(Skill.all, each(Skill.all), [2, 3, 6, 12], max_whole: 2, ignored: ignored)
  pack = Pack.make(lesson, 2, 11, seed)
  for style in KeyStyle.all {
    expect Printable.of(pack, seed, style, CheckerProcess.new()) succeeds
  }
}
