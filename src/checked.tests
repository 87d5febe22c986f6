// These tests call the real Python, except where they set its answer.
import glue
import ./examples { Operand, lesson_of, question }
import ./numbers { Calculation, Operation, Question }

fn small_pack() -> Pack { Pack.make(lesson_of([:subtract, :borrow], :borrow), 2, 3, 1) }

test "a right pack passes, and all its questions are sent" {
  expect Checked.of(small_pack()).pack.sheets == small_pack().sheets
  expect Checker.find_faults.calls[0].args.entries.size == 6
}

test "a pack that Python disagrees with is refused" {
  Checker.find_faults.answer_next(["no"])
  expect Checked.of(small_pack()) fails Disagreement { fault: "no" }
}

test "Python finds a wrong line, however close it is" {
  entry = Entry {
    question: "1 − 2/3",
    lines: ["3/3 − 2/3", "333333333333333333/1000000000000000000", "1/3"],
    mistaken: ["-1/3"],
  }

  expect Checker.find_faults([entry])
    == ["1 − 2/3 doesn't equal 333333333333333333/1000000000000000000"]
}

test "Python finds a lucky question" {
  expect Checker.find_faults([entry_for(Working.of(question("5 − 1/2")))])
    == ["a mistake gets 5 − 1/2 right, as 9/2"]
}

test "a line that isn't a number is an error" {
  entry = Entry { question: "1 − 2/3", lines: [each("", "1/0", "1 − ")], mistaken: [] }
  expect Checker.find_faults([entry]) fails glue.LibraryError { .. }
}

test "Python agrees about any question" (left: Operand, operation: Operation, right: Operand) {
  asked =
    Question.of(Calculation { left: left.number(), operation, right: right.number() }) else return
  working = Working.of(asked)
  faults = Checker.find_faults([entry_for(working)])
  expect faults.all(fault => fault.starts_with("a mistake gets"))
  expect faults.is_empty() != mistakes.is_lucky(working)
}
