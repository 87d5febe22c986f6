import ./examples { lesson_of, question }

fn Lesson.sets(self, text: Str) -> Bool { @admits(Working.of(question(text))) }

test "a question needs the emphasized skill, and none that wasn't chosen" {
  borrowing = lesson_of([:subtract, :borrow, :mixed], :borrow)
  expect borrowing.sets(each("5 − 2/3", "4 1/5 − 1 3/5"))
  expect not borrowing.sets("4 3/5 − 1 1/5")  // There's no borrowing.
  expect not borrowing.sets("4 1/8 − 1 3/8")  // 2 6/8 has to be simplified.
  expect not borrowing.sets("4 1/8 − 1/2")    // The half has to be renamed.
  expect not lesson_of([:subtract, :borrow], :borrow).sets("4 1/5 − 1 3/5")
}

test "an awkward denominator counts wherever it is in the working" {
  adding = lesson_of([:add, :unrelated], :unrelated)
  expect adding.sets("1/3 + 1/4") and not adding.sets("1/3 + 1/5")

  dividing = lesson_of([:divide, :multiply, :simplify, :carry], :divide, [2, 4, 8, 14])
  expect dividing.sets("1/2 ÷ 1/8") and not dividing.sets("1/2 ÷ 7/8")  // 1/2 × 8/7
}

test "a question that a mistake gets right is left out" {
  expect not lesson_of([:subtract, :borrow], :borrow).sets(each("5 − 1/2", "5 − 3/10"))
}

test "a question is left out if ignoring the wholes gets it right after borrowing" {
  borrowing = lesson_of([:subtract, :borrow, :mixed], :borrow)
  expect not borrowing.sets(each("7 − 6 3/4", "3 1/5 − 2 2/5"))  // 6 4/4 − 6 3/4, 2 6/5 − 2 2/5
  expect borrowing.sets(each("7 − 5 3/4", "2 − 3/4"))

  // Borrowing the only whole leaves none to ignore.
  expect borrowing.sets(each("1 − 3/4", "1 1/5 − 2/5"))
}

test "a question is left out if another operation gets it right after flipping" {
  dividing = lesson_of(Skill.all, :divide)
  expect not dividing.sets(each("1/3 ÷ 2", "3 ÷ 2/3"))  // 1/2 − 1/3, 3/1 + 3/2
  expect dividing.sets("1/2 ÷ 4")

  // 2/1 × 3/1 keeps its bottom, but that's the right method.
  expect dividing.sets("2 ÷ 1/3")
}

test "a lesson on multiplying has no divisions" {
  multiplying = lesson_of([:multiply, :divide], :multiply)
  expect multiplying.sets("1/2 × 3/5") and not multiplying.sets("1/3 ÷ 1/2")
}
