import ./examples { lesson_of, question }

fn Lesson.sets(self, text: Str) -> Bool { @admits(Working.of(question(text))) }

test "a question needs the emphasized skill, and none that wasn't chosen" {
  borrowing = lesson_of([:subtract, :borrow, :mixed], :borrow)
  expect borrowing.sets(each("5 − 2/3", "4 1/5 − 1 3/5"))
  expect not borrowing.sets("4 3/5 − 1 1/5")  // There's no borrowing.
  expect not borrowing.sets("4 1/8 − 1 3/8")  // 2 6/8 has to be simplified.
  expect not borrowing.sets("4 1/8 − 1/2")    // The half has to be renamed.
  expect not lesson_of([:subtract, :borrow], :borrow).sets("4 1/5 − 1 3/5")
}

test "an awkward denominator counts wherever it is in the working" {
  adding = lesson_of([:add, :unrelated], :unrelated)
  expect adding.sets("1/3 + 1/4") and not adding.sets("1/3 + 1/5")

  dividing = lesson_of([:divide, :multiply, :simplify, :carry], :divide, [2, 4, 8, 14])
  expect dividing.sets("1/2 ÷ 1/8") and not dividing.sets("1/2 ÷ 7/8")  // 1/2 × 8/7
}

test "a question that a mistake gets right is left out" {
  expect not lesson_of([:subtract, :borrow], :borrow).sets(each("5 − 1/2", "5 − 3/10"))
}

test "a question is left out if ignoring the wholes gets it right after borrowing" {
  borrowing = lesson_of([:subtract, :borrow, :mixed], :borrow)
  expect not borrowing.sets(each("7 − 6 3/4", "3 1/5 − 2 2/5"))  // 6 4/4 − 6 3/4, 2 6/5 − 2 2/5
  expect borrowing.sets(each("7 − 5 3/4", "2 − 3/4"))

  // Borrowing the only whole leaves none to ignore.
  expect borrowing.sets(each("1 − 3/4", "1 1/5 − 2/5"))
}

test "a question is left out if another operation gets it right after flipping" {
  dividing = lesson_of(Skill.all, :divide)
  expect not dividing.sets(each("1/3 ÷ 2", "3 ÷ 2/3"))  // 1/2 − 1/3, 3/1 + 3/2
  expect dividing.sets("1/2 ÷ 4")

  // 2/1 × 3/1 keeps its bottom, but that's the right method.
  expect dividing.sets("2 ÷ 1/3")
}

test "a lesson on multiplying has no divisions" {
  multiplying = lesson_of([:multiply, :divide], :multiply)
  expect multiplying.sets("1/2 × 3/5") and not multiplying.sets("1/3 ÷ 1/2")
}

fn borrowing_despite(ignored: [Mistake]) -> Lesson {
  lesson_of([:subtract, :borrow, :mixed], :borrow, ignored: ignored)
}

test "an ignored mistake rules no question out, on any line" {
  expect borrowing_despite([:ten_borrowed]).sets(each("5 − 3/10", "5 − 2/3"))
  expect borrowing_despite([:wholes_ignored]).sets("7 − 6 3/4")  // 6 4/4 − 6 3/4
}

test "every other mistake still does, even where an ignored one is right too" {
  expect not borrowing_despite([:ten_borrowed]).sets("5 − 1/2")
  expect not borrowing_despite([:ten_borrowed]).sets("9 − 9/10")    // 9 × 9/10
  expect not borrowing_despite([:ten_borrowed]).sets("7 − 6 3/10")  // 6 10/10 − 6 3/10
  expect borrowing_despite([:ten_borrowed, :wrong_operation]).sets("9 − 9/10")
}

test "ignoring mistakes lets in no other skill or denominator" {
  lenient = lesson_of([:subtract, :borrow], :borrow, [2, 5], ignored: Mistake.all)
  expect lenient.sets("1 − 1/2")
  expect not lenient.sets(each("5 − 3/10", "3 − 1 1/2", "4/5 − 1/5"))
}

test "a working denominator is allowed on every line but the question" {
  multiplying = lesson_of([:multiply], :multiply, working_denominators: [15, 30])
  expect multiplying.sets(each("2/3 × 4/5", "1/2 × 3/5"))
  expect not multiplying.sets(each("1/2 × 7/15", "7/15 × 1/2", "3/4 × 3/5"))
}

test "a flipped divisor and a simplified answer need their denominators too" {
  skills: List<Skill> = [:multiply, :divide, :simplify]
  expect lesson_of(skills, :divide, [3, 4], working_denominators: [2, 8]).sets("1/4 ÷ 2/3")
  expect not lesson_of(skills, :divide, [3, 4], working_denominators: [8]).sets("1/4 ÷ 2/3")  // 3/2
  expect lesson_of(skills, :simplify, [3, 4], working_denominators: [6, 12]).sets("1/4 × 2/3")
  expect not lesson_of(skills, :simplify, [3, 4], working_denominators: [12]).sets("1/4 × 2/3")
}

test "a working denominator lets in no other skill, and no lucky question" {
  subtracting =
    lesson_of([:subtract, :unrelated], :unrelated, [2, 3, 5], working_denominators: [6, 15])
  expect subtracting.sets("2/3 − 1/5")
  expect not subtracting.sets(each("1 2/3 − 1/5", "1/2 − 1/3"))  // 1/2 × 1/3
}
