// What a teacher is promised of any question that a lesson lets in.
part of lesson

// Ignoring more mistakes loses no question, and gains only ones that they get right. Those keep to
// the skills and the denominators of the stricter lesson.
pub proof fn ignoring_only_excuses_luck(strict: Lesson, lenient: Lesson, working: Working) {
  require identical(lenient, Lesson { ..strict, ignored: lenient.ignored })
  require every mistake in strict.ignored { lenient.ignored.has(mistake) }

  claim if strict.is_fair(working) { lenient.is_fair(working) }
  claim if lenient.is_fair(working) {
    strict.keeps_to_skills(working) and strict.keeps_to_denominators(working)
  }

  claim if lenient.is_fair(working) and not strict.is_fair(working) {
    any mistake in lenient.ignored {
      not strict.ignored.has(mistake) and luck.gets_a_line_right(mistake, working)
    }
  }
}

// A working denominator is never on a worksheet, and a key has none that the teacher didn't name.
pub proof fn no_denominator_is_a_surprise(lesson: Lesson, working: Working) {
  require lesson.is_fair(working)

  claim every number in [working.question.left, working.question.right] {
    number.bottom == 1 or lesson.denominators.has(number.bottom)
  }

  // A number with no top is printed as just its whole.
  claim every step in working.steps {
    every number in step.line.numbers() {
      number.top == 0
        or number.bottom == 1
        or lesson.denominators.has(number.bottom)
        or lesson.working_denominators.has(number.bottom)
    }
  }
}

// A teacher who reads the working only where the key says to passes no listed mistake, and is never
// sent to look for one that would show in the answer.
pub proof fn no_lucky_mistake_goes_unnamed(lesson: Lesson, working: Working, named: [Mistake]) {
  require lesson.is_fair(working), luck.are_lucky_but_ignored(named, working, lesson.ignored)

  claim every mistake: Mistake {
    named.has(mistake) == luck.gets_a_line_right(mistake, working)
  }

  // Borrowing for tenths, as in 4 1/10 − 3/10 or 4 1/10 − 3/4, always comes with its reminder.
  spec (left, right) = (working.question.left, working.question.right)
  spec is_short_of_tenths = left.bottom == 10 and left.top * right.bottom < right.top * 10
  claim if working.question.operation == :subtract and is_short_of_tenths {
    named.has(:ten_borrowed)
  }

  if working.question.operation == :subtract and is_short_of_tenths {
    luck.borrowing_for_tenths_is_caught(working.question)
  }
}

// What a teacher would least want to find on a sheet, in terms of the question's own numbers.
pub proof fn no_child_is_ambushed(lesson: Lesson, working: Working) {
  require lesson.is_fair(working)

  spec left = working.question.left
  spec right = working.question.right

  // A class that can't borrow never has to take a larger fraction from a smaller one.
  claim if working.question.operation == :subtract and not lesson.skills.has(:borrow) {
    left.top * right.bottom >= right.top * left.bottom
  }

  // A class that can't rename never adds or subtracts unlike fractions.
  claim if working.question.operation is :add | :subtract and left.top > 0 and right.top > 0 {
    left.bottom == right.bottom or lesson.skills.has(:related) or lesson.skills.has(:unrelated)
  }

  // A class that can't simplify never sees a line that does.
  claim if not lesson.skills.has(:simplify) { working.steps.all(step => step.skill != :simplify) }

  // Nor does it meet an answer whose denominator has shrunk, whatever the steps are called.
  claim if not lesson.skills.has(:simplify) and working.answer.top > 0 {
    match working.question.operation {
      :add | :subtract =>
        working.answer.bottom % left.bottom == 0 and working.answer.bottom % right.bottom == 0
      :multiply => working.answer.bottom == left.bottom * right.bottom
      :divide => working.answer.bottom == left.bottom * (right.whole * right.bottom + right.top)
    }
  }
}
