// The lemmas about where the mistakes lead.
part of luck

// It doesn't matter how the right answer is written.
proof fn any_form_is_right(mistake: Mistake, question: Calculation, value: Value) {
  require equal(value, of_calculation(question))
  claim leads_to(mistake, question, value) == gets_right(mistake, question)
}

// So it's enough to compare the mistaken answers on each line with the one that ends the working.
pub proof fn lucky_lines_lead_to_the_answer(working: Working) {
  spec answer = of_number(working.answer)
  claim every mistake: Mistake {
    gets_a_line_right(mistake, working)
      == any line in working.calculations() { leads_to(mistake, line, answer) }
  }

  prove every line in working.calculations() { equal(answer, of_calculation(line)) }
  prove every mistake: Mistake {
    every line in working.calculations() {
      leads_to(mistake, line, answer) == gets_right(mistake, line)
    }
  } by {
    any_form_is_right(mistake, line, answer)
  }
}

pub proof fn repeats_have_the_same_luck(a: Working, b: Working) {
  require a.question.repeats(b.question)
  claim every mistake: Mistake {
    gets_a_line_right(mistake, a) == gets_a_line_right(mistake, b)
  } by {
    repeats_are_equally_lucky(mistake, a, b)
  }
}

proof fn repeats_are_equally_lucky(mistake: Mistake, a: Working, b: Working) {
  require a.question.repeats(b.question)
  claim gets_a_line_right(mistake, a) == gets_a_line_right(mistake, b)

  repeats_have_the_same_lines(a, b)
  repeats_have_the_same_lines(b, a)
  prove every one: Calculation {
    every other: Calculation {
      if one.repeats(other) { gets_right(mistake, one) == gets_right(mistake, other) }
    }
  } by {
    if one.repeats(other) and one != other { turning_keeps_luck(mistake, one) }
  }
}

proof fn turning_keeps_luck(mistake: Mistake, question: Calculation) {
  require question.operation is :add | :multiply
  claim gets_right(mistake, question) == gets_right(mistake, question.turned())

  spec turned = question.turned()
  values.turning_keeps_answer(question)
  if mistake == :wrong_operation {
    // The two quotients change places.
    spec (before, after) = (by_other_operations(question), by_other_operations(turned))
    prove before.size == 4 and after == [before[0], before[1], before[3], before[2]]
  } else if question.operation == :add {
    prove sum_answers(mistake, question) == sum_answers(mistake, turned) by { cases mistake }
  } else {
    prove product_answers(mistake, question) == product_answers(mistake, turned) by {
      cases mistake
    }
  }
}

proof fn renaming_keeps_the_gap(question: Question) {
  spec (left, right) = (question.left, question.right)
  spec common = unsimplified(question).bottom
  spec (first, second) = (left.top * (common / left.bottom), right.top * (common / right.bottom))

  require question.operation == :subtract

  claim (first - second) * (left.bottom * right.bottom) == gap(question) * common
  claim unsimplified(question).top == (left.whole - right.whole) * common + first - second
  claim equal(unsimplified(question), of_calculation(question))
}

proof fn equal_wholes_cancel(question: Question) {
  require question.operation == :subtract
  require question.left.whole == question.right.whole, question.left.whole > 0
  claim answers(:wholes_ignored, question).has(unsimplified(question))
  claim equal(unsimplified(question), of_calculation(question))

  renaming_keeps_the_gap(question)
}

proof fn a_half_is_the_same_turned(question: Question) {
  spec (left, right) = (question.left, question.right)

  require question.operation == :subtract, -2 * gap(question) == left.bottom * right.bottom

  claim answers(:borrowed_and_turned, question).has(unsimplified(question))
  claim equal(unsimplified(question), of_calculation(question))

  renaming_keeps_the_gap(question)
  spec common = unsimplified(question).bottom
  prove 2 * (right.top * (common / right.bottom) - left.top * (common / left.bottom)) == common
}

proof fn ten_tenths_are_a_whole(question: Question) {
  spec (left, right) = (question.left, question.right)

  require question.operation == :subtract, left.bottom == 10, gap(question) < 0

  claim answers(:ten_borrowed, question).has(unsimplified(question))
  claim equal(unsimplified(question), of_calculation(question))

  renaming_keeps_the_gap(question)
  spec common = unsimplified(question).bottom
  spec (first, second) = (left.top * (common / 10), right.top * (common / right.bottom))
  prove first < second

  // Once they're renamed, the ten tenths are just the whole that the key borrows.
  prove (left.top + 10) * (common / 10) == first + common
}

proof fn a_whole_is_left_unless_lucky(working: Working) {
  spec (left, right) = (working.question.left, working.question.right)

  require not gets_a_line_right(:wholes_ignored, working)
  require working.question.operation == :subtract, right.whole > 0

  claim of_number(working.answer).top >= working.answer.bottom

  if left.whole == right.whole { equal_wholes_are_caught(working.question) }
  prove left.whole != right.whole
  if working.needs(:borrow) {
    prove every step in working.steps {
      if step.skill == :borrow { left.whole - 1 != right.whole }
    } by {
      if step.skill == :borrow
          and step.line is :calculation(line)
          and line.left.whole == line.right.whole {
        equal_wholes_are_lucky(line)
      }
    }
  }

  spec value = of_calculation(working.question)
  prove value.top >= value.bottom
}

proof fn equal_wholes_are_lucky(line: Calculation) {
  require line.operation == :subtract, line.left.bottom == line.right.bottom
  require line.left.whole == line.right.whole, line.left.whole > 0
  claim gets_right(:wholes_ignored, line)

  spec bottom = line.left.bottom
  prove factors.greatest_common_factor(bottom, bottom) == bottom
  prove unsimplified(line).bottom == bottom
  prove answers(:wholes_ignored, line)[0] == Value { top: line.left.top - line.right.top, bottom }
  prove equal(answers(:wholes_ignored, line)[0], of_calculation(line))
}
