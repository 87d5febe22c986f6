// Questions that a teacher knows a mistake would get right, told without the methods in luck.stet.
part of luck

// Questions that a teacher knows would let a child off, told without the methods above.
pub proof fn known_flukes_are_caught(question: Question) {
  spec (left, operation, right) = (question.left, question.operation, question.right)
  spec gap = left.top * right.bottom - right.top * left.bottom
  spec is_in_tenths = left.bottom == 10 and right.bottom == 10

  // 3 3/5 − 3 1/5, where the wholes don't matter.
  claim if operation == :subtract and left.whole == right.whole and left.whole > 0 {
    gets_right(:wholes_ignored, question)
  }

  // 5 − 1/2 and 3 1/4 − 1 3/4, where turning the fractions around still leaves a half.
  claim if operation == :subtract and -2 * gap == left.bottom * right.bottom {
    gets_right(:borrowed_and_turned, question)
  }

  // 1/4 − 1/6 and 3 1/8 − 1/2, where the answer's top comes from the gap between the bottoms.
  claim if operation == :subtract and left.top == 1 and right.top == 1 and gap != 0 {
    gets_right(:renamed_by_adding, question)
  }

  // Borrowing or carrying in tenths, which is just like working in columns. A child can borrow for
  // tenths whatever is to be taken from them.
  claim if operation == :subtract and left.bottom == 10 and gap < 0 {
    gets_right(:ten_borrowed, question)
  }

  claim if operation == :add and is_in_tenths and left.top + right.top >= 10 {
    gets_right(:ten_carried, question)
  }

  // Dividing by 1, where flipping changes nothing, or a number by itself, where either may flip.
  claim if operation == :divide and right == Number { whole: 1 } {
    gets_right(:wrong_operation, question)
  }

  claim if operation == :divide and left == right { gets_right(:first_flipped, question) }

  // 1 1/2 ÷ 3 and 1 × 2/5, where the only fraction in the question is its answer.
  claim if operation is :multiply | :divide and (left.top == 0 or right.top == 0) {
    gets_right(:wholes_ignored, question) or every number in [left, right] {
      not equal(Value { top: number.top, bottom: number.bottom }, of_calculation(question))
    }
  }

  if operation == :subtract {
    spec common = unsimplified(question).bottom
    spec (first, second) = (left.top * (common / left.bottom), right.top * (common / right.bottom))
    prove first * left.bottom == left.top * common and second * right.bottom == right.top * common
    prove (first - second) * (left.bottom * right.bottom) == gap * common
    if left.whole == right.whole and left.whole > 0 {
      prove answers(:wholes_ignored, question)[0] == Value { top: first - second, bottom: common }
      prove equal(answers(:wholes_ignored, question)[0], of_calculation(question))
      prove gets_right(:wholes_ignored, question)
    }

    if -2 * gap == left.bottom * right.bottom {
      prove 2 * (second - first) == common
      prove answers(:borrowed_and_turned, question)[0]
        == Value { top: (left.whole - right.whole) * common + first - second, bottom: common }
      prove equal(answers(:borrowed_and_turned, question)[0], of_calculation(question))
      prove gets_right(:borrowed_and_turned, question)
    }

    if left.bottom == 10 and gap < 0 { ten_tenths_are_a_whole(question) }
  }
}

// If the wholes cancel, as in 3 3/5 − 3 1/5 or 7 − 6 3/4, a child who ignores them isn't found out.
pub proof fn wholes_never_cancel(working: Working) {
  spec (left, right) = (working.question.left, working.question.right)

  require not gets_a_line_right(:wholes_ignored, working)
  require working.question.operation == :subtract, right.whole > 0

  claim working.answer.whole > 0

  known_flukes_are_caught(working.question)
  prove left.whole != right.whole
  if working.needs(:borrow) {
    prove every step in working.steps {
      if step.skill == :borrow { left.whole - 1 != right.whole }
    } by {
      if step.skill == :borrow
          and step.line is :calculation(line)
          and line.left.whole == line.right.whole {
        equal_wholes_are_lucky(line)
      }
    }
  }

  spec value = of_calculation(working.question)
  prove value.top >= value.bottom
  prove of_number(working.answer).top >= working.answer.bottom
}
