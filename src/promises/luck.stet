// Questions that a teacher knows would let a child off, told without the methods in luck.stet.
part of luck

// 3 3/5 − 3 1/5, where the wholes don't matter.
pub proof fn equal_wholes_are_caught(question: Question) {
  require question.operation == :subtract
  require question.left.whole == question.right.whole, question.left.whole > 0
  claim gets_right(:wholes_ignored, question)

  equal_wholes_cancel(question)
}

// 5 − 1/2 and 3 1/4 − 1 3/4, where turning the fractions around still leaves a half.
pub proof fn a_gap_of_a_half_is_caught(question: Question) {
  require question.operation == :subtract
  require -2 * gap(question) == question.left.bottom * question.right.bottom
  claim gets_right(:borrowed_and_turned, question)

  a_half_is_the_same_turned(question)
}

// 1/4 − 1/6 and 3 1/8 − 1/2, where the answer's top comes from the gap between the bottoms.
pub proof fn unlike_unit_fractions_are_caught(question: Question) {
  require question.operation == :subtract
  require question.left.top == 1, question.right.top == 1, gap(question) != 0
  claim gets_right(:renamed_by_adding, question)
}

// Borrowing for tenths is just like working in columns, whatever is to be taken from them.
pub proof fn borrowing_for_tenths_is_caught(question: Question) {
  require question.operation == :subtract, question.left.bottom == 10, gap(question) < 0
  claim gets_right(:ten_borrowed, question)

  ten_tenths_are_a_whole(question)
}

// Carrying in tenths is just like working in columns too.
pub proof fn carrying_tenths_is_caught(question: Question) {
  require question.operation == :add, question.left.bottom == 10, question.right.bottom == 10
  require question.left.top + question.right.top >= 10
  claim gets_right(:ten_carried, question)
}

// 2/3 ÷ 1, where flipping changes nothing.
pub proof fn dividing_by_one_is_caught(question: Question) {
  require question.operation == :divide, question.right == Number { whole: 1 }
  claim gets_right(:wrong_operation, question)
}

// 2/3 ÷ 2/3, where either number may flip.
pub proof fn dividing_by_itself_is_caught(question: Question) {
  require question.operation == :divide, question.left == question.right
  claim gets_right(:first_flipped, question)
}

// 1 1/2 ÷ 3 and 1 × 2/5, where the only fraction in the question is its answer.
pub proof fn copying_the_fraction_is_caught(question: Question) {
  require question.operation is :multiply | :divide
  require question.left.top == 0 or question.right.top == 0
  claim gets_right(:wholes_ignored, question) or every number in [question.left, question.right] {
    not equal(Value { top: number.top, bottom: number.bottom }, of_calculation(question))
  }
}

// If the wholes cancel, as in 3 3/5 − 3 1/5 or 7 − 6 3/4, a child who ignores them isn't found out.
pub proof fn wholes_never_cancel(working: Working) {
  require not gets_a_line_right(:wholes_ignored, working)
  require working.question.operation == :subtract, working.question.right.whole > 0
  claim working.answer.whole > 0

  a_whole_is_left_unless_lucky(working)
}

// The first fraction less the second, leaving out the wholes, over the product of the bottoms.
spec fn gap(question: Calculation) -> Int {
  question.left.top * question.right.bottom - question.right.top * question.left.bottom
}
