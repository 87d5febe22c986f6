// The lemmas about values.
part of values

pub proof fn equal_is_transitive(a: Value, b: Value, c: Value) {
  require equal(a, b), equal(b, c)
  claim equal(a, c)
}

// Writing a calculation's numbers in other ways doesn't change its value.
pub proof fn rewriting_keeps_value(before: Calculation, after: Calculation) {
  require before.operation == after.operation
  require if before.operation == :divide { of_number(before.right).top > 0 }
  require equal(of_number(after.left), of_number(before.left))
  require equal(of_number(after.right), of_number(before.right))
  claim equal(of_calculation(after), of_calculation(before))
}

pub proof fn turning_keeps_answer(question: Calculation) {
  require question.operation is :add | :multiply
  claim of_calculation(question.turned()) == of_calculation(question)
  claim unsimplified(question.turned()) == unsimplified(question)

  factors.lowest_common_multiple_is_symmetric(question.left.bottom, question.right.bottom)
}
