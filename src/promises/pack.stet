// What a teacher is promised about repeats, told without `Calculation.repeats`.
part of pack

// A repeat is noticed on the same sheet or another, even turned around, and nothing else is one.
pub proof fn repeats_are_noticed(one: Working, other: Working) {
  spec (a, b) = (one.question, other.question)
  spec is_turned = a.left == b.right and a.right == b.left and a.operation == b.operation
  spec is_repeat = a == b or (is_turned and a.operation is :add | :multiply)
  claim has_no_repeats([[one], [other]]) == not is_repeat
  claim has_no_repeats([[one, other]]) == not is_repeat
}
