// The skills that a class may have learned. Effort is what a skill adds to a question's difficulty.
part proofs/skills

import ./numbers { Calculation }
import ./values

pub table Skill | effort: Int | description: Str {
  add           | 1           | "add with a common denominator: 1/5 + 2/5"
  subtract      | 1           | "subtract with a common denominator: 4/5 − 1/5"
  multiply      | 1           | "multiply the tops and the bottoms: 1/2 × 3/5 = 3/10"
  divide        | 2           | "flip a divisor, which then needs multiply: 1/3 ÷ 1/2 = 1/3 × 2/1"
  mixed         | 2           | "work with questions that have a mixed number: 2 4/5 − 1 1/5"
  related       | 2           | "rename one fraction to match the other: 1/2 + 1/8 = 4/8 + 1/8"
  unrelated     | 4           | "rename both fractions: 1/3 + 1/4 = 4/12 + 3/12"
  borrow        | 3           | "borrow from a whole number: 5 − 2/3 = 4 3/3 − 2/3"
  carry         | 2           | "take the wholes out of an improper answer: 7/5 = 1 2/5"
  improper      | 2           | "write a whole or mixed number as a fraction, to multiply or divide: 1 2/3 = 5/3"
  simplify      | 2           | "put an answer in lowest terms: 6/8 = 3/4"
}

// What a question's own numbers show that it takes, with no steps traced.
pub spec fn calls_for(question: Calculation, skill: Skill) -> Bool {
  Calculation { left, operation, right } = question
  scales = operation is :multiply | :divide
  unlike = not scales and left.top > 0 and right.top > 0 and left.bottom != right.bottom
  one_divides = left.bottom % right.bottom == 0 or right.bottom % left.bottom == 0
  left_part = left.top * right.bottom
  right_part = right.top * left.bottom
  value = values.unsimplified(question)
  match skill {
    :add => operation == :add
    :subtract => operation == :subtract
    :multiply => scales
    :divide => operation == :divide
    :mixed => (left.whole > 0 and left.top > 0) or (right.whole > 0 and right.top > 0)
    :related => unlike and one_divides
    :unrelated => unlike and not one_divides
    :borrow => operation == :subtract and left_part < right_part
    :carry if scales => value.top >= value.bottom
    :carry => operation == :add and left_part + right_part >= left.bottom * right.bottom
    :improper => scales and (left.whole > 0 or right.whole > 0)
    :simplify => 1 < values.lowest_bottom(value) < value.bottom
  }
}
