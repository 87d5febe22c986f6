// Where each mistaken method leads, for claims. Each is told as the line that a child writes, and
// shares no arithmetic with mistakes.stet, so that a slip in either one fails the proof.
part promises/luck, proofs/luck

import ./factors
import ./mistakes { Mistake }
import ./numbers { Calculation, Number, Operation, Question }
import ./values { Value, equal, of_calculation, of_number, unsimplified }
import ./working { Working, repeats_have_the_same_lines }

// A child may slip at the start, or on any later line that has something left to calculate.
pub spec fn gets_a_line_right(mistake: Mistake, working: Working) -> Bool {
  gets_right(mistake, working.question) or any step in working.steps {
    step.line is :calculation(line) and gets_right(mistake, line)
  }
}

// Whether these are just the ignored mistakes that get it right, each once and in the listed order.
pub spec fn are_lucky_but_ignored(
  named: [Mistake],
  working: Working,
  ignored: Set<Mistake>,
) -> Bool {
  (every mistake: Mistake {
    named.has(mistake) == (ignored.has(mistake) and gets_a_line_right(mistake, working))
  }) and every at in 1..named.size { Int(named[at - 1]) < Int(named[at]) }
}

pub spec fn gets_right(mistake: Mistake, question: Calculation) -> Bool {
  leads_to(mistake, question, of_calculation(question))
}

pub spec fn leads_to(mistake: Mistake, question: Calculation, value: Value) -> Bool {
  any answer in answers(mistake, question) { equal(answer, value) }
}

pub spec fn answers(mistake: Mistake, question: Calculation) -> [Value] {
  opaque
  if mistake == :wrong_operation { return by_other_operations(question) }
  if question.operation is :add | :subtract {
    sum_answers(mistake, question)
  } else {
    product_answers(mistake, question)
  }
}

pub spec fn sum_answers(mistake: Mistake, question: Calculation) -> [Value] {
  Calculation { left, operation, right } = question
  two_fractions = left.top > 0 and right.top > 0
  unlike = two_fractions and left.bottom != right.bottom
  common = unsimplified(question).bottom
  first = Written { whole: left.whole, top: left.top * (common / left.bottom) }
  second = Written { whole: right.whole, top: right.top * (common / right.bottom) }
  borrows = operation == :subtract and first.top < second.top
  (turned_first, turned_second) =
    (Written { ..first, top: second.top }, Written { ..second, top: first.top })

  match mistake {
    :bottoms_combined if two_fractions and operation == :add =>
      over(left.bottom + right.bottom, question)
    :bottoms_combined if unlike =>
      over(max(left.bottom, right.bottom) - min(left.bottom, right.bottom), question)
    :bottoms_multiplied if two_fractions => over(left.bottom * right.bottom, question)
    :tops_unchanged if unlike => over(common, question)
    :larger_bottom_kept if unlike => over(max(left.bottom, right.bottom), question)
    :renamed_by_adding if unlike => by_adding_to_reach(common, question)
      + by_adding_to_reach(left.bottom * right.bottom, question)
    :wholes_ignored if left.whole > 0 or right.whole > 0 =>
      worked_out(Written { ..first, whole: 0 }, operation, Written { ..second, whole: 0 }, common)
    :smaller_from_larger if borrows => worked_out(turned_first, operation, turned_second, common)
    :borrowed_and_turned if borrows => worked_out(
      Written { ..turned_first, whole: left.whole - 1 },
      operation,
      turned_second,
      common,
    )
    :whole_not_reduced if borrows =>
      worked_out(Written { ..first, top: first.top + common }, operation, second, common)
    :ten_borrowed if borrows => {
      renamed_first = Written { whole: left.whole - 1, top: first.top + 10 }
      borrowed_first = Written { ..renamed_first, top: (left.top + 10) * (common / left.bottom) }
      worked_out(renamed_first, operation, second, common)
        + if unlike { worked_out(borrowed_first, operation, second, common) } else { [] }
    }
    :ten_carried if operation == :add => by_carrying_ten(left.whole + right.whole, Value {
      top: first.top + second.top,
      bottom: common,
    })
    else => []
  }
}

// A number in a line where both fractions have the same bottom.
spec data Written { whole: Int, top: Int }

// The question as it stands, but with this bottom under both tops.
spec fn over(bottom: Int, question: Calculation) -> [Value] {
  Calculation { left, operation, right } = question
  worked_out(
    Written { whole: left.whole, top: left.top },
    operation,
    Written { whole: right.whole, top: right.top },
    bottom,
  )
}

// The question with the same added to each fraction's top and bottom, until it has this bottom.
spec fn by_adding_to_reach(bottom: Int, question: Calculation) -> [Value] {
  Calculation { left, operation, right } = question
  worked_out(
    Written { whole: left.whole, top: left.top + (bottom - left.bottom) },
    operation,
    Written { whole: right.whole, top: right.top + (bottom - right.bottom) },
    bottom,
  )
}

// If the second top is too large to take away, a child either borrows or swaps the tops.
spec fn worked_out(first: Written, operation: Operation, second: Written, bottom: Int) -> [Value] {
  (a, b) = (first.whole * bottom, second.whole * bottom)
  if operation == :add {
    return [Value { top: (a + first.top) + (b + second.top), bottom }]
  }

  straight = Value { top: (a + first.top) - (b + second.top), bottom }
  swapped = Value { top: (a + second.top) - (b + first.top), bottom }
  if first.top < second.top { [straight, swapped] } else { [straight] }
}

// Each ten in an improper fraction's top is taken out as one whole.
spec fn by_carrying_ten(wholes: Int, fraction: Value) -> [Value] {
  Value { top, bottom } = fraction
  tens = top / 10
  if top < bottom or tens < 1 { return [] }
  [Value { top: (wholes + tens) * bottom + (top - 10 * tens), bottom }]
}

pub spec fn product_answers(mistake: Mistake, question: Calculation) -> [Value] {
  Calculation { left, operation, right } = question
  (first, second) = (of_number(left), of_number(right))
  has_mixed = is_mixed(left) or is_mixed(right)

  match mistake {
    :wholes_ignored => {
      whole_kept = times_or_over(fraction_alone(left), operation, fraction_alone(right))
      (if has_mixed { [whole_kept] } else { [] }) + copied(left, right) + copied(right, left)
    }
    :ten_carried => by_carrying_ten(0, of_calculation(question))
    :bottom_kept if left.bottom > 1 and left.bottom == right.bottom => {
      tops = times_or_over(whole(first.top), operation, whole(second.top))
      [times_or_over(tops, :divide, whole(left.bottom))]
    }
    :parts_multiplied if operation == :multiply and is_mixed(left) and is_mixed(right) => [
      plus(
        whole(left.whole * right.whole),
        times_or_over(fraction_alone(left), :multiply, fraction_alone(right)),
      ),
    ]
    :whole_added_to_top if has_mixed => [
      times_or_over(Value { top: left.whole + left.top, bottom: left.bottom }, operation, Value {
        top: right.whole + right.top,
        bottom: right.bottom,
      }),
    ]
    :first_flipped if operation == :divide => [
      times_or_over(Value { top: first.bottom, bottom: first.top }, :multiply, second),
    ]
    else => []
  }
}

// A child subtracts the smaller from the larger, and may divide in either order.
pub spec fn by_other_operations(question: Calculation) -> [Value] {
  Calculation { left, operation, right } = question
  sum = of_calculation(Calculation { left, operation: :add, right })
  forward = of_calculation(Calculation { left, operation: :subtract, right })
  backward = of_calculation(Calculation { left: right, operation: :subtract, right: left })
  difference = if forward.top >= 0 { forward } else { backward }
  product = of_calculation(Calculation { left, operation: :multiply, right })
  quotient = of_calculation(Calculation { left, operation: :divide, right })
  inverse = of_calculation(Calculation { left: right, operation: :divide, right: left })

  match operation {
    :add => [difference, product, quotient, inverse]
    :subtract => [sum, product, quotient, inverse]
    :multiply => [sum, difference, quotient, inverse]
    :divide => [sum, difference, product]
  }
}

spec fn is_mixed(number: Number) -> Bool { number.whole > 0 and number.top > 0 }

// A whole number has no fraction, so it stays as it is.
spec fn fraction_alone(number: Number) -> Value {
  if number.top > 0 { Value { top: number.top, bottom: number.bottom } } else { of_number(number) }
}

// A child who drops a plain whole number has just the other number's fraction left to write.
spec fn copied(number: Number, dropped: Number) -> [Value] {
  if number.top > 0 and dropped.top == 0 { [fraction_alone(number)] } else { [] }
}

spec fn whole(count: Int) -> Value { Value { top: count, bottom: 1 } }

spec fn plus(a: Value, b: Value) -> Value {
  Value { top: a.top * b.bottom + b.top * a.bottom, bottom: a.bottom * b.bottom }
}

spec fn times_or_over(a: Value, operation: Operation, b: Value) -> Value {
  factor = if operation == :divide { Value { top: b.bottom, bottom: b.top } } else { b }
  Value { top: a.top * factor.top, bottom: a.bottom * factor.bottom }
}
