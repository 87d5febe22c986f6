// The mistaken methods, and the answers that they give. Each is one slip, with the rest done right.
// A mistake is lucky where it gets a question right.
import ./luck
import ./numbers { Bottom, Calculation, Number, Operation }
import ./values { Value, of_number }
import ./working { Working, common_bottom }

pub table Mistake     | description: Str {
  bottoms_combined    | "adds or subtracts the bottoms too: 1/2 + 1/3 = 2/5"
  bottoms_multiplied  | "multiplies the bottoms, but leaves the tops: 1/4 + 1/6 = 2/24"
  tops_unchanged      | "finds the common denominator, but leaves the tops: 1/4 + 1/6 = 2/12"
  larger_bottom_kept  | "keeps the larger bottom: 1/4 + 1/6 = 2/6"
  renamed_by_adding   | "renames by adding the same to top and bottom: 1/2 + 1/8 = 7/8 + 1/8"
  wholes_ignored      | "ignores the wholes: 3 4/5 − 1 1/5 = 3/5"
  smaller_from_larger | "turns the fractions around instead of borrowing: 4 1/5 − 2/5 = 4 1/5"
  borrowed_and_turned | "takes one from the whole, but turns the fractions around: 5 − 2/3 = 4 2/3"
  whole_not_reduced   | "borrows without reducing the whole: 5 − 2/3 = 5 3/3 − 2/3"
  ten_borrowed        | "borrows ten, as in column subtraction: 4 1/5 − 2/5 = 3 11/5 − 2/5"
  ten_carried         | "carries ten, as in column addition: 7/8 + 6/8 = 13/8 = 1 3/8"
  bottom_kept         | "keeps a common denominator when multiplying or dividing: 2/5 × 2/5 = 4/5"
  parts_multiplied    | "multiplies wholes and fractions separately: 2 1/2 × 3 1/3 = 6 1/6"
  whole_added_to_top  | "makes a mixed number improper by adding: 2 1/3 × 1/2 = 3/3 × 1/2"
  first_flipped       | "flips the first fraction instead of the divisor: 2/3 ÷ 1/4 = 3/2 × 1/4"
  wrong_operation     | "uses another operation, as by forgetting to flip: 2/3 ÷ 1/4 = 2/3 × 1/4"
}

// The value of a mistaken answer, which may be below zero.
pub data Attempt { top: Int, bottom: Bottom }

spec fn are(attempts: [Attempt], answers: [Value]) -> Bool {
  attempts.size == answers.size and every at, attempt in attempts {
    attempt.top == answers[at].top and attempt.bottom == answers[at].bottom
  }
}

// Returns each answer that the mistake may lead to, or none if the line gives no chance of it.
pub fn Mistake.attempts(self, line: Calculation) -> List<Attempt> {
  claim are(result, luck.answers(self, line))

  if self == :wrong_operation { return with_other_operations(line) }

  match line.operation {
    :add | :subtract => @sum_attempts(line)
    :multiply | :divide => @product_attempts(line)
  }
}

fn Mistake.sum_attempts(self, line: Calculation) -> List<Attempt> {
  require line.operation is :add | :subtract
  claim are(result, luck.sum_answers(self, line))

  Calculation { left, operation, right } = line
  two_fractions = left.has_fraction() and right.has_fraction()
  unlike = has_unlike_fractions(line)

  // The line as it's rightly renamed.
  bottom = common_bottom(left.bottom, right.bottom)
  left_top = left.top * (bottom / left.bottom)
  right_top = right.top * (bottom / right.bottom)
  wholes = if operation == :add { left.whole + right.whole } else { left.whole - right.whole }
  borrows = operation == :subtract and left_top < right_top

  match self {
    :bottoms_combined if two_fractions and operation == :add =>
      sums_or_differences(operation, wholes, left.top, right.top, left.bottom + right.bottom)
    :bottoms_combined if unlike => sums_or_differences(
      operation,
      wholes,
      left.top,
      right.top,
      (left.bottom - right.bottom).abs(),
    )
    :bottoms_multiplied if two_fractions =>
      sums_or_differences(operation, wholes, left.top, right.top, left.bottom * right.bottom)
    :tops_unchanged if unlike => sums_or_differences(operation, wholes, left.top, right.top, bottom)
    :larger_bottom_kept if unlike =>
      sums_or_differences(operation, wholes, left.top, right.top, max(left.bottom, right.bottom))
    :renamed_by_adding if unlike => with_renaming_by_adding(line, wholes, bottom)
    :wholes_ignored if left.has_whole() or right.has_whole() =>
      sums_or_differences(operation, 0, left_top, right_top, bottom)
    :smaller_from_larger if borrows => [as_one_fraction(wholes, right_top - left_top, bottom)]
    :borrowed_and_turned if borrows => [as_one_fraction(wholes - 1, right_top - left_top, bottom)]
    :whole_not_reduced if borrows =>
      sums_or_differences(operation, wholes, left_top + bottom, right_top, bottom)
    :ten_borrowed if borrows => with_ten_borrowed(line, wholes, bottom)
    :ten_carried if operation == :add => with_ten_carried(wholes, left_top + right_top, bottom)
    else => []
  }
}

fn Mistake.product_attempts(self, line: Calculation) -> List<Attempt> {
  require line.operation is :multiply | :divide
  claim are(result, luck.product_answers(self, line))

  Calculation { left, operation, right } = line
  has_mixed = left.is_mixed() or right.is_mixed()
  like = left.bottom > 1 and left.bottom == right.bottom  // A bottom of 1 is rightly kept.
  (first, second) = (improper(left), improper(right))

  match self {
    :wholes_ignored => with_wholes_ignored(line)
    :ten_carried => {
      product = product_or_quotient(first, operation, second)
      with_ten_carried(0, product.top, product.bottom)
    }
    :bottom_kept if like => [
      product_or_quotient(first, operation, Attempt { top: second.top, bottom: 1 }),
    ]
    :parts_multiplied if operation == :multiply and left.is_mixed() and right.is_mixed() => [
      as_one_fraction(left.whole * right.whole, left.top * right.top, left.bottom * right.bottom),
    ]
    :whole_added_to_top if has_mixed => [
      product_or_quotient(whole_added(left), operation, whole_added(right)),
    ]
    :first_flipped if operation == :divide => [product_or_quotient(second, :divide, first)]
    else => []
  }
}

// A child may add to reach the lowest common denominator, or the product of the bottoms.
fn with_renaming_by_adding(line: Calculation, wholes: Int, lowest: Bottom) -> List<Attempt> {
  to_lowest = added_up_to(lowest, line, wholes)
  to_product = added_up_to(line.left.bottom * line.right.bottom, line, wholes)
  to_lowest + to_product
}

// A child may borrow the ten after renaming, or before, so that it's renamed with the rest of the
// top.
fn with_ten_borrowed(line: Calculation, wholes: Int, lowest: Bottom) -> List<Attempt> {
  Calculation { left, operation, right } = line
  (scale, right_top) = (lowest / left.bottom, right.top * (lowest / right.bottom))
  after_renaming =
    sums_or_differences(operation, wholes - 1, left.top * scale + 10, right_top, lowest)
  before_renaming: List<Attempt> = if has_unlike_fractions(line) {
    sums_or_differences(operation, wholes - 1, (left.top + 10) * scale, right_top, lowest)
  } else {
    []
  }

  after_renaming + before_renaming
}

// A child may keep a plain whole number, or drop it too and copy the other number's fraction.
fn with_wholes_ignored(line: Calculation) -> List<Attempt> {
  Calculation { left, operation, right } = line
  whole_kept: List<Attempt> = if left.is_mixed() or right.is_mixed() {
    [product_or_quotient(without_whole(left), operation, without_whole(right))]
  } else {
    []
  }

  whole_dropped: List<Attempt> = if left.has_fraction() != right.has_fraction() {
    [without_whole(if left.has_fraction() { left } else { right })]
  } else {
    []
  }

  whole_kept + whole_dropped
}

// A child may subtract or divide the numbers in either order.
fn with_other_operations(line: Calculation) -> List<Attempt> {
  claim are(result, luck.by_other_operations(line))

  (first, second) = (improper(line.left), improper(line.right))
  (first_top, second_top) = (first.top * second.bottom, second.top * first.bottom)
  bottom = first.bottom * second.bottom

  // This runs for every candidate, so it fills one list, and makes none for each operation.
  var attempts = List<Attempt>()
  for other in Operation.all {
    if other == line.operation { continue }
    match other {
      :add => attempts.push(Attempt { top: first_top + second_top, bottom })
      :subtract => attempts.push(Attempt { top: (first_top - second_top).abs(), bottom })
      :multiply => attempts.push(product_or_quotient(first, :multiply, second))
      :divide => {
        attempts.push(product_or_quotient(first, :divide, second))
        attempts.push(product_or_quotient(second, :divide, first))
      }
    }
  }

  attempts
}

fn has_unlike_fractions(line: Calculation) -> Bool {
  line.left.has_fraction() and line.right.has_fraction() and line.left.bottom != line.right.bottom
}

// Adds to each top whatever takes its bottom up to this one.
fn added_up_to(bottom: Bottom, line: Calculation, wholes: Int) -> List<Attempt> {
  Calculation { left, operation, right } = line
  (first, second) = (left.top + bottom - left.bottom, right.top + bottom - right.bottom)
  sums_or_differences(operation, wholes, first, second, bottom)
}

// Adds or subtracts the tops. If the second is too large to take away, one child borrows and
// another takes the smaller from the larger, so both answers count.
fn sums_or_differences(
  operation: Operation,
  wholes: Int,
  first: Int,
  second: Int,
  bottom: Bottom,
) -> List<Attempt> {
  if operation == :add { return [as_one_fraction(wholes, first + second, bottom)] }
  if first >= second { return [as_one_fraction(wholes, first - second, bottom)] }
  [as_one_fraction(wholes, first - second, bottom), as_one_fraction(wholes, second - first, bottom)]
}

fn product_or_quotient(first: Attempt, operation: Operation, second: Attempt) -> Attempt {
  if operation == :divide {
    Attempt { top: first.top * second.bottom, bottom: first.bottom * second.top }
  } else {
    Attempt { top: first.top * second.top, bottom: first.bottom * second.bottom }
  }
}

fn improper(number: Number) -> Attempt { as_one_fraction(number.whole, number.top, number.bottom) }

fn without_whole(number: Number) -> Attempt {
  improper(if number.is_mixed() { Number { ..number, whole: 0 } } else { number })
}

fn whole_added(number: Number) -> Attempt {
  Attempt { top: number.whole + number.top, bottom: number.bottom }
}

fn with_ten_carried(wholes: Int, top: Int, bottom: Bottom) -> List<Attempt> {
  if top >= bottom and top >= 10 {
    [as_one_fraction(wholes + top / 10, top % 10, bottom)]
  } else {
    []
  }
}

fn as_one_fraction(whole: Int, top: Int, bottom: Bottom) -> Attempt {
  Attempt { top: whole * bottom + top, bottom }
}

// Whether a mistake that isn't ignored leads to the answer, on any line, in lowest terms or not.
pub fn is_lucky(working: Working, ignored: Set<Mistake>) -> Bool {
  claim result == any mistake: Mistake {
    not ignored.has(mistake) and luck.gets_a_line_right(mistake, working)
  }

  proof luck.lucky_lines_lead_to_the_answer(working)
  working.calculations().any(line => {
    Mistake.all.any(mistake => mistake.gives(line, working.answer) and not ignored.has(mistake))
  })
}

// Every mistake that leads to the answer, on any line.
pub fn lucky_in(working: Working) -> List<Mistake> {
  claim every mistake: Mistake {
    result.has(mistake) == luck.gets_a_line_right(mistake, working)
  }

  Mistake.all.filter(mistake => mistake.is_lucky_in(working))
}

// The ignored mistakes that lead to the answer, on any line, in the order that they're listed.
pub fn to_check_for(working: Working, ignored: Set<Mistake>) -> List<Mistake> {
  claim luck.are_lucky_but_ignored(result, working, ignored)

  var found = List<Mistake>()
  for done, mistake in Mistake.all {
    invariant every other: Mistake {
      found.has(other)
        == (Int(other) < done and ignored.has(other) and luck.gets_a_line_right(other, working))
    }

    invariant every at in 1..found.size { Int(found[at - 1]) < Int(found[at]) }

    if ignored.has(mistake) and mistake.is_lucky_in(working) { found.push(mistake) }
  }

  found
}

fn Mistake.is_lucky_in(self, working: Working) -> Bool {
  claim result == luck.gets_a_line_right(self, working)

  proof luck.lucky_lines_lead_to_the_answer(working)
  working.calculations().any(line => @gives(line, working.answer))
}

fn Mistake.gives(self, line: Calculation, answer: Number) -> Bool {
  claim result == luck.leads_to(self, line, of_number(answer))

  @attempts(line)
    .any(attempt => attempt.top * answer.bottom == answer.improper_top() * attempt.bottom)
}
