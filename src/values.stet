// What a written number or line is worth, for claims. The program's own arithmetic uses none of it.
part proofs/values

import ./factors { greatest_common_factor, lowest_common_multiple }
import ./numbers { Calculation, Line, Number }

pub spec data Value { top: Int, bottom: Int }

pub spec fn of_number(number: Number) -> Value {
  Value { top: number.whole * number.bottom + number.top, bottom: number.bottom }
}

pub spec fn of_calculation(calculation: Calculation) -> Value {
  a = of_number(calculation.left)
  b = of_number(calculation.right)
  match calculation.operation {
    :add => Value { top: a.top * b.bottom + b.top * a.bottom, bottom: a.bottom * b.bottom }
    :subtract => Value { top: a.top * b.bottom - b.top * a.bottom, bottom: a.bottom * b.bottom }
    :multiply => Value { top: a.top * b.top, bottom: a.bottom * b.bottom }
    :divide => Value { top: a.top * b.bottom, bottom: a.bottom * b.top }
  }
}

pub spec fn of_line(line: Line) -> Value {
  match line {
    :calculation(calculation) => of_calculation(calculation)
    :number(number) => of_number(number)
  }
}

// The answer as one fraction, over the denominator that a child works in.
pub spec fn unsimplified(question: Calculation) -> Value {
  if question.operation is :multiply | :divide { return of_calculation(question) }

  (a, b) = (of_number(question.left), of_number(question.right))
  bottom = lowest_common_multiple(a.bottom, b.bottom)
  (first, second) = (a.top * (bottom / a.bottom), b.top * (bottom / b.bottom))
  Value { top: if question.operation == :add { first + second } else { first - second }, bottom }
}

// The denominator in lowest terms, which is 1 for a whole number.
pub spec fn lowest_bottom(value: Value) -> Int {
  claim 1 <= result <= max(value.bottom, 1)

  if value.top < 0 or value.bottom < 1 { return 1 }
  value.bottom / greatest_common_factor(value.top % value.bottom, value.bottom)
}

// A division by zero equals nothing.
pub spec fn equal(a: Value, b: Value) -> Bool {
  a.bottom != 0 and b.bottom != 0 and a.top * b.bottom == b.top * a.bottom
}
