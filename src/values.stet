// What a written number or line is worth, for claims. The program's own arithmetic uses none of it.
import ./numbers { Calculation, Line, Number }

pub spec data Value { top: Int, bottom: Int }

pub spec fn of_number(number: Number) -> Value {
  Value { top: number.whole * number.bottom + number.top, bottom: number.bottom }
}

pub spec fn of_calculation(calculation: Calculation) -> Value {
  a = of_number(calculation.left)
  b = of_number(calculation.right)
  match calculation.operation {
    :add => Value { top: a.top * b.bottom + b.top * a.bottom, bottom: a.bottom * b.bottom }
    :subtract => Value { top: a.top * b.bottom - b.top * a.bottom, bottom: a.bottom * b.bottom }
    :multiply => Value { top: a.top * b.top, bottom: a.bottom * b.bottom }
    :divide => Value { top: a.top * b.bottom, bottom: a.bottom * b.top }
  }
}

pub spec fn of_line(line: Line) -> Value {
  match line {
    :calculation(calculation) => of_calculation(calculation)
    :number(number) => of_number(number)
  }
}

// A division by zero equals nothing.
pub spec fn equal(a: Value, b: Value) -> Bool {
  a.bottom != 0 and b.bottom != 0 and a.top * b.bottom == b.top * a.bottom
}

pub proof fn equal_is_transitive(a: Value, b: Value, c: Value) {
  require equal(a, b), equal(b, c)
  claim equal(a, c)
}
