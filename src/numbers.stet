// Numbers and calculations as a child writes them, so 2/4 and 1/2 are different here.
import ./values

pub type Bottom = Int where it >= 1

// A whole number has a top of 0, and a plain fraction has a whole of 0.
pub data Number { whole: Size = 0, top: Size = 0, bottom: Bottom = 1 }

pub fn Number.has_whole(self) -> Bool { @whole > 0 }
pub fn Number.has_fraction(self) -> Bool { @top > 0 }
pub fn Number.is_mixed(self) -> Bool { @has_whole() and @has_fraction() }

// The top of this number when it's written as one fraction.
pub fn Number.improper_top(self) -> Int { @whole * @bottom + @top }

// This can't overflow, so that a claim can range over every Question.
pub fn Number.is_above(self, other: Number) -> Bool {
  claim never panics
  claim result
    == ((@whole * @bottom + @top) * other.bottom
      > (other.whole * other.bottom + other.top) * @bottom)

  wholes = @whole + @top / @bottom
  other_wholes = other.whole + other.top / other.bottom
  if wholes != other_wholes { return wholes > other_wholes }
  i128(@top % @bottom) * other.bottom > i128(other.top % other.bottom) * @bottom
}

pub Number is Shown {
  fn text(self) -> Text {
    if not @has_fraction() { return "{@whole}" }
    if @has_whole() { "{@whole} {@top}/{@bottom}" } else { "{@top}/{@bottom}" }
  }
}

pub table Operation | sign: Str {
  add               | "+"
  subtract          | "−"
  multiply          | "×"
  divide            | "÷"
}

pub data Calculation { left: Number, operation: Operation, right: Number }

pub Calculation is Shown {
  fn text(self) -> Text { "{@left} {@operation.sign} {@right}" }
}

// A sum or a product that's only turned around is the same question.
pub spec fn Calculation.repeats(self, other: Calculation) -> Bool {
  self == other or (@operation is :add | :multiply and @turned() == other)
}

pub spec fn Calculation.turned(self) -> Calculation {
  Calculation { left: @right, operation: @operation, right: @left }
}

// What can be set: the numbers are above zero with proper fractions, and so is the answer.
pub type Question = Calculation where is_question(it)

fn is_question(calculation: Calculation) -> Bool {
  // The other claims are about every Question, so they'd miss one that's wrongly refused here.
  claim result
    == (values.of_calculation(calculation).top > 0
      and every number in [calculation.left, calculation.right] {
        values.of_number(number).top > 0
          and number.top < number.bottom
          and (number.top > 0 or number.bottom == 1)
      })

  Calculation { left, operation, right } = calculation
  is_operand(left) and is_operand(right) and (operation != :subtract or left.is_above(right))
}

fn is_operand(number: Number) -> Bool {
  if number.has_fraction() {
    number.top < number.bottom
  } else {
    number.has_whole() and number.bottom == 1
  }
}

// One line of a worked answer.
pub type Line = calculation(Calculation) | number(Number)

pub Line is Shown {
  fn text(self) -> Text {
    match self {
      :calculation(calculation) => "{calculation}"
      :number(number) => "{number}"
    }
  }
}

pub fn Line.numbers(self) -> List<Number> {
  match self {
    :calculation(calculation) => [calculation.left, calculation.right]
    :number(number) => [number]
  }
}
