// Traces the steps that a child takes to answer a question.
import ./numbers { Bottom, Calculation, Line, Number, Question }
import ./skills { Skill }
import ./values { equal, of_calculation, of_line, of_number }

pub data Step { skill: Skill, line: Line }

pub type Working {
  pub readonly question: Question,
  pub readonly steps: List<Step>,
  pub readonly answer: Number,
}
  // Every line of a worked answer equals the question exactly.
  claim every step in @steps { equal(of_line(step.line), of_calculation(@question)) }

pub fn Working.of(question: Question) -> Working {
  var steps = List<Step>()
  var answer = match question.operation {
    :add | :subtract => add_or_subtract(question, edit steps)
    :multiply | :divide => multiply_or_divide(question, edit steps)
  }

  if answer.top >= answer.bottom {
    answer = carried(answer)
    steps.push(Step { skill: :carry, line: :number(answer) })
  }

  if answer.has_fraction() and answer.top.gcd(answer.bottom) > 1 {
    answer = simplified(answer)
    steps.push(Step { skill: :simplify, line: :number(answer) })
  }

  Working { question, steps, answer }
}

pub fn Working.needs(self, skill: Skill) -> Bool {
  // Mixed numbers have no step of their own, since a child deals with them all the way through.
  if skill == :mixed {
    return @question.left.is_mixed() or @question.right.is_mixed()
  }

  @steps.any(step => step.skill == skill)
}

fn add_or_subtract(question: Question, edit steps: List<Step>) -> Number {
  operation = question.operation
  bottom = common_bottom(question.left.bottom, question.right.bottom)
  var left = renamed(question.left, bottom)
  right = renamed(question.right, bottom)
  if renaming_skill(question) is some(skill) {
    steps.push(Step { skill, line: :calculation(Calculation { left, operation, right }) })
  }

  if operation == :add {
    sum = Number { whole: left.whole + right.whole, top: left.top + right.top, bottom }
    steps.push(Step { skill: :add, line: :number(sum) })
    return sum
  }

  if left.top < right.top {
    left = Number { whole: left.whole - 1, top: left.top + bottom, bottom }
    steps.push(Step { skill: :borrow, line: :calculation(Calculation { left, operation, right }) })
  }

  difference = Number { whole: left.whole - right.whole, top: left.top - right.top, bottom }
  steps.push(Step { skill: :subtract, line: :number(difference) })
  difference
}

fn multiply_or_divide(question: Question, edit steps: List<Step>) -> Number {
  left = improper(question.left)
  var right = improper(question.right)
  if question.left.has_whole() or question.right.has_whole() {
    rewritten = Calculation { left, operation: question.operation, right }
    steps.push(Step { skill: :improper, line: :calculation(rewritten) })
  }

  if question.operation == :divide {
    right = Number { top: right.bottom, bottom: right.top }
    flipped = Calculation { left, operation: :multiply, right }
    steps.push(Step { skill: :divide, line: :calculation(flipped) })
  }

  product = Number { top: left.top * right.top, bottom: left.bottom * right.bottom }
  steps.push(Step { skill: :multiply, line: :number(product) })
  product
}

// Returns none if the fractions already match, or there's only one.
fn renaming_skill(question: Question) -> Skill? {
  Calculation { left, right, .. } = question
  if not left.has_fraction() or not right.has_fraction() or left.bottom == right.bottom {
    return none
  }

  if left.bottom % right.bottom == 0 or right.bottom % left.bottom == 0 {
    :related
  } else {
    :unrelated
  }
}

// The lowest common denominator.
pub fn common_bottom(a: Bottom, b: Bottom) -> Bottom { a / a.gcd(b) * b }

fn renamed(number: Number, bottom: Bottom) -> Number {
  require bottom % number.bottom == 0

  Number { whole: number.whole, top: number.top * (bottom / number.bottom), bottom }
}

fn improper(number: Number) -> Number {
  Number { top: number.improper_top(), bottom: number.bottom }
}

fn carried(number: Number) -> Number {
  Number {
    ..number,
    whole: number.whole + number.top / number.bottom,
    top: number.top % number.bottom,
  }
}

fn simplified(number: Number) -> Number {
  factor = number.top.gcd(number.bottom)
  Number { whole: number.whole, top: number.top / factor, bottom: number.bottom / factor }
}
