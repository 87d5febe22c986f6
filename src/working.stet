// Traces the steps that a child takes to answer a question.
part proofs/working

import ./factors
import ./numbers { Bottom, Calculation, Line, Number, Question }
import ./skills { Skill, calls_for }
import ./values { equal, lowest_bottom, of_calculation, of_line, of_number, unsimplified }

pub data Step { skill: Skill, line: Line }

pub type Working {
  pub readonly question: Question,
  pub readonly steps: List<Step>,
  pub readonly answer: Number,
}
  // Every line of a worked answer equals the question exactly.
  claim all_equal(@steps, @question)
  claim @steps.last() is some(step) and step.line == :number(@answer)
  claim equal(of_number(@answer), of_calculation(@question))

  // The answer is finished: there's no whole left in its fraction, which is in lowest terms.
  claim @answer.top < @answer.bottom
  claim if @answer.top > 0 { @answer.top.gcd(@answer.bottom) == 1 }

  // No skill is overlooked, and none is counted that the question doesn't take.
  claim every skill: Skill {
    if skill != :mixed {
      calls_for(@question, skill) == @steps.any(step => step.skill == skill)
    }
  }

  // A line changes only as its step's label says, so only `simplify` reduces a fraction.
  claim every step in @steps { fits_label(step, @question) }

spec fn all_equal(steps: [Step], question: Calculation) -> Bool {
  every step in steps { equal(of_line(step.line), of_calculation(question)) }
}

pub spec fn fits_label(step: Step, question: Calculation) -> Bool {
  answer = unsimplified(question)
  (first, second) = (of_number(question.left), of_number(question.right))
  match step.skill {
    :related | :unrelated | :borrow => step.line is :calculation(line)
      and line.operation == question.operation
      and line.left.top > 0
      and is_renamed(line.left, question.left, answer.bottom, Int(step.skill == :borrow))
      and is_renamed(line.right, question.right, answer.bottom, 0)
    :improper => step.line is :calculation(line)
      and line.operation == question.operation
      and is_fraction(line.left, first.top, first.bottom)
      and is_fraction(line.right, second.top, second.bottom)
    :divide => step.line is :calculation(line)
      and line.operation == :multiply
      and is_fraction(line.left, first.top, first.bottom)
      and is_fraction(line.right, second.bottom, second.top)
    :add | :subtract | :carry => step.line is :number(number) and of_number(number) == answer
    :multiply => step.line is :number(number) and of_number(number) == answer and number.whole == 0
    :simplify =>
      step.line is :number(number) and number.top > 0 and number.bottom == lowest_bottom(answer)
    :mixed => false
  }
}

// Whether it's the question's number over this bottom, with this many wholes borrowed.
spec fn is_renamed(written: Number, number: Number, bottom: Int, borrowed: Int) -> Bool {
  written.whole == number.whole - borrowed
    and written.top == number.top * (bottom / number.bottom) + borrowed * bottom
    and written.bottom == bottom
}

spec fn is_fraction(written: Number, top: Int, bottom: Int) -> Bool {
  written.whole == 0 and written.top == top and written.bottom == bottom
}

// The steps before any carrying or simplifying have just the skills that the question takes.
spec fn has_operation_skills(steps: [Step], question: Calculation) -> Bool {
  every skill: Skill {
    steps.any(step => step.skill == skill)
      == (skill is not :mixed | :carry | :simplify and calls_for(question, skill))
  }
}

pub fn Working.of(question: Question) -> Working {
  claim result.question == question

  var (steps, answer) = match question.operation {
    :add | :subtract => add_or_subtract(question)
    :multiply | :divide => multiply_or_divide(question)
  }

  if answer.top >= answer.bottom {
    answer = carried(answer)
    steps.push(Step { skill: :carry, line: :number(answer) })
  }

  proof gcd_shows_simplifying(answer)
  if answer.has_fraction() and answer.top.gcd(answer.bottom) > 1 {
    proof values.equal_is_transitive(
      of_number(simplified(answer)),
      of_number(answer),
      of_calculation(question),
    )
    answer = simplified(answer)
    steps.push(Step { skill: :simplify, line: :number(answer) })
  }

  Working { question, steps, answer }
}

pub fn Working.needs(self, skill: Skill) -> Bool {
  claim result == calls_for(@question, skill)

  // Mixed numbers have no step of their own, since a child deals with them all the way through.
  if skill == :mixed {
    return @question.left.is_mixed() or @question.right.is_mixed()
  }

  @steps.any(step => step.skill == skill)
}

// The question, and each later line that has something left to calculate.
pub fn Working.calculations(self) -> List<Calculation> {
  claim every line: Calculation {
    result.has(line) == (line == @question or @steps.any(step => step.line == :calculation(line)))
  }

  var lines: List<Calculation> = [@question]
  for step in @steps {
    if step.line is :calculation(line) { lines.push(line) }
  }

  lines
}

// Returns the steps as far as the first answer, and that answer.
fn add_or_subtract(question: Question) -> (List<Step>, Number) {
  require question.operation is :add | :subtract
  claim all_equal(result.0, question)
  claim result.0.last() is some(step) and step.line == :number(result.1)
  claim has_operation_skills(result.0, question)
  claim calls_for(question, :carry) == (result.1.top >= result.1.bottom)
  claim every step in result.0 { fits_label(step, question) }
  claim of_number(result.1) == unsimplified(question)

  var steps = List<Step>()
  bottom = common_bottom(question.left.bottom, question.right.bottom)
  var line = Calculation {
    left: renamed(question.left, bottom),
    operation: question.operation,
    right: renamed(question.right, bottom),
  }

  proof values.rewriting_keeps_value(question, line)
  proof renaming_keeps_skills(question, line)
  spec (first, second) = (of_number(line.left).top, of_number(line.right).top)
  prove unsimplified(question).bottom == bottom
  prove unsimplified(question).top
    == if line.operation == :add { first + second } else { first - second }
  if renaming_skill(question) is some(skill) {
    steps.push(Step { skill, line: :calculation(line) })
  }

  if line.operation == :subtract and line.left.top < line.right.top {
    line.left = Number { whole: line.left.whole - 1, top: line.left.top + bottom, bottom }
    steps.push(Step { skill: :borrow, line: :calculation(line) })
  }

  answer = combined(line)
  prove of_number(answer) == unsimplified(question)
  proof values.equal_is_transitive(
    of_number(answer),
    of_calculation(line),
    of_calculation(question),
  )
  steps.push(Step {
    skill: if line.operation == :add { :add } else { :subtract },
    line: :number(answer),
  })

  (steps, answer)
}

// Adds or subtracts the wholes, and then the tops.
fn combined(line: Calculation) -> Number {
  require line.operation is :add | :subtract, line.left.bottom == line.right.bottom
  claim equal(of_number(result), of_calculation(line))

  Calculation { left, operation, right } = line
  if operation == :add {
    Number { whole: left.whole + right.whole, top: left.top + right.top, bottom: left.bottom }
  } else {
    Number { whole: left.whole - right.whole, top: left.top - right.top, bottom: left.bottom }
  }
}

fn multiply_or_divide(question: Question) -> (List<Step>, Number) {
  require question.operation is :multiply | :divide
  claim all_equal(result.0, question)
  claim result.0.last() is some(step) and step.line == :number(result.1)
  claim has_operation_skills(result.0, question)
  claim calls_for(question, :carry) == (result.1.top >= result.1.bottom)
  claim every step in result.0 { fits_label(step, question) }
  claim of_number(result.1) == unsimplified(question)

  var steps = List<Step>()
  left = improper(question.left)
  var right = improper(question.right)
  if question.left.has_whole() or question.right.has_whole() {
    rewritten = Calculation { left, operation: question.operation, right }
    steps.push(Step { skill: :improper, line: :calculation(rewritten) })
  }

  if question.operation == :divide {
    right = Number { top: right.bottom, bottom: right.top }
    flipped = Calculation { left, operation: :multiply, right }
    steps.push(Step { skill: :divide, line: :calculation(flipped) })
  }

  product = Number { top: left.top * right.top, bottom: left.bottom * right.bottom }
  steps.push(Step { skill: :multiply, line: :number(product) })
  (steps, product)
}

// Returns none if the fractions already match, or there's only one.
fn renaming_skill(question: Question) -> Skill? {
  Calculation { left, right, .. } = question
  if not left.has_fraction() or not right.has_fraction() or left.bottom == right.bottom {
    return none
  }

  if left.bottom % right.bottom == 0 or right.bottom % left.bottom == 0 {
    :related
  } else {
    :unrelated
  }
}

// The lowest common denominator.
pub fn common_bottom(a: Bottom, b: Bottom) -> Bottom {
  claim result == factors.lowest_common_multiple(a, b)
  claim result % a == 0 and result % b == 0
  claim every n in 1..result { n % a != 0 or n % b != 0 }

  proof factors.gcd_is_greatest_common_factor(a, b)
  prove every n in 1..factors.lowest_common_multiple(a, b) { n % a != 0 or n % b != 0 } by {
    if n % a == 0 and n % b == 0 { factors.no_common_multiple_is_lower(a, b, n) }
  }

  a / a.gcd(b) * b
}

fn renamed(number: Number, bottom: Bottom) -> Number {
  require bottom % number.bottom == 0
  claim equal(of_number(result), of_number(number))
  claim of_number(result).top == of_number(number).top * (bottom / number.bottom)

  Number { whole: number.whole, top: number.top * (bottom / number.bottom), bottom }
}

fn improper(number: Number) -> Number {
  Number { top: number.improper_top(), bottom: number.bottom }
}

fn carried(number: Number) -> Number {
  claim of_number(result) == of_number(number)

  Number {
    ..number,
    whole: number.whole + number.top / number.bottom,
    top: number.top % number.bottom,
  }
}

fn simplified(number: Number) -> Number {
  claim equal(of_number(result), of_number(number))
  claim result.top.gcd(result.bottom) == 1

  factor = number.top.gcd(number.bottom)
  spec top = number.top / factor
  spec bottom = number.bottom / factor
  spec left_over = top.gcd(bottom)

  // A factor that's left over would make a common factor larger than the greatest one.
  prove number.top == (top / left_over) * (left_over * factor)
  prove number.top % (left_over * factor) == 0 and number.bottom % (left_over * factor) == 0
  Number { whole: number.whole, top: number.top / factor, bottom: number.bottom / factor }
}
