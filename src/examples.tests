// Lets tests write numbers and questions as they're printed.
import ./lesson { Lesson, MaxWhole }
import ./mistakes { Mistake }
import ./numbers { Calculation, Number, Operation, Question }
import ./skills { Skill }

pub fn number(text: Str) -> Number {
  var parsed = Number {}
  for word in text.words() {
    (first, second) = word.cut('/')
    if second is some(bottom) {
      parsed = Number { ..parsed, top: digits(first), bottom: digits(bottom) }
    } else {
      parsed.whole = digits(first)
    }
  }

  parsed
}

fn digits(text: Str) -> Int { text.to_int() else panic("a test has a mistyped number") }

pub fn calculation(text: Str) -> Calculation {
  for operation in Operation.all {
    if text.cut_text(operation.sign) is (left, some(right)) {
      return Calculation { left: number(left), operation, right: number(right) }
    }
  }

  panic("a test has a question with no sign")
}

pub fn question(text: Str) -> Question { calculation(text) }

// For generating the numbers in a question.
pub data Operand { whole: Digit, top: Digit, rest: Positive } where whole > 0 or top > 0
pub type Digit = Int where 0 <= it <= 9
pub type Positive = Int where 1 <= it <= 9

pub fn Operand.number(self) -> Number {
  Number { whole: @whole, top: @top, bottom: if @top == 0 { 1 } else { @top + @rest } }
}

pub fn lesson_of(
  skills: [Skill],
  focus: Skill,
  denominators: [Int] = [2, 3, 4, 5, 6, 8, 10, 12],
  max_whole: MaxWhole = 9,
  ignored: [Mistake] = [],
  working_denominators: [Int] = [],
) -> Lesson {
  Lesson {
    skills: Set.of(skills),
    focus,
    denominators: Set.of(denominators),
    max_whole,
    ignored: Set.of(ignored),
    working_denominators: Set.of(working_denominators),
  }
}

// Three questions in thirds qualify, and eight harder ones in fifths. A mistake gets those in
// halves right.
pub fn thirds_and_fifths() -> Lesson {
  lesson_of([:subtract, :borrow], :borrow, [2, 3, 5], max_whole: 2)
}
