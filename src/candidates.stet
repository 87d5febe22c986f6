// Generates every question that's worth trying for a lesson, each of them once.
part promises/candidates, proofs/candidates

import ./lesson { Lesson, denominators_go_by_the_question }
import ./numbers { Calculation, Number, Operation, Question }
import ./skills { Skill }
import ./values { of_number }
import ./working { Working, common_bottom }

// Larger tops would take long multiplication, which no listed skill covers.
const largest_times_table = 12

// The rules for any question that's set, whatever skills it takes.
pub spec fn is_candidate(question: Calculation, max_whole: Int) -> Bool {
  Calculation { left, operation, right } = question
  is_like = operation is :add | :subtract and left.bottom == right.bottom
  is_lowest = left.top.gcd(left.bottom) == 1 and right.top.gcd(right.bottom) == 1
  is_own_answer = (left.top == 0 and right.whole == 0) or (right.top == 0 and left.whole == 0)
  is_in_tables = of_number(left).top <= 12 and of_number(right).top <= 12
  left.whole <= max_whole
    and right.whole <= max_whole
    and (left.top > 0 or right.top > 0)
    and (is_lowest or is_like)
    and not (operation == :add and is_own_answer)
    and (operation is :add | :subtract or is_in_tables)
    and (operation != :divide or right.bottom <= 12)
}

// A sum or a product comes in only one of its two orders, since the other would be a repeat.
pub fn is_in_order(question: Calculation) -> Bool {
  Calculation { left, operation, right } = question
  operation is :subtract | :divide
    or (left.bottom, left.top, left.whole) <= (right.bottom, right.top, right.whole)
}

// The order that the search has this question in.
pub spec fn in_order(question: Calculation) -> Calculation {
  if is_in_order(question) { question } else { question.turned() }
}

// Whether the search has to find this question.
pub spec fn is_wanted(question: Calculation, lesson: Lesson) -> Bool {
  is_candidate(question, lesson.max_whole)
    and is_in_order(question)
    and lesson.skills.has(skill_of(question.operation))
    and lesson.has_denominators_for(question)
}

// The operation and the first fraction. Questions are listed for one opening at a time, since
// there may be too many to hold them all.
pub data Opening { operation: Operation, fraction: Number } where fraction.whole == 0

pub spec fn opening_of(question: Calculation) -> Opening {
  Opening { operation: question.operation, fraction: without_wholes(question).left }
}

spec fn without_wholes(question: Calculation) -> Calculation {
  Calculation { left, operation, right } = question
  Calculation { left: Number { ..left, whole: 0 }, operation, right: Number { ..right, whole: 0 } }
}

pub fn openings(lesson: Lesson) -> List<Opening> {
  claim result.all_distinct(opening => opening)
  claim every question: Question {
    if is_wanted(question, lesson) { result.has(opening_of(question)) }
  }

  parts = fraction_parts(lesson)
  var found = List<Opening>()
  for done, operation in Operation.all {
    invariant found.all_distinct(opening => opening)
    invariant every opening: Opening {
      found.has(opening)
        == (Int(opening.operation) < done
          and lesson.skills.has(skill_of(opening.operation))
          and parts.has(opening.fraction))
    }

    if lesson.skills.has(skill_of(operation)) {
      found.append(parts.map(fraction => Opening { operation, fraction }))
    }
  }

  found
}

pub fn starting_with(opening: Opening, lesson: Lesson) -> List<Question> {
  claim result.all_distinct(question => question)
  claim every question in result {
    is_candidate(question, lesson.max_whole)
      and is_in_order(question)
      and opening_of(question) == opening
  }

  claim every question: Question {
    if is_wanted(question, lesson) and opening_of(question) == opening { result.has(question) }
  }

  parts = fraction_parts(lesson)
  largest = (lesson.denominators.keys() + lesson.working_denominators.keys()).max() else 1
  var questions = List<Question>()
  for done, right in parts {
    invariant questions.all_distinct(question => question)
    invariant every question in questions {
      is_candidate(question, lesson.max_whole)
        and is_in_order(question)
        and opening_of(question) == opening
        and parts[..done].has(without_wholes(question).right)
    }

    invariant every question: Question {
      if is_wanted(question, lesson)
          and opening_of(question) == opening
          and parts[..done].has(without_wholes(question).right) {
        questions.has(question)
      }
    }

    pair = Calculation { left: opening.fraction, operation: opening.operation, right }
    prove every question: Question {
      if is_wanted(question, lesson) and without_wholes(question) == pair {
        least_bottom(pair) <= largest and is_written_naturally(pair)
      }
    } by {
      nothing_wanted_is_skipped(question, lesson, largest)
    }

    if least_bottom(pair) <= largest and is_written_naturally(pair) {
      questions.append(with_wholes(pair, lesson.max_whole))
    }
  }

  questions
}

pub table skill_of(operation: Operation) -> Skill {
  :add      => :add
  :subtract => :subtract
  :multiply => :multiply
  :divide   => :divide
}

// Every proper fraction, and also no fraction at all, for a whole number.
fn fraction_parts(lesson: Lesson) -> List<Number> {
  claim result.all_distinct(part => part)
  claim every part: Number {
    result.has(part) == is_part(part, lesson.denominators.keys())
  }

  denominators = lesson.denominators.keys().sorted()
  var parts: List<Number> = [Number {}]
  for done, bottom in denominators {
    invariant parts.all_distinct(part => part)
    invariant every part: Number { parts.has(part) == is_part(part, denominators[..done]) }

    for top in 1..bottom {
      invariant parts.all_distinct(part => part)
      invariant every part: Number {
        parts.has(part)
          == (is_part(part, denominators[..done])
            or (part.whole == 0 and part.bottom == bottom and 1 <= part.top < top))
      }

      parts.push(Number { top, bottom })
    }
  }

  parts
}

spec fn is_part(part: Number, denominators: [Int]) -> Bool {
  part == Number {}
    or (part.whole == 0 and 0 < part.top < part.bottom and denominators.has(part.bottom))
}

// There's a fraction, and it's in lowest terms unless that would hide a common denominator.
fn is_written_naturally(pair: Calculation) -> Bool {
  Calculation { left, operation, right } = pair
  if not left.has_fraction() and not right.has_fraction() { return false }
  if operation is :add | :subtract and left.bottom == right.bottom { return true }
  left.top.gcd(left.bottom) == 1 and right.top.gcd(right.bottom) == 1
}

// The working has a denominator at least this large, whatever the wholes are. This only saves time.
fn least_bottom(pair: Calculation) -> Int {
  match pair.operation {
    :add | :subtract => common_bottom(pair.left.bottom, pair.right.bottom)
    :multiply => pair.left.bottom * pair.right.bottom
    :divide => pair.left.bottom * max(pair.right.top, 1)
  }
}

fn with_wholes(pair: Calculation, max_whole: Size) -> List<Question> {
  proved require without_wholes(pair) == pair, is_written_naturally(pair)
  claim result.all_distinct(question => question)
  claim every question: Question {
    result.has(question) == is_built_on(pair, question, max_whole)
  }

  var questions = List<Question>()
  for left_whole in 0..max_whole + 1 {
    for right_whole in 0..max_whole + 1 {
      invariant every question: Question {
        questions.has(question)
          == (is_built_on(pair, question, max_whole)
            and (question.left.whole, question.right.whole) < (left_whole, right_whole))
      }

      calculation = Calculation {
        left: Number { ..pair.left, whole: left_whole },
        operation: pair.operation,
        right: Number { ..pair.right, whole: right_whole },
      }

      if Question.of(calculation) is some(question) and is_worth_setting(question) {
        questions.push(question)
      }
    }
  }

  questions
}

spec fn is_built_on(pair: Calculation, question: Calculation, max_whole: Int) -> Bool {
  without_wholes(question) == pair and is_candidate(question, max_whole) and is_in_order(question)
}

fn is_worth_setting(question: Question) -> Bool {
  Calculation { left, operation, right } = question
  is_in_tables = max(left.improper_top(), right.improper_top()) <= largest_times_table
  is_in_order(question) and match operation {
    // 3 + 1/2 is already its own answer.
    :add => left.has_fraction() or right.has_whole()
    :subtract => true
    :multiply => is_in_tables
    // Flipping makes a top of the divisor's bottom.
    :divide => is_in_tables and right.bottom <= largest_times_table
  }
}
