// Generates every question that's worth trying for a lesson, each of them once.
import ./lesson { Lesson }
import ./numbers { Calculation, Number, Operation, Question }
import ./skills { Skill }
import ./working { common_bottom }

// Larger tops would take long multiplication, which no listed skill covers.
const largest_times_table = 12

// A sum or a product comes in only one of its two orders, since the other would be a repeat.
pub fn for_each(lesson: Lesson, visit: fn(Question)) {
  denominators = lesson.denominators.keys().sorted()
  largest = denominators.last() else return
  parts = fraction_parts(denominators)
  for operation in Operation.all {
    if not lesson.skills.has(skill_of(operation)) { continue }

    for left in parts {
      for right in parts {
        pair = Calculation { left, operation, right }
        if is_written_naturally(pair) and least_bottom(pair) <= largest {
          for_each_with_wholes(pair, lesson.max_whole, visit)
        }
      }
    }
  }
}

table skill_of(operation: Operation) -> Skill {
  :add      => :add
  :subtract => :subtract
  :multiply => :multiply
  :divide   => :divide
}

// Every proper fraction, and also no fraction at all, for a whole number.
fn fraction_parts(denominators: [Int]) -> List<Number> {
  var parts: List<Number> = [Number {}]
  for bottom in denominators {
    for top in 1..bottom { parts.push(Number { top, bottom }) }
  }

  parts
}

// There's a fraction, and it's in lowest terms unless that would hide a common denominator.
fn is_written_naturally(pair: Calculation) -> Bool {
  Calculation { left, operation, right } = pair
  if not left.has_fraction() and not right.has_fraction() { return false }
  if operation is :add | :subtract and left.bottom == right.bottom { return true }
  left.top.gcd(left.bottom) == 1 and right.top.gcd(right.bottom) == 1
}

// The working has a denominator at least this large, whatever the wholes are. This only saves time.
fn least_bottom(pair: Calculation) -> Int {
  match pair.operation {
    :add | :subtract => common_bottom(pair.left.bottom, pair.right.bottom)
    :multiply => pair.left.bottom * pair.right.bottom
    :divide => pair.left.bottom * max(pair.right.top, 1)
  }
}

fn for_each_with_wholes(pair: Calculation, max_whole: Size, visit: fn(Question)) {
  for left_whole in 0..=max_whole {
    for right_whole in 0..=max_whole {
      calculation = Calculation {
        left: Number { ..pair.left, whole: left_whole },
        operation: pair.operation,
        right: Number { ..pair.right, whole: right_whole },
      }

      if Question.of(calculation) is some(question) and is_worth_setting(question) {
        visit(question)
      }
    }
  }
}

fn is_worth_setting(question: Question) -> Bool {
  Calculation { left, operation, right } = question
  is_in_order = (left.bottom, left.top, left.whole) <= (right.bottom, right.top, right.whole)
  is_in_tables = max(left.improper_top(), right.improper_top()) <= largest_times_table
  match operation {
    // 3 + 1/2 is already its own answer.
    :add => is_in_order and (left.has_fraction() or right.has_whole())
    :subtract => true
    :multiply => is_in_order and is_in_tables
    :divide => is_in_tables
  }
}
