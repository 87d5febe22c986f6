// How hard a question is: the effort of its skills, and the size of the numbers in its fractions.
part proofs/difficulty

import ./numbers { Calculation }
import ./skills { Skill }
import ./values
import ./working { Working }

pub fn of(working: Working) -> Int {
  claim result >= 0

  Skill.all.sum(skill => if working.needs(skill) { skill.effort } else { 0 })
    + size_effort(largest_number(working))
}

// The largest bottom in the working, or the top of a product if that's larger.
fn largest_number(working: Working) -> Int {
  claim result == largest_in(working.question)

  var largest = 0
  for at, step in working.steps {
    invariant largest <= largest_in(working.question)
    invariant every earlier in working.steps[..at] {
      if earlier.skill is :add | :subtract | :multiply { largest == largest_in(working.question) }
    }

    if step.line is :number(number) {
      largest = max(largest, number.bottom)
      if step.skill == :multiply { largest = max(largest, number.top) }
    }
  }

  largest
}

table size_effort(largest: Int) -> Int {
  0..=4   => 0
  5..=6   => 1
  7..=10  => 2
  11..=16 => 3
  17..=30 => 4
  else    => 5
}

spec fn largest_in(question: Calculation) -> Int {
  answer = values.unsimplified(question)
  if question.operation is :add | :subtract {
    answer.bottom
  } else {
    max(answer.top, answer.bottom)
  }
}
