// The lemmas about a question's working.
part of working

// Over a common denominator, the tops alone show whether a child has to borrow or carry.
proof fn renaming_keeps_skills(question: Calculation, line: Calculation) {
  spec bottom = line.left.bottom

  require line.right.bottom == bottom
  require line.left.top * question.left.bottom == question.left.top * bottom
  require line.right.top * question.right.bottom == question.right.top * bottom

  claim calls_for(question, :borrow)
    == (question.operation == :subtract and line.left.top < line.right.top)
  claim if question.operation == :add {
    calls_for(question, :carry) == (line.left.top + line.right.top >= bottom)
  }
}

// A question that's turned around is worked with its lines turned around.
pub proof fn repeats_have_the_same_lines(a: Working, b: Working) {
  require a.question.repeats(b.question)
  claim every step in a.steps {
    if step.line is :calculation(line) {
      any other in b.steps { other.line is :calculation(same) and line.repeats(same) }
    }
  }

  skills.repeats_take_the_same_skills(a.question, b.question)
  if a.question != b.question { values.turning_keeps_answer(a.question) }
  prove every step in a.steps { calls_for(b.question, step.skill) }
  prove every step in a.steps {
    every other in b.steps {
      if step.skill == other.skill and step.line is :calculation(line) {
        other.line is :calculation(same) and line.repeats(same)
      }
    }
  }
}

proof fn gcd_shows_simplifying(number: Number) {
  require number.top < number.bottom

  spec lowest = lowest_bottom(of_number(number))
  claim lowest == number.bottom / number.top.gcd(number.bottom)
  claim (1 < lowest < number.bottom) == (number.top > 0 and number.top.gcd(number.bottom) > 1)

  factors.gcd_is_greatest_common_factor(number.top, number.bottom)
  division_is_unique(of_number(number).top, number.bottom, number.whole, number.top)
}
