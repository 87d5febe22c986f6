// The lemmas about what a lesson lets in.
part of lesson

import ../difficulty

pub proof fn denominators_go_by_the_question(lesson: Lesson, working: Working) {
  claim lesson.keeps_to_denominators(working) == lesson.has_denominators_for(working.question)

  spec question = working.question
  prove if lesson.has_denominators_for(question) {
    every step in working.steps { lesson.has_denominators_of(step.line) }
  }

  if lesson.keeps_to_denominators(working) {
    prove lesson.has_denominator(question.left.bottom)
      and lesson.has_denominator(question.right.bottom)
    prove of_number(question.left).top > 0 and of_number(question.right).top > 0
    prove every step in working.steps {
      if step.skill is :related | :unrelated | :multiply {
        lesson.works_in(unsimplified(question).bottom)
      }
    }

    prove every step in working.steps {
      if step.skill == :simplify { lesson.works_in(lowest_bottom(unsimplified(question))) }
    }

    prove every step in working.steps {
      if step.skill == :divide { lesson.works_in(of_number(question.right).top) }
    }

    prove working.needs(:related)
      or working.needs(:unrelated)
      or working.needs(:multiply)
      or unsimplified(question).bottom == question.left.bottom
      or unsimplified(question).bottom == question.right.bottom
    prove lesson.works_in(unsimplified(question).bottom)
    prove working.needs(:simplify)
      or lowest_bottom(unsimplified(question)) == 1
      or lowest_bottom(unsimplified(question)) == unsimplified(question).bottom
    prove lesson.works_in(lowest_bottom(unsimplified(question)))
    prove working.needs(:divide) or question.operation != :divide
  }
}

// So it's enough to try a sum or a product in one of its orders.
proof fn repeats_are_equally_fair(lesson: Lesson, a: Working, b: Working) {
  require a.question.repeats(b.question)
  claim lesson.is_fair(a) == lesson.is_fair(b)

  skills.repeats_take_the_same_skills(a.question, b.question)
  luck.repeats_have_the_same_luck(a, b)
  denominators_go_by_the_question(lesson, a)
  denominators_go_by_the_question(lesson, b)
  if a.question != b.question { values.turning_keeps_answer(a.question) }
}

pub proof fn repeats_are_alike(lesson: Lesson) {
  claim every one: Working {
    every other: Working {
      if one.question.repeats(other.question) {
        lesson.is_fair(one) == lesson.is_fair(other) and difficulty.of(one) == difficulty.of(other)
      }
    }
  } by {
    if one.question.repeats(other.question) {
      repeats_are_equally_fair(lesson, one, other)
      difficulty.repeats_are_equally_hard(one, other)
    }
  }
}
