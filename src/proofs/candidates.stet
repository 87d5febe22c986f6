// The lemmas that show that the search misses nothing.
part of candidates

// The search wants each question that qualifies, in one of its orders.
pub proof fn nothing_is_overlooked(lesson: Lesson) {
  claim every working: Working {
    if lesson.qualifies(working) { is_wanted(in_order(working.question), lesson) }
  } by {
    is_searched_for(lesson, working)
  }
}

proof fn is_searched_for(lesson: Lesson, working: Working) {
  require lesson.qualifies(working)
  claim is_wanted(in_order(working.question), lesson)

  denominators_go_by_the_question(lesson, working)
  prove working.needs(skill_of(working.question.operation))
  if not is_in_order(working.question) { values.turning_keeps_answer(working.question) }
}

proof fn nothing_wanted_is_skipped(question: Question, lesson: Lesson, largest: Int) {
  require is_wanted(question, lesson), largest >= 1
  require every bottom in lesson.denominators { bottom <= largest }
  require every bottom in lesson.working_denominators { bottom <= largest }
  claim least_bottom(without_wholes(question)) <= largest
  claim is_written_naturally(without_wholes(question))
}
