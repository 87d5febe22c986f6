// The lemmas that show that the search misses nothing.
part of candidates

proof fn nothing_wanted_is_skipped(question: Question, lesson: Lesson, largest: Int) {
  require is_wanted(question, lesson), largest >= 1
  require every bottom in lesson.denominators { bottom <= largest }
  require every bottom in lesson.working_denominators { bottom <= largest }
  claim least_bottom(without_wholes(question)) <= largest
  claim is_written_naturally(without_wholes(question))
}
