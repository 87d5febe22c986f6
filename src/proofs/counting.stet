// The lemmas about which questions count.
part of counting

pub proof fn widening_loses_nothing(lesson: Lesson, wider: Lesson, working: Working) {
  require lesson.is_within(wider)
  claim if lesson.qualifies(working) { wider.qualifies(working) }
}

// It doesn't matter what order the teacher names things in.
pub proof fn same_choices_count_the_same(counts: [Int], one: Lesson, other: Lesson) {
  require one.is_within(other), other.is_within(one), are_counts(counts, one)
  claim are_counts(counts, other)

  prove every working: Working { one.qualifies(working) == other.qualifies(working) } by {
    widening_loses_nothing(one, other, working)
  }
}
