// The lemmas behind the survey's claims.
part of survey

proof fn wider_search_counts(tried: [Working], widest: Lesson, lesson: Lesson, score: Int) {
  require lesson.is_within(widest)
  require tried.all_distinct(working => working.question)
  require every working in tried { is_in_order(working.question) }
  require every question: Question {
    if is_wanted(question, widest) { tried.any(working => working.question == question) }
  }

  claim is_count(tried.count(working => is_at(score, lesson, working)), lesson, score)

  spec found = tried.filter(working => is_at(score, lesson, working))
  repeats_are_alike(lesson)
  prove every working: Working {
    if lesson.qualifies(working) { has_question(tried, working.question) }
  } by {
    if lesson.qualifies(working) {
      widening_loses_nothing(lesson, widest, working)
      is_tried(tried, widest, working)
    }
  }

  prove is_sample(found, lesson, score)
  full_sample_is_the_count(found, lesson, score)
}

proof fn full_sample_is_the_count(found: [Working], lesson: Lesson, score: Int) {
  require is_sample(found, lesson, score), misses_none(found, lesson, score)
  claim is_count(found.size, lesson, score)

  prove every row: List<Working> {
    (if is_sample(row, lesson, score) { row.size <= found.size })
      and (if misses_none(row, lesson, score) { row.size >= found.size })
  } by {
    if is_sample(row, lesson, score) { sample_is_no_larger(row, found, lesson, score) }
    if misses_none(row, lesson, score) { sample_is_no_larger(found, row, lesson, score) }
  }
}

proof fn sample_is_no_larger(sample: [Working], all: [Working], lesson: Lesson, score: Int) {
  require is_sample(sample, lesson, score), misses_none(all, lesson, score)
  claim sample.size <= all.size

  spec keys = all.map(working => in_order(working.question))
  prove every working in sample { has_question(all, working.question) }
  pigeonhole(sample, working => in_order(working.question), keys)
}

proof fn is_tried(tried: [Working], widest: Lesson, working: Working) {
  require widest.qualifies(working)
  require every question: Question {
    if is_wanted(question, widest) { tried.any(other => other.question == question) }
  }

  claim has_question(tried, working.question)

  nothing_is_overlooked(widest)
  spec question: Question = in_order(working.question)
  prove is_wanted(question, widest)
}
