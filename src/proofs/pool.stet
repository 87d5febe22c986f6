// The lemmas behind the pool's claims.
part of pool

// The search wants each question that could be set, in one of its orders.
pub proof fn nothing_is_overlooked(lesson: Lesson) {
  claim every working: Working {
    if could_set(lesson, working) { is_wanted(in_order(working.question), lesson) }
  } by {
    is_searched_for(lesson, working)
  }
}

proof fn is_searched_for(lesson: Lesson, working: Working) {
  require could_set(lesson, working)
  claim is_wanted(in_order(working.question), lesson)

  denominators_go_by_the_question(lesson, working)
  prove working.needs(candidates.skill_of(working.question.operation))
  if not is_in_order(working.question) { values.turning_keeps_answer(working.question) }
}

pub proof fn repeats_are_alike(lesson: Lesson) {
  claim every one: Working {
    every other: Working {
      if one.question.repeats(other.question) {
        lesson.qualifies(one) == lesson.qualifies(other)
          and difficulty.of(one) == difficulty.of(other)
      }
    }
  } by {
    if one.question.repeats(other.question) {
      repeats_qualify_together(lesson, one, other)
      difficulty.repeats_are_equally_hard(one, other)
    }
  }
}

// A row of different questions that are all here is no longer than what's left of their difficulty.
pub proof fn row_fits_level(pool: Pool, row: [Working], score: Int) {
  require all_differ(row)
  require every working in row {
    pool.holds(working.question) and difficulty.of(working) == score
  }

  claim row.size <= pool.left(score).size

  spec keys = pool.left(score).map(working => in_order(working.question))
  repeats_are_alike(pool.lesson)
  prove every working in row { has_question(pool.left(score), working.question) }
  pigeonhole(row, working => in_order(working.question), keys)
}

// A level that has room for more holds every question of its difficulty.
pub proof fn level_has_its_count(pool: Pool, keep: Int, score: Int, count: Int) {
  require is_count(count, pool.lesson, score)
  require every working: Working {
    if could_set(pool.lesson, working) { pool.covers(working, keep) }
  }

  claim pool.left(score).size <= count
  claim pool.left(score).size >= keep or pool.left(score).size == count

  repeats_are_alike(pool.lesson)
  spec row: List<Working> = if 0 <= score < pool.levels.size { pool.levels[score].kept } else { [] }
  prove is_sample(row, pool.lesson, score)
  prove if row.size < keep { misses_none(row, pool.lesson, score) }
}

proof fn question_has_one_level(pool: Pool) {
  claim every score, level in pool.levels {
    every working in level.kept {
      every other_score, other_level in pool.levels {
        every other in other_level.kept {
          if working.question.repeats(other.question) { score == other_score }
        }
      }
    }
  }

  repeats_are_alike(pool.lesson)
}
