// The lemmas behind the pool's claims.
part of pool

// A row of different questions that are all here is no longer than what's left of their difficulty.
pub proof fn row_fits_level(pool: Pool, row: [Working], score: Int) {
  require all_differ(row)
  require every working in row {
    pool.holds(working.question) and difficulty.of(working) == score
  }

  claim row.size <= pool.left(score).size

  spec keys = pool.left(score).map(working => in_order(working.question))
  repeats_are_alike(pool.lesson)
  prove every working in row { has_question(pool.left(score), working.question) }
  pigeonhole(row, working => in_order(working.question), keys)
}

// A level that has room for more holds every question of its difficulty.
pub proof fn level_has_its_count(pool: Pool, keep: Int, score: Int, count: Int) {
  require is_count(count, pool.lesson, score)
  require every working: Working {
    if pool.lesson.qualifies(working) { pool.covers(working, keep) }
  }

  claim pool.left(score).size <= count
  claim pool.left(score).size >= keep or pool.left(score).size == count

  repeats_are_alike(pool.lesson)
  spec row: List<Working> = if 0 <= score < pool.levels.size { pool.levels[score].kept } else { [] }
  prove is_sample(row, pool.lesson, score)
  prove if row.size < keep { misses_none(row, pool.lesson, score) }
}

proof fn question_has_one_level(pool: Pool) {
  claim every score, level in pool.levels {
    every working in level.kept {
      every other_score, other_level in pool.levels {
        every other in other_level.kept {
          if working.question.repeats(other.question) { score == other_score }
        }
      }
    }
  }

  repeats_are_alike(pool.lesson)
}
