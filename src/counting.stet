// How many questions qualify, and how long that lets the sheets be, for claims. `make` and `advise`
// search in different ways, and each is proved against this.
part proofs/counting

import ./difficulty
import ./lesson { Lesson }
import ./repeats { all_differ, has_question }
import ./working { Working }

pub spec fn is_at(score: Int, lesson: Lesson, working: Working) -> Bool {
  lesson.qualifies(working) and difficulty.of(working) == score
}

// No more than `count` different questions qualify at this difficulty, and no fewer do.
pub spec fn is_count(count: Int, lesson: Lesson, score: Int) -> Bool {
  opaque
  count >= 0 and every row: List<Working> {
    (if is_sample(row, lesson, score) { row.size <= count })
      and (if misses_none(row, lesson, score) { row.size >= count })
  }
}

pub spec fn is_sample(row: [Working], lesson: Lesson, score: Int) -> Bool {
  all_differ(row) and every working in row { is_at(score, lesson, working) }
}

pub spec fn misses_none(row: [Working], lesson: Lesson, score: Int) -> Bool {
  every working: Working {
    if is_at(score, lesson, working) { has_question(row, working.question) }
  }
}

pub spec fn are_counts(counts: [Int], lesson: Lesson) -> Bool {
  every score: Int { is_count(counts.get(score) else 0, lesson, score) }
}

// Each place takes one question for every sheet, all of the same difficulty.
pub spec fn places(counts: [Int], sheet_count: Int) -> Int {
  counts.sum(count => count / max(sheet_count, 1))
}

pub spec fn is_length(length: Int, lesson: Lesson, sheet_count: Int, wanted: Int) -> Bool {
  opaque
  any counts: List<Int> {
    are_counts(counts, lesson) and length == min(places(counts, sheet_count), wanted)
  }
}
