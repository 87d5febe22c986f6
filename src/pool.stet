// A random sample of the questions that qualify for a lesson, sorted by difficulty.
part proofs/pool

import random { Rng }
import ./candidates { in_order, is_candidate, is_in_order, nothing_is_overlooked, opening_of }
import ./counting { is_count, is_sample, misses_none }
import ./difficulty
import ./lesson { Lesson, repeats_are_alike }
import ./numbers { Calculation, Question }
import ./repeats { all_differ, has_question }
import ./working { Working }

// `found` counts all that qualify at one difficulty, and `kept` is a fair sample of them.
type Level { found: Size = 0, kept: List<Working> = [] }
  claim all_differ(@kept)

// A level's position is its difficulty.
pub type Pool { pub readonly lesson: Lesson, levels: List<Level> }
  claim every score, level in @levels {
    every working in level.kept {
      @lesson.qualifies(working) and difficulty.of(working) == score
    }
  }

// The questions of this difficulty that are left to draw.
pub spec fn Pool.left(self, score: Int) -> [Working] {
  if 0 <= score < @levels.size { @levels[score].kept } else { [] }
}

pub spec fn Pool.holds(self, question: Calculation) -> Bool {
  any level in @levels { has_question(level.kept, question) }
}

// The question is here, unless there are enough others of its difficulty.
pub spec fn Pool.covers(self, working: Working, keep: Int) -> Bool {
  @holds(working.question) or @left(difficulty.of(working)).size >= keep
}

// Tries every candidate, so that a sheet is never short while a question is left to be found.
pub fn Pool.gather(lesson: Lesson, keep_per_level: Int, edit rng: Rng) -> Pool {
  claim identical(result.lesson, lesson)
  claim every working: Working {
    if lesson.qualifies(working) { result.covers(working, keep_per_level) }
  }

  proof nothing_is_overlooked(lesson)
  var pool = Pool { lesson, levels: [] }
  openings = candidates.openings(lesson)
  for done, opening in openings {
    invariant identical(pool.lesson, lesson)
    invariant every question: Calculation {
      if is_in_order(question) and pool.holds(question) {
        openings[..done].has(opening_of(question))
      }
    }

    invariant every working: Working {
      if lesson.qualifies(working)
          and openings[..done].has(opening_of(in_order(working.question))) {
        pool.covers(working, keep_per_level)
      }
    }

    pool.offer_all(candidates.starting_with(opening, lesson), keep_per_level, edit rng)
  }

  pool
}

fn Pool.offer_all(edit self, questions: [Question], keep: Int, edit rng: Rng) {
  proved require questions.all_distinct(question => question)
  proved require every question in questions {
    is_candidate(question, @lesson.max_whole) and is_in_order(question) and not @holds(question)
  }

  claim identical(@lesson, old @lesson)
  claim every question: Calculation {
    if is_in_order(question) and @holds(question) {
      (old self).holds(question) or questions.any(offered => offered == question)
    }
  }

  claim every working: Working {
    if (old self).covers(working, keep)
        or (@lesson.qualifies(working)
          and questions.any(offered => offered == in_order(working.question))) {
      @covers(working, keep)
    }
  }

  for done, question in questions {
    invariant every working: Working {
      if (old self).covers(working, keep)
          or (@lesson.qualifies(working)
            and questions[..done].any(offered => offered == in_order(working.question))) {
        @covers(working, keep)
      }
    }

    invariant every held: Calculation {
      if is_in_order(held) and @holds(held) {
        (old self).holds(held) or questions[..done].any(offered => offered == held)
      }
    }

    prove not @holds(question)
    @offer(Working.of(in_either_order(question, edit rng)), keep, edit rng)
  }
}

fn in_either_order(question: Question, edit rng: Rng) -> Question {
  claim result.repeats(question)

  if question.operation is :add | :multiply and rng.below(2) == 0 {
    Calculation { ..question, left: question.right, right: question.left }
  } else {
    question
  }
}

fn Pool.offer(edit self, take working: Working, keep: Int, edit rng: Rng) {
  proved require is_candidate(working.question, @lesson.max_whole), not @holds(working.question)
  claim identical(@lesson, old @lesson)
  claim every question: Calculation {
    if @holds(question) {
      (old self).holds(question) or working.question.repeats(question)
    }
  }

  claim every other: Working {
    if (old self).covers(other, keep)
        or (@lesson.qualifies(other) and working.question.repeats(other.question)) {
      @covers(other, keep)
    }
  }

  proof repeats_are_alike(@lesson)
  if not @lesson.admits(working) { return }
  score = difficulty.of(working)
  @levels.grow_to(score + 1, Level {})
  prove 0 <= score < @levels.size
  prove not has_question(@levels[score].kept, working.question)
  @levels[score].add(working, keep, edit rng)
}

// Reservoir sampling, which also leaves the sample in a random order.
fn Level.add(edit self, take working: Working, keep: Int, edit rng: Rng) {
  proved require not has_question(@kept, working.question)
  claim every held in @kept { held == working or (old @kept).has(held) }
  claim @kept.size >= old @kept.size
  claim @kept.size >= keep or (@kept.has(working) and every held in old @kept { @kept.has(held) })

  @found += 1
  at = rng.below(@found)
  if @kept.size < keep {
    @kept.push(working)
    @kept.swap(at, @kept.size - 1)
  } else if at < @kept.size {
    @kept[at] = working
  }
}

// How many questions qualify at each difficulty, whether or not they were kept.
pub fn Pool.counts(self) -> List<Int> { @levels.map(level => level.found) }

// How many questions are left to draw at each difficulty.
pub fn Pool.stock(self) -> List<Int> {
  claim every score: Int { (result.get(score) else 0) == @left(score).size }

  @levels.map(level => level.kept.size)
}

// Removes a question of this difficulty, if one is left.
pub fn Pool.draw(edit self, score: Int) -> Working? {
  claim identical(@lesson, old @lesson)
  claim (result is none) == (old self).left(score).is_empty()
  claim every other: Int {
    @left(other).size == (old self).left(other).size - Int(other == score and result is not none)
  }

  claim if result is some(working) {
    @lesson.qualifies(working) and difficulty.of(working) == score
  }

  claim every question: Calculation {
    is_drawn = result is some(working) and working.question.repeats(question)
    (old self).holds(question) == (@holds(question) or is_drawn)
      and not (@holds(question) and is_drawn)
  }

  proof question_has_one_level(self)
  edit level = try @levels.get(score)
  level.kept.pop()
}
