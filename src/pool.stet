// A random sample of the questions that qualify for a lesson, sorted by difficulty.
import random { Rng }
import ./candidates
import ./difficulty
import ./lesson { Lesson }
import ./numbers { Calculation, Question }
import ./working { Working }

// `found` counts all that qualify at one difficulty, and `kept` is a fair sample of them.
type Level { found: Size = 0, kept: List<Working> = [] }

// A level's position is its difficulty.
pub type Pool { pub readonly lesson: Lesson, levels: List<Level> }
  claim every score, level in @levels {
    every working in level.kept {
      @lesson.qualifies(working) and difficulty.of(working) == score
    }
  }

// Tries every candidate, so that a sheet is never short while a question is left to be found.
pub fn Pool.gather(lesson: Lesson, keep_per_level: Int, edit rng: Rng) -> Pool {
  claim identical(result.lesson, lesson)

  var pool = Pool { lesson, levels: [] }
  for opening in candidates.openings(lesson) {
    for question in candidates.starting_with(opening, lesson) {
      pool.offer(Working.of(in_either_order(question, edit rng)), keep_per_level, edit rng)
    }
  }

  pool
}

fn in_either_order(question: Question, edit rng: Rng) -> Question {
  if question.operation is :add | :multiply and rng.below(2) == 0 {
    Calculation { ..question, left: question.right, right: question.left }
  } else {
    question
  }
}

// Reservoir sampling, which also leaves the sample in a random order.
fn Pool.offer(edit self, take working: Working, keep: Int, edit rng: Rng) {
  claim identical(@lesson, old @lesson)

  if not @lesson.admits(working) { return }
  score = difficulty.of(working)
  @levels.grow_to(score + 1, Level {})
  edit level = @levels[score]
  level.found += 1
  at = rng.below(level.found)
  if level.kept.size < keep {
    level.kept.push(working)
    level.kept.swap(at, level.kept.size - 1)
  } else if at < level.kept.size {
    level.kept[at] = working
  }
}

// How many questions qualify at each difficulty, whether or not they were kept.
pub fn Pool.counts(self) -> List<Int> { @levels.map(level => level.found) }

// Removes a question of this difficulty, if one is left.
pub fn Pool.draw(edit self, score: Int) -> Working? {
  claim identical(@lesson, old @lesson)
  claim if result is some(working) {
    @lesson.qualifies(working) and difficulty.of(working) == score
  }

  edit level = try @levels.get(score)
  level.kept.pop()
}
