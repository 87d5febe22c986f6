import random
import ./examples { lesson_of, thirds_and_fifths }
import ./pool { Pool }

test "a survey counts its own lesson, and a wider one" {
  thirds = lesson_of([:subtract, :borrow], :borrow, [3], max_whole: 1)
  survey = Survey.of(thirds, lesson_of(Skill.all, :borrow))
  expect survey.counts(thirds) == [0, 0, 0, 0, 2]
  expect survey.counts(thirds_and_fifths()) == [0, 0, 0, 0, 3, 8]
}

type SmallBottom = Int where 2 <= it <= 6
type WorkingBottom = Int where 2 <= it <= 20
type SmallWhole = Int where 1 <= it <= 2

// What a lesson leaves out of the widest one.
data Cuts {
  skills: List<Skill>,
  denominators: List<SmallBottom>,
  working_denominators: List<WorkingBottom>,
  max_whole: SmallWhole,
  mistakes: List<Mistake>,
}

fn Cuts.made_in(self, lesson: Lesson) -> Lesson {
  lesson_of(
    lesson.skills.keys().filter(skill => not @skills.has(skill)),
    lesson.focus,
    lesson.denominators.keys().filter(bottom => not @denominators.has(bottom)),
    min(lesson.max_whole, @max_whole),
    lesson.ignored.keys().filter(mistake => not @mistakes.has(mistake)),
    lesson.working_denominators.keys().filter(bottom => not @working_denominators.has(bottom)),
  )
}

test "a survey counts what a lesson's own search finds" (focus: Skill, first: Cuts, second: Cuts) {
  widest =
    lesson_of(Skill.all, focus, [2, 3, 4, 5, 6], 2, Mistake.all, List.filled_by(19, at => at + 2))
  between = first.made_in(widest)
  narrowest = second.made_in(between)
  survey = Survey.of(narrowest, widest)
  var rng = random.new(1)
  for lesson in [narrowest, between, widest] {
    expect survey.counts(lesson) == Pool.gather(lesson, 0, edit rng).counts()
  }
}
