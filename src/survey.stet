// Counts the questions that would qualify for many wider lessons, with just one search.
import ./candidates
import ./difficulty
import ./lesson { Lesson, practices }
import ./mistakes { Mistake }
import ./skills { Skill }
import ./working { Working }

// What a question takes that a lesson doesn't allow.
data Lack {
  skills: List<Skill>,
  denominators: List<Int>,
  working_denominators: List<Int>,
  max_whole: Int,
  lucky: List<Mistake>,
}

const every_mistake: Set<Mistake> = Set.of(Mistake.all)

fn lack_of(working: Working, lesson: Lesson) -> Lack {
  (left, right) = (working.question.left, working.question.right)
  Lack {
    skills: Skill.all.filter(skill => not lesson.skills.has(skill) and working.needs(skill)),
    denominators: [left, right]
      .filter(number => not lesson.allows_in_question(number))
      .map(number => number.bottom),
    working_denominators: lacking_bottoms(working, lesson),
    max_whole: max(max(left.whole, right.whole), lesson.max_whole),

    // Few questions are lucky, and it's quicker to find that out than to name the mistakes.
    lucky: if mistakes.is_lucky(working, lesson.ignored) {
      mistakes.to_check_for(working, every_mistake)
    } else {
      []
    },
  }
}

fn lacking_bottoms(working: Working, lesson: Lesson) -> List<Int> {
  var bottoms = List<Int>()
  for step in working.steps {
    for number in step.line.numbers() {
      if not lesson.allows_in_working(number) { bottoms.push_unique(number.bottom) }
    }
  }

  bottoms
}

fn Lack.is_met_by(self, wider: Lesson) -> Bool {
  @max_whole <= wider.max_whole
    and @skills.all(skill => wider.skills.has(skill))
    and @denominators.all(bottom => wider.denominators.has(bottom))
    and @working_denominators.all(
      bottom => wider.denominators.has(bottom) or wider.working_denominators.has(bottom)
    )
    and @lucky.all(mistake => wider.ignored.has(mistake))
}

// Questions that lack the same things qualify together, so it's enough to know how many there are.
data Group { lack: Lack, score: Size }

pub type Survey {
  pub readonly narrowest: Lesson,
  pub readonly widest: Lesson,
  sizes: Map<Group, Int>,
}

pub fn Survey.of(narrowest: Lesson, widest: Lesson) -> Survey {
  var sizes = Map<Group, Int>()
  for opening in candidates.openings(widest) {
    for question in candidates.starting_with(opening, widest) {
      working = Working.of(question)
      if practices(working, narrowest.focus) {
        sizes.increment(Group { lack: lack_of(working, narrowest), score: difficulty.of(working) })
      }
    }
  }

  Survey { narrowest, widest, sizes }
}

// How many questions qualify at each difficulty, for a lesson between the narrowest and the widest.
pub fn Survey.counts(self, lesson: Lesson) -> List<Int> {
  var counts = List<Int>()
  for group, size in @sizes {
    if group.lack.is_met_by(lesson) {
      counts.grow_to(group.score + 1, 0)
      counts[group.score] += size
    }
  }

  counts
}
