// Counts the questions that would qualify for many wider lessons, with just one search.
part proofs/survey

import ./candidates {
  in_order, is_candidate, is_in_order, is_wanted, nothing_is_overlooked, opening_of,
}
import ./counting { are_counts, is_at, is_count, is_sample, misses_none, widening_loses_nothing }
import ./difficulty
import ./lesson { Lesson, largest_whole, practices, repeats_are_alike }
import ./mistakes { Mistake }
import ./numbers { Question }
import ./repeats { has_question }
import ./skills { Skill }
import ./working { Working }

// What a question takes that a lesson doesn't allow.
data Lack {
  skills: List<Skill>,
  denominators: List<Int>,
  working_denominators: List<Int>,
  max_whole: Int,
  lucky: List<Mistake>,
}

fn lack_of(working: Working, lesson: Lesson) -> Lack {
  proved require is_candidate(working.question, largest_whole), practices(working, lesson.focus)
  claim every wider: Lesson {
    if lesson.is_within(wider) { result.is_met_by(wider) == wider.qualifies(working) }
  }

  (left, right) = (working.question.left, working.question.right)
  lack = Lack {
    skills: Skill.all.filter(skill => not lesson.skills.has(skill) and working.needs(skill)),
    denominators: [left, right]
      .filter(number => not lesson.allows_in_question(number))
      .map(number => number.bottom),
    working_denominators: lacking_bottoms(working, lesson),
    max_whole: max(max(left.whole, right.whole), lesson.max_whole),

    // Few questions are lucky, and it's quicker to find that out than to name the mistakes.
    lucky: if mistakes.is_lucky(working, lesson.ignored) { mistakes.lucky_in(working) } else { [] },
  }

  prove every wider: Lesson {
    if lesson.is_within(wider) {
      lack.skills.all(skill => wider.skills.has(skill)) == wider.keeps_to_skills(working)
    }
  }

  prove every wider: Lesson {
    if lesson.is_within(wider) {
      lack.lucky.all(mistake => wider.ignored.has(mistake)) == wider.catches_mistakes(working)
    }
  }

  prove every wider: Lesson {
    if lesson.is_within(wider) {
      lack.denominators.all(bottom => wider.denominators.has(bottom))
        == (wider.has_denominator(left.bottom) and wider.has_denominator(right.bottom))
    }
  } by {
    // Without these, the proof needs the prover's longest search.
    prove wider.has_denominator(left.bottom) == wider.allows_in_question(left)
    prove wider.has_denominator(right.bottom) == wider.allows_in_question(right)
  }

  prove every wider: Lesson {
    if lesson.is_within(wider) {
      lack.working_denominators.all(
        bottom => wider.denominators.has(bottom) or wider.working_denominators.has(bottom)
      ) == working.steps.all(step => wider.has_denominators_of(step.line))
    }
  }

  lack
}

fn lacking_bottoms(working: Working, lesson: Lesson) -> List<Int> {
  claim every bottom: Int {
    result.has(bottom) == any step in working.steps {
      any number in step.line.numbers() {
        number.bottom == bottom and not lesson.allows_in_working(number)
      }
    }
  }

  var bottoms = List<Int>()
  for step in working.steps {
    for number in step.line.numbers() {
      if not lesson.allows_in_working(number) { bottoms.push_unique(number.bottom) }
    }
  }

  bottoms
}

fn Lack.is_met_by(self, wider: Lesson) -> Bool {
  @max_whole <= wider.max_whole
    and @skills.all(skill => wider.skills.has(skill))
    and @denominators.all(bottom => wider.denominators.has(bottom))
    and @working_denominators.all(
      bottom => wider.denominators.has(bottom) or wider.working_denominators.has(bottom)
    )
    and @lucky.all(mistake => wider.ignored.has(mistake))
}

// Questions that lack the same things qualify together, so it's enough to know how many there are.
data Group { lack: Lack, score: Size }

fn group_of(working: Working, narrowest: Lesson) -> Group {
  proved require is_candidate(working.question, largest_whole), practices(working, narrowest.focus)
  claim every lesson: Lesson {
    every score: Int {
      if narrowest.is_within(lesson) {
        result.counts_for(lesson, score) == is_at(score, lesson, working)
      }
    }
  }

  Group { lack: lack_of(working, narrowest), score: difficulty.of(working) }
}

fn add_one(edit sizes: Map<Group, Int>, group: Group) {
  claim every lesson: Lesson {
    every score: Int {
      total(sizes.entry_list(), lesson, score)
        == total((old sizes).entry_list(), lesson, score) + Int(group.counts_for(lesson, score))
    }
  }

  sizes.get_or_insert(group, 0) += 1
}

pub type Survey {
  pub readonly narrowest: Lesson,
  pub readonly widest: Lesson,
  sizes: Map<Group, Int>,
}
  claim every lesson: Lesson {
    every score: Int {
      if @narrowest.is_within(lesson) and lesson.is_within(@widest) {
        is_count(total(@sizes.entry_list(), lesson, score), lesson, score)
      }
    }
  }

spec fn total(groups: [MapEntry<Group, Int>], lesson: Lesson, score: Int) -> Int {
  groups.sum(group => if group.key.counts_for(lesson, score) { group.value } else { 0 })
}

spec fn Group.counts_for(self, lesson: Lesson, score: Int) -> Bool {
  opaque
  @score == score and @lack.is_met_by(lesson)
}

// The groups add up to the questions that were tried, for every lesson that's wider.
spec fn tallies(sizes: Map<Group, Int>, tried: [Working], narrowest: Lesson) -> Bool {
  every lesson: Lesson {
    every score: Int {
      if narrowest.is_within(lesson) {
        total(sizes.entry_list(), lesson, score)
          == tried.count(working => is_at(score, lesson, working))
      }
    }
  }
}

pub fn Survey.of(narrowest: Lesson, widest: Lesson) -> Survey {
  claim identical(result.narrowest, narrowest) and identical(result.widest, widest)

  var sizes = Map<Group, Int>()
  spec var tried: List<Working> = []
  openings = candidates.openings(widest)
  for done, opening in openings {
    invariant tried.all_distinct(working => working.question)
    invariant every working in tried {
      is_in_order(working.question) and openings[..done].has(opening_of(working.question))
    }

    invariant every question: Question {
      if is_wanted(question, widest) and openings[..done].has(opening_of(question)) {
        tried.any(working => working.question == question)
      }
    }

    questions = candidates.starting_with(opening, widest)
    spec before = tried
    for at, question in questions {
      invariant tallies(sizes, tried, narrowest)
      invariant tried.size == before.size + at
      invariant every earlier in 0..before.size { tried[earlier] == before[earlier] }
      invariant every earlier in 0..at {
        tried[before.size + earlier].question == questions[earlier]
      }

      working = Working.of(question)
      if practices(working, narrowest.focus) { add_one(edit sizes, group_of(working, narrowest)) }

      spec tried = tried + [working]
    }
  }

  prove every lesson: Lesson {
    every score: Int {
      if narrowest.is_within(lesson) and lesson.is_within(widest) {
        is_count(total(sizes.entry_list(), lesson, score), lesson, score)
      }
    }
  } by {
    if narrowest.is_within(lesson) and lesson.is_within(widest) {
      wider_search_counts(tried, widest, lesson, score)
    }
  }

  Survey { narrowest, widest, sizes }
}

// How many questions qualify at each difficulty, for a lesson between the narrowest and the widest.
pub fn Survey.counts(self, lesson: Lesson) -> List<Int> {
  proved require @narrowest.is_within(lesson), lesson.is_within(@widest)
  claim are_counts(result, lesson)

  var counts = List<Int>()
  groups = @sizes.entry_list()
  for done, entry in groups {
    invariant every score: Int {
      (counts.get(score) else 0) == total(groups[..done], lesson, score)
    }

    if entry.key.lack.is_met_by(lesson) {
      counts.grow_to(entry.key.score + 1, 0)
      counts[entry.key.score] += entry.value
    }
  }

  counts
}
