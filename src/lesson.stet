// What the teacher chose, and which questions qualify for it.
part promises/lesson, proofs/lesson

import ./candidates { is_candidate }
import ./luck
import ./mistakes { Mistake }
import ./numbers { Calculation, Line, Number }
import ./skills { Skill }
import ./values { lowest_bottom, of_number, unsimplified }
import ./working { Working }

// Every candidate is tried, so these limits bound the search. Primary fractions end at hundredths.
pub const smallest_denominator = 2
pub const largest_denominator = 100
pub const largest_whole = 9

pub type Denominator = Int
  where smallest_denominator <= it <= largest_denominator, "has to be from 2 to 100"

pub type MaxWhole = Int where 1 <= it <= largest_whole, "has to be from 1 to 9"

pub data Lesson {
  skills: Set<Skill>,
  focus: Skill,
  denominators: Set<Int>,
  max_whole: MaxWhole,
  ignored: Set<Mistake> = Set(),           // These rule no question out.
  working_denominators: Set<Int> = Set(),  // These are allowed too, but only after the question.
}

// Whether a candidate qualifies. The search has already kept to the rules for those.
pub fn Lesson.admits(self, working: Working) -> Bool {
  claim result == @is_fair(working)

  practices(working, @focus)
    and Skill.all.all(skill => @skills.has(skill) or not working.needs(skill))
    and @allows_in_question(working.question.left)
    and @allows_in_question(working.question.right)
    and working.steps.all(step => @allows_line(step.line))
    and not mistakes.is_lucky(working, @ignored)
}

// A division ends by multiplying, but a teacher who emphasizes multiplying doesn't mean that.
pub fn practices(working: Working, focus: Skill) -> Bool {
  working.needs(focus) and not (focus == :multiply and working.question.operation == :divide)
}

fn Lesson.allows_line(self, line: Line) -> Bool {
  claim result == @has_denominators_of(line)

  match line {
    :calculation(calculation) =>
      @allows_in_working(calculation.left) and @allows_in_working(calculation.right)
    :number(number) => @allows_in_working(number)
  }
}

// A bottom of 1 is just a whole number, as in 3/1.
pub fn Lesson.allows_in_question(self, number: Number) -> Bool {
  not number.has_fraction() or number.bottom == 1 or @denominators.has(number.bottom)
}

pub fn Lesson.allows_in_working(self, number: Number) -> Bool {
  @allows_in_question(number) or @working_denominators.has(number.bottom)
}

// Whether the other lesson has the same focus, and allows all that this one does.
pub spec fn Lesson.is_within(self, wider: Lesson) -> Bool {
  @focus == wider.focus
    and @max_whole <= wider.max_whole
    and (every skill: Skill {
      if @skills.has(skill) { wider.skills.has(skill) }
    })
    and (every bottom: Int {
      if @denominators.has(bottom) { wider.denominators.has(bottom) }
    })
    and (every bottom: Int {
      if @working_denominators.has(bottom) { wider.working_denominators.has(bottom) }
    })
    and (every mistake: Mistake {
      if @ignored.has(mistake) { wider.ignored.has(mistake) }
    })
}

// Whether the question may be on a sheet for this lesson, as README.md and the messages mean it.
pub spec fn Lesson.qualifies(self, working: Working) -> Bool {
  opaque
  @is_fair(working) and is_candidate(working.question, @max_whole)
}

// The part of qualifying that goes by the working. `--max-whole` is among the rules for candidates.
pub spec fn Lesson.is_fair(self, working: Working) -> Bool {
  @keeps_to_skills(working) and @keeps_to_denominators(working) and @catches_mistakes(working)
}

pub spec fn Lesson.catches_mistakes(self, working: Working) -> Bool {
  every mistake: Mistake {
    if luck.gets_a_line_right(mistake, working) { @ignored.has(mistake) }
  }
}

pub spec fn Lesson.keeps_to_skills(self, working: Working) -> Bool {
  working.needs(@focus)
    and (@focus != :multiply or working.question.operation == :multiply)
    and every skill: Skill {
      if working.needs(skill) { @skills.has(skill) }
    }
}

pub spec fn Lesson.keeps_to_denominators(self, working: Working) -> Bool {
  @has_denominator(working.question.left.bottom)
    and @has_denominator(working.question.right.bottom)
    and every step in working.steps { @has_denominators_of(step.line) }
}

pub spec fn Lesson.has_denominators_of(self, line: Line) -> Bool {
  every number in line.numbers() {
    if number.top > 0 and number.bottom > 1 {
      @denominators.has(number.bottom) or @working_denominators.has(number.bottom)
    }
  }
}

// The denominators that a question's own numbers lead to, with no steps traced.
pub spec fn Lesson.has_denominators_for(self, question: Calculation) -> Bool {
  answer = unsimplified(question)
  @has_denominator(question.left.bottom)
    and @has_denominator(question.right.bottom)
    and @works_in(answer.bottom)
    and @works_in(lowest_bottom(answer))
    and (question.operation != :divide or @works_in(of_number(question.right).top))
}

pub spec fn Lesson.has_denominator(self, bottom: Int) -> Bool {
  bottom == 1 or any allowed in @denominators { allowed == bottom }
}

pub spec fn Lesson.works_in(self, bottom: Int) -> Bool {
  @has_denominator(bottom) or any allowed in @working_denominators { allowed == bottom }
}
