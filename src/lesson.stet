// What the teacher chose, and which questions qualify for it.
import ./luck
import ./mistakes
import ./numbers { Line, Number }
import ./skills { Skill }
import ./working { Working }

// Every candidate is tried, so these limits bound the search. Primary fractions end at hundredths.
pub type Denominator = Int where 2 <= it <= 100, "has to be from 2 to 100"
pub type MaxWhole = Int where 1 <= it <= 9, "has to be from 1 to 9"

pub data Lesson { skills: Set<Skill>, focus: Skill, denominators: Set<Int>, max_whole: MaxWhole }

pub fn Lesson.admits(self, working: Working) -> Bool {
  claim result == @qualifies(working)

  practices(working, @focus)
    and Skill.all.all(skill => @skills.has(skill) or not working.needs(skill))
    and @allows_line(:calculation(working.question))
    and working.steps.all(step => @allows_line(step.line))
    and not mistakes.is_lucky(working)
}

// A division ends by multiplying, but a teacher who emphasizes multiplying doesn't mean that.
fn practices(working: Working, focus: Skill) -> Bool {
  working.needs(focus) and not (focus == :multiply and working.question.operation == :divide)
}

fn Lesson.allows_line(self, line: Line) -> Bool {
  match line {
    :calculation(calculation) => @allows(calculation.left) and @allows(calculation.right)
    :number(number) => @allows(number)
  }
}

// A bottom of 1 is just a whole number, as in 3/1.
fn Lesson.allows(self, number: Number) -> Bool {
  not number.has_fraction() or number.bottom == 1 or @denominators.has(number.bottom)
}

pub spec fn Lesson.qualifies(self, working: Working) -> Bool {
  @keeps_to_skills(working)
    and @keeps_to_denominators(working)
    and not luck.is_lucky(working.question)
}

spec fn Lesson.keeps_to_skills(self, working: Working) -> Bool {
  working.needs(@focus)
    and (@focus != :multiply or working.question.operation == :multiply)
    and every skill: Skill {
      if working.needs(skill) { @skills.has(skill) }
    }
}

spec fn Lesson.keeps_to_denominators(self, working: Working) -> Bool {
  @has_denominators_of(:calculation(working.question))
    and every step in working.steps { @has_denominators_of(step.line) }
}

spec fn Lesson.has_denominators_of(self, line: Line) -> Bool {
  every number in line.numbers() {
    if number.top > 0 and number.bottom > 1 { @denominators.has(number.bottom) }
  }
}

// What a teacher would least want to find on a sheet, in terms of the question's own numbers.
pub proof fn no_child_is_ambushed(lesson: Lesson, working: Working) {
  require lesson.qualifies(working)

  spec left = working.question.left
  spec right = working.question.right

  // A class that can't borrow never has to take a larger fraction from a smaller one.
  claim if working.question.operation == :subtract and not lesson.skills.has(:borrow) {
    left.top * right.bottom >= right.top * left.bottom
  }

  // A class that can't rename never adds or subtracts unlike fractions.
  claim if working.question.operation is :add | :subtract and left.top > 0 and right.top > 0 {
    left.bottom == right.bottom or lesson.skills.has(:related) or lesson.skills.has(:unrelated)
  }

  // A class that can't simplify never sees a line that does.
  claim if not lesson.skills.has(:simplify) { working.steps.all(step => step.skill != :simplify) }

  // Nor does it meet an answer whose denominator has shrunk, whatever the steps are called.
  claim if not lesson.skills.has(:simplify) and working.answer.top > 0 {
    match working.question.operation {
      :add | :subtract =>
        working.answer.bottom % left.bottom == 0 and working.answer.bottom % right.bottom == 0
      :multiply => working.answer.bottom == left.bottom * right.bottom
      :divide => working.answer.bottom == left.bottom * (right.whole * right.bottom + right.top)
    }
  }
}
