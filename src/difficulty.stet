// How hard a question is: the effort of its skills, and the size of the numbers in its fractions.
import ./skills { Skill }
import ./working { Working }

pub fn of(working: Working) -> Int {
  Skill.all.sum(skill => if working.needs(skill) { skill.effort } else { 0 })
    + size_effort(largest_number(working))
}

// The largest bottom in the working, or the top of a product if that's larger.
fn largest_number(working: Working) -> Int {
  var largest = 0
  for step in working.steps {
    if step.line is :number(number) {
      largest = max(largest, number.bottom)
      if step.skill == :multiply { largest = max(largest, number.top) }
    }
  }

  largest
}

table size_effort(largest: Int) -> Int {
  0..=4   => 0
  5..=6   => 1
  7..=10  => 2
  11..=16 => 3
  17..=30 => 4
  else    => 5
}
