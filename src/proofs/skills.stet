// The lemma about the skills that a question takes.
part of skills

pub proof fn repeats_take_the_same_skills(a: Calculation, b: Calculation) {
  require a.repeats(b)
  claim every skill: Skill { calls_for(a, skill) == calls_for(b, skill) }

  if a != b { values.turning_keeps_answer(a) }
}
