// The lemma about difficulty.
part of difficulty

pub proof fn repeats_are_equally_hard(a: Working, b: Working) {
  require a.question.repeats(b.question)
  claim of(a) == of(b)

  skills.repeats_take_the_same_skills(a.question, b.question)
  if a.question != b.question { values.turning_keeps_answer(a.question) }
}
