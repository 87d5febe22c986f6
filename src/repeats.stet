// Whether a list has a question, or has one twice, for claims. One that's turned around counts too.
import ./numbers { Calculation }
import ./working { Working }

pub spec fn all_differ(workings: [Working]) -> Bool {
  every at, working in workings {
    every earlier in 0..at { not workings[earlier].question.repeats(working.question) }
  }
}

pub spec fn has_question(workings: [Working], question: Calculation) -> Bool {
  any working in workings { working.question.repeats(question) }
}
