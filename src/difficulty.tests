import ./examples { question }

fn rises(texts: [Str]) -> Bool {
  scores = texts.map(text => of(Working.of(question(text))))
  every at in 1..scores.size { scores[at - 1] < scores[at] }
}

test "larger numbers are harder" {
  expect rises(["5 − 2/3", "5 − 2/5", "5 − 3/8", "5 − 5/12", "5 − 7/20", "5 − 7/100"])
  expect rises(["2 ÷ 1/2", "4 ÷ 1/2", "9 ÷ 1/2"])
}

test "more skills are harder" {
  expect rises(["11/12 − 4/12", "11/12 − 1/3", "2/3 − 1/4", "2 2/3 − 1/4", "2 1/4 − 2/3"])
}
