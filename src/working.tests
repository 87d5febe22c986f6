import ./examples { question }

fn worked(text: Str) -> Text {
  Working.of(question(text)).steps.map(step => "{step.line} ({step.skill})").join(", ")
}

test "adding" {
  expect worked("1/5 + 2/5") == "3/5 (add)"
  expect worked("3/4 + 1/4") == "4/4 (add), 1 (carry)"
  expect worked("1/2 + 1/8") == "4/8 + 1/8 (related), 5/8 (add)"
  expect worked("1/4 + 1/6") == "3/12 + 2/12 (unrelated), 5/12 (add)"
  expect worked("2 5/6 + 1 2/3")
    == "2 5/6 + 1 4/6 (related), 3 9/6 (add), 4 3/6 (carry), 4 1/2 (simplify)"
}

test "subtracting" {
  expect worked("3 4/5 − 1 1/5") == "2 3/5 (subtract)"
  expect worked("3 1/4 − 1 1/4") == "2 (subtract)"
  expect worked("3 1/4 − 2") == "1 1/4 (subtract)"
}

test "borrowing" {
  expect worked("5 − 2/3") == "4 3/3 − 2/3 (borrow), 4 1/3 (subtract)"
  expect worked("1 − 3/8") == "8/8 − 3/8 (borrow), 5/8 (subtract)"
  expect worked("3 1/4 − 1 3/4") == "2 5/4 − 1 3/4 (borrow), 1 2/4 (subtract), 1 1/2 (simplify)"
  expect worked("2 1/3 − 1/2") == "2 2/6 − 3/6 (unrelated), 1 8/6 − 3/6 (borrow), 1 5/6 (subtract)"
}

test "multiplying" {
  expect worked("2/3 × 3/4") == "6/12 (multiply), 1/2 (simplify)"
  expect worked("3 × 2/5") == "3/1 × 2/5 (improper), 6/5 (multiply), 1 1/5 (carry)"
}

test "dividing" {
  expect worked("1/3 ÷ 1/2") == "1/3 × 2/1 (divide), 2/3 (multiply)"
  expect worked("1 1/2 ÷ 3/4")
    == "3/2 ÷ 3/4 (improper), 3/2 × 4/3 (divide), 12/6 (multiply), 2 (carry)"
}

test "a mixed number is a skill in a question, but not in an answer" {
  expect Working.of(question("5 − 1 2/3")).needs(:mixed)
  expect not Working.of(question("5 − 2/3")).needs(:mixed)
}
