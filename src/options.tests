import ./examples { Digit }

expect Skills.read("subtract, borrow") == Skills { list: [:subtract, :borrow] }
expect Skills.read(each("", "subtract,", "subtraction")) is none

expect Mistakes.read("ten_carried, ten_borrowed")
  == Mistakes { list: [:ten_carried, :ten_borrowed] }

expect Mistakes.read(each("", " ", ",", "ten_borrowed,", "ten_borrowed,tenths", "borrow")) is none

expect Denominators.read("2-4, 100,3") == Denominators { list: [2, 3, 4, 100] }
expect Denominators.read(each("", "1", "101", "2-101", "4-2", "2-", "-2", "2-3-4", "2,,3")) is none

test "any skills can be chosen" (first: Skill, rest: List<Skill>) {
  skills = Skills { list: [first] + rest }
  expect Skills.read("{skills}") == skills
}

test "any mistakes can be ignored" (first: Mistake, rest: List<Mistake>) {
  mistakes = Mistakes { list: [first] + rest }
  expect Mistakes.read("{mistakes}") == mistakes
}

test "a list of ranges allows just the denominators in them" (
  first: (Denominator, Digit),
  rest: List<(Denominator, Digit)>,
) {
  ranges = ([first] + rest).map(((low, more)) => (low, low + more))
  text = ranges.map(((low, high)) => if low == high { "{low}" } else { "{low}-{high}" }).join(",")
  read = Denominators.read(text)
  expect (read is none) == ranges.any(((_, high)) => high > 100)
  if read is some(denominators) {
    for bottom in 0..=110 {
      expect denominators.list.has(bottom) == ranges.any(((low, high)) => low <= bottom <= high)
    }

    expect Denominators.read("{denominators}") == denominators
  }
}
