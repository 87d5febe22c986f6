import ./examples { lesson_of }

fn listed(lesson: Lesson) -> List<Text> {
  openings(lesson).flat_map(opening => starting_with(opening, lesson)).map(question => "{question}")
}

test "every difference of thirds is a candidate" {
  expect listed(lesson_of([:subtract], :subtract, [3], max_whole: 1)).sorted() == [
    "1 1/3 − 1", "1 1/3 − 1/3", "1 1/3 − 2/3", "1 2/3 − 1", "1 2/3 − 1 1/3", "1 2/3 − 1/3",
    "1 2/3 − 2/3", "1 − 1/3", "1 − 2/3", "2/3 − 1/3",
  ]
}

test "a sum or a product comes in one order" {
  texts = listed(lesson_of([:add, :multiply], :add))
  expect Set.of(texts).size == texts.size
  (one, other) =
    each(("1/3 + 1/4", "1/4 + 1/3"), ("1/5 + 2 1/5", "2 1/5 + 1/5"), ("3 × 2/5", "2/5 × 3"))
  expect texts.has(one) != texts.has(other)
}

test "a fraction is in lowest terms, unless it shows a common denominator" {
  texts = listed(lesson_of([:subtract], :subtract))
  expect texts.has("4/8 − 1/8")
  expect not texts.has(each("4/8 − 1/4", "5 − 2/4"))
}

test "there are no questions without fractions or without work, or past the times tables" {
  texts = listed(lesson_of(Skill.all, :add))
  expect texts.has("3 + 1 1/2") and texts.has("1/2 × 2 2/5")
  expect not texts.has(each("3 − 1", "3 + 1/2", "1/2 + 3", "1/2 × 2 3/5", "2 3/5 ÷ 1/2"))
}

test "a divisor stays within the times tables when it's flipped" {
  texts = listed(lesson_of([:divide], :divide, [7, 12, 13, 35, 84, 97]))
  expect texts.has("1 5/7 ÷ 5/12") and texts.has("5/13 ÷ 1/7")
  expect not texts.has(each("1 5/7 ÷ 12/97", "1 5/7 ÷ 5/13"))  // 12/7 × 97/12, 12/7 × 13/5
}
