import ./examples { calculation, number }

test "a calculation is printed as it's written" {
  text = each("3 1/4 − 1 3/4", "5 − 2/3", "2/4 + 1/4", "7/2 × 3/1", "1/2 ÷ 4")
  expect "{calculation(text)}" == text
}

expect number("1 1/3").is_above(number("5/4"))
expect not number("2/4").is_above(number("1/2"))

test "a question has proper fractions and an answer above zero" {
  expect is_question(calculation(each("5 − 2/3", "1/4 + 3/4", "1/3 ÷ 2")))
  expect not is_question(calculation(each("1/4 − 3/4", "1/2 − 2/4", "5/4 + 1/4", "1/2 ÷ 0")))
}
