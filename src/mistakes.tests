import ./examples { Operand, number, question }

fn lucky_mistakes(text: Str) -> List<Mistake> {
  answer = Working.of(question(text)).answer
  Mistake.all.filter(mistake => mistake.gives(question(text), answer))
}

test "each mistake does what its description shows" {
  mistake = each(Mistake.all)
  (_, some(example)) = mistake.description.cut_text(": ") else panic("it has no example")
  lines = example.split_text(" = ").list()
  shown = lines[lines.size - 1]
  answer = if Operation.all.any(operation => shown.contains(operation.sign)) {
    finish(examples.calculation(shown))
  } else {
    number(shown)
  }

  expect mistake.gives(question(lines[0]), answer)
  expect not lucky_mistakes(lines[0]).has(mistake)
}

// Finishes an example that stops at the mistaken line.
fn finish(line: Calculation) -> Number {
  (left, right) = (line.left.improper_top(), line.right.improper_top())
  match line.operation {
    :add => Number { top: left + right, bottom: line.left.bottom }
    :subtract => Number { top: left - right, bottom: line.left.bottom }
    :multiply => Number { top: left * right, bottom: line.left.bottom * line.right.bottom }
    :divide => panic("no example stops at a division")
  }
}

test "sums and differences that a mistake gets right" {
  expect lucky_mistakes("3/4 − 2/3") == [:bottoms_multiplied, :tops_unchanged]
  expect lucky_mistakes("1/2 − 1/3") == [:renamed_by_adding, :wrong_operation]
  expect lucky_mistakes("3 3/5 − 3 1/5") == [:wholes_ignored]
  expect lucky_mistakes("5 − 1/2") == [:borrowed_and_turned]
  expect lucky_mistakes("3 1/4 − 1 3/4") == [:borrowed_and_turned]
  expect lucky_mistakes("4 1/10 − 3/10") == [:ten_borrowed]
  expect lucky_mistakes("7/10 + 3/5") == [:ten_carried]
}

test "products and quotients that a mistake gets right" {
  expect lucky_mistakes("1/4 × 1/3") == [:wrong_operation]  // 1/3 − 1/4
  expect lucky_mistakes("3 × 1 1/2") == [:wrong_operation]  // 3 + 1 1/2
  expect lucky_mistakes("2/3 ÷ 1") == [:wholes_ignored, :wrong_operation]
  expect lucky_mistakes("2/3 ÷ 2/3") == [:first_flipped]
  expect lucky_mistakes("2 2/3 ÷ 1 1/3") == [:wholes_ignored, :whole_added_to_top]
  expect lucky_mistakes("4/5 ÷ 2/3") == [:ten_carried]
}

test "tops that can't be subtracted are tried both ways" {
  expect lucky_mistakes("1/2 − 2/5").has(:tops_unchanged)      // 2 − 1 = 1 tenth
  expect lucky_mistakes("3 2/3 − 1 3/4").has(:tops_unchanged)  // 3 2/12 − 1 3/12, with a borrow
}

test "ten may be borrowed before renaming, or after it" {
  expect lucky_mistakes("4 1/10 − 2 13/20") == [:ten_borrowed]  // 3 11/10 − 2 13/20
  expect lucky_mistakes("4 1/5 − 2 9/10") == [:ten_borrowed]    // 3 12/10 − 2 9/10

  // 2 11/15 − 1 9/10 is 2 22/30 − 1 27/30, and then the tops are turned around.
  expect lucky_mistakes("3 1/15 − 1 9/10") == [:ten_borrowed]
}

test "a plain whole number may be ignored too, which leaves the other number's fraction" {
  expect lucky_mistakes(each("1 1/2 ÷ 3", "2 2/3 ÷ 4", "1/2 × 1", "1 × 2/5")).has(:wholes_ignored)

  // The fraction is copied, and not flipped.
  expect not lucky_mistakes("1 ÷ 1/2").has(:wholes_ignored)
}

test "a plain whole number may still be kept, while the other number's whole is ignored" {
  expect Mistake.wholes_ignored.gives(question("1 1/2 ÷ 3"), number("1/6"))
}

test "a child may add to reach the product of the bottoms, or the lowest common denominator" {
  expect lucky_mistakes("1/4 − 1/6") == [:renamed_by_adding]  // 21/24 − 19/24
  expect lucky_mistakes("5/8 − 1/2") == [:renamed_by_adding]  // 13/16 − 15/16, turned around
  expect Mistake.renamed_by_adding.gives(question("1/4 − 1/6"), number("2/12"))  // 9/12 − 7/12
}

test "a mistake doesn't count where it's the right method" {
  expect lucky_mistakes(each("1/5 + 2/5", "7/10 − 4/10", "3/10 + 4/10", "5 − 2/3", "3 1/4 − 2"))
    == []
}

test "turning a sum or a product around doesn't change whether it's lucky" (
  first: Operand,
  second: Operand,
  multiplies: Bool,
  ignored: Set<Mistake>,
) {
  operation: Operation = if multiplies { :multiply } else { :add }
  (left, right) = (first.number(), second.number())
  excused = if each(false, true) { ignored } else { Set() }
  expect is_lucky(Working.of(Calculation { left, operation, right }), excused)
    == is_lucky(Working.of(Calculation { left: right, operation, right: left }), excused)
}
