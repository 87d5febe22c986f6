import ./examples { number, question }
import ./working { Working }

fn lucky_mistakes(text: Str) -> List<Mistake> {
  answer = Working.of(question(text)).answer
  Mistake.all.filter(mistake => mistake.gives(question(text), answer))
}

test "each mistake does what its description shows" {
  mistake = each(Mistake.all)
  (_, some(example)) = mistake.description.cut_text(": ") else panic("it has no example")
  lines = example.split_text(" = ").list()
  shown = lines[lines.size - 1]
  answer = if Operation.all.any(operation => shown.contains(operation.sign)) {
    finish(examples.calculation(shown))
  } else {
    number(shown)
  }

  expect mistake.gives(question(lines[0]), answer)
  expect not lucky_mistakes(lines[0]).has(mistake)
}

// Finishes an example that stops at the mistaken line.
fn finish(line: Calculation) -> Number {
  (left, right) = (line.left.improper_top(), line.right.improper_top())
  Number {
    top: if line.operation == :add { left + right } else { left - right },
    bottom: line.left.bottom,
  }
}

test "sums and differences that a mistake gets right" {
  expect lucky_mistakes("3/4 − 2/3") == [:bottoms_multiplied, :tops_unchanged]
  expect lucky_mistakes("1/2 − 1/3") == [:renamed_by_adding]
  expect lucky_mistakes("3 3/5 − 3 1/5") == [:wholes_ignored]
  expect lucky_mistakes("5 − 1/2") == [:borrowed_and_turned]
  expect lucky_mistakes("3 1/4 − 1 3/4") == [:borrowed_and_turned]
  expect lucky_mistakes("4 1/10 − 3/10") == [:ten_borrowed]
  expect lucky_mistakes("7/10 + 3/5") == [:ten_carried]
}

test "tops that can't be subtracted are tried both ways" {
  expect lucky_mistakes("1/2 − 2/5").has(:tops_unchanged)      // 2 − 1 = 1 tenth
  expect lucky_mistakes("3 2/3 − 1 3/4").has(:tops_unchanged)  // 3 2/12 − 1 3/12, with a borrow
}

test "a mistake doesn't count where it's the right method" {
  expect lucky_mistakes(each("1/5 + 2/5", "7/10 − 4/10", "3/10 + 4/10", "5 − 2/3", "3 1/4 − 2"))
    == []
}
