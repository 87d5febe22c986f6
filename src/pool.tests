import ./examples { thirds_and_fifths }

fn borrowing(keep: Int, seed: Int) -> Pool {
  var rng = random.new(seed)
  Pool.gather(thirds_and_fifths(), keep, edit rng)
}

fn Pool.draw_all(edit self, score: Int) -> List<Text> {
  var texts = List<Text>()
  while @draw(score) is some(working) { texts.push("{working.question}") }
  texts
}

test "each question that qualifies is drawn once, at its own difficulty" (seed: Int) {
  var pool = borrowing(100, seed)
  expect pool.counts() == [0, 0, 0, 0, 3, 8]

  // 2 − 2/3 is left out, since it equals 2 × 2/3.
  expect pool.draw_all(4).sorted() == ["1 − 1/3", "1 − 2/3", "2 − 1/3"]
  expect Set.of(pool.draw_all(5)).size == 8
}

test "a sample favors no question" {
  var times = Map<Text, Int>()
  for seed in 0..400 {
    var pool = borrowing(2, seed)
    texts = pool.draw_all(5)
    expect texts.size == 2 and pool.counts()[5] == 8
    times.increment(texts[0])
  }

  expect times.size == 8 and times.all((_, count) => 25 <= count <= 75)
}
