import ./examples { lesson_of, thirds_and_fifths }

fn sizes(pack: Pack) -> List<Int> { pack.sheets.map(sheet => sheet.size) }

test "the sheets are full when enough questions qualify" (seed: Int) {
  pack = Pack.make(lesson_of([:subtract, :borrow], :borrow), 3, 20, seed)
  expect sizes(pack) == [20, 20, 20]
  expect Set.of(pack.difficulties).size == 4
}

test "the sheets are shortened when too few qualify" (seed: Int) {
  expect sizes(Pack.make(thirds_and_fifths(), 1, 20, seed)) == [11]
  expect sizes(Pack.make(thirds_and_fifths(), 2, 20, seed)) == [5, 5]
  expect Pack.make(thirds_and_fifths(), 4, 20, seed).difficulties == [5, 5]
  expect Pack.make(thirds_and_fifths(), 9, 20, seed) fails TooFew { qualifying: 11 }
}

test "the largest counts are only too many" {
  expect sizes(Pack.make(thirds_and_fifths(), 2, Int.max_value(), 1)) == [5, 5]
  expect Pack.make(thirds_and_fifths(), Int.max_value(), Int.max_value(), 1) fails TooFew {
    qualifying: 11,
  }
}

test "a seed repeats its questions, and another seed gives others" {
  lesson = lesson_of([:add, :related, :carry], :carry)
  expect Pack.make(lesson, 2, 5, 1).sheets == Pack.make(lesson, 2, 5, 1).sheets
  expect Pack.make(lesson, 2, 5, 1).sheets != Pack.make(lesson, 2, 5, 2).sheets
}

expect spread([9, 0, 1, 9], 7) == [0, 0, 0, 2, 3, 3, 3]
expect spread([9, 9, 9, 9, 9, 9], 3) == [1, 3, 5]

test "a spread uses all the room that it needs, and no more than there is" (
  room: List<u8>,
  extra: u8,
) {
  chosen = spread(room.map(limit => Int(limit)), Int(extra) + 1)
  expect chosen.size == min(Int(extra) + 1, room.sum(limit => Int(limit)))
  for score, limit in room {
    expect chosen.count(each_score => each_score == score) <= limit
  }
}

test "no question is dealt twice, even turned around" (seed: Int) {
  lesson = lesson_of([:add, :multiply, :mixed, :improper, :carry], :mixed, [2, 3, 6], max_whole: 2)
  dealt = Pack.make(lesson, 2, 1000, seed).sheets.flat_map(sheet => sheet)
  keys = dealt.map(working => {
    asked = working.question
    (asked.operation, ["{asked.left}", "{asked.right}"].sorted().join(" and "))
  })

  expect Set.of(keys).size == keys.size and keys.size > 20
}
