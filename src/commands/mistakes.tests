// The questions that mistakes rule out, and the key's reminders of those that are ignored.
import server/scenarios { run_command }
import /src/main { borrowing, expect_golden, expect_qualifying, refusal, see_advice, with_tool }
import /src/mistakes { Mistake }

with scenarios

test "no question borrows from tenths, even if they're renamed" {
  expect_golden(
    "make --skills subtract,borrow,mixed,unrelated --focus borrow --denominators 4,10 --working-denominators 20 --max-whole 1 --sheets 1 --seed 1 --key short",
    "no_borrowing_from_tenths",
    warning: "each sheet has 6 questions, not 20. Only 6 questions qualify. {see_advice}",
  )
}

test "no division is answered by copying its fraction" {
  expect_qualifying("make --skills multiply,divide,improper,mixed,simplify --focus divide", 111)
}

test "ten that's borrowed from fifteenths is followed by turning the tops too" {
  expect_qualifying(
    "make --skills subtract,borrow,mixed,unrelated,simplify --focus borrow --denominators 10,15 --working-denominators 2-30 --max-whole 3",
    444,
  )
}

const tenths_despite_ten_borrowed = "{borrowing} --denominators 10 --ignore-mistakes ten_borrowed"

test "ignoring ten_borrowed lets a class borrow in tenths" {
  with_tool(() => {
    result = run_command("{tenths_despite_ten_borrowed} --sheets 1 --questions 35")
    expect result.exit_code == 0 and result.stderr == "" and not result.stdout.contains("9 − 9/10")
    expect result.stdout.count("Check the working for: ten_borrowed\n") == 35
  })
}

test "ignoring ten_borrowed lets in 35 questions in tenths, and no more" {
  expect_qualifying(tenths_despite_ten_borrowed, 35)
}

test "a mistake that isn't ignored still rules a question out" {
  with_tool(() => {
    lesson = "make --skills subtract,unrelated --focus unrelated --denominators 2,3,6 --sheets 1 --questions 1"
    expect run_command("{lesson} --ignore-mistakes bottoms_multiplied,wrong_operation")
      == refusal(1, "nothing was printed. No question qualifies. {see_advice}")
  })
}

test "all the mistakes can be ignored, in any order" {
  with_tool(() => {
    tenths = "{borrowing} --denominators 10 --sheets 1 --questions 36 --seed 1"
    names = Mistake.all.map(mistake => mistake.name)
    result = run_command("{tenths} --ignore-mistakes {names.join(",")}")
    expect result.exit_code == 0 and result.stderr == "" and result.stdout.contains("9 − 9/10")
    expect run_command("{tenths} --ignore-mistakes {names.reversed().join(",")}") == result
  })
}

test "the key names each ignored mistake once, in the listed order" {
  expect_golden(
    "{borrowing} --denominators 2 --max-whole 1 --sheets 1 --questions 1 --seed 1 --ignore-mistakes wrong_operation,borrowed_and_turned,wholes_ignored,wrong_operation",
    "three_mistakes_named",
  )
}

test "the key leaves out an ignored mistake that doesn't get the question right" {
  expect_golden(
    "{borrowing} --denominators 2 --max-whole 2 --sheets 1 --questions 2 --seed 2 --ignore-mistakes borrowed_and_turned,ten_borrowed",
    "one_of_two_mistakes_named",
    warning: "each sheet has 1 question, not 2. Only 1 question qualifies. {see_advice}",
  )
}

test "only a question that an ignored mistake gets right has a reminder" {
  expect_golden(
    "make --skills multiply,divide,improper,carry --focus divide --denominators 3 --max-whole 2 --sheets 1 --questions 3 --seed 3 --ignore-mistakes first_flipped",
    "one_reminder_in_three",
  )
}

test "a mistake that's lucky on several lines is named once" {
  expect_golden(
    "make --skills multiply,divide,improper,carry --focus divide --denominators 2 --max-whole 1 --sheets 1 --questions 2 --seed 4 --ignore-mistakes wrong_operation",
    "lucky_on_several_lines",
    warning: "each sheet has 1 question, not 2. Only 1 question qualifies. {see_advice}",
  )
}

test "the key names wholes_ignored where the answer is the question's fraction" {
  expect_golden(
    "make --skills multiply,divide,improper,mixed,simplify --focus mixed --denominators 2 --working-denominators 2-10 --max-whole 5 --sheets 1 --seed 5 --ignore-mistakes wholes_ignored --key short",
    "fraction_copied",
  )
}

test "the key names ten_borrowed where it's right before renaming" {
  expect_golden(
    "make --skills subtract,borrow,mixed,unrelated --focus borrow --denominators 4,10 --working-denominators 20 --max-whole 1 --sheets 1 --questions 6 --seed 2 --ignore-mistakes ten_borrowed",
    "ten_borrowed_before_renaming",
  )
}

test "the key names ten_carried for sums of tenths, and not of fifths" {
  expect_golden(
    "make --skills add,carry --focus carry --denominators 5,10 --ignore-mistakes ten_carried --sheets 1 --questions 5 --seed 32",
    "ten_carried_in_tenths",
  )
}
