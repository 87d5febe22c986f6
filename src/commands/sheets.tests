// The worksheets that `make` prints, and what the teacher is told if they're short or lost.
import server/scenarios { run_command }
import /src/main {
  borrowing, expect_golden, expect_qualifying, multiplying, refusal, see_advice, with_tool,
}

with scenarios

test "twenty questions on borrowing, on three sheets with their keys" {
  with_tool(() => {
    result = run_command(borrowing)
    expect result.exit_code == 0 and result.stderr == ""
    expect result.stdout.count("Name:") == 3 and result.stdout.count("answer key") == 3
    expect result.stdout.count("borrow one whole") == 60
  })
}

test "README.md's first example prints what it shows" {
  expect_golden("{borrowing} --sheets 1 --questions 4 --seed 7", "first_example_in_readme")
}

test "the set number prints the same worksheets again" {
  with_tool(() => {
    first = run_command(borrowing)
    seed = first.stdout.words().get(2) else panic("the title has no set number")
    expect run_command("{borrowing} --seed {seed.trim_suffix(",")}") == first
  })
}

test "a short sheet is printed with a warning" {
  with_tool(() => {
    result = run_command("{borrowing} --denominators 3 --max-whole 2 --sheets 1")
    expect result.exit_code == 0 and result.stdout.count("borrow one whole") == 3
    expect result.stderr
      == "worksheets: each sheet has 3 questions, not 20. Only 3 questions qualify. {see_advice}\n"
  })
}

test "the warning comes as soon as one question is missing" {
  with_tool(() => {
    thirds_and_fifths = "{borrowing} --denominators 3,5 --max-whole 2 --sheets 2"
    full = run_command("{thirds_and_fifths} --questions 5")
    expect full.exit_code == 0 and full.stderr == "" and full.stdout.count("borrow one whole") == 10

    short = run_command("{thirds_and_fifths} --questions 6")
    expect short.exit_code == 0 and short.stdout.count("borrow one whole") == 10
    expect short.stderr
      == "worksheets: each sheet has 5 questions, not 6. Only 11 questions qualify, and the 2 sheets have to match without sharing any. {see_advice}\n"
  })
}

test "an empty sheet isn't printed" {
  with_tool(() => {
    expect run_command("{borrowing} --denominators 2,10")
      == refusal(1, "nothing was printed. No question qualifies. {see_advice}")
    expect run_command("make --skills divide --focus divide")
      == refusal(1, "nothing was printed. No question qualifies. {see_advice}")
    expect run_command("{borrowing} --denominators 3 --max-whole 1") == refusal(
      1,
      "nothing was printed. Only 2 questions qualify, and the 3 sheets have to match without sharing any. {see_advice}",
    )
  })
}

test "working denominators are in the key, and never on the worksheet" {
  expect_golden(
    "make --skills multiply,divide --focus divide --denominators 3,4 --sheets 1 --questions 2 --seed 8 --working-denominators 8,2",
    "working_denominators",
  )
}

test "working denominators up to 36 give 67 products" {
  expect_qualifying("make {multiplying} --working-denominators 2-36", 67)
}

test "a worksheet goes on to a new page after twenty questions, and its key runs on" {
  expect_golden(
    "make --skills subtract,related --focus related --sheets 1 --questions 30 --seed 6 --ignore-mistakes renamed_by_adding --key short",
    "one_sheet_of_two_pages",
  )
}

test "every page of every worksheet comes before the keys" {
  expect_golden(
    "{borrowing} --sheets 2 --questions 41 --seed 8 --key short",
    "two_sheets_of_three_pages",
  )
}

test "output that's lost is reported" {
  Stdout.write_unbuffered.answer_next(:failed(:full))
  with_tool(() => {
    result = run_command(borrowing)
    expect result.exit_code == 3
      and result.stderr.starts_with("worksheets: the output is incomplete")
  })
}
