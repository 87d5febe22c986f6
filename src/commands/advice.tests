// What `advise` prints.
import server/scenarios { CommandResult, run_command }
import /src/main { multiplying, with_tool }

with scenarios

fn expect_advice(options: Str, lines: Str) {
  with_tool(() => {
    expect run_command("advise {options}") == CommandResult { exit_code: 0, stdout: "{lines}\n" }
  })
}

test "advice on multiplying has the longest sheets first" {
  expect_advice(multiplying, """
    Questions on each sheet: 1 of 20
    20 with --working-denominators 2-36
    7 with --sheets 1
    6 with --skills multiply,improper
    3 with --skills multiply,simplify
    2 with --denominators 2-6,8-10,12
    2 with --ignore-mistakes wrong_operation
    """)
}

test "advice names the skills in their listed order" {
  expect_advice(
    "--skills unrelated,add --focus unrelated",
    """
      Questions on each sheet: 1 of 20
      20 with --working-denominators 2-60
      20 with --skills add,mixed,unrelated
      7 with --sheets 1
      2 with --skills add,subtract,unrelated
      2 with --skills add,unrelated,carry
      """,
  )
}

test "advice keeps what was already chosen, and breaks ties in order" {
  lesson = "--skills subtract,mixed,unrelated,borrow --focus borrow --denominators 5,3 --working-denominators 30"
  expect_advice(
    "{lesson} --max-whole 2 --ignore-mistakes wrong_operation --questions 12 --sheets 4",
    """
      Questions on each sheet: 6 of 12
      12 with --max-whole 3
      12 with --sheets 2
      12 with --denominators 3,5,6
      12 with --denominators 3,5,7
      12 with --denominators 3,5,8
      12 with --denominators 3,5,9
      12 with --denominators 3,5,11
      12 with --denominators 3,5,12
      9 with --ignore-mistakes wholes_ignored,wrong_operation
      8 with --working-denominators 2-15,30
      8 with --denominators 3-5
      7 with --denominators 3,5,10
      """,
  )
}

test "advice counts the differences that renaming by adding gets right" {
  expect_advice(
    "--skills subtract,related --focus related",
    """
      Questions on each sheet: 6 of 20
      20 with --sheets 1
      20 with --skills subtract,mixed,related
      12 with --skills add,subtract,related
      11 with --skills subtract,related,simplify
      9 with --ignore-mistakes bottoms_multiplied
      9 with --ignore-mistakes renamed_by_adding
      8 with --denominators 2-6,8-10,12
      """,
  )
}

test "advice on a lesson with no questions has what would give it some" {
  expect_advice(
    "--skills subtract,borrow --focus borrow --denominators 10",
    """
      Questions on each sheet: 0 of 20
      20 with --denominators 10,11
      17 with --denominators 7,10
      17 with --denominators 9,10
      11 with --denominators 5,10
      11 with --denominators 8,10
      11 with --ignore-mistakes ten_borrowed
      9 with --denominators 10,12
      5 with --denominators 3,10
      5 with --denominators 4,10
      5 with --denominators 6,10
      """,
  )
}

test "advice on full sheets is one line" {
  expect_advice(
    "{multiplying} --working-denominators 2-36 --seed 5",
    "Questions on each sheet: 20 of 20",
  )
}

test "advice says so if no single change helps" {
  expect_advice(
    "--skills divide --focus divide --denominators 2",
    "Questions on each sheet: 0 of 20\nNo single change helps.",
  )
}

test "advice is the same with either key" {
  expect_advice(
    "--skills multiply,divide --focus divide --key {each("short", "worked")}",
    """
      Questions on each sheet: 6 of 20
      20 with --working-denominators 2-32
      20 with --sheets 1
      20 with --skills multiply,divide,carry
      15 with --skills multiply,divide,simplify
      13 with --denominators 2-8,10,12
      13 with --denominators 2-6,8,10-12
      11 with --denominators 2-6,8-10,12
      10 with --skills multiply,divide,improper
      7 with --ignore-mistakes wrong_operation
      """,
  )
}

test "each line of advice can go at the end of make's command" {
  with_tool(() => {
    lesson = "--skills multiply,divide,multiply --focus divide --denominators 4,2,3 --working-denominators 9,8 --ignore-mistakes ten_carried --sheets 2"
    lines = run_command("advise {lesson}").stdout.lines().map(line => "{line}")
    expect lines.size > 5
    for seed, line in lines[1..] {
      (length, some(option)) = line.cut_text(" with ") else panic("a line has no option")
      pages = run_command("make {lesson} --seed {seed} {option}").stdout
      expect length.to_int() == pages.count("flip the divisor") / pages.count("answer key")
    }
  })
}
