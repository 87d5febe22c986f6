// The short key and the worked key.
import server/scenarios { run_command }
import /src/main { borrowing, expect_golden, see_advice, with_tool }

with scenarios

test "a worked key shows the carrying in sums, on each of two sheets" {
  expect_golden(
    "make --skills add,mixed,related,unrelated,carry,simplify --focus carry --sheets 2 --questions 4 --seed 31",
    "worked_keys_of_sums",
  )
}

test "a worked key writes whole and mixed numbers as fractions before multiplying" {
  expect_golden(
    "make --skills multiply,improper,mixed,carry,simplify --focus improper --sheets 1 --questions 5 --seed 33",
    "worked_key_of_improper_products",
  )
}

test "a short key has ten answers on ten lines" {
  expect_golden(
    "make --skills subtract,borrow --focus borrow --sheets 1 --questions 10 --seed 7 --key short",
    "short_key_of_ten",
  )
}

test "each short key is padded by itself" {
  expect_golden(
    "make --skills subtract,borrow,mixed,related --focus borrow --sheets 2 --questions 2 --seed 12 --key short",
    "two_short_keys",
  )
}

test "a short key has the finished answers to divisions" {
  expect_golden(
    "make --skills multiply,divide,improper,carry,simplify --focus divide --sheets 1 --questions 4 --seed 5 --key short",
    "short_key_of_divisions",
  )
}

test "a short sheet has its warning with a short key too" {
  expect_golden(
    "make --skills subtract --focus subtract --denominators 3 --sheets 1 --seed 1 --key short",
    "short_key_of_short_sheet",
    warning: "each sheet has 1 question, not 20. Only 1 question qualifies. {see_advice}",
  )
}

test "the last --key counts" {
  expect_golden(
    "make --skills multiply --focus multiply --working-denominators 2-36 --sheets 1 --questions 3 --seed 2 --key short --key worked",
    "worked_key_of_products",
  )
}

test "a short key still says whose working to check" {
  expect_golden(
    "make --skills multiply,divide,improper,carry --focus divide --denominators 3 --max-whole 2 --sheets 1 --questions 3 --seed 3 --ignore-mistakes first_flipped --key short",
    "one_reminder_in_short_key",
  )
}

test "the key changes neither the worksheets, the messages nor the exit code" {
  with_tool(() => {
    lesson = "{borrowing} --seed 7 --denominators {each("2-12", "3", "2")}"
    worked = run_command(lesson)
    expect run_command("{lesson} --key worked") == worked

    short = run_command("{lesson} --key short")
    expect short.exit_code == worked.exit_code and short.stderr == worked.stderr
    expect short.stdout.cut_text("answer key").0 == worked.stdout.cut_text("answer key").0
  })
}
