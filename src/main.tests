// These tests run the real main on a simulated machine.
import sim
import server/scenarios { CommandResult, run_command }
import ./checker { Checker, Entry, Reading }

fn with_tool(scene: fn()) { scenarios.run(main, autostart: false, scene) }

const borrowing = "make --skills subtract,borrow --focus borrow"
const multiplying = "--skills multiply --focus multiply"
const see_advice = "Run `worksheets advise` with the same options to see what would help."

fn refusal(exit_code: u8, message: Str) -> CommandResult {
  CommandResult { exit_code, stderr: "worksheets: {message}\n" }
}

test "twenty questions on borrowing, on three sheets with their keys" with scenarios {
  with_tool(() => {
    result = run_command(borrowing)
    expect result.exit_code == 0 and result.stderr == ""
    expect result.stdout.count("Name:") == 3 and result.stdout.count("answer key") == 3
    expect result.stdout.count("borrow one whole") == 60
  })
}

test "the set number prints the same worksheets again" with scenarios {
  with_tool(() => {
    first = run_command(borrowing)
    seed = first.stdout.words().get(2) else panic("the title has no set number")
    expect run_command("{borrowing} --seed {seed.trim_suffix(",")}") == first
  })
}

test "a short sheet is printed with a warning" with scenarios {
  with_tool(() => {
    result = run_command("{borrowing} --denominators 3 --max-whole 2 --sheets 1")
    expect result.exit_code == 0 and result.stdout.count("borrow one whole") == 3
    expect result.stderr
      == "worksheets: each sheet has 3 questions, not 20. Only 3 questions qualify. {see_advice}\n"
  })
}

test "the warning comes as soon as one question is missing" with scenarios {
  with_tool(() => {
    thirds_and_fifths = "{borrowing} --denominators 3,5 --max-whole 2 --sheets 2"
    full = run_command("{thirds_and_fifths} --questions 5")
    expect full.exit_code == 0 and full.stderr == "" and full.stdout.count("borrow one whole") == 10

    short = run_command("{thirds_and_fifths} --questions 6")
    expect short.exit_code == 0 and short.stdout.count("borrow one whole") == 10
    expect short.stderr
      == "worksheets: each sheet has 5 questions, not 6. Only 11 questions qualify, and the 2 sheets have to match without sharing any. {see_advice}\n"
  })
}

test "an empty sheet isn't printed" with scenarios {
  with_tool(() => {
    expect run_command("{borrowing} --denominators 2,10")
      == refusal(1, "nothing was printed. No question qualifies. {see_advice}")
    expect run_command("make --skills divide --focus divide")
      == refusal(1, "nothing was printed. No question qualifies. {see_advice}")
    expect run_command("{borrowing} --denominators 3 --max-whole 1") == refusal(
      1,
      "nothing was printed. Only 2 questions qualify, and the 3 sheets have to match without sharing any. {see_advice}",
    )
  })
}

test "nothing is printed if Python disagrees" with scenarios {
  Checker.find_faults.answer_next(["1/2 doesn't equal 1/3"])
  with_tool(() => {
    expect run_command(borrowing)
      == refusal(3, "nothing was printed, since Python found that 1/2 doesn't equal 1/3")
  })
}

test "nothing is printed if Python can't read the pages" with scenarios {
  Checker.read_back.answer_next(glue.LibraryError { message: "number 3 is where 2 should be" })
  with_tool(() => {
    expect run_command(borrowing) == refusal(
      3,
      "nothing was printed, since Python's check failed: number 3 is where 2 should be",
    )
  })
}

// A call panics if Python dies in it. There's no `forward`, so a new call has to be added here.
type DyingPython { fatal: PythonCall }
type PythonCall = identity | find_faults | read_back

DyingPython is Checker {
  fn identity(self) -> Text {
    if @fatal == :identity { panic("Python died") }
    Checker.identity()
  }

  fn find_faults(self, entries: [Entry]) -> List<Text> {
    if @fatal == :find_faults { panic("Python died") }
    Checker.find_faults(entries)
  }

  fn read_back(self, text: Str) -> Reading {
    if @fatal == :read_back { panic("Python died") }
    Checker.read_back(text)
  }
}

fn python_died() -> CommandResult {
  refusal(
    3,
    "nothing was printed, since Python's check failed: it was stopped before it had finished",
  )
}

test "nothing is printed if Python dies, in any call" with scenarios {
  sim.allow_panics(1)
  with Checker = DyingPython { fatal: each(PythonCall.all) } {
    scenarios.run(main, autostart: false, () => {
      expect run_command("{borrowing} --key {each("worked", "short")}") == python_died()
    })
  }
}

test "nothing is printed if another Python has taken over, for either check" with scenarios {
  for _ in 0..each(1, 2) { Checker.identity.answer_next("the first Python") }
  with_tool(() => { expect run_command(borrowing) == python_died() })
}

test "output that's lost is reported" with scenarios {
  Stdout.write_unbuffered.answer_next(:failed(:full))
  with_tool(() => {
    result = run_command(borrowing)
    expect result.exit_code == 3
      and result.stderr.starts_with("worksheets: the output is incomplete")
  })
}

test "a wrong option is refused" with scenarios {
  with_tool(() => {
    expect run_command("{each("make", "advise")} --skills subtract --focus borrow")
      == refusal(2, "--focus has to be one of --skills (see --help)")
    for option in [
      "--skills borow",
      "--sheets 0",
      "--questions 0",
      "--denominators 101",
      "--max-whole 10",
      "--working-denominators 2-101",
      "--working-denominators 1",
      "--working-denominators ,",
      "--key long",
      "--key Short",
      "--key s",
      "--key short,worked",
      "--key",
    ] {
      result = run_command("{borrowing} {option}")
      expect result.exit_code == 2
        and result.stdout == ""
        and result.stderr.contains(option.cut(' ').0)
      expect run_command("advise --skills subtract,borrow --focus borrow {option}") == result
    }
  })
}

test "ignoring ten_borrowed lets a class borrow in tenths" with scenarios {
  with_tool(() => {
    tenths = "{borrowing} --denominators 10 --ignore-mistakes ten_borrowed"
    result = run_command("{tenths} --sheets 1 --questions 35")
    expect result.exit_code == 0 and result.stderr == "" and not result.stdout.contains("9 − 9/10")
    expect result.stdout.count("Check the working for: ten_borrowed\n") == 35
    expect run_command("{tenths} --sheets 36 --questions 1") == refusal(
      1,
      "nothing was printed. Only 35 questions qualify, and the 36 sheets have to match without sharing any. {see_advice}",
    )
  })
}

test "a mistake that isn't ignored still rules a question out" with scenarios {
  with_tool(() => {
    lesson = "make --skills subtract,unrelated --focus unrelated --denominators 2,3,6 --sheets 1 --questions 1"
    expect run_command("{lesson} --ignore-mistakes bottoms_multiplied,wrong_operation")
      == refusal(1, "nothing was printed. No question qualifies. {see_advice}")
  })
}

test "all the mistakes can be ignored, in any order" with scenarios {
  with_tool(() => {
    tenths = "{borrowing} --denominators 10 --sheets 1 --questions 36 --seed 1"
    names = Mistake.all.map(mistake => mistake.name)
    result = run_command("{tenths} --ignore-mistakes {names.join(",")}")
    expect result.exit_code == 0 and result.stderr == "" and result.stdout.contains("9 − 9/10")
    expect run_command("{tenths} --ignore-mistakes {names.reversed().join(",")}") == result
  })
}

test "the key names each ignored mistake once, in the listed order" with scenarios {
  with_tool(() => {
    lesson = "{borrowing} --denominators 2 --max-whole 1 --sheets 1 --questions 1 --seed 1"
    worksheet = """
      Fractions: set 1, worksheet 1

      Name: ______________________________


                 1
      1)   1  −  ─  =
                 2


      """
    key = """
      Fractions: set 1, worksheet 1, answer key

      1)    1 − 1/2
          = 2/2 − 1/2  borrow one whole
          = 1/2        subtract
          Check the working for: wholes_ignored, borrowed_and_turned, wrong_operation

      """
    expect run_command(
      "{lesson} --ignore-mistakes wrong_operation,borrowed_and_turned,wholes_ignored,wrong_operation"
    ) == CommandResult { exit_code: 0, stdout: "{worksheet}\x0c{key}" }
  })
}

test "the key leaves out an ignored mistake that doesn't get the question right" with scenarios {
  with_tool(() => {
    lesson = "{borrowing} --denominators 2 --max-whole 2 --sheets 1 --questions 2 --seed 2"
    worksheet = """
      Fractions: set 2, worksheet 1

      Name: ______________________________


                 1
      1)   2  −  ─  =
                 2


      """
    key = """
      Fractions: set 2, worksheet 1, answer key

      1)    2 − 1/2
          = 1 2/2 − 1/2  borrow one whole
          = 1 1/2        subtract
          Check the working for: borrowed_and_turned

      """
    expect run_command("{lesson} --ignore-mistakes borrowed_and_turned,ten_borrowed")
      == CommandResult {
        exit_code: 0,
        stdout: "{worksheet}\x0c{key}",
        stderr: "worksheets: each sheet has 1 question, not 2. Only 1 question qualifies. {see_advice}\n",
      }
  })
}

test "only a question that an ignored mistake gets right has a reminder" with scenarios {
  with_tool(() => {
    lesson = "make --skills multiply,divide,improper,carry --focus divide --denominators 3 --max-whole 2 --sheets 1 --questions 3 --seed 3"
    worksheet = """
      Fractions: set 3, worksheet 1

      Name: ______________________________


           1     1                                 2     1
      1)   ─  ÷  ─  =                         2)   ─  ÷  ─  =
           3     3                                 3     3


                 1
      3)   2  ÷  ─  =
                 3


      """
    key = """
      Fractions: set 3, worksheet 1, answer key

      1)    1/3 ÷ 1/3
          = 1/3 × 3/1  flip the divisor
          = 3/3        multiply
          = 1          take out the wholes
          Check the working for: first_flipped

      2)    2/3 ÷ 1/3
          = 2/3 × 3/1  flip the divisor
          = 6/3        multiply
          = 2          take out the wholes

      3)    2 ÷ 1/3
          = 2/1 ÷ 1/3  write as fractions
          = 2/1 × 3/1  flip the divisor
          = 6/1        multiply
          = 6          take out the wholes

      """
    expect run_command("{lesson} --ignore-mistakes first_flipped")
      == CommandResult { exit_code: 0, stdout: "{worksheet}\x0c{key}" }
  })
}

test "a mistake that's lucky on several lines is named once" with scenarios {
  with_tool(() => {
    lesson = "make --skills multiply,divide,improper,carry --focus divide --denominators 2 --max-whole 1 --sheets 1 --questions 2 --seed 4 --ignore-mistakes wrong_operation"
    worksheet = """
      Fractions: set 4, worksheet 1

      Name: ______________________________


                 1
      1)   1  ÷  ─  =
                 2


      """
    key = """
      Fractions: set 4, worksheet 1, answer key

      1)    1 ÷ 1/2
          = 1/1 ÷ 1/2  write as fractions
          = 1/1 × 2/1  flip the divisor
          = 2/1        multiply
          = 2          take out the wholes
          Check the working for: wrong_operation

      """
    expect run_command(lesson) == CommandResult {
      exit_code: 0,
      stdout: "{worksheet}\x0c{key}",
      stderr: "worksheets: each sheet has 1 question, not 2. Only 1 question qualifies. {see_advice}\n",
    }
  })
}

test "no question borrows from tenths, even if they're renamed" with scenarios {
  with_tool(() => {
    lesson = "make --skills subtract,borrow,mixed,unrelated --focus borrow --denominators 4,10 --working-denominators 20 --max-whole 1 --sheets 1 --seed 1 --key short"
    worksheet = """
      Fractions: set 1, worksheet 1

      Name: ______________________________


                 3                                       1
      1)   1  −  ─  =                         2)   1  −  ─  =
                 4                                       4


             1     2                                 2     3
      3)   1 ─  −  ─  =                       4)   1 ─  −  ─  =
             4     4                                 4     4


             1      9                                1      7
      5)   1 ─  −  ──  =                      6)   1 ─  −  ──  =
             4     10                                4     10


      """
    key = """
      Fractions: set 1, worksheet 1, answer key

      1)  1 − 3/4      = 1/4
      2)  1 − 1/4      = 3/4
      3)  1 1/4 − 2/4  = 3/4
      4)  1 2/4 − 3/4  = 3/4
      5)  1 1/4 − 9/10 = 7/20
      6)  1 1/4 − 7/10 = 11/20

      """
    expect run_command(lesson) == CommandResult {
      exit_code: 0,
      stdout: "{worksheet}\x0c{key}",
      stderr: "worksheets: each sheet has 6 questions, not 20. Only 6 questions qualify. {see_advice}\n",
    }
  })
}

test "no division is answered by copying its fraction" with scenarios {
  with_tool(() => {
    lesson = "make --skills multiply,divide,improper,mixed,simplify --focus divide --sheets 112 --questions 1"
    expect run_command(lesson) == refusal(
      1,
      "nothing was printed. Only 111 questions qualify, and the 112 sheets have to match without sharing any. {see_advice}",
    )
  })
}

test "the key names wholes_ignored where the answer is the question's fraction" with scenarios {
  with_tool(() => {
    lesson = "make --skills multiply,divide,improper,mixed,simplify --focus mixed --denominators 2 --working-denominators 2-10 --max-whole 5 --sheets 1 --seed 5 --ignore-mistakes wholes_ignored --key short"
    worksheet = """
      Fractions: set 5, worksheet 1

      Name: ______________________________


              1     1                                 1
       1)   1 ─  ×  ─  =                       2)   1 ─  ÷  2  =
              2     2                                 2


                    1                                 1
       3)   2  ÷  2 ─  =                       4)   2 ─  ÷  3  =
                    2                                 2


              1                                             1
       5)   1 ─  ÷  4  =                       6)   2  ÷  4 ─  =
              2                                             2


              1                                       1
       7)   4 ─  ÷  5  =                       8)   1 ─  ÷  5  =
              2                                       2


              1                                             1
       9)   3 ─  ÷  5  =                      10)   3  ÷  3 ─  =
              2                                             2


              1                                       1
      11)   2 ─  ÷  4  =                      12)   3 ─  ÷  4  =
              2                                       2


                    1                                       1
      13)   4  ÷  4 ─  =                      14)   2  ÷  3 ─  =
                    2                                       2


            1       1                                 1
      15)   ─  ÷  1 ─  =                      16)   1 ─  ÷  3  =
            2       2                                 2


              1       1                             1       1
      17)   1 ─  ÷  2 ─  =                    18)   ─  ÷  2 ─  =
              2       2                             2       2


                    1                                 1
      19)   3  ÷  4 ─  =                      20)   2 ─  ÷  5  =
                    2                                 2


      """
    key = """
      Fractions: set 5, worksheet 1, answer key

       1)  1 1/2 × 1/2   = 3/4
       2)  1 1/2 ÷ 2     = 3/4
       3)  2 ÷ 2 1/2     = 4/5
       4)  2 1/2 ÷ 3     = 5/6
       5)  1 1/2 ÷ 4     = 3/8
       6)  2 ÷ 4 1/2     = 4/9
       7)  4 1/2 ÷ 5     = 9/10
       8)  1 1/2 ÷ 5     = 3/10
       9)  3 1/2 ÷ 5     = 7/10
      10)  3 ÷ 3 1/2     = 6/7
      11)  2 1/2 ÷ 4     = 5/8
      12)  3 1/2 ÷ 4     = 7/8
      13)  4 ÷ 4 1/2     = 8/9
      14)  2 ÷ 3 1/2     = 4/7
      15)  1/2 ÷ 1 1/2   = 1/3
      16)  1 1/2 ÷ 3     = 1/2
                         Check the working for: wholes_ignored
      17)  1 1/2 ÷ 2 1/2 = 3/5
      18)  1/2 ÷ 2 1/2   = 1/5
      19)  3 ÷ 4 1/2     = 2/3
      20)  2 1/2 ÷ 5     = 1/2
                         Check the working for: wholes_ignored

      """
    expect run_command(lesson) == CommandResult { exit_code: 0, stdout: "{worksheet}\x0c{key}" }
  })
}

test "the key names ten_borrowed where it's right before renaming" with scenarios {
  with_tool(() => {
    lesson = "make --skills subtract,borrow,mixed,unrelated --focus borrow --denominators 4,10 --working-denominators 20 --max-whole 1 --sheets 1 --questions 6 --seed 2 --ignore-mistakes ten_borrowed"
    worksheet = """
      Fractions: set 2, worksheet 1

      Name: ______________________________


                 3                                        1
      1)   1  −  ─  =                         2)   1  −  ──  =
                 4                                       10


             2     3                                  1      2
      3)   1 ─  −  ─  =                       4)   1 ──  −  ──  =
             4     4                                 10     10


              1     3                                 3     3
      5)   1 ──  −  ─  =                      6)   1 ──  −  ─  =
             10     4                                10     4


      """
    key = """
      Fractions: set 2, worksheet 1, answer key

      1)    1 − 3/4
          = 4/4 − 3/4       borrow one whole
          = 1/4             subtract

      2)    1 − 1/10
          = 10/10 − 1/10    borrow one whole
          = 9/10            subtract
          Check the working for: ten_borrowed

      3)    1 2/4 − 3/4
          = 6/4 − 3/4       borrow one whole
          = 3/4             subtract

      4)    1 1/10 − 2/10
          = 11/10 − 2/10    borrow one whole
          = 9/10            subtract
          Check the working for: ten_borrowed

      5)    1 1/10 − 3/4
          = 1 2/20 − 15/20  rename both fractions
          = 22/20 − 15/20   borrow one whole
          = 7/20            subtract
          Check the working for: ten_borrowed

      6)    1 3/10 − 3/4
          = 1 6/20 − 15/20  rename both fractions
          = 26/20 − 15/20   borrow one whole
          = 11/20           subtract
          Check the working for: ten_borrowed

      """
    expect run_command(lesson) == CommandResult { exit_code: 0, stdout: "{worksheet}\x0c{key}" }
  })
}

test "ten that's borrowed from fifteenths is followed by turning the tops too" with scenarios {
  with_tool(() => {
    lesson = "make --skills subtract,borrow,mixed,unrelated,simplify --focus borrow --denominators 10,15 --working-denominators 2-30 --max-whole 3 --sheets 1000 --questions 1"
    expect run_command(lesson) == refusal(
      1,
      "nothing was printed. Only 444 questions qualify, and the 1000 sheets have to match without sharing any. {see_advice}",
    )
  })
}

test "an unknown mistake or an empty list is refused" with scenarios {
  with_tool(() => {
    for list in [" ten_borrowed,tenths", "=", "=,", ""] {
      result = run_command("{borrowing} --ignore-mistakes{list}")
      expect result.exit_code == 2
        and result.stdout == ""
        and result.stderr.contains("--ignore-mistakes")
    }
  })
}

test "working denominators are in the key, and never on the worksheet" with scenarios {
  with_tool(() => {
    lesson = "make --skills multiply,divide --focus divide --denominators 3,4 --sheets 1 --questions 2 --seed 8"
    worksheet = """
      Fractions: set 8, worksheet 1

      Name: ______________________________


           1     1                                 1     2
      1)   ─  ÷  ─  =                         2)   ─  ÷  ─  =
           4     3                                 4     3


      """
    key = """
      Fractions: set 8, worksheet 1, answer key

      1)    1/4 ÷ 1/3
          = 1/4 × 3/1  flip the divisor
          = 3/4        multiply

      2)    1/4 ÷ 2/3
          = 1/4 × 3/2  flip the divisor
          = 3/8        multiply

      """
    expect run_command("{lesson} --working-denominators 8,2")
      == CommandResult { exit_code: 0, stdout: "{worksheet}\x0c{key}" }
  })
}

test "working denominators up to 36 give 67 products" with scenarios {
  with_tool(() => {
    result = run_command("make {multiplying} --working-denominators 2-36 --sheets 68 --questions 1")
    expect result.exit_code == 1 and result.stdout == ""
    expect result.stderr.contains("Only 67 questions qualify")
  })
}

test "a short key has ten answers on ten lines" with scenarios {
  with_tool(() => {
    lesson = "make --skills subtract,borrow --focus borrow --sheets 1 --questions 10 --seed 7"
    worksheet = """
      Fractions: set 7, worksheet 1

      Name: ______________________________


                  1                                       1
       1)   1  −  ─  =                         2)   1  −  ─  =
                  3                                       4


                  2                                       1
       3)   4  −  ─  =                         4)   6  −  ─  =
                  5                                       5


                  4                                       3
       5)   8  −  ─  =                         6)   4  −  ─  =
                  5                                       8


                  3                                        1
       7)   5  −  ─  =                         8)   3  −  ──  =
                  8                                       12


                   1                                       7
       9)   4  −  ──  =                       10)   8  −  ──  =
                  12                                      12


      """
    key = """
      Fractions: set 7, worksheet 1, answer key

       1)  1 − 1/3  = 2/3
       2)  1 − 1/4  = 3/4
       3)  4 − 2/5  = 3 3/5
       4)  6 − 1/5  = 5 4/5
       5)  8 − 4/5  = 7 1/5
       6)  4 − 3/8  = 3 5/8
       7)  5 − 3/8  = 4 5/8
       8)  3 − 1/12 = 2 11/12
       9)  4 − 1/12 = 3 11/12
      10)  8 − 7/12 = 7 5/12

      """
    expect run_command("{lesson} --key short")
      == CommandResult { exit_code: 0, stdout: "{worksheet}\x0c{key}" }
  })
}

test "each short key is padded by itself" with scenarios {
  with_tool(() => {
    lesson = "make --skills subtract,borrow,mixed,related --focus borrow --sheets 2 --questions 2 --seed 12"
    first_worksheet = """
      Fractions: set 12, worksheet 1

      Name: ______________________________


                   1                                 3       1
      1)   9  −  7 ─  =                       2)   7 ─  −  3 ─  =
                   4                                 8       2


      """
    second_worksheet = """
      Fractions: set 12, worksheet 2

      Name: ______________________________


                   1                                 1       3
      1)   8  −  5 ─  =                       2)   5 ─  −  3 ─  =
                   4                                 8       4


      """
    first_key = """
      Fractions: set 12, worksheet 1, answer key

      1)  9 − 7 1/4     = 1 3/4
      2)  7 3/8 − 3 1/2 = 3 7/8

      """
    second_key = """
      Fractions: set 12, worksheet 2, answer key

      1)  8 − 5 1/4     = 2 3/4
      2)  5 1/8 − 3 3/4 = 1 3/8

      """
    expect run_command("{lesson} --key short") == CommandResult {
      exit_code: 0,
      stdout: "{first_worksheet}\x0c{second_worksheet}\x0c{first_key}\x0c{second_key}",
    }
  })
}

test "a short key has the finished answers to divisions" with scenarios {
  with_tool(() => {
    lesson = "make --skills multiply,divide,improper,carry,simplify --focus divide --sheets 1 --questions 4 --seed 5"
    worksheet = """
      Fractions: set 5, worksheet 1

      Name: ______________________________


           1     2                                 2     1
      1)   ─  ÷  ─  =                         2)   ─  ÷  ─  =
           3     5                                 5     5


           4     1                                 5     1
      3)   ─  ÷  ─  =                         4)   ─  ÷  ─  =
           5     6                                 6     8


      """
    key = """
      Fractions: set 5, worksheet 1, answer key

      1)  1/3 ÷ 2/5 = 5/6
      2)  2/5 ÷ 1/5 = 2
      3)  4/5 ÷ 1/6 = 4 4/5
      4)  5/6 ÷ 1/8 = 6 2/3

      """
    expect run_command("{lesson} --key short")
      == CommandResult { exit_code: 0, stdout: "{worksheet}\x0c{key}" }
  })
}

test "a short sheet has its warning with a short key too" with scenarios {
  with_tool(() => {
    lesson = "make --skills subtract --focus subtract --denominators 3 --sheets 1 --seed 1"
    worksheet = """
      Fractions: set 1, worksheet 1

      Name: ______________________________


           2     1
      1)   ─  −  ─  =
           3     3


      """
    key = """
      Fractions: set 1, worksheet 1, answer key

      1)  2/3 − 1/3 = 1/3

      """
    expect run_command("{lesson} --key short") == CommandResult {
      exit_code: 0,
      stdout: "{worksheet}\x0c{key}",
      stderr: "worksheets: each sheet has 1 question, not 20. Only 1 question qualifies. {see_advice}\n",
    }
  })
}

test "the last --key counts" with scenarios {
  with_tool(() => {
    lesson = "make --skills multiply --focus multiply --working-denominators 2-36 --sheets 1 --questions 3 --seed 2"
    worksheet = """
      Fractions: set 2, worksheet 1

      Name: ______________________________


           1     1                                 3     3
      1)   ─  ×  ─  =                         2)   ─  ×  ─  =
           2     2                                 4     4


           1      5
      3)   ─  ×  ──  =
           3     12


      """
    key = """
      Fractions: set 2, worksheet 1, answer key

      1)    1/2 × 1/2
          = 1/4         multiply

      2)    3/4 × 3/4
          = 9/16        multiply

      3)    1/3 × 5/12
          = 5/36        multiply

      """
    expect run_command("{lesson} --key short --key worked")
      == CommandResult { exit_code: 0, stdout: "{worksheet}\x0c{key}" }
  })
}

test "a short key still says whose working to check" with scenarios {
  with_tool(() => {
    lesson = "make --skills multiply,divide,improper,carry --focus divide --denominators 3 --max-whole 2 --sheets 1 --questions 3 --seed 3"
    result = run_command("{lesson} --ignore-mistakes first_flipped --key short")
    expect result.exit_code == 0 and result.stdout.cut('\x0c').1 == """
      Fractions: set 3, worksheet 1, answer key

      1)  1/3 ÷ 1/3 = 1
                    Check the working for: first_flipped
      2)  2/3 ÷ 1/3 = 2
      3)  2 ÷ 1/3   = 6

      """
  })
}

test "the key changes neither the worksheets, the messages nor the exit code" with scenarios {
  with_tool(() => {
    lesson = "{borrowing} --seed 7 --denominators {each("2-12", "3", "2")}"
    worked = run_command(lesson)
    expect run_command("{lesson} --key worked") == worked

    short = run_command("{lesson} --key short")
    expect short.exit_code == worked.exit_code and short.stderr == worked.stderr
    expect short.stdout.cut_text("answer key").0 == worked.stdout.cut_text("answer key").0
  })
}

const set_6: [u8] = embed "golden/set_6.txt"
const set_8: [u8] = embed "golden/set_8.txt"

test "a worksheet goes on to a new page after twenty questions, and its key runs on"
    with scenarios {
  with_tool(() => {
    lesson = "make --skills subtract,related --focus related --sheets 1 --questions 30 --seed 6 --ignore-mistakes renamed_by_adding --key short"
    expect run_command(lesson) == CommandResult { exit_code: 0, stdout: set_6.utf8_lossy() }
  })
}

test "every page of every worksheet comes before the keys" with scenarios {
  with_tool(() => {
    lesson =
      "make --skills subtract,borrow --focus borrow --sheets 2 --questions 41 --seed 8 --key short"
    expect run_command(lesson) == CommandResult { exit_code: 0, stdout: set_8.utf8_lossy() }
  })
}

fn expect_advice(options: Str, lines: Str) {
  with_tool(() => {
    expect run_command("advise {options}") == CommandResult { exit_code: 0, stdout: "{lines}\n" }
  })
}

test "advice on multiplying has the longest sheets first" with scenarios {
  expect_advice(multiplying, """
    Questions on each sheet: 1 of 20
    20 with --working-denominators 2-36
    7 with --sheets 1
    6 with --skills multiply,improper
    3 with --skills multiply,simplify
    2 with --denominators 2-6,8-10,12
    2 with --ignore-mistakes wrong_operation
    """)
}

test "advice names the skills in their listed order" with scenarios {
  expect_advice(
    "--skills unrelated,add --focus unrelated",
    """
      Questions on each sheet: 1 of 20
      20 with --working-denominators 2-60
      20 with --skills add,mixed,unrelated
      7 with --sheets 1
      2 with --skills add,subtract,unrelated
      2 with --skills add,unrelated,carry
      """,
  )
}

test "advice keeps what was already chosen, and breaks ties in order" with scenarios {
  lesson = "--skills subtract,mixed,unrelated,borrow --focus borrow --denominators 5,3 --working-denominators 30"
  expect_advice(
    "{lesson} --max-whole 2 --ignore-mistakes wrong_operation --questions 12 --sheets 4",
    """
      Questions on each sheet: 6 of 12
      12 with --max-whole 3
      12 with --sheets 2
      12 with --denominators 3,5,6
      12 with --denominators 3,5,7
      12 with --denominators 3,5,8
      12 with --denominators 3,5,9
      12 with --denominators 3,5,11
      12 with --denominators 3,5,12
      9 with --ignore-mistakes wholes_ignored,wrong_operation
      8 with --working-denominators 2-15,30
      8 with --denominators 3-5
      7 with --denominators 3,5,10
      """,
  )
}

test "advice counts the differences that renaming by adding gets right" with scenarios {
  expect_advice(
    "--skills subtract,related --focus related",
    """
      Questions on each sheet: 6 of 20
      20 with --sheets 1
      20 with --skills subtract,mixed,related
      12 with --skills add,subtract,related
      11 with --skills subtract,related,simplify
      9 with --ignore-mistakes bottoms_multiplied
      9 with --ignore-mistakes renamed_by_adding
      8 with --denominators 2-6,8-10,12
      """,
  )
}

test "advice on full sheets is one line" with scenarios {
  expect_advice(
    "{multiplying} --working-denominators 2-36 --seed 5",
    "Questions on each sheet: 20 of 20",
  )
}

test "advice says so if no single change helps" with scenarios {
  expect_advice(
    "--skills divide --focus divide --denominators 2",
    "Questions on each sheet: 0 of 20\nNo single change helps.",
  )
}

test "advice is the same with either key" with scenarios {
  expect_advice(
    "--skills multiply,divide --focus divide --key {each("short", "worked")}",
    """
      Questions on each sheet: 6 of 20
      20 with --working-denominators 2-32
      20 with --sheets 1
      20 with --skills multiply,divide,carry
      15 with --skills multiply,divide,simplify
      13 with --denominators 2-8,10,12
      13 with --denominators 2-6,8,10-12
      11 with --denominators 2-6,8-10,12
      10 with --skills multiply,divide,improper
      7 with --ignore-mistakes wrong_operation
      """,
  )
}

test "each line of advice can go at the end of make's command" with scenarios {
  with_tool(() => {
    lesson = "--skills multiply,divide,multiply --focus divide --denominators 4,2,3 --working-denominators 9,8 --ignore-mistakes ten_carried --sheets 2"
    lines = run_command("advise {lesson}").stdout.lines().map(line => "{line}")
    expect lines.size > 5
    for seed, line in lines[1..] {
      (length, some(option)) = line.cut_text(" with ") else panic("a line has no option")
      pages = run_command("make {lesson} --seed {seed} {option}").stdout
      expect length.to_int() == pages.count("flip the divisor") / pages.count("answer key")
    }
  })
}

test "the skills and the mistakes are listed" with scenarios {
  with_tool(() => {
    expect run_command("skills").stdout.lines().size == Skill.all.size
    expect run_command("mistakes").stdout.lines().size == Mistake.all.size
  })
}
