// These tests run the real main on a simulated machine.
import sim
import server/scenarios { CommandResult, run_command }
import ./checker { Checker, Entry, Reading }

fn with_tool(scene: fn()) { scenarios.run(main, autostart: false, scene) }

const borrowing = "make --skills subtract,borrow --focus borrow"
const multiplying = "--skills multiply --focus multiply"
const see_advice = "Run `worksheets advise` with the same options to see what would help."

fn refusal(exit_code: u8, message: Str) -> CommandResult {
  CommandResult { exit_code, stderr: "worksheets: {message}\n" }
}

const golden = embed "golden/"

// Expects the command to print just what golden/NAME.txt holds, with no message but the warning.
fn expect_pages(command: Str, name: Str, warning: Str = "") {
  (_, pages) = golden.first_where(((file, _)) => file == "{name}.txt")
    else panic("there's no such golden file")
  stderr = if warning.is_empty() { "" } else { "worksheets: {warning}\n" }
  with_tool(() => {
    expect run_command(command)
      == CommandResult { exit_code: 0, stdout: pages.utf8_lossy(), stderr }
  })
}

test "twenty questions on borrowing, on three sheets with their keys" with scenarios {
  with_tool(() => {
    result = run_command(borrowing)
    expect result.exit_code == 0 and result.stderr == ""
    expect result.stdout.count("Name:") == 3 and result.stdout.count("answer key") == 3
    expect result.stdout.count("borrow one whole") == 60
  })
}

test "the set number prints the same worksheets again" with scenarios {
  with_tool(() => {
    first = run_command(borrowing)
    seed = first.stdout.words().get(2) else panic("the title has no set number")
    expect run_command("{borrowing} --seed {seed.trim_suffix(",")}") == first
  })
}

test "a short sheet is printed with a warning" with scenarios {
  with_tool(() => {
    result = run_command("{borrowing} --denominators 3 --max-whole 2 --sheets 1")
    expect result.exit_code == 0 and result.stdout.count("borrow one whole") == 3
    expect result.stderr
      == "worksheets: each sheet has 3 questions, not 20. Only 3 questions qualify. {see_advice}\n"
  })
}

test "the warning comes as soon as one question is missing" with scenarios {
  with_tool(() => {
    thirds_and_fifths = "{borrowing} --denominators 3,5 --max-whole 2 --sheets 2"
    full = run_command("{thirds_and_fifths} --questions 5")
    expect full.exit_code == 0 and full.stderr == "" and full.stdout.count("borrow one whole") == 10

    short = run_command("{thirds_and_fifths} --questions 6")
    expect short.exit_code == 0 and short.stdout.count("borrow one whole") == 10
    expect short.stderr
      == "worksheets: each sheet has 5 questions, not 6. Only 11 questions qualify, and the 2 sheets have to match without sharing any. {see_advice}\n"
  })
}

test "an empty sheet isn't printed" with scenarios {
  with_tool(() => {
    expect run_command("{borrowing} --denominators 2,10")
      == refusal(1, "nothing was printed. No question qualifies. {see_advice}")
    expect run_command("make --skills divide --focus divide")
      == refusal(1, "nothing was printed. No question qualifies. {see_advice}")
    expect run_command("{borrowing} --denominators 3 --max-whole 1") == refusal(
      1,
      "nothing was printed. Only 2 questions qualify, and the 3 sheets have to match without sharing any. {see_advice}",
    )
  })
}

test "nothing is printed if Python disagrees" with scenarios {
  Checker.find_faults.answer_next(["1/2 doesn't equal 1/3"])
  with_tool(() => {
    expect run_command(borrowing)
      == refusal(3, "nothing was printed, since Python found that 1/2 doesn't equal 1/3")
  })
}

test "nothing is printed if Python can't read the pages" with scenarios {
  Checker.read_back.answer_next(glue.LibraryError { message: "number 3 is where 2 should be" })
  with_tool(() => {
    expect run_command(borrowing) == refusal(
      3,
      "nothing was printed, since Python's check failed: number 3 is where 2 should be",
    )
  })
}

// A call panics if Python dies in it. There's no `forward`, so a new call has to be added here.
type DyingPython { fatal: PythonCall }
type PythonCall = identity | find_faults | read_back

DyingPython is Checker {
  fn identity(self) -> Text {
    if @fatal == :identity { panic("Python died") }
    Checker.identity()
  }

  fn find_faults(self, entries: [Entry]) -> List<Text> {
    if @fatal == :find_faults { panic("Python died") }
    Checker.find_faults(entries)
  }

  fn read_back(self, text: Str) -> Reading {
    if @fatal == :read_back { panic("Python died") }
    Checker.read_back(text)
  }
}

fn python_died() -> CommandResult {
  refusal(
    3,
    "nothing was printed, since Python's check failed: it was stopped before it had finished",
  )
}

test "nothing is printed if Python dies, in any call" with scenarios {
  sim.allow_panics(1)
  with Checker = DyingPython { fatal: each(PythonCall.all) } {
    scenarios.run(main, autostart: false, () => {
      expect run_command("{borrowing} --key {each("worked", "short")}") == python_died()
    })
  }
}

test "nothing is printed if another Python has taken over, for either check" with scenarios {
  for _ in 0..each(1, 2) { Checker.identity.answer_next("the first Python") }
  with_tool(() => { expect run_command(borrowing) == python_died() })
}

test "output that's lost is reported" with scenarios {
  Stdout.write_unbuffered.answer_next(:failed(:full))
  with_tool(() => {
    result = run_command(borrowing)
    expect result.exit_code == 3
      and result.stderr.starts_with("worksheets: the output is incomplete")
  })
}

test "a wrong option is refused" with scenarios {
  with_tool(() => {
    expect run_command("{each("make", "advise")} --skills subtract --focus borrow")
      == refusal(2, "--focus has to be one of --skills (see --help)")
    for option in [
      "--skills borow",
      "--sheets 0",
      "--questions 0",
      "--denominators 101",
      "--max-whole 10",
      "--working-denominators 2-101",
      "--working-denominators 1",
      "--working-denominators ,",
      "--key long",
      "--key Short",
      "--key s",
      "--key short,worked",
      "--key",
    ] {
      result = run_command("{borrowing} {option}")
      expect result.exit_code == 2
        and result.stdout == ""
        and result.stderr.contains(option.cut(' ').0)
      expect run_command("advise --skills subtract,borrow --focus borrow {option}") == result
    }
  })
}

test "ignoring ten_borrowed lets a class borrow in tenths" with scenarios {
  with_tool(() => {
    tenths = "{borrowing} --denominators 10 --ignore-mistakes ten_borrowed"
    result = run_command("{tenths} --sheets 1 --questions 35")
    expect result.exit_code == 0 and result.stderr == "" and not result.stdout.contains("9 − 9/10")
    expect result.stdout.count("Check the working for: ten_borrowed\n") == 35
    expect run_command("{tenths} --sheets 36 --questions 1") == refusal(
      1,
      "nothing was printed. Only 35 questions qualify, and the 36 sheets have to match without sharing any. {see_advice}",
    )
  })
}

test "a mistake that isn't ignored still rules a question out" with scenarios {
  with_tool(() => {
    lesson = "make --skills subtract,unrelated --focus unrelated --denominators 2,3,6 --sheets 1 --questions 1"
    expect run_command("{lesson} --ignore-mistakes bottoms_multiplied,wrong_operation")
      == refusal(1, "nothing was printed. No question qualifies. {see_advice}")
  })
}

test "all the mistakes can be ignored, in any order" with scenarios {
  with_tool(() => {
    tenths = "{borrowing} --denominators 10 --sheets 1 --questions 36 --seed 1"
    names = Mistake.all.map(mistake => mistake.name)
    result = run_command("{tenths} --ignore-mistakes {names.join(",")}")
    expect result.exit_code == 0 and result.stderr == "" and result.stdout.contains("9 − 9/10")
    expect run_command("{tenths} --ignore-mistakes {names.reversed().join(",")}") == result
  })
}

test "the key names each ignored mistake once, in the listed order" with scenarios {
  expect_pages(
    "{borrowing} --denominators 2 --max-whole 1 --sheets 1 --questions 1 --seed 1 --ignore-mistakes wrong_operation,borrowed_and_turned,wholes_ignored,wrong_operation",
    "three_mistakes_named",
  )
}

test "the key leaves out an ignored mistake that doesn't get the question right" with scenarios {
  expect_pages(
    "{borrowing} --denominators 2 --max-whole 2 --sheets 1 --questions 2 --seed 2 --ignore-mistakes borrowed_and_turned,ten_borrowed",
    "one_of_two_mistakes_named",
    warning: "each sheet has 1 question, not 2. Only 1 question qualifies. {see_advice}",
  )
}

test "only a question that an ignored mistake gets right has a reminder" with scenarios {
  expect_pages(
    "make --skills multiply,divide,improper,carry --focus divide --denominators 3 --max-whole 2 --sheets 1 --questions 3 --seed 3 --ignore-mistakes first_flipped",
    "one_reminder_in_three",
  )
}

test "a mistake that's lucky on several lines is named once" with scenarios {
  expect_pages(
    "make --skills multiply,divide,improper,carry --focus divide --denominators 2 --max-whole 1 --sheets 1 --questions 2 --seed 4 --ignore-mistakes wrong_operation",
    "lucky_on_several_lines",
    warning: "each sheet has 1 question, not 2. Only 1 question qualifies. {see_advice}",
  )
}

test "no question borrows from tenths, even if they're renamed" with scenarios {
  expect_pages(
    "make --skills subtract,borrow,mixed,unrelated --focus borrow --denominators 4,10 --working-denominators 20 --max-whole 1 --sheets 1 --seed 1 --key short",
    "no_borrowing_from_tenths",
    warning: "each sheet has 6 questions, not 20. Only 6 questions qualify. {see_advice}",
  )
}

test "no division is answered by copying its fraction" with scenarios {
  with_tool(() => {
    lesson = "make --skills multiply,divide,improper,mixed,simplify --focus divide --sheets 112 --questions 1"
    expect run_command(lesson) == refusal(
      1,
      "nothing was printed. Only 111 questions qualify, and the 112 sheets have to match without sharing any. {see_advice}",
    )
  })
}

test "the key names wholes_ignored where the answer is the question's fraction" with scenarios {
  expect_pages(
    "make --skills multiply,divide,improper,mixed,simplify --focus mixed --denominators 2 --working-denominators 2-10 --max-whole 5 --sheets 1 --seed 5 --ignore-mistakes wholes_ignored --key short",
    "fraction_copied",
  )
}

test "the key names ten_borrowed where it's right before renaming" with scenarios {
  expect_pages(
    "make --skills subtract,borrow,mixed,unrelated --focus borrow --denominators 4,10 --working-denominators 20 --max-whole 1 --sheets 1 --questions 6 --seed 2 --ignore-mistakes ten_borrowed",
    "ten_borrowed_before_renaming",
  )
}

test "ten that's borrowed from fifteenths is followed by turning the tops too" with scenarios {
  with_tool(() => {
    lesson = "make --skills subtract,borrow,mixed,unrelated,simplify --focus borrow --denominators 10,15 --working-denominators 2-30 --max-whole 3 --sheets 1000 --questions 1"
    expect run_command(lesson) == refusal(
      1,
      "nothing was printed. Only 444 questions qualify, and the 1000 sheets have to match without sharing any. {see_advice}",
    )
  })
}

test "an unknown mistake or an empty list is refused" with scenarios {
  with_tool(() => {
    for list in [" ten_borrowed,tenths", "=", "=,", ""] {
      result = run_command("{borrowing} --ignore-mistakes{list}")
      expect result.exit_code == 2
        and result.stdout == ""
        and result.stderr.contains("--ignore-mistakes")
    }
  })
}

test "working denominators are in the key, and never on the worksheet" with scenarios {
  expect_pages(
    "make --skills multiply,divide --focus divide --denominators 3,4 --sheets 1 --questions 2 --seed 8 --working-denominators 8,2",
    "working_denominators",
  )
}

test "working denominators up to 36 give 67 products" with scenarios {
  with_tool(() => {
    result = run_command("make {multiplying} --working-denominators 2-36 --sheets 68 --questions 1")
    expect result.exit_code == 1 and result.stdout == ""
    expect result.stderr.contains("Only 67 questions qualify")
  })
}

test "a short key has ten answers on ten lines" with scenarios {
  expect_pages(
    "make --skills subtract,borrow --focus borrow --sheets 1 --questions 10 --seed 7 --key short",
    "short_key_of_ten",
  )
}

test "each short key is padded by itself" with scenarios {
  expect_pages(
    "make --skills subtract,borrow,mixed,related --focus borrow --sheets 2 --questions 2 --seed 12 --key short",
    "two_short_keys",
  )
}

test "a short key has the finished answers to divisions" with scenarios {
  expect_pages(
    "make --skills multiply,divide,improper,carry,simplify --focus divide --sheets 1 --questions 4 --seed 5 --key short",
    "short_key_of_divisions",
  )
}

test "a short sheet has its warning with a short key too" with scenarios {
  expect_pages(
    "make --skills subtract --focus subtract --denominators 3 --sheets 1 --seed 1 --key short",
    "short_key_of_short_sheet",
    warning: "each sheet has 1 question, not 20. Only 1 question qualifies. {see_advice}",
  )
}

test "the last --key counts" with scenarios {
  expect_pages(
    "make --skills multiply --focus multiply --working-denominators 2-36 --sheets 1 --questions 3 --seed 2 --key short --key worked",
    "worked_key_of_products",
  )
}

test "a short key still says whose working to check" with scenarios {
  expect_pages(
    "make --skills multiply,divide,improper,carry --focus divide --denominators 3 --max-whole 2 --sheets 1 --questions 3 --seed 3 --ignore-mistakes first_flipped --key short",
    "one_reminder_in_short_key",
  )
}

test "the key changes neither the worksheets, the messages nor the exit code" with scenarios {
  with_tool(() => {
    lesson = "{borrowing} --seed 7 --denominators {each("2-12", "3", "2")}"
    worked = run_command(lesson)
    expect run_command("{lesson} --key worked") == worked

    short = run_command("{lesson} --key short")
    expect short.exit_code == worked.exit_code and short.stderr == worked.stderr
    expect short.stdout.cut_text("answer key").0 == worked.stdout.cut_text("answer key").0
  })
}

test "a worksheet goes on to a new page after twenty questions, and its key runs on"
    with scenarios {
  expect_pages(
    "make --skills subtract,related --focus related --sheets 1 --questions 30 --seed 6 --ignore-mistakes renamed_by_adding --key short",
    "one_sheet_of_two_pages",
  )
}

test "every page of every worksheet comes before the keys" with scenarios {
  expect_pages(
    "{borrowing} --sheets 2 --questions 41 --seed 8 --key short",
    "two_sheets_of_three_pages",
  )
}

fn expect_advice(options: Str, lines: Str) {
  with_tool(() => {
    expect run_command("advise {options}") == CommandResult { exit_code: 0, stdout: "{lines}\n" }
  })
}

test "advice on multiplying has the longest sheets first" with scenarios {
  expect_advice(multiplying, """
    Questions on each sheet: 1 of 20
    20 with --working-denominators 2-36
    7 with --sheets 1
    6 with --skills multiply,improper
    3 with --skills multiply,simplify
    2 with --denominators 2-6,8-10,12
    2 with --ignore-mistakes wrong_operation
    """)
}

test "advice names the skills in their listed order" with scenarios {
  expect_advice(
    "--skills unrelated,add --focus unrelated",
    """
      Questions on each sheet: 1 of 20
      20 with --working-denominators 2-60
      20 with --skills add,mixed,unrelated
      7 with --sheets 1
      2 with --skills add,subtract,unrelated
      2 with --skills add,unrelated,carry
      """,
  )
}

test "advice keeps what was already chosen, and breaks ties in order" with scenarios {
  lesson = "--skills subtract,mixed,unrelated,borrow --focus borrow --denominators 5,3 --working-denominators 30"
  expect_advice(
    "{lesson} --max-whole 2 --ignore-mistakes wrong_operation --questions 12 --sheets 4",
    """
      Questions on each sheet: 6 of 12
      12 with --max-whole 3
      12 with --sheets 2
      12 with --denominators 3,5,6
      12 with --denominators 3,5,7
      12 with --denominators 3,5,8
      12 with --denominators 3,5,9
      12 with --denominators 3,5,11
      12 with --denominators 3,5,12
      9 with --ignore-mistakes wholes_ignored,wrong_operation
      8 with --working-denominators 2-15,30
      8 with --denominators 3-5
      7 with --denominators 3,5,10
      """,
  )
}

test "advice counts the differences that renaming by adding gets right" with scenarios {
  expect_advice(
    "--skills subtract,related --focus related",
    """
      Questions on each sheet: 6 of 20
      20 with --sheets 1
      20 with --skills subtract,mixed,related
      12 with --skills add,subtract,related
      11 with --skills subtract,related,simplify
      9 with --ignore-mistakes bottoms_multiplied
      9 with --ignore-mistakes renamed_by_adding
      8 with --denominators 2-6,8-10,12
      """,
  )
}

test "advice on full sheets is one line" with scenarios {
  expect_advice(
    "{multiplying} --working-denominators 2-36 --seed 5",
    "Questions on each sheet: 20 of 20",
  )
}

test "advice says so if no single change helps" with scenarios {
  expect_advice(
    "--skills divide --focus divide --denominators 2",
    "Questions on each sheet: 0 of 20\nNo single change helps.",
  )
}

test "advice is the same with either key" with scenarios {
  expect_advice(
    "--skills multiply,divide --focus divide --key {each("short", "worked")}",
    """
      Questions on each sheet: 6 of 20
      20 with --working-denominators 2-32
      20 with --sheets 1
      20 with --skills multiply,divide,carry
      15 with --skills multiply,divide,simplify
      13 with --denominators 2-8,10,12
      13 with --denominators 2-6,8,10-12
      11 with --denominators 2-6,8-10,12
      10 with --skills multiply,divide,improper
      7 with --ignore-mistakes wrong_operation
      """,
  )
}

test "each line of advice can go at the end of make's command" with scenarios {
  with_tool(() => {
    lesson = "--skills multiply,divide,multiply --focus divide --denominators 4,2,3 --working-denominators 9,8 --ignore-mistakes ten_carried --sheets 2"
    lines = run_command("advise {lesson}").stdout.lines().map(line => "{line}")
    expect lines.size > 5
    for seed, line in lines[1..] {
      (length, some(option)) = line.cut_text(" with ") else panic("a line has no option")
      pages = run_command("make {lesson} --seed {seed} {option}").stdout
      expect length.to_int() == pages.count("flip the divisor") / pages.count("answer key")
    }
  })
}

test "the skills and the mistakes are listed" with scenarios {
  with_tool(() => {
    expect run_command("skills").stdout.lines().size == Skill.all.size
    expect run_command("mistakes").stdout.lines().size == Mistake.all.size
  })
}
