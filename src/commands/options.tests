// The options that are refused, the help, and the lists of what can be chosen.
import server/scenarios { run_command }
import /src/main { borrowing, expect_golden, refusal, with_tool }
import /src/mistakes { Mistake }
import /src/skills { Skill }

with scenarios

test "a wrong option is refused" {
  with_tool(() => {
    expect run_command("{each("make", "advise")} --skills subtract --focus borrow")
      == refusal(2, "--focus has to be one of --skills (see --help)")
    for option in [
      "--skills borow",
      "--sheets 0",
      "--questions 0",
      "--denominators 101",
      "--max-whole 10",
      "--working-denominators 2-101",
      "--working-denominators 1",
      "--working-denominators ,",
      "--key long",
      "--key Short",
      "--key s",
      "--key short,worked",
      "--key",
    ] {
      result = run_command("{borrowing} {option}")
      expect result.exit_code == 2
        and result.stdout == ""
        and result.stderr.contains(option.cut(' ').0)
      expect run_command("advise --skills subtract,borrow --focus borrow {option}") == result
    }
  })
}

test "an unknown mistake or an empty list is refused" {
  with_tool(() => {
    for list in [" ten_borrowed,tenths", "=", "=,", ""] {
      result = run_command("{borrowing} --ignore-mistakes{list}")
      expect result.exit_code == 2
        and result.stdout == ""
        and result.stderr.contains("--ignore-mistakes")
    }
  })
}

test "the skills and the mistakes are listed" {
  with_tool(() => {
    expect run_command("skills").stdout.lines().size == Skill.all.size
    expect run_command("mistakes").stdout.lines().size == Mistake.all.size
  })
}

test "each skill and each mistake has its description" {
  command = each("skills", "mistakes")
  expect_golden(command, command)
}

test "the help describes each option" { expect_golden("advise --help", "advise_help") }
