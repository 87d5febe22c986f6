// worksheets make --skills LIST --focus SKILL [OPTIONS]
// worksheets advise --skills LIST --focus SKILL [OPTIONS]
// worksheets skills
// worksheets mistakes
import cli
import glue
import io
import system
import unicode
import ./advice { Advice, Request }
import ./checker_process { CheckerProcess }
import ./counting { is_length }
import ./mistakes { Mistake }
import ./options { Command, Options }
import ./pack { Pack }
import ./pages
import ./printable { Disagreement, Printable }
import ./skills { Skill }
import ./wording

// No command can get hold of pages that haven't been checked.
claim never uses pages.render except [Printable.of]

fn main() -> u8 {
  command = cli.read<Command>("worksheets") catch e { return cli.report(e) }
  match command {
    :make(options) => make(options)
    :advise(options) => advise(options)
    :skills => print_table(Skill.all.map(skill => (skill.name, skill.description)))
    :mistakes => print_table(Mistake.all.map(mistake => (mistake.name, mistake.description)))
  }
}

fn make(options: Options) -> u8 {
  claim before io.write_stdout(bytes) {
    any Printable.of(_, _, _, _) returned printable { bytes == printable.text.bytes }
  }

  claim never uses Stdout except [io.write_stdout]
  claim io.write_stdout.calls.size <= 1
  claim before Printable.of(pack, _, _, _) { is_as_asked(pack, options) }

  // The key that she chose goes only to the layout, and has no say in which questions are dealt.
  claim before Printable.of(pack, seed, style, _) {
    style == options.key
      and (if options.seed is some(given) { seed == given })
      and any Pack.make(_, _, _, dealt_by) returned dealt {
        dealt_by == seed and identical(dealt, pack)
      }
  }

  // The sheets have the length that advice promises.
  claim before Printable.of(pack, _, _, _) {
    every length: Int {
      if is_length(length, pack.lesson, options.sheets, options.questions) {
        length == pack.difficulties.size
      }
    }
  }

  // The teacher is warned just when the sheets are short, and is told if nothing is printed.
  claim before print(_) {
    any Printable.of(pack, _, _, _) returned _ {
      if pack.difficulties.size < options.questions {
        Log.line called
      } else {
        Log.line never called
      }
    }
  }

  claim if result == 0 { io.write_stdout returned _ } else { Log.line called }

  // She goes without sheets only if the search, Python's check or the printing failed.
  claim result == 0
    or Pack.make failed _
    or CheckerProcess.new failed _
    or Printable.of failed _
    or io.write_stdout failed _
  claim before Pack.make(lesson, sheets, wanted, _) {
    options.asks_for(lesson) and sheets == options.sheets and wanted == options.questions
  }

  // This has to come before the search. If Python died during that, the runtime would start
  // another, and a later call would take that one for the first.
  process = CheckerProcess.new() catch e { return report(3, wording.of_failed_check(e)) }
  seed = options.seed else (1 + Random.below(99_999))
  pack = Pack.make(options.lesson(), options.sheets, options.questions, seed) catch e {
    return report(1, wording.of_no_sheets(e.qualifying, options.sheets))
  }

  printable = Printable.of(pack, seed, options.key, process) catch e {
    return match e {
      Disagreement(found) => report(3, wording.of_disagreement(found))
      glue.LibraryError(error) => report(3, wording.of_failed_check(error))
    }
  }

  if pack.difficulties.size < options.questions {
    warn(wording.of_short_sheets(pack, options.questions))
  }

  print(printable.text)
}

spec fn is_as_asked(pack: Pack, options: Options) -> Bool {
  options.asks_for(pack.lesson)
    and pack.sheets.size == options.sheets
    and pack.difficulties.size <= options.questions
}

fn advise(options: Options) -> u8 {
  claim before Advice.of(asked) {
    options.asks_for(asked.lesson)
      and asked.sheets == options.sheets
      and asked.questions == options.questions
  }

  claim result == 0 or io.write_stdout failed _

  request = Request {
    lesson: options.lesson(),
    sheets: options.sheets,
    questions: options.questions,
  }

  print(wording.of_advice(Advice.of(request), request))
}

fn print_table(entries: [(Str, Str)]) -> u8 {
  print(unicode.format_table(entries.map(((name, description)) => ["{name}", "{description}"]), []))
}

fn print(text: Str) -> u8 {
  io.write_stdout(text) catch e { return report(3, wording.of_lost_output(e)) }
  0
}

fn warn(message: Str) { Log.line("worksheets: {system.unquoted_line(message)}") }

fn report(exit_code: u8, message: Str) -> u8 {
  warn(message)
  exit_code
}
