// Words what the teacher is told: the messages of `make`, and the advice.
import glue
import io
import ./advice { Advice, Change, Request }
import ./mistakes { Mistake }
import ./options { Mistakes, Skills }
import ./pack { Pack }
import ./printable { Disagreement }
import ./skills { Skill }

pub fn of_short_sheets(pack: Pack, wanted: Int) -> Text {
  length = pack.difficulties.size.with_noun("question", "questions")
  "each sheet has {length}, not {wanted}. {shortage(pack.qualifying, pack.sheets.size)}"
}

pub fn of_no_sheets(qualifying: Int, sheets: Int) -> Text {
  "nothing was printed. {shortage(qualifying, sheets)}"
}

fn shortage(qualifying: Int, sheets: Int) -> Text {
  next = "Run `worksheets advise` with the same options to see what would help."
  if qualifying == 0 { return "No question qualifies. {next}" }

  found = "Only {qualifying.with_noun("question qualifies", "questions qualify")}"
  if sheets == 1 { return "{found}. {next}" }
  "{found}, and the {sheets} sheets have to match without sharing any. {next}"
}

pub fn of_disagreement(found: Disagreement) -> Text {
  "nothing was printed, since Python found that {found.fault}"
}

pub fn of_failed_check(error: glue.LibraryError) -> Text {
  "nothing was printed, since Python's check failed: {error.message}"
}

pub fn of_lost_output(error: io.Error) -> Text { "the output is incomplete: {error}" }

// Each suggested option can go at the end of the teacher's command.
pub fn of_advice(advice: Advice, request: Request) -> Text {
  var text = "Questions on each sheet: {advice.length} of {request.questions}\n"
  for suggestion in advice.suggestions {
    text.add("{suggestion.length} with {option_for(suggestion.change, request)}\n")
  }

  if advice.length < request.questions and advice.suggestions.is_empty() {
    text.add("No single change helps.\n")
  }

  text
}

// An option takes its last value, so this has to repeat what the teacher had already chosen.
fn option_for(change: Change, request: Request) -> Text {
  Request { lesson, sheets, .. } = request.after(change)
  match change {
    :working_up_to(_) => "--working-denominators {as_ranges(lesson.working_denominators)}"
    :max_whole(_) => "--max-whole {lesson.max_whole}"
    :sheets(_) => "--sheets {sheets}"
    :denominator(_) => "--denominators {as_ranges(lesson.denominators)}"
    :skill(_) => "--skills {Skills { list: Skill.all.filter(skill => lesson.skills.has(skill)) }}"
    :ignore(_) => {
      ignored = Mistakes { list: Mistake.all.filter(mistake => lesson.ignored.has(mistake)) }
      "--ignore-mistakes {ignored}"
    }
  }
}

// Three or more in a row are written as a range.
fn as_ranges(denominators: Set<Int>) -> Text {
  var items = List<Text>()
  for first in denominators.keys().sorted() {
    if denominators.has(first - 1) { continue }
    var last = first
    while denominators.has(last + 1) { last += 1 }
    items.push(match last - first {
      0 => "{first}"
      1 => "{first},{last}"
      else => "{first}-{last}"
    })
  }

  items.join(",")
}
