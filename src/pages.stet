// Lays out the worksheets and their answer keys as plain text.
import unicode
import ./mistakes { Mistake }
import ./numbers { Calculation, Number }
import ./pack { Pack }
import ./skills { Skill }
import ./working { Working }

const page_break = "\x0c"
pub const per_page = 20
const per_row = 2
const column_width = 40

pub type KeyStyle = worked | short

// The keys come last, so that they can be kept back from the class.
pub fn render(pack: Pack, seed: Int, style: KeyStyle) -> Text {
  var worksheets = List<Text>(), keys = List<Text>()
  for at, sheet in pack.sheets {
    title = "Fractions: set {seed}, worksheet {at + 1}"
    for start in 0..sheet.size by per_page {
      worksheets.push("{title}\n\nName: {"_".repeat(30)}\n\n{questions(sheet, start)}")
    }

    answers = match style {
      :worked => worked_answers(sheet, pack.lesson.ignored)
      :short => short_answers(sheet, pack.lesson.ignored)
    }

    keys.push("{title}, answer key\n\n{answers}")
  }

  (worksheets + keys).join(page_break)
}

// One page's questions, from `start` on. They fit in 80 columns and 60 lines, with room to answer.
fn questions(sheet: [Working], start: Size) -> Text {
  var text = ""
  for first in start..min(start + per_page, sheet.size) by per_row {
    var row = Stacked {}
    for at in first..min(first + per_row, sheet.size) {
      row.pad_to((at - first) * column_width)
      row.add_question(label(at, sheet), sheet[at].question)
    }

    text.add("\n{row.above.trim_end()}\n{row.middle}\n{row.below.trim_end()}\n\n")
  }

  text
}

// Three lines of equal width, so that a fraction's top can sit over its bottom.
type Stacked { above: Text = "", middle: Text = "", below: Text = "" }

fn Stacked.add_question(edit self, label: Str, question: Calculation) {
  @add_text("{label}   ")
  @add_number(question.left)
  @add_text("  {question.operation.sign}  ")
  @add_number(question.right)
  @add_text("  =")
}

fn Stacked.add_number(edit self, number: Number) {
  if number.has_whole() { @add_text("{number.whole}") }
  if number.is_mixed() { @add_text(" ") }
  if number.has_fraction() {
    width = "{number.bottom}".size
    @above.add("{number.top}".pad_start(width))
    @middle.add("─".repeat(width))
    @below.add("{number.bottom}")
  }
}

fn Stacked.add_text(edit self, text: Str) {
  blank = " ".repeat(text.char_count())
  @above.add(blank)
  @middle.add(text)
  @below.add(blank)
}

fn Stacked.pad_to(edit self, width: Size) {
  @add_text(" ".repeat(max(width - @middle.char_count(), 0)))
}

fn worked_answers(sheet: [Working], ignored: Set<Mistake>) -> Text {
  var rows = List<List<Text>>()
  for at, working in sheet {
    if at > 0 { rows.push([]) }
    rows.push([label(at, sheet), "  {working.question}"])
    for step in working.steps { rows.push(["", "= {step.line}", "{hint(step.skill)}"]) }
  }

  // The reminders are added once the columns are set, so that they can't move the hints.
  table_text = unicode.format_table(rows, [])
  var blocks = List<Text>()
  for at, block in table_text.trim_end().split_text("\n\n").list() {
    blocks.push("{block}\n{reminder(sheet[at], ignored, label(at, sheet).size + 2)}")
  }

  blocks.join("\n")
}

fn short_answers(sheet: [Working], ignored: Set<Mistake>) -> Text {
  width = sheet.map(working => "{working.question}".char_count()).max() else return ""
  var text = ""
  for at, working in sheet {
    asked = "{label(at, sheet)}  {"{working.question}".pad_end(width)} "
    text.add("{asked}= {working.answer}\n{reminder(working, ignored, asked.char_count())}")
  }

  text
}

// A whole line, or nothing if no ignored mistake gets the question right.
fn reminder(working: Working, ignored: Set<Mistake>, indent: Size) -> Text {
  names = mistakes.to_check_for(working, ignored).map(mistake => mistake.name).join(", ")
  if names.is_empty() { "" } else { "{" ".repeat(indent)}Check the working for: {names}\n" }
}

// The bracket keeps a question's number from being read as a part of it.
fn label(at: Size, sheet: [Working]) -> Text { "{at + 1})".pad_start("{sheet.size})".size) }

table hint(skill: Skill) -> Str {
  :add       => "add"
  :subtract  => "subtract"
  :multiply  => "multiply"
  :divide    => "flip the divisor"
  :mixed     => "work with the wholes"
  :related   => "rename one fraction"
  :unrelated => "rename both fractions"
  :borrow    => "borrow one whole"
  :carry     => "take out the wholes"
  :improper  => "write as fractions"
  :simplify  => "simplify"
}
