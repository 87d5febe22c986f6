// Lays out the worksheets and their answer keys as plain text.
import unicode
import ./mistakes { Mistake }
import ./numbers { Calculation, Number }
import ./pack { Pack }
import ./skills { Skill }
import ./working { Working }

const page_break = "\x0c"
const per_row = 2
const column_width = 40

// The keys come last, so that they can be kept back from the class.
pub fn render(pack: Pack, seed: Int) -> Text {
  var worksheets = List<Text>(), keys = List<Text>()
  for at, sheet in pack.sheets {
    title = "Fractions: set {seed}, worksheet {at + 1}"
    worksheets.push("{title}\n\nName: {"_".repeat(30)}\n\n{questions(sheet)}")
    keys.push("{title}, answer key\n\n{answers(sheet, pack.lesson.ignored)}")
  }

  (worksheets + keys).join(page_break)
}

// Twenty questions fit on a page of 80 columns and 60 lines, with room to answer.
fn questions(sheet: [Working]) -> Text {
  var text = ""
  for first in 0..sheet.size by per_row {
    var row = Stacked {}
    for at in first..min(first + per_row, sheet.size) {
      row.pad_to((at - first) * column_width)
      row.add_question(label(at, sheet), sheet[at].question)
    }

    text.add("\n{row.above.trim_end()}\n{row.middle}\n{row.below.trim_end()}\n\n")
  }

  text
}

// Three lines of equal width, so that a fraction's top can sit over its bottom.
type Stacked { above: Text = "", middle: Text = "", below: Text = "" }

fn Stacked.add_question(edit self, label: Str, question: Calculation) {
  @add_text("{label}   ")
  @add_number(question.left)
  @add_text("  {question.operation.sign}  ")
  @add_number(question.right)
  @add_text("  =")
}

fn Stacked.add_number(edit self, number: Number) {
  if number.has_whole() { @add_text("{number.whole}") }
  if number.is_mixed() { @add_text(" ") }
  if number.has_fraction() {
    width = "{number.bottom}".size
    @above.add("{number.top}".pad_start(width))
    @middle.add("─".repeat(width))
    @below.add("{number.bottom}")
  }
}

fn Stacked.add_text(edit self, text: Str) {
  blank = " ".repeat(text.char_count())
  @above.add(blank)
  @middle.add(text)
  @below.add(blank)
}

fn Stacked.pad_to(edit self, width: Size) {
  @add_text(" ".repeat(max(width - @middle.char_count(), 0)))
}

fn answers(sheet: [Working], ignored: Set<Mistake>) -> Text {
  var rows = List<List<Text>>()
  for at, working in sheet {
    if at > 0 { rows.push([]) }
    rows.push([label(at, sheet), "  {working.question}"])
    for step in working.steps { rows.push(["", "= {step.line}", "{hint(step.skill)}"]) }
  }

  // The reminders are added once the columns are set, so that they can't move the hints.
  table_text = unicode.format_table(rows, [])
  var blocks = List<Text>()
  for at, block in table_text.trim_end().split_text("\n\n").list() {
    indent = " ".repeat(label(at, sheet).size + 2)
    names = mistakes.to_check_for(sheet[at], ignored).map(mistake => mistake.name).join(", ")
    reminder = if names.is_empty() { "" } else { "{indent}Check the working for: {names}\n" }
    blocks.push("{block}\n{reminder}")
  }

  blocks.join("\n")
}

// The bracket keeps a question's number from being read as a part of it.
fn label(at: Size, sheet: [Working]) -> Text { "{at + 1})".pad_start("{sheet.size})".size) }

table hint(skill: Skill) -> Str {
  :add       => "add"
  :subtract  => "subtract"
  :multiply  => "multiply"
  :divide    => "flip the divisor"
  :mixed     => "work with the wholes"
  :related   => "rename one fraction"
  :unrelated => "rename both fractions"
  :borrow    => "borrow one whole"
  :carry     => "take out the wholes"
  :improper  => "write as fractions"
  :simplify  => "simplify"
}
