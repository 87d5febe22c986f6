// Lays out the worksheets and their answer keys as plain text.
import unicode
import ./checked { Checked }
import ./skills { Skill }
import ./working { Working }

const page_break = "\x0c"

// The keys come last, so that they can be kept back from the class.
pub fn render(checked: Checked, seed: Int) -> Text {
  var worksheets = List<Text>(), keys = List<Text>()
  for at, sheet in checked.pack.sheets {
    title = "Fractions: set {seed}, worksheet {at + 1}"
    worksheets.push("{title}\n\nName: {"_".repeat(30)}\n\n{questions(sheet)}")
    keys.push("{title}, answer key\n\n{answers(sheet)}")
  }

  (worksheets + keys).join(page_break)
}

fn questions(sheet: [Working]) -> Text {
  var text = ""
  for at, working in sheet { text.add("{label(at, sheet)}  {working.question} =\n\n") }
  text
}

fn answers(sheet: [Working]) -> Text {
  var rows = List<List<Text>>()
  for at, working in sheet {
    if at > 0 { rows.push([]) }
    rows.push([label(at, sheet), "  {working.question}"])
    for step in working.steps { rows.push(["", "= {step.line}", "{hint(step.skill)}"]) }
  }

  unicode.format_table(rows, [])
}

// The bracket keeps a question's number from being read as a part of it.
fn label(at: Size, sheet: [Working]) -> Text { "{at + 1})".pad_start("{sheet.size})".size) }

table hint(skill: Skill) -> Str {
  :add       => "add"
  :subtract  => "subtract"
  :multiply  => "multiply"
  :divide    => "flip the divisor"
  :mixed     => "work with the wholes"
  :related   => "rename one fraction"
  :unrelated => "rename both fractions"
  :borrow    => "borrow one whole"
  :carry     => "take out the wholes"
  :improper  => "write as fractions"
  :simplify  => "simplify"
}
