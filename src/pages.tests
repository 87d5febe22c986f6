import ./examples { lesson_of, question }

fn sheet_of(texts: [Str]) -> List<Working> { texts.map(text => Working.of(question(text))) }

test "a worksheet stacks its fractions, two questions to a row" {
  expect questions(sheet_of(["5 − 2/3", "2 1/12 + 11/12", "1/2 ÷ 3"]), 0).lines() == [
    "",
    "           2                                    1     11",
    "1)   5  −  ─  =                         2)   2 ──  +  ──  =",
    "           3                                   12     12",
    "",
    "",
    "     1",
    "3)   ─  ÷  3  =",
    "     2",
    "",
  ]
}

test "a key shows each step, and what was done" {
  expect worked_answers(sheet_of(["5 − 2/3", "2 1/6 − 1/2"]), Set()) == """
    1)    5 − 2/3
        = 4 3/3 − 2/3  borrow one whole
        = 4 1/3        subtract

    2)    2 1/6 − 1/2
        = 2 1/6 − 3/6  rename one fraction
        = 1 7/6 − 3/6  borrow one whole
        = 1 4/6        subtract
        = 1 2/3        simplify

    """
}

test "a key names the ignored mistakes that get a question right, without moving the hints" {
  ignored = Set.of([Mistake.wrong_operation, :ten_borrowed, :wholes_ignored, :first_flipped])
  expect worked_answers(sheet_of(["9 − 9/10", "5 − 2/3", "7 − 6 3/4"]), ignored) == """
    1)    9 − 9/10
        = 8 10/10 − 9/10  borrow one whole
        = 8 1/10          subtract
        Check the working for: ten_borrowed, wrong_operation

    2)    5 − 2/3
        = 4 3/3 − 2/3     borrow one whole
        = 4 1/3           subtract

    3)    7 − 6 3/4
        = 6 4/4 − 6 3/4   borrow one whole
        = 1/4             subtract
        Check the working for: wholes_ignored

    """
}

test "the reminder starts under the equals signs, however wide the numbering is" {
  count = each(9, 10, 100)
  key = worked_answers(sheet_of(List.filled(count, "1 − 3/10"[..])), Set.of([:ten_borrowed]))
  indent = " ".repeat("{count})  ".size)
  ending = "\n{indent}= 7/10          subtract\n{indent}Check the working for: ten_borrowed\n"
  expect key.count(ending) == count
}

test "a short key has a line for each question, with the equals signs lined up" {
  expect short_answers(sheet_of(["6 − 3/4", "8 − 7/8", "8 − 5/12"]), Set()) == """
    1)  6 − 3/4  = 5 1/4
    2)  8 − 7/8  = 7 1/8
    3)  8 − 5/12 = 7 7/12

    """
}

// A plus sign takes fewer bytes than the other signs.
test "a short key lines up different operations, and has their finished answers" {
  expect short_answers(sheet_of(["1/12 + 11/12", "2 1/6 − 1/2", "4/5 ÷ 1/6"]), Set()) == """
    1)  1/12 + 11/12 = 1
    2)  2 1/6 − 1/2  = 1 2/3
    3)  4/5 ÷ 1/6    = 4 4/5

    """
}

test "a short key names the ignored mistakes, even one that's lucky on a step that's left out" {
  ignored = Set.of([Mistake.wrong_operation, :ten_borrowed, :wholes_ignored, :first_flipped])
  expect short_answers(sheet_of(["9 − 9/10", "5 − 2/3", "7 − 6 3/4"]), ignored) == """
    1)  9 − 9/10  = 8 1/10
                  Check the working for: ten_borrowed, wrong_operation
    2)  5 − 2/3   = 4 1/3
    3)  7 − 6 3/4 = 1/4
                  Check the working for: wholes_ignored

    """
}

test "a short key stays lined up, however wide the numbering is" {
  (count, first, indent) = each((9, "1)", 13), (10, " 1)", 14), (100, "  1)", 15))
  key = short_answers(sheet_of(List.filled(count, "1 − 3/10"[..])), Set.of([:ten_borrowed]))
  ending = ")  1 − 3/10 = 7/10\n{" ".repeat(indent)}Check the working for: ten_borrowed\n"
  expect key.starts_with(first)
    and key.ends_with("\n{count}{ending}")
    and key.count(ending) == count
}

test "each worksheet and each key starts a page" {
  pack = Pack.make(lesson_of([:subtract], :subtract), 2, 3, 7)
  pages = render(pack, 7, each(KeyStyle.all)).split_text(page_break).list()
  expect pages.map(page => page.lines()[0]) == [
    "Fractions: set 7, worksheet 1",
    "Fractions: set 7, worksheet 2",
    "Fractions: set 7, worksheet 1, answer key",
    "Fractions: set 7, worksheet 2, answer key",
  ]
}

test "a worksheet of any length fills pages of twenty, which all fit and begin alike" {
  length = each(1, 19, 20, 21, 22, 39, 40, 41, 100, 101)
  pack = Pack.make(lesson_of([:subtract, :borrow, :mixed], :borrow), 1, length, 7)
  pages = render(pack, 7, each(KeyStyle.all)).split_text(page_break).list()
  expect pages.size == length.ceil_div(20) + 1
  for at, page in pages[..pages.size - 1] {
    expect page.count("=") == min(length - 20 * at, 20)
    expect page.lines().size <= 60 and page.lines()[..5] == pages[0].lines()[..5]
  }
}

test "twenty of the widest questions fit on a page of 80 columns and 60 lines" {
  sheet = sheet_of(List.filled(20, "9 97/100 − 8 99/100"[..]))
  lines = questions(sheet, 0).lines().map(line => line.char_count())
  expect lines.size + 3 <= 60 and lines.all(width => width <= 80)
}
