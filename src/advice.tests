import random
import ./examples { lesson_of, thirds_and_fifths }
import ./pack { Pack }

fn few(sheets: Count, questions: Count) -> Request {
  Request { lesson: thirds_and_fifths(), sheets, questions }
}

fn Advice.has(self, change: Change, length: Int) -> Bool {
  @suggestions.has(Suggestion { change, length })
}

test "full sheets need no advice" {
  expect Advice.of(few(2, 5)) == Advice { length: 5, suggestions: [] }
}

test "a change goes no further than it has to" {
  advice = Advice.of(few(4, 3))
  expect advice.length == 2 and advice.has(:sheets(3), 3) and advice.has(:max_whole(3), 3)
}

test "a change isn't listed if it only lets more questions qualify" {
  // Ignoring wrong_operation lets in 2 − 2/3, which makes four of its difficulty.
  expect Advice.of(few(4, 20)).has(:ignore(:wrong_operation), 3)
  advice = Advice.of(few(3, 20))
  expect advice.suggestions.all(suggestion => suggestion.change != :ignore(:wrong_operation))
}

test "the largest counts are only too many" {
  expect Advice.of(few(Int.max_value(), 1))
    == Advice { length: 0, suggestions: [Suggestion { change: :sheets(8), length: 1 }] }
  expect Advice.of(few(Int.max_value(), Int.max_value())).has(:sheets(1), 11)
}

// The rest is a plain model, which makes each change and deals its sheets.
fn dealt_length(request: Request) -> Int {
  pack = Pack.make(request.lesson, request.sheets, request.questions, 1) catch _ { return 0 }
  pack.difficulties.size
}

fn advice_by_dealing(request: Request) -> Advice {
  // Each row gives one line at most, and begins with its smallest change.
  var rows: List<List<Change>> = [[], [], []]
  for largest in 2..=100 { rows[0].push(:working_up_to(largest)) }
  for whole in request.lesson.max_whole + 1..=9 { rows[1].push(:max_whole(whole)) }
  for count in reverse 1..request.sheets { rows[2].push(:sheets(count)) }
  for bottom in 2..=12 { rows.push([:denominator(bottom)]) }
  for skill in Skill.all { rows.push([:skill(skill)]) }
  for mistake in Mistake.all { rows.push([:ignore(mistake)]) }

  var advice = Advice { length: dealt_length(request), suggestions: [] }
  for row in rows {
    var line: Suggestion? = none
    for change in row {
      length = dealt_length(request.after(change))
      if length > (line?.length else advice.length) { line = Suggestion { change, length } }
    }

    if line is some(found) {
      advice.suggestions.insert(
        advice.suggestions.count(other => other.length >= found.length),
        found,
      )
    }
  }

  advice
}

test "advice is what dealing the sheets for each change shows" {
  (focus, round) = (each(Skill.all), each(0..3))
  var rng = random.new(100 * round + Int(focus))
  lesson = lesson_of(
    Skill.all.filter(skill => skill == focus or rng.below(4) > 0),
    focus,
    List.filled_by(3, _ => 2 + rng.below(13)),
    1 + rng.below(3),
    Mistake.all.filter(_ => rng.below(8) == 0),
    List.filled_by(6, _ => 2 + rng.below(30)),
  )

  request = Request { lesson, sheets: 2 + rng.below(20), questions: 10 + rng.below(60) }
  advice = Advice.of(request)
  expect advice == advice_by_dealing(request)
}
