// Finds the single changes that would make the sheets longer.
import ./lesson { Denominator, Lesson, MaxWhole }
import ./mistakes { Mistake }
import ./pack { Count }
import ./skills { Skill }
import ./survey { Survey }

// All that the length of the sheets depends on.
pub data Request { lesson: Lesson, sheets: Count, questions: Count }

pub type Change =
  | working_up_to(Denominator)
  | max_whole(MaxWhole)
  | sheets(Count)
  | denominator(Denominator)
  | skill(Skill)
  | ignore(Mistake)

pub fn Request.after(self, change: Change) -> Request {
  var changed = self
  match change {
    :working_up_to(largest) => changed.lesson.working_denominators.extend(numbers_from(2, largest))
    :max_whole(whole) => changed.lesson.max_whole = whole
    :sheets(count) => changed.sheets = count
    :denominator(bottom) => changed.lesson.denominators.add(bottom)
    :skill(skill) => changed.lesson.skills.add(skill)
    :ignore(mistake) => changed.lesson.ignored.add(mistake)
  }

  changed
}

// A change, and the length of the sheets once it's made.
pub data Suggestion { change: Change, length: Int }

// The length is 0 if there would be no sheets.
pub data Advice { length: Int, suggestions: List<Suggestion> }

pub fn Advice.of(request: Request) -> Advice {
  survey = Survey.of(request.lesson, with_every_change(request.lesson))
  length = length_of(request, survey)
  if length == request.questions { return Advice { length, suggestions: [] } }

  working: List<Change> = numbers_from(2, 100).map(largest => :working_up_to(largest))
  wholes: List<Change> = numbers_from(request.lesson.max_whole, 9).map(whole => :max_whole(whole))
  fewer = best_sheet_count(survey.counts(request.lesson), request.sheets, request.questions)
  var weighed: List<Suggestion> = [
    best(working, request, survey),
    best(wholes, request, survey),
    weigh(:sheets(fewer), request, survey),
  ]

  for bottom in 2..=12 { weighed.push(weigh(:denominator(bottom), request, survey)) }
  for skill in Skill.all { weighed.push(weigh(:skill(skill), request, survey)) }
  for mistake in Mistake.all { weighed.push(weigh(:ignore(mistake), request, survey)) }

  helpful = weighed.filter(suggestion => suggestion.length > length)
  Advice { length, suggestions: helpful.sorted_by(suggestion => -suggestion.length) }
}

fn with_every_change(lesson: Lesson) -> Lesson {
  Lesson {
    skills: Set.of(Skill.all),
    focus: lesson.focus,
    denominators: lesson.denominators.union(Set.of(numbers_from(2, 12))),
    max_whole: 9,
    ignored: Set.of(Mistake.all),
    working_denominators: lesson.working_denominators.union(Set.of(numbers_from(2, 100))),
  }
}

fn numbers_from(first: Int, last: Int) -> List<Int> {
  List.filled_by(last - first + 1, at => first + at)
}

// The first of the changes that give the longest sheets.
fn best(changes: [Change], request: Request, survey: Survey) -> Suggestion {
  changes.map(change => weigh(change, request, survey)).max_by(suggestion => suggestion.length)
    else panic("there's a change to weigh")
}

fn weigh(change: Change, request: Request, survey: Survey) -> Suggestion {
  Suggestion { change, length: length_of(request.after(change), survey) }
}

fn length_of(request: Request, survey: Survey) -> Int {
  pack.length_for(survey.counts(request.lesson), request.sheets, request.questions)
}

// The most sheets, up to `sheets`, that can be as long as a single one. There may be too many
// counts to try each.
fn best_sheet_count(counts: [Int], sheets: Count, questions: Count) -> Count {
  longest = pack.length_for(counts, 1, questions)
  var low = 1, high: Int = sheets
  while low < high {
    middle = high - (high - low) / 2
    if pack.length_for(counts, middle, questions) == longest {
      low = middle
    } else {
      high = middle - 1
    }
  }

  low
}
