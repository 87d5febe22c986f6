// Finds the single changes that would make the sheets longer.
part proofs/advice

import ./counting { are_counts, is_length, places }
import ./lesson {
  Denominator, Lesson, MaxWhole, largest_denominator, largest_whole, smallest_denominator,
}
import ./mistakes { Mistake }
import ./pack { Count }
import ./skills { Skill }
import ./survey { Survey }

// Advice adds no larger one to `--denominators`. This is advice's own limit, and has nothing to do
// with the times tables in candidates.stet.
const largest_added_denominator = 12

// All that the length of the sheets depends on.
pub data Request { lesson: Lesson, sheets: Count, questions: Count }

pub type Change =
  | working_up_to(Denominator)
  | max_whole(MaxWhole)
  | sheets(Count)
  | denominator(Denominator)
  | skill(Skill)
  | ignore(Mistake)

pub fn Request.after(self, change: Change) -> Request {
  claim @becomes(result, change)

  var changed = self
  match change {
    :working_up_to(largest) =>
      changed.lesson.working_denominators.extend(denominators_up_to(largest))
    :max_whole(whole) => changed.lesson.max_whole = whole
    :sheets(count) => changed.sheets = count
    :denominator(bottom) => changed.lesson.denominators.add(bottom)
    :skill(skill) => changed.lesson.skills.add(skill)
    :ignore(mistake) => changed.lesson.ignored.add(mistake)
  }

  changed
}

// Whether the other request differs by just this change. Its lists may be in any order.
spec fn Request.becomes(self, other: Request, change: Change) -> Bool {
  (before, after) = (@lesson, other.lesson)
  other.questions == @questions
    and other.sheets == (if change is :sheets(count) { count } else { @sheets })
    and after.focus == before.focus
    and after.max_whole == (if change is :max_whole(whole) { whole } else { before.max_whole })
    and (every bottom: Int {
      after.working_denominators.has(bottom)
        == (before.working_denominators.has(bottom)
          or (change is :working_up_to(largest) and 2 <= bottom <= largest))
    })
    and (every bottom: Int {
      after.denominators.has(bottom)
        == (before.denominators.has(bottom) or (change is :denominator(added) and added == bottom))
    })
    and (every skill: Skill {
      after.skills.has(skill) == (before.skills.has(skill) or change == :skill(skill))
    })
    and (every mistake: Mistake {
      after.ignored.has(mistake) == (before.ignored.has(mistake) or change == :ignore(mistake))
    })
}

// Whether `Pack.make` deals sheets of this length once the change is made.
spec fn Request.gives(self, length: Int, change: Change) -> Bool {
  opaque
  every other: Request {
    if @becomes(other, change) {
      is_length(length, other.lesson, other.sheets, other.questions)
    }
  }
}

// The changes that advice weighs. Those that change nothing are among them, and never help.
// The 12 is README.md's, and is spelled out so that a slip in the code's limit fails the proof.
spec fn Request.weighs(self, change: Change) -> Bool {
  match change {
    :max_whole(whole) => whole >= @lesson.max_whole
    :sheets(count) => count <= @sheets
    :denominator(bottom) => bottom <= 12
    :working_up_to(_) | :skill(_) | :ignore(_) => true
  }
}

// The order that ties are listed in: by the number of the change's kind in README.md's list, and
// then by what it adds. Changes of one rank share a line.
spec fn Change.rank(self) -> (Int, Int) {
  match self {
    :working_up_to(_) => (1, 0)
    :max_whole(_) => (2, 0)
    :sheets(_) => (3, 0)
    :denominator(bottom) => (4, bottom)
    :skill(skill) => (5, Int(skill))
    :ignore(mistake) => (6, Int(mistake))
  }
}

// Of two changes of one rank, the smaller has the lower extent.
spec fn Change.extent(self) -> Int {
  match self {
    :working_up_to(largest) => largest
    :max_whole(whole) => whole
    :sheets(count) => -count
    :denominator(_) | :skill(_) | :ignore(_) => 0
  }
}

// A change, and the length of the sheets once it's made.
pub data Suggestion { change: Change, length: Int }

// Whether it's true, and each change of its rank gives shorter sheets, or the same and is no
// smaller.
spec fn Suggestion.is_best(self, request: Request) -> Bool {
  opaque
  request.weighs(@change) and request.gives(@length, @change) and every other: Change {
    if request.weighs(other) and other.rank() == @change.rank() {
      any length: Int {
        request.gives(length, other)
          and (length < @length or (length == @length and other.extent() >= @change.extent()))
      }
    }
  }
}

// The length is 0 if there would be no sheets.
pub data Advice { length: Int, suggestions: List<Suggestion> }

pub fn Advice.of(request: Request) -> Advice {
  claim is_length(result.length, request.lesson, request.sheets, request.questions)

  // Each line is true, and makes the sheets longer. So there are none if the sheets are full.
  claim every line in result.suggestions {
    line.is_best(request) and result.length < line.length <= request.questions
  }

  // No line is missing: a change has one of its rank, unless it makes the sheets no longer.
  claim every change: Change {
    if request.weighs(change) {
      result.suggestions.any(line => line.change.rank() == change.rank())
        or any length: Int { request.gives(length, change) and length <= result.length }
    }
  }

  // The longest comes first, ties go by rank, and no rank has two lines.
  claim result.suggestions.all_distinct(line => line.change.rank())
  claim every at in 1..result.suggestions.size {
    (above, below) = (result.suggestions[at - 1], result.suggestions[at])
    above.length > below.length
      or (above.length == below.length and above.change.rank() < below.change.rank())
  }

  survey = Survey.of(request.lesson, with_every_change(request.lesson))
  length = pack.length_for(survey.counts(request.lesson), request.sheets, request.questions)
  helpful = best_of_each_rank(request, survey).filter(suggestion => suggestion.length > length)
  Advice { length, suggestions: helpful.sorted_by(suggestion => -suggestion.length) }
}

fn with_every_change(lesson: Lesson) -> Lesson {
  claim has_every_change(result, lesson)

  Lesson {
    skills: Set.of(Skill.all),
    focus: lesson.focus,
    denominators: lesson.denominators.union(Set.of(denominators_up_to(largest_added_denominator))),
    max_whole: largest_whole,
    ignored: Set.of(Mistake.all),
    working_denominators: lesson.working_denominators.union(
      Set.of(denominators_up_to(largest_denominator))
    ),
  }
}

spec fn has_every_change(widest: Lesson, lesson: Lesson) -> Bool {
  lesson.is_within(widest)
    and widest.max_whole == largest_whole
    and (every skill: Skill { widest.skills.has(skill) })
    and (every mistake: Mistake { widest.ignored.has(mistake) })
    and (every bottom in smallest_denominator..=largest_added_denominator {
      widest.denominators.has(bottom)
    })
    and (every bottom in smallest_denominator..=largest_denominator {
      widest.working_denominators.has(bottom)
    })
}

spec fn is_for(survey: Survey, request: Request) -> Bool {
  identical(survey.narrowest, request.lesson) and has_every_change(survey.widest, request.lesson)
}

fn denominators_up_to(largest: Denominator) -> List<Int> {
  claim every bottom: Int {
    result.has(bottom) == (smallest_denominator <= bottom <= largest)
  }

  List.filled_by(largest - smallest_denominator + 1, at => smallest_denominator + at)
}

fn best_of_each_rank(request: Request, survey: Survey) -> List<Suggestion> {
  proved require is_for(survey, request)
  claim every line in result { line.is_best(request) and line.length <= request.questions }
  claim every at, line in result {
    every earlier in 0..at { result[earlier].change.rank() < line.change.rank() }
  }

  claim every change: Change {
    if request.weighs(change) { result.any(line => line.change.rank() == change.rank()) }
  }

  adjustments: List<Suggestion> = [
    best(working_changes(), request, survey),
    best(whole_changes(request.lesson.max_whole), request, survey),
    best_sheets(request, survey),
  ]

  adjustments + additions().map(change => best([change], request, survey))
}

fn working_changes() -> List<Change> {
  claim result.size == largest_denominator - smallest_denominator + 1
    and every at, change in result {
      change is :working_up_to(largest) and largest == smallest_denominator + at
    }

  claim every largest: Denominator { result.has(:working_up_to(largest)) }

  denominators_up_to(largest_denominator).map(largest => :working_up_to(largest))
}

fn whole_changes(first: MaxWhole) -> List<Change> {
  claim result.size == largest_whole - first + 1
    and every at, change in result { change is :max_whole(whole) and whole == first + at }
  claim every whole: MaxWhole {
    if whole >= first { result.has(:max_whole(whole)) }
  } by {
    if whole >= first { prove result[whole - first] == :max_whole(whole) }
  }

  List.filled_by(largest_whole - first + 1, at => :max_whole(first + at))
}

// The changes that each have a line to themselves.
fn additions() -> List<Change> {
  claim every at, change in result {
    every earlier in 0..at { result[earlier].rank() < change.rank() }
  }

  claim every change: Change { result.has(change) == is_addition(change) }

  denominators_up_to(largest_added_denominator).map(bottom => Change.denominator(bottom))
    + Skill.all.map(skill => Change.skill(skill))
    + Mistake.all.map(mistake => Change.ignore(mistake))
}

spec fn is_addition(change: Change) -> Bool {
  change is :skill(_) | :ignore(_)
    or (change is :denominator(bottom) and bottom <= largest_added_denominator)
}

// Takes all the changes of one rank, smallest first.
fn best(changes: [Change], request: Request, survey: Survey) -> Suggestion {
  proved require is_for(survey, request), changes.size > 0
  proved require every change: Change {
    changes.has(change) == (request.weighs(change) and change.rank() == changes[0].rank())
  }

  proved require every at, change in changes {
    every earlier in 0..at { changes[earlier].extent() <= change.extent() }
  }

  claim result.is_best(request) and result.length <= request.questions
  claim result.change.rank() == changes[0].rank()

  weighed =
    changes.map(change => Suggestion { change, length: length_after(change, request, survey) })
  weighed.max_by(suggestion => suggestion.length) else panic("there's a change to weigh")
}

fn length_after(change: Change, request: Request, survey: Survey) -> Int {
  proved require is_for(survey, request), request.weighs(change)
  claim request.gives(result, change) and result <= request.questions

  changed = request.after(change)
  counts = survey.counts(changed.lesson)
  proof counts_give_length(counts, request, changed, change)
  pack.length_for(counts, changed.sheets, changed.questions)
}

// The most sheets that can be as long as a single one. There may be too many counts to try each.
fn best_sheets(request: Request, survey: Survey) -> Suggestion {
  proved require is_for(survey, request)
  claim result.is_best(request) and result.length <= request.questions
  claim result.change is :sheets(_)

  counts = survey.counts(request.lesson)
  longest = pack.length_for(counts, 1, request.questions)
  var low: Count = 1, high: Int = request.sheets
  while low < high {
    invariant 1 <= low <= high <= request.sheets  // The answer is from `low` to `high`.

    // `low` sheets reach the greatest length.
    invariant min(places(counts, low), request.questions) == longest

    // One more than `high` would be too many.
    invariant high == request.sheets or min(places(counts, high + 1), request.questions) != longest

    middle = high - (high - low) / 2
    if pack.length_for(counts, middle, request.questions) == longest {
      low = middle
    } else {
      high = middle - 1
    }
  }

  suggestion = Suggestion { change: :sheets(low), length: longest }
  proof last_longest_is_best(suggestion, low, counts, request)
  suggestion
}
