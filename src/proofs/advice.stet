// The lemmas behind the claims about advice.
part of advice

proof fn counts_give_length(counts: List<Int>, request: Request, changed: Request, change: Change) {
  require request.becomes(changed, change), are_counts(counts, changed.lesson)
  claim request.gives(min(places(counts, changed.sheets), request.questions), change)

  spec length = min(places(counts, changed.sheets), request.questions)
  prove every other: Request {
    if request.becomes(other, change) {
      is_length(length, other.lesson, other.sheets, other.questions)
    }
  } by {
    if request.becomes(other, change) {
      counting.same_choices_count_the_same(counts, changed.lesson, other.lesson)
    }
  }
}

proof fn last_longest_is_best(
  suggestion: Suggestion,
  sheets: Count,
  counts: List<Int>,
  request: Request,
) {
  spec longest = min(places(counts, 1), request.questions)

  require are_counts(counts, request.lesson), sheets <= request.sheets
  require suggestion.change == :sheets(sheets), suggestion.length == longest
  require min(places(counts, sheets), request.questions) == longest
  require sheets == request.sheets or min(places(counts, sheets + 1), request.questions) != longest

  claim suggestion.is_best(request)

  counts_give_length(counts, request, Request { ..request, sheets }, :sheets(sheets))

  prove every other: Change {
    if request.weighs(other) and other is :sheets(_) {
      any length: Int {
        request.gives(length, other)
          and (length < longest or (length == longest and other.extent() >= -sheets))
      }
    }
  } by {
    if other is :sheets(count) {
      counts_give_length(counts, request, Request { ..request, sheets: count }, other)
      more_sheets_are_no_longer(counts, 1, count)
      if count > sheets { more_sheets_are_no_longer(counts, sheets + 1, count) }
    }
  }
}

proof fn more_sheets_are_no_longer(counts: [Int], fewer: Int, more: Int) {
  require 1 <= fewer <= more, every count in counts { count >= 0 }
  claim 0 <= places(counts, more) <= places(counts, fewer)
}
