import ./lesson { Denominator }
import ./options { Denominators }

expect as_ranges(Set.of([5, 3, 2])) == "2,3,5"
expect as_ranges(Set.of([6, 2, 4, 3])) == "2-4,6"
expect as_ranges(Set.of([100, 2, 99, 98, 11, 10])) == "2,10,11,98-100"

test "ranges read back as the same denominators, rising" (
  first: Denominator,
  rest: List<Denominator>,
) {
  var denominators = Set<Int>()
  for bottom in [first] + rest { denominators.add(bottom) }
  expect Denominators.read(as_ranges(denominators))
    == Denominators { list: denominators.keys().sorted() }
}
