// The lemmas about common factors and multiples.
part of factors

pub proof fn gcd_is_greatest_common_factor(a: Int, b: Int) {
  require 0 <= a <= Int.max_value(), 1 <= b <= Int.max_value()
  claim a.gcd(b) == greatest_common_factor(a, b)
}

pub proof fn lowest_common_multiple_is_symmetric(a: Int, b: Int) {
  require a >= 1, b >= 1
  claim lowest_common_multiple(a, b) == lowest_common_multiple(b, a)

  no_common_multiple_is_lower(a, b, lowest_common_multiple(b, a))
}

pub proof fn no_common_multiple_is_lower(a: Int, b: Int, n: Int) {
  require a >= 1, b >= 1, n >= 1, n % a == 0, n % b == 0
  claim n >= lowest_common_multiple(a, b)

  spec factor = greatest_common_factor(a, b)
  spec times = multiple_of_factor(a, b, n / b, n / a)
  euclid_keeps_multiples(a, b, n, a * b, n / b, n / a)
  prove times >= 1
  prove a * b == lowest_common_multiple(a, b) * factor
  prove n * factor >= a * b
}

// If m goes x times into n × a and y times into n × b, this is how often it goes into n times their
// greatest common factor.
spec fn multiple_of_factor(a: Int, b: Int, x: Int, y: Int) -> Int {
  decreases max(a, 0)

  if a <= 0 or b <= 0 { y } else { multiple_of_factor(b % a, a, y - b / a * x, x) }
}

proof fn euclid_keeps_multiples(a: Int, b: Int, n: Int, m: Int, x: Int, y: Int) {
  require a >= 0, b >= 1, n * a == x * m, n * b == y * m
  decreases a
  claim n * greatest_common_factor(a, b) == multiple_of_factor(a, b, x, y) * m

  if a > 0 { euclid_keeps_multiples(b % a, a, n, m, y - b / a * x, x) }
}
