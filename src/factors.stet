// Common factors and multiples, for claims.
part proofs/factors

pub spec fn lowest_common_multiple(a: Int, b: Int) -> Int {
  claim result >= 1
  claim if a >= 1 and b >= 1 { result % a == 0 and result % b == 0 }

  if a < 1 or b < 1 { 1 } else { a / greatest_common_factor(a, b) * b }
}

// Euclid's algorithm, since std's gcd doesn't take a claim's unlimited numbers.
pub spec fn greatest_common_factor(a: Int, b: Int) -> Int {
  decreases max(a, 0)
  claim result >= 1
  claim if a >= 0 and b >= 1 { a % result == 0 and b % result == 0 }

  if a <= 0 or b <= 0 { max(b, 1) } else { greatest_common_factor(b % a, a) }
}
