// What a teacher is promised of any candidate.
part of candidates

// No skill covers long multiplication, so no line of a key may multiply a top past the times
// tables.
pub proof fn times_tables_are_enough(working: Working, max_whole: Int) {
  require is_candidate(working.question, max_whole)
  claim every line in working.calculations() {
    if line.operation == :multiply {
      of_number(line.left).top <= 12 and of_number(line.right).top <= 12
    }
  }
}
