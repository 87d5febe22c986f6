// A second opinion on the values, from Python's fractions module. checker.py answers the port.
import glue

// A question with its worked lines and its mistaken answers, as text, so that what's checked is
// what the key prints.
pub data Entry { question: Text, lines: List<Text>, mistaken: List<Text> }

pub port Checker {
  // Describes each line that doesn't equal its question, and each mistaken answer that does.
  find_faults(entries: [Entry]) readonly -> List<Text> fails glue.LibraryError
}
