// A second opinion from Python, on the values and on the pages. checker.py answers the port.
// printable.stet decides what to ask and what passes, and checker_process.stet notices its death.
import glue
import ./mistakes { Mistake }
import ./numbers { Calculation, Line }

// A question with its worked lines and its mistaken answers, as text, so that what's checked is
// what the key prints.
pub data Entry { question: Text, lines: List<Text>, mistaken: List<Text> }

// What the pages say, in the order of their numbers.
pub data Reading {
  worksheets: List<List<Calculation>>,
  keys: List<List<Solution>>,
  page_lengths: List<Int>,  // the number of questions on each page of the worksheets
}

// A short key has just one line for each question, which is its answer.
pub data Solution { question: Calculation, lines: List<Line>, to_check_for: List<Mistake> }

pub port Checker {
  // Stays the same while one Python process lasts, and differs from one to the next.
  identity() readonly -> Text fails glue.LibraryError

  // Describes each line that doesn't equal its question, and each mistaken answer that does.
  find_faults(entries: [Entry]) readonly -> List<Text> fails glue.LibraryError

  // Reads the pages as a child or a teacher would, with no knowledge of what they should say. It
  // fails if they're misnumbered, or if a top or a bottom is out of line with its bar, or on
  // another page.
  read_back(pages: Str) readonly -> Reading fails glue.LibraryError
}
