# Notes

## Open questions
- Is rule 7's exit code needed even where Stet's runtime ends the program by itself? It exits with 2 if Python dies as the program starts, and with 101 if the helper that starts Python is killed while no check is under way. No pages are printed either way. Changing those codes would take a second process to watch the first, so they're left.

## Rules that must always hold
1. Every line of a worked answer equals the question exactly.
2. No question needs a skill that I didn't choose, and every question practices the skill that I emphasized. No question has a denominator outside `--denominators`, and no line of its working has one outside both that and `--working-denominators`, apart from 1. Ignoring a mistake never lets in another skill or denominator.
3. No mistake that I haven't ignored gets a question right, on any line of its working, even if an ignored one gets it right too.
4. Under each question, the key, worked or short, names every ignored mistake that gets it right, on any line, and no other. The children's worksheets show no sign of it.
5. No question appears twice, on one worksheet or on two of a run. If too few qualify, the sheets are shorter, and I'm told.
6. The worksheets match in difficulty, score for score, even if that shortens them, and each runs from easy to hard.
7. Nothing is printed unless Python's fractions module agrees with the values, on every line and for every mistake that I haven't ignored, and the pages read back as the questions, lines and named mistakes that were worked. A short key shows only the last line, but the values of all of them are still checked. If Python dies before its checks are done, even during the search, nothing is printed, I'm told that its check failed, and the exit code is 3.
8. Advice is true and complete. `make` with a listed change prints sheets of exactly that length, whatever the set number, and no line that README.md calls for is missing.
9. A set number prints the same worksheets with either key.
10. Each answer on a short key is the one that the worked key ends with, under the same number.
11. No worksheet page has more than twenty questions, and every question is whole on one page.

## Other rules
- A question has two numbers above zero, at least one fraction, and an answer above zero. Its fractions are proper.
- A question's fractions are in lowest terms, unless it's a sum or a difference with one denominator, as in 4/8 − 1/8.
- A whole number plus a plain fraction, such as 3 + 1/2, isn't set, since it takes no work.
- In a product or a quotient, each number's top is at most 12 once it's improper, and again once the divisor is flipped, to stay within the times tables. That limit doesn't cover bottoms or renaming, which only the two lists of denominators limit.
- The working goes in this order: rename to the lowest common denominator or write as fractions, borrow or flip, calculate, take out the wholes, simplify. Nothing is canceled before multiplying.
- Every answer is finished. So without `simplify` or `carry`, a question that would need it is left out, and isn't left half done.
- `mixed` is needed only for a mixed number in the question, so 5 − 2/3 takes just `subtract` and `borrow`.
- Borrowing from a mixed number's whole counts as `borrow`, as borrowing from a plain whole number does.
- Dividing needs `multiply` too, but `--focus multiply` sets no divisions.
- A mistake counts only where the question, or a later line of its working, gives a chance to make it. So `wholes_ignored` rules out 3 − 2 1/4, since the wholes of 2 4/4 − 2 1/4 cancel, but not 1 − 1/4.
- A mistake is one slip, with the rest done right. If it leaves a top that's too large to take away, both borrowing and taking the smaller from the larger are tried.
- Where a difference needs borrowing, `ten_borrowed` counts both before and after renaming. So it gets every such question right whose first fraction is in tenths.
- In a product or a quotient with a plain whole number, `wholes_ignored` counts both keeping that number and dropping it, which leaves just the other number's fraction. So it gets 1 1/2 ÷ 3 and 1/2 ÷ 1 right.
- `renamed_by_adding` counts with the lowest common denominator, and with the product of the bottoms. So it gets every difference of two unlike unit fractions right, such as 1/4 − 1/6.
- `--ignore-mistakes` takes any of the names that `mistakes` lists, in any order, and a name that's given twice counts once. An unknown name or an empty list is a wrong option.
- A question that's let in by ignoring a mistake, or by a working denominator, is scored, drawn and counted like any other.
- The key's "Check the working for:" line comes under the finished answer and starts under the equals signs, on either key. It moves neither the hints nor the equals signs. It names each mistake once, in the order of `mistakes`, and stays one line however long it is.
- A short key has no blank lines between questions, and no line ends in a space. Each key is padded by itself, to its own longest question.
- A sum or a product that's turned around is a repeat. Questions that only have the same value or answer aren't, and nor is one that's a line of another's working.
- Difficulty is a score for each skill that's needed, plus one for the size of the denominator or the product. A sheet draws as evenly as it can on all the scores. Sheets match by score alone, so their operations and answers may differ.
- A set number needs the same options, and the pages don't show them. A lesson keeps its questions, in their order, for as long as the same ones qualify.
- An option that's given twice takes its last value, so lists need commas.
- Each worksheet and each key starts a page. A worksheet's question numbers run on over its pages, all aligned to the widest. A long key runs on, and the printer decides where it breaks.
- A place on the sheets is filled only if every sheet can have a different question of that score. So a few qualifying questions may go unused, even when the sheets are short.
- `--working-denominators` has the form, the limits and the refusals of `--denominators`, and the lists may overlap.
- When `make` is short or empty, its message says how many questions qualify and why the sheets are short, and then points to `advise`.
- `advise` may suggest adding a denominator to `--denominators` that's already a working one, since the questions can then have it too.
- A suggested `--working-denominators` has my working denominators and all of 2 to N, and no others from `--denominators`.
- Advice writes each name once, in the order of `skills` or `mistakes`. It writes each denominator once, rising, with three or more in a row as a range: `2,3,5` but `2-4,6`.
