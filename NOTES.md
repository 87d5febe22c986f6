# Notes

## Rules that must always hold
1. Every line of a worked answer equals the question exactly.
2. No question needs a skill that I didn't choose, and every question practices the skill that I emphasized. No question has a denominator outside `--denominators`, and no line of its working has one outside both that and `--working-denominators`, apart from 1. Ignoring a mistake never lets in another skill or denominator.
3. No mistake that I haven't ignored gets a question right, on any line of its working, even if an ignored one gets it right too.
4. The worked key and the short key agree. A set number prints the same worksheets with either, and under each number they have the same finished answer. There, both name every ignored mistake that gets the question right, on any line, and no other. The children's worksheets show no sign of it.
5. No question appears twice, on one worksheet or on two of a run. If too few qualify, the sheets are shorter, and I'm told.
6. The worksheets match in difficulty, score for score, even if that shortens them, and each runs from easy to hard.
7. Nothing is printed unless Python's fractions module agrees with the values, on every line and for every mistake that I haven't ignored, and the pages read back as the questions, lines and named mistakes that were worked. A short key shows only the last line, but the values of all of them are still checked. If Python dies before its checks are done, even during the search, nothing is printed, I'm told that its check failed, and the exit code is 3. Where Stet's runtime ends the program by itself, its own exit code will do, and its stack trace may stay, so long as no pages are printed.
8. Advice is true and complete. `make` with a listed change prints sheets of exactly that length, whatever the set number, and no line that README.md calls for is missing.
9. No worksheet page has more than twenty questions, and every question is whole on one page.

## Other rules
Questions:
- A question has two numbers above zero, at least one fraction, and an answer above zero. Its fractions are proper, and they're in lowest terms unless it's a sum or a difference with one denominator, as in 4/8 − 1/8.
- A whole number plus a plain fraction, such as 3 + 1/2, isn't set, since it takes no work.
- In a product or a quotient, each number's top is at most 12 once it's improper, both before and after the divisor is flipped.
- Difficulty is a score for each skill that's needed, plus one for the size of the denominator or the product. A sheet draws as evenly as it can on all the scores.

Skills and working:
- The working goes in this order: rename to the lowest common denominator or write as fractions, borrow or flip, calculate, take out the wholes, simplify. Nothing is canceled before multiplying.
- Without `simplify` or `carry`, a question that would need it is left out, and isn't left half done.
- Borrowing counts as `borrow` whether it's from a plain whole number or from a mixed number's whole.
- Dividing needs `multiply` too, but `--focus multiply` sets no divisions.

Mistakes:
- A mistake counts only where the question, or a later line of its working, gives a chance to make it. So `wholes_ignored` rules out 3 − 2 1/4, since the wholes of 2 4/4 − 2 1/4 cancel, but not 1 − 1/4.
- If a mistake leaves a top that's too large to take away, both borrowing and taking the smaller from the larger are tried.
- In a product or a quotient with a plain whole number, `wholes_ignored` counts both keeping that number and dropping it, which leaves just the other number's fraction. So it gets 1 1/2 ÷ 3 and 1/2 ÷ 1 right.

Options:
- An option that's given twice takes its last value, so lists need commas. A list may be in any order, and an item that's in it twice counts once. An unknown name or an empty list is a wrong option.
- `--working-denominators` has the form and the refusals of `--denominators`, and the two lists may overlap.

Pages:
- A worksheet's question numbers run on over its pages, all aligned to the widest. A long key runs on, and the printer decides where it breaks.
- The "Check the working for:" line comes under the finished answer and starts under the equals signs, on either key. It moves neither the hints nor the equals signs, and stays one line however long it is.
- A short key has no blank lines between questions, and no line ends in a space. Each key is padded by itself, to its own longest question.

Advice:
- `advise` may suggest adding a denominator to `--denominators` that's already a working one, since the questions can then have it too. A suggested `--working-denominators` takes none from `--denominators` beyond 2 to N.
- Advice writes each name once, in the order of `skills` or `mistakes`. It writes each denominator once, rising, with three or more in a row as a range: `2,3,5` but `2-4,6`.
