# Notes

## Open questions
- **Who lists the mistaken methods?** SPEC.md says "a listed mistaken method" and gives no list. The program has a fixed one, and always applies all of it. It costs some familiar questions: tenths are never borrowed or carried, since "borrow ten" works for them, and 1 − 1/2, 3 − 2 1/4, 1/3 ÷ 2 and 1 ÷ 1/4 are out.
- **May two worksheets of one run share a question?** Taken as no. So asking for more worksheets can make each one shorter.
- **Must the worksheets match exactly?** Taken as yes, score for score, even if that shortens them while enough questions qualify. `--skills subtract,borrow --focus borrow` has 148, but `--sheets 7` gives 19 on each, and `--sheets 53 --questions 1` gives nothing. Letting the scores in a place differ by one would fill more.
- **Should the numbers be allowed to grow?** SPEC.md sets no limit. Wholes stop at 9 and multiplied tops at 12, so 10 − 2/3 and 2 ÷ 1/100 are never set. Larger ones could be a skill to choose.
- **Does "emphasize" mean every question, or most?** Taken as every question.

## Rules that must always hold
1. Every line of a worked answer equals the question exactly.
2. No question needs a skill that I didn't choose, or a denominator that I didn't allow, and every question practices the skill that I emphasized.
3. No listed mistake gets a question right, whichever line of the working it's made on.
4. No question appears twice. If too few qualify, the sheets are shorter, and I'm told.
5. The worksheets match in difficulty, question for question, and each runs from easy to hard.
6. Nothing is printed unless Python's fractions module agrees with the values, and the pages read back as the questions and lines that were worked.

## Other rules
- A question has two numbers above zero, at least one fraction, and an answer above zero. Its fractions are proper.
- A question's fractions are in lowest terms, unless it's a sum or a difference with one denominator, as in 4/8 − 1/8.
- A whole number plus a plain fraction, such as 3 + 1/2, isn't set, since it takes no work.
- In a product or a quotient, each number's top is at most 12 once it's improper, and again once the divisor is flipped, to stay within the times tables. Bottoms are limited only by `--denominators`.
- The working goes in this order: rename to the lowest common denominator or write as fractions, borrow or flip, calculate, take out the wholes, simplify. Nothing is canceled before multiplying.
- Every answer is finished. So without `simplify` or `carry`, a question that would need it is left out, and isn't left half done.
- `mixed` is needed only for a mixed number in the question, so 5 − 2/3 takes just `subtract` and `borrow`.
- Dividing needs `multiply` too, but `--focus multiply` sets no divisions.
- A mistake counts only where the question, or a later line of its working, gives a chance to make it. So 3 − 2 1/4 is out, since the wholes of 2 4/4 − 2 1/4 can be ignored, but 1 − 1/4 stays.
- A mistake is one slip, with the rest done right. If it leaves a top that's too large to take away, both borrowing and taking the smaller from the larger are tried.
- A sum or a product that's turned around is a repeat. Questions that only have the same value or answer aren't.
- Difficulty is a score for each skill that's needed, plus one for the size of the denominator or the product. A sheet draws as evenly as it can on all the scores.
- An option that's given twice takes its last value, so lists need commas.
- Each worksheet and each key starts a page. A long one runs on, and the printer decides where it breaks.
- A place on the sheets is filled only if every sheet can have a different question of that score. So a few qualifying questions may go unused, even when the sheets are short.
