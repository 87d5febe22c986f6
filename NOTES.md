# Notes

## Open questions
- **Who lists the mistaken methods?** SPEC.md says "a listed mistaken method" and gives no list. The program has a fixed one, and always applies all of it. It costs some familiar questions: tenths are never borrowed or carried, since "borrow ten" works for them, and 1 − 1/2 is out.
- **May two worksheets of one run share a question?** Taken as no. So asking for more worksheets can make each one shorter.
- **Does "emphasize" mean every question, or most?** Taken as every question.

## Rules that must always hold
1. Every line of a worked answer equals the question exactly.
2. No question needs a skill that I didn't choose, or a denominator that I didn't allow, and every question practices the skill that I emphasized.
3. No listed mistake gets a question right.
4. No question appears twice. If too few qualify, the sheets are shorter, and I'm told.
5. The worksheets match in difficulty, question for question, and each runs from easy to hard.
6. Nothing is printed unless Python's fractions module agrees with the values.
