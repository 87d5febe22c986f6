# Reviews

## 2027-01-07, at d2b8c11
I found no wrong line, answer or advice, and one minor bug in how a failure is reported.

### What I tried
- 400 random lessons, with both keys, and with their lists shuffled and repeated. I checked each line's value, the skills in the hints, the denominators, repeats, the padding and that the keys agree. All 853 lines of their advice gave the length that they promised.
- Odd and extreme values for the options, and 24 runs at once. An empty environment, an ASCII locale, a stray fractions.py in the folder, a link to the program, and a moved or missing main.foreign. Full, closed and cut-short output. Python paused for 40 s, and Python killed.
- Sizes: with `--denominators 2-100`, 600 sheets of 100 questions took 35 s, as did the slowest advice that I tried. With 2-24, 20,000 sheets of one question took 2 s. One sheet of 1.9 million questions took 194 s and 3 GB.

### Bugs
1. **Minor: if Python's process dies during its check, `make` panics.**
   - Input: the commands below, on Linux. The kill stands in for a crash or a lack of memory. I found no options that cause it by themselves.

         tmp/main make --focus mixed --sheets 1 --questions 30000 --seed 1 \
           --skills add,subtract,multiply,divide,mixed,related,unrelated,borrow,carry,improper,simplify > out &
         sleep 0.8; kill -9 $(cat /proc/$!/task/*/children); wait $!

   - Right answer: a message that nothing was printed, and exit code 3, which README.md gives for "Python's check fails".
   - What it did: it exited with 101, after `stopped: Panic at std/foreign.stet:193` and a stack trace. It printed no pages, so nothing unchecked got out.

### For the owner to decide
These follow README.md and NOTES.md, or look deliberate, but could hurt a teacher. The worst is first.

1. **A set number with other options gives a different key under the same title.** Print `make --skills subtract,borrow --focus borrow --seed 7`. Later, add `--sheets 1` to print just the first key. Both are headed "set 7, worksheet 1", but question 1 was 9 − 3/4 and is now 2 − 1/4. There's no warning, and the pages don't record the options, so the set number alone can't bring back a key. Should the key show its options?
2. **Ignoring the wholes gets some divisions right, if that includes a whole divisor.** `make --skills multiply,divide,improper,mixed,simplify --focus divide` can set 1 1/2 ÷ 3 = 1/2, 2 1/2 ÷ 5 = 1/2, 1 1/3 ÷ 4 = 1/3 and 2 2/3 ÷ 4 = 2/3. At least one was in 29 of the sets numbered 1 to 30. A child who drops both wholes and copies the fraction is marked right. `wholes_ignored` drops a plain whole number from a sum or a difference, but not from a product or a quotient. Your example for 1/2 ÷ 1 doesn't name that mistake either, so I haven't called it a bug. Should these be left out?
3. **The limit of 12 doesn't cover renaming, or bottoms.** `--skills subtract,related --focus related --denominators 25,100` can set 23/25 − 3/100, which takes 23 × 4. `--skills multiply --focus multiply --denominators 2,47 --working-denominators 94` can set 7/47 × 1/2. Should those stay within the times tables too?
4. **A long worksheet can break in the middle of a fraction.** With `--questions 30`, the tops of questions 25 and 26 are on line 66, and their bars on line 67. A printer with 66 lines to a page would part them. Should a long sheet have page breaks of its own?
5. **One question can be a line of another's working.** `--skills add,related --focus add --denominators 2,4 --sheets 1` has just two questions, 2/4 + 1/4 and 1/2 + 1/4. Is that a repeat?
6. **A list that's given twice loses its first value without a word.** `--denominators 2-6 --denominators 8` sets only eighths. Advice relies on the last value winning, so refusing this would have a cost.

## 2027-01-07, at 4b23dbf
I looked where the review above didn't, and found no new bug. The code hasn't changed, so its bug and its questions are still open.

### What I tried
- The listed mistakes, read from their descriptions and made in other orders than the key's, such as borrowing before renaming. I tried those on all 65,376 questions that qualify with every skill, the default denominators and `--working-denominators 2-100`.
- What the sheets hold, for 30 to 100 set numbers in each of about a dozen lessons: the mix of operations, repeated answers, and borrowing from a plain whole number. In another lesson, 2,000 set numbers all gave different sets, and no sheet favored a question.
- A checker.py that's cut short, one that's changed to disagree, and a missing interpreter. Each stopped `make`, with exit code 2 or 3 and no pages. Deleting the program and main.foreign during a run didn't change its pages.
- Ctrl-C and three other signals during `make` and `advise`, which ended at once and left no Python running. A terminal, a reader that waited 65 s on a nonblocking pipe, closed input and standard error, one core, 16 open files, Python's own variables, and folder names with spaces, quotes or bytes that aren't UTF-8.
- The owner's 22 cases, and README.md's times. With the default denominators, advice took at most 0.4 s for each focus. With 2-100, `advise --skills mixed --focus mixed --max-whole 1` took 45 s, against 34 s for the widest `make`.

### For the owner to decide
These follow README.md and NOTES.md, but could hurt a teacher. The worst is first.

1. **A child who borrows ten before renaming gets some questions right.**
   - `make --skills subtract,borrow,mixed,related --focus borrow --denominators 10,20 --seed 1` sets 4 1/10 − 2 13/20, as question 14 of worksheet 1. Borrowing ten gives 3 11/10 − 2 13/20, and with the rest done right that's the key's 1 9/20. `ten_borrowed` is tried only after renaming, as the key works. Ignoring it adds no "Check the working for" line to this question either.
   - It happens whenever a child borrows for tenths and the common denominator isn't 10. That was 10 of the 60 questions, on average, in sets 1 to 30 of this lesson, and 11 with `--denominators 10,100`. The default denominators have none, until working denominators such as 20 or 30 are added.
   - I haven't called it a bug, since your example of advice counts these questions. Its line `9 with --denominators 3,5,10` would say 7 without them. Should they be left out?
2. **A child who renames by adding, to the product of the bottoms, gets some differences right.** `--skills subtract,unrelated --focus unrelated --sheets 1` sets 1/4 − 1/6. Adding to reach twenty-fourths gives 21/24 − 19/24 = 2/24, which is right. That's so for any difference of two unit fractions, and for 7 of the 30 questions that qualify for `--skills subtract,related --focus related`. `renamed_by_adding` is tried only with the lowest common denominator. Should it be tried with the product too?
3. **Sheets that match score for score can be quite unlike.** With `make --skills add,carry --focus carry --seed 18`, the answer is 1 for nine of the twelve questions on worksheet 1, and for just one on worksheet 2. With `--skills add,subtract,mixed --focus mixed --seed 47`, worksheet 1 has 16 sums and 4 differences, and worksheet 2 has 6 and 14. These were the widest gaps that I saw. Should the sheets also match in their operations, and in answers that are whole?
4. **Once a class knows `mixed`, most borrowing questions don't start with a plain whole number.** README.md's `--skills subtract,borrow,mixed,simplify --focus borrow` averages 8 such questions in 20 with the other options at their defaults. To get twenty, a teacher has to leave `mixed` out, and then loses 8 − 5 1/4 as well. Is that what the spec's "borrowing from a whole number" means?
