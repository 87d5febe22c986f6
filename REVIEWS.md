# Reviews

## 2027-01-07, at d2b8c11
I found no wrong line, answer or advice, and one minor bug in how a failure is reported.

### What I tried
- 400 random lessons, with both keys, and with their lists shuffled and repeated. I checked each line's value, the skills in the hints, the denominators, repeats, the padding and that the keys agree. All 853 lines of their advice gave the length that they promised.
- Odd and extreme values for the options, and 24 runs at once. An empty environment, an ASCII locale, a stray fractions.py in the folder, a link to the program, and a moved or missing main.foreign. Full, closed and cut-short output. Python paused for 40 s, and Python killed.
- Sizes: with `--denominators 2-100`, 600 sheets of 100 questions took 35 s, as did the slowest advice that I tried. With 2-24, 20,000 sheets of one question took 2 s. One sheet of 1.9 million questions took 194 s and 3 GB.

### Bugs
1. **Minor: if Python's process dies during its check, `make` panics.**
   - Input: the commands below, on Linux. The kill stands in for a crash or a lack of memory. I found no options that cause it by themselves.

         tmp/main make --focus mixed --sheets 1 --questions 30000 --seed 1 \
           --skills add,subtract,multiply,divide,mixed,related,unrelated,borrow,carry,improper,simplify > out &
         sleep 0.8; kill -9 $(cat /proc/$!/task/*/children); wait $!

   - Right answer: a message that nothing was printed, and exit code 3, which README.md gives for "Python's check fails".
   - What it did: it exited with 101, after `stopped: Panic at std/foreign.stet:193` and a stack trace. It printed no pages, so nothing unchecked got out.

### For the owner to decide
These follow README.md and NOTES.md, or look deliberate, but could hurt a teacher. The worst is first.

1. **A set number with other options gives a different key under the same title.** Print `make --skills subtract,borrow --focus borrow --seed 7`. Later, add `--sheets 1` to print just the first key. Both are headed "set 7, worksheet 1", but question 1 was 9 − 3/4 and is now 2 − 1/4. There's no warning, and the pages don't record the options, so the set number alone can't bring back a key. Should the key show its options?
2. **Ignoring the wholes gets some divisions right, if that includes a whole divisor.** `make --skills multiply,divide,improper,mixed,simplify --focus divide` can set 1 1/2 ÷ 3 = 1/2, 2 1/2 ÷ 5 = 1/2, 1 1/3 ÷ 4 = 1/3 and 2 2/3 ÷ 4 = 2/3. At least one was in 29 of the sets numbered 1 to 30. A child who drops both wholes and copies the fraction is marked right. `wholes_ignored` drops a plain whole number from a sum or a difference, but not from a product or a quotient. Your example for 1/2 ÷ 1 doesn't name that mistake either, so I haven't called it a bug. Should these be left out?
3. **The limit of 12 doesn't cover renaming, or bottoms.** `--skills subtract,related --focus related --denominators 25,100` can set 23/25 − 3/100, which takes 23 × 4. `--skills multiply --focus multiply --denominators 2,47 --working-denominators 94` can set 7/47 × 1/2. Should those stay within the times tables too?
4. **A long worksheet can break in the middle of a fraction.** With `--questions 30`, the tops of questions 25 and 26 are on line 66, and their bars on line 67. A printer with 66 lines to a page would part them. Should a long sheet have page breaks of its own?
5. **One question can be a line of another's working.** `--skills add,related --focus add --denominators 2,4 --sheets 1` has just two questions, 2/4 + 1/4 and 1/2 + 1/4. Is that a repeat?
6. **A list that's given twice loses its first value without a word.** `--denominators 2-6 --denominators 8` sets only eighths. Advice relies on the last value winning, so refusing this would have a cost.
