# Fraction Worksheet Maker
This program prints fraction worksheets for a primary class, each with its answer key. You say which skills the class has learned and which one to practice. It sets only questions that need no other skill, and leaves out any that a common mistake would get right by luck.

## A first worksheet
Build the program with `stet build`, which needs Python 3.11 or later and a C compiler. That writes tmp/main, and the folder tmp/main.foreign that has to stay beside it. Then ask for four questions on borrowing:

    tmp/main make --skills subtract,borrow --focus borrow --sheets 1 --questions 4 --seed 7

It prints this worksheet:

    Fractions: set 7, worksheet 1

    Name: ______________________________


               1                                       1
    1)   9  −  ─  =                         2)   1  −  ─  =
               4                                       5


               1                                        7
    3)   9  −  ─  =                         4)   4  −  ──  =
               8                                       12

Its key follows on a new page:

    Fractions: set 7, worksheet 1, answer key

    1)    9 − 1/4
        = 8 4/4 − 1/4     borrow one whole
        = 8 3/4           subtract

    2)    1 − 1/5
        = 5/5 − 1/5       borrow one whole
        = 4/5             subtract

    3)    9 − 1/8
        = 8 8/8 − 1/8     borrow one whole
        = 8 7/8           subtract

    4)    4 − 7/12
        = 3 12/12 − 7/12  borrow one whole
        = 3 5/12          subtract

The 7 is the set number. Leave out `--seed`, and you get a new set, with its number in the title.

## Making worksheets for a class
Only `--skills` and `--focus` are needed. This saves three matching sheets of twenty questions, with their keys, to a file that you can print:

    tmp/main make --skills subtract,borrow --focus borrow > borrowing.txt

`tmp/main skills` lists the skills to choose from. Adding `mixed` to these two, for instance, brings in questions such as 4 1/5 − 1 3/5. `tmp/main mistakes` lists the mistakes that the questions are tried against.

The output is UTF-8 text for a fixed-width font, with a form feed between pages. All the worksheets come first, and then their keys, and each starts a page. After every twenty questions, a worksheet goes on to a new page, with the same title and name line.

| Option | Meaning | Default |
|-|-|-|
| `--skills` | All that the class has learned, including the operations | required |
| `--focus` | The one of those that every question practices | required |
| `--questions` | Questions on each sheet | 20 |
| `--sheets` | Worksheets, which share no question | 3 |
| `--denominators` | Those allowed in a question and anywhere in its working, from 2 to 100 | 2-6,8,10,12 |
| `--working-denominators` | Those also allowed on every line after the question, including a flipped divisor and the answer, from 2 to 100 | none |
| `--max-whole` | The largest whole number in a question, from 1 to 9 | 9 |
| `--ignore-mistakes` | Names from `mistakes`, with commas between them, that rule no question out | none |
| `--key` | `worked` for every step, or `short` for just the answers | worked |
| `--seed` | A set number from a sheet's title. With the same options and the same version of the program, it prints that set again | random |

The pages don't show your options, so keep your command if you may want to print a set again. With other options, the same set number may give other questions.

If too few questions qualify, the sheets are shorter. A message on standard error then says how many qualify and why that isn't enough, and points to `advise`, which "Filling a short lesson" explains.

The program tries every possible question. That takes about a tenth of a second with the default denominators, and up to about half a minute with every skill and `--denominators 2-100`.

## A short key for marking
`--key short` puts each question on one line with its finished answer, so that you can lay the key beside a child's sheet and read straight down:

    tmp/main make --skills subtract,borrow --focus borrow --sheets 1 --questions 4 --seed 7 --key short

Its key is:

    Fractions: set 7, worksheet 1, answer key

    1)  9 − 1/4  = 8 3/4
    2)  1 − 1/5  = 4/5
    3)  9 − 1/8  = 8 7/8
    4)  4 − 7/12 = 3 5/12

A set number prints the same worksheets with either key. So for a child who's stuck, run the command again with the sheet's set number as `--seed`, and `--key worked`.

## Filling a short lesson
With the defaults, a lesson on multiplying has one question on each sheet, since a product such as 2/3 × 4/5 needs fifteenths:

    $ tmp/main make --skills multiply --focus multiply > products.txt
    worksheets: each sheet has 1 question, not 20. Only 7 questions qualify, and the 3 sheets have to match without sharing any. Run `worksheets advise` with the same options to see what would help.

    $ tmp/main advise --skills multiply --focus multiply
    Questions on each sheet: 1 of 20
    20 with --working-denominators 2-36
    7 with --sheets 1
    6 with --skills multiply,improper
    3 with --skills multiply,simplify
    2 with --denominators 2-6,8-10,12
    2 with --ignore-mistakes wrong_operation

Each line has an option's whole new value, so put the one that you like at the end of your command:

    $ tmp/main make --skills multiply --focus multiply --working-denominators 2-36 > products.txt

Now 67 questions qualify, and all three sheets are full. Fifteenths are in the answers, and never in the questions.

`advise` takes the options of `make`, and `--seed` and `--key` have no effect. It prints no questions, and exits with 0 even if none qualifies. Its first line gives the length of the sheets that `make` would print, or 0 if it would print none, and then `--questions`. If the sheets are short, it weighs these changes, each one alone:

1. Adding all of 2 to N to your working denominators, for N up to 100.
2. Raising `--max-whole`.
3. Lowering `--sheets`.
4. Adding one denominator from 2 to 12 to `--denominators`, smallest first.
5. Adding one skill, in the order of `skills`.
6. Ignoring one more mistake, in the order of `mistakes`.

Each of the first three gives one line at most: the smallest change that reaches the greatest length it can, which never counts past `--questions`. The last three give a line for each denominator, skill or mistake. A change is listed only if it makes the sheets longer. The longest comes first, and ties keep the order above. If there are none, the second line is `No single change helps.`

Advice takes under half a second with the default denominators, and at most about as long as the widest `make`.

## Ignoring a mistake
Some lessons can't avoid a mistake. In tenths, "borrows ten" gets every borrowing question right, so there are none unless you ignore it:

    tmp/main make --skills subtract,borrow --focus borrow --denominators 10 --ignore-mistakes ten_borrowed --sheets 1 --questions 1 --seed 1

Then 35 questions qualify. Every other mistake still counts, so 9 − 9/10 stays out, since multiplying also gives its answer. Where an ignored mistake gets a question right, the key tells you to read the child's working, and the worksheet shows no sign of it:

    1)    4 − 9/10
        = 3 10/10 − 9/10  borrow one whole
        = 3 1/10          subtract
        Check the working for: ten_borrowed

With `--key short`, it tells you too, on an extra line:

    1)  4 − 9/10 = 3 1/10
                 Check the working for: ten_borrowed

## How far you can rely on it
These are the main promises. Each is proved, which means that it holds for every lesson and every set number, and not just for those that were tried.
- **The answers are right.** Every line of a worked answer equals the question exactly.
- **Your class can do the questions.** Each practices the skill that you emphasized, and needs no skill or denominator that you didn't choose.
- **A listed mistake doesn't earn a tick.** None gets a question right unless you've ignored it, and then it's named for you to check.
- **No question comes twice.** If too few qualify, the sheets are shorter, and you're told.
- **The sheets match.** They have the same difficulty scores, question for question, and run from easy to hard.
- **Advice is true.** A change that it lists gives sheets of just the length that it says.

Reading your options, laying out the pages and wording the messages are only tested. As a safeguard, Python checks the arithmetic and reads the pages back before anything is printed.

### The limits
- The promises about mistakes cover one mistake at a time, made in just the way that src/luck.stet spells out. Whether children make it in that way is a judgment.
- Mistakes are tried in the key's order of working, and a child who renames is taken to use the lowest common denominator. There are two additions: `ten_borrowed` is also tried before renaming, and `renamed_by_adding` also with the product of the bottoms. No other order of working or common denominator is tried, so a mistake that's made in one may still get a question right.
- The scoring of difficulty is a judgment too. Sheets match by score alone, so one may have more sums than another, or more answers that are whole numbers.
- The proofs start once the options have been read. They stop at the questions, lines and advice that are handed on to be laid out and worded. They're about runs that finish, so they don't rule out a crash, as from running out of memory.

### What's proved of the sheets
- Every line of a worked answer equals the question exactly. The last is a number in lowest terms, with no whole left in its fraction.
- Every question needs the emphasized skill, and none that you didn't choose. `mixed` counts only for the question itself, so a class without it can still meet mixed numbers in the working and the answer.
- A sum or a difference is worked in the lowest common denominator, and a fraction is reduced only on a `simplify` step.
- No question has a denominator outside `--denominators`, or a whole number above `--max-whole`. Apart from 1, every denominator in its working is in `--denominators` or `--working-denominators`.
- A line with a × sign multiplies no top above 12, even after a divisor is flipped. That limit doesn't cover bottoms, or renaming, as from 23/25 to 92/100.
- No listed mistake that you haven't ignored gets a question right, whether it's made on the question or on a later line of its working.
- The mistakes to check for under a question are just the ignored ones that get it right, on any line. Each comes once, in the order of `mistakes`.
- Ignoring a mistake lets in only questions that it gets right, and never a skill or a denominator that you didn't choose. Every question that qualified before still does.
- No question appears twice in a run, even as a sum or a product that's turned around. Questions that are written differently, such as 1/2 + 1/4 and 2/4 + 1/4, aren't repeats, even if one is a line of the other's working.
- Each question has the same difficulty score as the one in its place on the other sheets, and the scores never fall along a sheet.
- You get the number of sheets that you asked for, with no more questions than you asked for. They're shorter, or there are none, only if the unused questions can't give every sheet one more of the same score. No question that the rules in NOTES.md allow is overlooked.
- You get a message on standard error if the sheets are short or `make` gives up, and no warning if they're full.

### What's proved of advice
- The first length is that of the sheets that `make` would print, and each other length is what it would print with the listed change, whatever the set number. Python's check still has to pass.
- Each listed change makes the sheets longer, and no line that "Filling a short lesson" calls for is missing or repeated. A line for working denominators, `--max-whole` or `--sheets` has the smallest change that reaches the greatest length.
- The longest comes first, and ties keep the order that's given there.

### What's checked on every run
Python makes these checks each time that `make` has pages to print. Its own code is only tested.
- The fractions module finds that each line of the working equals the question, even if the key is short, and that no mistaken answer does, apart from those of the mistakes that you ignored. It's given the mistaken answers, and doesn't work them out.
- Python reads the finished pages back, stacked fractions included. Each question has to be the one that the proofs cover, under the same number on the worksheet and on its key, and the key has to have exactly its mistakes to check for. A worked key has to have all its lines, and a short key just the last.
- No page of a worksheet has more than twenty questions, and each question is whole on one page.

It's proved that `make` prints the pages that passed these checks, for the key that you chose, and nothing else. It's also proved that Python is sent every line, and every answer of each mistake that isn't ignored. Writing those out as text for Python is only tested.

### What's only tested
- Reading the options is only tested.
- It's tested that a set number with the same options prints the same set again, and that either key gives the same worksheets, messages and exit code.
- The scoring of difficulty is tested, as is that a sheet draws evenly on the scores and fairly on the questions.
- So are the order of the steps before the answer, the hints beside them, and the spacing of the pages. That includes that a worksheet's pages are full and begin alike, and where the "Check the working for" line starts.
- So is the wording of the messages, with their count of the questions that qualify.
- So is the wording of advice, including that each option as it's written makes just the change that was weighed, and that `--key` doesn't change it. How long advice takes is tested too.
- It's tested that Python's death gives exit code 3 and its message.

## If something goes wrong
A message on standard error says what happened. The exit code is 1 if the sheets would be empty, 2 for a wrong option or a missing main.foreign, and 3 if Python's check fails or the output can't be written.

Python's check also fails if Python dies before it's done. If that's in the middle of a check, Stet's runtime logs a stack trace above the message. Where the runtime ends the program by itself, the exit code is its own: 2 if Python dies as the program starts, and 101 if the helper process that starts Python is killed while no check is under way. However Python dies, no pages are printed.

## For a programmer
Run `stet prove --thorough` and then `stet test --thorough --scripts` before you land a change. NOTES.md has the rules to keep.

- Each module in src has its code, its claims and the terms that they use, and its tests are beside it. src/main.stet is the place to start.
- src/promises has the promises to a teacher that aren't a claim on one function or type. src/proofs has the lemmas, which are only steps toward the claims and the promises.
- src/commands has the tests of whole commands, by subject, and src/golden has the pages and lists that they expect.
- test/model.py compares what the program prints with a separate model in Python, for 243 lessons, of which 78 ignore mistakes and 66 have working denominators. Each is printed with both keys. test/python_dies.py kills the real Python, during the search and during the check.
- slow/largest_ignoring.sh runs the widest search with all sixteen mistakes ignored, and slow/largest_advice.sh times advice on it. slow/advice.py compares the advice on 60 lessons with what `make` prints for every change. Run those three by hand in an empty folder, with the built program's full path in `PROGRAM`.

src/luck.stet, the other spec functions, test/model.py and the plain model in src/advice.tests look like the code that they check. Keep them apart from it, or one slip would change both.
