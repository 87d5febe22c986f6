# Fraction Worksheet Maker
Prints fraction worksheets that need only the skills a class has learned. Each has a worked answer key, and no question that a listed mistake gets right by luck.

Build it with `stet build`, which needs Python 3.11 or later and a C compiler. That writes tmp/main, and the folder tmp/main.foreign that has to stay beside it.

    tmp/main skills      # the skills to choose from
    tmp/main mistakes    # the mistaken methods
    tmp/main make --skills subtract,borrow --focus borrow > borrowing.txt
    tmp/main make --skills subtract,borrow,mixed,simplify --focus borrow --denominators 2-6,8 --sheets 2 --questions 10

The first `make` gives three sheets of twenty questions such as 5 − 2/3. Adding `mixed` brings in ones such as 4 1/5 − 1 3/5. The output is UTF-8 text for a fixed-width font, with a form feed between pages: all the worksheets, and then their keys. A key reads like this:

    1)    9 − 2/3
        = 8 3/3 − 2/3     borrow one whole
        = 8 1/3           subtract

| Option | Meaning | Default |
|-|-|-|
| `--skills` | All that the class has learned, including the operations | required |
| `--focus` | The one of those that every question practices | required |
| `--questions` | Questions on each sheet | 20 |
| `--sheets` | Worksheets, which share no question | 3 |
| `--denominators` | Those allowed anywhere in the working, from 2 to 100 | 2-6,8,10,12 |
| `--max-whole` | The largest whole number in a question, from 1 to 9 | 9 |
| `--seed` | A set number from a sheet's title. With the same options, it prints that set again | random |

If too few questions qualify, the sheets are shorter, and a message on standard error says why. The exit code is 1 if they would be empty, 2 for a wrong option, and 3 if Python's check fails or the output can't be written.

Every candidate is tried. That takes about a tenth of a second with the default denominators, and about 25 seconds with every skill and `--denominators 2-100`.

## How far you can rely on it
**Proved,** for the questions that are handed to the page layout:
- Every line of a worked answer equals the question exactly, and the last is a number in lowest terms with no whole left in its fraction.
- Every question needs the emphasized skill, and none that you didn't choose. The skills are the ones that the question's own numbers call for. The exception is `simplify`, which goes by the label on a step, and that labeling is only tested.
- No line has a denominator that you didn't allow, apart from 1.
- None of the answers worked out for a listed mistake equals the right one. That those are the answers a child would get is only tested.
- Each question has the same difficulty score as the one in its place on the other sheets, and the scores never fall along a sheet. The scoring itself is a judgment, with a few tests.

**Checked on every run,** and nothing is printed otherwise:
- Python's fractions module reads each line as the key prints it, and finds that it equals the question and that no mistaken answer does.
- No question appears twice.

**Only tested:** that a sheet is as long as it can be, reading the options, and the layout. test/model.py compares what the program prints with a separate model in Python, for 132 lessons.
