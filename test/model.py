#!/usr/bin/env python3
"""Compares what the built program prints with a slow, plain model that shares none of its code."""
import itertools
import math
import operator
import os
import random
import re
import subprocess
from collections import Counter, namedtuple
from concurrent.futures import ThreadPoolExecutor
from fractions import Fraction
from functools import cache

OPERATIONS = {"+": operator.add, "−": operator.sub, "×": operator.mul, "÷": operator.truediv}
SKILLS = "add subtract multiply divide mixed related unrelated borrow carry improper simplify".split()
MISTAKES = """bottoms_combined bottoms_multiplied tops_unchanged larger_bottom_kept renamed_by_adding wholes_ignored
    smaller_from_larger borrowed_and_turned whole_not_reduced ten_borrowed ten_carried bottom_kept parts_multiplied
    whole_added_to_top first_flipped wrong_operation""".split()

EFFORTS = dict(zip(SKILLS, [1, 1, 1, 2, 2, 2, 4, 3, 2, 2, 2]))
HINTS = {
    "add": "add",
    "subtract": "subtract",
    "multiply": "multiply",
    "flip the divisor": "divide",
    "rename one fraction": "related",
    "rename both fractions": "unrelated",
    "borrow one whole": "borrow",
    "take out the wholes": "carry",
    "write as fractions": "improper",
    "simplify": "simplify",
}
STEP_ORDER = "related unrelated improper borrow divide add subtract multiply carry simplify".split()


class Number(namedtuple("Number", "whole top bottom")):
    part = property(lambda self: Fraction(self.top, self.bottom))
    value = property(lambda self: self.whole + self.part)
    improper_top = property(lambda self: self.whole * self.bottom + self.top)
    is_mixed = property(lambda self: self.whole > 0 and self.top > 0)


def read_number(text):
    whole, top, bottom = re.fullmatch(r"(?:(\d+)(?: |$))?(?:(\d+)/(\d+))?", text).groups()
    return Number(int(whole or 0), int(top or 0), int(bottom or 1))


@cache
def read_line(text):
    """Returns (number,) or (number, sign, number)."""
    parts = re.split(r" ([+−×÷]) ", text)
    return tuple(part if part in OPERATIONS else read_number(part) for part in parts)


@cache
def value(line):
    return line[0].value if len(line) == 1 else OPERATIONS[line[1]](line[0].value, line[2].value)


def unordered(question):
    a, sign, b = question
    return (min(a, b), sign, max(a, b)) if sign in "+×" else question


def working_bottom(a, sign, b):
    if sign in "+−":
        return math.lcm(a.bottom, b.bottom)
    return a.bottom * (b.bottom if sign == "×" else b.improper_top)


@cache
def needs(a, sign, b):
    answer, is_sum = value((a, sign, b)), sign in "+−"
    bottom = working_bottom(a, sign, b)
    unlike = is_sum and a.top and b.top and a.bottom != b.bottom
    facts = {
        "add": sign == "+",
        "subtract": sign == "−",
        "multiply": not is_sum,
        "divide": sign == "÷",
        "mixed": a.is_mixed or b.is_mixed,
        "related": unlike and bottom in (a.bottom, b.bottom),
        "unrelated": unlike and bottom not in (a.bottom, b.bottom),
        "borrow": sign == "−" and a.part < b.part,
        "carry": (sign == "+" and a.part + b.part >= 1) or (not is_sum and answer >= 1),
        "improper": not is_sum and (a.whole or b.whole),
        "simplify": answer.denominator not in (1, bottom),
    }
    return {skill for skill, is_needed in facts.items() if is_needed}


@cache
def difficulty(a, sign, b):
    bottom = working_bottom(a, sign, b)
    largest = bottom if sign in "+−" else max(bottom, value((a, sign, b)) * bottom)
    return sum(EFFORTS[skill] for skill in needs(a, sign, b)) + sum(largest > size for size in (4, 6, 10, 16, 30))


def mistaken_answers(a, sign, b):
    """Yields each mistake with each answer that it leads to."""
    x, y, operation = a.value, b.value, OPERATIONS[sign]
    for other, answers in {"+": [x + y], "−": [abs(x - y)], "×": [x * y], "÷": [x / y, y / x]}.items():
        if other != sign:
            yield from (("wrong_operation", answer) for answer in answers)

    bottom = working_bottom(a, sign, b)
    wholes = operation(a.whole, b.whole) if sign in "+−" else 0
    top = (operation(x, y) - wholes) * bottom
    if sign != "−" and top >= max(bottom, 10):
        yield "ten_carried", wholes + top // 10 + top % 10 / bottom

    if sign in "×÷":
        if a.is_mixed or b.is_mixed:
            yield "wholes_ignored", operation(a.part or x, b.part or y)
            yield "whole_added_to_top", operation(*(Fraction(n.whole + n.top, n.bottom) for n in (a, b)))
        if not (a.top and b.top):
            yield "wholes_ignored", a.part + b.part
        if a.bottom == b.bottom > 1:
            yield "bottom_kept", operation(Fraction(a.improper_top), b.improper_top) / a.bottom
        if sign == "×" and a.is_mixed and b.is_mixed:
            yield "parts_multiplied", a.whole * b.whole + a.part * b.part
        if sign == "÷":
            yield "first_flipped", y / x
        return

    parts = []  # what the fractions come to, beside the wholes
    if a.top and b.top:
        tops = operation(a.top, b.top)
        bottoms = {"bottoms_multiplied": a.bottom * b.bottom, "bottoms_combined": abs(operation(a.bottom, b.bottom))}
        if a.bottom != b.bottom:
            bottoms |= {"tops_unchanged": bottom, "larger_bottom_kept": max(a.bottom, b.bottom)}
            for under in (bottom, a.bottom * b.bottom):
                renamed = (Fraction(n.top + under - n.bottom, under) for n in (a, b))
                parts.append(("renamed_by_adding", operation(*renamed)))
        parts += [(mistake, Fraction(tops, under)) for mistake, under in bottoms.items() if under]
    yield from ((mistake, wholes + turned) for mistake, part in parts for turned in (part, abs(part)))
    if a.whole or b.whole:
        yield "wholes_ignored", abs(operation(a.part, b.part))
    if sign == "−" and a.part < b.part:
        gap = b.part - a.part
        tens = [Fraction(10, under) - gap for under in (a.bottom, bottom)]  # before renaming, and after
        yield "smaller_from_larger", wholes + gap
        yield "borrowed_and_turned", wholes - 1 + gap
        yield "whole_not_reduced", wholes + 1 - gap
        yield from (("ten_borrowed", wholes - 1 + turned) for ten in tens for turned in (ten, abs(ten)))


def calculations(a, sign, b):
    """The question, and each later line that still has a sign."""
    yield a, sign, b
    if sign in "+−":
        bottom = working_bottom(a, sign, b)
        a, b = (Number(number.whole, int(number.part * bottom), bottom) for number in (a, b))
        if a.top and b.top:
            yield a, sign, b
        if sign == "−" and a.top < b.top:
            yield Number(a.whole - 1, a.top + bottom, bottom), sign, b
    else:
        a, b = (Number(0, number.improper_top, number.bottom) for number in (a, b))
        yield a, sign, b
        if sign == "÷":
            yield a, "×", Number(0, b.bottom, b.top)


@cache
def lucky_on(line):
    return {mistake for mistake, answer in mistaken_answers(*line) if answer == value(line)}


def lucky_mistakes(lines):
    return {mistake for line in lines if len(line) == 3 for mistake in lucky_on(line)}


def is_in_tables(a, sign, b):
    return sign in "+−" or max(a.improper_top, b.improper_top) <= 12


def is_candidate(a, sign, b):
    is_lowest = all(number.part.denominator == number.bottom for number in (a, b))
    return (
        (a.top or b.top)
        and value((a, sign, b)) > 0
        and (is_lowest or (sign in "+−" and a.bottom == b.bottom))
        and not (sign == "+" and not (a.top and b.top) and not (a.whole and b.whole))
        and all(is_in_tables(*line) for line in calculations(a, sign, b))
    )


def fair_questions(denominators, max_whole, working_denominators=()):
    """Maps each question with no awkward denominator to the skills it needs and the mistakes that get it right."""
    wholes = range(max_whole + 1)
    numbers = [Number(whole, 0, 1) for whole in wholes[1:]]
    numbers += [Number(whole, top, bottom) for whole in wholes for bottom in denominators for top in range(1, bottom)]
    fair = {}
    for question in itertools.product(numbers, OPERATIONS, numbers):
        _, sign, b = question
        bottoms = {working_bottom(*question), value(question).denominator, b.improper_top if sign == "÷" else 1}
        if bottoms <= {1, *denominators, *working_denominators} and is_candidate(*question):
            fair[unordered(question)] = needs(*question), lucky_mistakes(calculations(*question))
    return fair


def read_worksheet(pages):
    """Checks that the pages begin alike and are filled with twenty questions each, and returns those."""
    assert len({tuple(page.split("\n")[:5]) for page in pages}) == 1, pages[0]
    questions = [*map(read_page, pages)]
    *full, last = map(len, questions)
    assert set(full) <= {20} and 1 <= last <= 20, pages[0]
    return [*itertools.chain(*questions)]


def read_page(page):
    lines, questions = page.split("\n"), []
    for at, line in enumerate(lines):
        for cell in re.finditer(r"\d+\) +(.*?) +=", line):
            def unstack(bar):
                start, end = (cell.start(1) + offset for offset in bar.span())
                return f"{lines[at - 1][start:end].strip()}/{lines[at + 1][start:end].strip()}"
            questions.append(read_line(" ".join(re.sub("─+", unstack, cell[1]).split())))
    return questions


def read_key(page, ignored):
    """Checks each worked answer, and returns the questions."""
    questions = []
    for block in page.strip().split("\n\n")[1:]:
        question, *lines = [read_line(text) for text in re.findall(r"[)=] +(.*?)(?:  |$)", block, re.M)]
        assert all(value(line) == value(question) for line in lines), block
        lucky = lucky_mistakes([question, *lines])
        assert lucky <= set(ignored), block
        steps = block.split("\n")[1:]
        if lucky:
            indent = " " * steps[0].index("=")
            names = ", ".join(sorted(lucky, key=MISTAKES.index))
            assert steps.pop() == f"{indent}Check the working for: {names}", block
        assert all(is_in_tables(*line) for line in [question, *lines] if len(line) == 3), block
        (answer,) = lines[-1]
        assert answer.part < 1 and answer.part.denominator == answer.bottom, block
        hinted = [HINTS[line.split("  ")[-1].strip()] for line in steps]
        assert hinted == sorted(needs(*question) - {"mixed"}, key=STEP_ORDER.index), block
        questions.append(question)
    return questions


def shortened(page):
    """Turns a worked key into a short one, and leaves a worksheet as it is."""
    title, *blocks = page.rstrip("\n").split("\n\n")
    if not title.endswith("answer key"):
        return page
    calculated = [re.findall(r"[)=] +(.*?)(?:  |$)", block, re.M) for block in blocks]
    width = max(len(question) for question, *_ in calculated)
    lines = [title, ""]
    for number, (block, (question, *_, answer)) in enumerate(zip(blocks, calculated), 1):
        lines.append(f"{number:>{len(str(len(blocks)))}})  {question:<{width}} = {answer}")
        lines += [" " * lines[-1].index("=") + reminder for reminder in re.findall("Check.*", block)]
    return "\n".join(lines) + "\n"


def make(options):
    return subprocess.run([os.environ["PROGRAM"], "make", *options.split()], capture_output=True, encoding="utf-8")


def printed_sheets(options, ignored, with_short_key=False):
    """Returns the sheets, and what the teacher was told."""
    if ignored:
        options += f" --ignore-mistakes {','.join(ignored)}"
    run = make(options)
    if with_short_key:
        short = make(f"{options} --key short")
        assert (short.returncode, short.stderr) == (run.returncode, run.stderr), options
        assert short.stdout.split("\f") == [*map(shortened, run.stdout.split("\f"))], options
    if run.returncode == 1 and run.stdout == "" and "nothing was printed" in run.stderr:
        return [], run.stderr
    assert run.returncode == 0, (options, run.stderr)
    titled = [[*pages] for _, pages in itertools.groupby(run.stdout.split("\f"), lambda page: page.split("\n")[0])]
    worksheets = titled[: len(titled) // 2]
    keys = [read_key(page, ignored) for (page,) in titled[len(worksheets) :]]
    assert [*map(read_worksheet, worksheets)] == keys, options
    assert not any("Check" in page for pages in worksheets for page in pages), options
    return [[*map(unordered, key)] for key in keys], run.stderr


def check_lesson(fair, skills, focus, options, ignored=()):
    expected = {
        question
        for question, (needed, lucky) in fair.items()
        if focus in needed and needed <= set(skills) and (focus != "multiply" or question[1] == "×")
        if lucky <= set(ignored)
    }
    options += f" --skills {','.join(skills)} --focus {focus}"

    # One endless sheet has each qualifying question once, and nothing else.
    everything = sum(printed_sheets(f"{options} --sheets 1 --questions 1000000", ignored)[0], [])
    assert sorted(everything) == sorted(expected), (options, list(set(everything) ^ expected)[:5])

    sheets, message = printed_sheets(options, ignored, with_short_key=True)
    dealt = sum(sheets, [])
    assert len(set(dealt)) == len(dealt) and set(dealt) <= expected, options
    if len(expected) >= 100:
        assert [len(sheet) for sheet in sheets] == [20, 20, 20], options

    # The three sheets match, run from easy to hard, and are as long as that allows.
    length = min(20, sum(count // 3 for count in Counter(difficulty(*question) for question in expected).values()))
    assert [len(sheet) for sheet in sheets] == ([length] * 3 if length else []), options
    scores = [[difficulty(*question) for question in sheet] for sheet in sheets]
    assert all(each == sorted(scores[0]) for each in scores), options

    if length == 20:
        assert message == "", (options, message)
    else:
        assert (f"each sheet has {length} question" if length else "nothing was printed") in message, (options, message)
        assert (f"Only {len(expected)} question" if expected else "No question") in message, (options, message)


def lessons():
    rng, mistakes_rng = random.Random(1), random.Random(2)
    for denominators, max_whole in [([2, 3, 4, 5, 6, 8, 10, 12], 4), ([2, 3, 5, 7, 9, 14, 15], 2), ([3, 4], 9)]:
        fair = fair_questions(denominators, max_whole)
        options = f"--denominators {','.join(map(str, denominators))} --max-whole {max_whole} --seed 1"
        for focus in SKILLS:
            yield fair, SKILLS, focus, options
            for _ in range(3):
                yield fair, [skill for skill in SKILLS if skill == focus or rng.random() < 0.6], focus, options

            # Ignoring mistakes lets in just the questions that only those get right, and no other skill.
            skills = [skill for skill in SKILLS if skill == focus or mistakes_rng.random() < 0.8]
            yield fair, skills, focus, options, mistakes_rng.sample(MISTAKES, 8)
        for focus in ["add", "subtract", "multiply", "divide"]:
            yield fair, SKILLS, focus, options, MISTAKES

    # Working denominators are in no question. One list has gaps, and one overlaps --denominators.
    # The last has bottoms of ten and above, where borrowing ten may give too little.
    for denominators, working in [
        ([3, 4, 10], [2, 7, 8, 12, 20, 21, 30, 100]),
        ([2, 5, 9, 13], range(2, 66)),
        ([10, 15, 20], range(2, 61)),
    ]:
        fair = fair_questions(denominators, 2, working)
        options = f"--denominators {','.join(map(str, denominators))} --max-whole 2 --seed 1"
        options += f" --working-denominators {','.join(map(str, working))}"
        for focus in SKILLS:
            yield fair, SKILLS, focus, options
            skills = [skill for skill in SKILLS if skill == focus or rng.random() < 0.8]
            yield fair, skills, focus, options, mistakes_rng.sample(MISTAKES, 2)


def main():
    # Most of the time goes in waiting for the program.
    with ThreadPoolExecutor(3) as pool:
        list(pool.map(lambda lesson: check_lesson(*lesson), lessons()))


main()
