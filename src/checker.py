"""The Python side of checker.stet."""
import operator
import os
import re
from fractions import Fraction
from functools import cache

from stet import Calculation, Line, Mistake, Number, Operation, Reading, Solution

OPERATIONS = {"+": operator.add, "−": operator.sub, "×": operator.mul, "÷": operator.truediv}
SIGNS = {"+": Operation.add, "−": Operation.subtract, "×": Operation.multiply, "÷": Operation.divide}
REMINDER = "Check the working for: "

# Drawn once, as Python starts, so it changes only if another Python has taken this one's place.
PROCESS_IDENTITY = os.urandom(16).hex()


def identity():
    return PROCESS_IDENTITY


@cache
def number_value(text):
    """Reads a number such as 3, 1/4 or 3 1/4."""
    return sum(Fraction(part) for part in text.split(" "))


def line_value(text):
    for sign, operation in OPERATIONS.items():
        left, found, right = text.partition(f" {sign} ")
        if found:
            return operation(number_value(left), number_value(right))
    return number_value(text)


def find_faults(entries):
    faults = []
    for entry in entries:
        value = line_value(entry.question)
        for line in entry.lines:
            if line_value(line) != value:
                faults.append(f"{entry.question} doesn't equal {line}")
        for answer in entry.mistaken:
            if number_value(answer) == value:
                faults.append(f"a mistake gets {entry.question} right, as {answer}")
    return faults


def read_back(pages):
    worksheets, keys, page_lengths = [], [], []
    for page in pages.split("\f"):
        number, is_key, body = parts(r"(?s)Fractions: set -?\d+, worksheet (\d+)(, answer key)?\n\n(.*)", page)
        if is_key:
            add_numbered(keys, number, read_key(body))
        else:
            if int(number) != len(worksheets):
                add_numbered(worksheets, number, [])
            questions = read_worksheet_page(body)
            for label, question in questions:
                add_numbered(worksheets[-1], label, question)
            page_lengths.append(len(questions))
    return Reading(worksheets, keys, page_lengths)


def read_worksheet_page(body):
    """Returns each question with its number."""
    name, *rows = re.split(r"\n\n+", body.rstrip("\n"))
    parts(r"Name: _+", name)
    questions = []
    for row in rows:
        *cells, rest = unstack(row).split("=")
        parts(r" *", rest)
        for cell in cells:
            number, question = parts(r"(\d+)\) (.*)", " ".join(cell.split()))
            questions.append((number, read_calculation(question)))
    return questions


def unstack(row):
    """Writes a row of stacked fractions on one line."""
    above, middle, below = parts(r"(.*)\n(.*)\n(.*)", row)
    bars = [slice(*bar.span()) for bar in re.finditer("─+", middle)]
    tops, bottoms = [above[bar].strip() for bar in bars], [below[bar].strip() for bar in bars]
    if tops != above.split() or bottoms != below.split():
        raise ValueError(f"a number is out of line with its bar, in {middle!r}")
    fractions = map("{}/{}".format, tops, bottoms)
    return re.sub("─+", lambda _: f" {next(fractions)}", middle)


def read_key(body):
    """Isn't told which key was asked for, so that the wrong one can't read back as the right one."""
    return read_short_key(body) if is_short_key(body) else read_worked_key(body)


def is_short_key(body):
    """A short key has each answer beside its question, where a worked key has the question alone."""
    first_line = body.partition("\n")[0]
    return "=" in first_line


def read_short_key(body):
    solutions = []
    for block in re.split(r"\n(?= *\d)", body.rstrip("\n")):
        number, question, answer, reminder = parts(r" *(\d+)\)  (.*?) += (.*)(?:\n(.*))?", block)
        to_check_for = [] if reminder is None else read_reminder(reminder)
        add_numbered(solutions, number, Solution(read_calculation(question), [read_line(answer)], to_check_for))
    return solutions


def read_worked_key(body):
    solutions = []
    for block in body.rstrip("\n").split("\n\n"):
        heading, *steps = block.split("\n")
        number, question = parts(r" *(\d+)\) +(.*)", heading)
        to_check_for = read_reminder(steps.pop()) if steps and REMINDER in steps[-1] else []
        lines = [read_line(*parts(r" += (.*?)  +[a-z ]+", step)) for step in steps]
        add_numbered(solutions, number, Solution(read_calculation(question), lines, to_check_for))
    return solutions


def read_reminder(text):
    (names,) = parts(f" +{REMINDER}(.*)", text)
    return [Mistake[name] for name in names.split(", ")]


def read_line(text):
    if SIGNS.keys() & text:
        return Line.calculation(read_calculation(text))
    return Line.number(read_number(text))


def read_calculation(text):
    left, sign, right = parts(r"(.+) ([+−×÷]) (.+)", text)
    return Calculation(read_number(left), SIGNS[sign], read_number(right))


@cache
def read_number(text):
    if text.isdecimal():
        return Number(int(text), 0, 1)
    whole, top, bottom = parts(r"(?:(\d+) )?(\d+)/(\d+)", text)
    return Number(int(whole or 0), int(top), int(bottom))


def add_numbered(items, number, item):
    items.append(item)
    if int(number) != len(items):
        raise ValueError(f"number {number} is where {len(items)} should be")


def parts(pattern, text):
    match = re.fullmatch(pattern, text)
    if not match:
        raise ValueError(f"{text[:80]!r} can't be read")
    return match.groups()
