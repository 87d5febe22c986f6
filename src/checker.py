"""The Python side of checker.stet."""
import operator
from fractions import Fraction

OPERATIONS = {"+": operator.add, "−": operator.sub, "×": operator.mul, "÷": operator.truediv}


def number_value(text):
    """Reads a number such as 3, 1/4 or 3 1/4."""
    return sum(Fraction(part) for part in text.split(" "))


def line_value(text):
    for sign, operation in OPERATIONS.items():
        left, found, right = text.partition(f" {sign} ")
        if found:
            return operation(number_value(left), number_value(right))
    return number_value(text)


def find_faults(entries):
    faults = []
    for entry in entries:
        value = line_value(entry.question)
        for line in entry.lines:
            if line_value(line) != value:
                faults.append(f"{entry.question} doesn't equal {line}")
        for answer in entry.mistaken:
            if Fraction(answer) == value:
                faults.append(f"a mistake gets {entry.question} right, as {answer}")
    return faults
