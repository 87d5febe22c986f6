#!/usr/bin/env python3
"""Compares what `advise` prints with what `make` does for every single change, on random lessons."""
import os
import random
import re
import subprocess
from concurrent.futures import ThreadPoolExecutor


def run(*arguments):
    return subprocess.run([os.environ["PROGRAM"], *arguments], capture_output=True, encoding="utf-8")


SKILLS, MISTAKES = ([line.split()[0] for line in run(name).stdout.splitlines()] for name in ["skills", "mistakes"])


def printed_length(options):
    """Counts the questions on the first worksheet, with whatever set number comes up."""
    made = run("make", *options.split())
    assert made.returncode in (0, 1), (options, made.stderr)
    return sum(page.count("=") for page in made.stdout.split("\f") if ", worksheet 1\n" in page)


def names(chosen, listed):
    return ",".join(name for name in listed if name in chosen)


def ranges(bottoms):
    marks = "".join("x" if bottom in bottoms else " " for bottom in range(101))
    spans = [(match.start(), match.end() - 1) for match in re.finditer("x{3,}|x", marks)]
    return ",".join(f"{first}-{last}" if first < last else f"{first}" for first, last in spans)


def check_lesson(seed):
    rng = random.Random(seed)
    focus = rng.choice(SKILLS)
    skills = [focus, *rng.sample(SKILLS, rng.randint(3, 9))]
    denominators = rng.sample(range(2, 17), rng.randint(1, 4))
    working = rng.sample(range(2, 41), rng.choice([0, 2, 12]))
    ignored = rng.sample(MISTAKES, rng.choice([0, 0, 3]))
    max_whole, sheets, questions = rng.randint(1, 4), rng.randint(1, 9), rng.randint(5, 60)

    options = f"--focus {focus} --max-whole {max_whole} --sheets {sheets} --questions {questions}"
    lists = {"skills": skills, "denominators": denominators, "working-denominators": working, "ignore-mistakes": ignored}
    options += "".join(f" --{name} {','.join(map(str, items))}" for name, items in lists.items() if items)

    # Each row gives one line at most, and begins with its smallest change.
    rows = [
        [f"--working-denominators {ranges({*working, *range(2, last + 1)})}" for last in range(2, 101)],
        [f"--max-whole {whole}" for whole in range(max_whole + 1, 10)],
        [f"--sheets {count}" for count in range(sheets - 1, 0, -1)],
        *([f"--denominators {ranges({*denominators, bottom})}"] for bottom in range(2, 13)),
        *([f"--skills {names({*skills, skill}, SKILLS)}"] for skill in SKILLS),
        *([f"--ignore-mistakes {names({*ignored, mistake}, MISTAKES)}"] for mistake in MISTAKES),
    ]

    length = printed_length(options)
    expected = [f"Questions on each sheet: {length} of {questions}"]
    if length < questions:
        weighed = [[(printed_length(f"{options} {change}"), change) for change in row] for row in rows if row]
        best = sorted((max(row, key=lambda line: line[0]) for row in weighed), key=lambda line: -line[0])
        lines = [f"{longer} with {change}" for longer, change in best if longer > length]
        expected += lines or ["No single change helps."]

    advised = run("advise", *options.split())
    assert (advised.returncode, advised.stderr) == (0, ""), options
    assert advised.stdout.splitlines() == expected, (options, advised.stdout, expected)


with ThreadPoolExecutor(4) as pool:
    list(pool.map(check_lesson, range(60)))
