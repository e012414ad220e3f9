#!/usr/bin/env python3
"""Runs the built program with a --top that lists everything, on 20,000 submissions.

That takes seconds, unless something goes through all of the labels again for each pair that's listed.
"""
import random
from collections import Counter
from fractions import Fraction

import program


def report(questions, rows, *options):
    return program.report(questions, rows, *options, timeout=90)


def merges(text, question):
    """Returns each listed pair of categories that can be merged, with its Alpha if merged."""
    table = text.split(f"\n{question}: alpha is exactly ")[1].split("\n\n")[0]
    rows = (line.split() for line in table.splitlines() if " pass)" in line)
    return {(int(row[0]), int(row[2])): row[4] for row in rows}


# Ben's slips confuse 4,900 different pairs of 100 categories, and each is given 400 times in all.
given = [(i % 100, (i + i // 100) % 100 if i < 5000 else i % 100) for i in range(20_000)]
rows = [(i, analyst, label) for i, both in enumerate(given) for analyst, label in zip(("Ann", "Ben"), both)]
text = report({"q": ("unordered", range(100))}, rows, "--top", "5000")
assert "a higher --top" not in text and text.count(" (cost ") == 4900

slips = Counter(tuple(sorted(both)) for both in given if both[0] != both[1])
expected = Fraction(40_000**2 - 98 * 400**2 - 800**2, 2 * 39_999)
assert merges(text, "q") == {
    pair: f"0.{1000 * (1 - (slips.total() - count) / expected) // 1}" for pair, count in slips.items()
}

# Ordinary labels, for each kind of question, where two submissions in five are read more than once.
rng = random.Random(3)
QUESTIONS = {"group": ("unordered", range(12)), "support": ("ordered", range(101)), "topics": ("multiple", range(40))}
rows = []
for submission in range(20_000):
    usual = [rng.sample(choices, rng.randint(1, 4) if kind == "multiple" else 1) for kind, choices in QUESTIONS.values()]
    for analyst in range(rng.choices([1, 2, 3], [6, 3, 1])[0]):
        answers = [
            [at if rng.random() < 0.9 else rng.choice(choices) for at in answer]
            for answer, (_, choices) in zip(usual, QUESTIONS.values())
        ]
        rows.append((submission, analyst, *answers))

text = report(QUESTIONS, rows, "--top", "20000")
assert "a higher --top" not in text and len(merges(text, "topics")) == 780

# Each question's last merge is what we get by relabelling the file.
pairs, scores = zip(*(merges(text, question).popitem() for question in QUESTIONS))
rows = [
    (submission, analyst, *([kept if at == dropped else at for at in answer] for answer, (kept, dropped) in zip(answers, pairs)))
    for submission, analyst, *answers in rows
]
summary = [line.split() for line in report(QUESTIONS, rows).split("\n\n")[1].splitlines()[1:4]]
assert {row[0]: row[3] for row in summary} == dict(zip(QUESTIONS, scores)), summary
