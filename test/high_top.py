#!/usr/bin/env python3
"""Runs the built program with a --top that lists everything, on 20,000 submissions.

That takes seconds, unless something goes through all of the labels again for each pair that's listed.
"""
import os
import random
import subprocess
from collections import Counter
from fractions import Fraction


def report(questions, rows, *options):
    with open("codebook.csv", "w") as codebook:
        print("question,kind,categories", file=codebook)
        for name, (kind, count) in questions.items():
            print(name, kind, ";".join(f"c{at}" for at in range(count)), sep=",", file=codebook)
    with open("labels.csv", "w") as labels:
        print("submission,analyst", *questions, sep=",", file=labels)
        for submission, analyst, *answers in rows:
            cells = (";".join(f"c{at}" for at in answer) for answer in answers)
            print(f"S{submission}", analyst, *cells, sep=",", file=labels)
    command = [os.environ["PROGRAM"], "codebook.csv", "labels.csv", *options]
    run = subprocess.run(command, capture_output=True, text=True, timeout=90)
    assert run.returncode in (0, 1), run.stderr
    return run.stdout


def merges(text, question):
    """Returns each listed pair of categories that can be merged, with its Alpha if merged."""
    table = text.split(f"\n{question}: alpha is exactly ")[1].split("\n\n")[0]
    rows = (line.split() for line in table.splitlines() if " pass)" in line)
    return {(int(row[0][1:]), int(row[2][1:])): row[4] for row in rows}


# Ben's slips confuse 4,900 different pairs of 100 categories, and each is given 400 times in all.
given = [(i % 100, (i + i // 100) % 100 if i < 5000 else i % 100) for i in range(20_000)]
rows = [(i, analyst, [label]) for i, both in enumerate(given) for analyst, label in zip(("Ann", "Ben"), both)]
text = report({"q": ("unordered", 100)}, rows, "--top", "5000")
assert "a higher --top" not in text and text.count(" (cost ") == 4900

slips = Counter(tuple(sorted(both)) for both in given if both[0] != both[1])
expected = Fraction(40_000**2 - 98 * 400**2 - 800**2, 2 * 39_999)
assert merges(text, "q") == {
    pair: f"0.{1000 * (1 - (slips.total() - count) / expected) // 1}" for pair, count in slips.items()
}

# Ordinary labels, for each kind of question, where two submissions in five are read more than once.
rng = random.Random(3)
QUESTIONS = {"group": ("unordered", 12), "support": ("ordered", 101), "topics": ("multiple", 40)}
rows = []
for submission in range(20_000):
    usual = [rng.sample(range(count), rng.randint(1, 4) if kind == "multiple" else 1) for kind, count in QUESTIONS.values()]
    for analyst in range(rng.choices([1, 2, 3], [6, 3, 1])[0]):
        answers = [
            [at if rng.random() < 0.9 else rng.randrange(count) for at in answer]
            for answer, (_, count) in zip(usual, QUESTIONS.values())
        ]
        rows.append((submission, analyst, *answers))

text = report(QUESTIONS, rows, "--top", "20000")
assert "a higher --top" not in text and len(merges(text, "topics")) == 780

# Each question's last merge is what we get by relabelling the file.
pairs, scores = zip(*(merges(text, question).popitem() for question in QUESTIONS))
rows = [
    (submission, analyst, *([kept if at == dropped else at for at in answer] for answer, (kept, dropped) in zip(answers, pairs)))
    for submission, analyst, *answers in rows
]
summary = [line.split() for line in report(QUESTIONS, rows).split("\n\n")[1].splitlines()[1:4]]
assert {row[0]: row[3] for row in summary} == dict(zip(QUESTIONS, scores)), summary
