#!/usr/bin/env python3
"""Compares the built program's exact scores with Krippendorff's coincidence matrix, at real size.

It has what the generated tests are too small for: 20,000 submissions, a scale from 0 to 100, sets
of up to 12 topics, submissions that up to 60 analysts read, and fractions of more than 64 bits.
It shares no code with src/alpha.py.
"""
import random
import re
from collections import Counter
from fractions import Fraction
from itertools import permutations

import program

rng = random.Random(2)
GROUPS, STEPS, TOPICS = range(30), range(101), range(70)
QUESTIONS = {"group": ("unordered", GROUPS), "support": ("ordered", STEPS), "topics": ("multiple", TOPICS)}


def alpha(units, distance):
    units = [unit for unit in units if len(unit) > 1]
    totals = Counter(label for unit in units for label in unit)
    coincidences = Counter()
    for unit in units:
        for pair in permutations(unit, 2):
            coincidences[pair] += Fraction(1, len(unit) - 1)
    observed = sum(count * distance(a, b, totals) for (a, b), count in coincidences.items() if a != b)
    expected = sum(totals[a] * totals[b] * distance(a, b, totals) for a, b in permutations(totals, 2))
    return 1 - (totals.total() - 1) * observed / expected


def nominal(a, b, totals):
    return 1


def ordinal(a, b, totals):
    between = sum(totals[step] for step in range(min(a, b), max(a, b) + 1))
    return (between - Fraction(totals[a] + totals[b], 2)) ** 2


def masi(a, b, totals):
    if not a & b:
        return 1
    return 1 - Fraction(len(a & b), len(a | b)) * Fraction(2 if a < b or b < a else 1, 3)


def usually(category, others):
    return category if rng.random() < 0.9 else rng.choice(others)


rows, groups, steps, topic_sets = [], [], [], []
for submission in range(20_000):
    group, step, topics = rng.choice(GROUPS), rng.choice(STEPS), rng.sample(TOPICS, rng.randint(1, 12))
    for units in groups, steps, topic_sets:
        units.append([])
    for analyst in range(submission + 1 if submission < 60 else rng.randint(1, 3)):
        groups[-1].append(usually(group, GROUPS))
        steps[-1].append(usually(step, STEPS))
        # The reference visits every pair of sets, so most readings leave the topics blank.
        given = frozenset(usually(topic, TOPICS) for topic in topics if submission % 50 == 10)
        if given:
            topic_sets[-1].append(given)
        rows.append((submission, analyst, groups[-1][-1], steps[-1][-1], list(given)))

expected = {"group": alpha(groups, nominal), "support": alpha(steps, ordinal), "topics": alpha(topic_sets, masi)}
assert expected["support"].denominator > 2**64

run = program.run(QUESTIONS, rows, timeout=120)
assert run.returncode == (0 if min(expected.values()) >= Fraction(4, 5) else 1), run.stderr
printed = dict(re.findall(r"^(\w+): alpha is exactly (.*)\.$", run.stdout, re.MULTILINE))
assert printed == {name: str(score) for name, score in expected.items()}, (printed, expected)
