#!/usr/bin/env python3
"""Runs the built program on 20,000 submissions, where nearly every set of topics is different.

It then renames the analysts, shuffles the rows and adds blanks, and expects the same exact scores.
With --analysts, it expects the first analyst's figures to be what deleting their rows gives.
Last, it expects a refusal if the first and last rows write a very long number in two ways.
"""
import random

import program

rng = random.Random(1)
GROUPS, STEPS, TOPICS = ([f"c{i}" for i in range(count)] for count in (12, 7, 40))
QUESTIONS = {"group": ("unordered", GROUPS), "support": ("ordered", STEPS), "topics": ("multiple", TOPICS)}


def usually(category, others):
    return category if rng.random() < 0.9 else rng.choice(others)


def run_on(rows, *options):
    return program.run(QUESTIONS, rows, *options, timeout=120)


def exact_scores(rows):
    run = run_on(rows)
    assert run.returncode == 1, run.stderr
    return [line for line in run.stdout.splitlines() if "alpha is exactly" in line]


rows = []
for submission in range(20_000):
    group, step, topics = rng.choice(GROUPS), rng.choice(STEPS), rng.sample(TOPICS, rng.randint(1, 6))
    for analyst in rng.sample(range(20), rng.choices([1, 2, 3], [6, 3, 1])[0]):
        given = [usually(topic, TOPICS) for topic in topics]
        rows.append((submission, analyst, usually(group, GROUPS), usually(step, STEPS), given))

scores = exact_scores(rows)
assert len(scores) == 3, scores

rows = [(submission, 19 - analyst, *answers) for submission, analyst, *answers in rows]
rows += [(submission, "absent", "", "", "") for submission in range(0, 20_000, 3)]
rng.shuffle(rows)
assert exact_scores(rows) == scores

section = run_on(rows, "--analysts").stdout.split("topics, by analyst:\n")[1]
analyst, _, _, _, left, alpha, *_ = section.splitlines()[1].split()
rerun = run_on([row for row in rows if str(row[1]) != analyst]).stdout
assert ["topics", "MASI", left, alpha] in [line.split()[:4] for line in rerun.splitlines()], section

number = "7" * 100_000
run = run_on([("00" + number, 0, "", "", ""), *rows, (number, 1, "", "", "")])
problem = f"the submission {number} differs only in leading zeros from 00{number}, on line 2"
assert (run.returncode, run.stdout) == (2, ""), run.returncode
assert run.stderr == f"agreement: labels.csv, line {len(rows) + 3}: {problem}\n", run.stderr[-200:]
