#!/usr/bin/env python3
"""Runs the built program on 5,000 submissions that use 10,000 categories, for each kind of question.

Each takes a second or so, unless something visits every pair of categories.
"""
import program

CATEGORIES = range(10_000)

# Each of the n categories is given once, and each submission has two neighbours. On a scale, the
# observed disagreement is then 1, the expected one is n(n + 1) / 6, and alpha is 1 - 6 / 100,010,000.
# With no order, every pair of labels is equally far apart, and alpha is 0.
SCORES = {"unordered": "0", "multiple": "0", "ordered": "50004997/50005000"}

rows = [(category // 2, category % 2, category) for category in CATEGORIES]
for kind, score in SCORES.items():
    text = program.report({"q": (kind, CATEGORIES)}, rows, timeout=60)
    assert f"q: alpha is exactly {score}.\n" in text, (kind, text)
