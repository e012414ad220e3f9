#!/usr/bin/env python3
"""Runs the built program on 5,000 submissions that use a scale of 10,000 steps.

That takes about a second, unless something visits every pair of categories.
"""
import os
import subprocess

STEPS = range(10_000)

with open("codebook.csv", "w") as codebook:
    print("question,kind,categories", file=codebook)
    print("amount,ordered," + ";".join(map(str, STEPS)), file=codebook)

with open("labels.csv", "w") as labels:
    print("submission,analyst,amount", file=labels)
    for step in STEPS:
        print(step // 2, step % 2, step, sep=",", file=labels)

command = [os.environ["PROGRAM"], "codebook.csv", "labels.csv"]
run = subprocess.run(command, capture_output=True, text=True, timeout=60)

# Each of the n steps is given once, and each submission has two neighbours. So the observed
# disagreement is 1, the expected one is n(n + 1) / 6, and alpha is 1 - 6 / 100,010,000.
assert "amount: alpha is exactly 50004997/50005000.\n" in run.stdout, run
