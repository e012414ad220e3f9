#!/usr/bin/env python3
"""Runs the built program with --analysts on 20,000 analysts, for each kind of question.

Each run takes a second or so, unless something visits every pair of analysts, or scores the
question again for those that --top leaves out.
"""
import program

ANALYSTS = range(20_000)


def section(kind, rows, *options):
    named = [(submission, f"A{analyst}", label) for submission, analyst, label in rows]
    text = program.report({"q": (kind, ["a", "b"])}, named, "--analysts", "--top", "1", *options, timeout=60)
    return [" ".join(line.split()) for line in text.split("q, by analyst:\n")[1].splitlines()[1:]]


MORE = "... and 19,999 more, which a higher --top shows."
HABITS = {
    "unordered": "b instead of a (19,999)",
    "ordered": "higher 19,999, lower 0",
    "multiple": "adds b (19,999), omits a (19,999)",
}

# Everyone reads one submission, and only the first gives it b.
for kind, habit in HABITS.items():
    found = section(kind, [(0, analyst, "a" if analyst else "b") for analyst in ANALYSTS])
    assert found == [f"A0 1 1 1 1 undefined (wouldn't pass) {habit}", MORE], found

# Two long chains, in which each analyst shares a submission with the next but one.
chains = [(at, analyst, "ab"[at % 2]) for at in ANALYSTS[:-2] for analyst in (at, at + 2)]
teams = ", ".join("[" + "; ".join(f"A{analyst}" for analyst in ANALYSTS[first::2]) + "]" for first in (0, 1))
assert section("unordered", chains) == [
    "A2 2 2 0 19,996 1.000 (would pass)",
    MORE,
    f"Teams never compared with each other: {teams}.",
]

# Every name but the first is one person's, by a chain of joins that starts in many pieces.
rows = [(at, analyst, "ab"[at % 2]) for at in ANALYSTS[1:] for analyst in (at, 0)]
joins = [f"--same=A{at}=A{at - 1}" for at in (*ANALYSTS[2::2], *reversed(ANALYSTS[3::2]))]
assert section("unordered", rows, *joins) == [
    "A1 19,999 19,999 0 0 undefined (wouldn't pass)",
    "... and 1 more, which a higher --top shows.",
]

# Every count in a row, and a count of lone labels, is in the thousands.
rows = [(at, 0, "a") for at in range(3000)]
rows += [(at, 1, "ab"[at % 2]) for at in range(2400)]
rows += [(at, analyst, "a") for at in range(3000, 4100) for analyst in (2, 3)]
rows += [(at, 4, "a") for at in range(5000, 6300)]
found = section("ordered", rows)
assert found[0] == "A0 3,000 2,400 1,200 1,100 undefined (wouldn't pass) higher 0, lower 1,200", found
assert found[2] == "Never compared: A4 (1,300 labels).", found
