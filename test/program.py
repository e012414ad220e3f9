"""Writes the two files and runs the built program on them, for the scripts in this folder."""
import os
import subprocess


def run(questions, rows, *options, timeout):
    """Returns the finished process, or raises if it takes more than `timeout` seconds.

    `questions` maps each name to its kind and its categories. Each row has a submission, an analyst
    and an answer to each question, which is one category, a list of them, or "" for a blank.
    """
    codebook = [(name, kind, list(categories)) for name, (kind, categories) in questions.items()]
    write_csv("codebook.csv", ["question", "kind", "categories"], codebook)
    write_csv("labels.csv", ["submission", "analyst", *questions], rows)
    command = [os.environ["PROGRAM"], "codebook.csv", "labels.csv", *options]
    return subprocess.run(command, capture_output=True, text=True, timeout=timeout)


def report(questions, rows, *options, timeout):
    """Returns what `run` printed, and expects it to have ended with a verdict."""
    finished = run(questions, rows, *options, timeout=timeout)
    assert finished.returncode in (0, 1), finished.stderr
    return finished.stdout


def write_csv(path, header, rows):
    with open(path, "w") as file:
        for row in [header, *rows]:
            cells = (";".join(map(str, cell)) if isinstance(cell, list) else cell for cell in row)
            print(*cells, sep=",", file=file)
