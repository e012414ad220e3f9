#!/usr/bin/env python3
"""Runs README.md's commands as they're shown, and checks its samples.

Each sample has to be in what the command above it printed, or in one of that command's files.
"""
import os
import re
import shlex
import subprocess
import textwrap
from pathlib import Path

PROJECT = Path(__file__).resolve().parent.parent

commands, sources = 0, []
for block in re.findall(r"(?:^    .*\n)+", (PROJECT / "README.md").read_text(), re.MULTILINE):
    sample = textwrap.dedent(block)
    if sample.startswith("out/agreement "):
        arguments = shlex.split(sample)[1:]
        command = [os.environ["PROGRAM"], *arguments]
        run = subprocess.run(command, cwd=PROJECT, capture_output=True, text=True, timeout=60)
        assert run.returncode in (0, 1), (sample, run.stderr)
        commands += 1
        sources = [run.stdout, *((PROJECT / file).read_text() for file in arguments[:2])]
    elif not sample.startswith("stet release "):
        assert any(sample in source for source in sources), sample

assert commands > 0
