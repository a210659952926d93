#!/usr/bin/env python3
"""Runs each of README.md's examples of a report, and compares it with the block that follows."""
import os
import re
import subprocess
import textwrap
from pathlib import Path

PROJECT = Path(__file__).resolve().parent.parent

page = (PROJECT / "README.md").read_text()
blocks = [textwrap.dedent(block).strip() for block in re.findall(r"(?:^    .*\n+)+", page, re.M)]
examples = [pair for pair in zip(blocks, blocks[1:]) if pair[0].startswith("out/whylock ")]
assert len(examples) == 3, examples

for command, report in examples:
    arguments = command.split()[1:]
    run = subprocess.run([os.environ["PROGRAM"], *arguments], cwd=PROJECT, capture_output=True, text=True)
    assert run.stdout == report + "\n", (command, run.stdout, run.stderr)
