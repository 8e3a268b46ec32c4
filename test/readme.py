#!/usr/bin/env python3
"""Runs README.md's examples in order, and compares what each prints with the block under it."""
import os
import pathlib
import re
import subprocess

project = pathlib.Path(__file__).resolve().parent.parent
os.symlink(project / "examples", "examples")
os.mkdir("tmp")
os.symlink(os.environ["PROGRAM"], "tmp/famtree")

readme = (project / "README.md").read_text(encoding="utf-8")
examples = re.findall(r"^    (.+)\n\n```\n((?s:.*?))```$", readme, re.MULTILINE)
assert 2 * len(examples) == readme.count("```") > 0, "each block needs a command above it"
for command, shown in examples:
    printed = subprocess.check_output(command, shell=True, stderr=subprocess.STDOUT)
    assert printed.decode() == shown, command
