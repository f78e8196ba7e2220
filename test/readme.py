#!/usr/bin/env python3
"""Runs each `sh` block of README.md in turn, and expects it to print the `text` block that follows, or nothing."""
import os
import pathlib
import re
import subprocess

readme = (pathlib.Path(__file__).parent.parent / "README.md").read_text()
os.mkdir("bin")
os.symlink(os.environ["PROGRAM"], "bin/strata")
os.environ["PATH"] = os.path.abspath("bin") + os.pathsep + os.environ["PATH"]

blocks = re.findall(r"```sh\n(.*?)```\n(?:```text\n(.*?)```)?", readme, re.DOTALL)
assert any(expected for _, expected in blocks), "README.md has no example"
for commands, expected in blocks:
    result = subprocess.run(["sh", "-ec", commands], text=True, stdout=subprocess.PIPE, stderr=subprocess.STDOUT)
    assert result.stdout == expected, (commands, result.stdout)
    assert result.returncode == (3 if "can't answer" in expected else 0), (commands, result.returncode)
