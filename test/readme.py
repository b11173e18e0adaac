#!/usr/bin/env python3
"""Runs README.md's example on the built program, $PROGRAM, and compares it with the output shown."""
import os
import re
import subprocess
from pathlib import Path

project = Path(__file__).resolve().parent.parent
readme = (project / "README.md").read_text(encoding="utf-8")
build, command, shown = re.search(r"```sh\n(.*)\n(.*)\n```\n[^`]*```text\n([^`]*)```", readme).groups()

# The program has been built already, so it's put where the first command would put it.
assert build == "stet build -o out/flaky"
os.mkdir("out")
os.symlink(os.environ["PROGRAM"], "out/flaky")
os.symlink(project / "test", "test")

result = subprocess.run(command, shell=True, capture_output=True, text=True, timeout=120)
print(result.stdout, result.stderr)
assert (result.returncode, result.stdout, result.stderr) == (0, shown, "")
