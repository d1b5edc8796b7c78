#!/usr/bin/env python3
"""Runs README.md's commands, and expects each to print what's shown. It starts in an empty folder."""
import os
import re
import subprocess
from pathlib import Path

from harbor import program

page = (Path(__file__).parent.parent / "README.md").read_text()
commands = re.findall(r"```sh\n(.*?)```", page, re.DOTALL)
outputs = re.findall(r"```text\n(.*?)```", page, re.DOTALL)
assert commands and len(commands) == len(outputs)

os.mkdir("tmp")
os.symlink(program, "tmp/main")
for command, shown in zip(commands, outputs):
    printed = subprocess.run(["sh", "-ec", command], stdout=subprocess.PIPE, text=True, check=True).stdout
    assert printed == shown, f"README.md doesn't show what this prints:\n{command}\n{printed}"
