#!/usr/bin/env python3
"""Runs each command in README.md's console blocks, and checks that it prints just what's shown."""
import os
import re
import shutil
import subprocess
from pathlib import Path

project = Path(__file__).resolve().parent.parent
shutil.copytree(project / "examples", "examples")
Path("tmp").mkdir(exist_ok=True)
Path("tmp/doubling").symlink_to(os.environ["PROGRAM"])

blocks = re.findall(r"^```console\n(.*?)^```$", (project / "README.md").read_text("utf-8"), re.M | re.S)
assert blocks
for block in blocks:
    for example in re.split(r"^\$ ", block, flags=re.M)[1:]:
        command, shown = example.split("\n", 1)
        run = subprocess.run(command, shell=True, stdout=subprocess.PIPE, stderr=subprocess.STDOUT, encoding="utf-8")
        assert run.stdout == shown, f"{command} printed:\n{run.stdout}"
