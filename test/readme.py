#!/usr/bin/env python3
# Runs each of README.md's examples, an indented line that begins with $, on the built program,
# $PROGRAM. What it prints has to be the indented lines that follow.
import os
import pathlib
import re
import shutil
import subprocess

PROJECT = pathlib.Path(__file__).resolve().parent.parent

for folder in ["samples", "sample-rules"]:
    shutil.copytree(PROJECT / folder, folder)
os.mkdir("tmp")
os.symlink(os.environ["PROGRAM"], "tmp/recipe-check")

readme = (PROJECT / "README.md").read_text(encoding="utf-8")
examples = re.findall(r"^    \$ (.*)\n((?:    [^$].*\n)*)", readme, re.MULTILINE)
assert examples
for command, shown in examples:
    run = subprocess.run(command.encode(), shell=True, stdout=subprocess.PIPE, stderr=subprocess.STDOUT)
    wanted = re.sub(r"^    ", "", shown, flags=re.MULTILINE)
    assert run.stdout.decode() == wanted, (command, run.stdout.decode())
