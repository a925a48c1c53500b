#!/usr/bin/env python3
"""A report that can't be written mustn't pass for a finished one."""

import os
import pathlib
import subprocess

example = pathlib.Path(__file__).resolve().parent.parent / "example"
reader, writer = os.pipe()
os.close(reader)

command = [os.environ["PROGRAM"], "--opening", "2027-03-12", example, example / "logs/kaaa.csv"]
run = subprocess.run(command, stdout=writer, stderr=subprocess.PIPE, text=True)
assert run.returncode == 3, run
assert run.stderr.startswith("spots: the report is incomplete: "), run
