#!/usr/bin/env python3
# Runs the examples in README.md with the built program, $PROGRAM, and compares what they print.
import os
import pathlib
import re
import subprocess

readme = (pathlib.Path(__file__).resolve().parent.parent / "README.md").read_text()
examples = re.findall(r"```sh\n(.*?)```.*?```text\n(.*?)```", readme, re.DOTALL)
assert len(examples) == 2, examples

# This stands in for `stet build`.
os.mkdir("tmp")
os.symlink(os.environ["PROGRAM"], "tmp/main")

for commands, shown in examples:
    script = commands.replace("stet build\n", "")
    ran = subprocess.run(["sh", "-c", script], capture_output=True, text=True, timeout=60)
    assert (ran.stdout, ran.stderr) == (shown, ""), ran
