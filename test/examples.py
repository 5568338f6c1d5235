#!/usr/bin/env python3
# Runs each command that README.md shows, and checks that it prints the block that comes after it.
import os
import pathlib
import re
import shutil
import subprocess
import textwrap

project = pathlib.Path(__file__).resolve().parent.parent
shutil.copytree(project / "sample", "sample")

readme = (project / "README.md").read_text()
blocks = [textwrap.dedent(block) for block in re.findall(r"(?m)^    .*\n(?:\n?    .*\n)*", readme)]
examples = [pair for pair in zip(blocks, blocks[1:]) if pair[0].startswith("tmp/main ")]
assert len(examples) == 2

for command, report in examples:
    run = subprocess.run([os.environ["PROGRAM"], *command.split()[1:]], capture_output=True, text=True)
    assert (run.stdout, run.stderr) == (report, ""), command
