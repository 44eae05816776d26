#!/usr/bin/env python3
# Runs README.md's examples against the stand-in registry, and checks that they print what it shows.
import os
import pathlib
import re
import subprocess
import textwrap

project = pathlib.Path(__file__).resolve().parent.parent
examples = re.findall(
    r"^    \$ (python3 example/registry\.py .*)\n((?:    [^$].*\n)+)",
    (project / "README.md").read_text(),
    re.MULTILINE,
)

exit_codes = []
for command, shown in examples:
    words = [os.environ["PROGRAM"] if word == "tmp/main" else word for word in command.split()]
    run = subprocess.run(words, cwd=project, capture_output=True, text=True, timeout=60)
    assert (run.stdout, run.stderr) == (textwrap.dedent(shown), ""), run
    exit_codes.append(run.returncode)

assert exit_codes == [1, 0], exit_codes
