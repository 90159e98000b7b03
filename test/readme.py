#!/usr/bin/env python3
# Runs README.md's examples in example/ with the built program, $PROGRAM, and expects what they show.
import os
import pathlib
import re
import subprocess

project = pathlib.Path(__file__).resolve().parent.parent
readme = (project / "README.md").read_text(encoding="utf-8")
examples = re.findall(r"```console\n\$ pretend (.*?)\n(.*?)```", readme, re.DOTALL)
assert [command.split()[0] for command, _ in examples] == ["make", "check", "report"]

for command, shown in examples:
    # A terminal shows standard error too.
    result = subprocess.run(
        [os.environ["PROGRAM"], *command.split()], cwd=project / "example", capture_output=True, encoding="utf-8"
    )
    assert result.stdout + result.stderr == shown, (command, result.stdout, result.stderr)
