#!/usr/bin/env python3
"""Runs README.md's example, and compares what it prints with the report that's shown there."""
import os
import pathlib
import re
import shutil
import subprocess
import sys
import textwrap

if not (shutil.which("curl") and shutil.which("jq")):
    pathlib.Path(os.environ["SKIP_FILE"]).write_text("The example needs curl and jq.")
    sys.exit()

readme = (pathlib.Path(__file__).resolve().parent.parent / "README.md").read_text()
section = readme.split("## Checking a log\n")[1].split("\n## ")[0]
*parts, report = map(textwrap.dedent, re.findall(r"^    .*\n(?:\n?    .*\n)*", section, re.MULTILINE))

# A script is given a program that's built already, and a port and a folder of its own.
commands = "".join(parts).removeprefix("stet build\n")
commands = commands.replace("8080", os.environ["PORT"]).replace("tmp/main", '"$PROGRAM"')
settings = os.environ | {"TMPDIR": os.getcwd()}
printed = subprocess.check_output(["timeout", "120", "sh", "-c", commands], env=settings, text=True)
assert printed == report, printed
