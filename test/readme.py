#!/usr/bin/env python3
"""Runs README.md's first preview, and compares the report with the one that it shows."""
import os
import pathlib
import re
import subprocess
import textwrap

readme = (pathlib.Path(__file__).resolve().parent.parent / "README.md").read_text("utf-8")
section = readme.split("## Your first preview\n")[1].split("\n## ")[0]
blocks = re.findall(r"^    .*\n(?:\n*    .*\n)*", section, re.MULTILINE)
plan, commands, report = map(textwrap.dedent, blocks)

pathlib.Path("mug.plan").write_text(plan, "utf-8")
build, run = commands.splitlines()
program, *arguments = run.split()
assert (build, program) == ("stet build", "tmp/main")
assert subprocess.check_output([os.environ["PROGRAM"], *arguments], encoding="utf-8") == report
assert pathlib.Path("mug.svg").read_text("utf-8").startswith("<svg ")
