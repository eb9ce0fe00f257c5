#!/usr/bin/env python3
"""Runs the example in README.md, which has to get the replies that are shown there."""
import os
import pathlib
import re
import subprocess
from service import OFFICE, serve

readme = (pathlib.Path(__file__).parent.parent / "README.md").read_text(encoding="utf-8")
[example] = re.findall(r"```sh\n(.*?)```", readme, re.DOTALL)
shown = "".join(re.findall(r"^#>(.*)", example, re.MULTILINE))

with serve():
    settings = {**os.environ, "OFFICE_TOKEN": OFFICE}
    replies = subprocess.check_output(["sh", "-ec", example], env=settings, text=True)

undated = re.sub(r'"made_at":"[^"]*"', '"made_at":"…"', replies)
assert "".join(undated.split()) == "".join(shown.split()), replies
