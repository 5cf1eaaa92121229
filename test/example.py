#!/usr/bin/env python3
"""Runs README.md's example on the built server, and compares its replies with those that are shown."""
import json, os, re, subprocess

from served import README, running

section = re.search(r"^### Locating a quake\n(.*?)^## ", README, re.M | re.S)[1]
commands, shown = re.findall(r"^    .*\n(?:\n*    .*\n)*", section, re.M)

with running():
    script = commands.replace("http://127.0.0.1:8080", os.environ["URL"])
    printed = subprocess.run(["sh", "-ec", script], stdout=subprocess.PIPE, text=True, check=True).stdout

added, *answers = map(json.loads, printed.splitlines())
assert added == {"name": "ann", "role": "analyst"}, added
location = json.loads("{" + shown + "}")["location"]
assert [answer["location"] for answer in answers] == [None, None, None, location], answers
