#!/usr/bin/env python3
"""Prints the sheet for a list that's far longer than any circle's."""
import json
import os
import subprocess

COUNT = 100_000


def request(number):
    made = {
        "details": {"who": "secret", "need": "secret"},
        "standing": {"ticket": number, "added": "2000-01-01"},
    }
    # A third have permission, a third have one that has expired, and a third are private.
    if number % 3 < 2:
        last_day = ["9999-12-31", "2000-04-01"][number % 3]
        made["permission"] = {"wording": f"Person {number}", "given": "2000-01-01", "last_day": last_day}
    return made


os.mkdir("circle")
with open("circle/requests.json", "w") as file:
    json.dump({"requests": [request(number) for number in range(COUNT)]}, file)

sheet = subprocess.check_output([os.environ["PROGRAM"], "circle", "--sheet"], text=True, timeout=60)
entries = [line for line in sheet.splitlines()[2:] if line]
assert entries == [f"* Person {number}" for number in range(0, COUNT, 3)]
