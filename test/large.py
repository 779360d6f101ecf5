#!/usr/bin/env python3
"""Prints the sheet for a list that's far longer than any circle's."""
import json
import os
import select
import subprocess

COUNT = 100_000


def wording(number):
    return f"Person {number}, who asks for strength in the weeks ahead"


def request(number):
    made = {
        "details": {"who": "secret", "need": "secret"},
        "standing": {"ticket": number, "added": "2000-01-01", "is_chosen": number % 2 == 0},
        "news": [{"heard": "2000-01-02", "words": "secret"}],
    }
    # A third have permission, a third have one that has expired, and a third are private.
    if number % 3 < 2:
        last_day = ["9999-12-31", "2000-04-01"][number % 3]
        made["permission"] = {"wording": wording(number), "given": "2000-01-01", "last_day": last_day}
    return made


os.mkdir("circle")
with open("circle/requests.json", "w") as file:
    json.dump({"requests": [request(number) for number in range(COUNT)]}, file)

command = [os.environ["PROGRAM"], "circle"]
with subprocess.Popen(command + ["--sheet"], stdout=subprocess.PIPE, text=True) as printer:
    # The sheet is more than the pipe's 1 MB. Until it's all written, nobody can open the circle.
    assert select.select([printer.stdout], [], [], 60)[0]
    opened = subprocess.run(command, capture_output=True, text=True, timeout=60)
    assert opened.returncode == 1 and "still printing" in opened.stderr, opened
    sheet, _ = printer.communicate(timeout=60)

assert printer.returncode == 0
entries = [line for line in sheet.splitlines()[2:] if line]
assert entries == [f"* {wording(number)}" for number in range(0, COUNT, 3)]
