#!/usr/bin/env python3
# Lets another formatter say what a placeholder is. Whatever Python's % operator accepts has to come
# through the built program, $PROGRAM, unchanged.
import itertools
import json
import os
import string
import subprocess


def is_placeholder(spelling):
    for arguments in [(7,), (7, 7), (7, 7, 7), {"name": 7}]:
        try:
            # The ! has to be left over, and nothing before it.
            if (spelling + "!") % arguments == spelling % arguments + "!":
                return True
        except (TypeError, ValueError):
            pass
    return False


def is_prose(spelling):
    # As NOTES.md says, a space is only a flag of a decimal, and "20% a year" is wording.
    return " " in spelling and spelling[-1] not in "diueEfFgG"


spellings = [
    f"%{name}{''.join(middle)}{size}{letter}"
    for name in ["", "(name)"]
    for count in range(4)
    for middle in itertools.product("-+ #05.*", repeat=count)
    for size in ["", "h", "l", "L"]
    for letter in string.ascii_letters
]
placeholders = [s for s in spellings if not is_prose(s) and is_placeholder(s) and not is_placeholder(s[:-1])]
assert {"%ld", "%-5s", "%(name)s", "% .5f"} <= set(placeholders)

with open("en.json", "w") as file:
    json.dump({spelling: f"Pay {spelling} now" for spelling in placeholders}, file)
made = subprocess.run([os.environ["PROGRAM"], "make", "en.json", "--growth", "0"], capture_output=True, check=True)
imitated = json.loads(made.stdout)
for spelling in placeholders:
    assert imitated[spelling].endswith(f"·Ṗȧẏ {spelling} ṅǒẇ⟧"), imitated[spelling]
print(f"{len(placeholders)} placeholders were kept")
