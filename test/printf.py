#!/usr/bin/env python3
# Lets another formatter say what a placeholder is. Whatever Python's % operator accepts has to come
# through the built program, $PROGRAM, unchanged.
import collections
import itertools
import string

from pretend import make


def is_placeholder(spelling):
    for arguments in [(7,), (7, 7), (7, 7, 7), collections.defaultdict(int)]:
        try:
            # The ! has to be left over, and nothing before it.
            if (spelling + "!") % arguments == spelling % arguments + "!":
                return True
        except (TypeError, ValueError):
            pass
    return False


def is_prose(spelling):
    # As NOTES.md says, a space is only a flag of a decimal, and "20% a year" is wording.
    return " " in spelling and spelling[-1] not in "diueEfFgG"


spellings = [
    f"%{name}{''.join(middle)}{size}{letter}"
    for name in ["", "(name)"]
    for count in range(4)
    for middle in itertools.product("-+ #05.*", repeat=count)
    for size in ["", "h", "l", "L"]
    for letter in string.ascii_letters
]
placeholders = [s for s in spellings if not is_prose(s) and is_placeholder(s) and not is_placeholder(s[:-1])]

# A name may have any character that isn't ICU's or a tag's.
names = [f"%(a{c}b){ending}" for c in string.printable + "é이" if c not in "{}<'" for ending in ["s", ".2f"]]
placeholders += [s for s in names if is_placeholder(s)]
assert {"%ld", "%-5s", "%(name)s", "% .5f"} <= set(placeholders)

imitated = make({spelling: f"Pay {spelling} now" for spelling in placeholders}, "--growth", "0")
for spelling in placeholders:
    assert imitated[spelling].endswith(f"·Ṗȧẏ {spelling} ṅǒẇ⟧"), imitated[spelling]
print(f"{len(placeholders)} placeholders were kept")
