#!/usr/bin/env python3
# Runs report in the built program, $PROGRAM, on a large round and on messages with many choices.
import re

from pretend import make, run, timed, write

MESSAGES = 50_000
SCREENS = 1_000


def report(name, screens, exit_code=1):
    files = [f"{number}.txt" for number in range(len(screens))]
    for path, text in zip(files, screens):
        write(path, text)
    with timed(name):
        return run("report", "en.json", *files, exit_code=exit_code).splitlines()


def shown(text, count):
    return re.sub(r"\{n, plural, one \{[^}]*\} other \{([^}]*)\}\}", r"\1", text).replace("#", count)


plural = "You have {n, plural, one {# item} other {# items}} in your cart"
whole = [shown(text, "3") for text in make({f"page.m{n}": plural for n in range(MESSAGES)}).values()]
screens = ["\n".join([whole[0][:-3], *whole[first::SCREENS]]) for first in range(SCREENS)]
lines = report("every message, below a clipped header", screens)
assert lines[0].endswith(f"page.m0 has no closing mark [times: {SCREENS}, screens: {SCREENS}]"), lines[0]
assert lines[1:-1] == [f"unseen: page.m{n}: n one" for n in range(MESSAGES)]
assert lines[-1] == f"faults: 1, messages seen: {MESSAGES}/{MESSAGES}, branches seen: {MESSAGES}/{2 * MESSAGES}"

lines = report("every message clipped", ["\n".join(text[:-3] for text in whole)] * 2)
assert all(line.endswith("[times: 2, screens: 2]") for line in lines[:MESSAGES])
assert lines[MESSAGES:-1] == [f"never whole: page.m{n}" for n in range(MESSAGES)]

# In the last of these, every reading is kept, and each value could have any of the text.
for name, choice, count, choices, showings, seen, exit_code in [
    ("40 choices", "{n, plural, one {# item} other {# items}}", "3", 40, 1_000, 40, 1),
    ("1,000 choices that look alike", "{n, plural, one {# P} other {# P}}", "3", 1_000, 1, 0, 0),
    ("40 choices of just a value", "{n, plural, one {#} other {#}}", "Nguyẽn", 40, 10, 0, 0),
]:
    imitated = make({"m": choice * choices})["m"]
    lines = report(name, ["\n".join([shown(imitated, count)] * showings)], exit_code)
    assert lines[-1] == f"faults: 0, messages seen: 1/1, branches seen: {seen}/{2 * choices}", lines[-1]
