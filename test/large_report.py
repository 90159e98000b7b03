#!/usr/bin/env python3
# Runs report in the built program, $PROGRAM, on a large round and on messages with many choices.
import json
import os
import re
import subprocess
import time

MESSAGES = 50_000
SCREENS = 1_000


def run(*arguments):
    result = subprocess.run([os.environ["PROGRAM"], *arguments], capture_output=True, encoding="utf-8")
    assert result.returncode in (0, 1), result.stderr
    return result.stdout


def make(english):
    with open("en.json", "w") as file:
        json.dump(english, file)
    return list(json.loads(run("make", "en.json")).values())


def report(name, screens):
    files = [f"{number}.txt" for number in range(len(screens))]
    for path, text in zip(files, screens):
        with open(path, "w", encoding="utf-8") as file:
            file.write(text)
    started = time.monotonic()
    lines = run("report", "en.json", *files).splitlines()
    print(f"{name}: {time.monotonic() - started:.1f} s")
    return lines


def shown(text, count):
    return re.sub(r"\{n, plural, one \{[^}]*\} other \{([^}]*)\}\}", r"\1", text).replace("#", count)


plural = "You have {n, plural, one {# item} other {# items}} in your cart"
whole = [shown(text, "3") for text in make({f"page.m{n}": plural for n in range(MESSAGES)})]
screens = ["\n".join([whole[0][:-3], *whole[first::SCREENS]]) for first in range(SCREENS)]
lines = report("every message, below a clipped header", screens)
assert lines[0].endswith(f"page.m0 has no closing mark [times: {SCREENS}, screens: {SCREENS}]"), lines[0]
assert lines[1:-1] == [f"unseen: page.m{n}: n one" for n in range(MESSAGES)]
assert lines[-1] == f"faults: 1, messages seen: {MESSAGES}/{MESSAGES}, branches seen: {MESSAGES}/{2 * MESSAGES}"

lines = report("every message clipped", ["\n".join(text[:-3] for text in whole)] * 2)
assert all(line.endswith("[times: 2, screens: 2]") for line in lines[:MESSAGES])
assert lines[MESSAGES:-1] == [f"never whole: page.m{n}" for n in range(MESSAGES)]

# In the last of these, every reading is kept, and each value could have any of the text.
for name, choice, count, choices, showings, seen in [
    ("40 choices", "{n, plural, one {# item} other {# items}}", "3", 40, 1_000, 40),
    ("1,000 choices that look alike", "{n, plural, one {# P} other {# P}}", "3", 1_000, 1, 0),
    ("40 choices of just a value", "{n, plural, one {#} other {#}}", "Nguyẽn", 40, 10, 0),
]:
    [imitated] = make({"m": choice * choices})
    lines = report(name, ["\n".join([shown(imitated, count)] * showings)])
    assert lines[-1] == f"faults: 0, messages seen: 1/1, branches seen: {seen}/{2 * choices}", lines[-1]
