#!/usr/bin/env python3
# Runs the built program, $PROGRAM, on a large portal's catalog and on long screens.
import collections
import json
import os
import random
import subprocess
import time

MESSAGES = 50_000
ROWS = 1_000
random.seed(1)
WORDS = ["".join(random.choices("abcdefghiklmnoprstuvw", k=random.randint(3, 9))) for _ in range(5000)]


def run(name, *arguments):
    started = time.monotonic()
    result = subprocess.run([os.environ["PROGRAM"], *arguments], capture_output=True, encoding="utf-8")
    print(f"{name}: {time.monotonic() - started:.1f} s")
    assert result.returncode in (0, 1), result.stderr
    return result.stdout


def expect_findings(name, screen, expected, values=""):
    for path, text in [("screen.txt", screen), ("values.txt", values)]:
        with open(path, "w", encoding="utf-8") as file:
            file.write(text)
    report = run(name, "check", "en.json", "screen.txt", "--values", "values.txt")
    found = collections.Counter(line.split(": ")[1] for line in report.splitlines())
    assert found == expected, found


def phrase():
    return " ".join(random.choices(WORDS, k=3))


english = {f"page.m{n}": f"{phrase()} to the <b>{phrase()}</b> {{name}}" for n in range(MESSAGES)}
with open("en.json", "w") as file:
    json.dump(english, file)
imitated = json.loads(run("make", "make", "en.json"))
assert list(imitated) == list(english)
assert len({text.split("·")[0] for text in imitated.values()}) == MESSAGES


def shown(catalog):
    return [
        text.replace("<b>", "").replace("</b>", "").replace("{name}", "Ann Lee")
        for text in catalog.values()
    ]


whole = shown(imitated)
expect_findings("every message", "\n".join(whole), {})
expect_findings("every message clipped", "\n".join(text[:-3] for text in whole), {"possible clipping": MESSAGES})
expect_findings("clipped on one line", "… ".join(text[:-3] for text in whole), {"possible clipping": MESSAGES})
expect_findings("one long sentence", " ".join(whole), {"joined fragments": 1})
expect_findings("no opening marks", "\n".join(text[12:] for text in whole[:ROWS]), {"possible clipping": ROWS})
expect_findings("all in English", "\n".join(shown(english)[:ROWS]), {"untranslated": ROWS})
expect_findings(
    "names with dots below a clipped value",
    whole[0][:-3] + "\nXyz 1\nXyz 2" + "\nXyz Max…" * MESSAGES,
    {"possible clipping": 1, "value or untranslated": MESSAGES + 2},
)

names = "\n".join(f"{phrase()} {phrase()}" for _ in range(MESSAGES))
expect_findings("listed names, a word to a line", names.replace(" ", "\n"), {}, values=names)
expect_findings("a long name that nearly repeats", "xy " * MESSAGES, {"untranslated": 1}, values="xy " * 2_000 + "z")

with open("en.json", "w") as file:
    json.dump({"qa": "Q&A"}, file)
expect_findings("a long menu", "M | a@b.kr | " * MESSAGES + "Q&A", {"untranslated": 1})
expect_findings("a label among numbers", "12, " * MESSAGES + "Q&A" + " (3)" * MESSAGES, {"untranslated": 1})
