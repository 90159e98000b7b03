#!/usr/bin/env python3
# Runs the built program, $PROGRAM, on a large portal's catalog and on long screens.
import collections
import random

from pretend import make, run, timed, write

MESSAGES = 50_000
ROWS = 1_000
random.seed(1)
WORDS = ["".join(random.choices("abcdefghiklmnoprstuvw", k=random.randint(3, 9))) for _ in range(5000)]


def expect_findings(name, screen, expected, values=""):
    write("screen.txt", screen)
    write("values.txt", values)
    with timed(name):
        report = run("check", "en.json", "screen.txt", "--values", "values.txt", exit_code=1 if expected else 0)
    found = collections.Counter(line.split(": ")[1] for line in report.splitlines())
    assert found == expected, found


def phrase():
    return " ".join(random.choices(WORDS, k=3))


english = {f"page.m{n}": f"{phrase()} to the <b>{phrase()}</b> {{name}}" for n in range(MESSAGES)}
with timed("make"):
    imitated = make(english)
assert list(imitated) == list(english)
assert len({text.split("·")[0] for text in imitated.values()}) == MESSAGES


def shown(catalog):
    return [
        text.replace("<b>", "").replace("</b>", "").replace("{name}", "Ann Lee")
        for text in catalog.values()
    ]


whole = shown(imitated)
expect_findings("every message", "\n".join(whole), {})
expect_findings("every message clipped", "\n".join(text[:-3] for text in whole), {"possible clipping": MESSAGES})
expect_findings("clipped on one line", "… ".join(text[:-3] for text in whole), {"possible clipping": MESSAGES})
expect_findings("one long sentence", " ".join(whole), {"joined fragments": 1})
expect_findings("no opening marks", "\n".join(text[12:] for text in whole[:ROWS]), {"possible clipping": ROWS})
expect_findings("all in English", "\n".join(shown(english)[:ROWS]), {"untranslated": ROWS})
expect_findings(
    "names with dots below a clipped value",
    whole[0][:-3] + "\nXyz 1\nXyz 2" + "\nXyz Max…" * MESSAGES,
    {"possible clipping": 1, "value or untranslated": MESSAGES + 2},
)

names = "\n".join(f"{phrase()} {phrase()}" for _ in range(MESSAGES))
expect_findings("listed names, a word to a line", names.replace(" ", "\n"), {}, values=names)
expect_findings("a long name that nearly repeats", "xy " * MESSAGES, {"untranslated": 1}, values="xy " * 2_000 + "z")

write("en.json", '{"qa": "Q&A"}')
expect_findings("a long menu", "M | a@b.kr | " * MESSAGES + "Q&A", {"untranslated": 1})
expect_findings("a label among numbers", "12, " * MESSAGES + "Q&A" + " (3)" * MESSAGES, {"untranslated": 1})
