#!/usr/bin/env python3
# Compares what the built program, $PROGRAM, makes of messages with a plain model. That finds
# addresses by regular expressions, and spreads each branch's growth evenly over its other letters.
import random
import re
import string

from pretend import make, run, timed, write

random.seed(1)
ACCENTED = dict(zip(string.ascii_letters, "ȧḃċḋẽḟǧḣǐĵǩḻṁṅǒṗɋṙṡṫǔṽẇẋẏẑȦḂĊḊẼḞǦḢǏĴǨḺṀṄǑṖɊṘṠṪǓṼẆẊẎẐ"))
WORDING = ["http://", "HTTPS://", "www.", "Www", "@", "@", ".", ".kr", "care", "x", "7", "_+-", "/", ",", "é몰", " ", "\u3000"]

# Each has its spelling, the characters that it adds to the length, and whether it ends a web address.
SYNTAX = [("{id}", 0, False), ("%1$s", 0, False), ("&amp;", 1, False), ("&nbsp;", 1, True), ("<b>", 0, True), ("<icon/>", 0, True)]

# These look ahead, since addresses may overlap.
WEB = re.compile(r"(?<![a-zA-Z0-9])(?=((?i:https?://|www\.)\S*))")
MAIL = re.compile(r"(?=([\w.+-]*@[\w.+-]*\.[a-zA-Z][\w.+-]*))", re.ASCII)


def draw_branch(growth, depth=0):
    """Returns the English of a message or a branch, its imitation, and whether it has an address."""
    english, imitated, outline, length, has_address = [], [], "", 0, False
    for _ in range(random.randrange(12)):
        chance = random.random()
        if chance < 0.8:
            text = random.choice(WORDING)
            english += text
            imitated += text
            outline += text
            length += len(text)
        elif chance < 0.96 or depth == 2:
            spelling, shown, ends_web = random.choice(SYNTAX)
            english.append(spelling)
            imitated.append(spelling)
            outline += " " if ends_web else "*"
            length += shown
        else:
            first, last = draw_branch(growth, depth + 1), draw_branch(growth, depth + 1)
            english.append(f"{{g, select, a {{{first[0]}}} other {{{last[0]}}}}}")
            imitated.append(f"{{g, select, a {{{first[1]}}} other {{{last[1]}}}}}")
            outline += " "
            has_address |= first[2] or last[2]

    kept = {at for kind in (WEB, MAIL) for found in kind.finditer(outline) for at in range(*found.span(1))}
    letters = [at for at, c in enumerate(outline) if c in ACCENTED and at not in kept]
    places = [at for at in letters if outline[at] in "aeiouAEIOU"] or letters
    for at in letters:
        imitated[at] = ACCENTED[outline[at]]
    extra = -(-length * growth // 100)
    for left, at in enumerate(reversed(places)):
        imitated[at] *= 1 + extra * (left + 1) // len(places) - extra * left // len(places)
    padding = "" if places else ((" " if kept else "") + "~" * extra)[:extra]
    return "".join(english), "".join(imitated) + padding, has_address or bool(kept)


for growth in [0, 1, 40, 1000]:
    drawn = [draw_branch(growth) for _ in range(5000)]
    assert 1000 < sum(has_address for _, _, has_address in drawn) < 4000
    imitated = make({"m": [row[0] for row in drawn]}, "--growth", str(growth))["m"]
    for (english, expected, _), made in zip(drawn, imitated, strict=True):
        assert made.split("·", 1)[1] == expected + "⟧", (growth, english, expected, made)

# Each is about a million characters of addresses, which a search that starts again would be slow on.
huge = ["www." * 250_000, "a.b@" * 250_000 + "c.d", "a" * 500_000 + "@" + "b." * 250_000]
with timed("huge addresses"):
    made = make({"m": huge}, "--growth", "0")["m"]
    assert [text.split("·")[1][:-1] for text in made] == huge
    write("screen.txt", "\n".join(made))
    assert run("report", "en.json", "screen.txt", "--growth", "0") == "faults: 0, messages seen: 3/3, branches seen: 0/0\n"
