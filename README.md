# pretend

`pretend` finds out what will break when an interface is translated, before anyone translates it. It turns your English messages into an imitation language that has accents, longer words and a mark at each end. Testers copy the text from screens that show it. `pretend` then tells them which messages are clipped, which wording was never translated, and which sentences are assembled from fragments.

Build it with `stet build`, which writes tmp/main, and put that on your PATH as `pretend`.

## Running a round

A round of testing has three steps. These examples run in example/.

### 1. Make the imitation

Give `make` your catalog, which is a JSON file of English messages.

```console
$ pretend make en.json
{
  "greeting": "⟦wxq·Ḣẽẽẽḻḻǒǒǒ, <b>{name}</b>!⟧",
  "cart": {
    "add": "⟦vps·ȦȦȦḋḋ ṫǒǒǒ ċȧȧṙṫ⟧",
    "count": "⟦g7p·{n, plural, =0 {Ẏǒǒǒǔǔǔṙ ċȧȧṙṫ ǐǐǐṡ ẽẽṁṗṫẏ} one {# ǐǐṫẽẽṁ} other {# ǐǐǐṫẽẽṁṡ}}⟧",
    "checkout": "⟦m5b·Ṗṙǒǒǒċẽẽẽẽḋ ṫǒǒ ċḣẽẽċǩǒǒǔǔṫ⟧"
  },
  "coupons": {
    "before": "⟦pbj·Ẏǒǒǔǔ ḣȧȧṽẽẽ⟧",
    "after": "⟦p5c·ċǒǒǒǔǔṗǒǒṅṡ ḻẽẽḟṫ⟧"
  },
  "delivery": "⟦rxb·ȦȦȦṙṙǐǐǐṽẽẽṡ ḃẏ {day}⟧"
}
```

Add `-o en-XA.json` to save the result, and have your interface show it as a language. The marks `⟦` and `⟧` go around each whole message, and the id after `⟦` says which message it is. Placeholders, selectors, tags, and web and mail addresses stay as they were. The wording of every branch gets 40% longer, unless `--growth PERCENT` gives another amount from 0 to 1000.

### 2. Check the screens

Copy each screen's text into a UTF-8 file, such as example/screen.txt.

- Put separate labels on separate lines, or put tabs between them. A message may wrap over several lines.
- Supply only what's visible. A browser also copies text that CSS has hidden, so delete that. Delete any list numbers, bullets and hyphens that the browser adds inside a message too.
- Product names and other data outside any message look like untranslated text. List them in a file, one to a line, and pass it with `--values FILE`.

Give `check` the **English** catalog, the same `--growth` as `make` had, and any number of screens. A screen named `-` is read from standard input.

```console
$ pretend check en.json screen.txt
screen.txt:4:1: possible clipping: "⟦m5b·Ṗṙǒǒǒċẽẽẽẽḋ ṫǒǒ ċḣ…": cart.checkout has no closing mark
screen.txt:5:1: joined fragments: "⟦pbj·Ẏǒǒǔǔ ḣȧȧṽẽẽ⟧ 2 ⟦p5c·ċǒǒǒǔǔṗǒǒṅṡ ḻẽẽḟṫ⟧": coupons.before + coupons.after run together
screen.txt:6:1: untranslated: "Add to cart": it looks like the English of cart.add
screen.txt:7:1: untranslated: "Contact us": it matches no message, so it may be hard-coded
screen.txt:8:1: possible clipping: "⟦rxb·ȦȦȦṙṙǐǐǐṽẽẽṡ ḃẏ Wednesday,": delivery has no closing mark
screen.txt:9:1: value or untranslated: "January": it may belong to the clipped message beside it; if not, it matches no message, so it may be hard-coded
6 findings in 1 screen
```

| Finding | What it means |
|-|-|
| `possible clipping` | A message has lost a mark, so some of it is probably cut off. |
| `joined fragments` | One sentence is made of several messages, which a translator can't reorder. |
| `untranslated` | Some wording is outside the marks. It's a message's English, or it may be hard-coded. |
| `value or untranslated` | A clipped message could have wrapped onto this wording. Mend the clipping, and check again. |
| `mismatch` | A message has both marks but other wording. Usually the catalog or the growth differs. |

### 3. Sum up the round

Give `report` all the round's screens. It takes the same arguments as `check`, and writes no file.

```console
$ pretend report en.json screen.txt
screen.txt:4:1: possible clipping: "⟦m5b·Ṗṙǒǒǒċẽẽẽẽḋ ṫǒǒ ċḣ…": cart.checkout has no closing mark [times: 1, screens: 1]
screen.txt:5:1: joined fragments: "⟦pbj·Ẏǒǒǔǔ ḣȧȧṽẽẽ⟧ 2 ⟦p5c·ċǒǒǒǔǔṗǒǒṅṡ ḻẽẽḟṫ⟧": coupons.before + coupons.after run together [times: 1, screens: 1]
screen.txt:6:1: untranslated: "Add to cart": it looks like the English of cart.add [times: 1, screens: 1]
screen.txt:7:1: untranslated: "Contact us": it matches no message, so it may be hard-coded [times: 1, screens: 1]
screen.txt:8:1: possible clipping: "⟦rxb·ȦȦȦṙṙǐǐǐṽẽẽṡ ḃẏ Wednesday,": delivery has no closing mark [times: 1, screens: 1]
screen.txt:9:1: value or untranslated: "January": it may belong to the clipped message beside it; if not, it matches no message, so it may be hard-coded [times: 1, screens: 1]
unseen: cart.add
unseen: cart.count: n =0
unseen: cart.count: n one
never whole: cart.checkout
never whole: delivery
faults: 6, messages seen: 4/7, branches seen: 1/3
```

It prints the faults first, which are `check`'s findings with the repeats merged. Then come the gaps, which are the messages and branches that are still to be tested. The totals are last.

To test one part of the catalog, add `--only cart`. That limits the gaps and their totals to `cart` and the keys below it, such as `cart.add` but not `cartoon`. All the faults are still listed. You may repeat `--only`, and a key that covers no message is refused.

### Exit codes

- The code is 0 if all is well.
- It's 1 if `check` has a finding, or if `report` has a fault or a gap that's `unseen` or `never whole`.
- It's 2 for a wrong option, a refused key, or a file that can't be read, parsed or written. No report is printed then.

## What's proved, and what's only tested

`stet prove --thorough` checks the proofs, and `stet test --thorough --scripts` runs the tests. The terms that are used here are defined [below](#finer-definitions).

### make

These rules are proved for every message that's accepted, from its English text to its finished text.
- The finished text is `⟦`, the id, `·`, the imitation and `⟧`. It has no other mark.
- Whatever the parser takes for a placeholder, a selector or a tag is kept, in the same order and spelling. Parsing loses no character.
- The wording still reads as the English. Each English letter outside an address has its own accent and may be repeated, and every other character is there once and unchanged. Only padding is added, at the end of a branch, so no brace, quote, `<` or `>` is added or lost.
- Every address is copied exactly, at any growth and in any branch, and its own branch's padding never touches it.
- The message's own wording, and that of every branch at any depth, grows by the required percentage, rounded up to a whole character.
- A new id differs from every id that's recorded as taken.

Every run checks that the output isn't the catalog's own file. It's proved that this check comes before anything is written, and that only `make` writes a file.

The rest is only tested.
- The parser is compared with another ICU parser on examples. For printf placeholders, it's compared with the grammars of C, Java and Objective-C, and with Python's formatter.
- A plain model checks which letters are repeated, and that padding is only used where none can be. It has messages with and without addresses.
- Tests check that the finished text parses as the English did, with the same addresses, and shows its growth and one pair of marks whichever branches are chosen. They also check that a mark is refused if it's written as an HTML entity.
- Tests check that every message in a catalog is reached and gets its own id, and that a broken one stops the output.

### check

These rules are proved for every screen and catalog.
- Every opening mark is reported as possible clipping, at its line and column, unless it's paired with a later closing mark that no other opening mark is paired with. That closing mark may be a stray one.
- Nothing in a whole message is called `untranslated` or `value or untranslated`, however it wraps, and the message isn't called clipped or a mismatch.
- Nothing between a pair of marks on one line gets either of those two findings, even if the catalog lacks the message, unless there's an ellipsis or another mark between them.
- Once a message has lost its end, nothing that it could be showing is called `untranslated`, however it wraps and wherever its values have dots. That's proved for whole lines, down to the next mark.
- The first line of such a message isn't called `value or untranslated` either. Nor is anything down to the first ellipsis that ends a line, if that's in a value and at most two lines below the message's id, or below wording that can't be a value.

The rules about a whole message, or one that has lost its end, hold if it shows its whole id, and its values have no mark and no imitation letter that stands between two others. In a whole message, a value may end in an ellipsis, but can't go on after one that ends a line.

The proofs start from the screen's visible characters and from each message's pattern, which says what it can show. They end at the list of findings. The rest is only tested, on examples, on garbled screens, and on generated screens with known faults, which are wrapped and cut in many ways.
- Tests cover getting the characters from the text, making the patterns, finding one by its id, printing the findings and the exit codes.
- Tests check that untranslated wording, doubtful text, joined fragments, mismatches and lost opening marks are found, and that separate messages aren't called joined.
- Tests cover the separators, short labels, listed names and addresses outside the marks. The search for addresses is `make`'s proved one, but giving it the screen's text and using its answer aren't proved.
- Tests check that dots more than two lines below a clipped message's own wording hide no wording, and that a word of one or two imitation letters after a value starts that count again.
- Tests cover messages inside others, and a message that has lost its opening mark, is cut in its id, or has an ellipsis in place of its own wording.
- Plain models check the patterns, the listed names, and how far the doubt goes past a whole message.

### report

These rules are proved, for the counting and the search for readings but not the code around them.
- Each finding adds one to the `times` of just one fault. The list of faults loses none of those counts, and has the highest `screens` counts first.
- A further screen never makes a message or a branch less seen, and the order of the screens doesn't change how well it's seen.
- The way that a whole message was really shown is always among the kept readings, if its values have no imitation letters and no inserted message.

The rest is only tested.
- Tests check that `report` gets all of `check`'s findings from every screen. They also cover listing the gaps, the totals, `--only` and the exit codes.
- On garbled screens, a plain model checks which findings are one fault, the count of their screens and the order of ties.
- Tests cover which messages a screen shows whole, which readings are kept, and which branches a reading goes through. So it's only tested that a branch that's called seen was really shown, and that one that was shown isn't called unseen. The gaps are compared with a model that tries every reading, and with the branches that generated screens really showed.

## Finer definitions

NOTES.md has the rules that must always hold, and the smaller ones that aren't given here.

### Catalogs

A catalog is a JSON object, flat or nested, whose strings are ICU messages. They may have placeholders, `plural`, `selectordinal` and `select` branches, tags, HTML entities, and printf placeholders such as `%s`, `%1$-5s` and `%ld`. The tags `<price/>` and `<price></price>` stand for a component, which may show any text. **Wording** is whatever the parser doesn't take for a placeholder, a tag, an entity or quoted text.

A **web address** starts at `http://`, `https://` or `www.`, in any case, unless an English letter or a digit is just before it. It runs to the next white space, tag or choice, or to the end of its branch or message. A placeholder or `&amp;` doesn't end it, but any other entity does.

A **mail address** is an `@` with all the English letters, digits and `. _ + -` that adjoin it on either side, if those after it include a dot followed by a letter. There may be none before it, as in `{user}@hanmall.kr`. A bare `hanmall.kr` and the handle `@hanmall` aren't addresses, so they're imitated.

An address counts toward its branch's length, but gets no accents or repeated letters. So `Write to care@hanmall.kr` becomes `Ẇṙǐǐǐǐǐṫẽẽẽẽ ṫǒǒǒǒ care@hanmall.kr`. A branch with no other English letters grows by **padding**, which is a row of `~` at its end. If the branch's own wording has an address, the first character of the padding is a space, as in `www.hanmall.kr ~~~~~`.

### Screens

In the rules and limits on this page, a **line** ends at a line or page break, at a tab, or at three or more spaces, and blank lines don't count. The **separators** are `| ｜ • · ㆍ > › » /`, but a `/`, `·` or `ㆍ` isn't one inside a word or a number, as in `1/9/2027`.

An address in a message isn't a value, so a different one is a `mismatch`. Outside the marks, addresses and separators are never called untranslated, but wording that touches one is. A **short label** such as `Q&A` is reported if it's the English of a message, even beside a separator or a count. A **listed name**, from `--values`, passes however it's spaced or wrapped, if it's whole, has no other word or mark between its parts, and starts and ends where words do.

### Reports

Findings are one **fault** if they have the same kind and name the same messages, in the same order, by the ids on the screen. A finding that names no message by id, or names an unknown one, is compared by its kind and its text instead, ignoring case and white space. Each fault has its first finding's line, and those on more screens come first.

The **gaps** are in the catalog's order. A message is seen if some screen shows it whole, even if it's wrapped, joined or inside another. Otherwise it's `never whole` if a finding names it by id, and else `unseen`. Its English doesn't count. A seen message's branches are judged from its whole showings, and are named as in `gift: who other > n one`. Nothing is listed inside an unseen branch, but the totals count every branch at every depth.

Screen text doesn't say which branch was chosen. So `report` takes all the **readings** of a showing, and keeps those with the fewest imitation letters inside values. A branch is seen if all the kept readings of some showing go through it. It's `maybe seen` if only some do, which doesn't count as seen, and otherwise it's `unseen`.

## Limits

### What make misses

- `:name`, `$name` and `%name%` aren't placeholders, and get no warning.
- Anything like `<Sold out>` is taken for a tag, and is expected to show nothing. An HTML comment is imitated, and is expected on the screen. Either can make a good screen a `mismatch`, with no warning.
- Wording in a tag's attributes isn't imitated, even if it has branches, so it's never tested for clipping.
- An address that a placeholder or a tag splits may be partly imitated. That happens to all of `care@{shop}.hanmall.kr`, to the `help` of `help-{shop}@hanmall.kr`, and to the path of `www.hanmall.kr<wbr>/help`.
- A long address makes the words beside it grow more than a translation would, which may cause clipping.
- Padding gets no space where the address is across the edge of a branch. So `문의: {l, select, other {See www.hanmall.kr}}` shows `www.hanmall.kr~~`, which a tester can't follow as shown.

### What screen text can't tell check

About clipping, it has these limits.
- Cards show three lines at most. So an ellipsis draws further lines into a clipping only if it ends one of the next two, counted from the last line with the message's opening mark or its own wording.
- Dots in a value may be typed, or may mark a cut. If the message has no closing mark, the wording below them is `value or untranslated`.
- That doubt, with or without dots, goes on past a whole message that could be all of one placeholder's value, as far as the unclosed message could then go. Any other mark ends it. So `Contact us` below `⟦Sold by` and `⟦Home⟧` is `untranslated`, even if it's really more of the seller's name.
- A value that goes on after an ellipsis at the end of any line gives possible clipping, even if its closing mark follows. A false alarm is better than a missed cut.
- A stray closing mark, such as a later line `000⟧` or the tail of an address, may complete a message that's cut in a value with no ellipsis.
- A clipped value takes the rest of its line, even past its ellipsis and any separators. So a label there gets no finding of its own, and a message there may be called inserted.
- If a message inside another is clipped, the outer one may be blamed.

About joins and mismatches, it has these.
- A sentence that wraps between its fragments isn't called joined, since a line break also separates labels.
- An address that ends in `/` between two fragments is taken for a separator, and hides their join.
- The end of a sentence may be misjudged. `Thanks! 🎉` is called joined to a message after it, while a value such as `Acme Inc.` hides a join and is called untranslated.
- A message that wraps and has other wording, or another address, may give possible clipping instead of a `mismatch`.
- A value beside an address may be any text, so extra characters on that side are taken for part of it.
- Some different addresses pass. Their case is ignored, and a percent escape that looks like a printf placeholder, such as `%20b` or `%2F`, may show any text.
- Only one catalog is read. A key has the same id in every catalog, so a message from another may give a `mismatch`.

About untranslated wording, it has these.
- A word with a digit passes, even `3일전`. So does one English letter that's added after a message, such as a plural `s` or `(s)`.
- A `/` inside a word isn't a separator, so the short labels in `Q&A/A/S` are missed.
- A listed name that's cut is called untranslated.
- A message's English passes if it's also a listed name, such as `Gift card`.
- Only the last `--values` is read.

### What report can't tell

- Branches that show the same text, as in `one {# P} other {# P}`, stay `maybe seen` however often they're tested. Check those by hand.
- A value with imitation letters may be taken for wording, and so credit the wrong branch. So may a cut message that a stray closing mark completes, since `check` takes that for whole.

### Speed

Checking a screen that shows all of a catalog's 50,000 messages takes about a second. With that catalog, each thousand lines that lack an opening mark take about three seconds more, and each thousand hard-coded lines of common words take about six. A thousand lines such as `A1234`, whose only letter is a common word, take about two.

A report on 1,000 screens that show 50,000 messages with plurals takes about a second, and so does one on 1,000 showings of a message with 40 choices in a row. Hard-coded lines slow `report` as they do `check`, on every screen that has them. With 50,000 messages, a footer of ten such lines on 1,000 screens takes about half a minute.
