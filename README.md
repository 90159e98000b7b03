# pretend

Finds out what will break when an interface is translated, before anyone translates it.

- `pretend make` turns a catalog of English messages into a readable imitation language, with accents, longer words and boundary marks.
- `pretend check` reads text that testers copied from screens showing that language. It reports clipped messages, untranslated wording and sentences assembled from fragments.
- `pretend report` sums up a round of such screens. It lists each thing to mend once, and the messages and branches that are still to be tested.

Build it with `stet build`, which writes tmp/main, and put that on your PATH as `pretend`. The examples run in example/.

## Making the imitation

    pretend make en.json -o /tmp/en-XA.json

| English | Imitation |
|-|-|
| `Add to cart` | `⟦vps·ȦȦȦḋḋ ṫǒǒǒ ċȧȧṙṫ⟧` |
| `Hello, <b>{name}</b>!` | `⟦wxq·Ḣẽẽẽḻḻǒǒǒ, <b>{name}</b>!⟧` |
| `Write to care@hanmall.kr` | `⟦hc2·Ẇṙǐǐǐǐǐṫẽẽẽẽ ṫǒǒǒǒ care@hanmall.kr⟧` |
| `{n, plural, =0 {Your cart is empty} one {# item} other {# items}}` | `⟦g7p·{n, plural, =0 {Ẏǒǒǒǔǔǔṙ ċȧȧṙṫ ǐǐǐṡ ẽẽṁṗṫẏ} one {# ǐǐṫẽẽṁ} other {# ǐǐǐṫẽẽṁṡ}}⟧` |

One pair of marks goes around the whole message, and the id after `⟦` says which message it is. The wording of every branch gets 40% longer, or what `--growth PERCENT` says (0 to 1000). Without `-o`, the result is printed.

A catalog is a JSON object, flat or nested, whose strings are ICU messages. They may have placeholders, `plural`, `selectordinal` and `select` branches, tags, HTML entities and printf placeholders such as `%s`, `%1$-5s` and `%ld`, but `:name`, `$name` and `%name%` aren't placeholders. `<price/>` and `<price></price>` stand for a component, which may show any text. Anything like `<Sold out>` is taken for a tag, and wording in a tag's attributes isn't imitated.

Web and mail addresses are copied exactly, with no accents and no repeated letters.
- A **web address** starts at `http://`, `https://` or `www.`, in any case, unless an English letter or a digit is just before it. It runs to the next white space, tag or choice, or to the end of its branch or message. A placeholder or `&amp;` doesn't end it, but any other entity does.
- A **mail address** is an `@` with all the English letters, digits and `. _ + -` that adjoin it on either side, if those after it include a dot followed by a letter. There may be none before it, as in `{user}@hanmall.kr`.

Anything else is still wording, and is imitated, such as a bare `hanmall.kr` or the handle `@hanmall`. An address counts toward its branch's length, so the other wording takes all the growth. A branch with no other English letters gets `~` at its end instead. If its own wording has an address, the first character of that padding is a space, as in `www.hanmall.kr ~~~~~`. An address in another branch, or around this one, gets no space, so a screen may still show `~` touching it.

## Checking screens

    pretend check en.json screen.txt

```
screen.txt:4:1: possible clipping: "⟦m5b·Ṗṙǒǒǒċẽẽẽẽḋ ṫǒǒ ċḣ…": cart.checkout has no closing mark
screen.txt:5:1: joined fragments: "⟦pbj·Ẏǒǒǔǔ ḣȧȧṽẽẽ⟧ 2 ⟦p5c·ċǒǒǒǔǔṗǒǒṅṡ ḻẽẽḟṫ⟧": coupons.before + coupons.after run together
screen.txt:6:1: untranslated: "Add to cart": it looks like the English of cart.add
screen.txt:7:1: untranslated: "Contact us": it matches no message, so it may be hard-coded
screen.txt:8:1: possible clipping: "⟦rxb·ȦȦȦṙṙǐǐǐṽẽẽṡ ḃẏ Wednesday,": delivery has no closing mark
screen.txt:9:1: value or untranslated: "January": it may belong to the clipped message beside it; if not, it matches no message, so it may be hard-coded
6 findings in 1 screen
```

Give it the **English** catalog, the same `--growth` as `make` had, and any number of UTF-8 files, or `-` for standard input. A `mismatch` is a message with both marks but other wording, which usually means that the catalog or the growth differs. An address is part of its message and isn't a value, so a different one is a `mismatch` too. `value or untranslated` is text that a clipped message could have wrapped onto, so mend the clipping and check again.

- Put separate labels on separate lines, or put tabs between them. A message may wrap over several lines.
- Supply what's visible. A browser copies text that CSS has hidden too, so delete that part. Also delete list numbers, bullets and hyphens that the browser adds inside a message.
- Product names and other data outside any message look like untranslated text. List them in a file, one to a line, and pass it with `--values FILE`. A listed name passes however it's spaced or wrapped, if it's whole, has no other word or mark between its parts, and starts and ends where words do.

Outside the marks, addresses, as defined above, and separators are never called untranslated, but wording that touches one is. A short label such as `Q&A` is reported if it's the English of a message, even beside a separator or a count.

Screen text can't say everything, so check has these limits. In them, a tab or a wide gap ends a line too, and blank lines don't count.
- Cards show three lines at most. So an ellipsis draws further lines into a clipping only if it ends one of the next two, counted from the last line with the message's opening mark or its own wording.
- Dots in a value may be typed or mark a cut. If the message has no closing mark, the wording below them is `value or untranslated`.
- That doubt, with or without dots, goes on past a whole message that could be all of one placeholder's value, as far as the unclosed message could then go. Any other mark ends it. So `Contact us` below `⟦Sold by` and `⟦Home⟧` is `untranslated`, even if it's really more of the seller's name.
- A value that goes on after an ellipsis at the end of a line gives possible clipping, even if its closing mark follows.
- A stray closing mark may complete a message that's cut in a value with no ellipsis.
- A sentence that wraps between its fragments isn't called joined.
- A message that wraps and has other wording, or another address, may give possible clipping instead of a `mismatch`.
- A value beside an address may be any text, so extra characters on that side are taken for part of it.
- If a message inside another is clipped, the outer one may be blamed.
- A word with a digit passes, even `3일전`, and so does one English letter added after a message, such as a plural `s`.
- A `/` inside a word isn't a separator, so the short labels in `Q&A/A/S` are missed.
- A listed name that's cut is called untranslated.
- One catalog is read, and only the last `--values`.

The exit code is 0 if all is well, 1 if there are findings, and 2 for a wrong option or a file that can't be read, parsed or written. NOTES.md has the finer rules.

## Summing up a round

    pretend report en.json screen.txt --only cart

```
screen.txt:4:1: possible clipping: "⟦m5b·Ṗṙǒǒǒċẽẽẽẽḋ ṫǒǒ ċḣ…": cart.checkout has no closing mark [times: 1, screens: 1]
(and five more faults)
unseen: cart.add
unseen: cart.count: n =0
unseen: cart.count: n one
never whole: cart.checkout
faults: 6, messages seen: 1/3, branches seen: 1/3
```

It takes screens, `--values` and `--growth` as `check` does, writes no file, and prints three parts.

1. **Faults** are `check`'s findings, with repeats merged. Findings are one fault if they have the same kind and name the same messages, in the same order, by the ids on the screen. One that names no message by id, or an unknown one, is compared by its kind and its text instead, ignoring case and white space. Each fault has its first finding's line, and those on more screens come first.
2. **Gaps** are in the catalog's order. A message is seen if some screen shows it whole, even wrapped, joined or inside another. Otherwise it's `never whole` if a finding names it by id, and else `unseen`. Its English doesn't count. A seen message's branches are judged from its whole showings, and named as in `gift: who other > n one`. Nothing is listed inside an unseen branch.
3. **Totals** count every branch at every depth, listed or not. `maybe seen` doesn't count as seen.

`--only KEY`, which may be repeated, limits the gaps and their totals to that key and those below it, so `cart` covers `cart.add` but not `cartoon`. Faults are still all listed. A KEY that covers no message is refused.

Screen text doesn't say which branch was chosen. So `report` takes all the ways to read a showing, and keeps those with the fewest imitation letters inside values. A branch is seen if all the kept readings of some showing go through it, `maybe seen` if only some do, and else `unseen`. That has these limits:
- Branches that show the same text, as in `one {# P} other {# P}`, stay `maybe seen` however often they're tested. Check those by hand.
- A value with imitation letters may be taken for wording, and so credit the wrong branch.
- So may a cut message that a stray closing mark completes, since `check` takes that for whole.

The exit code is 1 if there's a fault, or a gap that's `unseen` or `never whole`, and else 0. A refused KEY, or anything that would stop `check`, gives 2 and no report.

## What's proved, and what's tested

### make
Proved, for every message that's accepted, from its English text to its finished text:
- The finished text is `⟦`, the id, `·`, the imitation and `⟧`. It has no other mark.
- Whatever the parser takes for a placeholder, a selector or a tag is kept, in the same order and spelling. Parsing loses no character.
- The wording still reads as the English. Each English letter outside an address has its own accent and may be repeated, every other character is there once and unchanged, and all that's added is padding at the end of a branch. That's all `~`, except that its first character is a space if the branch's own wording has an address. So no brace, quote, `<` or `>` is added or lost.
- Every address is copied exactly, at any growth and in any branch. Its own branch's padding never touches it.
- The only English letters of the wording that get no accent are those of addresses, as defined above. Wording is whatever the parser doesn't take for a placeholder, a tag, an entity or quoted text.
- The message's own wording, and that of every branch at any depth, counted with its addresses, grows by the required percentage, rounded up to a whole character.
- A new id differs from every id that's recorded as taken.

Checked on every run, and proved to be checked before anything is written: the output isn't the catalog's own file. It's also proved that only `make` writes a file.

Only tested:
- That the parser accepts valid messages and recognizes their syntax. It's compared with another ICU parser on examples, and with the grammars of C, Java and Objective-C and with Python's formatter for printf placeholders.
- Which letters are repeated, that padding is used only where none can be, and that the rules for addresses change nothing in a message that has none. Generated messages, with and without addresses, are compared with a plain model.
- That the finished text parses as the English did, with the same addresses, and shows its growth and one pair of marks whichever branches are chosen. A mark that's written as an HTML entity is refused.
- Reading and writing catalogs: that every message is reached and gets its own id, and that a broken one stops the output.

### check
Proved, for every screen and catalog:
- Every opening mark is reported as possible clipping, at its line and column, unless it's paired with a later closing mark that no other opening mark is paired with. That may be a stray one, as NOTES.md explains.
- Nothing in a whole message is called untranslated, however it wraps, and the message isn't called clipped or a mismatch.
- Nothing that a message could be showing is called untranslated once it has lost its end, however it wraps and wherever its values have dots. That's proved for whole lines, down to the next mark.
- Nothing between a pair of marks on one line is called untranslated, even if the catalog lacks the message, unless there's an ellipsis or another mark between them.
- Nothing in those messages is called `value or untranslated` either. For one that has lost its end, that's proved for its first line. It's also proved down to the first ellipsis that ends a line, if that's in a value and at most two lines below a line with the message's id, or with wording that can't be a value.

Here a tab or a wide gap ends a line too. The points about a whole message, or one that has lost its end, hold if it shows its whole id, and its values have no mark, and no imitation letter that stands between two others. In a whole message, a value may end in an ellipsis, but can't go on after one that ends a line.

These proofs start from the screen's visible characters and from each message's pattern, which says what it can show. They end at the list of findings. Only tested:
- Getting those characters from the text, making the patterns, which are compared with a plain model, and finding one by its id.
- That untranslated wording, doubtful text, joined fragments, mismatches, such as a different address, and lost opening marks are found, and that separate messages aren't called joined.
- What's called untranslated outside the marks. The search for addresses is `make`'s proved one, but giving it the screen's text and using its answer are only tested, as are separators, short labels and listed names. Those names are compared with a plain model.
- How far the doubt goes past a whole message, which is compared with a plain model too.
- That dots more than two lines below a clipped message's own wording hide no wording, and that a word of one or two imitation letters after a value starts the count again.
- Messages inside others, and a message that has lost its opening mark, is cut in its id, or has an ellipsis in place of its own wording.
- Printing the findings, and the exit codes.

The tests use examples, garbled screens, and generated screens with known faults, which are wrapped at a drawn width and cut with or without an ellipsis. A catalog of 50,000 messages and a screen with all of them take about a second. With that catalog, each thousand lines that lack an opening mark take about three seconds more, and each thousand hard-coded lines of common words about six. A thousand lines such as `A1234`, whose only letter is a common word, take about two.

### report
Proved:
- Each finding adds one to the `times` of just one fault. The list of faults loses none of those counts, and has the highest `screens` counts first.
- A further screen never makes a message or a branch less seen, and the order of the screens doesn't change how well it's seen.
- The way that a whole message was really shown is always among the kept readings, if its values have no imitation letters and no inserted message.

These proofs cover the counting and the search for readings, but not the code around them. Only tested:
- That `report` gets all of `check`'s findings, from every screen.
- Which findings are one fault, counting their screens, and the order of ties. These are compared with a plain model on garbled screens.
- Which messages a screen shows whole, that just the readings with the fewest letters are kept, and which branches a reading goes through. So it's only tested that a branch that's called seen was really shown, and that one that was shown isn't called unseen. The gaps are compared with a model that tries every reading, and with the branches that generated screens really showed.
- Listing the gaps, the totals, `--only` and the exit codes.

A round of 1,000 screens that show 50,000 messages with plurals takes about a second. So do 1,000 showings of a message with 40 choices in a row. Hard-coded lines slow `report` as they do `check`, on every screen that has them.
