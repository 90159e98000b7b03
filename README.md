# pretend

Finds out what will break when an interface is translated, before anyone translates it.

- `pretend make` turns a catalog of English messages into a readable imitation language, with accents, longer words and boundary marks.
- `pretend check` reads text that testers copied from screens showing that language. It reports clipped messages, untranslated wording and sentences assembled from fragments.

Build it with `stet build`, which writes tmp/main, and put that on your PATH as `pretend`. The examples run in example/.

## Making the imitation

    pretend make en.json -o /tmp/en-XA.json

| English | Imitation |
|-|-|
| `Add to cart` | `⟦vps·ȦȦȦḋḋ ṫǒǒǒ ċȧȧṙṫ⟧` |
| `Hello, <b>{name}</b>!` | `⟦wxq·Ḣẽẽẽḻḻǒǒǒ, <b>{name}</b>!⟧` |
| `{n, plural, =0 {Your cart is empty} one {# item} other {# items}}` | `⟦g7p·{n, plural, =0 {Ẏǒǒǒǔǔǔṙ ċȧȧṙṫ ǐǐǐṡ ẽẽṁṗṫẏ} one {# ǐǐṫẽẽṁ} other {# ǐǐǐṫẽẽṁṡ}}⟧` |

The id after `⟦` says which message it is. The wording of every branch gets 40% longer, or what `--growth PERCENT` says (0 to 1000). Without `-o`, the result is printed.

A catalog is a JSON object, flat or nested, whose strings are ICU messages. They may have placeholders, `plural`, `selectordinal` and `select` branches, tags, HTML entities and printf placeholders such as `%s`, `%1$-5s` and `%ld`.

## Checking screens

    pretend check en.json screen.txt

```
screen.txt:4:1: possible clipping: "⟦m5b·Ṗṙǒǒǒċẽẽẽẽḋ ṫǒǒ ċḣ…": cart.checkout has no closing mark
screen.txt:5:1: joined fragments: "⟦pbj·Ẏǒǒǔǔ ḣȧȧṽẽẽ⟧ 2 ⟦p5c·ċǒǒǒǔǔṗǒǒṅṡ ḻẽẽḟṫ⟧": coupons.before + coupons.after run together
screen.txt:6:1: possible clipping: "⟦rxb·ȦȦȦṙṙǐǐǐṽẽẽṡ ḃẏ Wednes": delivery has no closing mark
screen.txt:7:1: untranslated: "Add to cart": it looks like the English of cart.add
screen.txt:8:1: untranslated: "Contact us": it matches no message, so it may be hard-coded
5 findings in 1 screen
```

Give it the **English** catalog, the same `--growth` as `make` had, and any number of UTF-8 files, or `-` for standard input. A `mismatch` is a message with both marks but other wording, which usually means that the catalog or the growth differs.

- Put separate labels on separate lines, or put tabs between them. A message may wrap over several lines.
- Supply what's visible. A browser copies text that CSS has hidden too, so delete that part.
- Product names and other data outside any message look like untranslated text. List them in a file, one to a line, and pass it with `--values FILE`.

The exit code is 0 if all is well, 1 if there are findings, and 2 for a wrong option or a file that can't be read, parsed or written. NOTES.md has the finer rules.

## What's proved, and what's tested

Proved, for every parsed message:
- The imitation has the same placeholders, selectors and tags, in the same order and spelling.
- The message's own wording, and that of every branch at any depth, grows by the required percentage, rounded up to a whole character.
- Its text starts with the opening mark and its id, and ends with the closing mark.
- A new id differs from every id that's recorded as taken.

Only tested:
- Parsing a message and writing it out again, the accents, and reading and writing catalogs and files.
- That the finished text still has its syntax, its growth and just one pair of marks whichever branches are chosen. This is tried on generated messages.
- All of `check`. It's tried on examples, on generated screens whose faults are known, and on garbled ones. A catalog of 50,000 messages and a screen of as many lines take about a second.
