# Notes

## Rules that must always hold
1. Placeholders, branch selectors and tags stay exactly as they were, and in the same order.
2. Every possible branch grows by at least the required amount. Whichever branches are chosen, a message shows one opening mark, which no other message has, and one closing mark.
3. An imitation still reads as its English, and has no brace, tag or mark of its own inside the outer marks.
4. Every web or mail address reads in the imitation exactly as it does in the English, at any growth and in any branch. Padding never runs on from one in its own branch or message.
5. The English catalog is never overwritten, and a catalog with a broken message gives no output.
6. A screen of whole messages, each in its own place, gets no findings.
7. A message whose closing mark is missing is reported as possible clipping. Dots more than two lines below its own wording never hide other wording from the report.
8. An inserted value is never reported as untranslated text. Nor is text that a clipped message could be showing as a value, wherever it has dots, down to the mark that ends the doubt.
9. Outside the marks, an address, a separator or a whole listed name is never called untranslated, wherever the name's lines break. An address or a separator never hides untranslated wording.
10. Every finding that `check` gives is counted in exactly one of `report`'s faults.
11. Where values have no imitation letters, a branch that `report` calls seen was really shown, and one that was shown whole is never called unseen. A showing is whole if `check` judges it so.
12. The order of the screens never changes the gaps, and a further screen never makes anything less seen.

## Other rules
These add to SPEC.md and README.md. A line is what README.md defines, which the code calls a *segment*.

Catalogs:
- Messages are read as FormatJS reads them. `#` is a placeholder anywhere inside a plural, and tags needn't be paired.
- A message's key is its path, such as `cart.add` or `tips.0`. Numbers, booleans, nulls and members whose names start with `@` are kept as they are.
- Half of a surrogate pair, such as `\ud83d`, becomes U+FFFD.
- An id is three characters worked out from the key, or more if an earlier message has those.
- Growth is counted in characters, and neither the marks nor inserted values count toward it. It repeats vowels, or other English letters in a branch with no vowels outside its addresses. An empty message gets just the marks.
- Quoted text such as `'{x}'` and entities are kept exactly, without accents.
- Addresses are looked for in plain text, after the syntax is read. So `<care@hanmall.kr>` is a tag. A placeholder, tag, choice, entity or quoted text is never the letter or digit before a web address, and it ends a mail address. Where addresses overlap, as in `care@www.hanmall.kr/help`, all of each is kept.
- Any Unicode white space ends a web address, even in quoted text, and so does a tag that stands for a component. Other quoted text and `''` don't. `&#38;` and `&AMP;` are other entities than `&amp;`, so they do.
- The printf placeholders are those of C, Java, Objective-C and Python, with any position or name, flags, width, precision and size, as in `%(user.name)s`. The exception is Java's `%<s` with no flag or width, which can't be told from a tag, and is refused if no `>` follows.
- A percent sign is wording if it stands between a digit and a word (`20%sale`), or before a word that starts with `o` or `O` (`%off`). So it is before a space or an apostrophe, unless that's the flag of a decimal placeholder, as in `% d`. One with a position, such as `%1$s`, is always a placeholder.
- A component is a self-closing tag, or an opening tag that's directly followed by its own closing tag, whatever the case of their letters. It may show no text. `br`, `hr` and `wbr` never show any.
- Every broken message is listed at once. Besides ICU's syntax errors, that covers a stray `}`, an unclosed quote, a tag that doesn't end in its own branch, ICU's older `choice`, `⟦` or `⟧`, and branches nested about 200 deep. JSON may nest 100 deep, and can't repeat a name.

Matching:
- Matching ignores white space, case, invisible characters and how accents are encoded, but `ß` doesn't match `SS`. An address is matched in the same way, so it may wrap. In the rules below, its letters are unaccented ones, like Korean.
- A value may be any text without marks or three imitation letters in a row.
- Findings go to standard output, and their count to standard error. Columns count characters, even invisible ones. A quote of over 100 characters loses its middle.

Clipping and the doubt:
- A message with no closing mark keeps further lines up to where its own wording resumes, or up to an ellipsis within README.md's two lines. After a value, only imitation letters count as its own wording, even below the value's dots. The ellipsis has to be the value's first, with no message after it on its line, and the lines of an inserted message count toward the two. Past the kept lines, wording is `value or untranslated` wherever the message could go on to show it, which rules out what's below dots that can only be a cut in its own wording.
- Imitation words or a closing mark with no opening mark are possible clipping too, so a message with an ellipsis in place of its middle gets a finding for each half. The text around them on their line is taken to be a value. All further plain text on a side that has no mark is `value or untranslated`, unless the messages that it could be have no value and no unaccented letters.
- A message with other wording or another address is only a `mismatch` if its closing mark is on the last line that it keeps. Otherwise it's reported as two messages that are cut at opposite ends.
- An inserted message that wraps onto a line of its own gives two clippings of the outer one. One that's cut in its id, or with no ellipsis, may take the outer one's closing mark, and then perhaps be called a mismatch.

Joins:
- Two messages on one line are joined, unless a separator is between them, the first is clipped, or a sentence ends there and the second doesn't start in lower case. An address that starts a message gives it its case, unless the message could start with a value.
- Words between joined messages are mentioned in that finding, since they may be a value.
- A message inserted in another is joined to it, but one that has a line to itself is never called inserted.

Outside the marks:
- A letter is whatever Unicode classes as one, except the separator `ㆍ` and the emoji `ℹ️`.
- Any word in any script is untranslated, apart from words with digits, single English letters, words of only imitation letters, addresses and listed names. So `x` passes, while `홈` and `Ø` don't.
- An address is what it is for `make`, and it also ends at a mark. So the rest of one that wraps is wording, and so is `ftp://hanmall.kr`.
- A short label is text with no such word, such as `Q&A` or `3pcs`. It's only reported if its message has at least two letters, and all its letters are that message's own. The one finding quotes all the text, and names every message that's found in it.
- A short label is tried as it is, and then in parts: those between separators, or else between listed names, or else between addresses, or else beside a `·` or `ㆍ` inside a word. Last, any of the signs, numbers and addresses at its ends may be left off. A number that touches a word only may if the word has one letter, so `Q&A12` is found, but `5kg` isn't the message `kg`.
- Only a listed name's letters and digits are compared, so signs and separators in it or between its parts make no difference. An address counts as one word. A name may start in a clipped message, or end in one that has lost its opening mark.

Reports:
- A finding that's compared by its text is compared by all that the screen shows there, even if its quote loses its middle.
- Messages that run together are the same fault as the first one with the others inserted in it, since both are joined fragments that name them in that order.
- Two messages with one key, as in `{"a.b": …, "a": {"b": …}}`, are told apart by their ids. Each has its own faults and gaps.
- A screen that's named twice counts as two.
- In the readings of a whole showing, a value may go on after an ellipsis that ends a line. Otherwise rule 11 would fail where another branch fits the same text.
- Every `--only` key that covers no message is named at once. A key's case matters, and what `--only` leaves out of the gaps doesn't affect the exit code.
