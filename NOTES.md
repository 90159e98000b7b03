# Notes

## Rules that must always hold
1. Placeholders, branch selectors and tags stay exactly as they were, and in the same order.
2. Every possible branch grows by at least the required amount.
3. Whichever branches are chosen, a message shows one opening mark, which no other message has, and one closing mark.
4. A message whose closing mark is missing is reported as possible clipping.
5. A value that was inserted in a message is never reported as untranslated text. Nor is text that a clipped message could be showing as a value, wherever it has dots. The screen can't always tell, so below a clipped message this ends at a mark, unless that opens a whole message that could be all of a value.
6. A screen of whole messages, each in its own place, gets no findings.
7. The English catalog is never overwritten, and a catalog with a broken message gives no output.
8. An imitation still reads as its English, and has no brace, tag or mark of its own inside the outer marks.
9. Dots more than two lines below a clipped message's own wording never hide other wording from the report.
10. Where values have no imitation letters, a branch that `report` calls seen was really shown, and one that was shown whole is never called unseen. A showing is whole if `check` judges it so.
11. Every finding that `check` gives is counted in exactly one of `report`'s faults.
12. The order of the screens never changes the gaps, and a further screen never makes anything less seen.
13. Every web or mail address reads in the imitation exactly as it does in the English, at any growth and in any branch.
14. Outside the marks, an address or a separator never hides untranslated wording, and is never itself called untranslated.
15. A whole listed name is never called untranslated, wherever its lines break.
16. Padding never runs on from an address in its own branch or message.

## Other rules
Catalogs:
- Messages are in ICU MessageFormat with tags, as FormatJS reads it, and with printf placeholders. `:name`, `$name` and `%name%` aren't placeholders, and get no warning.
- A message's key is its path, such as `cart.add` or `tips.0`. Numbers, booleans, nulls and members whose names start with `@` are kept as they are.
- Half of a surrogate pair, such as `\ud83d`, becomes U+FFFD.
- An id is three characters worked out from the key, or more if an earlier message has those.
- Growth is 40% unless `--growth` says otherwise. It's counted in characters of a branch's own wording, with its addresses, so neither the marks nor inserted values count toward it.
- One pair of marks goes around the whole message, and none around a branch.
- Growth repeats vowels, or other English letters in a branch with no vowels. A branch with neither gets `~` at its end, and the first of those is a space instead if its own wording has an address. The letters of addresses count as neither. An empty message gets just the marks.
- Where addresses overlap, as in `care@www.hanmall.kr/help`, all of each is kept.
- Addresses are looked for in plain text. A placeholder, tag, choice, entity or quoted text is never the letter or digit before a web address, and ends a mail address.
- Any Unicode white space ends a web address, even in quoted text, and so does a tag that stands for a component. Other quoted text and `''` don't. `&#38;` and `&AMP;` are other entities than `&amp;`, so they do.
- Syntax is read before addresses. So `<care@hanmall.kr>` is a tag, and a percent escape that looks like a printf placeholder, such as `%20d`, is one, and may show any text.
- Quoted text such as `'{x}'`, entities, and tags with their attributes are kept exactly, without accents.
- The printf placeholders are those of C, Java, Objective-C and Python, with any position or name, flags, width, precision and size, as in `%1$-5s`, `%ld` and `%(user.name)s`. The exception is Java's `%<s` with no flag or width, which can't be told from a tag, and is refused if no `>` follows.
- A percent sign is wording if it stands between a digit and a word (`20%sale`), or before a word that starts with `o` or `O` (`%off`). So it is before a space or an apostrophe, unless that's the flag of a decimal placeholder, as in `% d`. One with a position, such as `%1$s`, is always a placeholder.
- `#` is a placeholder anywhere inside a plural. Tags needn't be paired.
- A self-closing tag may show any text or none. So may an opening tag that's directly followed by its own closing tag, whatever the case of their letters. `br`, `hr` and `wbr` show none.
- Every broken message is listed at once. Besides ICU's syntax errors, that covers a stray `}`, an unclosed quote, a tag that doesn't end in its own branch, ICU's older `choice`, `⟦` or `⟧`, and branches nested about 200 deep. JSON may nest 100 deep, and can't repeat a name.

Screens:
- Matching ignores white space, case, invisible characters and how accents are encoded, but `ß` doesn't match `SS`. Columns count characters, even invisible ones.
- A letter is whatever Unicode classes as one, except the separator `ㆍ` and the emoji `ℹ️`.
- A *segment* ends at a line or page break, a tab, or three or more spaces.
- An address is matched as other wording is, so its case is ignored and it may wrap. Its letters are unaccented ones, like Korean, in the rules below.
- A value may be any text without marks or three imitation letters in a row.
- Imitation words or a closing mark with no opening mark are possible clipping too. The text around them in the segment is taken to be a value. So a message with an ellipsis in place of its middle gets a finding for each half.
- A value that goes on after an ellipsis at the end of a segment gives possible clipping, even if its closing mark follows, and however far down the ellipsis is. A false alarm is better than a missed cut.
- A message that's cut in a value with no ellipsis passes as whole if the rest of it seems to follow, as when a later line is just `000⟧`.
- A message with no closing mark keeps the rest of its segment as its value. It keeps further ones up to where its own wording resumes, or up to a value's first ellipsis if that ends one of the next two segments. Those are counted from the last that has the message's id or its own wording, and an inserted message's segments count. Dots that have another message after them in their segment draw no further segment in.
- After a value, only imitation letters count as the message's own wording, since the value could have any others, even below its dots.
- Wording is reported as `value or untranslated` where an unclosed message could go on to show it. That holds below an ellipsis too, unless it can only be a cut in the message's own wording. The doubt goes on past a whole message that could be all of one placeholder's value, and any other mark ends it.
- All the plain text next to a message with no opening mark is `value or untranslated` too, on a side that has no mark, unless the messages that it could be have no value and no unaccented letters.
- Two messages in one segment are joined, unless one of `| ｜ • · ㆍ > › » /` is between them, the first is clipped, or a sentence ends there and the second doesn't start in lower case. A `/`, `·` or `ㆍ` doesn't count if it's inside a word or a number, as in `1/9/2027`. A message inserted in another is joined to it, but one that has a segment to itself is never called inserted.
- An address that starts a message gives it its case, unless the message could start with a value.
- A message with other wording or another address is only a `mismatch` if its closing mark is in the last segment that it keeps. Otherwise it can't be told from two messages that are cut at opposite ends, and is reported as those.
- A sentence that wraps between its fragments isn't called joined, since a line break also separates labels. An inserted message that wraps onto a line of its own is reported as two clippings of the outer one.
- If an inserted message is cut in its id, or with no ellipsis, it may take the outer one's closing mark. The outer one is then reported as clipped, and the inner one perhaps as a mismatch.
- Words between joined messages are mentioned in that finding, since they may be a value.
- Outside the marks, any word in any script is untranslated, apart from words with digits, single English letters, web and mail addresses, and `--values`. Text with no such word, such as `Q&A` or `3pcs`, is still untranslated if it's the English of a message that has at least two letters, and all its letters are that message's own.
- If such text isn't a message as it is, its parts are judged alone: those between separators, or else between listed names, or else between addresses, or else beside a `·` or `ㆍ` inside a word. A `/` inside a word never divides it. The one finding quotes all the text, and names the messages of all its parts.
- If no part is a message either, any of the signs, numbers and addresses at the text's ends may be left off. A number that touches a word only may if the word has one letter, so `Q&A12` is found, but `5kg` isn't the message `kg`.
- Outside the marks, an address is what it is for `make`, and it also ends at a mark. So the rest of one that wraps is wording, and so is `ftp://hanmall.kr`.
- Only a listed name's letters and digits are compared, so signs and separators in it or between its parts make no difference. An address counts as one word. A name may start in a clipped message, or end in one that has lost its opening mark.
- Findings go to standard output, and their count to standard error. A quote of over 100 characters loses its middle.

Reports:
- A finding's whole text is all that the screen shows there, even if its quote loses its middle.
- Messages that run together are the same fault as the first one with the others inserted in it, since both are joined fragments that name them in that order.
- Two messages with one key, as in `{"a.b": …, "a": {"b": …}}`, are told apart by their ids. Each has its own faults and gaps.
- A screen that's named twice counts as two.
- In the readings of a whole showing, a value may go on after an ellipsis that ends a segment. Otherwise rule 10 would fail where another branch fits the same text.
- Every `--only` KEY that covers no message is named at once. A KEY's case matters, and what `--only` leaves out of the gaps doesn't affect the exit code.
