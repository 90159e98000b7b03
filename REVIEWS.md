# Reviews

## 2027-01-09, after the ticket on addresses

Tried, with the built program:
- About 70 awkward messages through `make`: addresses beside placeholders, entities, tags and percent signs, and in branches. Also odd JSON, a catalog that's cut short, piped in or already imitated, and an output that's a link to the catalog or a full disk.
- About 60 screens and rounds by hand, with changed, wrapped and cut addresses, joins, nested choices, and repeated, reordered and empty screens.
- 700 generated catalogs with addresses, shown by a separate renderer: whole, wrapped, cut and garbled. There was no panic, no false alarm beyond README.md's limit on dots, no missed cut, no value called untranslated, and no shown branch called unseen.
- A catalog of 10,000 messages, screens of 40,000 lines, and messages nested 20,000 deep. The slowest run took under 4 seconds.

### Bugs
Both are in text outside the marks, and are older than the ticket, which says that such text "is judged as before". Both go against the rule that NOTES.md already gave: "Outside the marks, any word in any script is untranslated, apart from words with digits, single Latin letters, web and mail addresses, and `--values`."

**1. Untranslated wording is missed if no space separates it from an address or an `@`.** With the catalog `{"mail": "Email:care@hanmall.kr"}`, run `pretend check` on this screen:

    Email:care@hanmall.kr
    고객센터(care@hanmall.kr)
    Link:http://old.hanmall.kr
    @hanmall

- Right: four `untranslated` findings, and exit code 1. The first line is the catalog's own English, and `make` does imitate its `Email`. `고객센터` and `Link` are outside their addresses, and README.md says that `@hanmall` is wording.
- Got: no finding for any of the lines, and exit code 0. `report` lists no fault either. With a space, `Email: care@hanmall.kr` is reported.

**2. A `www.` address in brackets or quotes is called untranslated.** With the same catalog, check the screen `(www.hanmall.kr)`, or `"www.hanmall.kr"`.

- Right: no finding, since its only letters are those of a web address. `www.hanmall.kr` and `(https://hanmall.kr)` get none.
- Got: `untranslated: "(www.hanmall.kr)": it matches no message, so it may be hard-coded`, and exit code 1.

### For the owner to decide
These follow README.md or NOTES.md, but could hurt a user. The worst is first.

1. **Padding runs on from a web address.** `See {l, select, ko {https://hanmall.kr/ko} other {https://hanmall.kr/en}} for more` gets the branch `https://hanmall.kr/ko~~~~~~~~~`, and `https://hanmall.kr/orders/{id}` gets eleven `~` after its id. A web address runs to the next white space, so by the ticket's own definition these read as other addresses, though its first "must hold" says that none does. A tester can't follow them as shown. Should the padding go somewhere else, or be left out?
2. **An address still causes clipping that a translation wouldn't.** `Go https://hanmall.kr/help/returns/international?topic=refunds` grows by 25 characters, all of them in `Go`. The whole message is as long as it was before the ticket. This is NOTES.md's open question.
3. **Some different addresses get no `mismatch`, and exit code 0.** For `See https://hanmall.kr/a%20b/c%2Fd now`, a screen with `https://hanmall.kr/about/contact/old` passes, since `%20b` and `%2F` count as placeholders. Percent-encoded Korean has many of those. A short link `https://han.ml/AbC` that's shown as `https://han.ml/abc` passes too.
4. **A different address in a message that wraps gives two `possible clipping` findings**, where the ticket asks for a `mismatch`. `Write to care@hanmall.kr today` does so when it's shown with `sales@hanmall.kr` and a line break on either side of that. Testers would look for clipping that isn't there.
5. **The tail of an address can complete a clipped message.** For `Hello {name}`, the lines `⟦wcn·Ḣẽẽẽḻḻǒǒ Ki`, `Contact us` and `care@hanmall.kr⟧` get no finding, though they show two cut messages and a hard-coded label. It's the known limit on stray closing marks, but an address no longer has accents to give it away.
6. **An address that ends in `/` hides a join.** The messages `Visit` and `for more` are called joined with `https://hanmall.kr/help` between them, but get no finding with `https://hanmall.kr/`.
7. **A numbered list in a message gives false clipping.** If `<ol><li>Pack it</li><li>Send it</li></ol>` is supplied whole with its visible `1.` and `2.`, it gets four `possible clipping` findings. Bullets do the same. README.md says "Supply what's visible", and doesn't say to delete these.
8. **Some addresses that testers would follow are still imitated**, as the ticket defines them: all of `care@{shop}.hanmall.kr`, the `help` of `help-{shop}@hanmall.kr`, and the path of `www.hanmall.kr<wbr>/help/returns`.
