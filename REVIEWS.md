# Reviews

## 2027-01-09, after the ticket on addresses

Tried, with the built program:
- About 70 awkward messages through `make`: addresses beside placeholders, entities, tags and percent signs, and in branches. Also odd JSON, a catalog that's cut short, piped in or already imitated, and an output that's a link to the catalog or a full disk.
- About 60 screens and rounds by hand, with changed, wrapped and cut addresses, joins, nested choices, and repeated, reordered and empty screens.
- 700 generated catalogs with addresses, shown by a separate renderer: whole, wrapped, cut and garbled. There was no panic, no false alarm beyond README.md's limit on dots, no missed cut, no value called untranslated, and no shown branch called unseen.
- A catalog of 10,000 messages, screens of 40,000 lines, and messages nested 20,000 deep. The slowest run took under 4 seconds.

### Bugs
Both are in text outside the marks, and are older than the ticket, which says that such text "is judged as before". Both go against the rule that NOTES.md already gave: "Outside the marks, any word in any script is untranslated, apart from words with digits, single Latin letters, web and mail addresses, and `--values`."

**1. Untranslated wording is missed if no space separates it from an address or an `@`.** With the catalog `{"mail": "Email:care@hanmall.kr"}`, run `pretend check` on this screen:

    Email:care@hanmall.kr
    고객센터(care@hanmall.kr)
    Link:http://old.hanmall.kr
    @hanmall

- Right: four `untranslated` findings, and exit code 1. The first line is the catalog's own English, and `make` does imitate its `Email`. `고객센터` and `Link` are outside their addresses, and README.md says that `@hanmall` is wording.
- Got: no finding for any of the lines, and exit code 0. `report` lists no fault either. With a space, `Email: care@hanmall.kr` is reported.

**2. A `www.` address in brackets or quotes is called untranslated.** With the same catalog, check the screen `(www.hanmall.kr)`, or `"www.hanmall.kr"`.

- Right: no finding, since its only letters are those of a web address. `www.hanmall.kr` and `(https://hanmall.kr)` get none.
- Got: `untranslated: "(www.hanmall.kr)": it matches no message, so it may be hard-coded`, and exit code 1.

### For the owner to decide
These follow README.md or NOTES.md, but could hurt a user. The worst is first.

1. **Padding runs on from a web address.** `See {l, select, ko {https://hanmall.kr/ko} other {https://hanmall.kr/en}} for more` gets the branch `https://hanmall.kr/ko~~~~~~~~~`, and `https://hanmall.kr/orders/{id}` gets eleven `~` after its id. A web address runs to the next white space, so by the ticket's own definition these read as other addresses, though its first "must hold" says that none does. A tester can't follow them as shown. Should the padding go somewhere else, or be left out?
2. **An address still causes clipping that a translation wouldn't.** `Go https://hanmall.kr/help/returns/international?topic=refunds` grows by 25 characters, all of them in `Go`. The whole message is as long as it was before the ticket. This is NOTES.md's open question.
3. **Some different addresses get no `mismatch`, and exit code 0.** For `See https://hanmall.kr/a%20b/c%2Fd now`, a screen with `https://hanmall.kr/about/contact/old` passes, since `%20b` and `%2F` count as placeholders. Percent-encoded Korean has many of those. A short link `https://han.ml/AbC` that's shown as `https://han.ml/abc` passes too.
4. **A different address in a message that wraps gives two `possible clipping` findings**, where the ticket asks for a `mismatch`. `Write to care@hanmall.kr today` does so when it's shown with `sales@hanmall.kr` and a line break on either side of that. Testers would look for clipping that isn't there.
5. **The tail of an address can complete a clipped message.** For `Hello {name}`, the lines `⟦wcn·Ḣẽẽẽḻḻǒǒ Ki`, `Contact us` and `care@hanmall.kr⟧` get no finding, though they show two cut messages and a hard-coded label. It's the known limit on stray closing marks, but an address no longer has accents to give it away.
6. **An address that ends in `/` hides a join.** The messages `Visit` and `for more` are called joined with `https://hanmall.kr/help` between them, but get no finding with `https://hanmall.kr/`.
7. **A numbered list in a message gives false clipping.** If `<ol><li>Pack it</li><li>Send it</li></ol>` is supplied whole with its visible `1.` and `2.`, it gets four `possible clipping` findings. Bullets do the same. README.md says "Supply what's visible", and doesn't say to delete these.
8. **Some addresses that testers would follow are still imitated**, as the ticket defines them: all of `care@{shop}.hanmall.kr`, the `help` of `help-{shop}@hanmall.kr`, and the path of `www.hanmall.kr<wbr>/help/returns`.

## 2027-01-09, a second review, away from addresses

Tried, with the built program:
- About 100 screens by hand: menus with each separator, short labels, symbols that count as letters, `--values`, and messages inside clipped ones. Also about 25 messages with doubtful syntax through `make`.
- About 25 command lines: repeated options, other encodings, `check` piped into itself, and outputs that are links, pipes or other names for the catalog. The catalog was never overwritten.
- 6,000 generated screens that mix whole, wrapped and cut messages with hard-coded labels, half of them with messages inside others. There was no panic, missed cut or hidden label, no whole message or untaken branch that `report` judged wrongly, and no finding that it lost. Seven values were called untranslated, and the three that I read are bug 3.
- Screens with 20,000 messages on one line or clipped in a grid, a choice with 250 branches, and 200,000 `--values`. Each took under a second. Only question 3 below was slow.

### Bugs
**1. A short label that's left in English is missed if a separator or a count is beside it.** With the catalog `{"home": "Home", "help": "Help", "qa": "Q&A"}`, run `pretend check` on this screen:

    ⟦zka·Ḣǒǒṁẽẽ⟧ | Q&A | ⟦kwq·Ḣẽẽẽḻṗ⟧
    • Q&A
    Q&A (12)

- Right: an `untranslated` finding for each line, and exit code 1. NOTES.md says that text such as `Q&A` "is still untranslated if it's the English of a message". `Q&A` alone on a line is reported, and so is `FAQ` in the same menu.
- Got: no finding for any of the lines, and exit code 0. If `qa` is also shown whole somewhere, `report` passes the round with `faults: 0, messages seen: 3/3`.

**2. A product name in `--values` is called untranslated when it wraps.** With any catalog, and a values file that has the line `Samsung Galaxy Buds Pro`, check this screen:

    Samsung Galaxy
    Buds Pro

- Right: no finding. README.md says to list product names so that they aren't taken for untranslated text, and gives no limit on wrapping. NOTES.md says that matching ignores white space. Names often wrap on cards, and on one line this one passes.
- Got: `untranslated: "Samsung Galaxy": it matches no message, so it may be hard-coded`, the same for `Buds Pro`, and exit code 1. A listed `무선 이어폰` that's shown as `무선이어폰` is reported too.

**3. A value is called untranslated if it follows an inserted message on a later line.** With `{"ship": "Ships to {label}: {who}", "home": "Home"}`, check this message, which has wrapped and lost its end:

    ⟦yh6·Ṡḣǐǐǐǐṗṡ ṫǒǒǒ
    ⟦zka·Ḣǒǒṁẽẽ⟧: Kim Minsu

- Right: the clipping, and at most `value or untranslated` for the name. SPEC.md says that an inserted value isn't mistaken for untranslated text, and NOTES.md's rule 5 says "never". A finer rule there stops the doubt at "the next mark", but rule 5 has no such exception, and README.md's limits only say that the outer message may be blamed.
- Got: the clipping, and `untranslated: ": Kim Minsu": it matches no message, so it may be hard-coded`.
- It happens with nothing cut, too. Show `Ships to<br>{label}<br>{who}<br>{how}` whole on four lines, with messages for `label` and `how`. Besides the two clippings that NOTES.md allows, the line `Kim Minsu` is called `untranslated`.

**4. The separator `ㆍ` is called untranslated.** With the catalog of bug 1, check the screen `⟦zka·Ḣǒǒṁẽẽ⟧ ㆍ ⟦kwq·Ḣẽẽẽḻṗ⟧`, with or without the spaces.

- Right: no finding. NOTES.md lists `ㆍ` (U+318D) as a separator, and its rule 6 says that whole messages in their own places get no findings. The other eight separators get none.
- Got: `untranslated: "ㆍ": it matches no message, so it may be hard-coded`, and exit code 1. The emoji `ℹ️` on a line of its own gets the same finding, though it's no word either.

### For the owner to decide
These follow README.md or NOTES.md, or neither speaks of them, but they could hurt a user. The worst is first.

1. **Some hard-coded wording passes with exit code 0.** `1:1문의` and `3일전` do, since a word with a digit is exempt and Korean often has no space there. So does the ending in `3 ⟦4xh·ǐǐṫẽẽṁ⟧s` or `…⟧(s)`, which is a plural assembled in code. So does a message's own English, such as `Gift card`, if `--values` has a product of that name.
2. **A clipped value takes the rest of a menu, past its ellipsis and the separators.** For `Sold by {seller}`, the line `⟦q8z·Ṡǒǒǒǒǒḻḋ ḃẏ Sams… | Contact us | ⟦e9c·ȦȦȦḋḋ ṫǒǒǒ ċȧȧṙṫ⟧` gets the clipping and a false `by has add inserted in it`. `Contact us` gets no finding of its own.
3. **A hard-coded footer slows a round.** With a catalog of 50,000 messages, `report` took half a second on 1,000 screens, and 26 seconds once each had the same ten lines, such as `Terms of use`. README.md gives this cost for `check`, but only "about a second" for a round.
4. **A second `--values` silently replaces the first**, though `--only` may be repeated. The names in the first file are then called untranslated. A listed name that's cut, as in `Samsung Galaxy Bu…`, is called untranslated too.
5. **A hyphen at a wrap gives false clipping.** `⟦6e6·Ṗṙǒǒǒċẽẽẽẽḋ ṫǒǒ ċḣẽẽċ-` above `ǩǒǒǔǔṫ⟧` gets two `possible clipping` findings. README.md says "Supply what's visible", and doesn't say to delete hyphens.
6. **Joins are misjudged at the ends of sentences.** The messages `Thanks! 🎉` and `Your order has shipped.` on one line are called joined. `Sold by` and `, ships today` with `Acme Inc.` between them aren't, and the name is called untranslated.
7. **Some markup makes a good screen a `mismatch`, with no warning from `make`.** `<Sold out> Try again` keeps `<Sold out>` as a tag, which is expected to show nothing. `Hi <!-- note --> there` has its comment imitated, and expected on the screen.
8. **Wording in a tag's attributes stays in English**, as in `<input placeholder="Search products">`, even if it has plural branches. So it's never tested for clipping.
9. **Two catalogs can't share a screen.** `check` takes one, and `make` gives the key `title` the same id in each. So if a header and a page have their own files, the other file's `title` gets a `mismatch`.
