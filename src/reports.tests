// Whole rounds of testing, from the command line to the report.
import server/scenarios { CommandResult, run_command, write_file }
import ./testing/commands { catalog_of, with_catalog }

test "report merges repeats, and puts faults on more screens first" with scenarios {
  english = catalog_of([
    `"home": "Home"`,
    `"orders": "My orders"`,
    `"by": "Sold by {seller}"`,
    `"have": "You have"`,
    `"left": "coupons left"`,
    `"failed": "Payment failed"`,
  ])

  with_catalog(english, () => {
    write_file(
      "a.txt",
      """
        Contact us
        CONTACT  US
        Contact us
        ⟦zka·Ḣǒǒṁẽẽ⟧\t⟦6gn·Ṁẏ ǒǒǒṙ…
        ⟦331·Ẏǒǒǔǔ ḣȧȧṽẽẽ⟧ 2 ⟦v30·ċǒǒǒǔǔṗǒǒṅṡ ḻẽẽḟṫ⟧
        ⟦q8z·Ṡǒǒǒǒǒḻḋ ḃẏ Samsung⟧

        """,
    )
    write_file(
      "b.txt",
      """
        ⟦zka·Ḣǒǒṁẽẽ⟧\t⟦6gn·Ṁẏ ǒǒ
        ⟦zka·Ḣǒǒṁẽẽ⟧
        Terms of use
        ⟦331·Ẏǒǒǔǔ ḣȧȧṽẽẽ⟧ 15 ⟦v30·ċǒǒǒǔǔṗǒǒṅṡ ḻẽẽḟṫ⟧
        ⟦q8z·Ṡǒǒǒǒǒḻḋ ḃẏ Nike Ko…

        """,
    )
    write_file("c.txt", "⟦zka·Ḣǒǒṁẽẽ⟧\t⟦6gn·Ṁẏ ǒǒǒṙ…\n")
    result = run_command("report en.json a.txt b.txt c.txt")
    expect result == CommandResult {
      exit_code: 1,
      stdout: """
        a.txt:4:14: possible clipping: "⟦6gn·Ṁẏ ǒǒǒṙ…": orders has no closing mark [times: 3, screens: 3]
        a.txt:5:1: joined fragments: "⟦331·Ẏǒǒǔǔ ḣȧȧṽẽẽ⟧ 2 ⟦v30·ċǒǒǒǔǔṗǒǒṅṡ ḻẽẽḟṫ⟧": have + left run together [times: 2, screens: 2]
        a.txt:1:1: untranslated: "Contact us": it matches no message, so it may be hard-coded [times: 3, screens: 1]
        b.txt:3:1: untranslated: "Terms of use": it matches no message, so it may be hard-coded [times: 1, screens: 1]
        b.txt:5:1: possible clipping: "⟦q8z·Ṡǒǒǒǒǒḻḋ ḃẏ Nike Ko…": by has no closing mark [times: 1, screens: 1]
        never whole: orders
        unseen: failed
        faults: 5, messages seen: 4/6, branches seen: 0/0

        """,
    }
  })
}

test "report lists unseen branches, but nothing inside them" with scenarios {
  english = catalog_of([
    `"cart.count": "{n, plural, =0 {Your cart is empty} one {# item} other {# items}}"`,
    `"gift": "{who, select, self {{n, plural, one {You bought a gift} other {You bought # gifts}}} other {{n, plural, one {{name} sent a gift} other {{name} sent # gifts}}}}"`,
    `"points": "{n, plural, one {# P} other {# P}}"`,
  ])

  with_catalog(english, () => {
    write_file("a.txt", "⟦G7P·3 ǏǏǏṪẼẼṀṠ⟧\n⟦m40·김민준 ṡẽẽẽẽṅṫ\n2 ǧǐǐǐḟṫṡ⟧\n")
    result = run_command("report en.json a.txt")
    expect result == CommandResult {
      exit_code: 1,
      stdout: """
        unseen: cart.count: n =0
        unseen: cart.count: n one
        unseen: gift: who self
        unseen: gift: who other > n one
        unseen: points
        faults: 0, messages seen: 2/3, branches seen: 3/11

        """,
    }
  })
}

test "branches that are only maybe seen leave the exit code at 0" with scenarios {
  english = catalog_of([
    `"cart.count": "{n, plural, =0 {Your cart is empty} one {# item} other {# items}}"`,
    `"points": "{n, plural, one {# P} other {# P}}"`,
  ])

  with_catalog(english, () => {
    write_file("a.txt", "⟦g7p·Ẏǒǒǒǔǔǔṙ ċȧȧṙṫ ǐǐǐṡ ẽẽṁṗṫẏ⟧\n⟦t12·1,200 ṖṖ⟧\n")
    write_file("b.txt", "⟦g7p·1 ǐǐṫẽẽṁ⟧\n⟦g7p·3 ǐǐǐṫẽẽṁṡ⟧\n")
    result = run_command("report en.json a.txt b.txt")
    expect result == CommandResult {
      exit_code: 0,
      stdout: """
        maybe seen: points: n one
        maybe seen: points: n other
        faults: 0, messages seen: 2/2, branches seen: 3/5

        """,
    }
  })
}

test "report takes --growth and --values" with scenarios {
  english = catalog_of([`"rate": "{n, plural, one {Rate order {ids}} other {Rate orders {ids}}}"`])

  with_catalog(english, () => {
    write_file("v.txt", "Nike Air Max\n")
    write_file("a.txt", "⟦21r·Ṙȧṫẽ ǒṙḋẽṙṡ 41, 42⟧\nNike Air Max\n")
    result = run_command("report en.json a.txt --growth 0 --values v.txt")
    expect result == CommandResult {
      exit_code: 1,
      stdout: """
        unseen: rate: n one
        faults: 0, messages seen: 1/1, branches seen: 1/2

        """,
    }
  })
}

test "neither a clipped showing nor English counts as seen" with scenarios {
  english = catalog_of([
    `"cart.count": "{n, plural, =0 {Your cart is empty} one {# item} other {# items}}"`,
    `"cart.add": "Add to cart"`,
    `"failed": "Payment failed"`,
    `"by": "Sold by {seller}"`,
    `"home": "Home"`,
  ])

  with_catalog(english, () => {
    write_file(
      "a.txt",
      """
        ⟦g7p·3 ǐǐǐṫẽẽṁṡ⟧
        ⟦g7p·Ẏǒǒǒǔǔǔṙ ċȧȧṙṫ ǐǐǐṡ ẽẽṁ…
        Add to cart
        ⟦v51·Ṗȧȧȧȧẏṁẽẽẽẽṅṫ ḟȧȧȧȧǐǐǐǐḻẽẽẽḋ⟧
        ⟦q8z·Ṡǒǒǒǒǒḻḋ ḃẏ ⟦zka·Ḣǒǒṁẽẽ⟧⟧

        """,
    )
    result = run_command("report en.json a.txt")
    expect result == CommandResult {
      exit_code: 1,
      stdout: """
        a.txt:2:1: possible clipping: "⟦g7p·Ẏǒǒǒǔǔǔṙ ċȧȧṙṫ ǐǐǐṡ ẽẽṁ…": cart.count has no closing mark [times: 1, screens: 1]
        a.txt:3:1: untranslated: "Add to cart": it looks like the English of cart.add [times: 1, screens: 1]
        a.txt:4:1: mismatch: "⟦v51·Ṗȧȧȧȧẏṁẽẽẽẽṅṫ ḟȧȧȧȧǐǐǐǐḻẽẽẽḋ⟧": failed has other wording, so it's cut in the middle, or the catalog or --growth differs [times: 1, screens: 1]
        a.txt:5:1: joined fragments: "⟦q8z·Ṡǒǒǒǒǒḻḋ ḃẏ ⟦zka·Ḣǒǒṁẽẽ⟧⟧": by has home inserted in it [times: 1, screens: 1]
        unseen: cart.count: n =0
        unseen: cart.count: n one
        unseen: cart.add
        never whole: failed
        faults: 4, messages seen: 3/5, branches seen: 1/3

        """,
    }
  })
}

test "--only covers a key and those below it" with scenarios {
  english = catalog_of([
    `"orders": "My orders"`,
    `"cart": {"add": "Add to cart", "count": "{n, plural, =0 {Your cart is empty} one {# item} other {# items}}"}`,
    `"cartoon": "Cartoons"`,
    `"points": "{n, plural, one {# P} other {# P}}"`,
    `"failed": "Payment failed"`,
  ])

  with_catalog(english, () => {
    input = """
      ⟦6gn·Ṁẏ ǒǒǒṙ…
      ⟦vps·ȦȦȦḋḋ ṫǒǒǒ ċȧȧṙṫ⟧
      ⟦g7p·1 ǐǐṫẽẽṁ⟧
      ⟦t12·1,200 ṖṖ⟧

      """
    result = run_command("report en.json - --only failed --only cart --only cart.add", input: input)
    expect result == CommandResult {
      exit_code: 1,
      stdout: """
        -:1:1: possible clipping: "⟦6gn·Ṁẏ ǒǒǒṙ…": orders has no closing mark [times: 1, screens: 1]
        unseen: cart.count: n =0
        unseen: cart.count: n other
        unseen: failed
        faults: 1, messages seen: 2/3, branches seen: 1/3

        """,
    }
  })
}

test "--only refuses a part of a key" with scenarios {
  english = catalog_of([
    `"orders": "My orders"`,
    `"cart": {"add": "Add to cart", "count": "{n, plural, =0 {Your cart is empty} one {# item} other {# items}}"}`,
    `"cartoon": "Cartoons"`,
    `"points": "{n, plural, one {# P} other {# P}}"`,
    `"failed": "Payment failed"`,
  ])

  with_catalog(english, () => {
    write_file("a.txt", "Contact us\n")
    result = run_command("report en.json a.txt --only cart --only cartoo")
    expect result.exit_code == 2 and result.stdout == "" and result.stderr.contains("cartoo")
  })
}

test "unknown messages are told apart by their text, and findings by their kind" with scenarios {
  english = catalog_of([`"home": "Home"`, `"by": "Sold by {seller}"`])

  with_catalog(english, () => {
    write_file(
      "a.txt",
      """
        ⟦zzz·Ḣẽẽḻṗ⟧
        ⟦yyy·Ṡȧȧḻẽẽ⟧
        ⟦q8z·Ṡǒǒǒǒǒḻḋ ḃẏ Sams
        Contact us
        ⟦zka·Ḣǒǒṁẽẽ⟧

        """,
    )
    write_file("b.txt", "Contact us\n⟦yyy·Ṡȧȧḻẽẽ⟧\n⟦q8z·Ṡǒǒǒǒǒḻḋ ḃẏ LG…\n")
    result = run_command("report en.json a.txt b.txt")
    expect result == CommandResult {
      exit_code: 1,
      stdout: """
        a.txt:2:1: mismatch: "⟦yyy·Ṡȧȧḻẽẽ⟧": no message in the catalog has this id [times: 2, screens: 2]
        a.txt:3:1: possible clipping: "⟦q8z·Ṡǒǒǒǒǒḻḋ ḃẏ Sams": by has no closing mark [times: 2, screens: 2]
        a.txt:1:1: mismatch: "⟦zzz·Ḣẽẽḻṗ⟧": no message in the catalog has this id [times: 1, screens: 1]
        a.txt:4:1: value or untranslated: "Contact us": it may belong to the clipped message beside it; if not, it matches no message, so it may be hard-coded [times: 1, screens: 1]
        b.txt:1:1: untranslated: "Contact us": it matches no message, so it may be hard-coded [times: 1, screens: 1]
        never whole: by
        faults: 5, messages seen: 1/2, branches seen: 0/0

        """,
    }
  })
}
