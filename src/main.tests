// The command line: its options, its files and its exit codes.
import server/scenarios { CommandResult, check_all_or_nothing, read_file, run_command, write_file }
import ./testing/commands { catalog_of, reported, trouble, with_catalog }
import ./testing/diagnosis { hard_coded }

const english = `{"save": "Save", "hello": "Hello, {name}"}`

const imitated =
  "\{\n  \"save\": \"⟦3j4·Ṡȧȧṽẽẽ⟧\",\n  \"hello\": \"⟦0nj·Ḣẽẽẽḻḻǒǒ, \{name\}⟧\"\n\}\n"

test "make prints or saves the imitation" with scenarios {
  with_catalog(english, () => {
    expect run_command("make en.json") == CommandResult { stdout: imitated }
    expect run_command("make en.json -o xa.json") == CommandResult {}
    expect read_file("xa.json") == imitated
    expect run_command("make en.json --growth 100").stdout.contains("Ṡȧȧȧṽẽẽẽ")
  })
}

test "make prints a nested catalog with its notes, its syntax and its other members as they were"
    with scenarios {
  nested = catalog_of([
    `"@cart": {"note": "Keep {"}`,
    `"cart": {"count": "{n, plural, =0 {Your cart is empty} one {# item} other {# items}}", "tips": ["Pay %1$s now, 20% off", "<a href=\"/faq\">It''s free</a>&nbsp;'{x}'"], "limit": 99}`,
    `"page": "{a} / {b}"`,
    `"tv": "TV"`,
    `"blank": ""`,
  ])

  stdout = """
    \{
      "@cart": \{
        "note": "Keep \{"
      \},
      "cart": \{
        "count": "⟦g7p·\{n, plural, =0 \{Ẏǒǒǒǔǔǔṙ ċȧȧṙṫ ǐǐǐṡ ẽẽṁṗṫẏ\} one \{# ǐǐṫẽẽṁ\} other \{# ǐǐǐṫẽẽṁṡ\}\}⟧",
        "tips": [
          "⟦83g·Ṗȧȧȧȧẏ %1$s ṅǒǒǒẇ, 20% ǒǒǒḟḟ⟧",
          "⟦2b5·<a href=\\"/faq\\">ǏǏǏṫ''ṡ ḟṙẽẽẽẽẽẽ</a>&nbsp;'\{x\}'⟧"
        ],
        "limit": 99
      \},
      "page": "⟦y2x·\{a\} / \{b\}~~⟧",
      "tv": "⟦b38·ṪṪṼ⟧",
      "blank": "⟦gy1·⟧"
    \}

    """
  with_catalog(nested, () => {
    expect run_command("make en.json") == CommandResult { stdout }
  })
}

test "make names every broken message, and prints no catalog" with scenarios {
  broken = `{"ok": "Fine", "hi": "Hi {name", "cart": {"count": "{n, plural, one {# item}}"}}`
  with_catalog(broken, () => {
    expect run_command("make en.json") == CommandResult {
      exit_code: 2,
      stderr: """
        pretend: en.json: hi: line 1, column 9 of the message: expected \} to end the placeholder
        pretend: en.json: cart.count: line 1, column 1 of the message: the branch other is missing

        """,
    }
  })
}

test "make leaves the catalog as it was if -o names it" with scenarios {
  home = `{"home": "Home"}`
  with_catalog(home, () => {
    expect run_command("make en.json -o ./en.json")
      == trouble("./en.json: the output would overwrite the catalog")
    expect read_file("en.json") == home
  })
}

test "make refuses what it can't do, and changes no file" with scenarios {
  with_catalog(english, () => {
    write_file("bad.json", `{"ok": "Fine", "a": "}"}`)
    write_file("xa.json", "earlier")
    expect run_command("make bad.json -o xa.json")
      == trouble(`bad.json: a: line 1, column 1 of the message: this } has nothing to close`)
    expect run_command("make en.json -o ./en.json")
      == trouble("./en.json: the output would overwrite the catalog")
    expect run_command("make none.json") == trouble("none.json: no such file or folder")
    expect run_command("make en.json --growth=-1").exit_code == 2
    expect read_file("en.json") == english and read_file("xa.json") == "earlier"
  })
}

test "whatever fails, make's output file is the old one or the new one" with scenarios {
  with_catalog(english, () => {
    write_file("xa.json", "earlier")
    check_all_or_nothing("make en.json -o xa.json")
  })
}

test "check reports each screen's findings, and exits with 1 if there are any" with scenarios {
  with_catalog(english, () => {
    write_file("good.txt", "⟦3j4·Ṡȧȧṽẽẽ⟧\n")
    write_file("cut.txt", "⟦3j4·Ṡȧȧṽẽẽ⟧\n  ⟦0nj·Ḣẽẽẽḻḻǒǒ, \u{1b}Ann\n")
    expect run_command("check en.json good.txt")
      == CommandResult { stderr: "0 findings in 1 screen\n" }
    expect run_command("check en.json cut.txt good.txt -", input: "⟦3j4·Ṡȧ…") == CommandResult {
      exit_code: 1,
      stdout: """
        cut.txt:2:3: possible clipping: "⟦0nj·Ḣẽẽẽḻḻǒǒ, \u{fffd}Ann": hello has no closing mark
        -:1:1: possible clipping: "⟦3j4·Ṡȧ…": save has no closing mark

        """,
      stderr: "2 findings in 3 screens\n",
    }

    expect run_command("check en.json - --growth 100", input: "⟦3j4·Ṡȧȧȧṽẽẽẽ⟧").exit_code == 0
  })
}

test "check reads CR LF, names at most three keys, and shortens a long quote" with scenarios {
  words = "abcdefghijkl".char_list().map(letter => "{letter}".repeat(10))
  input = "⟦7FE·ṠȦȦȦṼẼẼẼ⟧\r\n\r\n  save\r\n{words.join(" ")}\r\n"
  with_catalog(`{"a": "Save", "b": "Save", "c": "Save", "d": "Save", "e": "Save"}`, () => {
    expect run_command("check en.json - --growth 100", input: input) == CommandResult {
      exit_code: 1,
      stdout: """
        -:3:3: untranslated: "save": it looks like the English of a or b or c (or 2 others)
        -:4:1: untranslated: "{words[..5].join(" ")} [...] {words[7..].join(" ")}": {hard_coded}

        """,
      stderr: "2 findings in 1 screen\n",
    }
  })
}

test "check exits with 2 for input that it can't read" with scenarios {
  with_catalog(english, () => {
    write_file("bad.json", "[]")
    expect run_command("check bad.json -") == trouble("bad.json: a catalog has to be a JSON object")
    expect run_command("check en.json -", input: [0xff, 0xfe]) == trouble("-: the text isn't UTF-8")
    expect run_command("check en.json none.txt") == trouble("none.txt: no such file or folder")
    expect run_command("check en.json").exit_code == 2
  })
}

test "check takes a list of values" with scenarios {
  with_catalog(english, () => {
    write_file("values.txt", "Wool Coat\n")
    expect run_command("check en.json -", input: "Wool Coat").exit_code == 1
    expect run_command("check en.json - --values values.txt", input: "Wool Coat").exit_code == 0
  })
}

const whole_save = "⟦3j4·Ṡȧȧṽẽẽ⟧"
const whole_hello = "⟦0nj·Ḣẽẽẽḻḻǒǒ, Ann⟧"

test "report exits with 1 for a fault or for a gap, and else with 0" with scenarios {
  with_catalog(english, () => {
    write_file("save.txt", whole_save)
    expect run_command("report en.json save.txt -", input: whole_hello)
      == reported(0, ["faults: 0, messages seen: 2/2, branches seen: 0/0"])
    expect run_command("report en.json save.txt")
      == reported(1, ["unseen: hello", "faults: 0, messages seen: 1/2, branches seen: 0/0"])
    expect run_command("report en.json - save.txt", input: "{whole_hello}\n⟦3j4·Ṡȧ…")
      == reported(1, [
        `-:2:1: possible clipping: "⟦3j4·Ṡȧ…": save has no closing mark [times: 1, screens: 1]`,
        "faults: 1, messages seen: 2/2, branches seen: 0/0",
      ])
  })
}

test "report counts a screen each time that it's named, and prints no control character"
    with scenarios {
  with_catalog(english, () => {
    write_file("odd.json", `{"save": "Save", "a\nb": "Go"}`)
    write_file("cut.txt", "⟦3j4·Ṡȧ…")
    expect run_command("report odd.json cut.txt cut.txt") == reported(1, [
      `cut.txt:1:1: possible clipping: "⟦3j4·Ṡȧ…": save has no closing mark [times: 2, screens: 2]`,
      "never whole: save",
      "unseen: a\u{fffd}b",
      "faults: 1, messages seen: 0/2, branches seen: 0/0",
    ])
  })
}

test "whatever stops check stops report, which then prints nothing" with scenarios {
  with_catalog(english, () => {
    write_file("bad.json", `{"a": "}"}`)
    write_file("fault.txt", "Contact us")
    write_file("binary.txt", [0xff, 0xfe])
    for arguments in [
      "bad.json fault.txt",
      "none.json fault.txt",
      "en.json fault.txt none.txt",
      "en.json fault.txt binary.txt",
      "en.json fault.txt --values none.txt",
    ] {
      result = run_command("report {arguments}")
      expect result.exit_code == 2 and result.stdout == ""
      expect result == run_command("check {arguments}")
    }

    expect run_command("report en.json").exit_code == 2
  })
}

test "--only limits the gaps, the totals and the exit code, but not the faults" with scenarios {
  with_catalog(english, () => {
    totals = "messages seen: 1/1, branches seen: 0/0"
    expect run_command("report en.json - --only save --only save", input: whole_save)
      == reported(0, ["faults: 0, {totals}"])
    expect run_command("report en.json - --only hello", input: "{whole_hello}\n⟦3j4·Ṡȧ…")
      == reported(1, [
        `-:2:1: possible clipping: "⟦3j4·Ṡȧ…": save has no closing mark [times: 1, screens: 1]`,
        "faults: 1, {totals}",
      ])
  })
}

test "each key that covers no message is refused, and check takes none" with scenarios {
  with_catalog(english, () => {
    expect run_command("report en.json - --only sav --only hello --only save.x") == CommandResult {
      exit_code: 2,
      stderr: """
        pretend: --only sav: no message has this key, or one below it
        pretend: --only save.x: no message has this key, or one below it

        """,
    }

    expect run_command("check en.json - --only save").exit_code == 2
  })
}
