// These tests run the real main on a simulated machine.
import server/scenarios { CommandResult, check_all_or_nothing, read_file, run_command, write_file }

const english = `{"save": "Save", "hello": "Hello, {name}"}`

const imitated =
  "\{\n  \"save\": \"⟦3j4·Ṡȧȧṽẽẽ⟧\",\n  \"hello\": \"⟦0nj·Ḣẽẽẽḻḻǒǒ, \{name\}⟧\"\n\}\n"

fn with_tool(scene: fn()) {
  scenarios.run(main, autostart: false, files: [("en.json", english)], scene)
}

fn trouble(reason: Str) -> CommandResult {
  CommandResult { exit_code: 2, stderr: "pretend: {reason}\n" }
}

test "make prints or saves the imitation" with scenarios {
  with_tool(() => {
    expect run_command("make en.json") == CommandResult { stdout: imitated }
    expect run_command("make en.json -o xa.json") == CommandResult {}
    expect read_file("xa.json") == imitated
    expect run_command("make en.json --growth 100").stdout.contains("Ṡȧȧȧṽẽẽẽ")
  })
}

test "make refuses what it can't do, and changes no file" with scenarios {
  with_tool(() => {
    write_file("bad.json", `{"ok": "Fine", "a": "}"}`)
    write_file("xa.json", "earlier")
    expect run_command("make bad.json -o xa.json")
      == trouble(`bad.json: a: line 1, column 1 of the message: this } has nothing to close`)
    expect run_command("make en.json -o ./en.json")
      == trouble("./en.json: the output would overwrite the catalog")
    expect run_command("make none.json") == trouble("none.json: no such file or folder")
    expect run_command("make en.json --growth=-1").exit_code == 2
    expect read_file("en.json") == english and read_file("xa.json") == "earlier"
  })
}

test "whatever fails, the output is the old one or the new one" with scenarios {
  with_tool(() => {
    write_file("xa.json", "earlier")
    check_all_or_nothing("make en.json -o xa.json")
  })
}

test "check reports each screen's findings, and exits with 1 if there are any" with scenarios {
  with_tool(() => {
    write_file("good.txt", "⟦3j4·Ṡȧȧṽẽẽ⟧\n")
    write_file("cut.txt", "⟦3j4·Ṡȧȧṽẽẽ⟧\n  ⟦0nj·Ḣẽẽẽḻḻǒǒ, \u{1b}Ann\n")
    expect run_command("check en.json good.txt")
      == CommandResult { stderr: "0 findings in 1 screen\n" }
    expect run_command("check en.json cut.txt good.txt -", input: "⟦3j4·Ṡȧ…") == CommandResult {
      exit_code: 1,
      stdout: """
        cut.txt:2:3: possible clipping: "⟦0nj·Ḣẽẽẽḻḻǒǒ, \u{fffd}Ann": hello has no closing mark
        -:1:1: possible clipping: "⟦3j4·Ṡȧ…": save has no closing mark

        """,
      stderr: "2 findings in 3 screens\n",
    }

    expect run_command("check en.json - --growth 100", input: "⟦3j4·Ṡȧȧȧṽẽẽẽ⟧").exit_code == 0
  })
}

test "check exits with 2 for input that it can't read" with scenarios {
  with_tool(() => {
    write_file("bad.json", "[]")
    expect run_command("check bad.json -") == trouble("bad.json: a catalog has to be a JSON object")
    expect run_command("check en.json -", input: [0xff, 0xfe]) == trouble("-: the text isn't UTF-8")
    expect run_command("check en.json none.txt") == trouble("none.txt: no such file or folder")
    expect run_command("check en.json").exit_code == 2
  })
}

test "check takes a list of values" with scenarios {
  with_tool(() => {
    write_file("values.txt", "Wool Coat\n")
    expect run_command("check en.json -", input: "Wool Coat").exit_code == 1
    expect run_command("check en.json - --values values.txt", input: "Wool Coat").exit_code == 0
  })
}
