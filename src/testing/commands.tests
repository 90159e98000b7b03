// Runs the real main on a simulated machine. Every test of the command line starts here.
import server/scenarios { CommandResult, run_command, write_file }
import ../main

// The machine starts with the catalog in en.json.
pub fn with_catalog(english: Str, scene: fn()) {
  scenarios.run(main.main, autostart: false, files: [("en.json", english.bytes)], scene)
}

// Lays out a catalog's members as make does.
pub fn catalog_of(members: [Text]) -> Text { "\{\n  {members.join(",\n  ")}\n\}\n" }

// The result of a command that was refused.
pub fn trouble(reason: Str) -> CommandResult {
  CommandResult { exit_code: 2, stderr: "pretend: {reason}\n" }
}

// The result of a report that has these lines.
pub fn reported(exit_code: u8, lines: [Str]) -> CommandResult {
  CommandResult { exit_code, stdout: lines.join("\n") + "\n" }
}

// Runs make. Each row has a key, its English and its imitation.
pub fn expect_made(options: Str, rows: [(Str, Str, Str)]) {
  english = catalog_of(rows.map(((key, source, _)) => "\"{key}\": \"{source}\""))
  imitated = catalog_of(rows.map(((key, _, text)) => "\"{key}\": \"{text}\""))
  with_catalog(english, () => {
    expect run_command("make en.json {options}") == CommandResult { stdout: imitated }
  })
}

// Runs check on one screen. Each finding is given without the screen's name.
pub fn expect_checked(
  english: Str,
  screen: Str,
  findings: [Text],
  names: Str = "",
  options: Str = "",
) {
  with_catalog(english, () => {
    write_file("screen.txt", screen)
    write_file("names.txt", names)
    expect run_command("check en.json screen.txt --values names.txt {options}") == CommandResult {
      exit_code: if findings.is_empty() { 0 } else { 1 },
      stdout: findings.map(finding => "screen.txt:{finding}\n").join(""),
      stderr: "{findings.size.with_noun("finding", "findings")} in 1 screen\n",
    }
  })
}
