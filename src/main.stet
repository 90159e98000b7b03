// The command line, and all reading and writing of files.
import cli
import io
import printf
import ./catalog
import ./findings
import ./imitation { Growth }
import ./listed_names { ListedNames }
import ./lookup { Lookup }
import ./round { Round }
import ./scope { Scope }

// Makes pretend translations of a catalog's messages, and checks screens that show them.
type Command =
  | make(catalog: cli.File, MakeOptions)  // write a JSON catalog in the imitation language
  // report what's wrong in text that was copied from screens (- is standard input)
  | check(catalog: cli.File, screens: Screens, CheckOptions)
  // sum up a round of screens: what to mend, and what they never showed
  | report(catalog: cli.File, screens: Screens, ReportOptions)

type Screens = List<cli.FileOrDash> where it.size > 0

data MakeOptions {
  out: cli.File?,                   // where to write, instead of standard output
  growth: Growth = default_growth,  // how much longer the wording gets
}

data CheckOptions {
  values: cli.File?,  // product names and other data that needs no translating, one to a line
  growth: Growth = default_growth,  // the growth that make was given
}

data ReportOptions {
  values: cli.File?,  // product names and other data that needs no translating, one to a line
  growth: Growth = default_growth,  // the growth that make was given
  only: List<Text>,  // list just the gaps at this key and below it
}

Command is cli.Cli
CheckOptions is cli.Cli { growth as "--growth PERCENT" }
MakeOptions is cli.Cli { out as "-o --out", growth as "--growth PERCENT" }
ReportOptions is cli.Cli { growth as "--growth PERCENT", only as "--only KEY" }

const default_growth = 40
const exit_findings: u8 = 1
const exit_trouble: u8 = 2

// Only make writes a file.
claim never uses files except [files.read, make]

// Why the command couldn't do its job, with a line for each reason.
data Trouble { reasons: List<Text> }

fn main() -> u8 {
  command = cli.read<Command>("pretend") catch e { return cli.report(e) }
  run(command) catch e {
    reasons: List<Text> = match e {
      Trouble(trouble) => trouble.reasons
      io.Error(error) => [error.unquoted()]
    }

    for reason in reasons {
      io.print_error("pretend: {printf.replace_control_chars(reason)}")
    }

    exit_trouble
  }
}

fn run(command: Command) -> u8 {
  match command {
    :make(catalog_file, options) => make(catalog_file, options)
    :check(catalog_file, screens, options) => check(catalog_file, screens, options)
    :report(catalog_file, screens, options) => report(catalog_file, screens, options)
  }
}

fn make(catalog_file: cli.File, options: MakeOptions) -> u8 {
  // Nothing is written until every message has been imitated, and then never over the catalog.
  claim never uses files except [files.read, io.save_or_print]
  claim before io.save_or_print(_, _) { catalog.imitate returned _ }
  claim before io.save_or_print(target, _) {
    if target is some(path) { io.is_same_file(catalog_file.path(), path) returned false }
  }

  source = io.read(catalog_file.path())
  if options.out is some(out) and io.is_same_file(catalog_file.path(), out.path()) {
    fail Trouble { reasons: ["{out.text()}: the output would overwrite the catalog"] }
  }

  imitated = catalog.imitate(source, options.growth) catch e { fail trouble_in(catalog_file, e) }
  io.save_or_print(options.out?.path(), add => add(imitated))
  0
}

fn check(catalog_file: cli.File, screens: [cli.FileOrDash], options: CheckOptions) -> u8 {
  lookup = read_lookup(catalog_file, options.growth)
  names = read_names(options.values)
  var output = "", count = 0
  for screen in screens {
    for finding in findings.diagnose(read_screen(screen), lookup, names) {
      output.add(safe_line("{screen.text()}:{finding.describe()}"))
      count += 1
    }
  }

  io.write_stdout(output)
  io.print_error(
    "{count.with_noun("finding", "findings")} in {screens.size.with_noun("screen", "screens")}"
  )
  if count == 0 { 0 } else { exit_findings }
}

fn report(catalog_file: cli.File, screens: [cli.FileOrDash], options: ReportOptions) -> u8 {
  lookup = read_lookup(catalog_file, options.growth)
  scope = Scope.new(options.only, lookup) catch e {
    fail Trouble {
      reasons: e.keys.map(key => "--only {key}: no message has this key, or one below it"),
    }
  }

  names = read_names(options.values)
  var round = Round.new()
  for screen in screens { round.add(screen.text(), read_screen(screen), lookup, names) }

  summary = round.sum_up(lookup, scope)
  io.write_stdout(summary.lines.map(line => safe_line(line)).join(""))
  if summary.needs_work { exit_findings } else { 0 }
}

fn safe_line(text: Str) -> Text { printf.replace_control_chars(text) + "\n" }

fn read_lookup(catalog_file: cli.File, growth: Growth) -> Lookup {
  source = io.read(catalog_file.path())
  Lookup.new(source, growth) catch e { fail trouble_in(catalog_file, e) }
}

fn read_names(values_file: cli.File?) -> ListedNames {
  ListedNames.new(if values_file is some(file) { io.read_text(file.path()) } else { "" })
}

fn read_screen(screen: cli.FileOrDash) -> Text {
  reader = io.reader_or_stdin(screen.path())
  reader.read_all().into_text()
    else fail Trouble { reasons: ["{screen.text()}: the text isn't UTF-8"] }
}

fn trouble_in(file: cli.File, invalid: catalog.Invalid) -> Trouble {
  Trouble { reasons: invalid.problems.map(problem => "{file.text()}: {problem}") }
}
