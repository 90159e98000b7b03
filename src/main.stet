// The command line, and all reading and writing of files.
import cli
import io
import printf
import ./catalog
import ./imitation { Growth }

// Makes pretend translations of a catalog's messages.
type Command =
  | make(catalog: cli.File, MakeOptions)  // write a JSON catalog in the imitation language

data MakeOptions {
  out: cli.File?,                   // where to write, instead of standard output
  growth: Growth = default_growth,  // how much longer the wording gets
}

Command is cli.Cli
MakeOptions is cli.Cli { out as "-o --out", growth as "--growth PERCENT" }

const default_growth = 40
const exit_trouble: u8 = 2

// Why the command couldn't do its job, with a line for each reason.
data Trouble { reasons: List<Text> }

fn main() -> u8 {
  command = cli.read<Command>("pretend") catch e { return cli.report(e) }
  run(command) catch e {
    reasons: List<Text> = match e {
      Trouble(trouble) => trouble.reasons
      io.Error(error) => [error.unquoted()]
    }

    for reason in reasons {
      io.print_error("pretend: {printf.replace_control_chars(reason)}")
    }

    exit_trouble
  }
}

fn run(command: Command) -> u8 {
  match command {
    :make(catalog_file, options) => make(catalog_file, options)
  }
}

fn make(catalog_file: cli.File, options: MakeOptions) -> u8 {
  source = io.read(catalog_file.path())
  if options.out is some(out) and io.is_same_file(catalog_file.path(), out.path()) {
    fail Trouble { reasons: ["{out.text()}: the output would overwrite the catalog"] }
  }

  imitated = catalog.imitate(source, options.growth) catch e { fail trouble_in(catalog_file, e) }
  io.save_or_print(options.out?.path(), add => add(imitated))
  0
}

fn trouble_in(file: cli.File, invalid: catalog.Invalid) -> Trouble {
  Trouble { reasons: invalid.problems.map(problem => "{file.text()}: {problem}") }
}
