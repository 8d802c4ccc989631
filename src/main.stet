// holdings HISTORY STATEMENTS OUT [--bindings FILE]
//
// Reads the files, and saves the register in a new folder. Only this module uses ports.
import cli
import file_trees
import io
import system
import ./consortium { Consortium }
import ./history { History }
import ./register { Outcome }
import ./sheet { BadInput }

// Expands libraries' statements of journal holdings into a register of individual issues.
data Options {
  history: cli.File,     // CSV: journal, title, continues, volume, year, issues, and perhaps months
  statements: cli.File,  // CSV: library, journal, statement
  out: cli.File,         // a new folder for the register and the report
  bindings: cli.File?,   // CSV: library, journal, binding, contents
}

Options is cli.Cli {
  history as "HISTORY", statements as "STATEMENTS", out as "OUT", bindings as "--bindings FILE"
}

// All that a run writes is one folder, which std saves whole or not at all. It replaces nothing.
claim never uses files except [
  files.read,
  file_trees.save_tree_with,
  file_trees.TreeWriter.add_file,
]

claim before file_trees.save_tree_with(_, options, _) {
  not options.replace_target and not file_trees.save_tree_with called
}

// The ways that a run can fail. Each one holds the message for the user.
type Failure = bad_input(Text) | not_saved(Text)

fn load<T: Owned>(file: cli.File, parse: fn(Str) -> T fails BadInput) -> T {
  text = io.read_text(file.path()) catch e { fail Failure.bad_input(e.unquoted()) }
  parse(text) catch e {
    fail Failure.bad_input("{file.path()}, line {e.line}: {e.message}")
  }
}

// The folder appears whole or not at all, so its files always come from the same run.
fn save(out: Path, known: History, members: Consortium) -> Outcome {
  var outcome = Outcome {}
  options = system.TreeOptions {
    max_total_bytes: Size.largest(),
    mode: 0o666,
    allow_empty_target: true,
  }

  file_trees.save_tree_with(out, options, (edit folder) => {
    folder.add_file("register.csv", fill: add => { outcome = register.write(known, members, add) })
    folder.add_file("statements.csv", fill: add => add(outcome.statements_file))
    folder.add_file("volumes.csv", fill: add => add(outcome.volumes_file))
    folder.add_file("report.csv", fill: add => add(outcome.report_file()))
  }) catch e {
    fail Failure.not_saved("couldn't create {out}: {e}")
  }

  outcome
}

fn run(options: Options) -> Outcome {
  known = load(options.history, text => history.read_history(text))
  var members = load(options.statements, text => consortium.read_statements(known, text))
  if options.bindings is some(file) { load(file, text => members.read_bindings(known, text)) }
  save(options.out.path(), known, members)
}

// Prints the message on standard error, with any control characters escaped, and returns the code.
fn complain(exit_code: u8, message: Str) -> u8 {
  io.report(exit_code, "holdings: {system.unquoted_line(message)}")
}

fn main() -> u8 {
  options = cli.read<Options>("holdings", reject_repeats: true) catch e { return cli.report(e) }
  outcome = run(options) catch failure {
    return match failure {
      :bad_input(message) => complain(2, message)
      :not_saved(message) => complain(3, message)
    }
  }

  Console.print(outcome.summary())
  skipped = outcome.skipped_rows()
  if skipped == 0 { return 0 }
  complain(1, "{skipped.with_noun("row", "rows")} couldn't be used: see report.csv")
}
