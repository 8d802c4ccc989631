// Helpers that run the real main on a simulated machine.
import csv
import server/scenarios { read_file, run_command, write_file }
import ./main
import ./samples { dated_history, quarterly_history, soil_history }

pub const command = "history.csv statements.csv out"

// Runs a test's commands on a machine that has the sample history and these statements.
pub fn with_statements(rows: Str, scene: fn()) {
  statements = "library,journal,statement\n{rows}"
  scenarios.run(
    main.main,
    autostart: false,
    files: [("history.csv", soil_history), ("statements.csv", statements)],
    scene,
  )
}

// Runs a test's commands on one library's statements about the quarterly, whose v.10 has a
// supplement.
pub fn with_quarterly(statements: [Str], scene: fn()) {
  with_statements(quarterly_rows(statements), () => {
    write_file("history.csv", quarterly_history() + "q,,,10,1959,suppl.1\n")
    scene()
  })
}

fn quarterly_rows(statements: [Str]) -> Text { statements.map(it => "Ash,q,\"{it}\"\n").join("") }

// Runs a test's commands on statements about the journals of `dated_history`. Each is a library's.
pub fn with_dates(has_months: Bool, statements: [(Str, Str)], scene: fn()) {
  var rows = ""
  for at, (journal, text) in statements { rows += "L{at},{journal},\"{text}\"\n" }
  with_statements(rows, () => {
    write_file("history.csv", dated_history(has_months))
    scene()
  })
}

// Runs the command with these rows in a bindings file, and returns its exit code.
pub fn run_with_bindings(rows: Str) -> Int? {
  write_file("bindings.csv", "library,journal,binding,contents\n{rows}")
  run_command("{command} --bindings bindings.csv").exit_code
}

// Returns the lines of an output file, without its header.
pub fn rows_of(name: Str) -> List<Text> {
  text = read_file("out/{name}") else panic("{name} wasn't written")
  text.lines()[1..].map(line => copy line)
}

pub fn concerns() -> List<Text> { rows_of("report.csv").map(row => csv.rows(row, ',')[0][4]) }

// Runs the command on these rows, and expects these normalized statements and concerns. Expanding
// those statements alone has to give them again.
pub fn expect_outcome(
  history_file: Str,
  statements: Str,
  bindings: Str,
  normalized: [Text],
  reported: [Text],
  exit_code: Int = 0,
) {
  with_statements(statements, () => {
    write_file("history.csv", history_file)
    expect run_with_bindings(bindings) == exit_code
    expect rows_of("statements.csv") == normalized
    expect concerns() == reported
    expect run_command("history.csv out/statements.csv again").exit_code == 0
    expect read_file("again/statements.csv") == read_file("out/statements.csv")
  })
}

// Expects one library's rows about the quarterly to give this normalized statement and these
// concerns. That's whether or not the history has months, unless the rows need them.
pub fn expect_normalized(
  rows: [Str],
  normalized: Str,
  reported: [Text] = [],
  needs_months: Bool = false,
) {
  history_file = dated_history(has_months: needs_months or each(false, true))
  cell: Text = if normalized.has(',') { "\"{normalized}\"" } else { normalized }
  expect_outcome(history_file, quarterly_rows(rows), "", ["Ash,q,{cell}"], reported)
}

pub fn expect_unreadable(text: Str) {
  with_quarterly([text], () => {
    expect run_command(command).exit_code == 1
    expect rows_of("register.csv") == []
  })
}
