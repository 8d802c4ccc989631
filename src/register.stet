// Lays out the files that a run writes.
import csv
import ./consortium { Consortium }
import ./evidence { Status }
import ./history { History, Journal }
import ./inventory { Inventory, Record }
import ./normal
import ./numbering { Span }
import ./reading { Statement }
import ./report { Note }

// The smaller files, which are collected while the register is written.
pub data Outcome {
  statements_file: Text = "",
  volumes_file: Text = "",
  notes: List<Note> = [],
  counts: [Int; 3] = [0; 3],  // records in the register, by status
}

// The register can be far larger than the input, so it's passed to `add` a journal at a time.
pub fn write<E>(known: History, members: Consortium, add: fn([u8]) fails E) -> Outcome {
  // The file of statements is read back on every run, so one that's wrong is never saved.
  claim if succeeds {
    last reads_back(file: checked) returned true and checked == result.statements_file
  }

  var normalized = Map<(Text, Size), List<Statement>>()
  var outcome = Outcome {
    // These are the input's columns, so that the command can expand the statements again.
    statements_file: "library,journal,statement\n",
    volumes_file: "library,journal,binding,contents,held,uncertain\n",
    notes: members.unmatched,
  }

  add("library,journal,title,volume,kind,number,year,status,binding\n")
  for (library, position), held in members.holdings {
    journal = known.journals[position]
    found = inventory.take_inventory(journal, held)
    add(register_rows(library, journal, found))
    for it in found.normalized {
      add_row(edit outcome.statements_file, [library, journal.titles[it.title].id, it.text])
    }

    outcome.volumes_file += volume_rows(library, journal, found)
    outcome.notes.extend(found.notes)
    for record in found.records { outcome.counts[Int(record.status)] += 1 }
    if not found.normalized.is_empty() { normalized[(library, position)] = take found.normalized }
  }

  if not reads_back(known, outcome.statements_file, normalized) {
    panic("statements.csv doesn't read back as the normalized statements")
  }

  outcome
}

// Each inventory's normalized statements are known to expand to its records. This shows that the
// command, given the file, would find just those statements, for the same libraries and journals.
fn reads_back(known: History, file: Str, normalized: Map<(Text, Size), List<Statement>>) -> Bool {
  again = consortium.read_statements(known, file) catch _ { return false }
  again.unmatched.is_empty()
    and again.holdings.size == normalized.size
    and again.holdings.all((key, held) => normalized.get(key) == held.stated())
}

fn add_row(edit file: Text, cells: [Text]) { csv.add_exact_row(edit file, cells, ',', :lf) }

spec fn spells(cell: Str, span: Span) -> Bool {
  first = signed_decimal(span.first)
  cell.bytes
    == if span.first == span.last { first } else { first + ['/'] + signed_decimal(span.last) }
}

// Whether the cells, in the order of the register's columns, say just what the record does.
spec fn shows(
  cells: [Text],
  library: Str,
  journal: Journal,
  found: Inventory,
  record: Record,
) -> Bool {
  issue = journal.issues.get(record.issue) else return false
  title = journal.titles.get(issue.title) else return false
  status = match record.status {
    :held => "held"
    :uncertain => "uncertain"
    :missing => "missing"
  }

  cells.size == 9
    and cells[0] == library
    and cells[1] == title.id
    and cells[2] == title.name
    and spells(cells[3], issue.volume)
    and cells[4] == (if issue.kind == :regular { "issue" } else { "supplement" })
    and spells(cells[5], issue.number)
    and spells(cells[6], issue.years)
    and cells[7] == status
    and if record.binding is some(position) {
      found.bindings.get(position) is some(it) and cells[8] == it.id
    } else {
      cells[8] == ""
    }
}

fn register_rows(library: Str, journal: Journal, found: Inventory) -> Text {
  // Read as CSV, the text has a row for each record, in order, and nothing else.
  claim any rows: List<List<Text>> {
    csv.is_written_table(result, rows, ',', for_people: false)
      and rows.size == found.records.size
      and every at, record in found.records { shows(rows[at], library, journal, found, record) }
  }

  write_table(found.records.map(record => register_cells(library, journal, found, record)))
}

fn register_cells(library: Str, journal: Journal, found: Inventory, record: Record) -> List<Text> {
  claim shows(result, library, journal, found, record)

  issue = journal.issues[record.issue]
  title = journal.titles[issue.title]
  [
    library,
    title.id,
    title.name,
    issue.volume.label(),
    issue.kind.name_in_register,
    issue.number.label(),
    issue.years.label(),
    record.status.name,
    if record.binding is some(position) { found.bindings[position].id } else { "" },
  ]
}

fn write_table(rows: [List<Text>]) -> Text {
  proved require every row in rows { row.size > 0 }
  claim csv.is_written_table(result, rows, ',', for_people: false)

  var writer = csv.Writer.for_programs(',', line_ending: :lf)
  for at, row in rows {
    spec before = writer
    writer.write_row(row)
    proof csv.written_table_grows(writer.pending_text(), before.pending_text(), rows, at, before)
  }

  writer.take_text()
}

fn volume_rows(library: Str, journal: Journal, found: Inventory) -> Text {
  var rows = ""
  records_by_binding = found.records.group_by(record => record.binding)
  for position, it in found.bindings {
    records = records_by_binding.get(position) else []
    statuses = Map.of(records, record => (record.issue, record.status))
    add_row(edit rows, [
      library,
      it.origin.journal,
      it.id,
      normal.describe(journal, at => statuses.get(at)),
      "{records.count(record => record.status == :held)}",
      "{records.count(record => record.status == :uncertain)}",
    ])
  }

  rows
}

// People open the report in a spreadsheet, so no cell of it may run as a formula.
pub fn Outcome.report_file(self) -> Text {
  var writer = csv.Writer.for_people(',', line_ending: :lf)
  writer.write_row(report.columns)
  for note in @notes.sorted_by(note => (Int(note.origin.file), note.origin.line)) {
    writer.write_row(note.cells())
  }

  writer.take_text()
}

pub fn Outcome.skipped_rows(self) -> Int { @notes.count(note => note.finding.concern.is_skipped) }

pub fn Outcome.summary(self) -> Text {
  counts = Status.all.map(status => "{@counts[Int(status)]} {status.name}").join(", ")
  "Issues: {counts}. Lines in the report: {@notes.size}."
}
