// Writes the register, and collects the smaller files that go with it.
import csv
import ./consortium { Consortium }
import ./evidence { Status }
import ./history { History, Journal }
import ./holding
import ./normal
import ./report { Note }
import ./review

pub data Outcome {
  notes: List<Note>,
  normalized: List<List<Text>> = [],  // rows for statements.csv
  counts: [Int; 3] = [0; 3],          // records in the register, by status
}

const columns: List<Text> = [
  "library", "journal", "title", "volume", "kind", "number", "year", "status",
]

// The register can be far larger than the input, so it's passed to `add` a journal at a time.
pub fn write<E>(known: History, members: Consortium, add: fn([u8]) fails E) -> Outcome {
  var outcome = Outcome { notes: members.unmatched }
  var writer = csv.Writer.for_programs(',', line_ending: :lf)
  writer.write_row(columns)
  add(writer.take_text())
  for (library, position), held in members.holdings {
    journal = known.journals[position]
    statuses = holding.settle(journal, held.statements.map(filed => filed.statement))
    for record in records(statuses) {
      writer.write_row(record.cells(library, journal))
      outcome.counts[Int(record.status)] += 1
    }

    add(writer.take_text())
    for it in normal.normalize(journal, statuses) {
      outcome.normalized.push([library, journal.titles[it.title].id, it.text])
    }

    for filed in held.statements {
      for finding in review.findings_in(journal, filed.statement) {
        outcome.notes.push(Note { origin: filed.origin, finding })
      }
    }
  }

  outcome
}

// `issue` is a position in the journal's issues.
data Record { issue: Size, status: Status }

fn records(statuses: [Status?]) -> List<Record> {
  var recorded = List<Record>()
  for issue, known in statuses {
    if known is some(status) { recorded.push(Record { issue, status }) }
  }

  recorded
}

fn Record.cells(self, library: Str, journal: Journal) -> List<Text> {
  issue = journal.issues[@issue]
  title = journal.titles[issue.title]
  [
    library,
    title.id,
    title.name,
    issue.volume.label(),
    issue.kind.name_in_register,
    issue.number.label(),
    issue.years.label(),
    @status.name,
  ]
}

// This has the input's columns, so that the command can expand it again.
pub fn Outcome.statements_file(self) -> Text {
  var writer = csv.Writer.for_programs(',', line_ending: :lf)
  writer.write_row(["library", "journal", "statement"])
  for row in @normalized { writer.write_row(row) }
  writer.take_text()
}

// People open the report in a spreadsheet, so no cell of it may run as a formula.
pub fn Outcome.report_file(self) -> Text {
  var writer = csv.Writer.for_people(',', line_ending: :lf)
  writer.write_row(report.columns)
  for note in @notes.sorted_by(note => note.origin.line) { writer.write_row(note.cells()) }
  writer.take_text()
}

pub fn Outcome.skipped_rows(self) -> Int { @notes.count(note => note.finding.concern.is_skipped) }

pub fn Outcome.summary(self) -> Text {
  counts = Status.all.map(status => "{@counts[Int(status)]} {status.name}").join(", ")
  "Issues: {counts}. Lines in the report: {@notes.size}."
}
