// Works out everything that's written about one library's run of one journal.
import ./binding { Binding }
import ./consortium { Holding }
import ./evidence { Status }
import ./history { Journal }
import ./holding { Statement }
import ./normal
import ./repeats
import ./report { Note }
import ./review
import ./terms

// A row of the register. `issue` is a position in the journal's issues, and `binding` in the
// inventory's bindings.
pub data Record { issue: Size, status: Status, binding: Size? }

pub data Inventory {
  records: List<Record>,
  bindings: List<Binding>,
  normalized: List<Statement>,
  notes: List<Note>,
}

pub fn take_inventory(journal: Journal, held: Holding) -> Inventory {
  // No record says that a library holds, or has bound, an issue that it lists as missing.
  claim every record in result.records {
    record.issue < journal.issues.size
      and if terms.is_listed_as_missing(held.stated(), journal.issues[record.issue]) {
        record.status == :missing and record.binding is none
      }
  }

  statements = held.stated()
  statuses = holding.settle(journal, statements, held.shelved.map(row => row.filed.statement))
  bindings = held.bindings()
  shelf = binding.assign(journal, statuses, bindings)
  var notes = List<Note>()
  for filed in held.statements + held.shelved.map(row => row.filed) {
    for finding in review.findings_in(journal, filed.statement) {
      notes.push(Note { origin: filed.origin, finding })
    }
  }

  // A statement on its own has nothing to be contradicted by.
  if statements.size + bindings.size > 1 {
    found = repeats.find(journal, statements)
    for row, filed in held.statements {
      repeated = found.filter(it => it.row == row).map(it => it.doubt)
      for doubt in repeated {
        notes.push(Note { origin: filed.origin, finding: doubt.finding })
      }

      finding = review.contradiction(journal, filed.statement, statuses, repeated) else continue
      notes.push(Note { origin: filed.origin, finding })
    }
  }

  Inventory {
    records: make_records(statuses, shelf.binding_of),
    bindings,
    normalized: normal.normalize(journal, statuses),
    notes: notes + shelf.notes,
  }
}

fn make_records(statuses: [Status?], binding_of: [Size?]) -> List<Record> {
  // Each issue that has a status has exactly one record, with that status, and no other issue has
  // any.
  claim every at in 1..result.size { result[at - 1].issue < result[at].issue }
  claim every record in result {
    record.issue < statuses.size
      and statuses[record.issue] == record.status
      and record.binding == binding_of[record.issue]
  }

  claim every at, status in statuses {
    if status is not none {
      any record in result { record.issue == at }
    }
  }

  var records = List<Record>()
  for issue, known in statuses {
    if known is some(status) {
      records.push(Record { issue, status, binding: binding_of[issue] })
    }
  }

  records
}
