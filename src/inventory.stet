// Works out everything that's written about one library's run of one journal.
import ./binding { Binding }
import ./consortium { Filed, Holding }
import ./evidence { Status }
import ./history { Journal }
import ./holding { Statement }
import ./normal
import ./repeats
import ./report { Concern, Note }
import ./review
import ./terms {
  are_plain, is_called_incomplete, is_claimed, is_claimed_by_number, is_limited,
  is_listed_as_missing, is_volume_incomplete,
}

// A row of the register. `issue` is a position in the journal's issues, and `binding` in the
// inventory's bindings.
pub data Record { issue: Size, status: Status, binding: Size? }

pub data Inventory {
  records: List<Record>,
  bindings: List<Binding>,
  normalized: List<Statement>,
  notes: List<Note>,
}

pub spec fn statements_of(held: Holding) -> [Statement] {
  held.statements.map(filed => filed.statement)
}

pub spec fn contents_of(held: Holding) -> [Statement] {
  held.shelved.map(row => row.filed.statement)
}

pub spec fn is_recorded(found: Inventory, issue: Int, status: Status) -> Bool {
  any record in found.records { record.issue == issue and record.status == status }
}

spec fn has_note(notes: [Note], filed: Filed, concern: Concern, words: Str) -> Bool {
  any note in notes {
    note.origin == filed.origin and note.finding.concern == concern and note.finding.words == words
  }
}

// Whether the notes give the row's line for each entry that's vague or was never published, or else
// say that it can't be read.
pub spec fn is_reported(journal: Journal, filed: Filed, notes: [Note]) -> Bool {
  match filed.statement.reading {
    :entries(entries) => every it in entries {
      every concern: Concern {
        if review.calls_for(journal, it, concern) { has_note(notes, filed, concern, it.text) }
      }
    }
    :unreadable(_) => has_note(notes, filed, :unreadable, filed.statement.text)
  }
}

pub fn take_inventory(journal: Journal, held: Holding) -> Inventory {
  spec stated = statements_of(held)
  spec contents = contents_of(held)

  // Each record is of a published issue, and no two records share a number.
  claim every record in result.records { record.issue < journal.issues.size }
  claim every later, record in result.records {
    every earlier in result.records[..later] {
      not terms.share_a_number(journal.issues[earlier.issue], journal.issues[record.issue])
    }
  }

  // An issue is recorded as missing exactly when a statement or a binding lists it as missing.
  claim every at, issue in journal.issues {
    is_recorded(result, at, :missing)
      == (is_listed_as_missing(journal, stated, issue)
        or is_listed_as_missing(journal, contents, issue))
  }

  // An issue is held only if a statement claims it and no row says otherwise. If it may be one of
  // an incomplete volume's gaps, it has to be claimed by number.
  claim every at, issue in journal.issues {
    if is_recorded(result, at, :held) {
      is_claimed(journal, stated, issue)
        and terms.allow_holding(journal, stated, stated, issue)
        and terms.allow_holding(journal, contents, stated, issue)
    }
  }

  // The rest of an incomplete volume is uncertain or missing, and the volume is never all held.
  claim every at, issue in journal.issues {
    if is_called_incomplete(journal, stated, issue) and not is_claimed_by_number(stated, issue) {
      is_recorded(result, at, :uncertain) or is_recorded(result, at, :missing)
    }
  }

  claim every issue in journal.issues {
    if issue.kind == :regular
        and (is_volume_incomplete(journal, stated, issue.volume)
          or is_volume_incomplete(journal, contents, issue.volume)) {
      any at, other in journal.issues {
        terms.is_in_volume(other, issue.volume) and not is_recorded(result, at, :held)
      }
    }
  }

  // Every claimed issue has a record. It's held if the rows are plain, and no gap or doubt bears on
  // it.
  claim every at, issue in journal.issues {
    if is_claimed(journal, stated, issue) {
      any record in result.records { record.issue == at }
    }
  }

  claim if are_plain(journal, stated) and are_plain(journal, contents) {
    every at, issue in journal.issues {
      if is_claimed(journal, stated, issue)
          and not is_limited(journal, stated, issue)
          and not is_limited(journal, contents, issue) {
        is_recorded(result, at, :held)
      }
    }
  }

  // A missing issue is in no binding.
  claim every record in result.records {
    if record.status == :missing { record.binding is none }
  }

  // Any other is in a binding exactly when that's the only one to contain it.
  claim every record in result.records {
    every position: Size {
      (record.binding == position)
        == (record.status != :missing
          and binding.is_only_in(journal, result.bindings, position, record.issue))
    }
  }

  // The normalized statements expand to just these records. That's checked on every call.
  claim every at, expanded in holding.settle(journal, result.normalized) {
    every status: Status { (expanded == status) == is_recorded(result, at, status) }
  }

  claim consortium.are_gathered(held.shelved, result.bindings)

  claim every filed in held.statements { is_reported(journal, filed, result.notes) }
  claim every row in held.shelved { is_reported(journal, row.filed, result.notes) }

  statements = held.stated()
  shelved = held.shelved.map(row => row.filed.statement)
  var statuses = holding.settle(journal, statements, shelved)
  bindings = held.bindings()
  shelf = binding.assign(journal, statuses, bindings)
  var notes = review_rows(journal, held.statements + held.shelved.map(row => row.filed))

  // A statement on its own has nothing to be contradicted by.
  if statements.size + bindings.size > 1 {
    notes.append(compare_rows(journal, held.statements, statuses))
  }

  // Confirming an open range only turns uncertain issues into held ones, so the shelf still stands.
  if not bindings.is_empty() and statements.any(it => it.claims_open_range()) {
    statuses = holding.settle(journal, statements, shelved, shelf.surely_bound(journal, bindings))
  }

  proof history.all_are_in_order(journal)
  Inventory {
    records: make_records(statuses, shelf.binding_of),
    bindings,
    normalized: normal.normalize(journal, statuses),
    notes: notes + shelf.notes,
  }
}

fn review_rows(journal: Journal, rows: [Filed]) -> List<Note> {
  claim every filed in rows { is_reported(journal, filed, result) }

  rows.flat_map(filed => review.findings_in(journal, filed.statement)
    .map(finding => Note { origin: filed.origin, finding }))
}

// Finds the statements that repeat another row, or that other rows overrule.
fn compare_rows(journal: Journal, rows: [Filed], statuses: [Status?]) -> List<Note> {
  var notes = List<Note>()
  found = repeats.find(journal, rows.map(filed => filed.statement))
  for row, filed in rows {
    repeated = found.filter(it => it.row == row).map(it => it.doubt)
    for doubt in repeated {
      notes.push(Note { origin: filed.origin, finding: doubt.finding })
    }

    finding = review.contradiction(journal, filed.statement, statuses, repeated) else continue
    notes.push(Note { origin: filed.origin, finding })
  }

  notes
}

fn make_records(statuses: [Status?], binding_of: [Size?]) -> List<Record> {
  // Each issue that has a status has exactly one record, with that status, and no other issue has
  // any.
  claim every later, record in result {
    every earlier in result[..later] { earlier.issue < record.issue }
  }

  claim every record in result {
    record.issue < statuses.size
      and statuses[record.issue] == record.status
      and record.binding == binding_of[record.issue]
  }

  claim every at, status in statuses {
    if status is not none {
      any record in result { record.issue == at }
    }
  }

  var records = List<Record>()
  for issue, known in statuses {
    if known is some(status) {
      records.push(Record { issue, status, binding: binding_of[issue] })
    }
  }

  records
}
