// Works out everything that's written about one library's run of one journal.
import ./binding { Binding, Shelf }
import ./consortium { Filed, Holding }
import ./doubts
import ./evidence { Status }
import ./history { Journal }
import ./holding
import ./normal
import ./reading { Statement }
import ./report { Concern, Note }
import ./review
import ./terms {
  are_plain, is_called_incomplete, is_claimed, is_claimed_by_number, is_limited,
  is_listed_as_missing, is_volume_incomplete,
}

// A row of the register. `issue` is a position in the journal's issues, and `binding` in the
// inventory's bindings.
pub data Record { issue: Size, status: Status, binding: Size? }

pub data Inventory {
  records: List<Record>,
  bindings: List<Binding>,
  normalized: List<Statement>,
  notes: List<Note>,
}

pub spec fn statements_of(held: Holding) -> [Statement] {
  held.statements.map(filed => filed.statement)
}

pub spec fn contents_of(held: Holding) -> [Statement] {
  held.shelved.map(row => row.filed.statement)
}

pub spec fn is_recorded(found: Inventory, issue: Int, status: Status) -> Bool {
  any record in found.records { record.issue == issue and record.status == status }
}

// Whether a claimed open range takes in the issue, and the only binding to contain it claims it
// too.
pub spec fn is_confirmed(
  journal: Journal,
  stated: [Statement],
  bindings: [Binding],
  at: Size,
) -> Bool {
  opaque

  journal.issues.get(at) is some(issue)
    and terms.is_in_open_range(journal, stated, issue)
    and any position, it in bindings {
      binding.is_only_in(journal, bindings, position, at)
        and is_claimed(journal, it.contents, issue)
    }
}

spec fn has_note(notes: [Note], filed: Filed, concern: Concern, words: Str) -> Bool {
  any note in notes {
    note.origin == filed.origin and note.finding.concern == concern and note.finding.words == words
  }
}

// Whether the notes give the row's line for each entry that's vague or was never published, or else
// say that it can't be read.
pub spec fn is_reported(journal: Journal, filed: Filed, notes: [Note]) -> Bool {
  match filed.statement.reading {
    :entries(entries) => every it in entries {
      every concern: Concern {
        if review.calls_for(journal, it, concern) { has_note(notes, filed, concern, it.text) }
      }
    }
    :unreadable(_) => has_note(notes, filed, :unreadable, filed.statement.text)
  }
}

pub fn take_inventory(journal: Journal, held: Holding) -> Inventory {
  spec stated = statements_of(held)
  spec contents = contents_of(held)

  // Each record is of a published issue, and no two records share a number.
  claim every record in result.records { record.issue < journal.issues.size }
  claim every later, record in result.records {
    every earlier in result.records[..later] {
      not terms.share_a_number(journal.issues[earlier.issue], journal.issues[record.issue])
    }
  }

  // An issue is recorded as missing exactly when a statement or a binding lists it as missing.
  claim every at, issue in journal.issues {
    is_recorded(result, at, :missing)
      == (is_listed_as_missing(journal, stated, issue)
        or is_listed_as_missing(journal, contents, issue))
  }

  // An issue is held only if it's claimed or confirmed, and no row says otherwise. If it may be one
  // of an incomplete volume's gaps, it has to be claimed by number.
  claim every at, issue in journal.issues {
    if is_recorded(result, at, :held) {
      (is_claimed(journal, stated, issue) or is_confirmed(journal, stated, result.bindings, at))
        and terms.allow_holding(journal, stated, stated, issue)
        and terms.allow_holding(journal, contents, stated, issue)
    }
  }

  // The rest of an incomplete volume is uncertain or missing, and the volume is never all held.
  claim every at, issue in journal.issues {
    if is_called_incomplete(journal, stated, issue) and not is_claimed_by_number(stated, issue) {
      is_recorded(result, at, :uncertain) or is_recorded(result, at, :missing)
    }
  }

  claim every issue in journal.issues {
    if issue.kind == :regular
        and (is_volume_incomplete(journal, stated, issue.volume)
          or is_volume_incomplete(journal, contents, issue.volume)) {
      any at, other in journal.issues {
        terms.is_in_volume(other, issue.volume) and not is_recorded(result, at, :held)
      }
    }
  }

  // Every claimed issue has a record. One that's claimed or confirmed is held if the rows are
  // plain, and no gap or doubt bears on it.
  claim every at, issue in journal.issues {
    if is_claimed(journal, stated, issue) {
      any record in result.records { record.issue == at }
    }
  }

  claim if are_plain(journal, stated) and are_plain(journal, contents) {
    every at, issue in journal.issues {
      if (is_claimed(journal, stated, issue) or is_confirmed(journal, stated, result.bindings, at))
          and not is_limited(journal, stated, issue)
          and not is_limited(journal, contents, issue) {
        is_recorded(result, at, :held)
      }
    }
  }

  // Any issue that isn't confirmed has the record that it would if nothing were.
  claim every at, settled in holding.settle(journal, stated, contents) {
    if not is_confirmed(journal, stated, result.bindings, at) {
      every status: Status { (settled == status) == is_recorded(result, at, status) }
    }
  }

  // That's every issue, if there are no bindings or no claimed open range.
  claim if held.shelved.is_empty() or not terms.has_open_range(stated) {
    every at in 0..journal.issues.size { not is_confirmed(journal, stated, result.bindings, at) }
  }

  // A missing issue is in no binding.
  claim every record in result.records {
    if record.status == :missing { record.binding is none }
  }

  // Any other is in a binding exactly when that's the only one to contain it.
  claim every record in result.records {
    every position: Size {
      (record.binding == position)
        == (record.status != :missing
          and binding.is_only_in(journal, result.bindings, position, record.issue))
    }
  }

  // The normalized statements expand to just these records. That's checked on every call.
  claim every at, expanded in holding.settle(journal, result.normalized) {
    every status: Status { (expanded == status) == is_recorded(result, at, status) }
  }

  claim consortium.are_gathered(held.shelved, result.bindings)

  claim every filed in held.statements { is_reported(journal, filed, result.notes) }
  claim every row in held.shelved { is_reported(journal, row.filed, result.notes) }

  statements = held.stated()
  shelved = held.shelved.map(row => row.filed.statement)
  unconfirmed = holding.settle(journal, statements, shelved)
  bindings = held.bindings()
  shelf = binding.assign(journal, unconfirmed, bindings)
  var notes = review_rows(journal, held.statements + held.shelved.map(row => row.filed))

  // A statement on its own has nothing to be contradicted by.
  if statements.size + bindings.size > 1 {
    notes.append(compare_rows(journal, held.statements, unconfirmed))
  }

  statuses = confirm(journal, statements, shelved, bindings, shelf, unconfirmed)
  proof history.all_are_in_order(journal)
  Inventory {
    records: make_records(statuses, shelf.binding_of),
    bindings,
    normalized: normal.normalize(journal, statuses),
    notes: notes + shelf.notes,
  }
}

// Lets the bindings confirm open ranges. That only turns uncertain issues into held ones, so the
// shelf and the report still stand.
fn confirm(
  journal: Journal,
  statements: [Statement],
  contents: [Statement],
  bindings: [Binding],
  shelf: Shelf,
  take unconfirmed: List<Status?>,
) -> List<Status?> {
  proved require unconfirmed == holding.settle(journal, statements, contents)
  proved require shelf.binding_of.size == unconfirmed.size == journal.issues.size
  proved require every at, status in unconfirmed {
    every position: Size {
      (shelf.binding_of[at] == position)
        == (binding.is_present(status) and binding.is_only_in(journal, bindings, position, at))
    }
  }

  claim result.size == journal.issues.size
  claim every at, before in old unconfirmed {
    result[at] == before
      or before == :uncertain
        and result[at] == :held
        and is_confirmed(journal, statements, bindings, at)
  }

  claim if are_plain(journal, statements) and are_plain(journal, contents) {
    every at, issue in journal.issues {
      if is_confirmed(journal, statements, bindings, at)
          and not is_limited(journal, statements, issue)
          and not is_limited(journal, contents, issue) {
        result[at] == :held
      }
    }
  }

  claim every issue in journal.issues {
    if issue.kind == :regular
        and (is_volume_incomplete(journal, statements, issue.volume)
          or is_volume_incomplete(journal, contents, issue.volume)) {
      any at, other in journal.issues {
        terms.is_in_volume(other, issue.volume) and result[at] != :held
      }
    }
  }

  if bindings.is_empty() or not statements.any(it => it.claims_open_range()) { return unconfirmed }
  bound = shelf.surely_bound(journal, bindings)
  proof holding.binding_only_confirms(journal, statements, contents, bound)

  prove every at, issue in journal.issues {
    if terms.is_in_open_range(journal, statements, issue) and binding.is_present(unconfirmed[at]) {
      bound.has(at) == is_confirmed(journal, statements, bindings, at)
    }
  } by {
    if binding.is_present(unconfirmed[at]) {
      its_binding_confirms(journal, statements, bindings, at, shelf.binding_of[at])
    }
  }

  prove every at, issue in journal.issues {
    if unconfirmed[at] == :missing {
      is_limited(journal, statements, issue) or is_limited(journal, contents, issue)
    }
  } by {
    terms.gaps_are_limits(journal, statements, issue)
    terms.gaps_are_limits(journal, contents, issue)  // The gap may be in either file.
  }

  holding.settle(journal, statements, contents, bound)
}

proof fn its_binding_confirms(
  journal: Journal,
  statements: [Statement],
  bindings: [Binding],
  at: Size,
  assigned: Size?,
) {
  require at < journal.issues.size
  require every position: Size {
    (assigned == position) == binding.is_only_in(journal, bindings, position, at)
  }

  spec issue = journal.issues[at]
  claim is_confirmed(journal, statements, bindings, at)
    == (terms.is_in_open_range(journal, statements, issue)
      and assigned is some(position)
      and bindings.get(position) is some(it)
      and is_claimed(journal, it.contents, issue))
}

fn review_rows(journal: Journal, rows: [Filed]) -> List<Note> {
  claim every filed in rows { is_reported(journal, filed, result) }

  rows.flat_map(filed => review.findings_in(journal, filed.statement)
    .map(finding => Note { origin: filed.origin, finding }))
}

// Finds the statements that repeat another row, or that other rows overrule.
fn compare_rows(journal: Journal, rows: [Filed], statuses: [Status?]) -> List<Note> {
  var notes = List<Note>()
  found = doubts.find_across_rows(journal, rows.map(filed => filed.statement))
  for row, filed in rows {
    repeated = found.filter(it => it.row == row).map(it => it.doubt)
    for doubt in repeated {
      notes.push(Note { origin: filed.origin, finding: doubt.finding })
    }

    finding = review.contradiction(journal, filed.statement, statuses, repeated) else continue
    notes.push(Note { origin: filed.origin, finding })
  }

  notes
}

fn make_records(statuses: [Status?], binding_of: [Size?]) -> List<Record> {
  // Each issue that has a status has exactly one record, with that status, and no other issue has
  // any.
  claim every later, record in result {
    every earlier in result[..later] { earlier.issue < record.issue }
  }

  claim every record in result {
    record.issue < statuses.size
      and statuses[record.issue] == record.status
      and record.binding == binding_of[record.issue]
  }

  claim every at, status in statuses {
    if status is not none {
      any record in result { record.issue == at }
    }
  }

  var records = List<Record>()
  for issue, known in statuses {
    if known is some(status) {
      records.push(Record { issue, status, binding: binding_of[issue] })
    }
  }

  records
}
