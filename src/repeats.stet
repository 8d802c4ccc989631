// Finds entries that may be gaps in another row's run. Beside the row "v.1-12", the v.3 of
// "v.3, v.7 missing" adds nothing as a holding, so the remark may be meant for it too.
import ./dating
import ./doubts { Doubt, Extent }
import ./entry { Entry }
import ./expansion
import ./history { Journal }
import ./holding { Statement }
import ./numbering { Kind }
import ./range { Range }
import ./terms

// `row` is a position in the statements.
pub data Repeat { row: Size, doubt: Doubt }

pub fn find(journal: Journal, statements: [Statement]) -> List<Repeat> {
  claim if terms.are_plain(journal, statements) { result.is_empty() }

  if statements.size < 2 { return [] }
  suspects = statements.map(statement => entries_before_remarks(journal, statement.entries()))
  if suspects.all(entries => entries.is_empty()) { return [] }
  runs = claimed_runs(journal, statements)
  var found = List<Repeat>()
  for row, entries in suspects {
    if entries.is_empty() { continue }
    reported = doubts.find(journal, statements[row].entries())
    for it in entries {
      own = coverage_of(journal, it)
      is_repeat = runs.any(run => run.row != row and run.issues.takes_in(own) and run.issues != own)
      if is_repeat and not reported.any(doubt => doubt.calls_ambiguous(journal, it)) {
        found.push(Repeat { row, doubt: doubts.repeat_of_other_row(journal, it) })
      }
    }
  }

  found
}

// Returns the holdings that a later entry's remark could be meant for. That leaves out the v.1-10
// of "v.1-10, v.3 missing", which is the run that the gap is in.
fn entries_before_remarks(journal: Journal, entries: [Entry]) -> List<Entry> {
  claim if not terms.has_holding_beside_remark(entries) { result.is_empty() }

  var found = List<Entry>()
  for at, it in entries {
    if it.stance != :held { continue }
    is_before_remark = entries[at + 1..].any(later => {
      later.has_closing_remark and later.clause == it.clause and not takes_in(journal, it, later)
    })

    if is_before_remark { found.push(it) }
  }

  found
}

// Only the history can show that "v.3 no.1-4" takes in v.3.
fn takes_in(journal: Journal, it: Entry, other: Entry) -> Bool {
  it.takes_in(other) or coverage_of(journal, it).takes_in(coverage_of(journal, other))
}

data Run { row: Size, issues: Coverage }

fn claimed_runs(journal: Journal, statements: [Statement]) -> List<Run> {
  var runs = List<Run>()
  for row, statement in statements {
    for it in statement.entries() {
      if not it.stance.is_claim { continue }
      range = expansion.sure_reach(journal, statement.title, it)
      runs.push(Run { row, issues: coverage(journal, range, it.has_supplements) })
    }
  }

  runs
}

// The published issues that an entry is about, with an extent for each kind that it has any of.
data Coverage { extents: List<(Kind, Extent)> }

fn coverage_of(journal: Journal, it: Entry) -> Coverage {
  coverage(journal, dating.located(journal, it), it.has_supplements)
}

fn coverage(journal: Journal, range: Range, has_supplements: Bool) -> Coverage {
  ranges: List<Range> = if has_supplements { [range, range.supplements()] } else { [range] }
  Coverage { extents: ranges.filter_map(it => (it.kind, try doubts.extent_of(journal, it))) }
}

// What was never published is part of no run.
fn Coverage.takes_in(self, other: Coverage) -> Bool {
  not other.extents.is_empty() and other.extents.all(((kind, inner)) => {
    @extents.any(((own_kind, outer)) => {
      own_kind == kind and outer.first <= inner.first and inner.last <= outer.last
    })
  })
}
