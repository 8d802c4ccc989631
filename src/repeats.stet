// Finds entries that may be gaps in another row's run. Beside the row "v.1-12", the v.3 of
// "v.3, v.7 missing" adds nothing as a holding, so the remark may be meant for it too. Before a
// word for "missing", that goes for the row "v.1-12 with gaps" as well.
import ./dating
import ./doubt { Doubt }
import ./doubts
import ./entry { Entry }
import ./extent { Extent, extent_of }
import ./history { Journal }
import ./numbering { Kind }
import ./range { Range }
import ./reading { Statement }
import ./terms

// `row` is a position in the statements.
pub data Repeat { row: Size, doubt: Doubt }

pub fn find(journal: Journal, statements: [Statement]) -> List<Repeat> {
  claim if terms.are_plain(journal, statements) { result.is_empty() }

  if statements.size < 2 { return [] }
  suspects = statements.map(statement => entries_before_remarks(journal, statement.entries()))
  if suspects.all(positions => positions.is_empty()) { return [] }
  runs = stated_runs(journal, statements)
  var found = List<Repeat>()
  for row, positions in suspects {
    if positions.is_empty() { continue }
    entries = statements[row].entries()
    reported = doubts.find(journal, entries)
    for at in positions {
      it = entries[at]
      if reported.any(doubt => doubt.calls_ambiguous(journal, it)) { continue }
      own = coverage_of(journal, it)
      longer = runs.filter(run => run.row != row and run.issues.takes_in(own) and run.issues != own)
      if longer.any(run => run.is_firm) {
        found.push(Repeat { row, doubt: doubts.repeat_of_other_row(journal, it) })
      } else if not longer.is_empty() and is_before_missing(journal, entries, at) {
        found.push(Repeat { row, doubt: doubts.gap_of_incomplete_run(journal, it) })
      }
    }
  }

  found
}

// Returns the positions of the holdings that a later entry's remark could be meant for.
fn entries_before_remarks(journal: Journal, entries: [Entry]) -> List<Size> {
  claim if not terms.has_holding_beside_remark(entries) { result.is_empty() }
  claim every at in result { at < entries.size }

  var found = List<Size>()
  for at, it in entries {
    if it.stance != :held { continue }
    if entries[at + 1..].any(later => may_share_remark(journal, it, later)) { found.push(at) }
  }

  found
}

// Whether the entry is such a holding, the remark has a word for "missing", and the library doesn't
// say that it has the entry.
pub fn is_before_missing(journal: Journal, entries: [Entry], at: Size) -> Bool {
  require at < entries.size
  claim if result { terms.is_beside_missing(entries, entries[at]) }

  it = entries[at]
  it.stance == :held
    and not it.follows_has
    and entries[at + 1..].any(
      later => later.is_closed_by_missing and may_share_remark(journal, it, later)
    )
}

// The v.1-10 of "v.1-10, v.3 missing" doesn't, since it's the run that the gap is in.
fn may_share_remark(journal: Journal, it: Entry, later: Entry) -> Bool {
  later.has_closing_remark and later.clause == it.clause and not takes_in(journal, it, later)
}

// Only the history can show that "v.3 no.1-4" takes in v.3.
fn takes_in(journal: Journal, it: Entry, other: Entry) -> Bool {
  it.takes_in(other) or coverage_of(journal, it).takes_in(coverage_of(journal, other))
}

// A run that isn't firm is incomplete.
data Run { row: Size, issues: Coverage, is_firm: Bool }

fn stated_runs(journal: Journal, statements: [Statement]) -> List<Run> {
  var runs = List<Run>()
  for row, statement in statements {
    for it in statement.entries() {
      if it.stance is :uncertain | :missing { continue }
      range = dating.sure_reach(journal, statement.title, it)
      issues = coverage(journal, range, it.has_supplements)
      runs.push(Run { row, issues, is_firm: it.stance.is_claim })
    }
  }

  runs
}

// The published issues that an entry is about, with an extent for each kind that it has any of.
data Coverage { extents: List<(Kind, Extent)> }

fn coverage_of(journal: Journal, it: Entry) -> Coverage {
  coverage(journal, dating.located(journal, it), it.has_supplements)
}

fn coverage(journal: Journal, range: Range, has_supplements: Bool) -> Coverage {
  ranges: List<Range> = if has_supplements { [range, range.supplements()] } else { [range] }
  Coverage { extents: ranges.filter_map(it => (it.kind, try extent_of(journal, it))) }
}

// What was never published is part of no run.
fn Coverage.takes_in(self, other: Coverage) -> Bool {
  not other.extents.is_empty() and other.extents.all(((kind, inner)) => {
    @extents.any(((own_kind, outer)) => {
      own_kind == kind and outer.first <= inner.first and inner.last <= outer.last
    })
  })
}
