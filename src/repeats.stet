// Finds holdings that are inside a longer run. The v.7 of "v.1-40, lacking v.3; v.7" adds nothing
// as a holding, so it may be meant as a gap. The less the run has to do with the holding, the more
// the holding's own words have to suggest a gap:
// - In a firm run of its own row, it's enough that the row has a gap or a doubt.
// - In a firm run of another row, it has to stand before a closing remark, as the v.3 of
//   "v.3, v.7 missing" does.
// - In an incomplete run of any row, a holding does add something. So that remark has to have a
//   word for "missing", and the holding can't follow "has".
import ./doubt { Doubt, doubt_about, doubting_repeat }
import ./entry { Entry }
import ./history { Journal }
import ./reading { Statement }
import ./run { Run }
import ./terms

// `row` is that of the holding.
pub data Repeat { row: Size, is_in_firm_run: Bool, doubt: Doubt }

// Where the longer run is looked for, and what the report says if that's firm.
table Scope  | advice: Str {
  own_row    | "This repeats a holding, so it may be meant as a gap. Write 'lacking' before it, or leave it out."
  other_rows | "This repeats another row's holding, so the remark after it may be meant for it too. Give it its own remark, or write a semicolon after it."
}

const advice_on_incomplete_run = "This is in an incomplete run, so the word for 'missing' after it may be meant for it too. Write 'lacking' before it, or a semicolon after it."

// `holding` is the run of the entry at `at`, whose words are enough for a firm run in this scope.
fn Scope.find_repeat(
  self,
  journal: Journal,
  entries: [Entry],
  at: Size,
  holding: Run,
  runs: [Run],
) -> Repeat? {
  require at < entries.size
  claim if result is some(repeat) {
    any run in runs {
      @is_longer(journal, run, holding)
        and if repeat.is_in_firm_run {
          run.stance.is_claim
        } else {
          run.stance == :incomplete and terms.is_beside_missing(entries, entries[at])
        }
    }
  }

  is_in_firm_run = runs.any(run => run.stance.is_claim and @is_longer(journal, run, holding))
  may_be_gap = is_in_firm_run
    or runs.any(run => run.stance == :incomplete and @is_longer(journal, run, holding))
      and is_before_missing(journal, entries, at)
  if not may_be_gap { return none }
  it = entries[at]
  advice = if is_in_firm_run { @advice } else { advice_on_incomplete_run }
  doubt = doubt_about(it, :ambiguous, advice, doubting_repeat(journal, it))
  Repeat { row: holding.row, is_in_firm_run, doubt }
}

// The scopes also differ in what's longer. No rule calls for this, but answers depend on it:
// - The supplements that come with a holding count only against other rows.
// - Another row's run is taken to have all between its ends, even what its dates leave out.
// - An open range goes on past its title in its own row, and not in another.
fn Scope.is_longer(self, journal: Journal, run: Run, holding: Run) -> Bool {
  match self {
    :own_row => run.has_more_issues_than(journal, holding)
    :other_rows =>
      run.row != holding.row and run.reaches_around(holding) and not holding.reaches_around(run)
  }
}

// `runs` has one for each of the row's entries.
pub fn in_own_row(journal: Journal, entries: [Entry], runs: [Run], at: Size) -> Repeat? {
  require at < entries.size == runs.size
  proved require every position, it in entries { runs[position] == Run(journal, it) }
  claim if result is some(repeat) {
    if repeat.is_in_firm_run {
      terms.repeats_a_holding(journal, entries)
    } else {
      terms.may_list_gap_of_incomplete_run(journal, entries)
    }
  }

  if entries[at].stance != :held or entries.all(it => it.stance.is_claim) { return none }
  Scope.own_row.find_repeat(journal, entries, at, runs[at], runs)
}

pub fn in_other_rows(journal: Journal, statements: [Statement]) -> List<Repeat> {
  claim if terms.are_plain(journal, statements) { result.is_empty() }

  if statements.size < 2 { return [] }
  suspects = statements.map(statement => entries_before_remarks(journal, statement.entries()))
  if suspects.all(positions => positions.is_empty()) { return [] }
  runs = stated_runs(journal, statements)
  var found = List<Repeat>()
  for row, positions in suspects {
    entries = statements[row].entries()
    for at in positions {
      holding = Run(journal, entries[at], row)
      found.push(Scope.other_rows.find_repeat(journal, entries, at, holding, runs) else continue)
    }
  }

  found
}

fn stated_runs(journal: Journal, statements: [Statement]) -> List<Run> {
  var runs = List<Run>()
  for row, statement in statements {
    for it in statement.entries() {
      if it.stance is :uncertain | :missing { continue }
      runs.push(Run.within_title(journal, statement.title, it, row))
    }
  }

  runs
}

// Returns the positions of the holdings that a later entry's remark could be meant for.
fn entries_before_remarks(journal: Journal, entries: [Entry]) -> List<Size> {
  claim if not terms.has_holding_beside_remark(entries) { result.is_empty() }
  claim every at in result { at < entries.size }

  var found = List<Size>()
  for at, it in entries {
    if it.stance != :held { continue }
    if entries[at + 1..].any(later => may_share_remark(journal, it, later)) { found.push(at) }
  }

  found
}

// Whether the entry is such a holding, the remark has a word for "missing", and the library doesn't
// say that it has the entry.
fn is_before_missing(journal: Journal, entries: [Entry], at: Size) -> Bool {
  require at < entries.size
  claim if result { terms.is_beside_missing(entries, entries[at]) }

  it = entries[at]
  it.stance == :held
    and not it.follows_has
    and entries[at + 1..].any(
      later => later.is_closed_by_missing and may_share_remark(journal, it, later)
    )
}

// The v.1-10 of "v.1-10, v.3 missing" doesn't, since it's the run that the gap is in.
fn may_share_remark(journal: Journal, it: Entry, later: Entry) -> Bool {
  later.has_closing_remark and later.clause == it.clause and not takes_in(journal, it, later)
}

// Only the history can show that "v.3 no.1-4" takes in v.3.
fn takes_in(journal: Journal, it: Entry, other: Entry) -> Bool {
  it.takes_in(other) or Run(journal, it).reaches_around(Run(journal, other))
}
