// Finds the issues that an entry covers, where that depends on the history's dates or titles.
import ./calendar { Date, Period }
import ./entry { Entry }
import ./history { Journal }
import ./numbering { Issue, Kind, december_of, january_of }
import ./range { Bound, Range }
import ./terms
import ./window { Edge, Window }

// Returns the issues that the entry covers, apart from any supplements that come with them.
pub fn covered(journal: Journal, it: Entry) -> Range {
  claim every issue: Issue {
    result.covers(issue) == (terms.spans(it, issue) and terms.dates_cover(journal, it, issue))
  }

  claim every issue: Issue {
    result.supplements().covers(issue)
      == (terms.touches_supplement(it, issue) and terms.dates_cover(journal, it, issue))
  }

  Range { ..it.range(), window: window_of(journal, it) }
}

// Returns those, and the issues that it only may cover.
pub fn possible(journal: Journal, it: Entry) -> Range {
  claim every issue: Issue {
    result.covers(issue) == (terms.spans(it, issue) and terms.dates_may_cover(journal, it, issue))
  }

  claim every issue: Issue {
    result.supplements().covers(issue)
      == (terms.touches_supplement(it, issue) and terms.dates_may_cover(journal, it, issue))
  }

  covered(journal, it).loosened()
}

// Returns the issues that show where the entry is in the journal: those that it covers, or if there
// are none, those that it may.
pub fn located(journal: Journal, it: Entry) -> Range {
  claim every issue in journal.issues {
    if terms.spans(it, issue) and terms.dates_cover(journal, it, issue) { result.covers(issue) }
  }

  sure = covered(journal, it)
  if not it.has_dates() or journal.issues.any(issue => sure.covers(issue)) { return sure }
  possible(journal, it)
}

// An open range ends with the statement's title, or with the one that it starts in if that's later.
pub fn reach(journal: Journal, title: Size, it: Entry) -> Range {
  spec possible = possible(journal, it)
  claim result
    == if it.is_open and terms.last_in_title(journal, title, it) is some(last) {
      Range { ..possible, to: Bound { volume: last.volume.last, number: last.number.last } }
    } else {
      possible
    }

  stated = possible(journal, it)
  if not it.is_open { return stated }
  first = journal.issues.first_where(issue => stated.covers(issue)) else return stated
  last = journal.issues.last_where(
    issue => stated.covers(issue) and issue.title <= max(title, first.title)
  ) else panic("the first issue passes this test")
  Range { ..stated, to: Bound { volume: last.volume.last, number: last.number.last } }
}

// Leaves out of the entry's reach what its dates only may cover.
pub fn sure_reach(journal: Journal, title: Size, it: Entry) -> Range {
  claim if terms.is_claim(it) and it.is_open {
    every issue: Issue {
      terms.runs_on_to(journal, title, it, issue)
        == (result.covers(issue) or it.has_supplements and result.supplements().covers(issue))
    }
  }

  Range { ..reach(journal, title, it), window: covered(journal, it).window }
}

// An issue's date is only checked, and so is a volume's year. A volume's months narrow it.
fn window_of(journal: Journal, it: Entry) -> Window? {
  if not it.has_dates() { return none }
  first = if it.from.is_whole_volume() { dates_of_first_end(journal, it) } else { none }
  last = if it.is_open { none } else { it.to.narrowing() }
  Window {
    start: if first is some(dates) {
      edge(journal, it, dates.from, dates.from.first_month())
    } else {
      none
    },
    end: if last is some(dates) {
      edge(journal, it, dates.to, dates.to.last_month())
    } else {
      none
    },
    is_loose: false,
  }
}

// `month` is the date's first at the start of a window, and its last at the end.
fn edge(journal: Journal, it: Entry, date: Date, month: Int) -> Edge? {
  if date.months is not none { return :month(month) }
  if not it.is_by_date { return none }
  if not date.years.is_combined() { return :month(month) }
  has_rows = journal.issues.any(issue => issue.kind == :regular and issue.years == date.years)
  if has_rows { :rows(date.years) } else { :within(date.years) }
}

pub fn covers_nothing(journal: Journal, it: Entry) -> Bool {
  range = possible(journal, it)
  not journal.issues.any(issue => range.covers(issue))
}

// Whether the entry only may cover some issue, or the start of a claimed open range only may.
pub fn is_vague(journal: Journal, it: Entry) -> Bool {
  claim if terms.is_vague(journal, it) { result }

  if not it.has_dates() { return false }
  if it.is_open and it.stance.is_claim and is_vague(journal, it.closed()) { return true }
  (sure, loose) = (covered(journal, it), possible(journal, it))
  journal.issues.any(issue => {
    (loose.covers(issue) or it.has_supplements and loose.supplements().covers(issue))
      and not sure.admits(issue)
  })
}

// Returns the combined issues that the entry has only some months of.
pub fn split_issues(journal: Journal, it: Entry) -> List<Issue> {
  range = covered(journal, it)
  dates = range.window else return []
  journal.issues.filter(issue => range.covers(issue) and dates.splits(issue))
}

// If nothing came out in February, "lacking Feb. 1955" could be any issue of 1955. Returns all that
// may be of such a gap's years.
pub fn years_of_empty_gap(journal: Journal, it: Entry) -> List<Range> {
  if it.stance != :missing { return [] }
  first = (it.from.dates else it.to.dates) else return []
  last = it.to.dates else first
  if not covers_nothing(journal, it) { return [] }
  years = Window {
    start: :month(january_of(min(first.from.years.first, last.from.years.first))),
    end: :month(december_of(max(first.to.years.last, last.to.years.last))),
    is_loose: true,
  }

  Kind.all.map(kind => Range { ..Range.everything(kind), window: years })
}

// In "v.5-7 (1954:July-1956:Apr.)" the dates are those of the whole range, but in
// "v.5-7 (1956:Jan.-Apr.)" they're the last volume's alone.
pub fn dates_of_whole_range(journal: Journal, it: Entry) -> Period? {
  claim result == if terms.share_dates(journal, it.from, it.to) { it.to.dates } else { none }

  dates = try it.to.dates
  if it.from.years is not none or it.from.dates is not none or dates.from == dates.to {
    return none
  }

  (range, end) = (it.closed().range(), it.to.range())
  starts_in_last_volume = journal.issues.any(issue => {
    issue.volume.overlaps(it.to.volume) and issue.years.has(dates.from.years.first)
  })

  reaches_back = journal.issues.any(issue => {
    range.covers(issue) and not end.covers(issue) and issue.last_month() >= dates.from.first_month()
  })

  if starts_in_last_volume and not reaches_back { none } else { dates }
}

pub fn dates_of_first_end(journal: Journal, it: Entry) -> Period? {
  it.from.dates else dates_of_whole_range(journal, it)
}
