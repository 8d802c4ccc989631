// A stretch of time, and the issues that fall in it.
import ./numbering { Issue, Span }

// Where a window starts or ends.
pub type Edge =
  | month(Int)
  | rows(Span)    // with the issues of the rows that have just these years
  | within(Span)  // at some time in these years

// Both ends are included. A window that `is_loose` also has the issues that only may be in it.
pub data Window { start: Edge?, end: Edge?, is_loose: Bool }

pub fn Window.admits(self, issue: Issue) -> Bool {
  if @start is some(:rows(years)) and @end == @start { return issue.years == years }
  (if @start is some(start) { is_from(issue, start, @is_loose) } else { true })
    and if @end is some(end) { is_up_to(issue, end, @is_loose) } else { true }
}

// An issue with months is in a window if any of them is, and one without if all of its years are.
fn is_from(issue: Issue, start: Edge, is_loose: Bool) -> Bool {
  own = if is_loose or issue.months is not none { issue.last_month() } else { issue.first_month() }
  match start {
    :month(month) => own >= month
    :rows(years) if are_in_step(years, issue.years) => true
    :rows(years) if are_in_step(issue.years, years) => false
    :rows(years) | :within(years) => own
      >= if is_loose { years.first * 12 } else { years.last * 12 + 12 }
  }
}

fn is_up_to(issue: Issue, end: Edge, is_loose: Bool) -> Bool {
  own = if is_loose or issue.months is not none { issue.first_month() } else { issue.last_month() }
  match end {
    :month(month) => own <= month
    :rows(years) if are_in_step(issue.years, years) => true
    :rows(years) if are_in_step(years, issue.years) => false
    :rows(years) | :within(years) => own
      < if is_loose { years.last * 12 + 12 } else { years.first * 12 }
  }
}

// Whether the second row's years neither start nor end before the first's.
fn are_in_step(earlier: Span, later: Span) -> Bool {
  earlier.first <= later.first and earlier.last <= later.last
}

// Whether the window starts or ends between two of the issue's months.
pub fn Window.splits(self, issue: Issue) -> Bool {
  months = issue.months else return false
  @start is some(:month(start)) and months.first < start
    or @end is some(:month(end)) and end < months.last
}
