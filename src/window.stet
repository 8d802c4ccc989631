import ./numbering { Issue, Span, december_of, january_of }

// A stretch of time, and the issues that fall in it.

// Where a window starts or ends.
pub type Edge =
  | month(Int)
  | rows(Span)    // with the issues of the rows that have just these years
  | within(Span)  // at some time in these years

// Both ends are included. A window that `is_loose` also has the issues that only may be in it.
pub data Window { start: Edge?, end: Edge?, is_loose: Bool }

pub fn Window.admits(self, issue: Issue) -> Bool {
  if @start is some(:rows(years)) and @end == @start { return issue.years == years }
  var first = @first_month(), last = @last_month()

  // Another row is before or after those at an edge by its years, where they can tell.
  if @start is some(:rows(years)) {
    if are_in_step(years, issue.years) {
      first = issue.first_month()
    } else if are_in_step(issue.years, years) {
      return false
    }
  }

  if @end is some(:rows(years)) {
    if are_in_step(issue.years, years) {
      last = issue.last_month()
    } else if are_in_step(years, issue.years) {
      return false
    }
  }

  // An issue with months is in a window if any of them is, and one without if all of its years are.
  if @is_loose or issue.months is not none {
    max(first, issue.first_month()) <= min(last, issue.last_month())
  } else {
    first <= issue.first_month() and issue.last_month() <= last
  }
}

// A window that starts in 1955/56 may start in any month of those years. So it may have all of
// them, but the first month that it surely has is January 1957.
fn Window.first_month(self) -> Int {
  match @start {
    some(:month(month)) => month
    some(:rows(years) | :within(years)) => if @is_loose {
      january_of(years.first)
    } else {
      december_of(years.last) + 1
    }
    none => Int.min_value()
  }
}

// Likewise, one that ends in 1955/56 may run through 1956, but surely only through December 1954.
fn Window.last_month(self) -> Int {
  match @end {
    some(:month(month)) => month
    some(:rows(years) | :within(years)) => if @is_loose {
      december_of(years.last)
    } else {
      january_of(years.first) - 1
    }
    none => Int.max_value()
  }
}

// Whether the second row's years neither start nor end before the first's.
fn are_in_step(earlier: Span, later: Span) -> Bool {
  earlier.first <= later.first and earlier.last <= later.last
}

// Whether the window starts or ends between two of the issue's months.
pub fn Window.splits(self, issue: Issue) -> Bool {
  months = issue.months else return false
  @start is some(:month(start)) and months.first < start
    or @end is some(:month(end)) and end < months.last
}
