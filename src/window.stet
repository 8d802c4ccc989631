// A stretch of time, and the issues that fall in it.
import ./numbering { Issue }

// `start` and `end` are months, and both are included. A window that `is_loose` also has the issues
// that only may be in it.
pub data Window { start: Int?, end: Int?, is_loose: Bool }

// An issue with months is in if any of them is, and one without if all of its years are.
pub fn Window.admits(self, issue: Issue) -> Bool {
  is_any_part_enough = @is_loose or issue.months is not none
  (first, last) = (issue.first_month(), issue.last_month())
  (latest, earliest) = if is_any_part_enough { (last, first) } else { (first, last) }
  not (@start is some(start) and latest < start or @end is some(end) and earliest > end)
}

// Whether the window starts or ends between two of the issue's months.
pub fn Window.splits(self, issue: Issue) -> Bool {
  months = issue.months else return false
  @start is some(start) and months.first < start or @end is some(end) and end < months.last
}
