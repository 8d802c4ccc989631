// Compares an entry's dates with those of a journal's issues.
import ./calendar { Period }
import ./entry { Entry }
import ./history { Journal }

// In "v.5-7 (1954:July-1956:Apr.)" the dates are those of the whole range, but in
// "v.5-7 (1956:Jan.-Apr.)" they're the last volume's alone.
pub fn dates_of_whole_range(journal: Journal, it: Entry) -> Period? {
  dates = try it.to.dates
  if it.from.years is not none or it.from.dates is not none or dates.from == dates.to {
    return none
  }

  (range, end) = (it.range(), it.to.range())
  starts_in_last_volume = journal.issues.any(issue => {
    issue.volume.overlaps(it.to.volume) and issue.years.has(dates.from.years.first)
  })

  reaches_back = journal.issues.any(issue => {
    range.covers(issue) and not end.covers(issue) and issue.last_month() >= dates.from.first_month()
  })

  if starts_in_last_volume and not reaches_back { none } else { dates }
}

pub fn dates_of_first_end(journal: Journal, it: Entry) -> Period? {
  it.from.dates else dates_of_whole_range(journal, it)
}
