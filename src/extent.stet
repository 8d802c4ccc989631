// Where a range's issues are in a journal.
import ./history { Journal }
import ./range { Range }

// The positions of the first and the last issue that a range covers.
pub data Extent { first: Size, last: Size }

pub fn extent_of(journal: Journal, range: Range) -> Extent? {
  claim if result is some(extent) {
    extent.first <= extent.last < journal.issues.size
      and range.covers(journal.issues[extent.first])
      and range.covers(journal.issues[extent.last])
      and every at, issue in journal.issues {
        if range.covers(issue) { extent.first <= at <= extent.last }
      }
  }

  first = try journal.issues.find_where(issue => range.covers(issue))
  Extent { first, last: try journal.issues.find_last_where(issue => range.covers(issue)) }
}
