// An entry's published issues, in a form that's quick to compare with another entry's.
import ./dating
import ./entry { Entry, Stance }
import ./extent { Extent, extent_of }
import ./history { Journal }
import ./numbering { Issue, Kind }
import ./range { Range }

pub data Run {
  row: Size,  // a position in the statements, where several are compared
  stance: Stance,
  has_supplements: Bool,
  sure: Range,           // what it surely covers, apart from those supplements
  located: Range,        // what shows where it is in the journal
  extent: Extent?,       // that of `located`
  supplements: Extent?,  // that of the supplements that come with it
}

// An open range goes on to the end of the journal.
pub fn Run.new(journal: Journal, it: Entry, row: Size = 0) -> Run {
  claim result.stance == it.stance and result.has_supplements == it.has_supplements
  claim result.sure == dating.covered(journal, it) and result.located == dating.located(journal, it)
  claim result.extent == extent_of(journal, result.located)

  measure(journal, it, row, dating.covered(journal, it), dating.located(journal, it))
}

// An open range stops with its title. `title` is the one that the row was filed under.
pub fn Run.within_title(journal: Journal, title: Size, it: Entry, row: Size) -> Run {
  sure = dating.sure_reach(journal, title, it)
  measure(journal, it, row, sure, sure)
}

fn measure(journal: Journal, it: Entry, row: Size, sure: Range, located: Range) -> Run {
  Run {
    row,
    stance: it.stance,
    has_supplements: it.has_supplements,
    sure,
    located,
    extent: extent_of(journal, located),
    supplements: if it.has_supplements { extent_of(journal, located.supplements()) } else { none },
  }
}

pub fn Run.may_have(self, issue: Issue) -> Bool {
  range = @sure.loosened()
  range.covers(issue) or @has_supplements and range.supplements().covers(issue)
}

// Whether this has each of the other's issues, and starts or ends elsewhere. That leaves out any
// supplements that come with the other.
pub fn Run.has_more_issues_than(self, journal: Journal, other: Run) -> Bool {
  claim if result {
    @extent != other.extent and other.extent is some(inner) and every at, issue in journal.issues {
      if inner.first <= at <= inner.last and other.located.covers(issue) {
        @sure.covers(issue) or @has_supplements and @sure.supplements().covers(issue)
      }
    }
  }

  (some(outer), some(inner)) = (@extent, other.extent) else return false
  range = if @has_supplements and other.located.kind == :supplement {
    @sure.supplements()
  } else {
    @sure
  }

  outer != inner and every at in inner.first..=inner.last {
    range.covers(journal.issues[at]) or not other.located.covers(journal.issues[at])
  }
}

// Whether this starts as early as the other and ends as late, in both issues and supplements. What
// was never published is part of no run.
pub fn Run.reaches_around(self, other: Run) -> Bool {
  if other.extent is none and other.supplements is none { return false }
  Kind.all.all(kind => {
    inner = other.extent_in(kind) else return true
    @extent_in(kind) is some(outer) and outer.first <= inner.first and inner.last <= outer.last
  })
}

fn Run.extent_in(self, kind: Kind) -> Extent? {
  if kind == @located.kind { @extent } else if kind == :supplement { @supplements } else { none }
}
