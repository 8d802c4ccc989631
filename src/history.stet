// Publication histories: which issues each journal published, and under which title.
import ./calendar
import ./numbering { Issue, Kind, Span }
import ./sheet { BadInput }
import ./terms

pub data Title { id: Text, name: Text }

// One run of numbering, which may pass through several titles. Other modules refer to an issue by
// its position in `issues`.
pub type Journal { pub readonly titles: List<Title>, pub readonly issues: List<Issue> }
  // The issues are in order, and no two of them share a number.
  claim every at in 1..@issues.size { @issues[at - 1].precedes(@issues[at]) }

pub proof fn all_are_in_order(journal: Journal) {
  claim every later in 0..journal.issues.size {
    every earlier in 0..later { journal.issues[earlier].precedes(journal.issues[later]) }
  }
}

// A volume and a number stand for one issue at most, so a combined issue is counted once.
pub proof fn numbers_are_unique(journal: Journal, one: Size, other: Size) {
  require one < journal.issues.size and other < journal.issues.size and one != other

  claim not terms.share_a_number(journal.issues[one], journal.issues[other])
}

// The position of a journal in the history, and of a title in that journal.
pub data TitlePosition { journal: Size, title: Size }

pub type History { pub readonly journals: List<Journal>, positions: Map<Text, TitlePosition> }

pub fn History.find(self, id: Str) -> TitlePosition? { @positions.get(id) }

data ListedIssue { issue: Issue, line: Int }

// All that the file says about one title. `continues` is empty if there's no former title.
data Listing { title: Title, continues: Text, line: Int, issues: List<ListedIssue> = [] }

pub fn read_history(text: Str) -> History {
  listings = read_listings(text)
  successors = find_successors(listings)
  later_titles = Set.of(successors.values())
  var journals = List<Journal>(), positions = Map<Text, TitlePosition>()
  for first_id in listings.keys().filter(id => not later_titles.has(id)) {
    var titles = List<Title>(), issues = List<ListedIssue>(), next: Text? = first_id
    while next is some(id) {
      listing = listings.get(id) else panic("a successor is a listed title")
      positions[id] = TitlePosition { journal: journals.size, title: titles.size }
      for listed in listing.issues {
        issues.push(ListedIssue { ..listed, issue: Issue { ..listed.issue, title: titles.size } })
      }

      titles.push(listing.title)
      next = successors.get(id)
    }

    journals.push(make_journal(titles, issues))
  }

  History { journals, positions }
}

fn make_journal(take titles: List<Title>, listed: [ListedIssue]) -> Journal {
  sorted =
    listed.sorted_by(it => (it.issue.volume.first, Int(it.issue.kind), it.issue.number.first))
  issues = sorted.map(it => it.issue)
  for at in 1..issues.size {
    if not issues[at - 1].precedes(issues[at]) {
      fail BadInput {
        line: sorted[at].line,
        message: "{issues[at].label()} overlaps {issues[at - 1].label()} on line {sorted[at - 1].line}",
      }
    }
  }

  Journal { titles, issues }
}

// Maps a title to the one that carries on its numbering. After a split, where several titles do,
// a volume's number no longer says which is meant, so each of them is a journal of its own.
fn find_successors(listings: Map<Text, Listing>) -> Map<Text, Text> {
  var candidates = Map<Text, List<Text>>()
  for id, listing in listings {
    if listing.continues.is_empty() { continue }
    former = listings.get(listing.continues) else fail BadInput {
      line: listing.line,
      message: "{id} continues {listing.continues}, which isn't in this file",
    }

    if carries_on(former, listing) { candidates.get_or_insert(listing.continues, []).push(id) }
  }

  var successors = Map<Text, Text>()
  for former_id, ids in candidates {
    if ids is [only] { successors[former_id] = only }
  }

  successors
}

fn carries_on(former: Listing, later: Listing) -> Bool {
  last = regular_issues(former).max_by(it => (it.volume.first, it.number.first)) else return false
  first = regular_issues(later).min_by(it => (it.volume.first, it.number.first)) else return false
  last.precedes(first)
}

fn regular_issues(listing: Listing) -> List<Issue> {
  listing.issues.map(listed => listed.issue).filter(issue => issue.kind == :regular)
}

fn read_listings(text: Str) -> Map<Text, Listing> {
  var listings = Map<Text, Listing>()
  columns: List<Str> = ["journal", "title", "continues", "volume", "year", "issues"]
  for row in sheet.read_rows(text, columns, optional: "months") {
    [id, name, continues, volume, year, issues, months] =
      row.cells else panic("there are seven columns")
    line = row.line
    if id.is_empty() or name.is_empty() and not listings.has(id) {
      fail BadInput {
        line,
        message: "a row needs a journal, and a journal's first row needs a title",
      }
    }

    edit listing =
      listings.get_or_insert(id, Listing { title: Title { id, name }, continues, line })
    if differs(name, listing.title.name) or differs(continues, listing.continues) {
      fail BadInput {
        line,
        message: "{id} has another title or former title on line {listing.line}. A new title needs its own journal",
      }
    }

    var listed = read_volume(volume, year, issues, line)
    if not months.is_empty() { add_months(edit listed, months, line) }
    listing.issues.append(listed)
  }

  listings
}

// A title's later rows may leave out what its first row gave.
fn differs(cell: Str, first_cell: Str) -> Bool { not cell.is_empty() and cell != first_cell }

fn read_volume(volume_cell: Str, year_cell: Str, issues_cell: Str, line: Int) -> List<ListedIssue> {
  volume = numbering.read_span(volume_cell)
    else fail BadInput { line, message: "expected a volume such as 12 or 5/6" }
  years = numbering.read_years(year_cell)
    else fail BadInput { line, message: "expected a year such as 1950 or 1950/51" }
  var listed = List<ListedIssue>()
  for item in issues_cell.split(',') {
    (kind, numbers) = read_item(item.trim())
      else fail BadInput { line, message: "expected issues such as 1, 2/3, 4-6, suppl.1" }
    for number in numbers {
      listed.push(ListedIssue { issue: Issue { title: 0, volume, kind, number, years }, line })
    }
  }

  listed
}

// Dates one row's regular issues, in the order in which they're written.
fn add_months(edit listed: List<ListedIssue>, cell: Str, line: Int) {
  years = listed[0].issue.years
  months = calendar.read_months(cell, years.first)
    else fail BadInput { line, message: "expected months such as Jan-Jun, Jul/Aug, Sep" }
  count = listed.count(it => it.issue.kind == :regular)
  if months.size != count {
    fail BadInput {
      line,
      message: "the months date {months.size.with_noun("issue", "issues")}, but the row has {count}",
    }
  }

  last_year = numbering.year_of(months[count - 1].last)
  if last_year != years.last {
    fail BadInput {
      line,
      message: "the months end in {last_year}, but the row ends in {years.last}",
    }
  }

  var at = 0
  for edit it in listed {
    if it.issue.kind != :regular { continue }
    it.issue.months = months[at]
    at += 1
  }
}

fn read_item(item: Str) -> (Kind, List<Span>)? {
  if item.strip_prefix(Kind.supplement.caption) is some(numbers) {
    return (:supplement, try read_numbers(numbers))
  }

  (:regular, try read_numbers(item))
}

// Reads "4", "2/3", which is one issue, or "4-6", which is three.
fn read_numbers(text: Str) -> List<Span>? {
  (first, some(last)) = text.cut('-') else return [try numbering.read_span(text)]
  range = try Span.between(try numbering.read_number(first), try numbering.read_number(last))
  var numbers = List<Span>()
  for number in range.first..=range.last { numbers.push(Span.single(number)) }
  numbers
}
