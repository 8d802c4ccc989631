// Writes a library's holdings back as statements, in one fixed form.
import ./evidence { Status }
import ./history { Journal }
import ./holding
import ./numbering { Issue, Kind }
import ./reading { Statement }

// Returns a statement for each title that has any recorded issue.
pub fn normalize(journal: Journal, statuses: [Status?]) -> List<Statement> {
  require statuses.size == journal.issues.size

  // The check below runs on every call, so statements that differ from the register are never
  // saved.
  claim holding.settle(journal, result) == statuses

  var statements = List<Statement>()
  for title in 0..journal.titles.size {
    text =
      describe(journal, at => if journal.issues[at].title == title { statuses[at] } else { none })
    if not text.is_empty() { statements.push(Statement(journal.issues, title, text)) }
  }

  if holding.settle(journal, statements) != statuses {
    panic("the normalized statements don't expand to the register's issues")
  }

  statements
}

table heading(status: Status) -> Str {
  :held      => ""
  :uncertain => "uncertain: "
  :missing   => "lacking: "
}

// Lists the issues of each status. `status_at` takes a position in the journal's issues.
pub fn describe(journal: Journal, status_at: fn(Size) -> Status?) -> Text {
  var clauses = List<Text>()
  for status in Status.all {
    listed = list_issues(journal, at => status_at(at) == status)
    if not listed.is_empty() { clauses.push("{heading(status)}{listed}") }
  }

  clauses.join("; ")
}

// Either whole volumes or issues of one volume, with no number skipped between the two ends.
data Run { first: Issue, last: Issue, is_whole: Bool }

pub fn list_issues(journal: Journal, is_chosen: fn(Size) -> Bool) -> Text {
  var runs = List<Run>(), start = 0
  var supplement_runs = List<Run>()
  for volume in journal.issues.chunks_by(issue => (issue.volume, issue.kind)) {
    kind = volume[0].kind
    is_whole = kind == :regular and every at in start..start + volume.size { is_chosen(at) }
    edit list = if kind == :regular { runs } else { supplement_runs }
    for offset, issue in volume {
      if is_chosen(start + offset) { add_issue(edit list, issue, is_whole) }
    }

    start += volume.size
  }

  (runs + supplement_runs).map(run => run.label()).join(", ")
}

pub fn list_positions(journal: Journal, positions: [Size]) -> Text {
  chosen = Set.of(positions)
  list_issues(journal, at => chosen.has(at))
}

fn add_issue(edit runs: List<Run>, issue: Issue, is_whole: Bool) {
  if edit runs.last() is some(run) and run.is_whole == is_whole and run.leads_to(issue) {
    run.last = issue
  } else {
    runs.push(Run { first: issue, last: issue, is_whole })
  }
}

fn Run.leads_to(self, issue: Issue) -> Bool {
  if @is_whole { return issue.volume.first <= @last.volume.last + 1 }
  issue.volume == @last.volume and issue.number.first == @last.number.last + 1
}

fn Run.label(self) -> Text {
  if @is_whole {
    start = "v.{@first.volume.label()}"
    return if @first.volume == @last.volume { start } else { "{start}-v.{@last.volume.label()}" }
  }

  if @first == @last {
    @first.label()
  } else {
    "{@first.label()}-{@last.kind.caption}{@last.number.label()}"
  }
}
