// Finds what's vague or doubtful in a library's statements about a journal.
import ./dating
import ./doubt { Doubt }
import ./doubts
import ./entry { Citation, Entry }
import ./evidence { Status }
import ./history { Journal }
import ./holding
import ./normal
import ./numbering { Issue }
import ./reading { Statement }
import ./report { Concern, Finding }
import ./terms
import ./unpublished
import ./words { Unreadable }

// Whether the entry has to be reported with this concern. It may have others too.
pub spec fn calls_for(journal: Journal, it: Entry, concern: Concern) -> Bool {
  match concern {
    :never_published => terms.cites_unpublished(journal, it)
    :vague_date => terms.is_vague(journal, it)
    :incomplete => it.stance == :incomplete
    :uncertain => it.stance == :uncertain
    :open_range => terms.is_claim(it) and it.is_open
    else => false
  }
}

spec fn has_finding(findings: [Finding], concern: Concern, words: Str) -> Bool {
  any finding in findings { finding.concern == concern and finding.words == words }
}

pub fn findings_in(journal: Journal, statement: Statement) -> List<Finding> {
  claim every it in terms.entries_of(statement) {
    every concern: Concern {
      if calls_for(journal, it, concern) { has_finding(result, concern, it.text) }
    }
  }

  claim if statement.reading is :unreadable(_) { has_finding(result, :unreadable, statement.text) }

  match statement.reading {
    :entries(entries) => entries.flat_map(it => review_entry(journal, statement.title, it))
      + doubts.find(journal, entries).map(doubt => doubt.finding)
    :unreadable(problem) => [unreadable(statement.text, problem)]
  }
}

// Finds the issues that this statement holds, but that aren't held once the library's other rows
// are counted. `statuses` is the result of all of them. `repeated` has this row's entries that are
// already reported for repeating another row.
pub fn contradiction(
  journal: Journal,
  statement: Statement,
  statuses: [Status?],
  repeated: [Doubt],
) -> Finding? {
  alone = holding.settle(journal, [statement])
  reported = repeated.flat_map(doubt => doubt.marks)
  overruled = normal.describe(journal, at => {
    is_overruled = alone[at] == :held
      and statuses[at] != :held
      and not evidence.has_evidence(reported, :doubted, journal.issues[at])
    if is_overruled { statuses[at] } else { none }
  })

  if overruled.is_empty() { return none }
  detail = "Other rows overrule this one ({overruled})."
  Finding { concern: :contradicted, words: statement.text, detail }
}

fn review_entry(journal: Journal, title: Size, it: Entry) -> List<Finding> {
  claim every concern: Concern {
    if calls_for(journal, it, concern) { has_finding(result, concern, it.text) }
  }

  var found = List<(Concern, Text)>()
  match it.stance {
    :incomplete => found.push(
      (:incomplete, "The gaps aren't given, so issues that aren't listed by number are uncertain.")
    )
    :uncertain => found.push((:uncertain, "The library isn't sure of these issues."))
    :held | :clearly_held => if it.is_open {
      found.push(
        (
          :open_range,
          "The range has no end, so what follows its start is uncertain unless a binding confirms it.",
        )
      )
    }
    :missing => {}
  }

  absent = unpublished.never_published(journal, it)
  if not absent.is_empty() {
    found.push((:never_published, "The history has no {absent.join(", ")}."))
  }

  if dating.is_vague(journal, it) {
    found.push(
      (
        :vague_date,
        "The history doesn't show just which issues this covers, so some may be uncertain. Give their numbers.",
      )
    )
  }

  for whole in split_issues(journal, it) {
    found.push((:part_of_combined, "This was taken to cover the whole of {whole}."))
  }

  for other in other_titles(journal, title, it) {
    found.push((:other_title, "Some or all of this is recorded under {other}."))
  }

  found.map(((concern, detail)) => Finding { concern, words: it.text, detail })
}

// Returns the combined issues and volumes that the entry starts or ends in the middle of.
fn split_issues(journal: Journal, it: Entry) -> List<Text> {
  var split = List<Text>()
  if first_issue(journal, it.from) is some(issue) {
    if issue.volume.first < it.from.volume.first { split.push("v.{issue.volume.label()}") }
    if it.from.number is some(number) and issue.number.first < number.first {
      split.push(issue.label())
    }
  }

  if not it.is_open and last_issue(journal, it.to) is some(issue) {
    if issue.volume.last > it.to.volume.last { split.push_unique("v.{issue.volume.label()}") }
    if it.to.number is some(number) and issue.number.last > number.last {
      split.push_unique(issue.label())
    }
  }

  for issue in dating.split_issues(journal, it) { split.push_unique(issue.label()) }
  split
}

fn first_issue(journal: Journal, cited: Citation) -> Issue? {
  range = cited.range()
  journal.issues.first_where(issue => range.covers(issue))
}

fn last_issue(journal: Journal, cited: Citation) -> Issue? {
  range = cited.range()
  journal.issues.last_where(issue => range.covers(issue))
}

fn other_titles(journal: Journal, title: Size, it: Entry) -> List<Text> {
  range = dating.possible(journal, it.closed())
  var others = Set<Size>()
  for issue in journal.issues {
    if issue.title != title and range.covers(issue) { others.add(issue.title) }
  }

  others.map(other => "{journal.titles[other].id} ({journal.titles[other].name})")
}

fn unreadable(text: Str, problem: Unreadable) -> Finding {
  place = if problem.at == text.size { "the end" } else { "'{text[problem.at..].first_bytes(20)}'" }
  Finding {
    concern: :unreadable,
    words: text,
    detail: "At {place}: {problem.message}. None of this journal is recorded as held until that's mended.",
  }
}
