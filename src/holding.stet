// Settles what one library holds of one journal, from all of its statements about it.
import ./doubts
import ./entry { Entry }
import ./evidence { Mark, Status, says }
import ./expansion
import ./history { Journal }
import ./numbering { Issue, Kind }
import ./range { Range }
import ./reading { Statement }
import ./terms {
  is_called_incomplete, is_claimed, is_claimed_by_number, is_in_open_range, is_limited,
  is_listed_as_missing, is_written_as_missing, is_questioned, may_be_a_gap,
}

// Returns a status for each of the journal's issues. The contents of a binding can show that an
// issue is missing or in doubt, but only a statement can claim it. After its start, an open range
// holds just the issues whose positions are in `bound`.
pub fn settle(
  journal: Journal,
  statements: [Statement],
  contents: [Statement] = [],
  bound: Set<Size> = Set(),
) -> List<Status?> {
  claim result.size == journal.issues.size

  // An issue is recorded as missing, and so not as held, exactly when some row lists it as missing.
  claim every at, issue in journal.issues {
    (result[at] == :missing)
      == (is_listed_as_missing(journal, statements, issue)
        or is_listed_as_missing(journal, contents, issue))
  }

  // However a gap's range is read, an issue that its numbers name or count through is never held.
  // Nor is one that its dates may cover.
  claim every at, issue in journal.issues {
    if is_written_as_missing(journal, statements, issue)
        or is_written_as_missing(journal, contents, issue) {
      result[at] != :held
    }
  }

  // The issues of an incomplete volume are uncertain, unless they're claimed by number or missing.
  claim every at, issue in journal.issues {
    if is_called_incomplete(journal, statements, issue)
        and not is_claimed_by_number(statements, issue) {
      result[at] == :uncertain or result[at] == :missing
    }
  }

  // An issue is held only if a statement claims it, or it's bound and in an open range. No such
  // issue is left out.
  claim every at, issue in journal.issues {
    if is_claimed(journal, statements, issue)
        or bound.has(at) and is_in_open_range(journal, statements, issue) {
      result[at] is not none
    } else {
      result[at] != :held
    }
  }

  claim every at, issue in journal.issues {
    if is_in_open_range(journal, statements, issue) { result[at] is not none }
  }

  // If the rows are plain, a claim that no gap or doubt bears on is believed.
  claim if terms.are_plain(journal, statements) and terms.are_plain(journal, contents) {
    every at, issue in journal.issues {
      if (is_claimed(journal, statements, issue)
            or bound.has(at) and is_in_open_range(journal, statements, issue))
          and not is_limited(journal, statements, issue)
          and not is_limited(journal, contents, issue) {
        result[at] == :held
      }
    }
  }

  // An issue is never held if any row questions it or can't be read. If any row says that it may be
  // a gap, it has to be claimed by number.
  claim every at, issue in journal.issues {
    if is_questioned(journal, statements, issue) or is_questioned(journal, contents, issue) {
      result[at] != :held
    }
  }

  claim every at, issue in journal.issues {
    if result[at] == :held
        and (may_be_a_gap(journal, statements, issue) or may_be_a_gap(journal, contents, issue)) {
      is_claimed_by_number(statements, issue)
    }
  }

  // Whatever is claimed by number, an incomplete volume never ends up complete.
  claim every issue in journal.issues {
    if issue.kind == :regular
        and (terms.is_volume_incomplete(journal, statements, issue.volume)
          or terms.is_volume_incomplete(journal, contents, issue.volume)) {
      any at, other in journal.issues {
        terms.is_in_volume(other, issue.volume) and result[at] != :held
      }
    }
  }

  var marks = marks_of_all(journal, statements)
  marks.append(marks_of_all(journal, contents).filter(mark => not mark.evidence.is_claim))
  marks.append(marks_of_repeats(journal, statements))
  spec before = marks
  prove every issue in journal.issues {
    if says(before, :missing, issue) {
      is_limited(journal, statements, issue) or is_limited(journal, contents, issue)
    }
  } by {
    terms.gaps_are_limits(journal, statements, issue)
    terms.gaps_are_limits(journal, contents, issue)
  }

  marks.append(unexplained_gaps(journal, marks))
  prove every at, issue in journal.issues {
    if evidence.status_of(issue, marks, bound.has(at)) == :held {
      evidence.status_of(issue, before, bound.has(at)) == :held
        and not has_no_room_for_gap(journal, before, issue)
    }
  }

  prove every at, issue in journal.issues {
    if evidence.status_of(issue, marks, bound.has(at)) == :held
        and (may_be_a_gap(journal, statements, issue) or may_be_a_gap(journal, contents, issue)) {
      says(before, :incomplete, issue)
    }
  }

  List.filled_by(
    journal.issues.size,
    at => evidence.status_of(journal.issues[at], marks, bound.has(at)),
  )
}

pub fn marks_of_all(journal: Journal, statements: [Statement]) -> List<Mark> {
  claim every issue: Issue {
    says(result, :missing, issue) == is_listed_as_missing(journal, statements, issue)
  }

  claim every issue: Issue {
    if says(result, :named, issue) { is_claimed_by_number(statements, issue) }
  }

  claim every issue: Issue {
    if is_called_incomplete(journal, statements, issue) { expansion.leaves_in_doubt(result, issue) }
  }

  claim every issue: Issue {
    expansion.vouches_for(result, issue) == is_claimed(journal, statements, issue)
  }

  claim every issue: Issue {
    says(result, :subscribed, issue) == is_in_open_range(journal, statements, issue)
  }

  claim every issue: Issue {
    if is_in_open_range(journal, statements, issue) { says(result, :possible, issue) }
  }

  claim every issue: Issue {
    if may_be_a_gap(journal, statements, issue) { expansion.holds_back(result, issue) }
  }

  claim every issue: Issue {
    if is_questioned(journal, statements, issue) { says(result, :doubted, issue) }
  }

  claim every issue in journal.issues {
    if is_written_as_missing(journal, statements, issue) {
      says(result, :missing, issue) or says(result, :doubted, issue)
    }
  }

  claim every issue: Issue {
    if terms.are_plain(journal, statements) and expansion.holds_back(result, issue) {
      is_limited(journal, statements, issue)
    }
  }

  statements.flat_map(statement => marks_of(journal, statement))
}

fn marks_of(journal: Journal, statement: Statement) -> List<Mark> {
  match statement.reading {
    :entries(entries) => expansion.expand(journal, statement.title, entries)
    // It could list any issue as missing.
    :unreadable(_) =>
      Kind.all.map(kind => Mark { evidence: :doubted, range: Range.everything(kind) })
  }
}

fn marks_of_repeats(journal: Journal, statements: [Statement]) -> List<Mark> {
  claim every mark in result { mark.evidence is :doubted | :possible }
  claim if terms.are_plain(journal, statements) { result.is_empty() }

  doubts.find_across_rows(journal, statements).flat_map(it => it.doubt.marks)
}

spec fn has_no_room_for_gap(journal: Journal, marks: [Mark], issue: Issue) -> Bool {
  issue.kind == :regular and says(marks, :incomplete, issue) and every other in journal.issues {
    if terms.is_in_volume(other, issue.volume) { evidence.status_of(other, marks) == :held }
  }
}

// If every issue of an incomplete volume is claimed by number, one of those claims is wrong.
fn unexplained_gaps(journal: Journal, marks: [Mark]) -> List<Mark> {
  claim every mark in result { mark.evidence == :doubted }
  claim every issue in journal.issues {
    if has_no_room_for_gap(journal, marks, issue) { says(result, :doubted, issue) }
  }

  claim every issue in journal.issues {
    if says(result, :doubted, issue) { says(marks, :incomplete, issue) }
  }

  issues = fully_named_issues(journal, marks)
  found = issues.map(issue => Mark { evidence: :doubted, range: Range.of_issue(issue) })
  prove every issue in journal.issues {
    if says(found, :doubted, issue) { issues.has(issue) }
  } by {
    history.all_are_in_order(journal)
  }

  found
}

// Returns the issues of incomplete volumes in which no issue is left to be the gap.
fn fully_named_issues(journal: Journal, marks: [Mark]) -> List<Issue> {
  claim every issue in result {
    journal.issues.has(issue) and says(marks, :incomplete, issue)
  }

  claim every issue in journal.issues {
    if has_no_room_for_gap(journal, marks, issue) { result.has(issue) }
  }

  incomplete = journal.issues.filter(issue => {
    issue.kind == :regular and evidence.has_evidence(marks, :incomplete, issue)
  })

  var found = List<Issue>()
  volumes = by_volume(incomplete)
  for at, volume in volumes {
    invariant every issue in found { incomplete.has(issue) }
    invariant every done in volumes[..at] {
      every issue in done {
        if has_no_room_for_gap(journal, marks, issue) { found.has(issue) }
      }
    }

    if volume.all(issue => evidence.status_of(issue, marks) == :held) { found.extend(volume) }
  }

  found
}

fn by_volume(issues: [Issue]) -> List<[Issue]> {
  claim every issue in issues {
    any volume in result { volume.has(issue) }
  }

  claim every volume in result {
    every issue in volume { issues.has(issue) and issue.volume == volume[0].volume }
  }

  issues.chunks_by(issue => issue.volume)
}

// Being bound changes nothing, except that an uncertain issue of an open range may become held.
pub proof fn binding_only_confirms(
  journal: Journal,
  statements: [Statement],
  contents: [Statement],
  bound: Set<Size>,
) {
  spec before = settle(journal, statements, contents)
  spec after = settle(journal, statements, contents, bound)
  claim every at, issue in journal.issues {
    if after[at] != before[at] {
      before[at] == :uncertain
        and after[at] == :held
        and bound.has(at)
        and is_in_open_range(journal, statements, issue)
    }
  }
}

// Saying that one issue is missing makes no other issue missing, however its volume is written.
pub proof fn one_gap_lacks_one_issue(journal: Journal, row: Statement, one: Size, other: Size) {
  require terms.entries_of(row) is [it] and terms.gives_one_number(it)
  require one < other < journal.issues.size

  claim settle(journal, [row])[one] != :missing or settle(journal, [row])[other] != :missing

  history.all_are_in_order(journal)
}

// Dates hold no issue that could have come out at another time.
pub proof fn dates_hold_only_their_own(
  journal: Journal,
  row: Statement,
  first: Int,
  last: Int,
  at: Size,
) {
  require terms.entries_of(row) is [it] and terms.runs_through(it, first, last)
  require at < journal.issues.size

  spec issue = journal.issues[at]
  claim if settle(journal, [row])[at] == :held {
    if issue.months is some(months) {
      first <= months.last and months.first <= last
    } else {
      first <= issue.years.first * 12 and issue.years.last * 12 + 11 <= last
    }
  }
}

// Whatever else is said, no issue is held that could have come out in a month that's lacking.
pub proof fn no_lacking_month_is_held(
  journal: Journal,
  statements: [Statement],
  contents: [Statement],
  month: Int,
  first: Int,
  last: Int,
  at: Size,
) {
  require first <= month <= last and at < journal.issues.size
  require any row in statements + contents {
    any it in terms.entries_of(row) {
      it.stance == :missing and terms.runs_through(it, first, last)
    }
  }

  spec issue = journal.issues[at]
  claim if issue.kind == :regular and terms.time_starts(issue) <= month <= terms.time_ends(issue) {
    settle(journal, statements, contents)[at] != :held
  }

  if issue.kind == :regular and terms.time_starts(issue) <= month <= terms.time_ends(issue) {
    prove every it: Entry {
      if it.stance == :missing and terms.runs_through(it, first, last) {
        terms.gap_may_cover(journal, it, issue)
      }
    }
  }
}
