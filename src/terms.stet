// What a library's rows say about an issue, in the words that the claims use. These go by the
// numbers and dates as they're written and call none of the program's code, so a slip there can't
// move them.
import ./calendar { Date }
import ./entry { Citation, Entry }
import ./history { Journal }
import ./numbering { Issue, Kind, Span, max_number }
import ./range { is_from, is_up_to }
import ./reading { Statement }

pub spec fn overlap(one: Span, other: Span) -> Bool {
  one.first <= other.last and other.first <= one.last
}

pub spec fn share_a_number(one: Issue, other: Issue) -> Bool {
  one.kind == other.kind and overlap(one.volume, other.volume) and overlap(one.number, other.number)
}

// Whether the issue is between these two citations, or is one of them.
pub spec fn is_between(issue: Issue, from: Citation, to: Citation) -> Bool {
  issue.kind == from.kind
    and is_from(issue, from.volume.first, from.number?.first)
    and is_up_to(issue, to.volume.last, to.number?.last)
}

pub spec fn spans(it: Entry, issue: Issue) -> Bool {
  if not it.is_open { return is_between(issue, it.from, it.to) }
  issue.kind == it.from.kind and is_from(issue, it.from.volume.first, it.from.number?.first)
}

// Whether the issue is a supplement to a volume that the entry has any of.
pub spec fn touches_supplement(it: Entry, issue: Issue) -> Bool {
  issue.kind == :supplement
    and it.from.volume.first <= issue.volume.last
    and (it.is_open or issue.volume.first <= it.to.volume.last)
}

pub spec fn mentions(it: Entry, issue: Issue) -> Bool {
  spans(it, issue) or it.has_supplements and touches_supplement(it, issue)
}

// An issue's time is its months, or else all of its row's years.
pub spec fn time_starts(issue: Issue) -> Int {
  if issue.months is some(months) { months.first } else { issue.years.first * 12 }
}

pub spec fn time_ends(issue: Issue) -> Int {
  if issue.months is some(months) { months.last } else { issue.years.last * 12 + 11 }
}

// Whether the date is like 1955/56, and some rows have just those years.
spec fn means_rows(journal: Journal, date: Date) -> Bool {
  date.months is none
    and date.years.first < date.years.last
    and any issue in journal.issues { issue.kind == :regular and issue.years == date.years }
}

spec fn is_no_later(one: Span, other: Span) -> Bool {
  one.first <= other.first and one.last <= other.last
}

// The first month that counts for this issue, in a range that starts with this date. Two years with
// a slash only count if `is_loose`, unless they mean rows.
spec fn counts_from(journal: Journal, first: Date?, issue: Issue, is_loose: Bool) -> Int {
  date = first else return time_starts(issue)
  if date.months is some(months) { return months.first }
  if means_rows(journal, date) and is_no_later(date.years, issue.years) {
    return time_starts(issue)
  }

  if means_rows(journal, date) and is_no_later(issue.years, date.years) {
    return time_ends(issue) + 1
  }

  if is_loose or date.years.first == date.years.last {
    date.years.first * 12
  } else {
    date.years.last * 12 + 12
  }
}

spec fn counts_to(journal: Journal, last: Date?, issue: Issue, is_loose: Bool) -> Int {
  date = last else return time_ends(issue)
  if date.months is some(months) { return months.last }
  if means_rows(journal, date) and is_no_later(issue.years, date.years) { return time_ends(issue) }
  if means_rows(journal, date) and is_no_later(date.years, issue.years) {
    return time_starts(issue) - 1
  }

  if is_loose or date.years.first == date.years.last {
    date.years.last * 12 + 11
  } else {
    date.years.first * 12 - 1
  }
}

// Whether a range of dates covers the issue, or if `is_loose`, whether it may.
pub spec fn is_dated_between(
  journal: Journal,
  first: Date?,
  last: Date?,
  issue: Issue,
  is_loose: Bool,
) -> Bool {
  opaque

  if first is some(one)
      and last is some(other)
      and means_rows(journal, one)
      and means_rows(journal, other)
      and one.years == other.years {
    return issue.years == one.years
  }

  (from, to) =
    (counts_from(journal, first, issue, is_loose), counts_to(journal, last, issue, is_loose))
  if is_loose or issue.months is not none {
    from <= to and from <= time_ends(issue) and time_starts(issue) <= to
  } else {
    from <= time_starts(issue) and time_ends(issue) <= to
  }
}

// Whether a range of dates after the second citation starts with the first citation's date.
pub spec fn share_dates(journal: Journal, from: Citation, to: Citation) -> Bool {
  dates = to.dates else return false
  start = if dates.from.months is some(months) { months.first } else { dates.from.years.first * 12 }
  starts_in_last_volume = any issue in journal.issues {
    overlap(issue.volume, to.volume)
      and issue.years.first <= dates.from.years.first <= issue.years.last
  }

  from.years is none
    and from.dates is none
    and dates.from != dates.to
    and (not starts_in_last_volume or any issue in journal.issues {
      is_between(issue, from, to) and not is_between(issue, to, to) and start <= time_ends(issue)
    })
}

// A date narrows an entry if it stands alone, or has months and follows a volume with no issue.
spec fn narrows(it: Entry, end: Citation, date: Date) -> Bool {
  end.kind == :regular and end.number is none and (it.is_by_date or date.months is not none)
}

pub spec fn first_date(journal: Journal, it: Entry) -> Date? {
  opaque

  given = if share_dates(journal, it.from, it.to) { it.to.dates } else { it.from.dates }
  if given is some(dates) and narrows(it, it.from, dates.from) { dates.from } else { none }
}

// For an open range, this is where its start ends.
pub spec fn last_date(it: Entry) -> Date? {
  if it.to.dates is some(dates) and narrows(it, it.to, dates.to) { dates.to } else { none }
}

// Whether the entry's dates cover the issue. That's so of every issue if no date narrows it.
pub spec fn dates_cover(journal: Journal, it: Entry, issue: Issue) -> Bool {
  opaque

  is_dated_between(
    journal,
    first_date(journal, it),
    if it.is_open { none } else { last_date(it) },
    issue,
    false,
  )
}

pub spec fn dates_may_cover(journal: Journal, it: Entry, issue: Issue) -> Bool {
  opaque

  is_dated_between(
    journal,
    first_date(journal, it),
    if it.is_open { none } else { last_date(it) },
    issue,
    true,
  )
}

pub spec fn has_dates(it: Entry) -> Bool { it.from.dates is not none or it.to.dates is not none }

// Whether the entry has dates, and no issue could be the one that it's about.
pub spec fn can_cover_nothing(journal: Journal, it: Entry) -> Bool {
  opaque

  has_dates(it) and every issue in journal.issues {
    not (spans(it, issue) and dates_may_cover(journal, it, issue))
  }
}

// Whether the entry has an issue that it only may cover.
pub spec fn is_vague(journal: Journal, it: Entry) -> Bool {
  any issue in journal.issues {
    mentions(it, issue)
      and dates_may_cover(journal, it, issue)
      and not dates_cover(journal, it, issue)
  }
}

pub spec fn is_claim(it: Entry) -> Bool { it.stance == :held or it.stance == :clearly_held }

// Whether the entry gives issues of one volume, as "v.12:no.1-2" does.
pub spec fn is_by_number(it: Entry) -> Bool {
  not it.is_open
    and it.from.volume == it.to.volume
    and it.from.number is not none
    and it.to.number is not none
}

// Whether the entry is just a volume, which may be combined, and a single issue number.
pub spec fn gives_one_number(it: Entry) -> Bool {
  it.from == it.to
    and not it.is_open
    and not it.has_supplements
    and it.from.number is some(number)
    and number.first == number.last
}

spec fn is_within(inner: Span, outer: Span) -> Bool {
  outer.first <= inner.first and inner.last <= outer.last
}

// Whether this end of the entry gives issues or supplements of a volume that has all of the entry,
// though the history has a volume with just some of its numbers.
spec fn is_miscombined_at(journal: Journal, it: Entry, end: Citation) -> Bool {
  (end.number is not none or end.kind == :supplement)
    and is_within(it.from.volume, end.volume)
    and is_within(it.to.volume, end.volume)
    and any issue in journal.issues {
      overlap(issue.volume, end.volume) and not is_within(end.volume, issue.volume)
    }
}

// That's "lacking v.7/8 no.2", if v.7 and v.8 came out separately.
spec fn is_miscombined_gap(journal: Journal, it: Entry) -> Bool {
  it.stance == :missing
    and not it.is_open
    and (is_miscombined_at(journal, it, it.from) or is_miscombined_at(journal, it, it.to))
}

// Whether the entry is such a gap, and could be about the issue.
pub spec fn may_mean(journal: Journal, it: Entry, issue: Issue) -> Bool {
  is_in_its_volume = overlap(issue.volume, it.from.volume) or overlap(issue.volume, it.to.volume)
  is_miscombined_gap(journal, it)
    and (mentions(it, issue) and dates_may_cover(journal, it, issue)
      or issue.kind == it.from.kind and is_in_its_volume)
}

pub spec fn lists_as_missing(journal: Journal, it: Entry, issue: Issue) -> Bool {
  opaque

  it.stance == :missing
    and mentions(it, issue)
    and dates_cover(journal, it, issue)
    and not is_miscombined_gap(journal, it)
}

// An open range claims only its start, where `to` is the same as `from`.
pub spec fn claims(journal: Journal, it: Entry, issue: Issue) -> Bool {
  opaque

  is_claim(it)
    and (is_between(issue, it.from, it.to)
      or it.has_supplements
        and touches_supplement(it, issue)
        and issue.volume.first <= it.to.volume.last)
    and is_dated_between(journal, first_date(journal, it), last_date(it), issue, false)
}

// The last issue that an open range may take in. That's under the statement's title, or the one
// that the range starts in if that's later.
pub spec fn last_in_title(journal: Journal, title: Size, it: Entry) -> Issue? {
  opaque

  first = try journal.issues.first_where(
    issue => spans(it, issue) and dates_may_cover(journal, it, issue)
  )
  journal.issues.last_where(issue => {
    spans(it, issue)
      and dates_may_cover(journal, it, issue)
      and issue.title <= max(title, first.title)
  })
}

// Whether the entry is a claimed open range that covers the issue, before its title ends. The
// supplements that come with it are those of its volumes.
pub spec fn runs_on_to(journal: Journal, title: Size, it: Entry, issue: Issue) -> Bool {
  opaque

  is_past_title = last_in_title(journal, title, it) is some(last)
    and not is_up_to(issue, last.volume.last, last.number.last)
    and not (it.has_supplements
      and issue.kind == :supplement
      and issue.volume.first <= last.volume.last)
  is_claim(it)
    and it.is_open
    and mentions(it, issue)
    and dates_cover(journal, it, issue)
    and not is_past_title
}

// An issue that's itself called incomplete may lack pages, so that's a doubt too.
pub spec fn questions(journal: Journal, it: Entry, issue: Issue) -> Bool {
  opaque

  is_about_pages =
    it.from.kind == :supplement or is_by_number(it) and it.from.number == it.to.number
  (it.stance == :uncertain or it.stance == :incomplete and is_about_pages)
      and mentions(it, issue)
      and dates_may_cover(journal, it, issue)
    or may_mean(journal, it, issue)
}

pub spec fn claims_by_number(it: Entry, issue: Issue) -> Bool {
  is_claim(it) and is_by_number(it) and mentions(it, issue)
}

pub spec fn calls_incomplete(journal: Journal, it: Entry, issue: Issue) -> Bool {
  opaque

  it.stance == :incomplete
    and not it.is_open
    and spans(it, issue)
    and dates_may_cover(journal, it, issue)
}

// Unlike `calls_incomplete`, this takes in open ranges and "with supplements".
pub spec fn admits_gaps(journal: Journal, it: Entry, issue: Issue) -> Bool {
  opaque

  it.stance == :incomplete and mentions(it, issue) and dates_may_cover(journal, it, issue)
}

// Whether the citation is just a volume and a number, and the issue bears both.
pub spec fn names(cited: Citation, issue: Issue) -> Bool {
  cited.number is some(number)
    and number.first == number.last
    and cited.volume.first == cited.volume.last
    and issue.kind == cited.kind
    and issue.volume.first <= cited.volume.first <= issue.volume.last
    and issue.number.first <= number.first <= issue.number.last
}

// Whether both ends have a single volume number, and one of the issue's volume numbers puts it
// between them, in the order of a dictionary.
pub spec fn counts_through(it: Entry, issue: Issue) -> Bool {
  issue.kind == it.from.kind
    and it.from.volume.first == it.from.volume.last
    and it.to.volume.first == it.to.volume.last
    and any volume in issue.volume.first..=issue.volume.last {
      (volume > it.from.volume.first
          or volume == it.from.volume.first and issue.number.last >= (it.from.number?.first else 0))
        and (it.is_open
          or volume < it.to.volume.last
          or volume == it.to.volume.last
            and issue.number.first <= (it.to.number?.last else max_number))
    }
}

// This doesn't depend on what a range of numbers is taken to cover.
pub spec fn is_written_in_gap(journal: Journal, it: Entry, issue: Issue) -> Bool {
  opaque

  it.stance == :missing
    and (names(it.from, issue)
      or not it.is_open and names(it.to, issue)
      or counts_through(it, issue))
    and dates_may_cover(journal, it, issue)
}

// Whether the entry is a gap whose numbers take in the issue, and whose dates, if it has any, may.
pub spec fn gap_may_cover(journal: Journal, it: Entry, issue: Issue) -> Bool {
  opaque

  it.stance == :missing and mentions(it, issue) and dates_may_cover(journal, it, issue)
}

pub spec fn entries_of(statement: Statement) -> [Entry] {
  if statement.reading is :entries(entries) { entries } else { [] }
}

pub spec fn is_listed_as_missing(journal: Journal, statements: [Statement], issue: Issue) -> Bool {
  any statement in statements {
    any it in entries_of(statement) { lists_as_missing(journal, it, issue) }
  }
}

pub spec fn is_written_as_missing(journal: Journal, statements: [Statement], issue: Issue) -> Bool {
  any statement in statements {
    any it in entries_of(statement) {
      is_written_in_gap(journal, it, issue) or gap_may_cover(journal, it, issue)
    }
  }
}

pub spec fn is_called_incomplete(journal: Journal, statements: [Statement], issue: Issue) -> Bool {
  any statement in statements {
    any it in entries_of(statement) { calls_incomplete(journal, it, issue) }
  }
}

pub spec fn may_be_a_gap(journal: Journal, statements: [Statement], issue: Issue) -> Bool {
  any statement in statements {
    any it in entries_of(statement) { admits_gaps(journal, it, issue) }
  }
}

// A row that can't be read could be about any issue.
pub spec fn is_questioned(journal: Journal, statements: [Statement], issue: Issue) -> Bool {
  any statement in statements {
    statement.reading is :unreadable(_)
      or any it in entries_of(statement) { questions(journal, it, issue) }
  }
}

pub spec fn is_claimed(journal: Journal, statements: [Statement], issue: Issue) -> Bool {
  any statement in statements {
    any it in entries_of(statement) { claims(journal, it, issue) }
  }
}

pub spec fn is_in_open_range(journal: Journal, statements: [Statement], issue: Issue) -> Bool {
  any statement in statements {
    any it in entries_of(statement) { runs_on_to(journal, statement.title, it, issue) }
  }
}

pub spec fn has_open_range(statements: [Statement]) -> Bool {
  any statement in statements {
    any it in entries_of(statement) { is_claim(it) and it.is_open }
  }
}

pub spec fn is_claimed_by_number(statements: [Statement], issue: Issue) -> Bool {
  any statement in statements {
    any it in entries_of(statement) { claims_by_number(it, issue) }
  }
}

// Whether these rows leave it open for the issue to be held, if `statements` claim it.
pub spec fn allow_holding(
  journal: Journal,
  rows: [Statement],
  statements: [Statement],
  issue: Issue,
) -> Bool {
  not is_listed_as_missing(journal, rows, issue)
    and not is_written_as_missing(journal, rows, issue)
    and not is_questioned(journal, rows, issue)
    and (not may_be_a_gap(journal, rows, issue) or is_claimed_by_number(statements, issue))
}

pub spec fn is_in_volume(issue: Issue, volume: Span) -> Bool {
  issue.kind == :regular and issue.volume == volume
}

// Whether the rows say of each of the volume's issues that it may be a gap.
pub spec fn is_volume_incomplete(journal: Journal, statements: [Statement], volume: Span) -> Bool {
  every issue in journal.issues {
    if is_in_volume(issue, volume) { may_be_a_gap(journal, statements, issue) }
  }
}

// Whether a gap, a doubt or an incomplete volume bears on the issue. One that's about whole volumes
// bears on their supplements too.
pub spec fn limits(journal: Journal, it: Entry, issue: Issue) -> Bool {
  opaque

  not is_claim(it)
    and (mentions(it, issue)
      or it.from.kind == :regular and not is_by_number(it) and touches_supplement(it, issue))
    and dates_may_cover(journal, it, issue)
}

pub spec fn is_limited(journal: Journal, statements: [Statement], issue: Issue) -> Bool {
  any statement in statements {
    any it in entries_of(statement) { limits(journal, it, issue) }
  }
}

// Whether its years, if it has any, are just its volume's, and what it combines was published so.
pub spec fn fits_history(journal: Journal, cited: Citation) -> Bool {
  is_dated_right = cited.years is none or any issue in journal.issues {
    overlap(issue.volume, cited.volume) and issue.years == cited.years
  }

  is_dated_right and every issue in journal.issues {
    if is_between(issue, cited, cited) {
      (cited.volume.first == cited.volume.last or issue.volume == cited.volume)
        and (cited.number?.first == cited.number?.last or issue.number == cited.number)
    }
  }
}

// Whether a gap or a doubt has two of a combined volume's numbers, but not all of its issues.
pub spec fn takes_one_volume_for_two(journal: Journal, it: Entry) -> Bool {
  not is_claim(it) and any issue in journal.issues {
    issue.kind == it.from.kind
      and not spans(it, issue)
      and any volume in issue.volume.first..issue.volume.last {
        it.from.volume.last <= volume and (it.is_open or volume + 1 <= it.to.volume.first)
      }
  }
}

// Whether the entry fits the history, has no number that could be a volume or an issue, and has no
// month or season in parentheses.
pub spec fn is_plain_entry(journal: Journal, it: Entry) -> Bool {
  opaque

  has_clear_end = is_claim(it)
    or not it.to.is_number_bare
    or any issue in journal.issues { is_between(issue, it.to, it.to) }
  splits_a_volume = not overlap(it.from.volume, it.to.volume) and any issue in journal.issues {
    overlap(issue.volume, it.from.volume) and overlap(issue.volume, it.to.volume)
  }

  fits_history(journal, it.from)
    and fits_history(journal, it.to)
    and not it.from.is_number_bare
    and has_clear_end
    and not splits_a_volume
    and not takes_one_volume_for_two(journal, it)
    and not is_miscombined_gap(journal, it)
    and (it.is_by_date and it.from.dates is not none or not has_dates(it))
    and not (it.stance == :missing and can_cover_nothing(journal, it))
}

pub spec fn is_part_of(journal: Journal, it: Entry, other: Entry) -> Bool {
  every issue in journal.issues {
    if spans(it, issue) and dates_cover(journal, it, issue) {
      mentions(other, issue) and dates_cover(journal, other, issue)
    }
  }
}

// Whether a row with gaps has a holding that adds nothing, like the v.7 of "v.1-9, lacking 3; v.7".
pub spec fn repeats_a_holding(journal: Journal, entries: [Entry]) -> Bool {
  (any it in entries { not is_claim(it) }) and any it in entries {
    it.stance == :held and any other in entries {
      other != it and is_claim(other) and is_part_of(journal, it, other)
    }
  }
}

// Whether a holding shares its clause with a closing remark, like the v.3 of "v.3, v.7 missing".
pub spec fn has_holding_beside_remark(entries: [Entry]) -> Bool {
  any it in entries {
    it.stance == :held
      and any other in entries { other.has_closing_remark and other.clause == it.clause }
  }
}

// Whether the entry is such a holding, with no "has" before it, and the remark has a word for
// "missing".
pub spec fn is_beside_missing(entries: [Entry], it: Entry) -> Bool {
  it.stance == :held
    and not it.follows_has
    and any other in entries { other.is_closed_by_missing and other.clause == it.clause }
}

// Whether one of those is part of an incomplete run, as in "v.1-9 with gaps; v.3 no.1, v.7
// missing".
pub spec fn may_list_gap_of_incomplete_run(journal: Journal, entries: [Entry]) -> Bool {
  any it in entries {
    is_beside_missing(entries, it)
      and any run in entries { run.stance == :incomplete and is_part_of(journal, it, run) }
  }
}

pub spec fn is_plain_row(journal: Journal, entries: [Entry]) -> Bool {
  (every it in entries { is_plain_entry(journal, it) })
    and not repeats_a_holding(journal, entries)
    and not may_list_gap_of_incomplete_run(journal, entries)
}

// Whether each row can be read, and in just one way, as "volumes 1 to 40, lacking 12 number 3" can.
pub spec fn are_plain(journal: Journal, statements: [Statement]) -> Bool {
  opaque

  every statement in statements {
    statement.reading is :entries(entries)
      and is_plain_row(journal, entries)
      and (statements.size == 1 or not has_holding_beside_remark(entries))
  }
}

// A volume that has only supplements counts as published for an entry about supplements.
pub spec fn has_volume(journal: Journal, kind: Kind, volume: Int) -> Bool {
  any issue in journal.issues {
    (issue.kind == :regular or kind == :supplement)
      and issue.volume.first <= volume <= issue.volume.last
  }
}

pub spec fn has_issue(journal: Journal, cited: Citation, number: Int) -> Bool {
  any issue in journal.issues {
    issue.kind == cited.kind
      and overlap(issue.volume, cited.volume)
      and issue.number.first <= number <= issue.number.last
  }
}

pub spec fn is_unpublished(journal: Journal, cited: Citation) -> Bool {
  if cited.number is some(numbers) {
    any number in numbers.first..=numbers.last { not has_issue(journal, cited, number) }
  } else {
    not any issue in journal.issues {
      issue.kind == cited.kind and overlap(issue.volume, cited.volume)
    }
  }
}

// Whether the entry is given by date, and takes in a year that has no issue.
pub spec fn has_empty_year(journal: Journal, it: Entry) -> Bool {
  it.from.dates is some(first)
    and it.to.dates is some(last)
    and any year in first.from.years.first..=last.to.years.last {
      not any issue in journal.issues {
        issue.kind == :regular and issue.years.first <= year <= issue.years.last
      }
    }
}

pub spec fn cites_unpublished(journal: Journal, it: Entry) -> Bool {
  can_cover_nothing(journal, it)
    or if it.is_by_date { has_empty_year(journal, it) } else { has_unpublished_number(journal, it) }
}

// Whether the history lacks either end of the entry, or a volume or an issue that it counts
// through.
pub spec fn has_unpublished_number(journal: Journal, it: Entry) -> Bool {
  is_unpublished(journal, it.from)
    or is_unpublished(journal, it.to)
    or (any volume in it.from.volume.first..=it.to.volume.last {
      not has_volume(journal, it.from.kind, volume)
    })
    or is_by_number(it)
      and it.from.number is some(from)
      and it.to.number is some(to)
      and any number in from.first..=to.last { not has_issue(journal, it.from, number) }
}

// "Lacking v.12 no.3" is about each issue that bears those two numbers, and no other.
pub proof fn one_gap_is_one_issue(
  journal: Journal,
  it: Entry,
  issue: Issue,
  volume: Int,
  number: Int,
) {
  require it.stance == :missing and it.from == it.to and not it.is_open and not it.has_supplements
  require it.from.volume.first == volume and it.from.volume.last == volume
  require it.from.number is some(cited) and cited.first == number and cited.last == number

  claim lists_as_missing(journal, it, issue)
    == (issue.kind == it.from.kind
      and issue.volume.first <= volume <= issue.volume.last
      and issue.number.first <= number <= issue.number.last)
}

// What a gap lists as missing is among what it bears on.
pub proof fn gaps_are_limits(journal: Journal, statements: [Statement], issue: Issue) {
  claim if is_listed_as_missing(journal, statements, issue) {
    is_limited(journal, statements, issue)
  }
}

// Whether the entry is a closed range of dates alone, from one month through another, and neither
// end has two years with a slash. "1955" and "Jan.-Dec. 1955" have the same two months.
pub spec fn runs_through(it: Entry, first: Int, last: Int) -> Bool {
  (some(from), some(to)) = (it.from.dates, it.to.dates) else return false
  (start, end) = (from.from, to.to)
  it.is_by_date
    and not it.is_open
    and it.from.kind == :regular
    and it.from.number is none
    and it.to.number is none
    and it.from.volume.first == 0
    and it.to.volume.last == max_number
    and start.years.first == start.years.last
    and end.years.first == end.years.last
    and first == (start.months?.first else start.years.first * 12)
    and last == (end.months?.last else end.years.last * 12 + 11)
}
