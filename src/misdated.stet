// Finds entries whose years or months disagree with the history.
import ./calendar { Period }
import ./dating
import ./doubt { Doubt, doubt_about, doubting }
import ./entry { Citation, Entry }
import ./evidence { Mark }
import ./extent { extent_of }
import ./history { Journal }
import ./numbering { Issue, Span }
import ./range { Range }
import ./terms

pub fn find(journal: Journal, it: Entry) -> Doubt? {
  claim if terms.is_plain_entry(journal, it) { result is none }

  wrong_year(journal, it) else wrong_month(journal, it) else skipped_volume(journal, it)
}

// Either the volume or the year is wrong. For a gap, the issues of that year may be the ones meant.
fn wrong_year(journal: Journal, it: Entry) -> Doubt? {
  claim if terms.fits_history(journal, it.from)
      and terms.fits_history(journal, it.to)
      and not terms.share_dates(journal, it.from, it.to) {
    result is none
  }

  dated = dated_volumes(journal, it)
  years = try dated
    .filter_map(date => {
      published = journal.issues.filter(issue => issue.volume.overlaps(date.volume))
      is_wrong = if published.is_empty() {
        not it.stance.is_claim and journal.issues.any(issue => issue.years.overlaps(date.stated))
      } else {
        not published.any(issue => issue.years.overlaps(date.years))
      }

      if is_wrong { date.years } else { none }
    })
    .first()

  var marks = doubting(it)
  if not it.stance.is_claim {
    meant = dated.map(date => date.stated)
      + if years_run_through(journal, it) is some(span) { [span] } else { [] }
    for issue in journal.issues.filter(issue => meant.any(span => issue.years.overlaps(span))) {
      marks.push(Mark { evidence: :doubted, range: Range.of_issue(issue) })
    }
  }

  doubt_about(it, :wrong_year, "In the history, this volume isn't dated {years.label()}.", marks)
}

// `years` is the part of the `stated` years that the volume has to fit.
data DatedVolume { volume: Span, years: Span, stated: Span }

// In "v.1-40 (1950-1989)", the years are those of the whole range, unless the last volume itself
// took that long.
fn years_of_whole_range(journal: Journal, it: Entry) -> Span? {
  stated = try it.to.years
  if dating.dates_of_whole_range(journal, it) is not none { return stated }
  if it.from.years is not none or stated.last - stated.first <= 1 { return none }
  is_last_volumes =
    journal.issues.any(issue => issue.years == stated and issue.volume.overlaps(it.to.volume))
  if is_last_volumes { none } else { stated }
}

// Returns the entry's first year to its last. An end that has no years takes the history's.
fn years_run_through(journal: Journal, it: Entry) -> Span? {
  if years_of_whole_range(journal, it) is some(stated) { return stated }
  extent = extent_of(journal, it.range())
  start = it.from.years else journal.issues[(try extent).first].years
  if it.is_open {
    return Span { first: start.first, last: numbering.max_number }
  }

  end = it.to.years else journal.issues[(try extent).last].years
  Span.between(start.first, end.last)
}

// Returns volumes, each with the years that the entry gives it.
fn dated_volumes(journal: Journal, it: Entry) -> List<DatedVolume> {
  if years_of_whole_range(journal, it) is some(stated) {
    return [
      DatedVolume { volume: it.from.volume, years: Span.single(stated.first), stated },
      DatedVolume { volume: it.to.volume, years: Span.single(stated.last), stated },
    ]
  }

  it.citations().filter_map(cited => {
    cited.years.map(years => DatedVolume { volume: cited.volume, years, stated: years })
  })
}

// Either the issue or the month is wrong. For a gap, the issues of that month may be the ones
// meant.
fn wrong_month(journal: Journal, it: Entry) -> Doubt? {
  if it.is_by_date or not it.has_dates() { return none }
  (first, last) = (dating.dates_of_first_end(journal, it), it.to.dates?.value)
  issue =
    try (misdated_issue(journal, it, it.from, first) else misdated_issue(journal, it, it.to, last))
  var marks = doubting(it)
  if not it.stance.is_claim {
    // An end that has no date takes the history's.
    own = journal.issues.filter(other => it.range().covers(other))
    start = first?.from.first_month() else own.first()?.first_month() else issue.first_month()
    end = last?.to.last_month() else own.last()?.last_month() else issue.last_month()
    for other in journal.issues.filter(other => other.kind == :regular) {
      is_between = start <= other.last_month() and (it.is_open or other.first_month() <= end)
      if is_between or [first, last].any(dates => dates is some(given) and may_have(given, other)) {
        marks.push(Mark { evidence: :doubted, range: Range.of_issue(other) })
      }
    }
  }

  doubt_about(it, :wrong_year, "In the history, {issue.label()} has another date.", marks)
}

fn may_have(dates: Period, issue: Issue) -> Bool {
  dates.from.first_month() <= issue.last_month() and issue.first_month() <= dates.to.last_month()
}

// Returns the issue at one end of the entry, if it has months and they aren't the ones given.
fn misdated_issue(journal: Journal, it: Entry, end: Citation, given: Period?) -> Issue? {
  dates = try given
  if end.number is none or dates.from.months is none and dates.to.months is none { return none }
  cited = journal.issues.filter(issue => issue.months is not none and end.range().covers(issue))
  issue = try cited.first()
  if not cited.any(own => may_have(dates, own)) { return issue }

  // "Lacking v.1:no.7 (July/Aug. 1955)" may mean the August issue too.
  if it.stance.is_claim and dates.from == dates.to { return none }
  if dates.from.months is none or dates.to.months is none { return none }
  range = it.range()
  ends = journal.issues.filter(own => it.from.range().covers(own) or it.to.range().covers(own))
  has_stray = journal.issues.any(other => {
    months = other.months else return false
    not range.covers(other)
      and any month in max(months.first, dates.from.first_month())..=min(
        months.last,
        dates.to.last_month(),
      ) {
        not ends.any(own => own.months is some(its) and its.has(month))
      }
  })

  if has_stray { issue } else { none }
}

// If v.6 starts in July 1954, "lacking v.5(1954:Oct.)-v.8" counts through issues that its month
// leaves out. They can't be held.
fn skipped_volume(journal: Journal, it: Entry) -> Doubt? {
  if it.stance.is_claim or it.is_by_date or not it.has_dates() { return none }
  (range, possible) = (it.range(), dating.possible(journal, it))
  skipped = try journal.issues.first_where(issue => {
    is_at_end = issue.volume.overlaps(it.from.volume) or issue.volume.overlaps(it.to.volume)
    range.covers(issue) and not is_at_end and not possible.covers(issue)
  })

  detail =
    "In the history, {skipped.label()} is between these volumes, but not between these dates."
  doubt_about(it, :wrong_year, detail, doubting(it))
}
