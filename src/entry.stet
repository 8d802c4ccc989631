// One item of a holdings statement, such as "v.1(1950)-40", before it's compared with a history.
import ./calendar { Period }
import ./numbering { Issue, Kind, Span }
import ./range { Bound, Range }
import ./terms

// A volume or an issue as the library wrote it. Without a number, it's all of its kind in the
// volume.
pub data Citation {
  volume: Span,
  kind: Kind = :regular,
  number: Span? = none,
  years: Span? = none,
  is_volume_bare: Bool = false,  // written without "v."
  is_number_bare: Bool = false,  // written with neither "no." nor a volume of its own

  // Dates that stand alone or have a month or a season. The pointer keeps other citations small.
  dates: Frozen<Period>? = none,
}

// What a statement says about an entry.
pub table Stance | is_claim: Bool {
  held           | true
  clearly_held   | true  // can't be meant as a gap: what follows "incomplete, has", or precedes "lacks no.3"
  incomplete     | false
  uncertain      | false
  missing        | false
}

pub data Entry {
  stance: Stance,
  text: Text,
  from: Citation,
  to: Citation,  // the same as `from`, unless the entry is a closed range
  is_open: Bool = false,
  is_by_date: Bool = false,  // given by date alone, as `Entry.by_date` describes
  has_supplements: Bool = false,
  has_closing_remark: Bool = false,    // followed by a remark, as v.7 is in "v.3, v.7 missing"
  is_closed_by_missing: Bool = false,  // that remark has a word for "missing", even as "missing?"
  follows_has: Bool = false,           // in the list that a word such as "has" leads
  clause: Size = 0,                    // the number of semicolons before it
} where from.kind == to.kind and not is_backward(from, to)

// Dates alone are about every volume that there could be, narrowed to those dates.
pub fn Entry.by_date(stance: Stance, text: Str, dates: Period) -> Entry {
  (first, last) = (dates.from, dates.to)
  Entry {
    stance,
    text,
    from: Citation { volume: Span.single(0), dates: Frozen.of(Period { from: first, to: first }) },
    to: Citation {
      volume: Span.single(numbering.max_number),
      dates: Frozen.of(Period { from: last, to: last }),
    },
    is_by_date: true,
  }
}

// Returns the first and the last year of an entry by date, or of an open one's start.
pub fn Entry.years(self) -> Span? {
  if not @is_by_date { return none }
  Span.between((try @from.dates).from.years.first, (try @to.dates).to.years.last)
}

pub fn is_backward(from: Citation, to: Citation) -> Bool {
  if not from.volume.overlaps(to.volume) { return to.volume.first < from.volume.first }
  from.number is some(first) and to.number is some(last) and last.last < first.first
}

pub fn Citation.range(self) -> Range { span_of(self, self) }

pub fn Citation.is_whole_volume(self) -> Bool { @kind == :regular and @number is none }

pub fn Citation.is_issue_or_month(self) -> Bool {
  has_month = @dates?.from.months is not none or @dates?.to.months is not none
  @kind == :regular and (@number is not none or has_month)
}

// Returns the dates that narrow a volume. Those of an issue only describe it.
pub fn Citation.narrowing(self) -> Period? {
  if @is_whole_volume() { @dates?.value } else { none }
}

pub fn span_of(from: Citation, to: Citation) -> Range {
  claim every issue: Issue { result.covers(issue) == terms.is_between(issue, from, to) }

  Range {
    kind: from.kind,
    from: Bound { volume: from.volume.first, number: from.number?.first },
    to: Bound { volume: to.volume.last, number: to.number?.last },
  }
}

pub fn Entry.range(self) -> Range {
  claim every issue: Issue { result.covers(issue) == terms.spans(self, issue) }
  claim every issue: Issue {
    result.supplements().covers(issue) == terms.touches_supplement(self, issue)
  }

  closed = span_of(@from, @to)
  if @is_open {
    Range { ..closed, to: Bound { volume: numbering.max_number } }
  } else {
    closed
  }
}

// For an open range, that's just its start.
pub fn Entry.closed(self) -> Entry { Entry { ..self, is_open: false } }

pub fn Entry.has_dates(self) -> Bool { @from.dates is not none or @to.dates is not none }

// Whether the entry is some months of one volume or year, which is like a run of its issues.
pub fn Entry.names_months(self) -> Bool {
  (some(first), some(last)) = (@from.narrowing(), @to.narrowing()) else return false
  not @is_open
    and first.from.months is not none
    and last.to.months is not none
    and (@from.volume == @to.volume or first.from.years == last.to.years)
}

pub fn Entry.is_one_month(self) -> Bool { @names_months() and @from.dates?.from == @to.dates?.to }

pub fn Entry.is_in_one_volume(self) -> Bool { not @is_open and @from.volume == @to.volume }

pub fn Entry.is_in_one_year(self) -> Bool {
  @is_by_date and not @is_open and @from.dates?.from.years == @to.dates?.to.years
}

// A year counts as a volume here.
pub fn Entry.claims_one_volume(self) -> Bool {
  @stance.is_claim
    and (@is_in_one_volume() or @is_in_one_year())
    and @from.is_whole_volume()
    and @to.is_whole_volume()
}

// How much an entry is about, from least to most, if a month is like an issue and a year like a
// volume. That's all that can be compared between a date and a number, without the history.
pub type Breadth = issue | issues | volume | volumes

pub fn Entry.breadth(self) -> Breadth {
  if @is_one_issue() or @is_one_month() { return :issue }
  is_within_a_year = not @is_open
    and @from.narrowing()?.from.months is some(first)
    and @to.narrowing()?.to.months is some(last)
    and last.last - first.first < 12
  if @names_issues() or @names_months() or is_within_a_year { return :issues }
  if @is_in_one_volume() or @is_in_one_year() { :volume } else { :volumes }
}

pub fn Entry.is_broader_than(self, other: Entry) -> Bool { Int(@breadth()) > Int(other.breadth()) }

// Whether only the history could say if `other` is part of this entry.
pub fn Entry.needs_history_for(self, other: Entry) -> Bool {
  if @is_by_date != other.is_by_date { return true }
  is_narrowed = @from.narrowing() is not none or @to.narrowing() is not none
  is_narrowed
    and not other.has_dates()
    and @from.volume.first <= other.from.volume.last
    and other.from.volume.first <= @range().to.volume
}

// Whether it could, and this is large enough to be the run that `other` is in.
pub fn Entry.may_be_run_of(self, other: Entry) -> Bool {
  is_large_enough =
    @is_broader_than(other) or @breadth() == other.breadth() and @breadth() is :issues | :volumes
  @from.kind == :regular and @needs_history_for(other) and is_large_enough
}

// Whether this is one volume or year, `part` could be some of it, and either is given by date.
pub fn Entry.is_subject_of(self, part: Entry) -> Bool {
  (@is_by_date or part.is_by_date)
    and @breadth() == :volume
    and @from.is_whole_volume()
    and @is_broader_than(part)
    and (@is_by_date != part.is_by_date or @takes_in(part))
}

// Whether the entry is by date, and has some of each of these years.
pub fn Entry.has_years(self, years: Span) -> Bool {
  @years() is some(own) and own.first <= years.first and (@is_open or years.last <= own.last)
}

// Whether the entry is by number, and has some of this volume.
pub fn Entry.has_volume(self, volume: Int) -> Bool {
  not @is_by_date and @from.volume.first <= volume and (@is_open or volume <= @to.volume.last)
}

// Whether the entry goes from one of a combined volume's numbers to the next, as if they were two.
pub fn Entry.runs_across(self, volume: Span) -> Bool {
  end = if @is_open { volume.last } else { min(volume.last, @to.volume.first) }
  max(volume.first, @from.volume.last) < end
}

pub fn Entry.names_issues(self) -> Bool {
  @is_in_one_volume() and @from.number is not none and @to.number is not none
}

// Whether all of `other` is part of this entry, going by the numbers and dates as they're written.
pub fn Entry.takes_in(self, other: Entry) -> Bool {
  if @is_by_date != other.is_by_date { return false }
  is_same_kind = @from.kind == other.from.kind
  if not @has_supplements and (other.has_supplements or not is_same_kind) { return false }

  // Supplements come with every volume that the entry touches.
  from = if is_same_kind { @from } else { Citation { volume: @from.volume } }
  to = if is_same_kind { @to } else { Citation { volume: @to.volume } }
  from.starts_by(other.from) and (@is_open or not other.is_open and to.lasts_through(other.to))
}

pub fn Entry.takes_in_more_than(self, other: Entry) -> Bool {
  @takes_in(other) and not other.takes_in(self)
}

fn Citation.starts_by(self, other: Citation) -> Bool {
  if not @volume.overlaps(other.volume) { return @volume.first < other.volume.first }
  if @narrowing() is some(dates) {
    return other.dates is some(its) and dates.from.first_month() <= its.from.first_month()
  }

  own = @number else return true
  other.number is some(its) and own.first <= its.last
}

fn Citation.lasts_through(self, other: Citation) -> Bool {
  if not @volume.overlaps(other.volume) { return @volume.last > other.volume.last }
  if @narrowing() is some(dates) {
    return other.dates is some(its) and dates.to.last_month() >= its.to.last_month()
  }

  own = @number else return true
  other.number is some(its) and own.last >= its.first
}

// Whether the two could have an issue in common, going by the numbers and dates as they're written.
pub fn Entry.may_overlap(self, other: Entry) -> Bool {
  share_volume =
    not @ends_before(other, by_volume: true) and not other.ends_before(self, by_volume: true)

  // Supplements come with every volume that the entry touches.
  if @from.kind != other.from.kind {
    return (@has_supplements or other.has_supplements) and share_volume
  }

  if @has_supplements and other.has_supplements { return share_volume }
  not @ends_before(other) and not other.ends_before(self)
}

fn Entry.ends_before(self, other: Entry, by_volume: Bool = false) -> Bool {
  if @is_open or @is_by_date != other.is_by_date { return false }
  (end, start) = (@to, other.from)
  if not @is_by_date and (by_volume or not end.volume.overlaps(start.volume)) {
    return end.volume.last < start.volume.first
  }

  if end.number is some(last) and start.number is some(first) { return last.last < first.first }
  (some(last), some(first)) = (end.dates?.to, start.dates?.from) else return false
  last.last_month() < first.first_month()
}

pub fn Entry.citations(self) -> List<Citation> {
  if @from == @to { [@from] } else { [@from, @to] }
}

// Returns what an entry that starts with a bare issue number would mean if that were a volume.
pub fn Entry.read_as_volumes(self) -> Range? {
  if not @from.is_number_bare { return none }
  to = if @names_issues() { Bound { volume: (try @to.number).last } } else { @range().to }
  Range { kind: :regular, from: Bound { volume: (try @from.number).first }, to }
}

pub fn Entry.is_one_issue(self) -> Bool { @names_issues() and @from.number == @to.number }
