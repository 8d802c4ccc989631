// Reads the dates in a holdings statement.
part of statement

// What the earlier entries suggest about a number that looks like a year.
data Precedent { has_date_alone: Bool = false, has_year_as_volume: Bool = false }

fn Precedent.after(self, it: Entry) -> Precedent {
  Precedent {
    has_date_alone: @has_date_alone or it.is_by_date,
    has_year_as_volume: @has_year_as_volume or numbering.is_year(it.to.volume.last),
  }
}

// Whether a date starts here. A year could be a number instead, in a statement with numbers as
// large.
fn Reader.is_date_at(self, ahead: Size, context: Citation?) -> Bool {
  :number(number) = @peek(ahead) else return @peek(ahead) is :month(_) | :season
  if not numbering.is_year(number) { return false }
  if @largest_number < 1000 or @is_year_of_month(ahead) { return true }

  // Once a date has stood alone, one large issue number doesn't turn the later years into volumes.
  could_be_number = context is some(cited)
      and (cited.number is not none or numbering.is_year(cited.volume.last))
    or @precedent.has_year_as_volume
  not could_be_number and @precedent.has_date_alone
}

// Whether this is the 1955 of "1955:Apr.".
fn Reader.is_year_of_month(self, ahead: Size) -> Bool {
  @peek(ahead + 1) == :colon and @peek(ahead + 2) is :month(_) | :season
}

const advice_on_mixed_ranges =
  "write both ends of a range by number or both by date, or a date in parentheses after its number"

fn Reader.read_entry_by_date(edit self, stance: Stance) -> Entry {
  start = @offset()
  dates = @read_period()
  if dates.from.is_season or dates.to.is_season { refuse_season(start) }
  if @peek() is :colon | :caption(_) {
    fail @problem(
      "write an issue with its volume, as in v.6 no.3, or by its month, as in July 1955"
    )
  }

  is_open = dates.from == dates.to and @eat(:dash)
  if is_open and @is_citation_at(0) { fail @problem(advice_on_mixed_ranges) }
  Entry { ..Entry.by_date(stance, @text_since(start), dates), is_open }
}

// Returns the dates that come next, if any do.
fn Reader.peek_period(self, context: Citation? = none) -> Period? {
  if not @is_date_at(0, context) { return none }
  var ahead = @look_ahead()
  ahead.read_period()
}

// What a parenthesis after a volume or an issue says. `dates` is none if that's only years.
data Dating { years: Span, dates: Frozen<Period>? = none }

// Reads "(1950)", "(1950-1989)", "(1950:Jan.)" or "(spring 1950)", if that comes next.
fn Reader.read_dating(edit self) -> Dating? {
  if @peek() != :open or @peek(1) is not :number(_) | :month(_) | :season { return none }
  var end = 1
  while @peek(end) is :number(_) | :month(_) | :season | :dash | :slash | :colon | :comma {
    end += 1
  }

  // The parenthesis of "v.1-12 (1955 missing)" has a list of its own.
  if @peek(end) != :close and @is_date_at(1, none) { return none }
  problem = @problem("expected a date, such as (1950), (1950-1989) or (1950:Apr.)")
  @skip()
  is_pair = @peek(1) is :dash | :slash and @peek(2) is :number(_) and @peek(3) == :close
  if @peek() is :number(_) and (@peek(1) == :close or is_pair) {
    first = @read_number()
    last = if @eat(:dash) or @eat(:slash) { @read_number() } else { first }
    @skip()
    return Dating { years: numbering.years_between(first, last) else fail problem }
  }

  period = @read_period()
  if not @eat(:close) { fail problem }
  years = Span { first: period.from.years.first, last: period.to.years.last }
  is_by_year = [period.from, period.to].all(date => date.months is none and not date.is_season)
  Dating { years, dates: if is_by_year { none } else { Frozen.of(period) } }
}

// One end of a range of dates, which may leave its year to the other end. `at` is its offset.
data WrittenDate { at: Size, years: Span?, months: Span?, is_season: Bool }

// Reads a date, or a closed range of them.
fn Reader.read_period(edit self) -> Period {
  from = @read_written_date(none)
  var to = from
  if @peek() == :dash and @peek(1) is :number(_) | :month(_) | :season {
    // The 15 of "1955:Apr.-15" is no year.
    may_shorten = @last_token().word is :number(_)
    @skip()
    if @peek() is :number(end) and not numbering.is_year(end) and not @is_two_digits() {
      fail @problem(advice_on_mixed_ranges)
    }

    to = @read_written_date(if may_shorten { from.years } else { none })
  }

  (first, last) = (from.complete(to), to.complete(from))
  is_earlier = last.years.first < first.years.first and last.years.last < first.years.last
  if is_earlier or last.last_month() < first.first_month() {
    fail Unreadable { at: from.at, message: "the range runs backward, so give each end its year" }
  }

  Period { from: first, to: last }
}

fn WrittenDate.complete(self, other_end: WrittenDate) -> Date {
  shared = if other_end.months is none and not other_end.is_season { none } else { other_end.years }
  years = (@years else shared)
    else fail Unreadable { at: @at, message: "write this with its year, as in Apr. 1955" }
  months = @months else return Date { years, is_season: @is_season }
  if years.is_combined() {
    fail Unreadable { at: @at, message: "write each month with just its own year, as in Apr. 1955" }
  }

  january = numbering.january_of(years.first)
  Date { years, months: Span { first: january + months.first, last: january + months.last } }
}

// The year may be shortened if it follows `earlier`.
fn Reader.read_written_date(edit self, earlier: Span?) -> WrittenDate {
  at = @offset()
  var years = @read_date_years(earlier)
  if years is not none {
    if @peek() != :colon or @peek(1) is not :month(_) | :season {
      return WrittenDate { at, years, months: none, is_season: false }
    }

    @skip()
  }

  months = @read_months()
  if years is none { years = @read_date_years(none) }
  if @peek() is :number(_) { fail @problem(advice_on_days) }
  WrittenDate { at, years, months, is_season: months is none }
}

const advice_on_days = "write a date as 1955, 1955/56, Apr. 1955 or 1955:Apr., with no day"

// Reads "1955" or "1955/56", if a number comes next.
fn Reader.read_date_years(edit self, earlier: Span?) -> Span? {
  if @peek() is not :number(_) { return none }
  first = @read_year(earlier?.first)
  if @peek() != :slash { return Span.single(first) }
  problem = @problem("write two years as 1955/56, and two months as Dec. 1955-Jan. 1956")
  @skip()
  if @peek() is not :number(_) { fail problem }
  Span.between(first, @read_year(first)) else fail problem
}

fn Reader.read_year(edit self, earlier: Number?) -> Number {
  (problem, is_short) = (@problem(advice_on_days), @is_two_digits())
  number = @read_number()
  if numbering.is_year(number) { return number }
  if not is_short { fail problem }
  numbering.years_between(earlier else fail problem, number)?.last else fail problem
}

fn Reader.is_two_digits(self) -> Bool {
  @peek() is :number(_) and @tokens[@at].end - @offset() == 2
}

// Reads "Apr." or "July/Aug." as months of the year, or else reads a season and returns none.
fn Reader.read_months(edit self) -> Span? {
  if @eat(:season) {
    while @peek() == :slash and @peek(1) == :season { @skip(2) }
    return none
  }

  :month(first) = @peek() else panic("a date starts with a year, a month or a season")
  var months = Span.single(first)
  @skip()
  while @eat(:slash) {
    problem = @problem("write each month with its year, as in Dec. 1955-Jan. 1956")
    :month(next) = @peek() else fail problem
    if next <= months.last { fail problem }
    months = Span { first: months.first, last: next }
    @skip()
  }

  months
}

// A season isn't any set of months, so it can only describe an issue that has its number.
fn refuse_season(at: Size) {
  fail Unreadable {
    at,
    message: "write months in place of the season, or the issue's number, as in v.2:no.1(1951:spring)",
  }
}
