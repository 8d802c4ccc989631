// How volumes and issues are numbered and dated.

// The limit keeps a slip such as "1-1200000000" in a history from using up the memory.
pub const max_number = 999_999

pub type Number = Int where 0 <= it <= max_number

// The numbers that one volume or issue bears. A combined one, such as 2/3, has several.
pub data Span { first: Number, last: Number } where first <= last

pub fn Span.single(number: Number) -> Span { Span { first: number, last: number } }

pub fn Span.between(first: Number, last: Number) -> Span? {
  if first <= last { Span { first, last } } else { none }
}

pub fn Span.is_combined(self) -> Bool { @first < @last }

pub fn Span.has(self, number: Int) -> Bool { @first <= number <= @last }

pub fn Span.overlaps(self, other: Span) -> Bool { @first <= other.last and other.first <= @last }

pub fn Span.takes_in(self, other: Span) -> Bool { @first <= other.first and other.last <= @last }

pub fn Span.label(self) -> Text {
  if @is_combined() { "{@first}/{@last}" } else { "{@first}" }
}

pub table Kind | caption: Str | name_in_register: Str {
  regular      | "no."        | "issue"
  supplement   | "suppl."     | "supplement"
}

// One physical issue as it was published. `title` is a position in its journal's titles.
pub data Issue {
  title: Size,
  volume: Span,
  kind: Kind,
  number: Span,
  years: Span,           // those of its row in the history
  months: Span? = none,  // counted as `january_of` does
}

// An issue without months may have come out at any time in its years.
pub fn Issue.first_month(self) -> Int { @months?.first else january_of(@years.first) }

pub fn Issue.last_month(self) -> Int { @months?.last else december_of(@years.last) }

pub fn Issue.label(self) -> Text { "v.{@volume.label()}:{@kind.caption}{@number.label()}" }

// A volume's supplements follow its regular issues. Two issues that share a number have no order.
pub fn Issue.precedes(self, other: Issue) -> Bool {
  if @volume != other.volume { return @volume.last < other.volume.first }
  if @kind != other.kind { return @kind == :regular }
  @number.last < other.number.first
}

pub fn read_number(text: Str) -> Number? { Number.of(try text.trim().parse_digits(10)) }

// Reads "4", "2/3" or "2/3/4".
pub fn read_span(text: Str) -> Span? {
  (head, tail) = text.cut('/')
  var span = Span.single(try read_number(head))
  rest = tail else return span
  for part in rest.split('/') {
    next = try read_number(part)
    if next <= span.last { return none }
    span = try Span.between(span.first, next)
  }

  span
}

pub fn is_year(number: Int) -> Bool { 1500 <= number <= 2999 }

// Months are counted from January of the year 0, so that a Span can hold a run of them.
pub fn january_of(year: Number) -> Int { year * 12 }

pub fn december_of(year: Number) -> Int { january_of(year) + 11 }

pub fn year_of(month: Number) -> Int { month / 12 }

// Returns the years from `first` to `last`, which may be cut to two digits, as in 1999/00.
pub fn years_between(first: Number, last: Number) -> Span? {
  if not is_year(first) { return none }
  full_last = if last < 100 { first + (last - first).floor_mod(100) } else { last }
  if not is_year(full_last) { return none }
  Span.between(first, full_last)
}

// Reads "1950", "1950/51" or "1950-1951".
pub fn read_years(text: Str) -> Span? {
  (first, last) = text.cut(if text.has('/') { '/' } else { '-' })
  years_between(try read_number(first), try read_number(last else first))
}

expect year_of(each(january_of(1955), december_of(1955))) == 1955
expect december_of(1955) + 1 == january_of(1956)
expect read_span("4") == Span.single(4)
expect read_span("2/3/4") == Span { first: 2, last: 4 }
expect read_span(each("", "3/2", "2/2", "2/", "-1", "1000000", "4a")) is none
expect read_years(each("1999/00", "1999-2000")) == Span { first: 1999, last: 2000 }
expect read_years("1950") == Span.single(1950)
expect read_years(each("50", "1950/1949", "1950-", "1950-3000", "")) is none

test "a span reads back from its label" (span: Span) { expect read_span(span.label()) == span }
