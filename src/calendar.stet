import ./numbering { Number, Span, december_of, january_of }

// Dates, and the names of months. Months are counted as `january_of` does.

// "1955", "1955/56", "Apr. 1955", "July/Aug. 1955" or "spring 1955", of which only the year is
// kept.
pub data Date { years: Span, months: Span? = none, is_season: Bool = false }

pub fn Date.first_month(self) -> Int { @months?.first else january_of(@years.first) }

pub fn Date.last_month(self) -> Int { @months?.last else december_of(@years.last) }

// A range of dates, or one date twice.
pub data Period { from: Date, to: Date }

// January is 0.
pub type MonthOfYear = Int where 0 <= it <= 11

const names: List<Text> = [
  "january", "february", "march", "april", "may", "june", "july", "august", "september", "october",
  "november", "december",
]

// `spelling` is in lower case, and has no period.
pub fn month_named(spelling: Str) -> MonthOfYear? {
  is_short = spelling.size == 3 or spelling == "sept"
  MonthOfYear.of(
    try names.find_where(name => name == spelling or is_short and name.starts_with(spelling))
  )
}

// Reads a history's "Oct-Dec, Jan/Feb", and returns the months of each issue. They start in `year`.
pub fn read_months(text: Str, year: Number) -> List<Span>? {
  var issues = List<Span>(), latest = january_of(year)
  for item in text.split(',') {
    (head, tail) = item.cut(if item.has('-') { '-' } else { '/' })
    first = try next_month(latest, head)
    latest = first
    if item.has('-') {
      latest = try next_month(first, try tail)
      for month in first..=latest { issues.push(Span.single(month)) }
      continue
    }

    if tail is some(rest) {
      for part in rest.split('/') {
        next = try next_month(latest, part)
        if next == latest { return none }
        latest = next
      }
    }

    issues.push(Span { first, last: latest })
  }

  issues
}

// Returns the first month of this name that isn't before `earliest`.
fn next_month(earliest: Int, name: Str) -> Number? {
  month = try month_named(name.trim().trim_suffix(".").lower_ascii())
  Number.of(earliest + (month - earliest).floor_mod(12))
}
