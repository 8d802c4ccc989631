// Reads the volumes and issues that one entry cites.
part of statement

// `context` is the citation that the entry takes its volume from, if it gives none.
fn Reader.read_entry(edit self, stance: Stance, context: Citation?) -> Entry {
  it = if @is_date_at(0, context) {
    @read_entry_by_date(stance)
  } else {
    @read_entry_by_number(stance, context)
  }

  @precedent = @precedent.after(it)
  it
}

fn Reader.read_entry_by_number(edit self, stance: Stance, context: Citation?) -> Entry {
  (first_token, start) = (@at, @offset())
  var from = @read_citation(context)
  var to = from, is_open = false
  if @eat(:dash) {
    is_open = not @is_citation_at(0)
    if not is_open {
      to = @read_citation(from)
      if from.number is none and stance.is_claim { @check_end_is_not_a_gap(first_token) }
    }
  }

  if from.kind != to.kind {
    fail Unreadable {
      at: start,
      message: "a range can't have an issue at one end and a supplement at the other",
    }
  }

  if entry.is_backward(from, to) or has_backward_months(from, to) {
    fail Unreadable { at: start, message: "the range runs backward" }
  }

  if from.is_whole_volume() and from.years is none and to.dates is some(dates) {
    if dates.from.is_season and dates.from != dates.to { refuse_season(start) }
  }

  Entry { stance, text: @text_since(start), from, to, is_open }
}

fn has_backward_months(from: Citation, to: Citation) -> Bool {
  (some(first), some(last)) = (from.narrowing(), to.narrowing()) else return false
  from.volume == to.volume and last.to.last_month() < first.from.first_month()
}

// Reads one citation or some dates, as an entry that's only for looking ahead.
fn Reader.read_place(edit self, context: Citation?) -> Entry {
  if @is_date_at(0, context) { return Entry.by_date(:held, "", @read_period()) }
  cited = @read_citation(context)
  Entry { stance: :held, text: "", from: cited, to: cited }
}

fn Reader.read_citation(edit self, context: Citation?) -> Citation {
  if @peek() is :caption(_) {
    previous = context else fail @problem("say which volume this is in")
    return @read_issue(Citation {
      volume: previous.volume,
      is_volume_bare: previous.is_volume_bare,
    })
  }

  if @is_date_at(0, context) { fail @problem(advice_on_mixed_ranges) }
  has_caption = @eat(:volume)
  span = @read_span()
  (dated_at, dating) = (@offset(), @read_dating())
  (years, dates) = (dating?.years, dating?.dates)
  cited = Citation { volume: span, years, dates, is_volume_bare: not has_caption }
  has_issue = @peek() is :colon | :caption(_)

  // A bare number after an issue is another issue, as in "v.12:no.1-2, 4".
  if not has_issue
      and not has_caption
      and context is some(previous)
      and previous.number is not none {
    return Citation { ..previous, number: span, years, dates, is_number_bare: true }
  }

  if dates is some(period) and (period.from.is_season or period.to.is_season) {
    refuse_season(dated_at)
  }

  if @eat(:colon) or has_issue { return @read_issue(cited) }

  // "v.12, no.3" is one issue, and not a volume and an issue.
  if @peek() == :comma and @peek(1) is :caption(_) {
    @skip()
    return @read_issue(cited)
  }

  cited
}

fn Reader.read_issue(edit self, volume: Citation) -> Citation {
  var kind = Kind.regular
  if @peek() is :caption(captioned) {
    kind = captioned
    @skip()
  }

  number: Span? = if kind == :regular or @peek() is :number(_) { @read_span() } else { none }
  dating = @read_dating() else return Citation { ..volume, kind, number }
  Citation { ..volume, kind, number, years: dating.years, dates: dating.dates }
}

fn Reader.read_span(edit self) -> Span {
  var span = Span.single(@read_number())
  while @eat(:slash) {
    problem = @problem("a combined number has to count upward")
    next = @read_number()
    if next <= span.last { fail problem }
    span = Span { first: span.first, last: next }
  }

  if @peek() is :month(_) | :season {
    fail @problem("put a date in parentheses after its number, and leave out any day")
  }

  @largest_number = max(@largest_number, span.last)
  span
}

fn Reader.read_number(edit self) -> Number {
  :number(number) = @peek() else fail @problem("expected a number")
  @skip()
  number
}

fn Reader.is_citation_at(self, ahead: Size) -> Bool {
  @peek(ahead) is :number(_) | :volume | :caption(_) | :month(_) | :season
}

fn Reader.is_bare_number(self) -> Bool {
  @peek() is :number(_) and @peek(1) is not :colon | :caption(_) and not @is_date_at(0, none)
}
