// Reads a holdings statement. README.md describes the notation.
import ./entry { Citation, Entry }
import ./numbering { Kind, Number, Span }
import ./words { Token, Unreadable, Word }

type Parser {
  text: Str,
  tokens: List<Token>,
  at: Size = 0,
  entries: List<Entry> = [],
  largest_number: Int = 0,
}

pub fn parse(text: Str) -> List<Entry> {
  var parser = Parser { text, tokens: words.split(text) }
  parser.read_list()
  if parser.peek() != :end { fail parser.problem("expected a comma or a semicolon") }
  parser.entries
}

fn Parser.read_list(edit self) {
  var continues_list = false
  loop {
    @read_entry(continues_list)
    continues_list = @eat(:comma)
    if @eat(:also) { continues_list = true }
    if not continues_list and (not @eat(:semicolon) or @peek() == :end) { return }
  }
}

fn Parser.read_entry(edit self, continues_list: Bool) {
  start = @tokens[@at].start
  var from = @read_citation(@context(continues_list))
  var to = from, is_open = false
  if @eat(:dash) {
    is_open = not @is_citation_at(0)
    if not is_open { to = @read_citation(from) }
  }

  if from.kind != to.kind {
    fail Unreadable {
      at: start,
      message: "a range can't have an issue at one end and a supplement at the other",
    }
  }

  if is_backward(from, to) {
    fail Unreadable { at: start, message: "the range runs backward" }
  }

  text: Text = @text[start..@tokens[@at - 1].end]
  @entries.push(Entry { text, from, to, is_open })
}

fn is_backward(from: Citation, to: Citation) -> Bool {
  if not from.volume.overlaps(to.volume) { return to.volume.first < from.volume.first }
  from.number is some(first) and to.number is some(last) and last.last < first.first
}

// Returns the citation that the next one takes its volume from, if it gives none.
fn Parser.context(self, continues_list: Bool) -> Citation? {
  previous = try @entries.last()
  if continues_list and previous.to.number is not none and not previous.is_open {
    return previous.to
  }

  if previous.is_in_one_volume() { Citation { volume: previous.to.volume } } else { none }
}

fn Parser.read_citation(edit self, context: Citation?) -> Citation {
  if @peek() is :caption(_) {
    previous = context else fail @problem("say which volume this is in")
    return @read_issue(Citation { volume: previous.volume })
  }

  has_caption = @eat(:volume)
  if not has_caption
      and @peek() is :number(number)
      and numbering.is_year(number)
      and @largest_number < 1000 {
    fail @problem("this looks like a year, which goes in parentheses after its volume")
  }

  span = @read_span()
  cited = Citation { volume: span, years: @read_years() }
  if @eat(:colon) or @peek() is :caption(_) { return @read_issue(cited) }

  // A bare number after an issue is another issue, as in "v.12:no.1-2, 4".
  if not has_caption and context is some(previous) and previous.number is not none {
    return Citation { ..previous, number: span, years: cited.years }
  }

  // "v.12, no.3" is one issue, and not a volume and an issue.
  if @peek() == :comma and @peek(1) is :caption(_) {
    @at += 1
    return @read_issue(cited)
  }

  cited
}

fn Parser.read_issue(edit self, volume: Citation) -> Citation {
  var kind = Kind.regular
  if @peek() is :caption(captioned) {
    kind = captioned
    @at += 1
  }

  number: Span? = if kind == :regular or @peek() is :number(_) { @read_span() } else { none }
  Citation { volume: volume.volume, kind, number, years: @read_years() else volume.years }
}

fn Parser.read_span(edit self) -> Span {
  var span = Span.single(@read_number())
  while @eat(:slash) {
    problem = @problem("a combined number has to count upward")
    next = @read_number()
    if next <= span.last { fail problem }
    span = Span { first: span.first, last: next }
  }

  @largest_number = max(@largest_number, span.last)
  span
}

// Reads "(1950)", "(1950/51)" or "(1950-1989)", if that comes next.
fn Parser.read_years(edit self) -> Span? {
  if @peek() != :open or @peek(1) is not :number(_) { return none }
  problem = @problem("expected years, such as (1950) or (1950-1989)")
  @at += 1
  first = @read_number()
  last = if @eat(:dash) or @eat(:slash) { @read_number() } else { first }
  if not @eat(:close) { fail problem }
  numbering.years_between(first, last) else fail problem
}

fn Parser.read_number(edit self) -> Number {
  :number(number) = @peek() else fail @problem("expected a number")
  @at += 1
  number
}

fn Parser.is_citation_at(self, ahead: Size) -> Bool {
  @peek(ahead) is :number(_) | :volume | :caption(_)
}

fn Parser.peek(self, ahead: Size = 0) -> Word { @tokens.get(@at + ahead)?.word else :end }

fn Parser.eat(edit self, word: Word) -> Bool {
  if @peek() != word { return false }
  @at += 1
  true
}

fn Parser.problem(self, message: Str) -> Unreadable {
  Unreadable { at: @tokens[@at].start, message }
}
