// Reads a holdings statement. README.md describes the notation.
part statement_citations, statement_dates, statement_reader, statement_refusals, statement_remarks

import ./calendar { Date, Period }
import ./entry { Citation, Entry, Stance }
import ./numbering { Kind, Number, Span }
import ./words { Token, Unreadable, Word }

type Parser {
  reader: Reader,
  entries: List<Entry> = [],
  clause: Size = 0,
  delayed: List<DelayedRefusal> = [],
  led_entries: List<Size> = [],            // those that directly follow a leading remark
  subjects_among_gaps: Set<Size> = Set(),  // entries like v.9 in "lacking v.3, v.9 lacks no.3"

  // For the v.9 of "v.5 and v.9", and each entry that takes its volume, the position of v.5.
  paired_with: Map<Size, Size> = Map(),

  // The token after the latest semicolon to follow a lacking issue.
  after_lacking_issue: Size? = none,
}

pub fn parse(text: Str) -> List<Entry> {
  tokens = words.split(text)
  var parser = Parser { reader: Reader { text, tokens } }
  parser.read_list(is_in_parentheses: false)
  if parser.reader.peek() != :end {
    fail parser.reader.problem("expected a comma or a semicolon")
  }

  parser.check_statement()
  parser.entries
}

// Returns a parser that goes on from one holding, as if nothing had come before that.
fn Parser.after(subject: Entry, reader: Reader) -> Parser {
  Parser {
    reader: Reader { ..reader, precedent: Precedent {}.after(subject) },
    entries: [Entry { ..subject, stance: :held }],
  }
}

// If `skips_first_remark`, the list starts with a remark that's already been applied.
fn Parser.read_list(edit self, is_in_parentheses: Bool, skips_first_remark: Bool = false) {
  var stance = Stance.held, joint = Joint.apart, is_unseparated = false

  // The list goes on from the entry at `previous`, and a closing remark may cover those in `group`.
  // Neither is changed by a list in parentheses.
  var previous = Size.of(@entries.size - 1), group = List<Size>()
  var partial: PartialList? = none, follows_has = false
  loop {
    start = @reader.offset()
    is_exception = @reader.peek() == :except
    is_led = @reader.is_leading_remark()
    is_attached = is_unseparated or is_in_parentheses and group.is_empty()
    is_applied = skips_first_remark and @reader.last_token().word == :open
    if is_led { follows_has = @reader.peek() == :has }
    if @read_leading_remark() is some(led) {
      if previous is some(subject) { @weigh_subject(subject, led) }
      stance = led
      joint = :apart
      partial = if led == :incomplete and not is_applied {
        PartialList { start: @entries.size }
      } else {
        none
      }
    } else if stance == :missing and @reader.is_volume_with_own_gap() {
      @subjects_among_gaps.add(@entries.size)
      stance = :held
      joint = :apart
    }

    if is_applied and not is_led {
      @reader.skip()
    } else if @reader.peek().stance() is some(remark) {
      @read_general_remark(remark)
    } else {
      if not @joins_group(previous, joint) { group.clear() }
      (at, first_token, shares_volume) = (@entries.size, @reader.at, @reader.peek() is :caption(_))
      group.push(at)
      if joint == :comma and previous is some(before) { @check_year_is_not_after_an_issue(before) }
      @add_entry(stance, @context_after(previous, joint), is_in_parentheses)
      @entries[at].follows_has = follows_has
      if previous is some(before) { @check_gap_is_not_after_a_pair(before, joint, first_token) }
      @check_gap_has_one_reading(first_token)
      if @after_lacking_issue == first_token { @check_number_is_a_volume(first_token) }
      if stance == :missing { @look_after_gap() }
      if is_led and is_attached and previous is some(before) { @weigh_subject_of_date(before) }
      previous = at
      if is_unseparated and stance == :missing { @check_gap_is_in_previous(start) }
      if is_exception { @check_exception_is_a_gap(start) }
      @read_trailing_remarks(group, is_in_parentheses)
      has_own_remark = is_led or @entries[at].has_closing_remark
      if has_own_remark and (is_attached or shares_volume) { @check_gap_is_not_in_a_gap(at, start) }
      if edit partial is some(list) { @add_to_partial_list(edit list, at) }
    }

    joint = @reader.read_joint()
    is_unseparated =
      joint == :apart and @reader.is_leading_remark() and @reader.may_lead_unseparated()
    if joint != :apart or is_unseparated { continue }
    if not @reader.eat(:semicolon) or @reader.peek() == :end { return }
    @clause += 1

    // "v.1-10, lacking v.3; v.12-20" goes back to holdings, but "lacking v.3; v.7" never had any.
    if is_in_parentheses { continue }
    if @has_listed_holdings() {
      stance = :held
    } else if @end_of_vague_holdings(partial) is some(end) and @leaves_vague_holdings(end) {
      if stance != :held { @check_number_is_outside_dates(end) }
      stance = :held
    }

    partial = none
    follows_has = false
  }
}

// How an entry is joined to the one before it.
type Joint = apart | comma | also

fn Reader.read_joint(edit self) -> Joint {
  has_comma = @eat(:comma)
  if @eat(:also) { :also } else if has_comma { :comma } else { :apart }
}

fn Reader.is_leading_remark(self, ahead: Size = 0) -> Bool {
  (@peek(ahead).stance() is not none or @peek(ahead) == :has)
    and @is_citation_at(ahead + if @peek(ahead + 1) == :colon { 2 } else { 1 })
}

// "v.1-40 lacking v.12" is clear, but "v.12 incomplete v.13" could be about either volume.
fn Reader.may_lead_unseparated(self) -> Bool { @peek() is :remark(:missing) | :except | :has }

// Reads a word such as "lacking" that sets the stance of the entries after it.
fn Parser.read_leading_remark(edit self) -> Stance? {
  if not @reader.is_leading_remark() { return none }
  previous = @entries.last()
  stance: Stance = match @reader.peek().stance() {
    some(remark) => remark
    _ if previous?.stance == :incomplete => :confirmed
    _ if previous?.stance.is_claim == true =>
      fail @reader.problem("\"has\" has to follow a gap or an incomplete volume")
    else => :held
  }

  @reader.skip()
  _ = @reader.eat(:colon)
  if previous is some(last)
      and (last.is_in_one_volume() or last.is_in_one_year())
      and @reader.is_bare_number() {
    fail @reader.problem("write v. or no. before this number, since it could be either")
  }

  @led_entries.push(@entries.size)
  stance
}

// Reads a remark that stands alone, as in "v.1-10, v.15-20; incomplete", and covers every claim.
fn Parser.read_general_remark(edit self, remark: Stance) {
  if remark == :missing or not @entries.any(it => it.stance.is_claim) {
    fail @reader.problem("say which volumes this is about")
  }

  @cover_claims_before(@entries.size, remark)
  @reader.skip()
}

fn Parser.read_trailing_remarks(edit self, group: [Size], is_in_parentheses: Bool) {
  last = @entries.size - 1
  loop {
    if @reader.eat(:with_supplements) {
      if @entries[last].from.kind == :supplement {
        fail @reader.problem("this is a supplement already")
      }

      if @reader.peek_trailing_remark() == :missing {
        fail @reader.problem(
          "this may be about just the supplements, so write 'lacking' and then what's missing"
        )
      }

      @entries[last].has_supplements = true
      continue
    }

    (first_token, closing) = (@reader.at, @reader.read_joined_remarks())
    if @reader.tokens[first_token..@reader.at].any(token => token.word.stance() == :missing) {
      @entries[last].is_closed_by_missing = true
    }

    opening = if is_in_parentheses { none } else { @peek_opening_remark(group, closing) }
    if (opening else closing) is some(remark) {
      @entries[last].has_closing_remark = true
      covered = @covered_by_remark(group)
      if remark == :missing { @check_no_run_may_be_among(covered) }
      for at in covered { @entries[at].stance = remark }
    }

    if not is_in_parentheses and @reader.eat(:open) {
      @read_list(is_in_parentheses: true, skips_first_remark: opening is not none)
      if not @reader.eat(:close) { fail @reader.problem("expected a closing parenthesis") }
    } else if closing is none {
      return
    }
  }
}

// Remarks that stand together are one remark. "Scattered issues missing" and "missing?" name no
// gap.
fn Reader.read_joined_remarks(edit self) -> Stance? {
  var stance = try @read_trailing_remark()
  while @read_trailing_remark() is some(next) {
    if next != :missing { stance = next }
  }

  stance
}

fn Reader.peek_trailing_remark(self) -> Stance? {
  if @peek() == :open and @peek(2) == :close { return @peek(1).stance() }
  if @is_leading_remark() { none } else { @peek().stance() }
}

fn Reader.read_trailing_remark(edit self) -> Stance? {
  remark = try @peek_trailing_remark()
  if @peek() == :open {
    @skip(3)
    return remark
  }

  if @last_token().word == :dash { fail @problem("expected the end of the range") }
  @skip()
  remark
}

// Returns the citation that the next one takes its volume from, if it gives none.
fn Parser.context_after(self, previous: Size?, joint: Joint) -> Citation? {
  last = @entries[try previous]
  if joint != :apart and last.to.number is not none and not last.is_open { return last.to }
  if last.is_in_one_volume() { Citation { volume: last.to.volume } } else { none }
}

fn Parser.add_entry(edit self, stance: Stance, context: Citation?, is_in_parentheses: Bool) {
  if is_in_parentheses or @reader.peek() == :caption(:regular) and context?.number is none {
    @refuse_as_holding("say whether the library has this or is lacking it")
  }

  if context?.number is none { @check_number_is_not_a_short_year() }
  it = @reader.read_entry(stance, context)
  @entries.push(Entry { ..it, clause: @clause })
}
