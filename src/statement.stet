// Reads a holdings statement. README.md describes the notation.
part statement_citations, statement_dates, statement_reader, statement_refusals, statement_remarks

import ./calendar { Date, Period }
import ./entry { Citation, Entry, Stance }
import ./numbering { Kind, Number, Span }
import ./words { Token, Unreadable, Word }

type Parser {
  reader: Reader,
  entries: List<Entry> = [],
  items: List<Item> = [],  // one for each entry
  clause: Size = 0,
  delayed: List<DelayedRefusal> = [],
}

// What comes before an item. For the gap of "v.1-40 lacking v.12", that's only a space.
type Separator = start_of_list | comma | also | semicolon | space

// How one entry is written in its list. The first three fields are positions in the entries.
data Item {
  entry: Size,
  previous: Size? = none,     // the entry that it goes on from
  paired_with: Size? = none,  // as `Parser.first_of_pair` finds it
  separator: Separator = :start_of_list,
  lead: Token? = none,                  // a leading remark directly before it
  is_attached: Bool = false,            // first in a parenthesis, or after only a space
  is_subject_among_gaps: Bool = false,  // like v.9 in "lacking v.3, v.9 lacks no.3"
  first_token: Size = 0,
  next_token: Size = 0,  // the first after the entry and any "with supplements"
}

// Returns the comma or "and" before the entry, if it carries on a list with the same stance.
fn Item.joint(self) -> Separator? {
  starts_anew = @lead is not none or @is_subject_among_gaps
  if @separator is :comma | :also and not starts_anew { @separator } else { none }
}

pub fn parse(text: Str) -> List<Entry> {
  tokens = words.split(text)
  var parser = Parser { reader: Reader { text, tokens } }
  parser.read_list(is_in_parentheses: false)
  if parser.reader.peek() != :end {
    fail parser.reader.problem("expected a comma or a semicolon")
  }

  parser.check_statement()
  parser.entries
}

// Returns a parser that goes on from one holding, as if nothing had come before that.
fn Parser.after(subject: Entry, reader: Reader) -> Parser {
  Parser {
    reader: Reader { ..reader, precedent: Precedent {}.after(subject) },
    entries: [Entry { ..subject, stance: :held }],
    items: [Item { entry: 0 }],
  }
}

// If `skips_first_remark`, the list starts with a remark that's already been applied.
fn Parser.read_list(edit self, is_in_parentheses: Bool, skips_first_remark: Bool = false) {
  var stance = Stance.held, separator = Separator.start_of_list

  // The list goes on from the entry at `previous`, and a closing remark may cover those in `group`.
  // Neither is changed by a list in parentheses.
  var previous = Size.of(@entries.size - 1), group = List<Size>()
  var partial: PartialList? = none, follows_has = false
  loop {
    is_attached = separator == :space or is_in_parentheses and group.is_empty()
    var item = Item { entry: @entries.size, previous, separator, is_attached }
    is_applied = skips_first_remark and separator == :start_of_list
    if @reader.is_leading_remark() {
      item.lead = @reader.next_token()
      follows_has = @reader.peek() == :has
      stance = @read_leading_remark()
      partial = if stance == :incomplete and not is_applied {
        PartialList { start: @entries.size }
      } else {
        none
      }
    } else if stance == :missing and @reader.is_volume_with_own_gap() {
      item.is_subject_among_gaps = true
      stance = :held
    }

    if is_applied and item.lead is none {
      @reader.skip()
    } else if @reader.peek().stance() is some(remark) {
      @read_general_remark(remark)
    } else {
      if not @joins_group(item) { group.clear() }
      group.push(item.entry)
      previous = item.entry
      @read_entry(edit item, stance, is_in_parentheses)
      @entries[item.entry].follows_has = follows_has
      @weigh_subject(item)
      @read_trailing_remarks(group, is_in_parentheses)
      @check_gap_is_not_in_a_gap(item)
      if edit partial is some(list) { @add_to_partial_list(edit list, item.entry) }
    }

    separator = @reader.read_separator() else return
    if separator != :semicolon { continue }
    @clause += 1

    // "v.1-10, lacking v.3; v.12-20" goes back to holdings, but "lacking v.3; v.7" never had any.
    if is_in_parentheses { continue }
    if @has_listed_holdings() {
      stance = :held
    } else if @end_of_vague_holdings(partial) is some(end) and @leaves_vague_holdings(end) {
      if stance != :held { @check_number_is_outside_dates(end) }
      stance = :held
    }

    partial = none
    follows_has = false
  }
}

// Returns none at the end of a list.
fn Reader.read_separator(edit self) -> Separator? {
  has_comma = @eat(:comma)
  if @eat(:also) { return :also }
  if has_comma { return :comma }

  // "v.1-40 lacking v.12" is clear, but "v.12 incomplete v.13" could be about either volume.
  if @is_leading_remark() and @peek() is :remark(:missing) | :except | :has { return :space }
  if @eat(:semicolon) and @peek() != :end { :semicolon } else { none }
}

fn Reader.is_leading_remark(self, ahead: Size = 0) -> Bool {
  (@peek(ahead).stance() is not none or @peek(ahead) == :has)
    and @is_citation_at(ahead + if @peek(ahead + 1) == :colon { 2 } else { 1 })
}

// Reads a word such as "lacking" that sets the stance of the entries after it.
fn Parser.read_leading_remark(edit self) -> Stance {
  previous = @entries.last()
  stance: Stance = match @reader.peek().stance() {
    some(remark) => remark
    _ if previous?.stance == :incomplete => :confirmed
    _ if previous?.stance.is_claim == true =>
      fail @reader.problem("\"has\" has to follow a gap or an incomplete volume")
    else => :held
  }

  @reader.skip()
  _ = @reader.eat(:colon)
  if previous is some(last)
      and (last.is_in_one_volume() or last.is_in_one_year())
      and @reader.is_bare_number() {
    fail @reader.problem("write v. or no. before this number, since it could be either")
  }

  stance
}

// Reads a remark that stands alone, as in "v.1-10, v.15-20; incomplete", and covers every claim.
fn Parser.read_general_remark(edit self, remark: Stance) {
  if remark == :missing or not @entries.any(it => it.stance.is_claim) {
    fail @reader.problem("say which volumes this is about")
  }

  @cover_claims_before(@entries.size, remark)
  @reader.skip()
}

fn Parser.read_trailing_remarks(edit self, group: [Size], is_in_parentheses: Bool) {
  last = @entries.size - 1
  loop {
    if @reader.eat(:with_supplements) {
      if @entries[last].from.kind == :supplement {
        fail @reader.problem("this is a supplement already")
      }

      if @reader.peek_trailing_remark() == :missing {
        fail @reader.problem(
          "this may be about just the supplements, so write 'lacking' and then what's missing"
        )
      }

      @entries[last].has_supplements = true
      continue
    }

    (first_token, closing) = (@reader.at, @reader.read_joined_remarks())
    if @reader.tokens[first_token..@reader.at].any(token => token.word.stance() == :missing) {
      @entries[last].is_closed_by_missing = true
    }

    opening = if is_in_parentheses { none } else { @peek_opening_remark(group, closing) }
    if (opening else closing) is some(remark) {
      @entries[last].has_closing_remark = true
      covered = @covered_by_remark(group)
      if remark == :missing { @check_no_run_may_be_among(covered) }
      for at in covered { @entries[at].stance = remark }
    }

    if not is_in_parentheses and @reader.eat(:open) {
      @read_list(is_in_parentheses: true, skips_first_remark: opening is not none)
      if not @reader.eat(:close) { fail @reader.problem("expected a closing parenthesis") }
    } else if closing is none {
      return
    }
  }
}

// Remarks that stand together are one remark. "Scattered issues missing" and "missing?" name no
// gap.
fn Reader.read_joined_remarks(edit self) -> Stance? {
  var stance = try @read_trailing_remark()
  while @read_trailing_remark() is some(next) {
    if next != :missing { stance = next }
  }

  stance
}

fn Reader.peek_trailing_remark(self) -> Stance? {
  if @peek() == :open and @peek(2) == :close { return @peek(1).stance() }
  if @is_leading_remark() { none } else { @peek().stance() }
}

fn Reader.read_trailing_remark(edit self) -> Stance? {
  remark = try @peek_trailing_remark()
  if @peek() == :open {
    @skip(3)
    return remark
  }

  if @last_token().word == :dash { fail @problem("expected the end of the range") }
  @skip()
  remark
}

// Returns the citation that an entry takes its volume from, if it gives none.
fn Parser.context_of(self, item: Item) -> Citation? {
  last = @entries[try item.previous]
  if item.joint() is not none and last.to.number is not none and not last.is_open { return last.to }
  if last.is_in_one_volume() { Citation { volume: last.to.volume } } else { none }
}

fn Parser.read_entry(edit self, edit item: Item, stance: Stance, is_in_parentheses: Bool) {
  context = @context_of(item)
  @check_before_entry(item, context, is_in_parentheses)
  item.first_token = @reader.at
  it = @reader.read_entry(stance, context)
  @entries.push(Entry { ..it, clause: @clause })
  item.next_token = @reader.look_past_supplements().at
  item.paired_with = @first_of_pair(item)
  @items.push(item)
  @check_after_entry(item)
}

fn Parser.offset_of(self, item: Item) -> Size { @reader.tokens[item.first_token].start }

fn Parser.starts_with_caption(self, item: Item) -> Bool {
  @reader.tokens[item.first_token].word is :caption(_)
}
