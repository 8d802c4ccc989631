// Reads a holdings statement. README.md describes the notation, and this is its grammar:
//
//   list      = item { separator item }
//   separator = "," | "and" | ", and" | ";" | just a space before a word such as "lacking"
//   item      = remark | [ remark | "has" ] entry { trailer }
//   trailer   = "with supplements" | remark | "(" remark ")" | "(" list ")"
//   entry     = citation [ "-" [ citation ] ] | date [ "-" [ date ] ]
//
// A list in parentheses can't have another. This file reads lists and items. Its parts read
// citations and dates, decide what a remark covers, and refuse what has two readings.
part statement_citations, statement_dates, statement_reader, statement_refusals, statement_remarks

import ./calendar { Date, Period }
import ./entry { Citation, Entry, Stance }
import ./numbering { Kind, Number, Span }
import ./words { Token, Unreadable, Word }

type Parser {
  reader: Reader,
  entries: List<Entry> = [],
  items: List<Item> = [],  // one for each entry
  clause: Size = 0,
  delayed: List<DelayedRefusal> = [],
}

// A list that's being read. One in parentheses has its own, and leaves the outer one as it was.
data ListState {
  is_in_parentheses: Bool = false,
  has_applied_remark: Bool = false,  // it opens with a remark that's covered the group before it
  stance: Stance = :held,            // what its next entry gets
  follows_has: Bool = false,
  partial: PartialList? = none,
  previous: Size? = none,  // the entry that it goes on from
  group: List<Size> = [],  // the entries that a closing remark may cover
}

// What comes before an item. For the gap of "v.1-40 lacking v.12", that's only a space.
type Separator = start_of_list | comma | also | semicolon | space

// How one entry is written in its list. The first three fields are positions in the entries.
data Item {
  entry: Size,
  previous: Size? = none,     // the entry that it goes on from
  paired_with: Size? = none,  // as `Parser.first_of_pair` finds it
  separator: Separator = :start_of_list,
  lead: Token? = none,                  // a leading remark directly before it
  is_attached: Bool = false,            // first in a parenthesis, or after only a space
  is_subject_among_gaps: Bool = false,  // like v.9 in "lacking v.3, v.9 lacks no.3"
  first_token: Size = 0,
  end_token: Size = 0,  // the first after the entry and any "with supplements"
}

// Returns the comma or "and" before the entry, if it carries on a list with the same stance.
fn Item.joint(self) -> Separator? {
  starts_anew = @lead is not none or @is_subject_among_gaps
  if @separator is :comma | :also and not starts_anew { @separator } else { none }
}

pub fn parse(text: Str) -> List<Entry> {
  tokens = words.split(text)
  var parser = Parser { reader: Reader { text, tokens } }
  parser.read_list(ListState {})
  if parser.reader.peek() != :end {
    fail parser.reader.problem("expected a comma or a semicolon")
  }

  parser.check_statement()
  parser.entries
}

fn Parser.read_list(edit self, take list: ListState) {
  @read_item(edit list, :start_of_list)
  while @reader.read_separator() is some(separator) {
    if separator == :semicolon { @start_clause(edit list) }
    @read_item(edit list, separator)
  }
}

fn Parser.read_list_in_parentheses(edit self, has_applied_remark: Bool) {
  previous = @entries.size - 1
  @read_list(ListState { is_in_parentheses: true, has_applied_remark, previous })
}

fn Parser.start_clause(edit self, edit list: ListState) {
  @clause += 1
  if list.is_in_parentheses { return }
  list.stance = @stance_after_semicolon(list)
  list.follows_has = false
  list.partial = none
}

fn Parser.read_item(edit self, edit list: ListState, separator: Separator) {
  is_remark_applied = list.has_applied_remark and separator == :start_of_list
  if @reader.peek().stance() is some(remark) and not @reader.is_leading_remark() {
    if not is_remark_applied { @apply_lone_remark(remark) }
    return @reader.skip()
  }

  var item = Item {
    entry: @entries.size,
    previous: list.previous,
    separator,
    is_attached: separator == :space or list.is_in_parentheses and list.group.is_empty(),
  }

  @read_lead(edit list, edit item, is_remark_applied)
  @read_entry(edit list, edit item)
  @weigh_subject(item)
  @read_trailers(list, item)
  @check_gap_is_not_in_a_gap(item)
  if edit list.partial is some(partial) { @add_to_partial_list(edit partial, item.entry) }
}

// Sets the stance of the item's entry, and of those that carry on from it.
fn Parser.read_lead(edit self, edit list: ListState, edit item: Item, is_remark_applied: Bool) {
  if @reader.is_leading_remark() {
    item.lead = @reader.next_token()
    list.follows_has = @reader.peek() == :has
    list.stance = @read_leading_remark()
    is_partial = list.stance == :incomplete and not is_remark_applied
    list.partial = if is_partial { PartialList { start: item.entry } } else { none }
  } else if list.stance == :missing and @reader.is_volume_with_own_gap() {
    item.is_subject_among_gaps = true
    list.stance = :held
  }
}

// Reads a word such as "lacking" that sets the stance of the entries after it.
fn Parser.read_leading_remark(edit self) -> Stance {
  previous = @entries.last()
  stance: Stance = match @reader.peek().stance() {
    some(remark) => remark
    _ if previous?.stance == :incomplete => :clearly_held
    _ if previous?.stance.is_claim == true =>
      fail @reader.problem("\"has\" has to follow a gap or an incomplete volume")
    else => :held
  }

  @reader.skip()
  _ = @reader.eat(:colon)
  if previous is some(last)
      and (last.is_in_one_volume() or last.is_in_one_year())
      and @reader.is_bare_number() {
    fail @reader.problem("write v. or no. before this number, since it could be either")
  }

  stance
}

fn Parser.read_entry(edit self, edit list: ListState, edit item: Item) {
  if not @joins_group(item) { list.group.clear() }
  list.group.push(item.entry)
  list.previous = item.entry

  context = @context_of(item)
  @check_before_entry(item, context, list.is_in_parentheses)
  item.first_token = @reader.at
  it = @reader.read_entry(list.stance, context)
  @entries.push(Entry { ..it, follows_has: list.follows_has, clause: @clause })
  item.end_token = @reader.look_past_supplements().at
  item.paired_with = @first_of_pair(item)
  @items.push(item)
  @check_after_entry(item)
}

// Returns the citation that an entry takes its volume from, if it gives none.
fn Parser.context_of(self, item: Item) -> Citation? {
  last = @entries[try item.previous]
  if item.joint() is not none and last.to.number is not none and not last.is_open { return last.to }
  if last.is_in_one_volume() { Citation { volume: last.to.volume } } else { none }
}

fn Parser.read_trailers(edit self, list: ListState, item: Item) {
  loop {
    while @reader.eat(:with_supplements) {
      @check_with_supplements(item)
      @entries[item.entry].has_supplements = true
    }

    closing = @reader.read_closing_remark()
    if closing?.has_word_for_missing == true { @entries[item.entry].is_closed_by_missing = true }
    has_list = not list.is_in_parentheses and @reader.peek() == :open
    opening = if has_list { @peek_opening_remark(list.group, closing?.stance) } else { none }
    if (opening else closing?.stance) is some(remark) { @apply_closing_remark(list.group, remark) }
    if has_list {
      @reader.skip()
      @read_list_in_parentheses(has_applied_remark: opening is not none)
      if not @reader.eat(:close) { fail @reader.problem("expected a closing parenthesis") }
    } else if closing is none {
      return
    }
  }
}

// Returns none at the end of a list.
fn Reader.read_separator(edit self) -> Separator? {
  has_comma = @eat(:comma)
  if @eat(:also) { return :also }
  if has_comma { return :comma }

  // "v.1-40 lacking v.12" is clear, but "v.12 incomplete v.13" could be about either volume.
  if @is_leading_remark() and @peek() is :remark(:missing) | :except | :has { return :space }
  if @eat(:semicolon) and @peek() != :end { :semicolon } else { none }
}

fn Reader.is_leading_remark(self, ahead: Size = 0) -> Bool {
  (@peek(ahead).stance() is not none or @peek(ahead) == :has)
    and @is_citation_at(ahead + if @peek(ahead + 1) == :colon { 2 } else { 1 })
}

data ClosingRemark { stance: Stance, has_word_for_missing: Bool }

// Remarks that stand together are one remark. "Scattered issues missing" and "missing?" name no
// gap.
fn Reader.read_closing_remark(edit self) -> ClosingRemark? {
  stance = try @read_trailing_remark()
  var remark = ClosingRemark { stance, has_word_for_missing: stance == :missing }
  while @read_trailing_remark() is some(next) {
    if next == :missing { remark.has_word_for_missing = true } else { remark.stance = next }
  }

  remark
}

fn Reader.peek_trailing_remark(self) -> Stance? {
  if @peek() == :open and @peek(2) == :close { return @peek(1).stance() }
  if @is_leading_remark() { none } else { @peek().stance() }
}

fn Reader.read_trailing_remark(edit self) -> Stance? {
  remark = try @peek_trailing_remark()
  if @peek() == :open {
    @skip(3)
    return remark
  }

  if @last_token().word == :dash { fail @problem("expected the end of the range") }
  @skip()
  remark
}

fn Parser.offset_of(self, item: Item) -> Size { @reader.tokens[item.first_token].start }

fn Parser.starts_with_caption(self, item: Item) -> Bool {
  @reader.tokens[item.first_token].word is :caption(_)
}
