// Decides which entries a remark such as "lacking" or "incomplete" covers.
part of statement

// A remark that leads a part of the entry before it says something of that entry too. The part is
// an issue with no volume, as in "v.5 lacks no.2", or one of the two is a date, as in
// "v.5 lacks Apr. 1954".
fn Parser.weigh_subject(edit self, item: Item) {
  if item.lead is none { return }
  position = item.previous else return
  subject = @entries[position]
  part = @entries[item.entry]
  is_subject = @starts_with_caption(item) and subject.to.number is none
    or item.is_attached and subject.is_subject_of(part)
  if not is_subject or not subject.stance.is_claim { return }
  match part.stance {
    // In "v.1-40 (v.12 lacks no.3)", v.12 is only there to say where the gap is.
    :missing => @entries[position].stance = :clearly_held
    // "v.12 (partial: no.1-2)" may mean that these are all there is of v.12.
    :incomplete if part.from.kind == :regular and subject.from.kind == :regular =>
      @entries[position].stance = :incomplete
    else => {}
  }
}

// Whether words like "v.9 lacks no.3" come next, in which v.9 isn't a gap itself.
fn Reader.is_volume_with_own_gap(self) -> Bool {
  if @peek() is not :volume | :number(_) { return false }
  var ahead = @look_ahead()
  subject = ahead.read_place(none)
  if subject.names_months() or not subject.from.is_whole_volume() { return false }
  if not ahead.is_leading_remark() or not ahead.eat(:remark(:missing)) { return false }
  _ = ahead.eat(:colon)
  gap = ahead.read_place(subject.to)
  if subject.is_by_date or gap.is_by_date { return subject.is_subject_of(gap) }
  gap.from.volume.overlaps(subject.from.volume)
    and (not gap.from.is_whole_volume() or subject.takes_in_more_than(gap))
}

// "v.1-10, lacking v.3; v.12-20" goes back to holdings, but "lacking v.3; v.7" never had any.
fn Parser.stance_after_semicolon(edit self, list: ListState) -> Stance {
  if @has_listed_holdings() { return :held }
  end = @end_of_vague_holdings(list.partial) else return list.stance
  if not @leaves_vague_holdings(end) { return list.stance }
  if list.stance != :held { @check_number_is_outside_dates(end) }
  :held
}

fn Parser.has_listed_holdings(self) -> Bool {
  @items.any(item => @entries[item.entry].stance.is_claim and not item.is_subject_among_gaps)
}

// Returns how many entries the vague holdings are among, or none if the statement only lists gaps
// or doubts.
fn Parser.end_of_vague_holdings(self, partial: PartialList?) -> Size? {
  if partial is some(list) and list.has_covered_claims { return list.start }
  if @reader.tokens[0].word is not :volume | :number(_) | :month(_)
      or @entries[0].stance == :missing {
    return none
  }

  @entries.size
}

// After "v.1-5 incomplete, lacking v.3;", v.4 would be another gap, but v.7 is a new holding.
fn Parser.leaves_vague_holdings(self, end: Size) -> Bool {
  if @reader.peek_period() is some(dates) {
    return not @entries[..end].any(it => it.stance != :missing and it.has_years(dates.from.years))
  }

  :number(next) = @reader.peek(if @reader.peek() == :volume { 1 } else { 0 }) else return false
  not @entries[..end].any(it => it.stance != :missing and it.has_volume(next))
}

// Whether a remark after the next entry would also cover the previous one. It does in
// "v.3, 7 and v.9 incomplete", but not in "v.3, v.7 incomplete" or "v.1-40, 12 incomplete".
fn Parser.joins_group(self, item: Item) -> Bool {
  if item.joint() != :comma { return item.joint() == :also }
  last = @entries[item.previous else return false]
  if @reader.peek_period(last.to) is some(dates) {
    is_step_back = last.breadth() == :volume
      and last.years() is some(years)
      and dates.from.years.last <= years.last
    return last.is_in_one_year() and not is_step_back
  }

  steps_back =
    last.to.number is none and @reader.peek() is :number(next) and next <= last.to.volume.last
  @reader.peek() != :volume and last.is_in_one_volume() and not steps_back
}

// The remark follows the group's last entry.
fn Parser.apply_closing_remark(edit self, group: [Size], remark: Stance) {
  @entries[group[group.size - 1]].has_closing_remark = true
  covered = @covered_by_remark(group)
  if remark == :missing { @check_no_run_may_be_among(covered) }
  for at in covered { @entries[at].stance = remark }
}

// Returns the entries of a group that a remark after it is about.
fn Parser.covered_by_remark(self, group: [Size]) -> List<Size> {
  group[@reach_of_remark(group)..].filter(at => at == group.last() or @entries[at].stance.is_claim)
}

// Returns how far into a group a remark after its last entry starts to apply. In
// "v.12 no.1-4, no.3 missing", no.1-4 is the run that the gap is in, so the remark stops there.
fn Parser.reach_of_remark(self, group: [Size]) -> Size {
  for place, at in reverse group {
    if group[place + 1..].any(later => @entries[at].takes_in_more_than(@entries[later])) {
      return place + 1
    }
  }

  0
}

// A remark that stands alone, as in "v.1-10, v.15-20; incomplete", covers every claim.
fn Parser.apply_lone_remark(edit self, remark: Stance) {
  if remark == :missing or not @entries.any(it => it.stance.is_claim) {
    fail @reader.problem("say which volumes this is about")
  }

  @cover_claims_before(@entries.size, remark)
}

fn Parser.cover_claims_before(edit self, end: Size, remark: Stance) {
  @check_before_covering_claims()
  for edit it in @entries[..end] {
    if it.stance.is_claim { it.stance = remark }
  }
}

// What's been read of a list that a word for "incomplete" heads. `start` is its first entry.
data PartialList {
  start: Size,
  has_issue: Bool = false,
  meets_holdings: Bool = false,
  has_covered_claims: Bool = false,
}

fn PartialList.add(edit self, listed: Entry, entries: [Entry]) {
  @has_issue = @has_issue or listed.citations().any(cited => cited.is_issue_or_month())
  @meets_holdings =
    @meets_holdings or entries[..@start].any(it => it.stance != :missing and it.may_overlap(listed))
}

// The list of "v.10-12, scattered issues: v.10 no.1" may be all that the library has of that run,
// so its word also covers what it would if it stood alone.
fn PartialList.is_about_holdings(self) -> Bool { @has_issue and @meets_holdings }

fn Parser.add_to_partial_list(edit self, edit list: PartialList, position: Size) {
  list.add(@entries[position], @entries)
  if list.is_about_holdings() and @entries[..list.start].any(it => it.stance.is_claim) {
    @cover_claims_before(list.start, :incomplete)
    list.has_covered_claims = true
  }
}

// Returns the remark that opens the next parenthesis, if it's about just the group before. It is in
// "v.1-10, v.12 (incomplete, has no.1)", but not if the parenthesis names another volume outside
// the remark's own list. `closing` is any remark between the group and the parenthesis.
fn Parser.peek_opening_remark(self, group: [Size], closing: Stance?) -> Stance? {
  (remark, heads_list) = (try @reader.peek(1).stance(), @reader.is_leading_remark(1))
  if remark == :missing or heads_list and remark != :incomplete { return none }

  // Only parsing the parenthesis can show which of its numbers are volumes.
  var ahead = Parser.after(@entries[@entries.size - 1], @reader.look_ahead(1))
  ahead.read_list_in_parentheses(has_applied_remark: false)

  // The remark's own list starts at entry 1, and ends where another remark leads one.
  next_list = ahead.items.find_where(item => item.entry > 1 and item.lead is not none)
  list_end = if heads_list { next_list else ahead.entries.size } else { 1 }
  var list = PartialList { start: @entries.size }

  // The v.9 of "v.9 missing (partial: no.3)" is no holding.
  if closing == :missing { list.start = @covered_by_remark(group)[0] }
  for it in ahead.entries[1..list_end] { list.add(it, @entries) }
  if heads_list and not list.is_about_holdings() { return none }

  subjects = @covered_by_remark(group).map(at => @entries[at])
  if ahead.entries[list_end..].all(it => is_among(it, subjects)) { remark } else { none }
}

// Returns a parser that goes on from one holding, as if nothing had come before that.
fn Parser.after(subject: Entry, reader: Reader) -> Parser {
  Parser {
    reader: Reader { ..reader, precedent: Precedent {}.after(subject) },
    entries: [Entry { ..subject, stance: :held }],
    items: [Item { entry: 0 }],
  }
}

// Whether each volume or year that the entry names or counts through is in one of the subjects.
fn is_among(it: Entry, subjects: [Entry]) -> Bool {
  if it.years() is some(years) {
    return every year in years.first..=years.last {
      subjects.any(subject => subject.has_years(Span.single(year)))
    }
  }

  every volume in it.from.volume.first..=it.to.volume.last {
    subjects.any(subject => subject.has_volume(volume))
  }
}
