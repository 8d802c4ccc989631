// Refuses what follows the grammar, but could be read in two ways.
part of statement

// An entry that's unreadable if it ends up with this stance, as the last in "v.12; no.3" is if it's
// held. Its remark may come several entries later, so this is settled at the end.
data DelayedRefusal {
  entry: Size,
  stance: Stance,
  problem: Unreadable,
  needs_own_remark: Bool = false,  // if so, a remark that covers every claim doesn't lift it
}

fn DelayedRefusal.stands(self, entries: [Entry]) -> Bool { entries[@entry].stance == @stance }

fn Parser.check_statement(self) {
  @check_holdings_are_given_one_way()

  // Only one refusal is reported, and those that need their own remark come last.
  standing = @delayed.filter(it => it.stands(@entries))
  if standing.first_where(it => not it.needs_own_remark) is some(it) { fail it.problem }
  if standing.first() is some(it) { fail it.problem }
}

// Finds the faults that a remark would hide by covering every claim.
fn Parser.check_before_covering_claims(self) {
  @check_holdings_are_given_one_way()
  for it in @delayed {
    if it.needs_own_remark and it.stands(@entries) { fail it.problem }
  }
}

// Refuses the next entry, unless a remark turns out to be about it.
fn Parser.refuse_as_holding(edit self, message: Str) {
  problem = @reader.problem(message)
  @delayed.push(DelayedRefusal { entry: @entries.size, stance: :held, problem })
}

// Refuses the last entry if it's a gap, or if a later remark makes it one.
fn Parser.refuse_as_gap(edit self, at: Size, message: Str) {
  (last, problem) = (@entries.size - 1, Unreadable { at, message })
  if @entries[last].stance == :missing { fail problem }
  @delayed.push(DelayedRefusal { entry: last, stance: :missing, problem })
}

// Only the first fault is reported, so the order of these checks decides a statement's message.
fn Parser.check_before_entry(edit self, item: Item, context: Citation?, is_in_parentheses: Bool) {
  @check_year_is_not_after_an_issue(item)
  follows_issue = context?.number is not none
  if not follows_issue { @check_number_is_not_a_short_year() }

  // The library may have the issue of "v.12 (no.3)" or "v.12; no.3", or lack it.
  if is_in_parentheses or @reader.peek() == :caption(:regular) and not follows_issue {
    @refuse_as_holding("say whether the library has this or is lacking it")
  }
}

// The item's entry is the last, and no remark after it has been read yet.
fn Parser.check_after_entry(edit self, item: Item) {
  @check_gap_is_not_after_a_pair(item)
  @check_gap_has_one_reading(item)
  if @follows_lacking_issue(item) { @check_number_is_a_volume(item) }
  if @entries[item.entry].stance != :missing { return }
  @check_gap_is_not_called_incomplete(item)
  lead = item.lead else return
  if item.separator == :space { @check_gap_is_in_previous(lead.start) }
  if lead.word == :except { @check_exception_is_a_gap(lead.start) }
}

// In "v.1-5, 7-12, 1950-1961", the dates may only describe the volumes.
fn Parser.check_holdings_are_given_one_way(self) {
  if not @entries.any(it => it.stance == :held and it.is_by_date) { return }
  if @entries.any(it => it.stance == :held and not it.is_by_date) {
    fail Unreadable {
      at: 0,
      message: "list the holdings by number or by date, and put dates that describe volumes in parentheses",
    }
  }
}

// After "1950-1954 incomplete, lacking 1952;", nothing says whether v.4 no.1 is another gap. The
// holdings are the entries before `end`.
fn Parser.check_number_is_outside_dates(edit self, end: Size) {
  if @reader.is_date_at(0, none)
      or not @entries[..end].any(it => it.is_by_date and it.stance != :missing) {
    return
  }

  @refuse_as_holding("write 'has' or 'lacking' before this, since it may be within those dates")
}

// In "lacking v.3 no.2, 1952", the year may be that issue's, or another gap.
fn Parser.check_year_is_not_after_an_issue(self, item: Item) {
  if item.joint() != :comma { return }
  end = @entries[item.previous else return].to
  is_year =
    @reader.peek() is :number(_) and @reader.is_date_at(0, end) and not @reader.is_year_of_month(0)
  if is_year and not end.is_whole_volume() {
    fail @reader.problem(
      "put this in parentheses if it's the issue's year, or else write 'and' in place of the comma"
    )
  }
}

// The 57 of "lacking 1955, 57" or "1950-1961, lacking 57" is probably no volume.
fn Parser.check_number_is_not_a_short_year(self) {
  :number(number) = @reader.peek() else return
  if not @reader.is_two_digits()
      or not @reader.is_bare_number() and not @reader.is_year_of_month(0) {
    return
  }

  for years in @entries.filter_map(it => it.years()) {
    meant = numbering.years_between(years.first, number) else continue
    if meant.last / 100 <= years.last / 100 {
      fail @reader.problem("write this year in full, or v. before it if it's a volume")
    }
  }
}

// "v.1-12, no.3" is a range that ends at an issue, but in "v.1-12, no.3 missing" that may be a gap.
fn Reader.check_end_is_not_a_gap(self, first_token: Size) {
  comma = @comma_since(first_token) else return
  var ahead = 0
  while @peek(ahead) is :number(_)
        | :caption(_)
        | :dash
        | :slash
        | :comma
        | :also
        | :open
        | :close
        | :month(_)
        | :season
      or @peek(ahead) == :colon and @peek(ahead + 1) is :month(_) | :season {
    ahead += 1
  }

  if @peek(ahead) == :remark(:missing) and not @is_leading_remark(ahead) {
    fail Unreadable { at: comma, message: "say which volume this is in" }
  }
}

// In "v.5 and v.9 lacking no.2", v.5 may lack its no.2 as well.
fn Parser.check_gap_is_not_after_a_pair(edit self, item: Item) {
  advice =
    "this could be in either volume, so write 'lacking' and then each missing issue with its volume"
  if @gives_no_volume(item) {
    if item.paired_with is not none { @refuse_as_gap(@offset_of(item), advice) }
  } else if @is_joined_to_volume(item) and @entries[item.entry].is_in_one_volume() {
    // "v.9, no.2" is read as one entry, but in "v.5 and v.9, no.2 missing" it may be two.
    if @reader.comma_since(item.first_token) is some(comma) { @refuse_as_gap(comma, advice) }
  }
}

// For the v.9 of "v.5 and v.9", and each entry that takes its volume, returns the position of v.5.
fn Parser.first_of_pair(self, item: Item) -> Size? {
  (previous, is_joined) = (try item.previous, @is_joined_to_volume(item))
  it = @entries[item.entry]
  if not @gives_no_volume(item) {
    return if is_joined and it.claims_one_volume() { previous } else { none }
  }

  // "v.9 and v.10 and suppl.1 missing" is a list of three.
  first = try @items[previous].paired_with
  is_third = is_joined and not @entries[previous].takes_in(it)
  if is_third or not @entries[first].stance.is_claim { none } else { first }
}

// Whether "and" joins the entry to one whole, claimed volume that has no list in parentheses.
fn Parser.is_joined_to_volume(self, item: Item) -> Bool {
  item.joint() == :also
    and item.previous is some(previous)
    and previous == item.entry - 1
    and @entries[previous].claims_one_volume()
}

// Whether the entry took its volume from the one before.
fn Parser.gives_no_volume(self, item: Item) -> Bool {
  @starts_with_caption(item) or @entries[item.entry].from.is_number_bare
}

fn Parser.check_gap_has_one_reading(edit self, item: Item) {
  it = @entries[item.entry]

  // "v.5 lacks no.3-" may run to the end of v.5, or of the journal.
  if it.is_open and @gives_no_volume(item) {
    return @refuse_as_gap(
      @offset_of(item),
      "write the number that this ends at, or its volume before it if all later volumes are lacking too",
    )
  }

  // "Lacking v.10, suppl.1" may be one gap or two.
  if it.from.kind == :supplement and @reader.comma_since(item.first_token) is some(comma) {
    @refuse_as_gap(
      comma,
      "write 'and' in place of the comma if the volume is lacking too, or else leave the comma out",
    )
  }
}

// Whether there's just a semicolon between the entry and a lacking issue or supplement.
fn Parser.follows_lacking_issue(self, item: Item) -> Bool {
  if item.separator != :semicolon { return false }
  before = @items[item.entry - 1]
  gap = @entries[before.entry]
  before.end_token + 1 == item.first_token
    and gap.stance == :missing
    and not gap.is_open
    and not gap.to.is_whole_volume()
}

// The 3 of "v.5 lacks no.1; 3" may be v.5's no.3. It isn't if a remark turns out to be about it.
fn Parser.check_number_is_a_volume(edit self, item: Item) {
  it = @entries[item.entry]
  is_bare = it.from.is_volume_bare and it.from.is_whole_volume() and it.to.is_whole_volume()
  has_remark = @reader.look_past_supplements().peek() is :remark(_) | :except | :open
  if not is_bare or has_remark { return }
  is_later_volume = @entries[..item.entry].all(named => {
    named.is_by_date or max(named.from.volume.last, named.to.volume.last) < it.from.volume.first
  })

  if is_later_volume { return }
  problem = Unreadable {
    at: @offset_of(item),
    message: "write v. before this number if it's a volume, or join it to the lacking issues with a comma",
  }

  @delayed.push(DelayedRefusal {
    entry: item.entry,
    stance: it.stance,
    problem,
    needs_own_remark: true,
  })
}

// The last words of "v.1-12 except v.3 no.2 with gaps" could be about no.2, v.3 or v.1-12.
fn Parser.check_gap_is_not_called_incomplete(self, item: Item) {
  gap = @entries[item.entry]
  if gap.is_open or gap.to.is_whole_volume() and not gap.to.is_issue_or_month() { return }
  ahead = @reader.look_past_supplements()
  if ahead.peek(if ahead.peek() == :open { 1 } else { 0 }) == :remark(:incomplete) {
    fail ahead.problem(
      "this follows a gap, so write ', incomplete' if all of the holdings are, or else give what's incomplete a row of its own"
    )
  }
}

// In "v.12 missing v.13-20" the gap can't be in v.12, so v.12 may be the one that's missing.
fn Parser.check_gap_is_in_previous(self, at: Size) {
  [.., previous, gap] = @entries else panic("an entry comes before an unseparated remark")
  is_outside = if previous.is_by_date or gap.is_by_date {
    gap.is_broader_than(previous) or starts_after_dates(gap, previous)
  } else {
    gap.from.volume.first > previous.to.volume.last
  }

  if not previous.is_open and is_outside {
    fail Unreadable { at, message: "write a comma before or after this word" }
  }
}

fn starts_after_dates(gap: Entry, previous: Entry) -> Bool {
  if not gap.is_by_date or not previous.is_by_date { return false }
  (some(start), some(end)) = (gap.from.dates?.from, previous.to.dates?.to) else return false
  start.first_month() > end.last_month()
    or end.years.is_combined() and start.years.last > end.years.last
}

// In "lacking v.5 except no.1" and "v.3-5 incomplete except v.4", the library probably has it.
fn Parser.check_exception_is_a_gap(self, at: Size) {
  [.., previous, exception] = @entries else return
  lacks_volume = previous.stance == :missing
    and previous.from.kind == :regular
    and not previous.names_issues()
    and not previous.names_months()
  if lacks_volume and (not exception.from.is_whole_volume() or exception.names_months()) {
    fail Unreadable {
      at,
      message: "this follows a lacking volume, so list just the issues that are lacking",
    }
  }

  start = if exception.is_by_date and exception.from.dates is some(dates) {
    Entry.by_date(:missing, "", dates)
  } else {
    Entry { stance: :missing, text: "", from: exception.from, to: exception.from }
  }

  if @entries[..@entries.size - 1].any(
    it => not it.stance.is_claim and (it.takes_in(start) or it.needs_history_for(start))
  ) {
    fail Unreadable { at, message: "this is an exception to a gap or a doubt, so list each apart" }
  }
}

// The words "with supplements" have just been read after the item's entry.
fn Parser.check_with_supplements(self, item: Item) {
  if @entries[item.entry].from.kind == :supplement {
    fail @reader.problem("this is a supplement already")
  }

  if @reader.peek_trailing_remark() == :missing {
    fail @reader.problem(
      "this may be about just the supplements, so write 'lacking' and then what's missing"
    )
  }
}

// In "lacking v.3, v.9 (lacks no.3)", the library probably has the rest of v.9.
fn Parser.check_gap_is_not_in_a_gap(self, item: Item) {
  [.., subject, gap] = @entries[..=item.entry] else return
  if subject.stance != :missing or gap.stance != :missing { return }
  has_own_remark = item.lead is not none or gap.has_closing_remark
  if not has_own_remark or not item.is_attached and not @starts_with_caption(item) { return }
  if subject.takes_in_more_than(gap) or subject.needs_history_for(gap) {
    fail Unreadable {
      at: item.lead?.start else @offset_of(item),
      message: "this is inside the gap before it, so list just the issues that are lacking",
    }
  }
}

// The remark of "v.1-12 and 1955 missing" isn't about v.1-12 if that's the run that the gap is in.
fn Parser.check_no_run_may_be_among(self, covered: [Size]) {
  if not covered.any(at => @entries[at].has_dates()) { return }
  for place, at in covered {
    if covered[place + 1..].any(later => @entries[at].may_be_run_of(@entries[later])) {
      fail Unreadable {
        at: @reader.last_token().start,
        message: "this may be about just the last entry, so write 'lacking' and then what's missing",
      }
    }
  }
}
