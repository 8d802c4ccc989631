// Refuses what follows the grammar, but could be read in two ways.
part of statement

// An entry that's unreadable if it ends up with this stance, as the last in "v.12; no.3" is if it's
// held. Its remark may come several entries later, so this is settled at the end.
data DelayedRefusal {
  entry: Size,
  stance: Stance,
  problem: Unreadable,
  needs_own_remark: Bool = false,  // if so, a remark that covers every claim doesn't lift it
}

fn DelayedRefusal.stands(self, entries: [Entry]) -> Bool { entries[@entry].stance == @stance }

fn Parser.check_statement(self) {
  @check_holdings_are_given_one_way()

  // Only one refusal is reported, and those that need their own remark come last.
  standing = @delayed.filter(it => it.stands(@entries))
  if standing.first_where(it => not it.needs_own_remark) is some(it) { fail it.problem }
  if standing.first() is some(it) { fail it.problem }
}

// Finds the faults that a remark would hide by covering every claim.
fn Parser.check_before_covering_claims(self) {
  @check_holdings_are_given_one_way()
  for it in @delayed {
    if it.needs_own_remark and it.stands(@entries) { fail it.problem }
  }
}

// Refuses the next entry, unless a remark turns out to be about it.
fn Parser.refuse_as_holding(edit self, message: Str) {
  problem = @reader.problem(message)
  @delayed.push(DelayedRefusal { entry: @entries.size, stance: :held, problem })
}

// Refuses the last entry if it's a gap, or if a later remark makes it one.
fn Parser.refuse_as_gap(edit self, at: Size, message: Str) {
  (last, problem) = (@entries.size - 1, Unreadable { at, message })
  if @entries[last].stance == :missing { fail problem }
  @delayed.push(DelayedRefusal { entry: last, stance: :missing, problem })
}

// In "v.1-5, 7-12, 1950-1961", the dates may only describe the volumes.
fn Parser.check_holdings_are_given_one_way(self) {
  if not @entries.any(it => it.stance == :held and it.is_by_date) { return }
  if @entries.any(it => it.stance == :held and not it.is_by_date) {
    fail Unreadable {
      at: 0,
      message: "list the holdings by number or by date, and put dates that describe volumes in parentheses",
    }
  }
}

// After "1950-1954 incomplete, lacking 1952;", nothing says whether v.4 no.1 is another gap. The
// holdings are the entries before `end`.
fn Parser.check_number_is_outside_dates(edit self, end: Size) {
  if @reader.is_date_at(0, none)
      or not @entries[..end].any(it => it.is_by_date and it.stance != :missing) {
    return
  }

  @refuse_as_holding("write 'has' or 'lacking' before this, since it may be within those dates")
}

// In "lacking v.3 no.2, 1952", the year may be that issue's, or another gap.
fn Parser.check_year_is_not_after_an_issue(self, previous: Size) {
  end = @entries[previous].to
  is_year =
    @reader.peek() is :number(_) and @reader.is_date_at(0, end) and not @reader.is_year_of_month(0)
  if is_year and not end.is_whole_volume() {
    fail @reader.problem(
      "put this in parentheses if it's the issue's year, or else write 'and' in place of the comma"
    )
  }
}

// The 57 of "lacking 1955, 57" or "1950-1961, lacking 57" is probably no volume.
fn Parser.check_number_is_not_a_short_year(self) {
  :number(number) = @reader.peek() else return
  if not @reader.is_two_digits()
      or not @reader.is_bare_number() and not @reader.is_year_of_month(0) {
    return
  }

  for years in @entries.filter_map(it => it.years()) {
    meant = numbering.years_between(years.first, number) else continue
    if meant.last / 100 <= years.last / 100 {
      fail @reader.problem("write this year in full, or v. before it if it's a volume")
    }
  }
}

// "v.1-12, no.3" is a range that ends at an issue, but in "v.1-12, no.3 missing" that may be a gap.
fn Reader.check_end_is_not_a_gap(self, first_token: Size) {
  comma = @comma_since(first_token) else return
  var ahead = 0
  while @peek(ahead) is :number(_)
        | :caption(_)
        | :dash
        | :slash
        | :comma
        | :also
        | :open
        | :close
        | :month(_)
        | :season
      or @peek(ahead) == :colon and @peek(ahead + 1) is :month(_) | :season {
    ahead += 1
  }

  if @peek(ahead) == :remark(:missing) and not @is_leading_remark(ahead) {
    fail Unreadable { at: comma, message: "say which volume this is in" }
  }
}

// In "v.5 and v.9 lacking no.2", v.5 may lack its no.2 as well.
fn Parser.check_gap_is_not_after_a_pair(
  edit self,
  previous: Size,
  joint: Joint,
  first_token: Size,
) {
  last = @entries.size - 1
  is_joined = joint == :also and previous == last - 1 and @entries[previous].claims_one_volume()
  advice =
    "this could be in either volume, so write 'lacking' and then each missing issue with its volume"
  if @gives_no_volume(first_token) {
    first = @paired_with.get(previous) else return

    // "v.9 and v.10 and suppl.1 missing" is a list of three.
    is_third = is_joined and not @entries[previous].takes_in(@entries[last])
    if is_third or not @entries[first].stance.is_claim { return }
    @paired_with[last] = first
    @refuse_as_gap(@reader.tokens[first_token].start, advice)
  } else if is_joined and @entries[last].claims_one_volume() {
    @paired_with[last] = previous
  } else if is_joined and @entries[last].is_in_one_volume() {
    // "v.9, no.2" is read as one entry, but in "v.5 and v.9, no.2 missing" it may be two.
    if @reader.comma_since(first_token) is some(comma) { @refuse_as_gap(comma, advice) }
  }
}

// Whether the last entry, which starts at `first_token`, took its volume from the one before.
fn Parser.gives_no_volume(self, first_token: Size) -> Bool {
  @reader.tokens[first_token].word is :caption(_) or @entries[@entries.size - 1].from.is_number_bare
}

// Checks the last entry, which starts at `first_token`.
fn Parser.check_gap_has_one_reading(edit self, first_token: Size) {
  it = @entries[@entries.size - 1]

  // "v.5 lacks no.3-" may run to the end of v.5, or of the journal.
  if it.is_open and @gives_no_volume(first_token) {
    return @refuse_as_gap(
      @reader.tokens[first_token].start,
      "write the number that this ends at, or its volume before it if all later volumes are lacking too",
    )
  }

  // "Lacking v.10, suppl.1" may be one gap or two.
  if it.from.kind == :supplement and @reader.comma_since(first_token) is some(comma) {
    @refuse_as_gap(
      comma,
      "write 'and' in place of the comma if the volume is lacking too, or else leave the comma out",
    )
  }
}

// The 3 of "v.5 lacks no.1; 3", which is the last entry, may be v.5's no.3. It isn't if a remark
// turns out to be about it.
fn Parser.check_number_is_a_volume(edit self, first_token: Size) {
  last = @entries.size - 1
  it = @entries[last]
  is_bare = it.from.is_volume_bare and it.from.is_whole_volume() and it.to.is_whole_volume()
  if not is_bare or @reader.peek(@reader.rest_of_entry()) is :remark(_) | :except | :open { return }
  if @entries[..last].all(named => {
    named.is_by_date or max(named.from.volume.last, named.to.volume.last) < it.from.volume.first
  }) {
    return
  }

  problem = Unreadable {
    at: @reader.tokens[first_token].start,
    message: "write v. before this number if it's a volume, or join it to the lacking issues with a comma",
  }

  @delayed.push(DelayedRefusal { entry: last, stance: it.stance, problem, needs_own_remark: true })
}

// Looks at what directly follows the last entry, which is in a list of gaps.
fn Parser.look_after_gap(edit self) {
  gap = @entries[@entries.size - 1]
  (ahead, is_by_number) = (@reader.rest_of_entry(), not gap.to.is_whole_volume())
  if gap.is_open or not is_by_number and not gap.to.is_issue_or_month() { return }
  if is_by_number and @reader.peek(ahead) == :semicolon {
    @after_lacking_issue = @reader.at + ahead + 1
  }

  // The word in "v.1-12 except v.3 no.2 with gaps" could be about no.2, v.3 or v.1-12.
  if @reader.peek(if @reader.peek(ahead) == :open { ahead + 1 } else { ahead })
      == :remark(:incomplete) {
    fail Unreadable {
      at: @reader.tokens[@reader.at + ahead].start,
      message: "this follows a gap, so write ', incomplete' if all of the holdings are, or else give what's incomplete a row of its own",
    }
  }
}

// Returns how many of the next tokens are still part of the last entry.
fn Reader.rest_of_entry(self) -> Size {
  if @peek() == :with_supplements { 1 } else { 0 }
}

// In "v.12 missing v.13-20" the gap can't be in v.12, so v.12 may be the one that's missing.
fn Parser.check_gap_is_in_previous(self, at: Size) {
  [.., previous, gap] = @entries else panic("an entry comes before an unseparated remark")
  is_outside = if previous.is_by_date or gap.is_by_date {
    gap.is_broader_than(previous) or starts_after_dates(gap, previous)
  } else {
    gap.from.volume.first > previous.to.volume.last
  }

  if not previous.is_open and is_outside {
    fail Unreadable { at, message: "write a comma before or after this word" }
  }
}

fn starts_after_dates(gap: Entry, previous: Entry) -> Bool {
  if not gap.is_by_date or not previous.is_by_date { return false }
  (some(start), some(end)) = (gap.from.dates?.from, previous.to.dates?.to) else return false
  start.first_month() > end.last_month()
    or end.years.is_combined() and start.years.last > end.years.last
}

// In "lacking v.5 except no.1" and "v.3-5 incomplete except v.4", the library probably has it.
fn Parser.check_exception_is_a_gap(self, at: Size) {
  [.., previous, exception] = @entries else return
  lacks_volume = previous.stance == :missing
    and previous.from.kind == :regular
    and not previous.names_issues()
    and not previous.names_months()
  if lacks_volume and (not exception.from.is_whole_volume() or exception.names_months()) {
    fail Unreadable {
      at,
      message: "this follows a lacking volume, so list just the issues that are lacking",
    }
  }

  start = if exception.is_by_date and exception.from.dates is some(dates) {
    Entry.by_date(:missing, "", dates)
  } else {
    Entry { stance: :missing, text: "", from: exception.from, to: exception.from }
  }

  if @entries[..@entries.size - 1].any(
    it => not it.stance.is_claim and (it.takes_in(start) or it.needs_history_for(start))
  ) {
    fail Unreadable { at, message: "this is an exception to a gap or a doubt, so list each apart" }
  }
}

// In "lacking v.3, v.9 (lacks no.3)", the library probably has the rest of v.9.
fn Parser.check_gap_is_not_in_a_gap(self, position: Size, at: Size) {
  [.., subject, gap] = @entries[..position + 1] else return
  if subject.stance != :missing or gap.stance != :missing { return }
  if subject.takes_in_more_than(gap) or subject.needs_history_for(gap) {
    fail Unreadable {
      at,
      message: "this is inside the gap before it, so list just the issues that are lacking",
    }
  }
}

// The remark of "v.1-12 and 1955 missing" isn't about v.1-12 if that's the run that the gap is in.
fn Parser.check_no_run_may_be_among(self, covered: [Size]) {
  if not covered.any(at => @entries[at].has_dates()) { return }
  for place, at in covered {
    if covered[place + 1..].any(later => @entries[at].may_be_run_of(@entries[later])) {
      fail Unreadable {
        at: @reader.last_token().start,
        message: "this may be about just the last entry, so write 'lacking' and then what's missing",
      }
    }
  }
}
