// Finds entries that parse, but may not mean what they seem to. Each of them is reported, and the
// issues that depend on how it's read are left uncertain.
import ./doubt { Doubt, doubt_about, doubting }
import ./entry { Citation, Entry }
import ./evidence { Evidence, Mark, says }
import ./history { Journal }
import ./misdated
import ./numbering { Issue }
import ./range { Bound, Range }
import ./reading { Statement }
import ./repeats { Repeat }
import ./run { Run }
import ./terms
import ./unpublished

pub spec fn casts_doubt(found: [Doubt], issue: Issue) -> Bool {
  any doubt in found { says(doubt.marks, :doubted, issue) }
}

pub spec fn is_left_out_of_gap(journal: Journal, it: Entry, issue: Issue) -> Bool {
  terms.is_written_in_gap(journal, it, issue) and not terms.spans(it, issue)
}

pub fn find(journal: Journal, entries: [Entry]) -> List<Doubt> {
  claim every issue in journal.issues {
    if any it in entries { is_left_out_of_gap(journal, it, issue) } { casts_doubt(result, issue) }
  }

  claim if terms.is_plain_row(journal, entries) {
    every doubt in result { doubt.marks.is_empty() }
  }

  found = entries.flat_map(it => find_in_entry(journal, it))
  found + compare_entries(journal, entries, found)
}

// Finds the holdings that repeat another row's run, unless their own row already makes them
// ambiguous.
pub fn find_across_rows(journal: Journal, statements: [Statement]) -> List<Repeat> {
  claim if terms.are_plain(journal, statements) { result.is_empty() }

  repeated = repeats.in_other_rows(journal, statements)
  if repeated.is_empty() { return [] }
  var found = List<Repeat>()
  for row, statement in statements {
    of_row = repeated.filter(repeat => repeat.row == row)
    if of_row.is_empty() { continue }
    reported = find(journal, statement.entries())
    found.append(of_row.filter(repeat => not repeat.doubt.is_among(reported)))
  }

  found
}

// Finds entries that punctuation seems to have put on the wrong side of a list of gaps. `reported`
// has the doubts about each entry on its own.
fn compare_entries(journal: Journal, entries: [Entry], reported: [Doubt]) -> List<Doubt> {
  claim if not terms.repeats_a_holding(journal, entries)
      and not terms.may_list_gap_of_incomplete_run(journal, entries) {
    every doubt in result { doubt.marks.is_empty() }
  }

  if entries.all(it => it.stance.is_claim) { return [] }
  runs = entries.map(it => Run(journal, it))
  outside = gaps_outside_holdings(journal, runs)
  var found = List<Doubt>(), in_incomplete_runs = List<Doubt>()
  for at, it in entries {
    invariant if not terms.repeats_a_holding(journal, entries) {
      every doubt in found { doubt.marks.is_empty() }
    }

    invariant terms.may_list_gap_of_incomplete_run(journal, entries)
      or in_incomplete_runs.is_empty()

    if outside[at] {
      found.push(doubt_about(it, :ambiguous, advice_on_outside_gap, []))
    }

    repeat = repeats.in_own_row(journal, entries, runs, at) else continue
    if repeat.is_in_firm_run {
      found.push(repeat.doubt)
    } else {
      in_incomplete_runs.push(repeat.doubt)
    }
  }

  // These come last in the report, and only for entries that aren't ambiguous already.
  found + in_incomplete_runs.filter(it => not it.is_among(reported) and not it.is_among(found))
}

const advice_on_outside_gap =
  "This gap is outside the holdings. If it's held, write a semicolon before it."

// The v.12-20 of "v.1-10, lacking v.3, v.12-20" stays missing, but was probably meant as held.
// Says of each entry whether it's such a gap.
fn gaps_outside_holdings(journal: Journal, runs: [Run]) -> List<Bool> {
  holdings = runs.filter(run => run.stance.is_claim and run.extent is not none)
  var outside = List.filled(runs.size, false), has_listed_real_gap = false
  for at, gap in runs {
    if gap.stance != :missing { continue }
    extent = gap.extent else continue
    (first, last) = (journal.issues[extent.first], journal.issues[extent.last])
    if holdings.any(run => run.may_have(first) or run.may_have(last)) {
      has_listed_real_gap = true
    } else if has_listed_real_gap {
      outside[at] = true
    }
  }

  outside
}

fn find_in_entry(journal: Journal, it: Entry) -> List<Doubt> {
  claim every issue in journal.issues {
    if is_left_out_of_gap(journal, it, issue) { casts_doubt(result, issue) }
  }

  claim if terms.is_plain_entry(journal, it) { result.is_empty() }

  var found = List<Doubt>()
  if misdated.find(journal, it) is some(doubt) { found.push(doubt) }
  if issue_or_volume(journal, it) is some(doubt) { found.push(doubt) }
  if overlong_gap(journal, it) is some(doubt) { found.push(doubt) }
  if (crossed_ends(journal, it) else split_volume(journal, it)) is some(doubt) { found.push(doubt) }
  found + it.citations().filter_map(cited => never_combined(journal, it, cited))
}

// The library's "no.2/3" isn't the history's no.2 and no.3, so one of them has the wrong issues.
fn never_combined(journal: Journal, it: Entry, cited: Citation) -> Doubt? {
  claim if terms.fits_history(journal, cited) { result is none }

  if not cited.volume.is_combined() and cited.number?.is_combined() != true { return none }
  range = cited.range()
  issue =
    try journal.issues.first_where(issue => range.covers(issue) and not is_cited_as(issue, cited))
  detail = "These numbers weren't published together. The history has {issue.label()}."
  doubt_about(it, :never_published, detail, [Mark { evidence: :doubted, range }])
}

fn is_cited_as(issue: Issue, cited: Citation) -> Bool {
  (not cited.volume.is_combined() or issue.volume == cited.volume)
    and (cited.number?.is_combined() != true or issue.number == cited.number)
}

// In "lacking 12 number 3, 15", the 15 is read as an issue of v.12, but could be a volume.
fn issue_or_volume(journal: Journal, it: Entry) -> Doubt? {
  volumes = try it.read_as_volumes()
  if not journal.issues.any(issue => volumes.covers(issue)) { return none }

  // Lists count upward, and a library that writes "v." before one volume writes it before the next.
  could_be_next = volumes.from.volume > it.from.volume.last
  if it.stance.is_claim and not could_be_next { return none }
  if unpublished.never_published(journal, it).is_empty()
      and not (could_be_next and it.from.is_volume_bare) {
    return none
  }

  other: Evidence = if it.stance.is_claim { :possible } else { :doubted }
  marks = doubting(it) + [Mark { evidence: other, range: volumes }]
  doubt_about(
    it,
    :ambiguous,
    "This could be a volume or an issue. Write v. or no. before it.",
    marks,
  )
}

// If v.12 is a quarterly, "lacking 12:3-15" may run to v.15.
fn overlong_gap(journal: Journal, it: Entry) -> Doubt? {
  if it.stance.is_claim or not it.to.is_number_bare or it.from.is_number_bare { return none }
  end = Bound { volume: (try it.to.number).last }
  cited = it.to.range()
  if end.volume <= it.to.volume.last or journal.issues.any(issue => cited.covers(issue)) {
    return none
  }

  mark = Mark { evidence: :doubted, range: Range { ..it.range(), to: end } }
  doubt_about(
    it,
    :ambiguous,
    "This could end at a volume or an issue. Write v. or no. before its end.",
    [mark],
  )
}

// If v.5/6 is one volume, "v.5:no.3-v.6:no.1" runs from its no.3 back to its no.1, and so takes in
// neither. The parser can't see that, since it doesn't know the history.
fn crossed_ends(journal: Journal, it: Entry) -> Doubt? {
  claim every issue in journal.issues {
    if is_left_out_of_gap(journal, it, issue) {
      if result is some(doubt) {
        says(doubt.marks, :doubted, issue)
      } else {
        it.runs_across(issue.volume)
      }
    }
  }

  if it.is_open or (try it.from.number).first <= (try it.to.number).last { return none }
  issue = try journal.issues.first_where(issue => {
    issue.volume.has(it.from.volume.first) and issue.volume.has(it.to.volume.last)
  })

  whole = entry.span_of(
    Citation { volume: it.from.volume, kind: it.from.kind },
    Citation { volume: it.to.volume },
  )
  var marks = doubting(it)
  if not it.stance.is_claim { marks.push(Mark { evidence: :doubted, range: whole }) }
  if it.stance != :missing { marks.push(Mark { evidence: :possible, range: whole }) }
  detail = "Both ends are in v.{issue.volume.label()}, where this range runs backward."
  doubt_about(it, :ambiguous, detail, marks)
}

// If v.5/6 is one volume, "lacking v.5:no.3-v.7" starts at its no.3. But a library that took it for
// two volumes lacks all of v.6.
fn split_volume(journal: Journal, it: Entry) -> Doubt? {
  claim every issue in journal.issues {
    if is_left_out_of_gap(journal, it, issue) and it.runs_across(issue.volume) {
      result is some(doubt) and says(doubt.marks, :doubted, issue)
    }
  }

  claim if not terms.takes_one_volume_for_two(journal, it) { result is none }

  if it.stance.is_claim or it.is_in_one_volume() { return none }
  range = it.range()
  left_out = journal.issues.filter(issue => {
    issue.kind == range.kind and it.runs_across(issue.volume) and not range.covers(issue)
  })

  volume = (try left_out.first()).volume.label()
  ranges = left_out.map(issue => Range.of_issue(issue))
  var marks = ranges.map(own => Mark { evidence: :doubted, range: own })
  if it.stance != :missing {
    marks += ranges.map(own => Mark { evidence: :possible, range: own })
  }

  detail = "This may take in more of v.{volume}, which is one volume. Write all of its numbers."
  doubt_about(it, :ambiguous, detail, marks)
}
