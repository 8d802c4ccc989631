// Finds entries that parse, but may not mean what they seem to. Each of them is reported, and the
// issues that depend on how it's read are left uncertain.
import ./dating
import ./doubt { Doubt, doubt_about, doubting, doubting_repeat }
import ./entry { Citation, Entry, Stance }
import ./evidence { Evidence, Mark, says }
import ./extent { Extent, extent_of }
import ./history { Journal }
import ./misdated
import ./numbering { Issue, Span }
import ./range { Bound, Range }
import ./repeats
import ./terms
import ./unpublished

pub spec fn casts_doubt(found: [Doubt], issue: Issue) -> Bool {
  any doubt in found { says(doubt.marks, :doubted, issue) }
}

pub spec fn is_left_out_of_gap(journal: Journal, it: Entry, issue: Issue) -> Bool {
  terms.is_written_in_gap(journal, it, issue) and not terms.spans(it, issue)
}

pub fn find(journal: Journal, entries: [Entry]) -> List<Doubt> {
  claim every issue in journal.issues {
    if any it in entries { is_left_out_of_gap(journal, it, issue) } { casts_doubt(result, issue) }
  }

  claim if terms.is_plain_row(journal, entries) {
    every doubt in result { doubt.marks.is_empty() }
  }

  found = entries.flat_map(it => find_in_entry(journal, it)) + misplaced_entries(journal, entries)
  found + gaps_of_incomplete_runs(journal, entries, found)
}

fn find_in_entry(journal: Journal, it: Entry) -> List<Doubt> {
  claim every issue in journal.issues {
    if is_left_out_of_gap(journal, it, issue) { casts_doubt(result, issue) }
  }

  claim if terms.is_plain_entry(journal, it) { result.is_empty() }

  var found = List<Doubt>()
  if misdated.find(journal, it) is some(doubt) { found.push(doubt) }
  if issue_or_volume(journal, it) is some(doubt) { found.push(doubt) }
  if overlong_gap(journal, it) is some(doubt) { found.push(doubt) }
  if (crossed_ends(journal, it) else split_volume(journal, it)) is some(doubt) { found.push(doubt) }
  found + it.citations().filter_map(cited => never_combined(journal, it, cited))
}

pub fn repeat_of_other_row(journal: Journal, it: Entry) -> Doubt {
  detail = "This repeats another row's holding, so the remark after it may be meant for it too. Give it its own remark, or write a semicolon after it."
  doubt_about(it, :ambiguous, detail, doubting_repeat(journal, it))
}

pub fn gap_of_incomplete_run(journal: Journal, it: Entry) -> Doubt {
  detail = "This is in an incomplete run, so the word for 'missing' after it may be meant for it too. Write 'lacking' before it, or a semicolon after it."
  doubt_about(it, :ambiguous, detail, doubting_repeat(journal, it))
}

// The library's "no.2/3" isn't the history's no.2 and no.3, so one of them has the wrong issues.
fn never_combined(journal: Journal, it: Entry, cited: Citation) -> Doubt? {
  claim if terms.fits_history(journal, cited) { result is none }

  if not cited.volume.is_combined() and cited.number?.is_combined() != true { return none }
  range = cited.range()
  issue =
    try journal.issues.first_where(issue => range.covers(issue) and not is_cited_as(issue, cited))
  detail = "These numbers weren't published together. The history has {issue.label()}."
  doubt_about(it, :never_published, detail, [Mark { evidence: :doubted, range }])
}

fn is_cited_as(issue: Issue, cited: Citation) -> Bool {
  (not cited.volume.is_combined() or issue.volume == cited.volume)
    and (cited.number?.is_combined() != true or issue.number == cited.number)
}

// In "lacking 12 number 3, 15", the 15 is read as an issue of v.12, but could be a volume.
fn issue_or_volume(journal: Journal, it: Entry) -> Doubt? {
  volumes = try it.read_as_volumes()
  if not journal.issues.any(issue => volumes.covers(issue)) { return none }

  // Lists count upward, and a library that writes "v." before one volume writes it before the next.
  could_be_next = volumes.from.volume > it.from.volume.last
  if it.stance.is_claim and not could_be_next { return none }
  if unpublished.never_published(journal, it).is_empty()
      and not (could_be_next and it.from.is_volume_bare) {
    return none
  }

  other: Evidence = if it.stance.is_claim { :possible } else { :doubted }
  marks = doubting(it) + [Mark { evidence: other, range: volumes }]
  doubt_about(
    it,
    :ambiguous,
    "This could be a volume or an issue. Write v. or no. before it.",
    marks,
  )
}

// If v.12 is a quarterly, "lacking 12:3-15" may run to v.15.
fn overlong_gap(journal: Journal, it: Entry) -> Doubt? {
  if it.stance.is_claim or not it.to.is_number_bare or it.from.is_number_bare { return none }
  end = Bound { volume: (try it.to.number).last }
  cited = it.to.range()
  if end.volume <= it.to.volume.last or journal.issues.any(issue => cited.covers(issue)) {
    return none
  }

  mark = Mark { evidence: :doubted, range: Range { ..it.range(), to: end } }
  doubt_about(
    it,
    :ambiguous,
    "This could end at a volume or an issue. Write v. or no. before its end.",
    [mark],
  )
}

// If v.5/6 is one volume, "v.5:no.3-v.6:no.1" runs from its no.3 back to its no.1, and so takes in
// neither. The parser can't see that, since it doesn't know the history.
fn crossed_ends(journal: Journal, it: Entry) -> Doubt? {
  claim every issue in journal.issues {
    if is_left_out_of_gap(journal, it, issue) {
      if result is some(doubt) {
        says(doubt.marks, :doubted, issue)
      } else {
        it.runs_across(issue.volume)
      }
    }
  }

  if it.is_open or (try it.from.number).first <= (try it.to.number).last { return none }
  issue = try journal.issues.first_where(issue => {
    issue.volume.has(it.from.volume.first) and issue.volume.has(it.to.volume.last)
  })

  whole = entry.span_of(
    Citation { volume: it.from.volume, kind: it.from.kind },
    Citation { volume: it.to.volume },
  )
  var marks = doubting(it)
  if not it.stance.is_claim { marks.push(Mark { evidence: :doubted, range: whole }) }
  if it.stance != :missing { marks.push(Mark { evidence: :possible, range: whole }) }
  detail = "Both ends are in v.{issue.volume.label()}, where this range runs backward."
  doubt_about(it, :ambiguous, detail, marks)
}

// If v.5/6 is one volume, "lacking v.5:no.3-v.7" starts at its no.3. But a library that took it for
// two volumes lacks all of v.6.
fn split_volume(journal: Journal, it: Entry) -> Doubt? {
  claim every issue in journal.issues {
    if is_left_out_of_gap(journal, it, issue) and it.runs_across(issue.volume) {
      result is some(doubt) and says(doubt.marks, :doubted, issue)
    }
  }

  claim if not terms.takes_one_volume_for_two(journal, it) { result is none }

  if it.stance.is_claim or it.is_in_one_volume() { return none }
  range = it.range()
  left_out = journal.issues.filter(issue => {
    issue.kind == range.kind and it.runs_across(issue.volume) and not range.covers(issue)
  })

  volume = (try left_out.first()).volume.label()
  ranges = left_out.map(issue => Range.of_issues(issue, issue))
  var marks = ranges.map(own => Mark { evidence: :doubted, range: own })
  if it.stance != :missing {
    marks += ranges.map(own => Mark { evidence: :possible, range: own })
  }

  detail = "This may take in more of v.{volume}, which is one volume. Write all of its numbers."
  doubt_about(it, :ambiguous, detail, marks)
}

// Finds entries that punctuation seems to have put on the wrong side of a list of gaps.
fn misplaced_entries(journal: Journal, entries: [Entry]) -> List<Doubt> {
  claim if not terms.repeats_a_holding(journal, entries) {
    every doubt in result { doubt.marks.is_empty() }
  }

  if entries.all(it => it.stance.is_claim) { return [] }
  extents = entries.map(it => extent_of(journal, dating.located(journal, it)))
  claims = ranges_of(journal, entries, extents, [:held, :confirmed])
  var found = List<Doubt>(), has_listed_real_gap = false
  for at, it in entries {
    extent = extents[at] else continue
    first = journal.issues[extent.first]
    last = journal.issues[extent.last]
    if it.stance == :held {
      // The v.7 of "v.1-40, lacking v.3; v.7" adds nothing as a holding, so it may be a gap.
      if claims.any(
        ((range, other)) => other != extent and has_all_of(journal, range, it, extent)
      ) {
        prove any position, other in entries {
          terms.is_claim(other)
            and extents[position] != extent
            and terms.is_part_of(journal, it, other)
        }

        detail = "This repeats a holding, so it may be meant as a gap. Write 'lacking' before it, or leave it out."
        found.push(doubt_about(it, :ambiguous, detail, doubting_repeat(journal, it)))
      }
    } else if it.stance == :missing {
      // The v.12-20 of "v.1-10, lacking v.3, v.12-20" stays missing, but was probably meant as
      // held.
      is_among_holdings =
        claims.any(((range, _)) => range.loosened().covers(first) or range.loosened().covers(last))
      if has_listed_real_gap and not is_among_holdings {
        detail = "This gap is outside the holdings. If it's held, write a semicolon before it."
        found.push(doubt_about(it, :ambiguous, detail, []))
      }

      if is_among_holdings { has_listed_real_gap = true }
    }
  }

  found
}

// The v.3 no.1 of "v.1-12 with gaps; v.3 no.1, v.7 no.2 missing" may be one of those gaps. This
// leaves out an entry that's already `reported` as ambiguous.
fn gaps_of_incomplete_runs(journal: Journal, entries: [Entry], reported: [Doubt]) -> List<Doubt> {
  claim if not terms.may_list_gap_of_incomplete_run(journal, entries) { result.is_empty() }

  if entries.all(it => it.stance != :incomplete) { return [] }
  if entries.all(it => not it.is_closed_by_missing) { return [] }
  extents = entries.map(it => extent_of(journal, dating.located(journal, it)))
  runs = ranges_of(journal, entries, extents, [:incomplete])
  var found = List<Doubt>()
  for at, it in entries {
    extent = extents[at] else continue
    may_be_gap = repeats.is_before_missing(journal, entries, at)
      and runs.any(((range, other)) => other != extent and has_all_of(journal, range, it, extent))
    if may_be_gap and not reported.any(doubt => doubt.calls_ambiguous(journal, it)) {
      prove any run in entries {
        run.stance == :incomplete and terms.is_part_of(journal, it, run)
      }

      found.push(gap_of_incomplete_run(journal, it))
    }
  }

  found
}

// Returns what the entries with these stances cover. `extents` has one for each entry.
fn ranges_of(
  journal: Journal,
  entries: [Entry],
  extents: [Extent?],
  stances: [Stance],
) -> List<(Range, Extent)> {
  require extents.size == entries.size
  claim every run in result {
    any at, it in entries {
      stances.has(it.stance)
        and extents[at] == run.1
        and (run.0 == dating.covered(journal, it)
          or it.has_supplements and run.0 == dating.covered(journal, it).supplements())
    }
  }

  var runs = List<(Range, Extent)>()
  for at, it in entries {
    if stances.has(it.stance) and extents[at] is some(extent) {
      range = dating.covered(journal, it)
      runs.push((range, extent))
      if it.has_supplements { runs.push((range.supplements(), extent)) }
    }
  }

  runs
}

// Whether the range has all of the entry's issues. `extent` is theirs.
fn has_all_of(journal: Journal, range: Range, it: Entry, extent: Extent) -> Bool {
  proved require extent_of(journal, dating.located(journal, it)) == extent
  claim if result {
    every issue in journal.issues {
      if terms.spans(it, issue) and terms.dates_cover(journal, it, issue) { range.covers(issue) }
    }
  }

  own = dating.located(journal, it)
  prove every at, issue in journal.issues {
    if terms.spans(it, issue) and terms.dates_cover(journal, it, issue) {
      own.covers(issue) and extent.first <= at <= extent.last
    }
  }

  every at in extent.first..=extent.last {
    range.covers(journal.issues[at]) or not own.covers(journal.issues[at])
  }
}
