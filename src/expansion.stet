// Turns the entries of one statement into evidence about a journal's issues.
import ./dating
import ./doubts
import ./entry { Citation, Entry }
import ./evidence { Evidence, Mark, says }
import ./history { Journal }
import ./numbering { Issue }
import ./range { Range }
import ./terms {
  admits_gaps, calls_incomplete, claims, claims_by_number, is_written_in_gap, limits,
  lists_as_missing, questions, runs_on_to,
}

pub spec fn vouches_for(marks: [Mark], issue: Issue) -> Bool {
  says(marks, :named, issue) or says(marks, :covered, issue)
}

pub spec fn holds_back(marks: [Mark], issue: Issue) -> Bool {
  says(marks, :incomplete, issue) or says(marks, :doubted, issue)
}

pub spec fn leaves_in_doubt(marks: [Mark], issue: Issue) -> Bool {
  says(marks, :possible, issue) and holds_back(marks, issue)
}

// `title` is the title that the library filed the statement under.
pub fn expand(journal: Journal, title: Size, entries: [Entry]) -> List<Mark> {
  claim every issue: Issue {
    says(result, :missing, issue) == any it in entries { lists_as_missing(journal, it, issue) }
  }

  claim every issue: Issue {
    if says(result, :named, issue) {
      any it in entries { claims_by_number(it, issue) }
    }
  }

  claim every issue: Issue {
    if any it in entries { calls_incomplete(journal, it, issue) } { leaves_in_doubt(result, issue) }
  }

  claim every issue: Issue {
    vouches_for(result, issue) == any it in entries { claims(journal, it, issue) }
  }

  claim every issue: Issue {
    says(result, :subscribed, issue) == any it in entries { runs_on_to(journal, title, it, issue) }
  }

  claim every issue: Issue {
    if any it in entries { runs_on_to(journal, title, it, issue) } {
      says(result, :possible, issue)
    }
  }

  claim every issue: Issue {
    if any it in entries { admits_gaps(journal, it, issue) } { holds_back(result, issue) }
  }

  claim every issue: Issue {
    if any it in entries { questions(journal, it, issue) } { says(result, :doubted, issue) }
  }

  claim every issue: Issue {
    if any it in entries { terms.gap_may_cover(journal, it, issue) } {
      says(result, :missing, issue) or says(result, :doubted, issue)
    }
  }

  claim every issue in journal.issues {
    if any it in entries { is_written_in_gap(journal, it, issue) } {
      says(result, :missing, issue) or says(result, :doubted, issue)
    }
  }

  claim every issue: Issue {
    if terms.is_plain_row(journal, entries) and holds_back(result, issue) {
      any it in entries { limits(journal, it, issue) }
    }
  }

  prove every it in entries {
    every issue in journal.issues {
      if is_written_in_gap(journal, it, issue) {
        terms.gap_may_cover(journal, it, issue) or doubts.is_left_out_of_gap(journal, it, issue)
      }
    }
  }

  entries.flat_map(it => limiting_marks(journal, it) + claiming_marks(journal, title, it))
    + doubting_marks(journal, entries)
}

// Returns the evidence from entries that may not mean what they seem to.
fn doubting_marks(journal: Journal, entries: [Entry]) -> List<Mark> {
  claim every mark in result { mark.evidence is :doubted | :possible }
  claim if terms.is_plain_row(journal, entries) { result.is_empty() }
  claim every it in entries {
    every issue in journal.issues {
      if doubts.is_left_out_of_gap(journal, it, issue) { says(result, :doubted, issue) }
    }
  }

  doubts.find(journal, entries).flat_map(doubt => doubt.marks)
}

// Returns the evidence that the entry's issues may not be held.
fn limiting_marks(journal: Journal, it: Entry) -> List<Mark> {
  claim every issue: Issue {
    says(result, :missing, issue) == lists_as_missing(journal, it, issue)
  }

  claim every mark in result { not mark.evidence.is_claim }
  claim every issue: Issue {
    if admits_gaps(journal, it, issue) { holds_back(result, issue) }
  }

  claim every issue: Issue {
    if questions(journal, it, issue) { says(result, :doubted, issue) }
  }

  claim every issue: Issue {
    if terms.gap_may_cover(journal, it, issue) {
      says(result, :missing, issue) or says(result, :doubted, issue)
    }
  }

  claim every issue: Issue {
    if holds_back(result, issue) {
      limits(journal, it, issue)
        or terms.may_mean(journal, it, issue)
        or it.stance == :missing and terms.can_cover_nothing(journal, it)
    }
  }

  claim every issue: Issue {
    if terms.is_plain_entry(journal, it) and holds_back(result, issue) {
      limits(journal, it, issue)
    }
  }

  miscombined = miscombined_volume(journal, it)
  limit: Evidence = match it.stance {
    :held | :clearly_held => return []
    // Naming an issue shows that it isn't a volume's gap, but not that it has all of its own pages.
    :incomplete => if it.from.kind == :supplement or it.is_one_issue() or it.is_one_month() {
      :doubted
    } else {
      :incomplete
    }
    :uncertain => :doubted
    :missing => if miscombined is none { :missing } else { :doubted }
  }

  // What a gap's date only may cover isn't missing, but can't be held.
  (covered, possible) = (dating.covered(journal, it), dating.possible(journal, it))
  var marks: List<Mark> = if limit == :missing and it.has_dates() {
    [Mark { evidence: :missing, range: covered }, Mark { evidence: :doubted, range: possible }]
  } else {
    [Mark { evidence: limit, range: possible }]
  }

  if it.has_supplements {
    marks += marks.map(mark => Mark { ..mark, range: mark.range.supplements() })
  } else if it.from.kind == :regular and not it.names_issues() {
    // In "v.1-40 with supplements, lacking v.12", nobody has vouched for v.12's supplement.
    range = if it.names_months() { covered } else { possible }
    marks.push(Mark { evidence: :incomplete, range: range.supplements() })
  }

  if miscombined is some(range) { marks.push(Mark { evidence: :doubted, range }) }
  marks + dating.years_of_empty_gap(journal, it).map(range => Mark { evidence: :doubted, range })
}

// If v.7 and v.8 came out separately, "lacking v.7/8 no.2" could be any of their issues. Returns
// those for such a gap, or their supplements if that's what it names.
fn miscombined_volume(journal: Journal, it: Entry) -> Range? {
  if it.stance != :missing or it.is_open { return none }
  for cited in [it.from, it.to] {
    volume = cited.volume
    is_inside = volume.takes_in(it.from.volume) and volume.takes_in(it.to.volume)
    if not volume.is_combined() or cited.is_whole_volume() or not is_inside { continue }
    if journal.issues.any(
      issue => issue.volume.overlaps(volume) and not issue.volume.takes_in(volume)
    ) {
      return Citation { volume, kind: cited.kind }.range()
    }
  }

  none
}

// Returns the evidence that the entry's issues are held, or may be.
fn claiming_marks(journal: Journal, title: Size, it: Entry) -> List<Mark> {
  claim every mark in result { mark.evidence.is_claim }
  claim every issue: Issue { vouches_for(result, issue) == claims(journal, it, issue) }
  claim every issue: Issue {
    if says(result, :named, issue) { claims_by_number(it, issue) }
  }

  claim every issue: Issue {
    if calls_incomplete(journal, it, issue) { says(result, :possible, issue) }
  }

  claim every issue: Issue {
    says(result, :subscribed, issue) == runs_on_to(journal, title, it, issue)
  }

  claim every issue: Issue {
    if runs_on_to(journal, title, it, issue) { says(result, :possible, issue) }
  }

  if it.stance == :missing { return [] }
  var marks: List<Mark> = [Mark { evidence: :possible, range: dating.reach(journal, title, it) }]
  if it.stance.is_claim {
    // Nothing says when an open range's subscription stopped, so only its start is firm.
    firm = dating.covered(journal, it.closed())
    marks.push(Mark { evidence: if it.names_issues() { :named } else { :covered }, range: firm })
    if it.is_open {
      marks.push(Mark { evidence: :subscribed, range: dating.sure_reach(journal, title, it) })
    }
  }

  if not it.has_supplements { return marks }
  marks + marks.map(mark => Mark { ..mark, range: mark.range.supplements() })
}
