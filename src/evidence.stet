// Weighs all that a library has said about an issue, and decides whether it's held.
import ./numbering { Issue }
import ./range { Range }

pub type Status = held | uncertain | missing

pub table Evidence | is_claim: Bool {
  named            | true  // claimed by its own number
  covered          | true  // claimed as part of a volume or a longer run
  subscribed       | true  // in a claimed open range, which counts as covering it if it's bound
  possible         | true  // may have been claimed
  incomplete       | false  // in a volume with unknown gaps, so only a claim by number shows that it's held
  doubted          | false  // may be missing, however it was claimed
  missing          | false
}

pub data Mark { evidence: Evidence, range: Range }

pub spec fn says(marks: [Mark], evidence: Evidence, issue: Issue) -> Bool {
  any mark in marks { mark.evidence == evidence and is_about(mark.range, issue) }
}

// Most proofs only move marks from one list to another, and needn't look into their dates.
spec fn is_about(range: Range, issue: Issue) -> Bool {
  opaque

  range.covers(issue)
}

pub fn has_evidence(marks: [Mark], evidence: Evidence, issue: Issue) -> Bool {
  claim result == says(marks, evidence, issue)

  marks.any(mark => mark.evidence == evidence and mark.range.covers(issue))
}

// Returns none for an issue that the library has neither claimed nor listed as missing.
pub fn status_of(issue: Issue, marks: [Mark], is_bound: Bool = false) -> Status? {
  spec is_covered = says(marks, :covered, issue) or is_bound and says(marks, :subscribed, issue)

  // Whatever else is said, and in whatever order, an issue that's listed as missing is missing.
  claim (result == :missing) == says(marks, :missing, issue)

  // Nothing is held without a firm claim, or while it's in doubt.
  claim if result == :held { says(marks, :named, issue) or is_covered }
  claim if says(marks, :doubted, issue) { result != :held }
  claim if says(marks, :incomplete, issue) and not says(marks, :named, issue) { result != :held }

  // No claim is dropped, and one that nothing contradicts is believed.
  claim (result is none)
    == not (says(marks, :named, issue)
      or is_covered
      or says(marks, :possible, issue)
      or says(marks, :missing, issue))
  claim if not says(marks, :missing, issue) and not says(marks, :doubted, issue) {
    if says(marks, :named, issue) or is_covered and not says(marks, :incomplete, issue) {
      result == :held
    }
  }

  if has_evidence(marks, :missing, issue) { return :missing }
  if has_evidence(marks, :named, issue) {
    return if has_evidence(marks, :doubted, issue) { :uncertain } else { :held }
  }

  if has_evidence(marks, :covered, issue) or is_bound and has_evidence(marks, :subscribed, issue) {
    is_in_doubt = has_evidence(marks, :doubted, issue) or has_evidence(marks, :incomplete, issue)
    return if is_in_doubt { :uncertain } else { :held }
  }

  if has_evidence(marks, :possible, issue) { :uncertain } else { none }
}
