// Assigns a library's issues to its physical bindings.
import ./evidence { Status, has_evidence }
import ./history { Journal }
import ./holding
import ./normal
import ./reading { Statement }
import ./report { Finding, Note, Origin }
import ./terms

// A binding may be described by several rows. `origin` is the first of them.
pub data Binding { id: Text, origin: Origin, contents: List<Statement> }

pub data Shelf {
  binding_of: List<Size?>,  // for each of the journal's issues, a position in the bindings
  notes: List<Note>,
}

pub fn is_present(status: Status?) -> Bool { status is some(:held | :uncertain) }

// `candidates` are the bindings whose contents include the issue.
pub fn choose(status: Status?, candidates: [Size]) -> Size? {
  claim if status is none or status == :missing { result is none }
  claim if result is some(chosen) {
    candidates.has(chosen) and every it in candidates { it == chosen }
  }

  claim if (status == :held or status == :uncertain) and candidates.size == 1 {
    result == candidates[0]
  }

  if is_present(status) and candidates is [only] { only } else { none }
}

// Whether the issue is held or uncertain, if the binding's contents are read as statements.
pub spec fn contains(journal: Journal, it: Binding, issue: Size) -> Bool {
  holding.settle(journal, it.contents).get(issue) is some(some(:held | :uncertain))
}

pub spec fn is_only_in(journal: Journal, bindings: [Binding], position: Size, issue: Size) -> Bool {
  position < bindings.size
    and every other, it in bindings { contains(journal, it, issue) == (other == position) }
}

pub fn assign(journal: Journal, statuses: [Status?], bindings: [Binding]) -> Shelf {
  require statuses.size == journal.issues.size
  claim result.binding_of.size == statuses.size
  claim every at, status in statuses {
    if status is none or status == :missing { result.binding_of[at] is none }
  }

  // Any other issue is in a binding exactly when that's the only one to contain it.
  claim every at, status in statuses {
    every position: Size {
      (result.binding_of[at] == position)
        == (is_present(status) and is_only_in(journal, bindings, position, at))
    }
  }

  contents = bindings.map(it => issues_in(journal, it))
  candidates = list_candidates(statuses.size, contents)

  prove every at in 0..statuses.size {
    every position: Size {
      is_only_in(journal, bindings, position, at) == (candidates[at] == [position])
    }
  } by {
    is_only_candidate(journal, bindings, position, at, candidates[at])
  }

  var notes = List<Note>()
  for position, it in bindings {
    for finding in review(journal, statuses, it, contents[position], candidates) {
      notes.push(Note { origin: it.origin, finding })
    }
  }

  Shelf {
    binding_of: List.filled_by(statuses.size, at => choose(statuses[at], candidates[at])),
    notes,
  }
}

// Returns the positions of the issues that their bindings surely have. A binding is also assigned
// those that it only may have, by a vague date, an ambiguous entry or an open range of its own.
pub fn Shelf.surely_bound(self, journal: Journal, bindings: [Binding]) -> Set<Size> {
  require @binding_of.size == journal.issues.size
  claim every at, issue in journal.issues {
    result.has(at)
      == (@binding_of[at] is some(position)
        and bindings.get(position) is some(it)
        and terms.is_claimed(journal, it.contents, issue))
  }

  marks = bindings.map(it => holding.marks_of_all(journal, it.contents))
  var bound = Set<Size>()
  for at, issue in journal.issues {
    position = @binding_of[at] else continue
    if has_evidence(marks[position], :named, issue)
        or has_evidence(marks[position], :covered, issue) {
      bound.add(at)
    }
  }

  bound
}

spec fn is_rising(numbers: [Size]) -> Bool {
  every later, number in numbers {
    every earlier in numbers[..later] { earlier < number }
  }
}

proof fn is_only_candidate(
  journal: Journal,
  bindings: [Binding],
  position: Size,
  issue: Size,
  candidates: [Size],
) {
  require is_rising(candidates), every it in candidates { it < bindings.size }
  require every other, it in bindings { candidates.has(other) == contains(journal, it, issue) }

  claim is_only_in(journal, bindings, position, issue) == (candidates == [position])

  if candidates.size > 1 {
    prove contains(journal, bindings[candidates[0]], issue)
      and contains(journal, bindings[candidates[1]], issue)
  }
}

// Returns, for each issue, the positions of the contents that have it.
fn list_candidates(issue_count: Size, contents: [List<Size>]) -> List<List<Size>> {
  proved require every issues in contents { is_rising(issues) }
  claim result.size == issue_count
  claim every at, positions in result {
    is_rising(positions) and every position: Size {
      positions.has(position) == (position < contents.size and contents[position].has(at))
    }
  }

  var candidates = List.filled(issue_count, List<Size>())
  for position, issues in contents {
    for done, issue in issues {
      invariant every at, positions in candidates {
        is_rising(positions) and every other: Size {
          positions.has(other)
            == (other < position and contents[other].has(at)
              or other == position and issues[..done].has(at))
        }
      }

      candidates[issue].push(position)
    }
  }

  candidates
}

// Reads the binding's contents as if they were all that the library had said.
fn issues_in(journal: Journal, it: Binding) -> List<Size> {
  claim is_rising(result)
  claim every at: Size { result.has(at) == contains(journal, it, at) }

  var issues = List<Size>()
  statuses = holding.settle(journal, it.contents)
  for at, status in statuses {
    invariant every issue: Size {
      issues.has(issue) == (issue < at and is_present(statuses[issue]))
    }

    if is_present(status) { issues.push(at) }
  }

  issues
}

fn review(
  journal: Journal,
  statuses: [Status?],
  it: Binding,
  issues: [Size],
  candidates: [List<Size>],
) -> List<Finding> {
  var found = List<Finding>()
  unclaimed = issues.filter(at => statuses[at] is none)
  if not unclaimed.is_empty() {
    detail = "No statement claims {normal.list_positions(journal, unclaimed)}, so that isn't in the register."
    found.push(Finding { concern: :unclaimed_binding, words: it.id, detail })
  } else if not issues.is_empty() and issues.all(at => statuses[at] == :missing) {
    found.push(Finding {
      concern: :contradicted,
      words: it.id,
      detail: "All of this binding is listed as missing.",
    })
  }

  disputed = issues.filter(at => is_present(statuses[at]) and candidates[at].size > 1)
  if not disputed.is_empty() {
    detail = "Another binding also has {normal.list_positions(journal, disputed)}, so neither is given in the register."
    found.push(Finding { concern: :overlapping_bindings, words: it.id, detail })
  }

  found
}
