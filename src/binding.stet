// Assigns a library's issues to its physical bindings.
import ./evidence { Status }
import ./history { Journal }
import ./holding { Statement }
import ./normal
import ./report { Finding, Note, Origin }

// A binding may be described by several rows. `origin` is the first of them.
pub data Binding { id: Text, origin: Origin, contents: List<Statement> }

pub data Shelf {
  binding_of: List<Size?>,  // for each of the journal's issues, a position in the bindings
  notes: List<Note>,
}

pub fn is_present(status: Status?) -> Bool { status is some(:held | :uncertain) }

// `candidates` are the bindings whose contents include the issue.
pub fn choose(status: Status?, candidates: [Size]) -> Size? {
  claim if status is none or status == :missing { result is none }
  claim if result is some(chosen) {
    candidates.has(chosen) and every it in candidates { it == chosen }
  }

  claim if (status == :held or status == :uncertain) and candidates.size == 1 {
    result == candidates[0]
  }

  if is_present(status) and candidates is [only] { only } else { none }
}

pub fn assign(journal: Journal, statuses: [Status?], bindings: [Binding]) -> Shelf {
  require statuses.size == journal.issues.size
  claim result.binding_of.size == statuses.size
  claim every at, status in statuses {
    if status is none or status == :missing { result.binding_of[at] is none }
  }

  contents = bindings.map(it => issues_in(journal, it))
  var candidates = List.filled(statuses.size, List<Size>())
  for position, issues in contents {
    for at in issues { candidates[at].push(position) }
  }

  var notes = List<Note>()
  for position, it in bindings {
    for finding in review(journal, statuses, it, contents[position], candidates) {
      notes.push(Note { origin: it.origin, finding })
    }
  }

  Shelf {
    binding_of: List.filled_by(statuses.size, at => choose(statuses[at], candidates[at])),
    notes,
  }
}

// Reads the binding's contents as if they were all that the library had said.
fn issues_in(journal: Journal, it: Binding) -> List<Size> {
  var issues = List<Size>()
  for at, status in holding.settle(journal, it.contents) {
    if is_present(status) { issues.push(at) }
  }

  issues
}

fn review(
  journal: Journal,
  statuses: [Status?],
  it: Binding,
  issues: [Size],
  candidates: [List<Size>],
) -> List<Finding> {
  var found = List<Finding>()
  unclaimed = issues.filter(at => statuses[at] is none)
  if not unclaimed.is_empty() {
    detail = "No statement claims {normal.list_positions(journal, unclaimed)}, so that isn't in the register."
    found.push(Finding { concern: :unclaimed_binding, words: it.id, detail })
  } else if not issues.is_empty() and issues.all(at => statuses[at] == :missing) {
    found.push(Finding {
      concern: :contradicted,
      words: it.id,
      detail: "All of this binding is listed as missing.",
    })
  }

  disputed = issues.filter(at => is_present(statuses[at]) and candidates[at].size > 1)
  if not disputed.is_empty() {
    detail = "Another binding also has {normal.list_positions(journal, disputed)}, so neither is given in the register."
    found.push(Finding { concern: :overlapping_bindings, words: it.id, detail })
  }

  found
}
