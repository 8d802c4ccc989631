// Finds the volumes and issues that an entry mentions, but the history doesn't have.
import ./entry { Citation, Entry }
import ./history { Journal }
import ./numbering { Span }

// Returns them in a statement's notation. A whole volume claims only what was published in it, so
// a number that the publisher skipped is listed only if the entry counts through it.
pub fn never_published(journal: Journal, it: Entry) -> List<Text> {
  volumes = journal.issues
    .filter(issue => issue.kind == :regular or it.from.kind == :supplement)
    .map(issue => issue.volume)
  wanted = Span {
    first: min(it.from.volume.first, it.to.volume.first),
    last: max(it.from.volume.last, it.to.volume.last),
  }

  var labels = holes(wanted, volumes).map(hole => "v.{range_label(hole)}")
  for cited in citations_to_check(it) {
    if volumes.any(volume => volume.overlaps(cited.volume)) {
      labels.append(absent_issues(journal, cited))
    }
  }

  labels
}

// A range inside one volume is checked as a single citation that has all of its numbers.
fn citations_to_check(it: Entry) -> List<Citation> {
  if it.is_in_one_volume() and it.from.number is some(from) and it.to.number is some(to) {
    return [
      Citation {
        ..it.from,
        number: Span { first: min(from.first, to.first), last: max(from.last, to.last) },
      },
    ]
  }

  it.citations()
}

fn absent_issues(journal: Journal, cited: Citation) -> List<Text> {
  published = journal.issues
    .filter(issue => issue.kind == cited.kind and issue.volume.overlaps(cited.volume))
    .map(issue => issue.number)
    .sorted_by(number => number.first)
  prefix = "v.{cited.volume.label()}:{cited.kind.caption}"
  wanted = cited.number else return if published.is_empty() { [prefix] } else { [] }
  holes(wanted, published).map(hole => prefix + range_label(hole))
}

// Returns the stretches of `wanted` that no published span touches. Those have to be sorted.
fn holes(wanted: Span, published: [Span]) -> List<Span> {
  var found = List<Span>(), next: Int = wanted.first
  for span in published {
    if span.first > wanted.last { break }
    if span.first > next { found.push(Span { first: next, last: span.first - 1 }) }
    next = max(next, span.last + 1)
  }

  if next <= wanted.last { found.push(Span { first: next, last: wanted.last }) }
  found
}

fn range_label(span: Span) -> Text {
  if span.first == span.last { "{span.first}" } else { "{span.first}-{span.last}" }
}
