// Finds the volumes, issues and years that an entry mentions, but the history doesn't have.
import ./dating
import ./entry { Citation, Entry }
import ./history { Journal }
import ./numbering { Span }
import ./terms

// Returns them in a statement's notation.
pub fn never_published(journal: Journal, it: Entry) -> List<Text> {
  claim if terms.cites_unpublished(journal, it) { not result.is_empty() }

  absent = if it.is_by_date { empty_years(journal, it) } else { absent_numbers(journal, it) }
  if absent.is_empty() and it.has_dates() and dating.covers_nothing(journal, it) {
    return ["issue in {it.text}"]
  }

  absent
}

fn empty_years(journal: Journal, it: Entry) -> List<Text> {
  claim if it.is_by_date and terms.has_empty_year(journal, it) { not result.is_empty() }

  wanted = it.years() else return []
  published = journal.issues
    .filter(issue => issue.kind == :regular and issue.years.overlaps(wanted))
    .map(issue => issue.years)
    .sorted_by(years => years.first)
  holes(wanted, published).map(hole => "issue in {range_label(hole)}")
}

// A whole volume claims only what was published in it, so
// a number that the publisher skipped is listed only if the entry counts through it.
fn absent_numbers(journal: Journal, it: Entry) -> List<Text> {
  claim if terms.has_unpublished_number(journal, it) { not result.is_empty() }

  volumes = journal.issues.filter_map(issue => {
    if issue.kind == :regular or it.from.kind == :supplement { issue.volume } else { none }
  })

  wanted = Span {
    first: min(it.from.volume.first, it.to.volume.first),
    last: max(it.from.volume.last, it.to.volume.last),
  }

  absent_volumes = holes(wanted, volumes)
  prove if absent_volumes.is_empty() {
    every volume in wanted.first..=wanted.last { terms.has_volume(journal, it.from.kind, volume) }
  }

  checked =
    citations_to_check(it).filter(cited => volumes.any(volume => volume.overlaps(cited.volume)))
  prove if absent_volumes.is_empty() {
    every cited in citations_to_check(it) {
      volumes.any(volume => volume.has(cited.volume.first)) and checked.has(cited)
    }
  }

  prove if absent_volumes.is_empty() and terms.has_unpublished_number(journal, it) {
    any cited in checked { terms.is_unpublished(journal, cited) }
  }

  absent_volumes.map(hole => "v.{range_label(hole)}")
    + checked.flat_map(cited => absent_issues(journal, cited))
}

// A range inside one volume is checked as a single citation that has all of its numbers.
fn citations_to_check(it: Entry) -> List<Citation> {
  if it.is_in_one_volume() and it.from.number is some(from) and it.to.number is some(to) {
    return [
      Citation {
        ..it.from,
        number: Span { first: min(from.first, to.first), last: max(from.last, to.last) },
      },
    ]
  }

  it.citations()
}

fn absent_issues(journal: Journal, cited: Citation) -> List<Text> {
  claim if terms.is_unpublished(journal, cited) { not result.is_empty() }

  published = journal.issues
    .filter(issue => issue.kind == cited.kind and issue.volume.overlaps(cited.volume))
    .map(issue => issue.number)
    .sorted_by(number => number.first)
  prefix = "v.{cited.volume.label()}:{cited.kind.caption}"
  wanted = cited.number else return if published.is_empty() { [prefix] } else { [] }
  holes(wanted, published).map(hole => prefix + range_label(hole))
}

// Returns the stretches of `wanted` that no published span touches. Those have to be sorted.
fn holes(wanted: Span, published: [Span]) -> List<Span> {
  claim if result.is_empty() {
    every number in wanted.first..=wanted.last {
      any span in published { span.has(number) }
    }
  }

  var found = List<Span>(), next: Int = wanted.first
  for span in published {
    invariant if found.is_empty() {
      every number in wanted.first..next {
        any other in published { other.has(number) }
      }
    }

    if span.first > wanted.last { break }
    if span.first > next { found.push(Span { first: next, last: span.first - 1 }) }
    next = max(next, span.last + 1)
  }

  if next <= wanted.last { found.push(Span { first: next, last: wanted.last }) }
  found
}

fn range_label(span: Span) -> Text {
  if span.first == span.last { "{span.first}" } else { "{span.first}-{span.last}" }
}
