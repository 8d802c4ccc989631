// A stretch of a journal's numbering, and the issues that fall in it.
import ./numbering { Issue, Kind, Number, Span }
import ./window { Window }

// One end of a range. Without a number, it takes in the whole of its volume.
pub data Bound { volume: Number, number: Number? = none }

// Both ends are included. A range has regular issues or supplements, never both. A `window`
// narrows it to the issues of those dates.
pub data Range { kind: Kind, from: Bound, to: Bound, window: Window? = none }

pub fn Range.everything(kind: Kind) -> Range {
  claim every issue: Issue { result.covers(issue) == (issue.kind == kind) }

  Range { kind, from: Bound { volume: 0 }, to: Bound { volume: numbering.max_number } }
}

// Returns the supplements of every volume that the range touches.
pub fn Range.supplements(self) -> Range {
  Range {
    kind: :supplement,
    from: Bound { volume: @from.volume },
    to: Bound { volume: @to.volume },
    window: @window,
  }
}

// Takes in the issues that the dates only may cover too.
pub fn Range.loosened(self) -> Range {
  Range { ..self, window: @window.map(dates => Window { ..dates, is_loose: true }) }
}

pub fn Range.of_issue(issue: Issue) -> Range {
  Range {
    kind: issue.kind,
    from: Bound { volume: issue.volume.first, number: issue.number.first },
    to: Bound { volume: issue.volume.last, number: issue.number.last },
  }
}

// Whether "v.volume:no.number" is between the two ends, in the order of a dictionary.
spec fn includes(range: Range, volume: Int, number: Int) -> Bool {
  (volume > range.from.volume
      or volume == range.from.volume and number >= (range.from.number else 0))
    and (volume < range.to.volume
      or volume == range.to.volume and number <= (range.to.number else number))
}

// Whether some of the issue comes at or after this place. A combined volume has one series of
// issues, so the number is compared whichever of the volume's own numbers is given.
pub spec fn is_from(issue: Issue, volume: Int, number: Number?) -> Bool {
  volume < issue.volume.first
    or volume <= issue.volume.last and (number else 0) <= issue.number.last
}

// Whether some of the issue comes at or before this place.
pub spec fn is_up_to(issue: Issue, volume: Int, number: Number?) -> Bool {
  volume > issue.volume.last
    or volume >= issue.volume.first and (number else numbering.max_number) >= issue.number.first
}

spec fn runs_forward(range: Range) -> Bool {
  includes(range, range.from.volume, range.from.number else 0)
}

// A combined issue or volume can't be taken apart, so any one of its numbers stands for all of it.
pub fn Range.covers(self, issue: Issue) -> Bool {
  claim result
    == (issue.kind == @kind
      and is_from(issue, @from.volume, @from.number)
      and is_up_to(issue, @to.volume, @to.number)
      and @admits(issue))

  // The other claims say what that comes to, by the order of a dictionary.
  claim if @window is none and not issue.volume.is_combined() and not issue.number.is_combined() {
    result == (issue.kind == @kind and includes(self, issue.volume.first, issue.number.first))
  }

  claim every number in issue.number.first..=issue.number.last {
    if @window is none
        and issue.kind == @kind
        and not issue.volume.is_combined()
        and includes(self, issue.volume.first, number) {
      result
    }
  }

  claim if @window is none and issue.kind == @kind and @from.number is none and @to.number is none {
    every volume in issue.volume.first..=issue.volume.last {
      if @from.volume <= volume <= @to.volume { result }
    }
  }

  // An issue is left out if the range includes none of its numbers, however it's combined.
  claim if result and runs_forward(self) {
    any volume in issue.volume.first..=issue.volume.last {
      any number in issue.number.first..=issue.number.last { includes(self, volume, number) }
    }
  }

  issue.kind == @kind
    and not is_before(issue, @from)
    and not is_after(issue, @to)
    and @admits(issue)
}

pub fn Range.admits(self, issue: Issue) -> Bool {
  if @window is some(dates) { dates.admits(issue) } else { true }
}

fn is_before(issue: Issue, bound: Bound) -> Bool {
  if not issue.volume.has(bound.volume) { return issue.volume.last < bound.volume }
  bound.number is some(number) and issue.number.last < number
}

fn is_after(issue: Issue, bound: Bound) -> Bool {
  if not issue.volume.has(bound.volume) { return issue.volume.first > bound.volume }
  bound.number is some(number) and issue.number.first > number
}

test "a combined volume's issues answer to either of its numbers" {
  issue = Issue {
    title: 0,
    volume: Span { first: 5, last: 6 },
    kind: :regular,
    number: Span.single(2),
    years: Span.single(1944),
  }

  volume = each(4..=7)
  number = each(1..=3)
  bound = Bound { volume, number }
  expect Range { kind: :regular, from: bound, to: bound }.covers(issue)
    == (volume is 5..=6 and number == 2)
}
