// Compares statements with dates against a plain model, which works on sets of months and shares no
// code with the program. Each entry has a row of its own, so no entry repeats another.
import ./consortium
import ./history
import ./inventory

// What came out in a year. A `term` runs into the next, and `halves` are two volumes.
type Pattern = whole | halves | term | nothing
data Layout { pattern: Pattern, has_months: Bool, has_supplement: Bool }

// Years are counted from 1950, and months from January 1950. Without months, `time` is every month
// of the row's years.
data Published {
  volume: Int,
  number: Int?,  // none for a supplement
  years: (Int, Int),
  time: List<Int>,
  has_months: Bool,
}

const month_names: List<Text> = [
  "Jan", "Feb", "Mar", "Apr", "May", "June", "July", "Aug", "Sept", "Oct", "Nov", "Dec",
]

fn months_between(first: Int, last: Int) -> List<Int> {
  List.filled_by(max(last - first + 1, 0), at => first + at)
}

data World { published: List<Published> = [], file: Text = "", volumes: Int = 0 }

fn World.new(layouts: [Layout]) -> World {
  var world = World { file: "journal,title,continues,volume,year,issues,months\n" }
  for year, layout in layouts {
    match layout.pattern {
      :whole => world.add_volume(year, layout, [[0], [3], [6, 7], [9]])
      :term => world.add_volume(year, layout, [[9], [11, 12], [15]])
      :halves => {
        world.add_volume(year, layout, [[0], [3]])
        world.add_volume(year, layout, [[6, 7], [9]])
      }
      :nothing => {}
    }
  }

  // There's always a volume.
  world.add_volume(
    layouts.size,
    Layout { pattern: :whole, has_months: true, has_supplement: false },
    [[3]],
  )
  world
}

fn World.add_volume(edit self, year: Int, layout: Layout, issues: List<List<Int>>) {
  @volumes += 1
  years = (year, if layout.pattern == :term { year + 1 } else { year })
  undated = Published {
    volume: @volumes,
    number: none,
    years,
    time: months_between(years.0 * 12, years.1 * 12 + 11),
    has_months: false,
  }

  for at, months in issues {
    time = if layout.has_months { months.map(month => year * 12 + month) } else { undated.time }
    @published.push(Published { ..undated, number: at + 1, time, has_months: layout.has_months })
  }

  if layout.has_supplement { @published.push(undated) }
  names = issues.map(months => months.map(month => month_names[month % 12]).join("/")).join(", ")
  @file += "A,Soil,,{@volumes},{1950 + years.0}-{1950 + years.1},"
  @file += "\"1-{issues.size}{if layout.has_supplement { ", suppl.1" } else { "" }}\","
  @file += "\"{if layout.has_months { names } else { "" }}\"\n"
}

type Year = Int where 0 <= it <= 5
type Month = Int where 0 <= it <= 11
type Date = year(Year) | split(Year) | month(Year, Month)

fn Date.months(self) -> (Int, Int) {
  match self {
    :year(year) => (year * 12, year * 12 + 11)
    :split(year) => (year * 12, year * 12 + 23)
    :month(year, month) => (year * 12 + month, year * 12 + month)
  }
}

fn Date.words(self, is_wordy: Bool) -> Text {
  match self {
    :year(year) => "{1950 + year}"
    :split(year) => "{1950 + year}/{51 + year}"
    :month(year, month) if is_wordy => "{month_names[month]}. {1950 + year}"
    :month(year, month) => "{1950 + year}:{month_names[month]}"
  }
}

type Choice = Int where 0 <= it <= 20

// A Choice picks a volume or an issue from those that there are.
type Place = date(Date) | dates(Date, Date) | onward(Date) | narrowed(Choice, Month) | issue(Choice)

type Says = has | lacks | incomplete | unsure
data Claim { says: Says, place: Place, has_supplements: Bool, is_wordy: Bool }

// What some dates come to. `possible` includes `covered`.
data Reach { covered: List<Published>, possible: List<Published>, is_partial: Bool = false }

fn World.rows_of(self, date: Date) -> List<Published> {
  :split(year) = date else return []
  @published.filter(it => it.years == (year, year + 1))
}

// Without a last date, it runs to the end of the journal.
fn World.reach(self, first: Date, last: Date?) -> Reach {
  (first_rows, last_rows) = (@rows_of(first), if last is some(date) { @rows_of(date) } else { [] })
  months = months_between(first.months().0, last?.months().1 else 99)

  // Two years that no row has are only possible, at either end.
  sure = months.filter(month => {
    not (first is :split(_) and first_rows.is_empty() and month <= first.months().1)
      and not (last is some(date)
        and date is :split(_)
        and last_rows.is_empty()
        and month >= date.months().0)
  })

  rows = @published.filter(it => {
    it.volume >= (first_rows.first()?.volume else 0)
      and it.volume <= (last_rows.last()?.volume else 99)
  })

  covered = rows.filter(it => {
    if it.has_months {
      it.time.any(month => sure.has(month))
    } else {
      it.time.all(month => sure.has(month))
    }
  })

  Reach {
    covered,
    possible: rows.filter(it => it.time.any(month => months.has(month))),
    is_partial: covered.any(it => it.time.any(month => not months.has(month))),
  }
}

// A claim as it's written in one world. `start` is all of `reach`, unless the range is open.
data Entry {
  drawn: Claim,
  words: Text,
  reach: Reach,
  start: Reach,
  years: (Int, Int),
  last_named_year: Int,  // that's 1951 for "1950/51-Feb. 1950", which ends in 1950
  is_in_one_year: Bool,  // by months or by number
  is_one_issue: Bool,    // or one month
}

fn World.entry(self, drawn: Claim) -> Entry {
  match drawn.place {
    :date(date) | :onward(date) => @dated_entry(drawn, date, date)
    :dates(one, other) if one.months() <= other.months() => @dated_entry(drawn, one, other)
    :dates(one, other) => @dated_entry(drawn, other, one)
    :narrowed(choice, month) => {
      chosen = @published[choice % @published.size]
      alone = @dated_entry(drawn, :month(chosen.years.1, month), :month(chosen.years.1, month))
      covered = alone.reach.covered.filter(it => it.volume == chosen.volume)
      reach = Reach {
        covered,
        possible: alone.reach.possible.filter(it => it.volume == chosen.volume),
        is_partial: covered.any(it => it.time.size > 1),
      }

      Entry { ..alone, words: "v.{chosen.volume} ({alone.words})", reach, start: reach }
    }
    :issue(choice) => {
      regular = @published.filter(it => it.number is not none)
      chosen = regular[choice % regular.size]
      reach = Reach { covered: [chosen], possible: [chosen] }
      month = Date.month(chosen.time[0] / 12, chosen.time[0] % 12).words(drawn.is_wordy)
      Entry {
        drawn: Claim { ..drawn, has_supplements: false },
        words: "v.{chosen.volume} no.{chosen.number else 0} ({month})",
        reach,
        start: reach,
        years: chosen.years,
        last_named_year: chosen.years.1,
        is_in_one_year: true,
        is_one_issue: true,
      }
    }
  }
}

fn World.dated_entry(self, drawn: Claim, first: Date, last: Date) -> Entry {
  is_open = drawn.place is :onward(_)
  end = if first == last { "" } else { "-{last.words(drawn.is_wordy)}" }
  years = (first.months().0 / 12, last.months().1 / 12)
  by_months = not is_open and first is :month(_, _) and last is :month(_, _)
  Entry {
    drawn,
    words: first.words(drawn.is_wordy) + if is_open { "-" } else { end },
    reach: @reach(first, if is_open { none } else { last }),
    start: @reach(first, last),
    years,
    last_named_year: max(years.1, first.months().1 / 12),
    is_in_one_year: by_months and years.0 == years.1,
    is_one_issue: by_months and first == last,
  }
}

fn Entry.cell(self) -> Text {
  lead = match @drawn.says {
    :has => ""
    :lacks => "lacking "
    :incomplete => "incomplete: "
    :unsure => "uncertain: "
  }

  "\"{lead}{@words}{if @drawn.has_supplements { " with supplements" } else { "" }}\""
}

fn Entry.has(self, issues: [Published], issue: Published) -> Bool {
  issues.has(issue) and (issue.number is not none or @drawn.has_supplements)
}

fn Entry.covers_nothing(self) -> Bool { @reach.possible.all(it => it.number is none) }

// Whether the entry keeps the issue from being held, however else it's claimed.
fn Entry.doubts(self, issue: Published) -> Bool {
  is_doubt = @drawn.says is :lacks | :unsure or @drawn.says == :incomplete and @is_one_issue
  is_in_years = issue.time.any(month => @years.0 <= month / 12 <= @last_named_year)
  is_doubt and @has(@reach.possible, issue)
    or @drawn.says == :lacks and @covers_nothing() and is_in_years
}

// Whether it does so unless the issue is claimed by number.
fn Entry.suspects(self, issue: Published) -> Bool {
  if issue.number is not none or @drawn.has_supplements {
    return @drawn.says == :incomplete and not @is_one_issue and @reach.possible.has(issue)
  }

  issues = if @is_in_one_year { @reach.covered } else { @reach.possible }
  @drawn.says != :has and issues.has(issue)
}

fn Entry.may_have(self, issue: Published) -> Bool {
  @drawn.says != :lacks and @has(@reach.possible, issue)
}

// Each of the `contents` is a binding of its own.
fn World.verdicts(self, stated: [Entry], contents: [Entry]) -> List<Text> {
  entries = stated + contents
  var verdicts: List<Text> = @published.map(issue => {
    is_bound = contents.filter(it => it.may_have(issue)) is [only]
      and only.drawn.says == :has
      and only.has(only.start.covered, issue)
    claims = stated.filter(it => {
      it.drawn.says == :has
        and (it.has(it.start.covered, issue) or is_bound and it.has(it.reach.covered, issue))
    })

    is_in_doubt = entries.any(it => it.doubts(issue))
      or entries.any(it => it.suspects(issue)) and not claims.any(it => it.drawn.place is :issue(_))
    if entries.any(it => it.drawn.says == :lacks and it.has(it.reach.covered, issue)) {
      "missing"
    } else if not claims.is_empty() and not is_in_doubt {
      "held"
    } else if stated.any(it => it.may_have(issue)) {
      "uncertain"
    } else {
      "no record"
    }
  })

  // Claims by number are believed so long as the volume's gap can be somewhere else.
  suspected = months_between(0, @published.size - 1).filter(at => {
    @published[at].number is not none and entries.any(it => it.suspects(@published[at]))
  })

  for _, positions in suspected.group_by(at => @published[at].volume) {
    if positions.all(at => verdicts[at] == "held") {
      for at in positions { verdicts[at] = "uncertain" }
    }
  }

  verdicts
}

// Returns each of the concerns that the entry should have once, in order.
fn World.concerns(self, it: Entry) -> List<Text> {
  reaches: List<Reach> = if it.drawn.says == :has { [it.reach, it.start] } else { [it.reach] }
  has_empty_year = it.drawn.place is not :narrowed(_, _) and any year in it.years.0..=it.years.1 {
    not @published.any(issue => issue.years.0 <= year <= issue.years.1)
  }

  candidates: List<(Text, Bool)> = [
    ("incomplete", it.drawn.says == :incomplete),
    ("never published", it.covers_nothing() or has_empty_year),
    ("open range", it.drawn.says == :has and it.drawn.place is :onward(_)),
    ("part of a combined issue", it.reach.is_partial),
    ("uncertain", it.drawn.says == :unsure),
    (
      "vague date",
      reaches.any(reach => {
        reach.possible.any(issue => it.has(reach.possible, issue) and not reach.covered.has(issue))
      }),
    ),
  ]

  candidates.filter(((_, applies)) => applies).map(((concern, _)) => concern)
}

fn World.expect_same(self, claims: [Claim], shelved: [Claim] = []) {
  (entries, contents) = (claims.map(it => @entry(it)), shelved.map(it => @entry(it)))
  known = history.read_history(@file)
  rows = entries.map(it => "Ash,A,{it.cell()}\n").join("")
  bindings = List.filled_by(contents.size, at => "Ash,A,{at},{contents[at].cell()}\n").join("")
  var members = consortium.read_statements(known, "library,journal,statement\n{rows}")
  members.read_bindings(known, "library,journal,binding,contents\n{bindings}")
  found = inventory.take_inventory(known.journals[0], members.holdings.values()[0])
  var statuses: List<Text> = List.filled(@published.size, "no record")
  for record in found.records { statuses[record.issue] = record.status.name }
  expect (rows, bindings, statuses) == (rows, bindings, @verdicts(entries, contents))
  for at, it in entries {
    // A range may split a combined issue at each end.
    var concerns = List<Text>()
    for note in found.notes.filter(
      note => note.origin.file == :statements and note.origin.line == at + 2
    ) {
      match note.finding.concern {
        :contradicted => {}
        :part_of_combined => concerns.push_unique(note.finding.concern.label)
        else => concerns.push(note.finding.concern.label)
      }
    }

    expect (it.words, concerns.sorted()) == (it.words, @concerns(it))
  }
}

test "dates give the records and the concerns that the model does" (
  layouts: [Layout; 4],
  claims: List<Claim>,
) {
  world = World(layouts)
  for it in claims {
    world.expect_same([it])
    everything = Claim {
      says: :has,
      place: :dates(:year(0), :year(5)),
      has_supplements: true,
      is_wordy: true,
    }

    world.expect_same([everything, it])
  }

  for few in claims.chunks(4) { world.expect_same(few) }
}

test "a bound open range of dates gives the records and the concerns that the model does" (
  layouts: [Layout; 4],
  start: Date,
  drawn: [Claim; 4],
) {
  world = World(layouts)
  range = Claim { ..drawn[0], says: :has, place: :onward(start) }
  (bound, remark) = (drawn[1..3].map(it => Claim { ..it, says: :has }), drawn[3])
  for it in bound { world.expect_same([range], [it]) }
  world.expect_same([range], bound)
  world.expect_same([range, remark], bound)
  world.expect_same([range], bound + [remark])
}
