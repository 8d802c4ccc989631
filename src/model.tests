// Compares the whole pipeline with a plain model, on generated histories and statements. The model
// works on pairs of numbers and sets of issues, and shares no code with the program.
import csv
import ./consortium
import ./history
import ./register
import ./statement

type Volume = Int where 1 <= it <= 5
type IssueNumber = Int where 1 <= it <= 5
type BindingId = Int where 1 <= it <= 3
type SupplementCount = Int where 0 <= it <= 2

// What a volume published. `issues` gives each one's first and last number.
table Pattern | issues: [(Int, Int)] {
  quarterly   | [(1, 1), (2, 2), (3, 3), (4, 4)]
  combined    | [(1, 1), (2, 3), (4, 4)]
  skipping    | [(1, 1), (3, 3)]
  suspended   | []
}

data Layout { pattern: Pattern, supplements: SupplementCount, is_combined_with_next: Bool }

// Volume n is dated 1950 + n.
data Published { volume: (Int, Int), is_supplement: Bool, number: (Int, Int), is_renamed: Bool }

fn label(numbers: (Int, Int)) -> Text {
  if numbers.0 == numbers.1 { "{numbers.0}" } else { "{numbers.0}/{numbers.1}" }
}

fn Published.years(self) -> Text { label((1950 + @volume.0, 1950 + @volume.1)) }

fn Published.months(self) -> Str {
  if @is_supplement { return "" }
  if @volume.0 != @volume.1 { "Dec/Jan" } else if @number.0 < 3 { "Apr" } else { "Sep/Oct" }
}

fn Published.is_dated(self, year: Int) -> Bool { @volume.0 <= year - 1950 <= @volume.1 }

fn Published.title(self) -> Str {
  if @is_renamed { "B,Earth" } else { "A,Soil" }
}

// If `writes_combined`, the library writes v.3/4 as that, and not as v.3 or v.4.
// The statements here give no months, so `has_months` should change nothing.
data World { published: List<Published>, writes_combined: Bool, has_months: Bool }

data WorldPlan {
  later: [Layout; 4],
  renamed_after: Volume,
  writes_combined: Bool,
  has_months: Bool,
}

fn WorldPlan.build(self) -> World {
  var published = List<Published>(), first = 1
  while first <= 5 {
    layout = @later.get(first - 2)
      else Layout { pattern: :combined, supplements: 1, is_combined_with_next: false }
    volume = (first, if layout.is_combined_with_next and first < 5 { first + 1 } else { first })
    is_renamed = first > @renamed_after
    for number in layout.pattern.issues {
      published.push(Published { volume, is_supplement: false, number, is_renamed })
    }

    if layout.pattern != :suspended {
      for it in 1..=layout.supplements {
        published.push(Published { volume, is_supplement: true, number: (it, it), is_renamed })
      }
    }

    first = volume.1 + 1
  }

  World { published, writes_combined: @writes_combined, has_months: @has_months }
}

fn World.history_file(self) -> Text {
  rows = @published.map(it => {
    issue = "{if it.is_supplement { "suppl." } else { "" }}{label(it.number)}"
    months = if @has_months { ",{it.months()}" } else { "" }
    "{it.title()},{if it.is_renamed { "A" } else { "" }},{label(it.volume)},{it.years()},{issue}{months}\n"
  })

  "journal,title,continues,volume,year,issues{if @has_months { ",months" } else { "" }}\n"
    + rows.join("")
}

// Returns the first and the last number of the volume that bears this one.
fn World.volume_of(self, number: Int) -> (Int, Int) {
  @published.first_where(it => it.volume.0 <= number <= it.volume.1)?.volume else (number, number)
}

fn World.as_written(self, volume: Int) -> (Int, Int) {
  if @writes_combined { @volume_of(volume) } else { (volume, volume) }
}

type Place =
  | volumes(Volume, Volume)
  | issue(Volume, IssueNumber)
  | run(Volume, IssueNumber, Volume, IssueNumber)
  | supplement(Volume, IssueNumber)
  | onward(Volume)

type Says = has | lacks | incomplete | unsure

// How many years after its first volume an entry is dated.
type Delay = Int where 0 <= it <= 1

data Claim {
  says: Says,
  place: Place,
  is_wordy: Bool,
  starts_row: Bool,
  prefers_comma: Bool,
  adds_supplements: Bool,
  delay: Delay?,
  adds_next_volume: Bool,     // only counts where `is_miscombined` says
  is_filed_as_renamed: Bool,  // only counts for the first claim of a row
  binding: BindingId,         // the same, and only in the bindings file
}

// A claim to hold something starts a row, since one that repeats its row's holdings is ambiguous.
fn Claim.is_first_in_row(self) -> Bool { @starts_row or @says == :has }

// A short run has no caption, so after a comma it would share its remark with the entry before.
fn Claim.follows_comma(self) -> Bool {
  @prefers_comma and not @is_first_in_row() and (@is_wordy or @place is not :run(_, _, _, _))
}

fn Claim.is_supplement(self) -> Bool { @place is :supplement(_, _) }

fn Claim.has_supplements(self) -> Bool { @adds_supplements and not @is_supplement() }

// Each end is a volume and an issue. A whole volume runs from 0 to 99.
fn Place.ends(self, world: World) -> ((Int, Int), (Int, Int)) {
  (one, other): ((Int, Int), (Int, Int)) = match self {
    :volumes(a, b) => ((min(a, b), 0), (max(a, b), 99))
    :issue(volume, number) | :supplement(volume, number) => ((volume, number), (volume, number))
    :run(a, m, b, n) => ((a, m), (b, n))
    :onward(volume) => ((volume, 0), (99, 99))
  }

  from = (world.as_written(one.0).0, one.1)
  to = (world.as_written(other.0).0, other.1)
  if from <= to { (from, to) } else { (to, from) }
}

// Whether a gap is written as "lacking volume 3/4 number 1", though v.3 and v.4 each had their own.
fn World.is_miscombined(self, drawn: Claim) -> Bool {
  (:issue(volume, number) | :supplement(volume, number)) = drawn.place else return false
  is_chosen = drawn.adds_next_volume and drawn.says == :lacks and drawn.is_wordy
  is_chosen and drawn.delay is none and every own in volume..=volume + 1 {
    @issue_at((own, number), drawn.is_supplement())?.volume == (own, own)
  }
}

// A claim as it's written in one world.
data Entry {
  drawn: Claim,
  from: (Int, Int),
  to: (Int, Int),
  place_words: Text,
  spanned: Set<Published>,     // what's between its ends
  in_volumes: Set<Published>,  // all that's in the volumes that it has any of
  is_backward: Bool,           // in a combined volume
  if_split: Set<Published>,    // what else a gap has if a combined volume is taken for two
  is_miscombined: Bool,
  wrong_year: Int?,
  reaches_renamed: Bool,  // whether it goes on into the later title, if it's open
}

fn World.entry(self, drawn: Claim, is_filed_as_renamed: Bool) -> Entry {
  ((from, last), is_miscombined) = (drawn.place.ends(self), @is_miscombined(drawn))
  to = if is_miscombined { (last.0 + 1, last.1) } else { last }
  start = (@volume_of(from.0).0, from.1)
  end = (@volume_of(to.0).0, to.1)
  in_volumes = @published.filter(it => start.0 <= it.volume.0 <= end.0)
  spanned = in_volumes.filter(it => {
    it.is_supplement == drawn.is_supplement()
      and start <= (it.volume.0, it.number.1)
      and (it.volume.0, it.number.0) <= end
  })

  if_split = in_volumes.filter(it => {
    is_counted = any volume in it.volume.0..=it.volume.1 {
      from <= (volume, it.number.1) and (volume, it.number.0) <= to
    }

    is_counted and it.is_supplement == drawn.is_supplement() and not spanned.has(it)
  })

  Entry {
    drawn,
    from,
    to,
    place_words: @place_words(drawn),
    spanned: Set.of(spanned),
    in_volumes: Set.of(in_volumes),
    is_backward: start > end,
    if_split: if drawn.says == :has or @writes_combined { Set() } else { Set.of(if_split) },
    is_miscombined,
    wrong_year: @wrong_year(drawn),
    reaches_renamed: is_filed_as_renamed or spanned.all(it => it.is_renamed),
  }
}

fn World.wrong_year(self, drawn: Claim) -> Int? {
  volume = drawn.place.ends(self).0.0
  year = 1950 + volume + try drawn.delay
  is_wrong = if @published.first_where(it => it.volume == @volume_of(volume)) is some(issue) {
    not issue.is_dated(year)
  } else {
    drawn.says != :has and @published.any(it => it.is_dated(year))
  }

  if is_wrong { year } else { none }
}

fn World.place_words(self, drawn: Claim) -> Text {
  ((first, m), (last, n)) = drawn.place.ends(self)
  a = label(if @is_miscombined(drawn) { (first, first + 1) } else { @as_written(first) })
  b = label(@as_written(last))
  year = if drawn.delay is some(delay) { " ({1950 + first + delay})" } else { "" }
  match (drawn.place, drawn.is_wordy) {
    (:volumes(_, _), true) => "volumes {a}{year} to {b}"
    (:volumes(_, _), false) => "v.{a}{year}-{b}"
    // A bare "3/4" after "lacking" could be an issue, and is refused.
    (:issue(_, _), true) => "{if a.has('/') { "volume " } else { "" }}{a} number {m}{year}"
    (:issue(_, _), false) => "v.{a}{year}:no.{m}"
    (:run(_, _, _, _), true) => "vol. {a}, no. {m}{year} to vol. {b}, no. {n}"
    (:run(_, _, _, _), false) => "{a}:{m}{year}-{b}:{n}"
    (:supplement(_, _), true) => "volume {a} supplement {m}{year}"
    (:supplement(_, _), false) => "v.{a}{year} suppl.{m}"
    (:onward(_), _) => "v.{a}{year}-"
  }
}

fn Entry.is_open(self) -> Bool { @drawn.place is :onward(_) }

fn Entry.words(self) -> Text {
  supplements = if @drawn.has_supplements() { " with supplements" } else { "" }
  place = @place_words + supplements
  match @drawn.says {
    :has => place
    :lacks if @is_open() and not @drawn.is_wordy => "{@place_words} (missing){supplements}"
    :unsure => if @drawn.is_wordy { "uncertain: {place}" } else { "{place} (?)" }
    :lacks => if @drawn.is_wordy {
      "lacking {place}"
    } else {
      "{@place_words} missing{supplements}"
    }
    :incomplete => if @drawn.is_wordy { "incomplete: {place}" } else { "{place} (incomplete)" }
  }
}

fn Entry.touches(self, issue: Published) -> Bool {
  @spanned.has(issue) or @drawn.has_supplements() and issue.is_supplement and @in_volumes.has(issue)
}

fn Entry.issues(self) -> Set<Published> { Set.of(@in_volumes.keys().filter(it => @touches(it))) }

// An open range is taken to stop with its title.
fn Entry.reaches(self, issue: Published) -> Bool {
  @touches(issue) and (not @is_open() or @reaches_renamed or not issue.is_renamed)
}

fn Entry.claims(self, issue: Published) -> Bool {
  @drawn.says == :has and @touches(issue) and (not @is_open() or issue.volume.0 <= @from.0)
}

fn Entry.subscribes_to(self, issue: Published) -> Bool {
  @drawn.says == :has and @is_open() and @reaches(issue)
}

fn Entry.is_by_number(self) -> Bool { @is_miscombined or @from.1 != 0 and @from.0 == @to.0 }

// Whether a range in a combined volume may have been meant to take in the issue.
fn Entry.may_mean(self, issue: Published) -> Bool {
  @if_split.has(issue) or @is_backward and not issue.is_supplement and @in_volumes.has(issue)
}

// Whether the issue is in the entry if its wrong year is right, and its first volume is wrong.
fn Entry.has_by_year(self, issue: Published) -> Bool {
  year = @wrong_year else return false
  is_up_to_end = @is_open() or @spanned.any(it => issue.volume.0 <= it.volume.0)
  issue.is_dated(year) or 1950 + issue.volume.0 > year and is_up_to_end
}

// Whether the entry keeps the issue from being held, however else it's claimed.
fn Entry.doubts(self, issue: Published) -> Bool {
  if @is_miscombined {
    is_same_kind = issue.is_supplement == @drawn.is_supplement()
    return @in_volumes.has(issue) and (is_same_kind or @drawn.has_supplements())
  }

  is_about_pages = @drawn.says == :incomplete and @from == @to
  is_doubtful = @drawn.says == :unsure or is_about_pages or @is_backward or @wrong_year is not none
  could_be_meant = @may_mean(issue) or @has_by_year(issue)
  is_doubtful and @touches(issue) or @drawn.says != :has and could_be_meant
}

// Whether the entry keeps the issue from being held, unless it's claimed by number.
fn Entry.suspects(self, issue: Published) -> Bool {
  @drawn.says == :incomplete and @from != @to and @touches(issue)
    or @drawn.says != :has
      and not @is_by_number()
      and issue.is_supplement
      and @in_volumes.has(issue)
}

fn Entry.takes_in(self, other: Entry) -> Bool {
  if not other.issues().is_empty() and @issues().has_all(other.issues()) { return true }
  if other.drawn.has_supplements() and not @drawn.has_supplements() { return false }
  if @drawn.is_supplement() == other.drawn.is_supplement() {
    return @from <= other.from and other.to <= @to
  }

  @drawn.has_supplements() and @from.0 <= other.from.0 <= @to.0
}

// The `entries` say what the `words` come to, so a later remark may have changed the first.
data Row {
  is_filed_as_renamed: Bool,
  binding: BindingId,
  words: Text = "",
  entries: List<Entry> = [],
  list_start: Size? = none,  // the entry whose leading word is still in force
  lists_gaps: Bool = false,  // whether the last entry is in a list that "lacking" leads
}

fn Row.words_with(self, it: Entry) -> Text {
  if @entries.is_empty() { return it.words() }
  "{@words}{if it.drawn.follows_comma() { "," } else { ";" }} {it.words()}"
}

// Whether this entry would be in such a list, if it came next.
fn Row.lists_as_gap(self, world: World, it: Entry) -> Bool {
  if it.drawn.is_wordy { return it.drawn.says == :lacks }
  if not @lists_gaps or it.drawn.follows_comma() { return @lists_gaps }
  first = @entries[0].drawn.says
  if first == :has { return false }
  first == :lacks
    or ["incomplete", "uncertain"].any(word => @words.starts_with(word))
    or @entries.any(run => {
      run.drawn.says != :lacks and run.from.0 <= it.from.0 <= world.as_written(run.to.0).1
    })
}

// "Incomplete" can't directly follow an issue or a supplement in a list of gaps.
fn Row.refuses(self, world: World, it: Entry) -> Bool {
  it.drawn.says == :incomplete and it.to.1 != 99 and @lists_as_gap(world, it)
}

fn Row.add(edit self, world: World, drawn: Claim) {
  it = world.entry(drawn, @is_filed_as_renamed)
  @lists_gaps = @lists_as_gap(world, it)
  @words = @words_with(it)
  if it.drawn.is_wordy and it.drawn.says != :has {
    @list_start = @entries.size
  } else if not it.drawn.follows_comma() {
    @list_start = none
  }

  @entries.push(it)
  if @entries[0].drawn.says == :has and @lists_issues_of_holdings() {
    @entries[0] =
      world.entry(Claim { ..@entries[0].drawn, says: :incomplete }, @is_filed_as_renamed)
  }
}

// Whether "incomplete:" heads a list that has an issue, and isn't wholly outside what's before it.
fn Row.lists_issues_of_holdings(self) -> Bool {
  start = @list_start else return false
  (earlier, list) = (@entries[..start], @entries[start..])
  list[0].drawn.says == :incomplete
    and list.any(it => it.drawn.place is :issue(_, _) | :run(_, _, _, _))
    and earlier.any(run => run.drawn.says != :lacks and list.any(it => run.meets(it)))
}

// Whether two entries have anything in common, by their numbers.
fn Entry.meets(self, other: Entry) -> Bool {
  if @drawn.is_supplement() == other.drawn.is_supplement()
      and @from <= other.to
      and other.from <= @to {
    return true
  }

  both = [@drawn, other.drawn]
  both.any(it => it.has_supplements())
    and both.all(it => it.has_supplements() or it.is_supplement())
    and @from.0 <= other.to.0
    and other.from.0 <= @to.0
}

// Checks that the program refuses just what the model does. The library then starts a new row, as
// the report advises, since an unreadable one would hide the other rules.
fn World.is_refused(self, row: Row, drawn: Claim) -> Bool {
  it = @entry(drawn, row.is_filed_as_renamed)
  words = row.words_with(it)
  is_unreadable = statement.parse(words).is_empty() catch _ { true }
  expect (words, is_unreadable) == (words, row.refuses(self, it))
  is_unreadable
}

fn World.rows(self, claims: [Claim]) -> List<Row> {
  var rows = List<Row>()
  for it in claims {
    if rows.is_empty() or it.is_first_in_row() or @is_refused(rows[rows.size - 1], it) {
      rows.push(Row {
        is_filed_as_renamed: it.is_filed_as_renamed and @published.any(issue => issue.is_renamed),
        binding: it.binding,
      })
    }

    edit row = rows[rows.size - 1]
    row.add(self, it)
  }

  rows
}

fn Row.journal(self) -> Str {
  if @is_filed_as_renamed { "B" } else { "A" }
}

// Returns the closing remarks that may be meant for the row's claim to hold something.
fn Row.nearby_remarks(self) -> List<Says> {
  (first, later) = (@entries[0], @entries[1..])
  if first.drawn.says != :has { return [] }
  clause = later[..later.find_where(next => not next.drawn.follows_comma()) else later.size]
  clause
    .filter(next => not next.drawn.is_wordy and not first.takes_in(next))
    .map(it => it.drawn.says)
}

// Whether that claim may be meant as a gap in an incomplete run of its own row.
fn Row.is_ambiguous_alone(self) -> Bool {
  own = @entries[0].spanned
  @nearby_remarks().has(:lacks) and not own.is_empty() and @entries.any(run => {
    run.drawn.says == :incomplete
      and not run.spanned.is_empty()
      and run.issues().has_all(own)
      and run.spanned != own
  })
}

// Whether it may be that, or a gap in a run of another of the `rows`, where this one is at
// `position`.
fn Row.is_ambiguous(self, rows: [Row], position: Size) -> Bool {
  (own, remarks) = (@entries[0].issues(), @nearby_remarks())
  if own.is_empty() or remarks.is_empty() { return false }
  @is_ambiguous_alone() or any at, row in rows {
    at != position and row.entries.any(run => {
      reached = Set.of(run.issues().keys().filter(it => run.reaches(it)))
      counts = run.drawn.says == :has or run.drawn.says == :incomplete and remarks.has(:lacks)
      counts and reached.has_all(own) and reached != own
    })
  }
}

type Verdict = held | uncertain | missing

// Gives each issue in the register its status, in the history's order. An open range claims the
// `bound` issues that it reaches.
fn World.verdicts(
  self,
  rows: [Row],
  shelved: [Row] = [],
  bound: [Published] = [],
) -> Map<Published, Verdict> {
  stated = rows.flat_map(row => row.entries)
  said = stated + shelved.flat_map(row => row.entries)
  var ambiguous = shelved.filter(row => row.is_ambiguous_alone()).map(row => row.entries[0])
  for at, row in rows {
    if row.is_ambiguous(rows, at) { ambiguous.push(row.entries[0]) }
  }

  var verdicts = Map<Published, Verdict>()
  for issue in @published {
    claims = stated.filter(it => it.claims(issue) or bound.has(issue) and it.subscribes_to(issue))
    is_in_doubt = said.any(it => it.doubts(issue))
      or ambiguous.any(it => it.touches(issue))
      or said.any(it => it.suspects(issue)) and not claims.any(it => it.is_by_number())
    if said.any(it => it.drawn.says == :lacks and not it.is_miscombined and it.touches(issue)) {
      verdicts[issue] = :missing
    } else if not claims.is_empty() and not is_in_doubt {
      verdicts[issue] = :held
    } else if stated.any(
      it => it.drawn.says != :lacks and (it.reaches(issue) or it.may_mean(issue))
    ) {
      verdicts[issue] = :uncertain
    }
  }

  // Claims by number are believed so long as the volume's gap can be somewhere else.
  suspected =
    @published.filter(issue => not issue.is_supplement and said.any(it => it.suspects(issue)))
  for _, issues in suspected.group_by(issue => issue.volume) {
    if issues.all(issue => verdicts.get(issue) == :held) {
      for issue in issues { verdicts[issue] = :uncertain }
    }
  }

  verdicts
}

data Binding { id: BindingId, first_row: Size, issues: Set<Published> }

// All that one library says, and what should come of it.
data Model {
  world: World,
  rows: List<Row>,
  shelved: List<Row>,
  verdicts: Map<Published, Verdict>,
  bindings: List<Binding>,
}

fn Model.new(world: World, claims: [Claim], contents: [Claim]) -> Model {
  (rows, shelved) = (world.rows(claims), world.rows(contents))
  bindings = shelved.group_by(row => row.binding).map((id, own) => {
    alone = world.verdicts(own)
    Binding {
      id,
      first_row: shelved.find_where(row => row.binding == id) else panic("a row has this id"),
      issues: Set.of(alone.keys().filter(it => alone[it] != :missing)),
    }
  })

  bound = world.published.filter(issue => {
    bindings.filter(it => it.issues.has(issue)) is [only]
      and shelved.any(row => row.binding == only.id and row.entries.any(it => it.claims(issue)))
  })

  Model { world, rows, shelved, verdicts: world.verdicts(rows, shelved, bound), bindings }
}

fn Model.binding_of(self, issue: Published) -> BindingId? {
  if @verdicts.get(issue) == :missing { return none }
  if @bindings.filter(it => it.issues.has(issue)) is [only] { only.id } else { none }
}

fn Model.statements_file(self) -> Text {
  "library,journal,statement\n" + @rows.map(row => "Ash,{row.journal()},\"{row.words}\"\n").join("")
}

fn Model.bindings_file(self) -> Text {
  "library,journal,binding,contents\n"
    + @shelved.map(row => "Ash,{row.journal()},{row.binding},\"{row.words}\"\n").join("")
}

// Returns the register of these issues, each in the binding that `binding_of` gives.
fn Model.register(self, issues: [Published], binding_of: fn(Published) -> BindingId?) -> Text {
  var text = "library,journal,title,volume,kind,number,year,status,binding\n"
  for it in issues {
    kind = if it.is_supplement { "supplement" } else { "issue" }
    id = if binding_of(it) is some(id) { "{id}" } else { "" }
    text += "Ash,{it.title()},{label(it.volume)},{kind},{label(it.number)},{it.years()},{@verdicts[it].name},{id}\n"
  }

  text
}

// Returns the issue that one end of an entry names, or for a whole volume, any of its issues.
fn World.issue_at(self, end: (Int, Int), is_supplement: Bool) -> Published? {
  @published.first_where(it => {
    it.volume.0 <= end.0 <= it.volume.1
      and it.is_supplement == is_supplement
      and (end.1 is 0 | 99 or it.number.0 <= end.1 <= it.number.1)
  })
}

// Returns what the report should say of an entry, apart from how it sits with others.
fn World.concerns(self, row: Row, it: Entry) -> List<Text> {
  is_supplement = it.drawn.is_supplement()
  to = if it.is_open() { (it.from.0, 99) } else { it.to }
  (first, last) = (@issue_at(it.from, is_supplement), @issue_at(to, is_supplement))
  is_unpublished = first is none
    or last is none
    or it.is_miscombined
    or (any volume in it.from.0..=to.0 { @issue_at((volume, 0), false) is none })
    or it.is_by_number()
      and any number in it.from.1..=to.1 { @issue_at((to.0, number), is_supplement) is none }
  starts_inside =
    first is some(issue) and (issue.volume.0 < it.from.0 or issue.number.0 < it.from.1)
  ends_inside = last is some(issue)
    and not it.is_open()
    and (issue.volume.1 > @as_written(to.0).1 or issue.number.1 > to.1)
  candidates: List<(Text, Bool)> = [
    ("incomplete", it.drawn.says == :incomplete),
    ("uncertain", it.drawn.says == :unsure),
    ("open range", it.drawn.says == :has and it.is_open()),
    ("never published", is_unpublished),
    ("wrong year", it.wrong_year is not none),
    ("ambiguous", it.is_backward or not it.if_split.is_empty()),
    ("part of a combined issue", starts_inside or ends_inside),
    (
      "other title",
      it.spanned.any(
        issue => issue.volume.0 <= to.0 and issue.is_renamed != row.is_filed_as_renamed
      ),
    ),
  ]

  candidates.filter(((_, applies)) => applies).map(((concern, _)) => concern)
}

// Returns the gaps outside the row's holdings that follow a gap inside them.
fn Row.stray_gaps(self) -> List<Entry> {
  run = @entries[0]
  if run.drawn.says != :has or run.spanned.is_empty() { return [] }
  gaps = @entries.filter(it => it.drawn.says == :lacks and not it.spanned.is_empty())
  inside = gaps.map(gap => {
    issues = gap.spanned.keys()
    run.touches(issues[0]) or run.touches(issues[issues.size - 1])
  })

  var stray = List<Entry>()
  for at, gap in gaps {
    if not inside[at] and inside[..at].has(true) { stray.push(gap) }
  }

  stray
}

// A line of the report, without its detail. `at` is the row's position in its file.
fn Row.report_line(self, file: Str, at: Size, concern: Str, words: Str) -> Text {
  "Ash|{@journal()}|{file}|{at + 2}|{concern}|{words}"
}

fn Model.report(self) -> Set<Text> {
  var lines = List<Text>()
  for file in ["statements", "bindings"] {
    for at, row in if file == "statements" { @rows } else { @shelved } {
      for it in row.entries {
        lines += @world.concerns(row, it)
          .map(concern => row.report_line(file, at, concern, it.place_words))
      }

      lines += row.stray_gaps().map(it => row.report_line(file, at, "ambiguous", it.place_words))
    }
  }

  for at, row in @rows {
    first = row.entries[0]
    if row.is_ambiguous(@rows, at) {
      // That takes in all that the row holds, so nothing is left to be contradicted.
      lines.push(row.report_line("statements", at, "ambiguous", first.place_words))
    } else if @world.verdicts([row])
        .any((issue, alone) => alone == :held and @verdicts[issue] != :held) {
      lines.push(row.report_line("statements", at, "contradicted", row.words))
    }
  }

  for at, row in @shelved {
    if row.is_ambiguous_alone() {
      lines.push(row.report_line("bindings", at, "ambiguous", row.entries[0].place_words))
    }
  }

  for it in @bindings {
    lines += @concerns(it).map(
      concern => @shelved[it.first_row].report_line("bindings", it.first_row, concern, "{it.id}")
    )
  }

  Set.of(lines)
}

fn Model.concerns(self, it: Binding) -> List<Text> {
  var concerns = List<Text>()
  if it.issues.any(issue => not @verdicts.has(issue)) { concerns.push("unclaimed binding") }
  if not it.issues.is_empty() and it.issues.all(issue => @verdicts.get(issue) == :missing) {
    concerns.push("contradicted")
  }

  if it.issues.any(
    issue => @verdicts.get(issue) is some(:held | :uncertain) and @binding_of(issue) is none
  ) {
    concerns.push("overlapping bindings")
  }

  concerns
}

data Files { register: Text, statements: Text, volumes: Text, report: Text }

fn run_pipeline(world: World, statements: Str, bindings: Str? = none) -> Files {
  known = history.read_history(world.history_file())
  var members = consortium.read_statements(known, statements), written = List<u8>()
  if bindings is some(text) { members.read_bindings(known, text) }
  outcome = register.write(known, members, bytes => written.extend(bytes))
  expect outcome.skipped_rows() == 0
  Files {
    register: written.into_text() else panic("the register is text"),
    statements: outcome.statements_file,
    volumes: outcome.volumes_file,
    report: outcome.report_file(),
  }
}

fn Model.expect_volumes(self, file: Str) {
  listed = csv.rows(file, ',')[1..]
  expect listed.size == @bindings.size
  for at, it in @bindings {
    [library, journal, id, contents, held, uncertain] =
      listed[at] else panic("there are six columns")
    issues = @verdicts.keys().filter(issue => @binding_of(issue) == it.id)
    expect (library, journal, id) == ("Ash", @shelved[it.first_row].journal(), "{it.id}")
    expect held == "{issues.count(issue => @verdicts[issue] == :held)}"
    expect uncertain == "{issues.count(issue => @verdicts[issue] == :uncertain)}"
    expect contents.is_empty() == issues.is_empty()
    if not issues.is_empty() {
      expanded = run_pipeline(@world, "library,journal,statement\nAsh,A,\"{contents}\"\n")
      expect expanded.register == @register(issues, _ => none)
    }
  }
}

fn Model.expect_same_files(self) {
  issues = @verdicts.keys()
  written = run_pipeline(@world, @statements_file(), @bindings_file())
  expect written.register == @register(issues, it => @binding_of(it))
  @expect_volumes(written.volumes)
  reported = csv.rows(written.report, ',')[1..].map(cells => cells[..6].join("|"))
  expect Set.of(reported).keys().sorted() == @report().keys().sorted()

  // The normalized statements give the same issues.
  unbound = run_pipeline(@world, written.statements)
  expect unbound.register == @register(issues, _ => none)
  expect unbound.statements == written.statements

  // So they do with the bindings, but for held issues that a binding says may be gaps.
  bound = run_pipeline(@world, written.statements, @bindings_file()).register.lines()
  expect bound.size == issues.size + 1
  for at, line in written.register.lines()[1..] {
    may_be_gap = @shelved.any(row => row.entries.any(it => it.suspects(issues[at])))
    expect bound[at + 1] == line
      or may_be_gap and bound[at + 1] == line.replace(",held,", ",uncertain,")
  }
}

test "the files match the model, and so does the register of the normalized statements" (
  plan: WorldPlan,
  claims: List<Claim>,
  contents: List<Claim>,
) {
  world = plan.build()
  Model(world, claims, []).expect_same_files()
  Model(world, claims, contents).expect_same_files()

  // A long list leaves nearly everything missing, which would hide the other rules.
  shelves = contents.chunks(3)
  for at, few in claims.chunks(4) {
    Model(world, few, []).expect_same_files()
    if shelves.get(at) is some(shelf) { Model(world, few, shelf).expect_same_files() }
  }
}

// Few lists of claims have an open range and bindings that agree with it, so this starts from
// those.
test "the files match the model where an open range is bound" (
  plan: WorldPlan,
  drawn: [Claim; 5],
  start: Volume,
  bound: Volume,
) {
  [range, whole, part, remark, shelf_remark] = drawn
  claims = [Claim { ..range, says: :has, place: :onward(min(start, bound)), delay: none }, remark]
  contents = [
    Claim { ..whole, says: :has, place: :volumes(start, bound), delay: none },
    Claim { ..part, says: :has },
    shelf_remark,
  ]

  world = plan.build()
  for claim_count in 1..=2 {
    for content_count in 1..=3 {
      Model(world, claims[..claim_count], contents[..content_count]).expect_same_files()
    }
  }
}
