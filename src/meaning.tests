// Draws what a library means, writes that as a library would, and expects the register and the
// report to say just that. The proofs start from parsed entries, so they can't see a misreading.
import ./evidence { Status }
import ./report { Concern }
import ./samples { inventory_of, quarterly_history }
import ./statement

type Volume = Int where 1 <= it <= 12

// Each volume has no.1-4, and then one supplement.
const supplement = 5
type Part = Int where 1 <= it <= supplement

fn part_words(part: Part) -> Text {
  if part == supplement { "suppl.1" } else { "no.{part}" }
}

// The months of no.1-4.
const months: List<Text> = ["Jan", "Apr", "Jul", "Oct"]

// `meant` takes a volume and a part.
fn expect_reading(text: Str, concerns: [Concern], meant: fn(Int, Int) -> Status?) {
  expect_rows([text], [], concerns, meant)
}

// The same, for a library's statements and the contents of its one binding.
fn expect_rows(rows: [Str], contents: [Str], concerns: [Concern], meant: fn(Int, Int) -> Status?) {
  found = inventory_of(quarterly_history("1-4, suppl.1", months.join(", ")), "q", rows, contents)
  statuses = Map.of(found.records, record => (record.issue, record.status))
  var misread = List<Text>()
  for at in 0..12 * supplement {
    (volume, part) = (at / supplement + 1, at % supplement + 1)
    if statuses.get(at) != meant(volume, part) {
      misread.push("v.{volume} {part_words(part)} in {rows}, bound as {contents}")
    }
  }

  expect misread == []
  expect found.notes.map(note => note.finding.concern) == concerns
}

table Separator | words: Str {
  comma         | ", "
  also          | " and "
  both          | ", and "
  semicolon     | "; "
}

type Synonym = lacks | lacking | missing | wants | wanting

type Shape = whole_volume | cited(Part) | lacked(Part, Synonym)
data Gap { volume: Volume, shape: Shape, separator: Separator, is_dated: Bool, is_bare: Bool }

fn Gap.words(self, is_first: Bool) -> Text {
  // A bare number would be a year after a parenthesis, and on its own an issue after an issue.
  caption = if @is_bare and not is_first and @shape != :whole_volume { "" } else { "v." }
  volume = if @is_dated { "{caption}{@volume} ({1949 + @volume})" } else { "{caption}{@volume}" }
  lead = if is_first { "lacking " } else { "" }
  match @shape {
    :whole_volume => "{lead}{volume}"
    :cited(part) => "{lead}{volume} {part_words(part)}"
    :lacked(part, synonym) => "{volume} {synonym.name} {part_words(part)}"
  }
}

fn Gap.has(self, volume: Int, part: Int) -> Bool {
  volume == @volume and match @shape {
    :whole_volume => part != supplement
    :cited(lacked) | :lacked(lacked, _) => part == lacked
  }
}

test "a list of gaps lacks what it names, and nothing else" (
  first: Gap,
  later: List<Gap>,
  is_in_parentheses: Bool,
) {
  var list = first.words(is_first: true)
  for gap in later {
    starts_anew = gap.separator == :semicolon and not is_in_parentheses
    list += gap.separator.words + gap.words(is_first: starts_anew)
  }

  gaps = later + [first]
  text = if is_in_parentheses { " ({list})" } else { ", {list}" }
  expect_reading("v.1-12 with supplements{text}", [], (volume, part) => {
    if gaps.any(gap => gap.has(volume, part)) { return :missing }
    lacks_volume = gaps.any(gap => gap.volume == volume and gap.shape == :whole_volume)
    if part == supplement and lacks_volume { :uncertain } else { :held }
  })
}

test "an exception to a lacking volume is never taken for another gap" {
  gap = each(
    "lacking v.5",
    "lacking v.3 and 5 (1954)",
    "lacking v.3-5",
    "lacking v.5 with supplements",
    "v.2 lacks no.1, v.5",
    "v.5 missing",
  )
  part = each("no.1", "no.1-2", "suppl.1", "v.5 no.1", "5:1")
  exception = each(" except {part}", ", Except: {part}", " (except {part})")
  expect_reading("v.1-12, {gap}{exception}", [:unreadable], (_, _) => none)
}

test "an exception to a run that's lacking, incomplete or uncertain is refused" {
  run = each(Run.all).words
  subject = each("lacking {run}", "lacking {run}, v.9", "{run}{each(Remark.all).words}")
  exception = each(" except v.5 no.3", ", except 5:3-v.8", " (except v.5 no.3)", "; except 5:3")
  expect_reading("v.1-12, {subject}{exception}", [:unreadable], (_, _) => none)
}

test "a gap that has a gap of its own is refused, since it may be held" {
  run = each(Run.all)
  lacks = each(Synonym.all).name
  forms: List<Text> = [" ({lacks} v.5 no.3)", " (v.5 no.3 {lacks})"]

  // A single volume that's directly followed by "lacks" is read as held.
  direct: List<Text> = if run == :volume { [] } else { [" {lacks} v.5 no.3"] }
  short: List<Text> = if run is :volumes | :into | :out_of {
    []
  } else {
    [" ({lacks} no.3)", ", {lacks} no.3", "; {lacks} no.3"]
  }

  text = "v.1-12, lacking v.2, {run.words}{each(forms + direct + short)}"
  expect_reading(text, [:unreadable], (_, _) => none)
}

table Remark | words: Str    | status: Status | concern: Concern? {
  missing    | " missing"    | :missing       | none
  enclosed   | " (wanting)"  | :missing       | none
  incomplete | " incomplete" | :uncertain     | :incomplete
  doubt      | "?"           | :uncertain     | :uncertain
}

// Each of these has v.5:no.3 and more. The ends are a volume and an issue.
table Run    | words: Str             | first: (Int, Int) | last: (Int, Int) {
  issues     | "v.5 no.1-4"           | (5, 1)            | (5, 4)
  to_it      | "v.5 no.2-3"           | (5, 2)            | (5, 3)
  from_it    | "5:3-4"                | (5, 3)            | (5, 4)
  volume     | "v.5"                  | (5, 1)            | (5, 4)
  volumes    | "v.4-6"                | (4, 1)            | (6, 4)
  into       | "v.4 no.4-v.5 no.3"    | (4, 4)            | (5, 3)
  out_of     | "v.5 no.2-v.6"         | (5, 2)            | (6, 4)
  everything | "v.5 with supplements" | (5, 1)            | (5, supplement)
}

fn Run.has(self, volume: Int, part: Int) -> Bool {
  @first <= (volume, part)
    and (volume, part) <= @last
    and (part != supplement or self == :everything)
}

test "a remark about one issue of a run is about no other issue" {
  run = each(Run.all)
  last = each(1..=supplement)
  remark = each(Remark.all)

  // "v.5, no.3" would be one entry, and after a range of volumes a comma starts a new list.
  shares_volume = run is :issues | :to_it | :from_it | :everything
  joint = if shares_volume { each(",", " and", " and v.5") } else { " and v.5" }
  text = "v.1 and {run.words}{joint} {part_words(last)}{remark.words}"
  if run == :everything and joint != " and v.5" and remark.status == :missing {
    return expect_refusal(text, "this could be in either volume")
  }

  // If the issue is outside the run, the remark is about all three entries.
  is_inside = run.has(5, last)
  concerns = List.filled(if is_inside { 1 } else { 3 }, remark).filter_map(it => it.concern)
  expect_reading(text, concerns, (volume, part) => {
    if (volume, part) == (5, last) { return remark.status }
    is_listed = volume == 1 and part != supplement or run.has(volume, part)
    if not is_listed { none } else if is_inside { :held } else { remark.status }
  })
}

test "a remark about one issue of a run spares the run, however many entries come between" {
  (run, remark, count) = (each(Run.all), each(Remark.all), each(1..=2))
  later = each(" and v.9 no.1", " and 9:1") + if count == 2 { ", 2" } else { "" }
  text = "v.9; {run.words} and v.5 no.3{later}{remark.words}"
  concerns = List.filled(count + 1, remark).filter_map(it => it.concern)
  expect_reading(text, concerns, (volume, part) => {
    if (volume, part) == (5, 3) or volume == 9 and part <= count { return remark.status }
    if run.has(volume, part) or volume == 9 and part != supplement { :held } else { none }
  })
}

test "missing issues after a range of volumes are refused, since nothing says which they're in" {
  range = each("v.1-12", "volumes 4 to 6", "v.4 (1953)-v.6 (1955)")
  issues = each("no.3", "no.3 (1955)", "no.3, 4", "no.1 and no.3-4", "no.3, suppl.1")
  remark = each(" missing", " (wanting)", " lacking; v.9")
  expect_reading("{range}{each(",", " and")} {issues}{remark}", [:unreadable], (_, _) => none)
}

test "a range may still end at an issue after a comma" {
  text = each("v.4-6, no.3, lacking v.5", "v.4-6, no.3 lacking v.5", "v.4-6, no.3, v.5 missing")
  expect_reading(text, [], (volume, part) => {
    if part == supplement or volume < 4 or (volume, part) > (6, 3) { return none }
    if volume == 5 { :missing } else { :held }
  })
}

const words_for_incomplete: List<Text> = [
  "incomplete",
  "inc",
  "Inc.",
  "partial",
  "scattered",
  "with gaps",
  "some issues missing",
  "lacking some issues",
  "scattered issues",
]

test "however a volume is called incomplete, it's uncertain and the others are held" {
  words = each(words_for_incomplete)
  volume = each("{words} v.5", "{words}: v.5", "v.5 {words}", "v.5 ({words})")
  text = each("v.1-4, {volume}", "v.1-4; {volume}", "v.1-2; {volume}; v.3-4")
  expect_reading(text, [:incomplete], (number, part) => {
    if part == supplement or number > 5 { return none }
    if number == 5 { :uncertain } else { :held }
  })
}

test "a word for a gap beside one for 'incomplete' names no gap" {
  (vague, gap) = (each(words_for_incomplete), each(Synonym.all).name)
  remarks = each("{vague} {gap}", "{gap} {vague}", "{vague} ({gap})", "({vague}) {gap}")
  expect_reading("v.1-4, v.5 and v.6 {remarks}", [:incomplete, :incomplete], (number, part) => {
    if part == supplement or number > 6 { return none }
    if number >= 5 { :uncertain } else { :held }
  })
}

// Where a remark stands after a list, and whether it would cover all of that if it stood alone.
table Setting | before: Str | after: Str | covers_all: Bool {
  enclosed    | " ("        | ")"        | false
  comma       | ", "        | ""         | true
  semicolon   | "; "        | ""         | true
}

test "a word for 'incomplete' between a volume and its issues leaves all of it uncertain" {
  remark = "{each(words_for_incomplete)}{each(":", "")} {each("no.3", "nos. 1-2")}"
  setting = each(Setting.all)
  concerns = List.filled(if setting.covers_all { 3 } else { 2 }, Concern.incomplete)
  expect_reading("v.1-4, v.5{setting.before}{remark}{setting.after}", concerns, (number, part) => {
    if part == supplement or number > 5 { return none }
    if number == 5 or setting.covers_all { :uncertain } else { :held }
  })
}

type IssueNumber = Int where 1 <= it <= 4
type Naming = by_number | by_month | by_volume_and_month

fn Naming.words(self, volume: Int, number: IssueNumber) -> Text {
  date = "{months[number - 1]}. {1949 + volume}"
  match self {
    :by_number => "v.{volume} no.{number}"
    :by_month => date
    :by_volume_and_month => "v.{volume} ({date})"
  }
}

data Listed { volume: Volume, number: IssueNumber, naming: Naming }

fn Listed.words(self) -> Text { @naming.words(@volume, @number) }

fn Listed.is_at(self, volume: Int, part: Int) -> Bool { @volume == volume and @number == part }

test "listing some issues of an incomplete run never holds the others" (
  inside: Listed,
  others: List<Listed>,
  setting: Setting,
  wording: u8,
) {
  // The run is v.1-12, in two entries unless that issue is in v.1.
  earlier: Text = if inside.volume == 1 { "" } else { "v.1-{inside.volume - 1}, " }
  listed = others.first_items(1) + [inside] + others.last_items(others.size / 2)
  list = listed.map(it => it.words()).join(", ")
  word = words_for_incomplete[Int(wording) % words_for_incomplete.size]
  text = "{earlier}v.{inside.volume}-12{setting.before}{word}: {list}{setting.after}"
  covered = if setting.covers_all and inside.volume > 1 { 2 } else { 1 }
  concerns = List.filled(covered + listed.size, Concern.incomplete)
  for is_bound in [false, true] {
    (row, contents): (Str, List<Str>) = if is_bound { ("v.1-12", [text]) } else { (text, []) }
    overruled: List<Concern> = if is_bound { [:contradicted] } else { [] }
    expect_rows([row], contents, concerns + overruled, (volume, part) => {
      if part == supplement { return none }
      is_covered = setting.covers_all or volume >= inside.volume
      if is_covered or listed.any(it => it.is_at(volume, part)) { :uncertain } else { :held }
    })
  }
}

test "a list that's written outside the run, or has no issue, leaves the run held" {
  (run, list, first, last) = each(
    ("v.1-v.9 no.2", "v.9 no.3-4", (9, 3), (9, 4)),
    ("v.1-v.9 no.2", "v.10 (Jan. 1959)", (10, 1), (10, 1)),
    ("v.1-v.9 (Apr. 1958)", "v.9 (July 1958)", (9, 3), (9, 3)),
    ("1950-June 1958", "July 1958", (9, 3), (9, 3)),
    ("v.1-v.9 no.2", "v.3", (3, 1), (3, 4)),
    ("v.1-v.9 no.2", "1952", (3, 1), (3, 4)),
    ("v.1-v.9 no.2", "v.3 suppl.1", (3, supplement), (3, supplement)),
  )
  setting = each(Setting.all)
  text = "{run}{setting.before}partial: {list}{setting.after}"
  expect_reading(text, [:incomplete], (volume, part) => {
    if first <= (volume, part) and (volume, part) <= last { return :uncertain }
    if part != supplement and (volume, part) <= (9, 2) { :held } else { none }
  })
}

test "no issue before a closing word for a gap is held, whether its run is firm or incomplete" (
  first: Listed,
  others: List<Listed>,
  synonym: Synonym,
  is_run_first: Bool,
) {
  // Each has a volume of its own, and none is the gap at v.7 no.2.
  listed = (others + [first])
    .map(it => Listed { ..it, naming: :by_number })
    .filter(it => not it.is_at(7, 2))
  list = "{listed.map(it => "{it.words()}, ").join("")}v.7 no.2 {synonym.name}"
  (remark, separator) = (each("", " with gaps", " (incomplete)"), each("; ", ", ", "|"))
  parts: List<Text> = if is_run_first { ["v.1-12{remark}", list] } else { [list, "v.1-12{remark}"] }
  text = parts.join(separator)
  var concerns = List.filled(listed.size, Concern.ambiguous)
  if not remark.is_empty() {
    concerns.insert(0, :incomplete)
  } else if separator == "|" {
    concerns.insert(if is_run_first { 0 } else { listed.size }, :contradicted)
  }

  expect_rows(text.split('|').list(), [], concerns, (volume, part) => {
    if part == supplement { return none }
    if (volume, part) == (7, 2) { return :missing }
    if remark.is_empty() and not listed.any(it => it.is_at(volume, part)) {
      :held
    } else {
      :uncertain
    }
  })
}

test "'incomplete' after an issue, or before a supplement, is about just that" {
  part = each(3, supplement)
  remark = if part == supplement { "incomplete: suppl.1" } else { "no.3 incomplete" }
  expect_reading("v.5 ({remark})", [:incomplete], (number, other) => {
    if number != 5 { return none }
    if other == part { :uncertain } else if other == supplement { none } else { :held }
  })
}

test "a semicolon ends a list of gaps, however vague the holdings before it are" {
  (remark, concerns): (Str, List<Concern>) = each(
    ("", []),
    (" incomplete", [:incomplete]),
    ("?", [:uncertain]),
    ("; with gaps", [:incomplete]),
  )
  gaps = each(", lacking v.4 no.1, v.5 no.3", "; lacking v.4 no.1; lacking v.5 no.3")
  later = each("v.1-2, v.7", "7; 1-2", "v.7 no.1-4; v.1, v.2")
  expect_reading("v.4-5{remark}{gaps}; {later}", concerns, (volume, part) => {
    if part == supplement or volume is not 1..=2 | 4..=5 | 7 { return none }
    if (volume, part) == (4, 1) or (volume, part) == (5, 3) { return :missing }
    if volume is 4..=5 and not remark.is_empty() { :uncertain } else { :held }
  })
}

test "a list of gaps goes on past a semicolon while it's within incomplete holdings" {
  gaps = each("v.4 no.1; v.5 no.3; no.4", "v.5 no.3; 5:4; v.4 no.1")
  expect_reading("v.4-5 incomplete, lacking {gaps}; v.7", [:incomplete], (volume, part) => {
    if part == supplement or volume is not 4..=5 | 7 { return none }
    if (volume, part) == (4, 1) or volume == 5 and part >= 3 { return :missing }
    if volume == 7 { :held } else { :uncertain }
  })
}

test "a range is believed only if its years are those of both of its ends" {
  (first, last) = each((1, 6), (3, 7), (8, 12))
  (from_year, to_year) = (1949 + first + each(-2..=1), 1949 + last + each(-1..=2))
  is_right = (from_year, to_year) == (1949 + first, 1949 + last)
  concerns: List<Concern> = if is_right { [] } else { [:wrong_year] }
  range = "{each("v.{first}-{last}", "v.{first}:no.1-v.{last}:no.4")} ({from_year}-{to_year})"
  expect_reading(range, concerns, (volume, part) => {
    if part == supplement or not (first <= volume <= last) { return none }
    if is_right { :held } else { :uncertain }
  })

  // A gap may have the right years and the wrong volumes.
  expect_reading("v.1-12, lacking {range}", concerns, (volume, part) => {
    if part == supplement { return none }
    if first <= volume <= last { return :missing }
    if from_year <= 1949 + volume <= to_year { :uncertain } else { :held }
  })
}

test "nothing is held that a gap takes in, whether by its volumes or by its years" {
  (first, last, shift) = (each(4..=5), each(7..=8), each(-3, -1, 1, 4))
  (from, to) = ("v.{first} ({1949 + first + shift})", "v.{last} ({1949 + last + shift})")

  // Each way of writing it has its last volume by number, and its first and last by year.
  (gap, end, by_year) = each(
    ("{from}-{to}", last, (first + shift, last + shift)),
    ("{from}-v.{last}", last, (first + shift, max(first + shift, last))),
    ("v.{first}-{to}", last, (min(first, last + shift), last + shift)),
    ("{from}-", 12, (first + shift, 12)),
  )
  expect_reading("v.1-12, lacking {gap}", [:wrong_year], (volume, part) => {
    if part == supplement { return none }
    if first <= volume <= end { return :missing }
    if by_year.0 <= volume <= by_year.1 { :uncertain } else { :held }
  })
}

// Expects the text to be refused with this advice, both as a statement and as a binding's contents.
fn expect_refusal(text: Str, advice: Str) {
  for is_bound in [false, true] {
    (row, contents): (Str, List<Str>) = if is_bound { ("v.1-12", [text]) } else { (text, []) }
    found = inventory_of(quarterly_history("1-4, suppl.1"), "q", [row], contents)
    overruled: List<Concern> = if is_bound { [:contradicted] } else { [] }
    expect found.notes.map(note => note.finding.concern) == [Concern.unreadable] + overruled
    expect found.notes[0].finding.detail.contains(advice)
    expect found.records.all(record => record.status == :uncertain)
  }
}

// Tries each way of calling these entries missing.
fn as_gap(entries: Str) -> Text {
  each("lacking {entries}", "Except: {entries}", "{entries} missing", "{entries} (wanting)")
}

test "a gap with only a comma between its volume and its supplement is refused" {
  volume = each("v.10", "10 (1959)", "v.2-3 and v.10", "v.9 suppl.1-v.10")
  gap = as_gap("{volume}, {each("suppl.1", "supplements")}{each("", " and v.11")}")
  expect_refusal("v.1-12; {gap}", "write 'and' in place of the comma if the volume is lacking too")
}

test "a lacking supplement is read after 'and' or no comma, and a lacking issue after a comma" {
  (joint, lacked) = each((" and", supplement), ("", supplement), (",", 1))
  gap = as_gap("v.10{joint} {part_words(lacked)}")
  expect_reading("v.1-12 with supplements; {gap}", [], (volume, part) => {
    if volume == 10 and (part == lacked or joint == " and") { :missing } else { :held }
  })
}

test "a supplement that's claimed may still follow a comma" {
  expect_reading("v.10, suppl.1", [], (volume, part) => {
    if (volume, part) == (10, supplement) { :held } else { none }
  })
}

test "a gap with no volume is refused after two volumes that are joined by 'and'" {
  pair = each("v.5 and v.9", "v.1-3, 5 (1954), & 9 (1958)", "v.3 and v.5 with supplements and v.9")
  gap = as_gap(each("no.2", "no.1, 3-4", "suppl.1", "no.2 and v.9 no.3"))
  rest = each(", {gap}", "; {gap}", " ({gap})", " (no.1?, {gap})", " (v.9 no.1?), {gap}")
  expect_refusal(pair + rest, "write 'lacking' and then each missing issue with its volume")
}

test "a gap after 'and' is read if it gives its volume, or only one volume could be meant" {
  (text, first) = each(
    ("v.5 and v.9, lacking v.9 no.2", 5),
    ("v.5, v.9 lacking no.2", 5),
    ("v.4 and v.5, v.9 (no.2 missing)", 4),
    ("v.3-5 and v.9 lacking no.2", 3),
    ("v.5 no.1-4 and v.9 lacking no.2", 5),
    ("v.5 and v.9 no.1-4, lacking no.2", 5),
  )
  expect_reading(text, [], (volume, part) => {
    if (volume, part) == (9, 2) { return :missing }
    if part != supplement and (first <= volume <= 5 or volume == 9) { :held } else { none }
  })
}

test "an open gap that gives no volume is refused" {
  start = each("no.3", "no.3 (1954)", "no.1, 3", "v.5 no.1 and no.3", "suppl.1")
  gap = each(
    "lacks {start}-",
    "except {start} to",
    "{start}- (missing)",
    "{start}- and 4:1 missing",
  )
  text = "v.1-12, v.5{each("; {gap}", " ({gap})")}"
  expect_refusal(text, "write the number that this ends at")
}

test "a closed gap of issues stays in its volume, and an open one that gives its volume goes on" {
  (gap, last) = each(("v.5 lacks no.3-4", 5), ("lacking v.5 no.3-", 12), ("lacking v.5, no.3-", 12))
  expect_reading("v.1-12, {gap}", [], (volume, part) => {
    if part == supplement { return none }
    if (volume, part) >= (5, 3) and volume <= last { :missing } else { :held }
  })
}

test "a closing word for a gap is refused directly after 'with supplements'" {
  entries = each("v.1-12", "v.1-12, v.3 and v.5", "v.5 no.1-2", "v.5-", "lacking v.5")
  word = each(each(Synonym.all).name, "except")
  remark = each(word, "({word})", "{word}?")
  text = "{entries} with supplements {remark}{each("", ".", ", v.3", "; v.3")}"
  expect_refusal(text, "write 'lacking' and then what's missing")
}

test "an earlier word says that a volume is missing along with its supplements" {
  gap = each(" missing v.3", ", lacking v.3", "; v.3 missing")
  expect_reading("v.1-12 with supplements{gap} with supplements", [], (volume, _) => {
    if volume == 3 { :missing } else { :held }
  })
}

const line_breaks: List<Text> = ["\n", "\r\n", " \t\n  "]

test "a statement may be wrapped after any comma, semicolon, colon or period" {
  text = "v. 1-4, v. 6: 1-4; v.8. Lacking: v.2, no. 3, v.4"
  at = each(0..text.size)
  if text[at] is not ',' | ';' | ':' | '.' { return }
  expect_reading(text[..=at] + each(line_breaks) + text[at + 1..], [], (volume, part) => {
    if part == supplement or volume is not 1..=4 | 6 | 8 { return none }
    if volume == 4 or (volume, part) == (2, 3) { :missing } else { :held }
  })
}

test "a line that ends in a dash or a remark is refused, if another follows" {
  others: List<Text> = ["except", "uncertain", "Unverified", "-", "–", "to", "through"]
  word = each(words_for_incomplete + Synonym.all.map(it => copy it.name) + others)
  text = "{each("v.1-12,", "v.1-12, v.3")} {word}{each(line_breaks)}{each("v.5", "\nv.5", "; v.5")}"
  expect_refusal(text, "join the two lines, or end this one with a semicolon")
}

test "a line break after an entry ends a list, and one at the end changes nothing" {
  (line, status, concerns): (Str, Status, List<Concern>) = each(
    ("lacking v.3", :missing, []),
    ("v.3 (missing)", :missing, []),
    ("v.3 missing;", :missing, []),
    ("lacking v.3?", :uncertain, [:uncertain]),
  )
  end = each(line_breaks)
  expect_reading("v.1-4, {line}{end}v.5-12{end}v.9 missing{end}", concerns, (volume, part) => {
    if part == supplement { return none }
    if volume == 3 { status } else if volume == 9 { :missing } else { :held }
  })
}

// Tries each way of ending on a gap in v.5, and then writing this after a semicolon.
fn after_lacking_issue(next: Str) -> Text {
  gap = each(
    "no.1",
    "no.1-2 (1954)",
    "no.1, 2",
    "suppl.1",
    "suppl. (1954)",
    "no.1 with supplements",
  )
  rest = "{gap}{each("; ", ". ", "\n")}{next}"
  each(
    "v.5 lacks {rest}",
    "v.5 (lacks {rest})",
    "v.5 incomplete, lacking {rest}",
    "lacking v.5 {rest}",
  )
}

test "a bare number that may be one more lacking issue is never taken for a volume" {
  next = each("3", "5", "3-7", "3/4", "3-", "3 (1954)", "3, 4", "3, lacking v.7", "3; incomplete")
  text = after_lacking_issue(next)

  // A remark that has no holdings to be about is refused first.
  if text.starts_with("lacking") and text.ends_with("incomplete") {
    return expect_refusal(text, "say which volumes this is about")
  }

  expect_refusal(text, "write v. before this number if it's a volume")
}

test "a bare number that can't be one more lacking issue is read as a volume" {
  next = each(
    "6",
    "6-9",
    "3 no.2",
    "3:2",
    "3-4 no.2",
    "3 suppl.1",
    "3 missing",
    "3?",
    "3 (incomplete)",
    "3 lacks no.2",
  )
  text = after_lacking_issue("@{next}")
  [bare, captioned] = ["", "v."].map(caption => {
    statement.parse(text.replace("@", caption)).map(it => (it.stance, it.range()))
  }) else panic("there are two readings")

  expect bare == captioned
}

test "a word for 'incomplete' never takes the place of a gap that's less than a volume" (
  gap: Listed,
  wording: u8,
) {
  word = words_for_incomplete[Int(wording) % words_for_incomplete.size]
  gaps: List<Text> = [
    gap.words(),
    "{gap.naming.words(1, 1)}-{gap.words()}",
    "v.1 and {gap.words()} with supplements",
    "v.{gap.volume} suppl.1",
    "v.{gap.volume} supplements",
  ]
  remarks: List<Text> = [word, "({word})", "({word}, has v.1 no.1)", "({word}: v.1 no.1)"]
  for place in gaps {
    for remark in remarks {
      for text in [
        "v.1-12 except {place} {remark}",
        "v.1-12 (lacks {place} {remark})",
        "lacking v.1; {place} {remark}",
      ] {
        expect_refusal(text, "write ', incomplete' if all of the holdings are")
      }
    }
  }
}

test "'incomplete' is read after a whole volume or year among gaps, or an issue after them" {
  (list, is_whole) = each(
    ("v.3 no.2, v.5 incomplete", true),
    ("v.3 no.2, v.5 (1954) (incomplete)", true),
    ("Apr. 1952, 1954 with gaps", true),
    ("v.3 no.2; v.5 no.1 incomplete", false),
  )
  expect_reading("v.1-12, lacking {list}", [:incomplete], (volume, part) => {
    if part == supplement { return none }
    if (volume, part) == (3, 2) { return :missing }
    if volume == 5 and (is_whole or part == 1) { :uncertain } else { :held }
  })
}

type Step = Int where 1 <= it <= 2000

// Whether the text is refused both as a statement and as a binding, in a history with this last
// row.
fn is_refused_beside(row: Str, text: Str) -> Bool {
  notes = inventory_of("{quarterly_history()}q,,,{row}\n", "q", [text], [text]).notes
  refusals = notes.filter(note => note.finding.concern == :unreadable)
  expect refusals.size is 0 | 2
  expect refusals.all(note => note.finding.detail.contains("write a date as Apr. 1955"))
  not refusals.is_empty()
}

test "a slash never takes in more than twelve numbers, unless the history combines just those" (
  drawn: Step,
) {
  last = 20 + each(11, 12, Int(drawn))

  // Each place has a row that would publish it, and one with its numbers somewhere else.
  (place, row, elsewhere) = each(
    ("v.20/{last}", "@,1962,1", "20,1962,@"),
    ("v.20 no.20/{last}", "20,1962,@", "21,1962,@"),
    ("v.20 suppl.20/{last}", "20,1962,suppl.@", "20,1962,@"),
  )
  start = place.replace("20/{last}", "1")
  for text in [
    place,
    "v.1-12, lacking {place}",
    "{start}-{place}",
    "{place}-",
    "{place} incomplete",
  ] {
    expect not is_refused_beside(row.replace("@", "20/{last}"), text)
    for other in [
      elsewhere.replace("@", "20/{last}"),
      row.replace("@", "20/{last + 1}"),
      row.replace("@", "20"),
    ] {
      expect is_refused_beside(other, text) == (last >= 32)
    }
  }
}

test "two years with a slash are still dates, however far apart" {
  expect not is_refused_beside(
    "13,1962,1",
    each("1950/62", "v.1-12, lacking 1950/1962", "v.1-13 (1950/62)"),
  )
}
