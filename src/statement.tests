fn describe(cited: Citation) -> Text {
  var text = "v.{cited.volume.label()}"
  if cited.number is not none or cited.kind == :supplement { text += ":{cited.kind.caption}" }
  if cited.number is some(number) { text += number.label() }
  if cited.years is some(years) { text += "({years.label()})" }
  text
}

// Writes out in full what the parser understood.
fn reading(text: Str) -> Text {
  parse(text)
    .map(it => {
      end = if it.is_open { " on" } else if it.to == it.from { "" } else { " to {describe(it.to)}" }
      stance = if it.stance == :held { "" } else { "{it.stance.name} " }
      "{stance}{describe(it.from)}{end}{if it.has_supplements { " + suppl." } else { "" }}"
    })
    .join(" | ")
}

test "a range of volumes can be written in many ways" {
  expect reading(each("volumes 1 to 40", "v.1-40", "1–40", "Vols. 1 through 40.", "v1 - v40;"))
    == "v.1 to v.40"
  expect reading("v.30-") == "v.30 on"
}

test "an issue can be written in many ways" {
  expect reading(each("12 number 3", "v.12:no.3", "12:3", "vol. 12, no. 3", "v12 #3", "v.12 n.3"))
    == "v.12:no.3"
}

test "combined numbers and supplements are read" {
  expect reading("v.5/6:no.1/2/3") == "v.5/6:no.1/3"
  expect reading("v.12 and suppl.1-2") == "v.12 | v.12:suppl.1 to v.12:suppl.2"
  expect reading("v.12 supplement") == "v.12:suppl."
}

test "a bare number is an issue after an issue, and otherwise a volume" {
  expect reading("v.12:no.1-2, 4") == "v.12:no.1 to v.12:no.2 | v.12:no.4"
  expect reading("12 no.3, 15 no.2, and 4") == "v.12:no.3 | v.15:no.2 | v.15:no.4"
  expect reading("v.1:no.2-3:4; 7, 9") == "v.1:no.2 to v.3:no.4 | v.7 | v.9"
  expect reading("v.1-12, no.3") == "v.1 to v.12:no.3"
}

test "years go in parentheses" {
  expect reading("v.1(1950/51):no.2-v.3:no.4 (1953)") == "v.1:no.2(1950/1951) to v.3:no.4(1953)"
  expect reading("v.1950-1960, 1962") == "v.1950 to v.1960 | v.1962"
  expect reading("v.1-10, 1962") fails Unreadable { at: 0, .. }
}

test "what can't be read is refused, and not guessed at" {
  text = each(
    "",
    "v.",
    "v.40-1",
    "v.2:no.4-1",
    "v.1 v.2",
    "no.3",
    "v.1-40; no.3",
    "v.1,",
    "12.3",
    "12(3)",
    "v.3/2",
    "v.1-v.2 suppl.1",
    "v.1000000",
    "v.1 (1950:Mar. 15)",
    "v.1 water-damaged",
    "v.1 é",
  )
  expect parse(text) fails Unreadable { .. }
}

test "a gap can be written in many ways" {
  text = each(
    "volumes 1 to 40, lacking 12 number 3",
    "v.1-40 lacks v.12:no.3",
    "v.1-40. Wanting: vol. 12, no. 3.",
    "v.1-40 (except v.12 no.3)",
    "v.1-40; v.12 no.3 missing",
    "1-40, 12:3 (missing)",
  )
  expect reading(text) == "v.1 to v.40 | missing v.12:no.3"
}

test "a list of gaps ends at a semicolon or a closing parenthesis" {
  expect reading(each("v.1-9, lacking 3, 5; 12", "v.1-9 (lacking 3; 5), 12"))
    == "v.1 to v.9 | missing v.3 | missing v.5 | v.12"
  expect reading("lacking v.3; v.7") == "missing v.3 | missing v.7"
  expect reading("lacking v.3; has v.1-9") == "missing v.3 | v.1 to v.9"
}

test "a parenthesis doesn't change how the list around it is read" {
  lead = each("v.1-5", "v.5", "v.5 no.1-2", "v.4 no.2-v.5 no.3")
  inner = each("lacking v.5", "lacking v.4 no.3", "v.2-3 incomplete", "v.5 suppl.1?")
  rest =
    each(", 7", ", 7-9", ", 2", " and 7", ", 7:1", ", v.7") + each("", " missing", " with gaps")
  entries = parse("{lead} ({inner}){rest}")
  expect [entries[0], entries[2]][..] == parse(lead + rest)
}

test "a remark after a parenthesis is about the volume before it" {
  rest = each(", lacking no.2", "; except suppl.1", ", partial: no.1-2")
  if rest.contains("partial") {
    expect parse("v.5 (v.7){rest}")[..2] == parse("v.5 (v.7), partial")
  } else {
    expect parse("v.5 (v.7){rest}") fails Unreadable { at: 5, .. }
  }

  entries = parse("v.5 (no.4 missing){rest}")
  expect [entries[0], entries[2]][..] == parse("v.5{rest}")
}

test "an issue takes its volume from the entry before it" {
  expect reading("v.12 lacking no.3, 4")
    == "clearly_held v.12 | missing v.12:no.3 | missing v.12:no.4"
  expect reading("v.12 incomplete (has no.1)") == "incomplete v.12 | clearly_held v.12:no.1"
  expect reading("v.12 incomplete, no.2, 3 missing")
    == "incomplete v.12 | missing v.12:no.2 | missing v.12:no.3"
}

test "among gaps, a volume that lacks its own issues is read as at the start of a statement" {
  text = each("v.9 lacks no.3, 4", "9 wanting: suppl.", "v.8/9 lacks no.3", "v.9 lacks v.9 no.3")
  expect reading("lacking v.3 no.1, {text}") == "missing v.3:no.1 | {reading(text)}"
}

test "the gaps around a volume that lacks its own issues are still gaps" {
  expect reading("lacking v.3; v.9 lacks no.3; v.11")
    == "missing v.3 | clearly_held v.9 | missing v.9:no.3 | missing v.11"
  text = each("v.9 missing", "v.9 lacks v.8 no.3", "v.9 lacks v.9", "v.9 no.1 lacks no.3")
  expect parse("lacking v.3, {text}").all(it => it.stance == :missing)
}

test "a gap with a gap of its own is refused, unless it's a later volume directly before 'lacks'" {
  text = each("v.9 lacks no.3", "v.3, v.9, lacking no.3", "v.3, v.8-9 lacks v.9 no.3")
  expect parse("lacking {text}") fails Unreadable { .. }
}

test "an exception to a volume that's held is a gap" {
  expect reading("v.1-4, lacking v.3; v.5 except no.1")
    == "v.1 to v.4 | missing v.3 | clearly_held v.5 | missing v.5:no.1"
}

test "a remark after an entry covers its group" {
  expect reading(each("v.1-9, 12 incomplete", "v.1-9, v.12 (with gaps)", "v.1-9; incomplete: 12"))
    == "v.1 to v.9 | incomplete v.12"
  expect reading("v.1, v.3, 7 and v.9 incomplete")
    == "v.1 | incomplete v.3 | incomplete v.7 | incomplete v.9"
  expect reading("v.1-9, v.12, 5 missing") == "v.1 to v.9 | v.12 | missing v.5"
  expect reading("lacking 3 and 7 incomplete") == "missing v.3 | incomplete v.7"
  expect reading("v.1-9, lacking v.3?") == "v.1 to v.9 | uncertain v.3"
  expect reading("v.1-9 with supplements") == "v.1 to v.9 + suppl."
}

fn stances(text: Str) -> Text { parse(text).map(it => it.stance.name).join(" ") }

// A remark stops at an entry that takes in the last one and more.
test stances {
  "v.12 no.1-4, 2, 3 missing"         => "held missing missing"
  "v.12 no.1-4, no.2-3 missing"       => "held missing"
  "v.1-12 and v.5 missing"            => "held missing"
  "v.1- and v.5 incomplete"           => "held incomplete"
  "v.12 supplements, suppl.2 missing" => "held missing"
  "v.5/6 no.1-2, 2 missing"           => "held missing"
  "v.12 no.1, 3, 3 missing"           => "missing missing missing"
  "v.12 no.1, 2/3, 3 missing"         => "missing missing missing"
  "v.12 no.1-3, no.3-4 missing"       => "missing missing"
  "v.12 and suppl.1 missing"          => "missing missing"
  "v.5/6 no.1 and v.5 no.2 missing"   => "missing missing"
  "v.1-12 and v.5- (missing)"         => "missing missing"
}

test "two volumes that are joined by 'and' may have remarks of their own" {
  expect stances("lacking v.3 and v.9 lacks no.3") == "missing clearly_held missing"
  expect stances("v.5 (lacks no.1) and v.9 (lacks no.2)")
    == "clearly_held missing clearly_held missing"
  expect stances("v.5 and v.9 incomplete, lacking no.2") == "incomplete incomplete missing"
  expect stances("v.9 and v.10 and suppl.1 missing") == "missing missing missing"
}

test "a remark that stands alone covers every claim" {
  expect reading("v.1-9, lacking v.3; v.12; some issues missing")
    == "incomplete v.1 to v.9 | missing v.3 | incomplete v.12"
}

// Returns each of several lists whose closing remark would cover v.9, but not v.3 or v.11.
fn list_up_to_nine() -> Text {
  each("v.1-4, ", "v.3; ", "v.1-4, lacking v.3 and ", "v.1-12 with supplements and ")
    + each("v.9", "v.7-9", "v.7, 9", "v.9 no.1-3", "v.7 and v.9?", "v.9 (1958) with supplements")
}

// One of those lists ends in lacking issues, which a word for "incomplete" can't directly follow.
// Checks that just such a text is refused, and says whether this is one.
fn is_refused_after_gap(text: Str) -> Bool {
  is_refused = ["incomplete", "partial", "with gaps"].any(
    word => text.contains("lacking v.3 and v.9 no.1-3 ({word}")
  )
  expect advice_on(text).starts_with(if is_refused { "this follows a gap" } else { "read" })
  is_refused
}

test "a remark that opens a parenthesis covers what it would if that closed after it" {
  (list, remark) = (list_up_to_nine(), each("incomplete", "with gaps", "unverified", "?"))
  rest = each(", lacking v.9 no.1", "; 9:1 missing", " lacks v.9 suppl.1")
  text = "{list} ({remark}{rest})"
  expect is_refused_after_gap(text) or parse(text) == parse("{list} ({remark}){rest}")
}

test "a remark that opens a parenthesis covers every claim if that names any other volume" {
  (list, remark) = (list_up_to_nine(), each("incomplete", "?"))
  rest = each("lacking v.3", "v.9 no.1?, lacking 11:1", "v.3 suppl.1 missing", "lacking v.9-11")
  text = "{list} ({remark}, {rest})"
  expect is_refused_after_gap(text) or parse(text) == parse("{list}, {remark}, {rest}")
}

test stances {
  "v.1, v.8 and v.9 (incomplete, has v.8 no.4-v.9 no.1)"     => "held incomplete incomplete clearly_held"
  "v.1, v.7 and v.9 (incomplete, lacking v.7 no.4-v.9 no.1)" => "incomplete incomplete incomplete missing"
  "v.1, v.7- (incomplete, lacking v.9)"                      => "held incomplete missing"
  "v.1, v.9 (lacking no.1, incomplete)"                      => "incomplete incomplete missing"
}

test "a word for 'incomplete' covers as much before a list of issues as it does alone" {
  (list, remark) = (list_up_to_nine(), each("partial", "with gaps"))
  (before, after) = each(
    (" (", ")"),
    (" (", "; lacking v.9 no.3)"),
    (" (", ", lacking v.11)"),
    (" (lacking v.2 no.3, ", ")"),
    (", ", ", lacking v.9 no.3"),
    (" and ", ""),
    ("; ", "; v.20"),
  )
  start = "{each("", "has ")}{list}{before}{remark}"
  text = "{start}: v.3 no.2, v.15{after}"
  if is_refused_after_gap(text) { return }
  expect parse(text).filter(it => it.text is not "v.3 no.2" | "v.15") == parse(start + after)
}

// Its list ends at the next remark that leads one, and leaves out what's in parentheses.
test stances {
  "v.1-12, incomplete: v.3 lacks no.2"          => "held incomplete missing"
  "v.1-12, incomplete: v.3 (no.2 missing), v.7" => "held incomplete missing incomplete"
  "v.1-9; incomplete: v.3; v.12 no.1"           => "held incomplete held"
  "v.1-9 (incomplete: v.3; v.12 no.1)"          => "incomplete incomplete incomplete"
  "v.1-9, scattered issues: Jan. 1959"          => "incomplete incomplete"
  "v.1-9, lacking v.10, partial: v.10 no.1"     => "held missing incomplete"
  "v.1-12 (uncertain: v.3 no.1)"                => "held uncertain"
}

// Past a semicolon, it goes on only within the holdings that it has made vague. A gap is no
// holding.
test stances {
  "v.1-5; scattered issues: Apr. 1954; v.7-12"     => "incomplete incomplete held"
  "v.1-5; some issues missing: v.2 no.1; v.3 no.4" => "incomplete incomplete incomplete"
  "partial: v.7 and partial: no.3; v.1-12"         => "incomplete incomplete incomplete"
  "v.1-5, v.9 missing (partial: no.3)"             => "held missing incomplete"
}

// After a semicolon, a bare number is a volume unless it could go on from a lacking issue.
test stances {
  "v.5 lacks no.1; 3, lacking no.2"  => "clearly_held missing clearly_held missing"
  "v.5 lacks no.1; 3 (no.2 missing)" => "clearly_held missing held missing"
  "v.5 lacks no.1; 3 and 4 missing"  => "clearly_held missing missing missing"
  "v.5 (lacks no.1); 3"              => "clearly_held missing held"
  "v.5 no.1 missing; 3"              => "missing held"
  "v.5 no.1; 3"                      => "held held"
  "v.5-9, lacking v.6; 3"            => "held missing held"
  "v.5 lacks Apr. 1954; 3"           => "clearly_held missing held"
  "lacking 1950, v.5 no.1; 6"        => "missing missing missing"
  "lacking v.5 no.1; 1952"           => "missing missing"
}

test "a remark whose subject is unclear is refused" {
  text = each(
    "incomplete",
    "v.1-40, lacking",
    "v.1-40 lacking no.3",
    "v.12 lacking 3",
    "v.12 incomplete v.13",
    "v.12 (no.1-2)",
    "v.12 (has no.1)",
    "v.12 (missing, no.1?)",
    "v.12 incomplete, no.1",
    "v.12 - missing",
    "v.12 missing v.13-20",
    "v.1 (lacking v.1",
    "v.1-9 (v.3, v.7 incomplete)",
    "v.1-9 (lacking v.3 (lacking v.4))",
    "v.1-9, lacking supplements",
  )
  expect parse(text) fails Unreadable { .. }
}

fn advice_on(text: Str) -> Text {
  _ = parse(text) catch problem { return problem.message }
  "read"
}

test "a date that can't be read comes with advice" {
  (text, advice) = each(
    ("v.1:no.2 (Apr. 15, 1950)", "with no day"),
    ("v.1:no.2 (1950:Apr. 15)", "with no day"),
    ("v.1:no.2 (1950:Apr.-15)", "with no day"),
    ("v.1:no.2 (15 Apr. 1950)", "with no day"),
    ("v.1:no.2 (Apr.)", "write this with its year"),
    ("v.1:no.2 (1950-Apr.)", "write this with its year"),
    ("v.1:no.2 (Apr. 1950/51)", "just its own year"),
    ("v.1:no.2 (Dec./Jan. 1950)", "as in Dec. 1955-Jan. 1956"),
    ("v.1:no.2 (Dec. 1950/Jan. 1951)", "as Dec. 1955-Jan. 1956"),
    ("v.1:no.2 (Nov.-Feb. 1950)", "give each end its year"),
    ("v.1:no.2 Apr. 1950", "put a date in parentheses"),
    ("v.1 (1950:spring)", "write months in place of the season"),
    ("v.1 (1950:spring) no.2", "write months in place of the season"),
    ("v.1-v.2:no.1 (fall 1950-spring 1951)", "write months in place of the season"),
    ("v.1-5, 7-12, 1950-1961", "by number or by date"),
    ("Apr. 1950; v.5 no.1; incomplete", "by number or by date"),
    ("lacking v.3 no.2, 1952", "write 'and' in place of the comma"),
    ("lacking v.3 suppl., 1952-53", "write 'and' in place of the comma"),
    ("lacking spring 1955", "write months in place of the season"),
    ("1955:Jan.-fall", "write months in place of the season"),
    ("lacking 1955 no.3", "write an issue with its volume"),
    ("1955:3", "write an issue with its volume"),
    ("1955 suppl.1", "write an issue with its volume"),
    ("1955, no.3", "say which volume this is in"),
    ("Apr. 15, 1955", "with no day"),
    ("15 Apr. 1955", "leave out any day"),
    ("v.1-1955", "both ends of a range"),
    ("v.1:no.2-Apr. 1955", "both ends of a range"),
    ("1950-v.5", "both ends of a range"),
    ("1950-5", "both ends of a range"),
    ("1955-1950", "the range runs backward"),
    ("1951/52-1950/51", "the range runs backward"),
    ("lacking 1955, 57", "write this year in full"),
    ("1990-2005, lacking 03", "write this year in full"),
    ("v.1-2, no.3, 4 (1951:Oct.) missing", "say which volume this is in"),
  )
  expect advice_on(text).contains(advice)
}

// Gives each entry by date as its first and last month, and any other as its volume.
fn months_in(text: Str) -> Text {
  parse(text)
    .map(it => {
      if not it.is_by_date { return describe(it.from) }
      (some(first), some(last)) = (it.from.dates, it.to.dates) else panic("both ends have dates")
      ends = [first.from.first_month(), last.to.last_month()]
      ends.map(month => "{month / 12}.{month % 12 + 1}").join("-")
        + if it.is_open { " on" } else { "" }
    })
    .join(" | ")
}

test "a date can be written in many ways" {
  expect months_in(
    each("Apr. 1955", "1955:Apr.", "april 1955", "APR.1955", "1955: Apr", "Apr.\n1955")
  ) == "1955.4-1955.4"
  expect months_in(each("July/Aug. 1955", "1955:Jul/August")) == "1955.7-1955.8"
  expect months_in(each("1955/56", "1955/1956", "1955-56", "1955 to 1956")) == "1955.1-1956.12"
  expect months_in(each("Jan.-June 1955", "1955:Jan.-June", "Jan. 1955-1955:May/June"))
    == "1955.1-1955.6"
}

test months_in {
  "1999-02"                                        => "1999.1-2002.12"
  "1950/51-52/53"                                  => "1950.1-1953.12"
  "Sept. 1950-1952"                                => "1950.9-1952.12"
  "1960-, lacking 1961:May-"                       => "1960.1-1960.12 on | 1961.5-1961.5 on"
  "1950-1961, lacking 12"                          => "1950.1-1961.12 | v.12"
  "lacking v.3 no.2, Apr. 1953, v.5 no.1 and 1956" => "v.3:no.2 | 1953.4-1953.4 | v.5:no.1 | 1956.1-1956.12"
}

// A year is still a number among numbers as large.
test months_in {
  "v.1 no.1200; 1955"                    => "v.1:no.1200 | v.1955"
  "v.1950-1960, lacking 1955:Apr., 1957" => "v.1950 | 1955.4-1955.4 | v.1957"
  "1950, lacking v.1 no.1599-1600, 1602" => "1950.1-1950.12 | v.1:no.1599 | v.1:no.1602"
  "1950, lacking v.1 no.1200; 1955"      => "1950.1-1950.12 | v.1:no.1200 | 1955.1-1955.12"
}

// For a remark, a year is like a bare volume number, and a month is like an issue.
test stances {
  "1950-1961, 1952, 1955 missing"                => "held missing missing"
  "1955, 1952 missing"                           => "held missing"
  "1950/51, 1951/52 incomplete"                  => "incomplete incomplete"
  "July 1955, Apr. 1955 missing"                 => "missing missing"
  "Jan.-June 1955, Apr. 1955 missing"            => "held missing"
  "1950-1961 and 1955 missing"                   => "held missing"
  "v.3, 1955 missing"                            => "held missing"
  "v.3 and 1955 missing"                         => "missing missing"
  "v.1-3 and 1955 incomplete"                    => "incomplete incomplete"
  "v.1-12 (1952, 1955 missing)"                  => "held missing missing"
  "1950-1961 except 1955"                        => "held missing"
  "1950-1961, v.5 lacks Apr. 1954"               => "held clearly_held missing"
  "v.1-12, 1954 (lacks v.5 no.2)"                => "held clearly_held missing"
  "lacking v.3, v.9 lacks Apr. 1958"             => "missing clearly_held missing"
  "lacking v.3, v.9 lacks v.9 (Apr. 1958)"       => "missing held missing"
  "lacking 1952, 1958 lacks Apr. 1958"           => "missing clearly_held missing"
  "lacking 1952, 1958 lacks Apr. 1957"           => "missing missing missing"
  "v.1 lacks Oct. 1950-Jan. 1951"                => "clearly_held missing"
  "v.12 (partial: Jan.-Apr. 1961)"               => "incomplete incomplete"
  "1950-59, 1961 (incomplete, has Apr. 1961)"    => "held incomplete clearly_held"
  "1950-59, 1961 (incomplete, lacking 1952)"     => "incomplete incomplete missing"
  "1950-59, 1961 (incomplete, lacking v.3)"      => "incomplete incomplete missing"
  "1950-54 incomplete, lacking 1952; 1953; 1956" => "incomplete missing missing held"
  "1950-54 incomplete, lacking 1952; has v.7"    => "incomplete missing held"
  "1950-54 incomplete; v.7"                      => "incomplete held"
  "v.1-5 incomplete, lacking v.3; 1956"          => "incomplete missing held"
  "lacking 1952; 1956"                           => "missing missing"
}

test "a remark is refused if it's unclear which dates or numbers it's about" {
  (text, advice) = each(
    ("v.1-12 and 1955 missing", "write 'lacking' and then what's missing"),
    ("1950-1961 and v.3-5 missing", "write 'lacking' and then what's missing"),
    ("v.5 and Apr. 1954 (wanting)", "write 'lacking' and then what's missing"),
    ("v.5 (1954:Jan.-June) and v.5 no.2 missing", "write 'lacking' and then what's missing"),
    ("1955 missing 1957", "write a comma before or after"),
    ("1950/51 missing 1951/52", "write a comma before or after"),
    ("v.12 missing 1962-1965", "write a comma before or after"),
    ("1955 lacks 3", "write v. or no."),
    ("1955 lacks Apr.", "write this with its year"),
    ("lacking v.5 except Apr. 1954", "list just the issues"),
    ("lacking 1955 except v.6 no.1", "list just the issues"),
    ("lacking 1953-55 except 1954", "list each apart"),
    ("v.3-5 incomplete except 1953", "list each apart"),
    ("lacking 1952, 1958 (lacks Apr. 1958)", "list just the issues"),
    ("lacking v.9 (lacks Apr. 1958)", "list just the issues"),
    ("1954 and v.9 lacking no.2", "this could be in either volume"),
    ("1950-54 incomplete, lacking 1952; v.4 no.1", "write 'has' or 'lacking'"),
    ("v.1-12 (1950-1961, lacking 1955)", "by number or by date"),
    ("1950-1961 (1955)", "say whether the library has this"),
    ("lacking v.3, v.5 (Apr. 1954) lacks no.3", "list just the issues"),
  )
  expect advice_on(text).contains(advice)
}
