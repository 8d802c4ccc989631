import ./samples { soil, stated }
import ./statement

// Lists the recorded issues, as "2:1" or "2:s1", with ? if one is uncertain and ! if it's missing.
fn issues(texts: [Str]) -> Text {
  journal = soil()
  var listed = List<Text>()
  for at, recorded in settle(journal, texts.map(text => stated(text))) {
    status = recorded else continue
    issue = journal.issues[at]
    kind = if issue.kind == :supplement { "s" } else { "" }
    sign = match status {
      :held => ""
      :uncertain => "?"
      :missing => "!"
    }

    listed.push("{issue.volume.label()}:{kind}{issue.number.label()}{sign}")
  }

  listed.join(" ")
}

test "a range holds what was published, across a title change" {
  expect issues(["v.2:no.3-v.9"]) == "2:2/3 2:4 3:1 3:3 5/6:1 5/6:2 7:1 7:2 8:1 8:2"
}

test "a combined issue is recorded once, and is missing if any of its numbers is" {
  expect issues(["v.2:no.2, 3"]) == "2:2/3"
  expect issues(["v.2:no.1-2, lacking no.3"]) == "2:1 2:2/3!"
  expect issues(["v.5, lacking v.6:no.2"]) == "5/6:1 5/6:2!"
}

test "a gap outweighs any claim, in any statement" {
  expect issues(["v.1, lacking no.2", "v.1:no.2"]) == "1:1 1:2! 1:3"
  expect issues(["lacking v.1:no.2", "v.1"]) == "1:1 1:2! 1:3"
  expect issues(["v.7-8, lacking v.7:no.2-"]) == "7:1 7:2! 8:1! 8:2!"
}

test "an incomplete volume is uncertain, apart from the issues that are named" {
  expect issues(["v.1 incomplete"]) == "1:1? 1:2? 1:3?"
  expect issues(["v.7-8", "v.8 incomplete"]) == "7:1 7:2 8:1? 8:2?"
  expect issues(["v.1 incomplete, has no.1, lacking no.3"]) == "1:1 1:2? 1:3!"
  expect issues(["v.1 incomplete", "v.1:no.1-2, 3"]) == "1:1? 1:2? 1:3?"
  expect issues(["v.1:no.1-2", "v.1:no.2?"]) == "1:1 1:2?"
}

test "an incomplete issue is uncertain even if it's named, and doesn't affect its neighbors" {
  expect issues(["v.1:no.1 incomplete", "v.1:no.3 incomplete", "v.1:no.1-3"]) == "1:1? 1:2 1:3?"
  expect issues(["v.1:no.1 incomplete", "v.1:no.3 incomplete", "v.1:no.1"]) == "1:1? 1:3?"
}

test "supplements are held only if they're claimed" {
  expect issues(["v.1"]) == "1:1 1:2 1:3"
  expect issues(["v.1 with supplements, lacking no.2"]) == "1:1 1:2! 1:3 1:s1"
  expect issues(["v.1 with supplements", "lacking v.1"]) == "1:1! 1:2! 1:3! 1:s1?"
  expect issues(["v.1 suppl.1", "lacking v.1"]) == "1:1! 1:2! 1:3! 1:s1"
  expect issues(["v.1 suppl.1", "lacking v.1 with supplements"]) == "1:1! 1:2! 1:3! 1:s1!"
}

test "an open range is uncertain after its start, and ends with its title" {
  expect issues(["v.3-"]) == "3:1 3:3 5/6:1? 5/6:2? 7:1?"
  expect issues(["v.7:no.2-"]) == "7:2 8:1? 8:2?"
  expect issues(["v.9-"]) == ""
}

test "nothing is held beside a statement that can't be read" {
  expect issues(["v.1, lacking no.1", "v.1 lacks the spring issue"]) == "1:1! 1:2? 1:3?"
}

test "a claim whose year is wrong is uncertain" {
  expect issues(["v.1(1950)-2(1951):no.1"]) == "1:1 1:2 1:3 2:1"
  expect issues(["v.3-7 (1952-1956)"]) == "3:1 3:3 5/6:1 5/6:2 7:1 7:2"
  expect issues(["v.3-7 (1954-1956)"]) == "3:1? 3:3? 5/6:1? 5/6:2? 7:1? 7:2?"
  expect issues(["v.1 (1990)"]) == "1:1? 1:2? 1:3?"
}

test "a gap whose year is wrong puts that year in doubt too" {
  expect issues(["v.7-8, lacking v.7 (1957)"]) == "7:1! 7:2! 8:1? 8:2?"
  expect issues(["v.7-8, lacking v.88 (1957)"]) == "7:1 7:2 8:1? 8:2?"
  expect issues(["v.8, lacking v.70-88 (1940-1960)"]) == "8:1? 8:2?"
}

test "a combined issue that was never published doesn't stand for its parts" {
  expect issues(["v.1:no.1, 2/3"]) == "1:1 1:2? 1:3?"
  expect issues(["v.1, lacking no.2/3"]) == "1:1 1:2! 1:3!"
  expect issues(["v.7/8"]) == "7:1? 7:2? 8:1? 8:2?"
}

test "a gap inside a volume that was never combined lacks nothing, and leaves its kind uncertain" {
  lead = "v.1-3 with supplements, lacking v.1/2"
  expect issues(["{lead} no.{each("1", "9", "2/3", "1-4", "1, 3")}"])
    == "1:1? 1:2? 1:3? 1:s1 2:1? 2:2/3? 2:4? 2:s1 2:s2 3:1 3:3"
  expect issues(["{lead} suppl.{each("1", "9", "1-2", "")}"])
    == "1:1 1:2 1:3 1:s1? 2:1 2:2/3 2:4 2:s1? 2:s2? 3:1 3:3"
}

test "a gap in a volume that was never combined doubts just what's claimed, however it was divided" {
  expect issues(["v.7:no.1", "lacking v.7/8 no.2"]) == "7:1?"
  expect issues(["v.5-8, lacking v.6/7 no.2"]) == "5/6:1? 5/6:2? 7:1? 7:2? 8:1 8:2"
  expect issues(["v.7-8, lacking v.8/9 no.1"]) == "7:1 7:2 8:1? 8:2?"
}

test "a range in a volume that was never combined lacks nothing, unless it runs beyond it" {
  inside = each("v.7/8 no.1-v.8 no.1", "v.7 no.2-v.7/8 no.2", "v.7/8-v.7/8 no.1")
  expect issues(["v.7-8, lacking {inside}"]) == "7:1? 7:2? 8:1? 8:2?"
  expect issues(["v.7-8, lacking v.7/8 no.2-{each("v.9", "")}"]) == "7:1 7:2! 8:1! 8:2!"
}

test "a range that runs backward in a combined volume leaves that volume uncertain" {
  expect issues(["v.3-7, lacking v.5:no.2-v.6:no.1"]) == "3:1 3:3 5/6:1? 5/6:2? 7:1 7:2"
  expect issues(["v.5/6:no.1", "v.5:no.2-v.6:no.1 incomplete"]) == "5/6:1? 5/6:2?"
  expect issues(["v.5:no.2-v.6:no.1"]) == "5/6:1? 5/6:2?"
  expect issues(["v.5:no.1-v.6:no.2"]) == "5/6:1 5/6:2"
  expect issues(["v.5/6, lacking v.5:no.2-v.6:no.2"]) == "5/6:1? 5/6:2!"
}

test "a gap that takes a combined volume for two leaves the rest of that volume uncertain" {
  expect issues(["v.5-7, lacking v.5:no.2-v.7"]) == "5/6:1? 5/6:2! 7:1! 7:2!"
  expect issues(["v.3-6, lacking v.3-v.6:no.1"]) == "3:1! 3:3! 5/6:1! 5/6:2?"
  expect issues(["v.5-7, lacking v.5/6:no.2-v.7"]) == "5/6:1 5/6:2! 7:1! 7:2!"
}

test "a bare number that could be a volume leaves that volume uncertain" {
  expect issues(["v.7-8, lacking v.7:no.1, 8"]) == "7:1! 7:2 8:1? 8:2?"
  expect issues(["v.7-8, lacking 7:2-8"]) == "7:1 7:2! 8:1? 8:2?"
  expect issues(["v.1, v.3, lacking 1:2-3"]) == "1:1 1:2! 1:3! 3:1 3:3"
  expect issues(["v.1:no.1, 7-v.8:no.1"])
    == "1:1 2:1? 2:2/3? 2:4? 3:1? 3:3? 5/6:1? 5/6:2? 7:1? 7:2? 8:1?"
  expect issues(["v.7:no.1, 8"]) == "7:1 8:1? 8:2?"
  expect issues(["1 no.1, 3"]) == "1:1 1:3? 3:1? 3:3?"
  expect issues(["v.1:no.1, 3"]) == "1:1 1:3"
  expect issues(["8 no.2, 1, 3"]) == "8:1 8:2"
}

test "an entry that may belong to a list of gaps is not held" {
  expect issues(["v.7-8, lacking v.7:no.1; v.8"]) == "7:1! 7:2 8:1? 8:2?"
  expect issues(["v.7-8; v.7:no.1, v.8 missing"]) == "7:1? 7:2 8:1! 8:2!"
  expect issues(["v.7, lacking no.1; v.8"]) == "7:1! 7:2 8:1 8:2"
  expect issues([each("v.7-8; v.8 lacks no.1", "v.7-8 (v.8 lacks no.1)")]) == "7:1 7:2 8:1! 8:2"
  expect issues(["v.7-8; v.8 incomplete, has no.1"]) == "7:1 7:2 8:1 8:2?"
}

table Everyday | text: Str {
  with_a_gap   | "volumes 1 to 40, lacking 2 number 3"
  dated        | "v.1(1950)-v.8(1957) with supplements"
  with_gaps    | "v.1-8, v.2 lacks no.2/3, v.3 lacks no.1"
  vague        | "v.1:no.1-2; v.3 incomplete; v.5/6-"
  by_date      | "1950-52, lacking Apr. 1951; 1954/55-"
  remarked     | "v.1, v.3 missing"
}

// The proof that a plain claim is held would say little if no real statement were plain.
fn read_plainly(sample: Everyday) -> (Journal, List<Statement>) {
  tested claim succeeds and terms.are_plain(result.0, result.1)

  (soil(), [stated(sample.text)])
}

test "everyday statements are plain" {
  (journal, statements) = read_plainly(each(Everyday.all))
  expect settle(journal, statements).has(:held)
}

// Nor would the proofs about a range of dates, if the parser gave no such entry.
fn read_first_half_of_1955() -> Entry {
  tested claim succeeds and terms.runs_through(result, 1955 * 12, 1955 * 12 + 5)

  statement.parse("Jan.-June 1955")[0]
}

expect read_first_half_of_1955().is_by_date
