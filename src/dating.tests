// What statements with dates come to, in the journals of `dated_history`.
import ./consortium
import ./history
import ./inventory
import ./samples { dated_history }

// Returns the normalized statements, and then the report's concerns. " | " starts another row.
fn outcome(file: Str, id: Str, text: Str) -> Text {
  known = history.read_history(file)
  rows = text.split_text(" | ").map(row => "Ash,{id},\"{row}\"\n").join("")
  members = consortium.read_statements(known, "library,journal,statement\n{rows}")
  position = known.find(id) else panic("the history has this journal")
  found = inventory.take_inventory(known.journals[position.journal], members.holdings.values()[0])
  (
    found.normalized.map(it => it.text) + found.notes.map(it => "[{it.finding.concern.label}]")
  ).join(" ")
}

fn with_months(id: Str, text: Str) -> Text { outcome(dated_history(has_months: true), id, text) }

fn without_months(id: Str, text: Str) -> Text {
  outcome(dated_history(has_months: false), id, text)
}

// The month after an issue is checked.
test with_months {
  "q", "v.1:no.1(1950:Jan.)-v.2:no.4(1951:Oct.)"       => "v.1-v.2"
  "q", "v.2 no.2 (april 1951), 3 (1951:July-Sept.)"    => "v.2:no.2-no.3"
  "q", "v.2 (Apr. 1951) no.2"                          => "v.2:no.2"
  "q", "v.2:no.2(1951:July)"                           => "uncertain: v.2:no.2 [wrong year]"
  "q", "v.2:no.2(1952:Apr.)"                           => "uncertain: v.2:no.2 [wrong year]"
  "q", "v.2:no.2(1951:Apr.), 3"                        => "v.2:no.2-no.3"
  "q", "v.10 suppl.1 (Feb. 1959)"                      => "v.10:suppl.1"
  "t", "v.1:no.1(1951:Oct.)"                           => "uncertain: v.1:no.1 [wrong year]"
  "t", "v.1:no.1(1951)"                                => "v.1:no.1"
  "m", "v.1:no.7/8(1955:Aug.), no.9 (Sept./Oct. 1955)" => "v.1:no.7/8-no.9"
  "m", "v.2:no.1(1956:Dec.)"                           => "v.2:no.1"
}

// A range of months after a range of issues has to fit both ends, unless it's just the last's.
test with_months {
  "q", "v.2:no.1-2 (Jan.-June 1951)"             => "v.2:no.1-no.2"
  "q", "v.2:no.1-4 (1951:Oct.-Dec.)"             => "v.2"
  "q", "v.2:no.1-4 (1951:Apr.-Oct.)"             => "uncertain: v.2 [wrong year]"
  "q", "v.2:no.1-2 (1951:Jan.-Oct.)"             => "uncertain: v.2:no.1-no.2 [wrong year]"
  "q", "v.1:no.4-v.2:no.1 (Oct. 1950-Jan. 1951)" => "v.1:no.4, v.2:no.1"
}

// A gap may have the right month and the wrong number.
test with_months {
  "q", "v.2, lacking no.2(1951:July)"                           => "v.2:no.1, v.2:no.4; uncertain: v.2:no.3; lacking: v.2:no.2 [wrong year]"
  "q", "v.2-3, lacking v.2:no.1(1951:July)-v.2:no.2(1952:Jan.)" => "uncertain: v.2:no.3-no.4, v.3; lacking: v.2:no.1-no.2 [wrong year]"
  "t", "v.1-2, lacking v.1:no.1(1951:Apr.)-no.2(1951:Oct.)"     => "v.2:no.2-no.4; uncertain: v.1:no.3-no.4, v.2:no.1; lacking: v.1:no.1-no.2 [wrong year]"
  "m", "v.1:no.1-3, lacking no.1 (Jan./Feb. 1955)"              => "v.1:no.3; uncertain: v.1:no.2; lacking: v.1:no.1 [wrong year]"
  "w", "v.1, lacking no.2 (Jan. 1950)"                          => "v.1:no.1, v.1:no.3-no.4; lacking: v.1:no.2"
}

test "only the year is checked of a season, or of a month that the history doesn't have" {
  (text, has_months) = each(
    ("1951:July", false),
    ("1951:fall", true),
    ("winter 1950/51", true),
    ("1951:spring/summer", true),
  )
  file = dated_history(has_months)
  expect outcome(file, "q", "v.2:no.1({text})") == "v.2:no.1"
  expect outcome(file, "q", "v.3:no.1({text})") == "uncertain: v.3:no.1 [wrong year]"
}

expect without_months("t", "v.1-3 (1950/51-1952/53)") == "v.1-v.3"

// Months narrow a volume.
test with_months {
  "q", "v.5(1954:July)-v.7(1956:Apr.)"               => "v.5:no.3-no.4, v.6, v.7:no.1-no.2"
  "q", "v.5-7 (1954:July-1956:Apr.)"                 => "v.5:no.3-no.4, v.6, v.7:no.1-no.2"
  "q", "v.5-6 (1954:Nov.-1955:Apr.)"                 => "v.6:no.1-no.2"
  "q", "v.5-7 (1956:Apr.-June)"                      => "v.5-v.6, v.7:no.1-no.2"
  "q", "v.5:no.4-v.6 (Apr. 1955)"                    => "v.5:no.4, v.6:no.1-no.2"
  "q", "v.5 (Oct. 1954)-v.6:no.1"                    => "v.5:no.4, v.6:no.1"
  "q", "v.11(1960:July)-"                            => "v.11:no.3; uncertain: v.11:no.4, v.12 [open range]"
  "q", "v.5, lacking v.5 (Apr. 1954)"                => "v.5:no.1, v.5:no.3-no.4; lacking: v.5:no.2"
  "q", "v.5 and v.5 (Apr. 1954) missing"             => "v.5:no.1, v.5:no.3-no.4; lacking: v.5:no.2"
  "q", "v.5 (Jan. 1954) and v.5 (Apr. 1954) missing" => "lacking: v.5:no.1-no.2"
  "q", "v.5 (Oct. 1954)-v.5 (Apr. 1954)"             => "[unreadable]"
  "q", "v.5 incomplete, has v.5 (Apr. 1954)"         => "uncertain: v.5 [incomplete]"
  "h", "v.1-2 (Apr.-July 1950)"                      => "v.1:no.2, v.2:no.1"
  "t", "v.1-2 (Oct. 1951-July 1952)"                 => "v.1-v.2"
  "m", "v.1 (Aug.-Sept. 1955)"                       => "v.1:no.7/8-no.9 [part of a combined issue]"
  "m", "v.1 (July/Aug. 1955)"                        => "v.1:no.7/8"
}

// Where the history has no months, they only may cover part of a year.
test without_months {
  "q", "v.5(1954:July)-v.7(1956)"               => "v.6-v.7; uncertain: v.5 [vague date]"
  "q", "v.5(1954:July)-v.7(1956:Apr.)"          => "v.6; uncertain: v.5, v.7 [vague date]"
  "q", "v.5 (Jan.-Dec. 1954)"                   => "v.5"
  "q", "v.5 (Apr. 1954) | v.5 no.2"             => "v.5:no.2; uncertain: v.5:no.1, v.5:no.3-no.4 [vague date]"
  "q", "v.5 no.1, v.6, lacking v.5 (Apr. 1954)" => "v.6; uncertain: v.5:no.1 [vague date]"
}

// A volume and its months may disagree.
test with_months {
  "q", "v.5 (Feb. 1954)"                     => "[never published]"
  "q", "v.5-6, lacking v.5 (Feb. 1954)"      => "v.6; uncertain: v.5 [never published]"
  "q", "v.5-6, lacking v.5 no.9 (Apr. 1954)" => "v.6; uncertain: v.5 [never published]"
  "q", "v.4-6, lacking v.5 (Apr. 1955)"      => "v.4; uncertain: v.5-v.6 [never published] [wrong year]"
  "q", "v.1-3 (1951:July-1952:Apr.)"         => "uncertain: v.2:no.3-no.4, v.3:no.1-no.2 [wrong year]"
  "h", "v.2-3, lacking v.1(1950:Oct.)-v.3"   => "uncertain: v.2:no.1; lacking: v.2:no.2, v.3 [wrong year]"
}

// A supplement has no months.
test with_months {
  "q", "v.10 (Jan.-Mar. 1959) with supplements"          => "v.10:no.1; uncertain: v.10:suppl.1 [vague date]"
  "q", "v.10 with supplements, lacking v.10 (Oct. 1959)" => "v.10:no.1-no.3, v.10:suppl.1; lacking: v.10:no.4"
}
