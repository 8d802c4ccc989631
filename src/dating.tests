// What statements with dates come to, in the journals of `dated_history`.
import ./samples { dated_history, inventory_of, soil_history }

// Returns the normalized statements, and then the report's concerns. " | " starts another row.
fn outcome(file: Str, id: Str, text: Str) -> Text {
  found = inventory_of(file, id, text.split_text(" | ").list())
  (
    found.normalized.map(it => it.text) + found.notes.map(it => "[{it.finding.concern.label}]")
  ).join(" ")
}

fn with_months(id: Str, text: Str) -> Text { outcome(dated_history(has_months: true), id, text) }

fn without_months(id: Str, text: Str) -> Text {
  outcome(dated_history(has_months: false), id, text)
}

// The month after an issue is checked.
test with_months {
  "q", "v.1:no.1(1950:Jan.)-v.2:no.4(1951:Oct.)"       => "v.1-v.2"
  "q", "v.2 no.2 (april 1951), 3 (1951:July-Sept.)"    => "v.2:no.2-no.3"
  "q", "v.2 (Apr. 1951) no.2"                          => "v.2:no.2"
  "q", "v.2:no.2(1951:July)"                           => "uncertain: v.2:no.2 [wrong year]"
  "q", "v.2:no.2(1952:Apr.)"                           => "uncertain: v.2:no.2 [wrong year]"
  "q", "v.2:no.2(1951:Apr.), 3"                        => "v.2:no.2-no.3"
  "q", "v.10 suppl.1 (Feb. 1959)"                      => "v.10:suppl.1"
  "t", "v.1:no.1(1951:Oct.)"                           => "uncertain: v.1:no.1 [wrong year]"
  "t", "v.1:no.1(1951)"                                => "v.1:no.1"
  "m", "v.1:no.7/8(1955:Aug.), no.9 (Sept./Oct. 1955)" => "v.1:no.7/8-no.9"
  "m", "v.2:no.1(1956:Dec.)"                           => "v.2:no.1"
}

// A range of months after a range of issues has to fit both ends, unless it's just the last's.
test with_months {
  "q", "v.2:no.1-2 (Jan.-June 1951)"             => "v.2:no.1-no.2"
  "q", "v.2:no.1-4 (1951:Oct.-Dec.)"             => "v.2"
  "q", "v.2:no.1-4 (1951:Apr.-Oct.)"             => "uncertain: v.2 [wrong year]"
  "q", "v.2:no.1-2 (1951:Jan.-Oct.)"             => "uncertain: v.2:no.1-no.2 [wrong year]"
  "q", "v.1:no.4-v.2:no.1 (Oct. 1950-Jan. 1951)" => "v.1:no.4, v.2:no.1"
}

// A gap may have the right month and the wrong number.
test with_months {
  "q", "v.2, lacking no.2(1951:July)"                           => "v.2:no.1, v.2:no.4; uncertain: v.2:no.3; lacking: v.2:no.2 [wrong year]"
  "q", "v.2-3, lacking v.2:no.1(1951:July)-v.2:no.2(1952:Jan.)" => "uncertain: v.2:no.3-no.4, v.3; lacking: v.2:no.1-no.2 [wrong year]"
  "t", "v.1-2, lacking v.1:no.1(1951:Apr.)-no.2(1951:Oct.)"     => "v.2:no.2-no.4; uncertain: v.1:no.3-no.4, v.2:no.1; lacking: v.1:no.1-no.2 [wrong year]"
  "m", "v.1:no.1-3, lacking no.1 (Jan./Feb. 1955)"              => "v.1:no.3; uncertain: v.1:no.2; lacking: v.1:no.1 [wrong year]"
  "w", "v.1, lacking no.2 (Jan. 1950)"                          => "v.1:no.1, v.1:no.3-no.4; lacking: v.1:no.2"
}

test "only the year is checked of a season, or of a month that the history doesn't have" {
  (text, has_months) = each(
    ("1951:July", false),
    ("1951:fall", true),
    ("winter 1950/51", true),
    ("1951:spring/summer", true),
  )
  file = dated_history(has_months)
  expect outcome(file, "q", "v.2:no.1({text})") == "v.2:no.1"
  expect outcome(file, "q", "v.3:no.1({text})") == "uncertain: v.3:no.1 [wrong year]"
}

expect without_months("t", "v.1-3 (1950/51-1952/53)") == "v.1-v.3"

// Months narrow a volume.
test with_months {
  "q", "v.5(1954:July)-v.7(1956:Apr.)"               => "v.5:no.3-no.4, v.6, v.7:no.1-no.2"
  "q", "v.5-7 (1954:July-1956:Apr.)"                 => "v.5:no.3-no.4, v.6, v.7:no.1-no.2"
  "q", "v.5-6 (1954:Nov.-1955:Apr.)"                 => "v.6:no.1-no.2"
  "q", "v.5-7 (1956:Apr.-June)"                      => "v.5-v.6, v.7:no.1-no.2"
  "q", "v.5:no.4-v.6 (Apr. 1955)"                    => "v.5:no.4, v.6:no.1-no.2"
  "q", "v.5 (Oct. 1954)-v.6:no.1"                    => "v.5:no.4, v.6:no.1"
  "q", "v.11(1960:July)-"                            => "v.11:no.3; uncertain: v.11:no.4, v.12 [open range]"
  "q", "v.5, lacking v.5 (Apr. 1954)"                => "v.5:no.1, v.5:no.3-no.4; lacking: v.5:no.2"
  "q", "v.5 and v.5 (Apr. 1954) missing"             => "v.5:no.1, v.5:no.3-no.4; lacking: v.5:no.2"
  "q", "v.5 (Jan. 1954) and v.5 (Apr. 1954) missing" => "lacking: v.5:no.1-no.2"
  "q", "v.5 (Oct. 1954)-v.5 (Apr. 1954)"             => "[unreadable]"
  "q", "v.5 incomplete, has v.5 (Apr. 1954)"         => "uncertain: v.5 [incomplete]"
  "h", "v.1-2 (Apr.-July 1950)"                      => "v.1:no.2, v.2:no.1"
  "t", "v.1-2 (Oct. 1951-July 1952)"                 => "v.1-v.2"
  "m", "v.1 (Aug.-Sept. 1955)"                       => "v.1:no.7/8-no.9 [part of a combined issue]"
  "m", "v.1 (July/Aug. 1955)"                        => "v.1:no.7/8"
}

// Where the history has no months, they only may cover part of a year.
test without_months {
  "q", "v.5(1954:July)-v.7(1956)"               => "v.6-v.7; uncertain: v.5 [vague date]"
  "q", "v.5(1954:July)-v.7(1956:Apr.)"          => "v.6; uncertain: v.5, v.7 [vague date]"
  "q", "v.5 (Jan.-Dec. 1954)"                   => "v.5"
  "q", "v.5 (Apr. 1954) | v.5 no.2"             => "v.5:no.2; uncertain: v.5:no.1, v.5:no.3-no.4 [vague date]"
  "q", "v.5 no.1, v.6, lacking v.5 (Apr. 1954)" => "v.6; uncertain: v.5:no.1 [vague date]"
}

// A volume and its months may disagree.
test with_months {
  "q", "v.5 (Feb. 1954)"                     => "[never published]"
  "q", "v.5-6, lacking v.5 (Feb. 1954)"      => "v.6; uncertain: v.5 [never published]"
  "q", "v.5-6, lacking v.5 no.9 (Apr. 1954)" => "v.6; uncertain: v.5 [never published]"
  "q", "v.4-6, lacking v.5 (Apr. 1955)"      => "v.4; uncertain: v.5-v.6 [never published] [wrong year]"
  "q", "v.1-3 (1951:July-1952:Apr.)"         => "uncertain: v.2:no.3-no.4, v.3:no.1-no.2 [wrong year]"
  "h", "v.2-3, lacking v.1(1950:Oct.)-v.3"   => "uncertain: v.2:no.1; lacking: v.2:no.2, v.3 [wrong year]"
}

// A supplement has no months.
test with_months {
  "q", "v.10 (Jan.-Mar. 1959) with supplements"          => "v.10:no.1; uncertain: v.10:suppl.1 [vague date]"
  "q", "v.10 with supplements, lacking v.10 (Oct. 1959)" => "v.10:no.1-no.3, v.10:suppl.1; lacking: v.10:no.4"
}

// Dates alone cover an issue by its months.
test with_months {
  "q", "1950-53, lacking Apr. 1951" => "v.1, v.2:no.1, v.2:no.3-no.4, v.3-v.4; lacking: v.2:no.2"
  "q", "v.1-3 (1951 missing)"       => "v.1, v.3; lacking: v.2"
  "q", "1950-52, lacking v.2"       => "v.1, v.3; lacking: v.2"
  "t", "1951"                       => "v.1:no.2-no.4, v.2:no.1"
  "h", "1951"                       => "v.3-v.4"
  "w", "Feb. 1950"                  => "v.1:no.3-no.4"
  "m", "Aug. 1955-1956"             => "v.1:no.7/8-no.12, v.2 [part of a combined issue]"
  "m", "July 1955-"                 => "v.1:no.7/8; uncertain: v.1:no.9-no.12, v.2 [open range]"
  "m", "Dec. 1955-Jan. 1956"        => "v.1:no.12; uncertain: v.2 [vague date]"
}

// Without months, they have to cover all of its row's years.
test without_months {
  "q", "1954-56, lacking Apr. 1955"     => "v.5, v.7; uncertain: v.6 [vague date]"
  "q", "v.1, lacking Apr. 1955"         => "v.1 [vague date]"
  "q", "Jan.-Dec. 1955"                 => "v.6"
  "q", "Jan.-June 1955, July-Dec. 1955" => "uncertain: v.6 [vague date] [vague date]"
  "q", "v.6 no.1 | Apr. 1955?"          => "uncertain: v.6 [uncertain] [vague date] [contradicted]"
  "t", "1951-1952"                      => "v.2; uncertain: v.1, v.3 [vague date]"
  "t", "1950-"                          => "uncertain: v.1-v.3 [open range] [vague date]"
  "t", "v.1-3, lacking 1951"            => "v.3; uncertain: v.1-v.2 [vague date]"
}

test "two years with a slash mean the rows that have just those, or only may cover them" {
  file = dated_history(has_months: each(false, true))
  expect outcome(file, "t", "1951/52") == "v.2"
  expect outcome(file, "t", each("1950/51-1951/52", "1950-1951/52")) == "v.1-v.2"
  expect outcome(file, "t", each("1951/52-1952/53", "1951/52-1953")) == "v.2-v.3"
  expect outcome(file, "t", "1950-53, lacking 1951/52") == "v.1, v.3; lacking: v.2"
  expect outcome(file, "t", "1951/52-") == "v.2; uncertain: v.3 [open range]"
  expect outcome(file, "q", "1955/56") == "uncertain: v.6-v.7 [vague date]"
  expect outcome(file, "q", "1955/56-1958/59") == "v.8; uncertain: v.6-v.7, v.9-v.10 [vague date]"
  expect outcome(file, "q", "v.5-7, lacking 1955/56") == "v.5; uncertain: v.6-v.7 [vague date]"
}

test "a row that starts before such years and ends after them only may be in their range" {
  file = "journal,title,continues,volume,year,issues\nA,Slow,,1,1950-1953,1\nA,,,2,1951/52,1\n"
  expect outcome(file, "A", "1951/52") == "v.2"
  expect outcome(file, "A", each("1950-1951/52", "1951/52-1953"))
    == "v.2; uncertain: v.1 [vague date]"
}

// What was never published is reported once.
test with_months {
  "q", "1948-1951"                    => "v.1-v.2 [never published]"
  "q", "1940-1970"                    => "v.1-v.12 [never published]"
  "q", "Feb. 1955"                    => "[never published]"
  "q", "1954-1955, lacking Feb. 1955" => "v.5; uncertain: v.6 [never published]"
  "q", "1954-1955, Feb. 1955?"        => "v.5-v.6 [uncertain] [never published]"
  "q", "1961, lacking Nov. 1961-"     => "uncertain: v.12 [never published]"
  "q", "1961, lacking 1970"           => "v.12 [never published]"
  "t", "v.1-2, lacking Feb. 1951"     => "v.1:no.1, v.2:no.2-no.4; uncertain: v.1:no.2-no.4, v.2:no.1 [never published]"
}

// Supplements only come with their own words, and dates claim nothing by number.
test with_months {
  "q", "1959"                                        => "v.10"
  "q", "1959 with supplements"                       => "v.10, v.10:suppl.1"
  "q", "1959 with supplements | lacking 1959"        => "uncertain: v.10:suppl.1; lacking: v.10 [contradicted]"
  "q", "v.10 suppl.1, lacking 1959 with supplements" => "lacking: v.10, v.10:suppl.1"
  "q", "v.10 suppl.1, lacking Jan. 1959 with supplements" => "uncertain: v.10:suppl.1; lacking: v.10:no.1 [vague date]"
  "q", "1959 with supplements, lacking Oct. 1959"    => "v.10:no.1-no.3, v.10:suppl.1; lacking: v.10:no.4"
  "q", "v.5 incomplete, has Apr. 1954"               => "uncertain: v.5 [incomplete]"
  "q", "1954 incomplete, has v.5 no.2"               => "v.5:no.2; uncertain: v.5:no.1, v.5:no.3-no.4 [incomplete]"
  "w", "Jan. 1950 incomplete, has v.1 no.1"          => "uncertain: v.1:no.1-no.2 [incomplete]"
}

// Dates follow a title change, and an open range ends with its title.
fn in_soil(text: Str) -> Text { outcome(soil_history, "A", text) }

test in_soil {
  "1950-1952" => "v.1-v.3"
  "1952-1955" => "v.3, v.5/6 [never published]"
  "1956-1957" => "v.7:no.1 v.7:no.2, v.8 [other title]"
  "1954/55-"  => "v.5/6; uncertain: v.7:no.1 [open range]"
  "1957-"     => "v.8 [open range] [other title]"
}

// A date that repeats a longer run may be meant as a gap.
test with_months {
  "q", "1950-53, lacking 1951; 1952"         => "v.1, v.4; uncertain: v.3; lacking: v.2 [ambiguous]"
  "q", "1950-51, lacking 1950; Oct. 1951"    => "v.2:no.1-no.3; uncertain: v.2:no.4; lacking: v.1 [ambiguous]"
  "q", "v.1-2, lacking v.1; v.2 (Oct. 1951)" => "v.2:no.1-no.3; uncertain: v.2:no.4; lacking: v.1 [ambiguous]"
  "q", "1950-51, lacking 1951; 1953"         => "v.1, v.4; lacking: v.2"
  "q", "1950-51, lacking 1951, 1953"         => "v.1; lacking: v.2, v.4 [ambiguous]"
  "q", "v.1-4 | 1951, v.4 missing"           => "v.1, v.3; uncertain: v.2; lacking: v.4 [contradicted] [ambiguous]"
  "q", "1950- | v.12, v.1 missing"           => "uncertain: v.2-v.12; lacking: v.1 [open range] [contradicted] [ambiguous]"
  "q", "v.1-4 | 1950-52, v.2 missing"        => "v.1, v.3-v.4; lacking: v.2 [contradicted]"
}

// What a run only may cover isn't repeated.
test without_months {
  "q", "Jan.-June 1950, July 1950-1952, lacking 1952" => "v.2; uncertain: v.1; lacking: v.3 [vague date] [vague date]"
  "q", "July 1950-1952, lacking 1952, Oct. 1950"      => "v.2; uncertain: v.1; lacking: v.3 [vague date] [vague date]"
  "q", "1950-52, lacking 1952; Apr. 1951"             => "v.1; uncertain: v.2; lacking: v.3 [vague date] [ambiguous]"
  "t", "1950-52, lacking 1950/51 | 1950-53"           => "v.2-v.3; lacking: v.1 [vague date] [contradicted]"
}

test "a combined issue isn't covered by a month that only may be" {
  file = "journal,title,continues,volume,year,issues,months\nA,Soil,,1,1952/53,1,Dec/Jan\n"
  expect outcome(file, "A", "1953-1953/54") == "uncertain: v.1 [never published] [vague date]"
}

test "an issue may share its month with a combined issue" {
  file = "journal,title,continues,volume,year,issues,months\nA,Soil,,1,1952,1-2,\"Jan/Feb, Feb\"\n"
  expect outcome(file, "A", "v.1, lacking no.2 (Feb. 1952)") == "v.1:no.1; lacking: v.1:no.2"
}
