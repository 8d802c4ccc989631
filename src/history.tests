const header = "journal,title,continues,volume,year,issues\n"

// Lists each journal's issues, each after its title's id.
fn journals(rows: Str) -> List<Text> {
  read_history(header + rows).journals.map(journal => {
    journal.issues.map(issue => "{journal.titles[issue.title].id} {issue.label()}").join(", ")
  })
}

test "issues are put in order, with a combined issue counted once" {
  expect journals("A,Soil,,3/4,1952/53,1\nA,,,1,1950,\"suppl.1-2, 4, 2/3, 1\"\n")
    == ["A v.1:no.1, A v.1:no.2/3, A v.1:no.4, A v.1:suppl.1, A v.1:suppl.2, A v.3/4:no.1"]
}

test "a title that carries on the numbering is the same journal, even in the middle of a volume" {
  rows = "C,Land,B,2,1951,1\nA,Soil,,1,1950,1\nB,Earth,A,1,1950,2\n"
  expect journals(rows) == ["A v.1:no.1, B v.1:no.2, C v.2:no.1"]
  expect read_history(header + rows).find("B") == TitlePosition { journal: 0, title: 1 }
  expect read_history(header + rows).find("D") is none
}

test "a title that starts its numbering again is another journal" {
  expect journals("A,Soil,,1,1950,1\nB,Earth,A,1,1951,1\n") == ["A v.1:no.1", "B v.1:no.1"]
}

test "each half of a split is another journal" {
  expect journals("A,Soil,,1,1950,1\nB,Clay,A,2,1951,1\nC,Sand,A,2,1951,1\n")
    == ["A v.1:no.1", "B v.2:no.1", "C v.2:no.1"]
}

test "titles that continue each other lose no issues" {
  expect journals("A,Soil,B,1,1950,1\nB,Earth,A,2,1951,1\nC,Land,C,1,1950,1\n")
    == ["A v.1:no.1, B v.2:no.1", "C v.1:no.1"]
}

test "issues that share a number are refused" {
  expect journals("A,Soil,,1,1950,1-3\nA,,,1,1950,3/4\n") fails BadInput {
    line: 3,
    message: "v.1:no.3/4 overlaps v.1:no.3 on line 2",
  }

  expect journals("A,Soil,,1/2,1950,1\nA,,,2,1951,2\n") fails BadInput { line: 3, .. }
}

test "a bad row is refused with its line" {
  row = each(
    ",Soil,,2,1951,1",
    "B,,,2,1951,1",
    "A,Earth,,2,1951,1",
    "A,,A,2,1951,1",
    "B,Earth,Z,2,1951,1",
    "A,,,two,1951,1",
    "A,,,2,51,1",
    "A,,,2,1951,",
    "A,,,2,1951,4-1",
    "A,,,2,1951,1-1000000",
  )
  expect journals("A,Soil,,1,1950,1\n{row}\n") fails BadInput { line: 3, .. }
}

test "only regular issues show whether the numbering carries on" {
  expect journals("A,Soil,,1,1950,\"1, suppl.1\"\nB,Earth,A,1,1950,2\n")
    == ["A v.1:no.1, B v.1:no.2, A v.1:suppl.1"]
  expect journals("A,Soil,,2,1950,1\nB,Earth,A,1,1951,suppl.1\nB,,,3,1952,1\n")
    == ["B v.1:suppl.1, A v.2:no.1, B v.3:no.1"]
  expect journals("A,Soil,,1,1950,1\nB,Earth,A,2,1951,suppl.1\n") == ["A v.1:no.1", "B v.2:suppl.1"]
  expect journals("A,Soil,,1,1950,suppl.1\nB,Earth,A,2,1951,1\n") == ["A v.1:suppl.1", "B v.2:no.1"]
}

// Lists each issue's months, as 5507 for July 1955.
fn months_of(years: Str, issues: Str, months: Str) -> Text {
  file = "journal,title,continues,volume,year,issues,months\nA,Soil,,1,{years},\"{issues}\",\"{months}\"\n"
  read_history(file).journals[0].issues
    .map(issue => {
      span = issue.months else return "none"
      Span { first: short_month(span.first), last: short_month(span.last) }.label()
    })
    .join(" ")
}

fn short_month(month: Int) -> Int { month / 12 % 100 * 100 + month % 12 + 1 }

test months_of {
  "1955", "1-3, 4/5, 6", "Apr-Jun, Jul/Aug, Dec" => "5504 5505 5506 5507/5508 5512"
  "1955", "1, suppl.1, 2", "JANUARY,sept."       => "5501 5509 none"
  "1955", "1-2", " "                             => "none none"
  "1955", "1-3", "May, May, Jun / Jul / Aug"     => "5505 5505 5506/5508"
  "1955", "2, 1", "Jan, Feb"                     => "5502 5501"
  "1955/56", "1-2", "Oct, Jan"                   => "5510 5601"
  "1955/56", "1-2", "Dec/Jan, Feb"               => "5512/5601 5602"
  "1955/56", "1-3", "Nov - Jan"                  => "5511 5512 5601"
  "1955-1957", "1-3", "Oct, Apr, Jan"            => "5510 5604 5701"
}

test "months that don't fit their row are refused" {
  (years, issues, months, message) = each(
    ("1955", "1-4", "Jan, Apr, Jul", "the months date 3 issues, but the row has 4"),
    ("1955", "1, suppl.1", "Jan, Apr", "the months date 2 issues, but the row has 1"),
    ("1955", "suppl.1", "Jan", "the months date 1 issue, but the row has 0"),
    ("1955", "1-2", "Oct, Jan", "the months end in 1956, but the row ends in 1955"),
    ("1955", "1", "Dec/Jan", "the months end in 1956, but the row ends in 1955"),
    ("1955/56", "1-2", "Jan, Oct", "the months end in 1955, but the row ends in 1956"),
  )
  expect months_of(years, issues, months) fails BadInput { line: 2, message }
}

test "a history's months are refused unless they're names of months" {
  months = each("spring", "1", "Ja", "Janu", "Jan,", "Jan-", "Jan/Jan", "Jan-Feb/Mar", "Jan 1955")
  expect months_of("1955", "1", months) fails BadInput {
    line: 2,
    message: "expected months such as Jan-Jun, Jul/Aug, Sep",
  }
}
