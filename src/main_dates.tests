// Tests years and months, through the whole command.
import server/scenarios { CommandResult, run_command }
import ./machine {
  command, concerns, expect_normalized, expect_outcome, expect_unreadable, rows_of, with_dates,
  with_quarterly,
}

// Dates that say what's held

test "years stand wherever volumes do" with scenarios {
  statements: List<(Str, Str)> = [
    ("q", "1950-1961, lacking 1955"),
    ("q", "1950-55, v.3 lacks no.2"),
    ("q", "v.1-12, 1952 incomplete"),
    ("q", "1959 with supplements"),
    ("q", "1960-"),
  ]
  with_dates(has_months: each(false, true), statements, () => {
    expect run_command(command) == CommandResult {
      exit_code: 0,
      stdout: "Issues: 120 held, 8 uncertain, 5 missing. Lines in the report: 2.\n",
    }

    expect concerns() == ["incomplete", "open range"]
  })
}

test "months pick out issues, if the history has them" with scenarios {
  statements: List<(Str, Str)> = [
    ("q", "v.1:no.1(1950:Jan.)-v.12:no.4(1961:Oct.), lacking Apr. 1955"),
    ("q", "v.5(1954:July)-v.7(1956:Apr.)"),
    ("q", "v.1-12, lacking v.5 (Apr. 1954)"),
    ("q", "v.2:no.1(1951:spring)"),
    ("t", "1951"),
  ]
  with_dates(has_months: true, statements, () => {
    expect run_command(command) == CommandResult {
      exit_code: 0,
      stdout: "Issues: 107 held, 0 uncertain, 2 missing. Lines in the report: 0.\n",
    }
  })
}

test "months are vague if the history doesn't have them" with scenarios {
  statements: List<(Str, Str)> = [
    ("q", "1950-1961, lacking Apr. 1955"),
    ("t", "1951-1952"),
    ("q", "v.5(1954:July)-v.7(1956)"),
    ("q", "v.1:no.1(1950:Jan.)-v.2:no.4(1951:Oct.)"),
    ("t", "v.1-3, lacking 1951"),
  ]
  with_dates(has_months: false, statements, () => {
    expect run_command(command) == CommandResult {
      exit_code: 0,
      stdout: "Issues: 68 held, 24 uncertain, 0 missing. Lines in the report: 4.\n",
    }

    expect concerns() == ["vague date", "vague date", "vague date", "vague date"]
  })
}

test "dates that don't fit the history are reported" with scenarios {
  statements: List<(Str, Str)> = [
    ("m", "1955-1956, lacking Aug. 1955"),
    ("q", "1948-1951"),
    ("q", "1954-1955, lacking Feb. 1955"),
    ("q", "v.1-2, lacking v.2:no.2(1951:July)"),
  ]
  with_dates(has_months: true, statements, () => {
    expect run_command(command) == CommandResult {
      exit_code: 0,
      stdout: "Issues: 40 held, 5 uncertain, 2 missing. Lines in the report: 4.\n",
    }

    expect rows_of("report.csv") == [
      "L0,m,statements,2,part of a combined issue,Aug. 1955,This was taken to cover the whole of v.1:no.7/8.",
      "L1,q,statements,3,never published,1948-1951,The history has no issue in 1948-1949.",
      "L2,q,statements,4,never published,Feb. 1955,The history has no issue in Feb. 1955.",
      `L3,q,statements,5,wrong year,v.2:no.2(1951:July),"In the history, v.2:no.2 has another date."`,
    ]
  })
}

test "days, seasons, and dates that are mixed with numbers are unreadable" with scenarios {
  statements: List<(Str, Str)> = [
    ("q", "v.1-5, 7-12, 1950-1961"),
    ("q", "v.1-12, lacking v.3 no.2, 1952"),
    ("q", "1950-1961, lacking spring 1955"),
    ("q", "1950-1961, lacking 1955 no.3"),
    ("q", "v.1-1955"),
    ("q", "v.1-12, lacking Apr. 15, 1955"),
  ]
  with_dates(has_months: true, statements, () => {
    expect run_command(command) == CommandResult {
      exit_code: 1,
      stdout: "Issues: 0 held, 0 uncertain, 0 missing. Lines in the report: 6.\n",
      stderr: "holdings: 6 rows couldn't be used: see report.csv\n",
    }
  })
}

// Years in parentheses

test "a range's years have to fit both of its ends" with scenarios {
  (text, uncertain, year) = each(("v.1-6 (1950-1961)", 24, 1961), ("v.3-6 (1950-1955)", 16, 1950))
  with_quarterly([text], () => {
    expect run_command(command).stdout
      == "Issues: 0 held, {uncertain} uncertain, 0 missing. Lines in the report: 1.\n"
    expect rows_of("report.csv") == [
      "Ash,q,statements,2,wrong year,{text},\"In the history, this volume isn't dated {year}.\"",
    ]
  })
}

test "a range may have its own years, or its last volume's" with scenarios {
  with_quarterly([each("v.1-6 (1950-1955)", "v.1-6 (1955)", "v.1-6 (1955/56)")], () => {
    expect run_command(command).stdout
      == "Issues: 24 held, 0 uncertain, 0 missing. Lines in the report: 0.\n"
  })
}

test "the years between a gap's wrong years aren't held" with scenarios {
  expect_normalized(
    ["v.1-12, lacking v.3(1955)-v.5(1957)"],
    "v.1-v.2, v.9-v.12; uncertain: v.6-v.8; lacking: v.3-v.5",
    ["wrong year"],
  )
}

// Dates that look like combined numbers

test "a month in figures doesn't lose the rest of the journal" with scenarios {
  gap = each("4/1955", "4/55", "v.3/1952", "v.6 no.2/1955", "4/16")
  expect_unreadable("v.1-12, lacking {gap}")
}

test "a volume's year after a slash doesn't claim the rest of the journal" with scenarios {
  expect_unreadable("v.1/1950-v.6/1955")
}

test "a lacking month is read by its name" with scenarios {
  expect_normalized(
    ["v.1-12, lacking Apr. 1955"],
    "v.1-v.5, v.6:no.1, v.6:no.3-no.4, v.7-v.12; lacking: v.6:no.2",
    needs_months: true,
  )
}

test "a wide combination is read if the history has it" with scenarios {
  expect_outcome(
    "journal,title,continues,volume,year,issues\nq,Fortnightly,,1,1944,1-24\nq,,,2,1945,\"1-4, 5/20, 21-24\"\n",
    "Ash,q,\"v.1-2, lacking v.2 no.5/20\"\nBirch,q,v.2 no.5/20\n",
    "",
    [`Ash,q,"v.1, v.2:no.1-no.4, v.2:no.21-no.24; lacking: v.2:no.5/20"`, "Birch,q,v.2:no.5/20"],
    [],
  )
}
