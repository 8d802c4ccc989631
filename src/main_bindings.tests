// Tests what bindings take away and confirm, through the whole command.
import server/scenarios { run_command, write_file }
import ./machine {
  command, concerns, expect_outcome, rows_of, run_with_bindings, with_dates, with_quarterly,
  with_statements,
}
import ./samples { dated_history, quarterly_history }

test "a binding can take a holding away, but never add one that no statement takes in"
    with scenarios {
  with_statements("Ash,A,v.1-3\n", () => {
    expect run_with_bindings("Ash,A,1,v.1 lacking no.2\nAsh,A,2,v.2 incomplete\nAsh,B,3,v.8\n") == 0
    expect rows_of("statements.csv")
      == [`Ash,A,"v.1:no.1, v.1:no.3, v.3; uncertain: v.2; lacking: v.1:no.2"`]
    expect rows_of("volumes.csv").last() == "Ash,B,3,,0,0"
    expect rows_of("report.csv").last()
      == `Ash,B,bindings,4,unclaimed binding,3,"No statement claims v.8, so that isn't in the register."`
  })
}

test "a binding's partial volume, or its bare number after a semicolon, holds issues back"
    with scenarios {
  expect_outcome(
    dated_history(has_months: true),
    "Ash,q,v.1-12\nBirch,q,v.1-12\n",
    "Ash,q,a1,v.12 (partial: v.12 no.1-2)\nBirch,q,b1,v.5 lacks no.1; 3\n",
    ["Ash,q,v.1-v.11; uncertain: v.12", "Birch,q,uncertain: v.1-v.12"],
    ["contradicted", "contradicted", "incomplete", "incomplete", "unreadable"],
    exit_code: 1,
  )
}

test "bindings may be given by date, and the normalized statement is by number" with scenarios {
  with_dates(has_months: true, [("q", "1950-1951")], () => {
    write_file(
      "bindings.csv",
      """
        library,journal,binding,contents
        L0,q,b1,Jan.-June 1950
        L0,q,b2,v.1(1950:July-Dec.)
        L0,q,b3,"1951, lacking Oct. 1951"
        """,
    )
    expect run_command("{command} --bindings bindings.csv").stdout
      == "Issues: 7 held, 0 uncertain, 1 missing. Lines in the report: 1.\n"
    expect rows_of("volumes.csv")
      == ["L0,q,b1,v.1:no.1-no.2,2,0", "L0,q,b2,v.1:no.3-no.4,2,0", "L0,q,b3,v.2:no.1-no.3,3,0"]
    expect rows_of("statements.csv") == [`L0,q,"v.1, v.2:no.1-no.3; lacking: v.2:no.4"`]
    expect run_command("history.csv out/statements.csv again").stdout
      == "Issues: 7 held, 0 uncertain, 1 missing. Lines in the report: 0.\n"
  })
}

// Open ranges

test "a bound volume of an open range is held in every file" with scenarios {
  with_quarterly(["v.9-"], () => {
    write_file("bindings.csv", "library,journal,binding,contents\nAsh,q,a1,v.11\n")
    summary = "Issues: 8 held, 8 uncertain, 0 missing. Lines in the report: 1.\n"
    expect run_command("{command} --bindings bindings.csv").stdout == summary
    expect rows_of("register.csv")[7..9] == [
      "Ash,q,Quarterly,10,issue,4,1959,uncertain,",
      "Ash,q,Quarterly,11,issue,1,1960,held,a1",
    ]
    expect rows_of("volumes.csv") == ["Ash,q,a1,v.11,4,0"]
    expect rows_of("statements.csv") == [`Ash,q,"v.9, v.11; uncertain: v.10, v.12"`]
    expect concerns() == ["open range"]
  })
}

test "bindings confirm only their own library's open range" with scenarios {
  expect_outcome(
    dated_history(has_months: false),
    "Ash,q,v.9-\nBirch,q,v.9-\nCedar,q,v.9-\n",
    "Ash,q,a1,v.11\nBirch,q,b1,v.9-10\nBirch,q,b2,v.11-12\n",
    [
      `Ash,q,"v.9, v.11; uncertain: v.10, v.12"`,
      "Birch,q,v.9-v.12",
      "Cedar,q,v.9; uncertain: v.10-v.12",
    ],
    ["open range", "open range", "open range"],
  )
}

test "an open range and the binding that confirms it may each be by date" with scenarios {
  expect_outcome(
    dated_history(has_months: true),
    "Ash,q,1958-\nBirch,q,v.11:no.3-\n",
    "Ash,q,a1,v.10\nAsh,q,a2,Jan.-June 1960\nBirch,q,b1,Oct. 1960-Jan. 1961\n",
    [
      `Ash,q,"v.9-v.10, v.11:no.1-no.2; uncertain: v.11:no.3-no.4, v.12"`,
      `Birch,q,"v.11:no.3-no.4, v.12:no.1; uncertain: v.12:no.2-no.4"`,
    ],
    ["open range", "open range"],
  )
}

test "two bindings don't confirm an issue, and open contents confirm only their start"
    with scenarios {
  expect_outcome(
    dated_history(has_months: false),
    "Ash,q,v.9-\nBirch,q,v.9-\nCedar,q,v.9-\n",
    "Ash,q,a1,v.10\nAsh,q,a2,v.10-11\nBirch,q,b1,v.10-\nCedar,q,c1,v.10\nCedar,q,c1,v.10-11\n",
    [
      `Ash,q,"v.9, v.11; uncertain: v.10, v.12"`,
      "Birch,q,v.9-v.10; uncertain: v.11-v.12",
      "Cedar,q,v.9-v.11; uncertain: v.12",
    ],
    [
      "open range",
      "open range",
      "open range",
      "overlapping bindings",
      "overlapping bindings",
      "open range",
    ],
  )
}

test "a supplement is confirmed only if both the open range and the binding have it"
    with scenarios {
  expect_outcome(
    dated_history(has_months: false),
    "Ash,q,v.9- with supplements\nBirch,q,v.9- with supplements\nCedar,q,v.9-\n",
    "Ash,q,a1,v.10 with supplements\nBirch,q,b1,v.10\nCedar,q,c1,v.10 with supplements\n",
    [
      `Ash,q,"v.9-v.10, v.10:suppl.1; uncertain: v.11-v.12"`,
      `Birch,q,"v.9-v.10; uncertain: v.11-v.12, v.10:suppl.1"`,
      "Cedar,q,v.9-v.10; uncertain: v.11-v.12",
    ],
    ["open range", "open range", "open range", "unclaimed binding"],
  )
}

test "a binding doesn't carry an open range past its title" with scenarios {
  expect_outcome(
    quarterly_history()
      + "q,,,10,1959,suppl.1\nr,Review,q,13,1962,1-4\nr,,,14,1963,\"1, 2/3, 4\"\n",
    "Ash,q,v.11-\nBirch,r,v.13-\n",
    "Ash,q,a1,v.12\nAsh,r,a2,v.13\nBirch,r,b1,v.14\n",
    ["Ash,q,v.11-v.12", "Birch,r,v.13-v.14"],
    ["open range", "open range", "unclaimed binding"],
  )
}

test "a gap, a doubt or a wrong year holds a bound issue back" with scenarios {
  expect_outcome(
    dated_history(has_months: false),
    "Ash,q,\"v.9-, lacking v.10 no.2\"\nBirch,q,v.9-\n",
    "Ash,q,a1,v.10-11\nBirch,q,b1,v.10?\nBirch,q,b2,v.11 (1950)\nBirch,q,b3,v.12\n",
    [
      `Ash,q,"v.9, v.10:no.1, v.10:no.3-no.4, v.11; uncertain: v.12; lacking: v.10:no.2"`,
      `Birch,q,"v.9, v.12; uncertain: v.10-v.11"`,
    ],
    ["open range", "open range", "uncertain", "wrong year"],
  )
}

test "a row that can't be read holds a bound issue back" with scenarios {
  expect_outcome(
    dated_history(has_months: false),
    "Ash,q,v.9-\nBirch,q,v.11-\n",
    "Ash,q,a1,v.10\nAsh,q,a2,see shelf\nBirch,q,b1,1961\n",
    ["Ash,q,uncertain: v.9-v.12", "Birch,q,v.11-v.12"],
    ["open range", "contradicted", "open range", "unreadable"],
    exit_code: 1,
  )
}
