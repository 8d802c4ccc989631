// Tests gaps, through the whole command.
import server/scenarios { CommandResult, read_file, run_command }
import ./machine {
  command, expect_normalized, expect_unreadable, rows_of, with_quarterly, with_statements,
}

// A gap takes nothing else with it

test "a second volume that lacks an issue keeps its other issues" with scenarios {
  text = each("v.1-12, v.5 lacks no.2, v.9 lacks no.3", "v.1-12 (v.5 lacks no.2, v.9 lacks no.3)")
  with_quarterly([text], () => {
    expect run_command(command).stdout
      == "Issues: 46 held, 0 uncertain, 2 missing. Lines in the report: 0.\n"
  })
}

test "a volume that lacks an issue keeps its other issues after a lacking volume" with scenarios {
  with_quarterly(["v.1-12, lacking v.3, v.9 lacks no.3"], () => {
    expect run_command(command).stdout
      == "Issues: 43 held, 0 uncertain, 5 missing. Lines in the report: 0.\n"
  })
}

test "a volume that's said to lack one issue isn't recorded as lacking all" with scenarios {
  expect_unreadable("v.1-12, lacking v.3, {each("v.9 (lacks no.3)", "v.8-9 lacks v.9 no.3")}")
}

test "an exception to a lacking volume is unreadable" with scenarios {
  with_quarterly(["v.1-12, lacking v.3, v.5 except no.1"], () => {
    expect run_command(command) == CommandResult {
      exit_code: 1,
      stdout: "Issues: 0 held, 0 uncertain, 0 missing. Lines in the report: 1.\n",
      stderr: "holdings: 1 row couldn't be used: see report.csv\n",
    }
  })
}

test "an exception to a gap isn't recorded as missing" with scenarios {
  expect_unreadable(each("v.1-12, lacking v.3-5 except v.4", "v.12 incomplete except no.1"))
}

test "one missing issue doesn't take its run with it" with scenarios {
  (text, counts) = each(
    ("v.12 no.1-4, no.3 missing", "3 held, 0 uncertain, 1 missing"),
    ("v.12 no.1, 3 missing", "0 held, 0 uncertain, 2 missing"),
  )
  with_quarterly([text], () => {
    expect run_command(command).stdout == "Issues: {counts}. Lines in the report: 0.\n"
  })
}

test "two missing issues don't take the first one's run with them" with scenarios {
  expect_normalized(
    ["v.11 no.1-4, no.3 and v.12 no.2 missing"],
    "v.11:no.1-no.2, v.11:no.4; lacking: v.11:no.3, v.12:no.2",
    ["ambiguous"],
  )
}

test "one missing issue after a range doesn't take the range with it" with scenarios {
  expect_unreadable(each("v.1-12, no.3 missing", "v.1-12, no.3, 4 missing"))
}

test "an open gap in one volume doesn't take the later volumes with it" with scenarios {
  expect_unreadable("v.1-12, v.5 lacks no.3-")
}

test "missing supplements don't take their volumes with them" with scenarios {
  expect_unreadable("v.1-12 with supplements missing")
}

// Gaps with two readings

test "a volume that may be lacking along with its supplement isn't held" with scenarios {
  expect_unreadable("v.1-12, lacking v.10, suppl.1")
}

test "an issue that two volumes may both lack isn't held in the first" with scenarios {
  expect_unreadable(each("v.5 and v.9 lacking no.2", "v.5 and v.9 (lacking no.2)"))
}

test "clearly written gaps of supplements, paired volumes and open ranges are read" with scenarios {
  (text, held, missing) = each(
    ("v.1-12 with supplements, lacking v.10 suppl.1", 48, 1),
    ("v.1-12, lacking v.10, no.1", 47, 1),
    ("v.5, v.9 lacking no.2", 7, 1),
    ("v.1-12, lacking v.3 and v.9 lacks no.3", 43, 5),
    ("v.1-12, lacking v.11 no.3-", 42, 6),
    ("v.1-12 with supplements missing v.3", 45, 4),
  )
  with_quarterly([text], () => {
    expect run_command(command).stdout
      == "Issues: {held} held, 0 uncertain, {missing} missing. Lines in the report: 0.\n"
  })
}

// Where a list of gaps ends

test "a list goes on from the entry before a parenthesis" with scenarios {
  (text, expected) = each(
    ("v.1-10 (lacking v.3), 12 missing", "v.1-v.2, v.4-v.10; lacking: v.3, v.12"),
    ("v.1-2 (lacking v.1 no.1), 3-4", "v.1:no.2-no.4, v.2-v.4; lacking: v.1:no.1"),
  )
  expect_normalized([text], expected, if text.ends_with("missing") { ["ambiguous"] } else { [] })
}

test "a lacking issue after a semicolon isn't held as a volume" with scenarios {
  expect_unreadable(
    each(
      "v.5 lacks no.1; 3",
      "v.1-12, lacking v.2 no.1; 3-4",
      "v.5 lacks no.1\n3",
      "v.5 (lacks no.1; 3)",
    )
  )
}

test "after a lacking issue and a semicolon, a later volume or one with its own remark is read"
    with scenarios {
  (text, normalized) = each(
    (
      "v.1-5, lacking v.3 no.2; 7-12",
      "v.1-v.2, v.3:no.1, v.3:no.3-no.4, v.4-v.5, v.7-v.12; lacking: v.3:no.2",
    ),
    (
      "1-12, 5 lacks no.1; 9 lacks no.2",
      "v.1-v.4, v.5:no.2-no.4, v.6-v.8, v.9:no.1, v.9:no.3-no.4, v.10-v.12; lacking: v.5:no.1, v.9:no.2",
    ),
    ("v.2 lacks no.1; 3", "v.2:no.2-no.4, v.3; lacking: v.2:no.1"),
  )
  expect_normalized([text], normalized)
}

test "a line that may have been wrapped after a remark or a dash is unreadable" with scenarios {
  expect_unreadable(
    each("v.1-10, incomplete\nv.12", "v.1-12 lacking\nv.3", "v.1-12, lacking v.3-\nv.5")
  )
}

test "a line break is a semicolon after an entry, and a space after punctuation" with scenarios {
  (text, expected) = each(
    ("v.1-5\nv.7-12", "v.1-v.5, v.7-v.12"),
    ("v.1-12;\nlacking v.3, \nv.7", "v.1-v.2, v.4-v.6, v.8-v.12; lacking: v.3, v.7"),
    ("v.1-12\nv.3 missing\n", "v.1-v.2, v.4-v.12; lacking: v.3"),
  )
  expect_normalized([text], expected)
}

// Holdings that may be gaps

test "a gap on a row of its own isn't recorded as held" with scenarios {
  (run, gaps) = ("v.1-12", "v.3 no.1, v.7 no.2 missing")
  with_quarterly(each([run, gaps], [gaps, run]), () => {
    expect run_command(command).stdout
      == "Issues: 46 held, 1 uncertain, 1 missing. Lines in the report: 2.\n"
    expect rows_of("report.csv").any(row => row.contains(",ambiguous,v.3 no.1,"))
    expect rows_of("report.csv").any(row => row.contains(`,"contradicted","v.1-12",`))
    expect run_command("history.csv out/statements.csv again").stdout
      == "Issues: 46 held, 1 uncertain, 1 missing. Lines in the report: 1.\n"
    expect read_file("again/register.csv") == read_file("out/register.csv")
  })
}

test "the run that a gap is in stays held, even if another row repeats it" with scenarios {
  with_quarterly(["v.1-12", "v.1-10, v.3 missing"], () => {
    expect run_command(command).stdout
      == "Issues: 44 held, 0 uncertain, 4 missing. Lines in the report: 1.\n"
  })
}

test "an entry before a closing remark is held if no other row claims it" with scenarios {
  (text, held) = each(("v.1-5, v.6 missing, v.7-10", 36), ("v.3, v.7 missing", 4))
  with_quarterly([text], () => {
    expect run_command(command).stdout
      == "Issues: {held} held, 0 uncertain, 4 missing. Lines in the report: 0.\n"
  })
}

test "a doubt, a repeat, a bare number and a gap outside the holdings are each reported"
    with scenarios {
  (text, normalized, reported): (Str, Str, List<Text>) = each(
    ("v.1-3, v.4?", "v.1-v.3; uncertain: v.4", ["uncertain"]),
    (
      "v.1-12, lacking v.3; v.7",
      "v.1-v.2, v.4-v.6, v.8-v.12; uncertain: v.7; lacking: v.3",
      ["ambiguous"],
    ),
    (
      "v.1-12, lacking 3 number 2, 9",
      "v.1-v.2, v.3:no.1, v.3:no.3-no.4, v.4-v.8, v.10-v.12; uncertain: v.9; lacking: v.3:no.2",
      ["never published", "ambiguous"],
    ),
    ("v.1-5, lacking v.3, v.7", "v.1-v.2, v.4-v.5; lacking: v.3, v.7", ["ambiguous"]),
  )
  expect_normalized([text], normalized, reported)
}

// Combined volumes

test "one missing issue of two separate volumes doesn't become five" with scenarios {
  expect_normalized(["v.1-12, lacking v.7/8 no.2"], "v.1-v.6, v.9-v.12; uncertain: v.7-v.8", [
    "never published",
  ])
}

test "two separate volumes are both lacking if a gap combines them" with scenarios {
  expect_normalized(["v.1-12, lacking v.7/8"], "v.1-v.6, v.9-v.12; lacking: v.7-v.8", [
    "never published",
  ])
}

test "one issue of a volume that really was combined may be lacking" with scenarios {
  with_statements("Ash,A,\"v.5/6, lacking v.5/6 no.2\"\n", () => {
    expect run_command(command).stdout
      == "Issues: 1 held, 0 uncertain, 1 missing. Lines in the report: 0.\n"
  })
}
