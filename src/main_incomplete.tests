// Tests incomplete volumes, through the whole command.
import server/scenarios
import ./machine { expect_normalized, expect_unreadable }

test "a volume after 'inc.' is incomplete" with scenarios {
  expect_normalized(["v.1-10, inc. v.12"], "v.1-v.10; uncertain: v.12", ["incomplete"])
}

test "a run with scattered issues missing is incomplete, and not missing" with scenarios {
  expect_normalized(["v.1-12 scattered issues missing"], "uncertain: v.1-v.12", ["incomplete"])
}

test "an incomplete volume isn't held, even if every issue is listed" with scenarios {
  expect_normalized(["v.5 incomplete, has no.1-4"], "uncertain: v.5", ["incomplete"])
}

test "one incomplete volume doesn't put the run before it in doubt" with scenarios {
  (rest, expected) = each(
    ("has no.1", "v.1-v.10, v.12:no.1; uncertain: v.12:no.2-no.4"),
    ("lacking no.1", "v.1-v.10; uncertain: v.12:no.2-no.4; lacking: v.12:no.1"),
  )
  expect_normalized(["v.1-10, v.12 (incomplete, {rest})"], expected, ["incomplete"])
}

test "an incomplete volume puts the run before it in doubt if its parenthesis names part of that"
    with scenarios {
  expect_normalized(
    ["v.1-10, v.12 (incomplete, lacking v.3)"],
    "uncertain: v.1-v.2, v.4-v.10, v.12; lacking: v.3",
    ["incomplete", "incomplete"],
  )
}

// Lists of issues after the word

test "the rest of a partial volume isn't held" with scenarios {
  expect_normalized(["v.12 (partial: no.1-2)"], "uncertain: v.12", ["incomplete", "incomplete"])
}

test "a partial run doesn't hold the issues that its list leaves out" with scenarios {
  (text, normalized, lines) = each(
    ("v.12 (partial: v.12 no.1-2)", "uncertain: v.12", 2),
    ("v.10-12 (scattered issues: v.10 no.1, v.11 no.3)", "uncertain: v.10-v.12", 3),
    ("v.10-12 (scattered issues: Jan. 1959, Apr. 1960)", "uncertain: v.10-v.12", 3),
    (
      "v.12 (incomplete: v.12 no.3 missing)",
      "uncertain: v.12:no.1-no.2, v.12:no.4; lacking: v.12:no.3",
      1,
    ),
    ("v.1-9, v.12 (partial: v.12 no.1-2)", "v.1-v.9; uncertain: v.12", 2),
    ("v.10-12; scattered issues: v.10 no.1", "uncertain: v.10-v.12", 2),
    ("v.1-9, scattered issues: v.10 no.1", "v.1-v.9; uncertain: v.10:no.1", 1),
    ("v.1-12 (incomplete: v.3, v.7)", "v.1-v.2, v.4-v.6, v.8-v.12; uncertain: v.3, v.7", 2),
  )
  expect_normalized([text], normalized, List.filled(lines, "incomplete"), needs_months: true)
}

test "a partial list in parentheses doesn't cover an earlier run that it names" with scenarios {
  expect_normalized(
    ["v.1-5, v.7-12 (scattered issues: v.3 no.1, v.8 no.2)"],
    "v.1-v.2, v.3:no.2-no.4, v.4-v.5; uncertain: v.3:no.1, v.7-v.12",
    ["incomplete", "incomplete", "incomplete"],
  )
}

// Gaps beside the word

test "a list of gaps after an incomplete volume ends at the semicolon" with scenarios {
  expect_normalized(
    ["v.5 incomplete, lacking no.3; v.6-10"],
    "v.6-v.10; uncertain: v.5:no.1-no.2, v.5:no.4; lacking: v.5:no.3",
    ["incomplete"],
  )
}

test "the listed gaps of an incomplete run aren't held" with scenarios {
  (rows, count): (List<Str>, Int) = each(
    (["v.1-12 with gaps; v.3 no.1, v.5 no.4, v.7 no.2 missing"], 2),
    (["v.1-12 with gaps, v.3 no.1, v.7 no.2 missing"], 1),
    (["v.1-12 with gaps", "v.3 no.1, v.5 no.4, v.7 no.2 missing"], 2),
  )
  reported: List<Text> = ["incomplete", "ambiguous", "ambiguous"]
  normalized = "uncertain: v.1-v.6, v.7:no.1, v.7:no.3-no.4, v.8-v.12; lacking: v.7:no.2"
  expect_normalized(rows, normalized, reported[..=count])
}

test "beside an incomplete run, what follows 'has' is held, and so is the run that a gap is in"
    with scenarios {
  (text, normalized) = each(
    (
      "has v.3 no.1, v.5 no.4; v.7 no.2 missing",
      "v.3:no.1, v.5:no.4; uncertain: v.1-v.2, v.3:no.2-no.4, v.4, v.5:no.1-no.3, v.6, v.7:no.1, v.7:no.3-no.4, v.8-v.12; lacking: v.7:no.2",
    ),
    (
      "v.3 no.1-4, no.2 missing",
      "v.3:no.1, v.3:no.3-no.4; uncertain: v.1-v.2, v.4-v.12; lacking: v.3:no.2",
    ),
  )
  expect_normalized(["v.1-12 with gaps; {text}"], normalized, ["incomplete"])
}

test "a volume isn't held when 'incomplete' directly follows its gap" with scenarios {
  expect_unreadable(
    each(
      "v.12 lacking no.3 (incomplete)",
      "v.1-12 except v.3 no.2 with gaps",
      "v.1-12, lacking v.3 no.2 (some issues missing)",
      "1950-1961, lacking Apr. 1955 (incomplete)",
    )
  )
}

test "'incomplete' after a gap is read if punctuation or a whole volume comes before it"
    with scenarios {
  one_gap = "uncertain: v.12:no.1-no.2, v.12:no.4; lacking: v.12:no.3"
  (text, normalized) = each(
    ("v.12 lacking no.3, incomplete", one_gap),
    ("v.12 (lacking no.3) (incomplete)", one_gap),
    ("v.1-12, lacking v.3, v.5 incomplete", "v.1-v.2, v.4, v.6-v.12; uncertain: v.5; lacking: v.3"),
  )
  expect_normalized([text], normalized, ["incomplete"])
}

test "a lacking volume 'with gaps' is only doubted, and a narrow combination is volumes"
    with scenarios {
  (text, normalized, concern) = each(
    ("v.1-12 except v.3 with gaps", "v.1-v.2, v.4-v.12; uncertain: v.3", "incomplete"),
    ("v.1-12, lacking 4/12", "v.1-v.3; lacking: v.4-v.12", "never published"),
  )
  expect_normalized([text], normalized, [concern])
}

test "'incomplete' after a closing 'missing' is about just that issue" with scenarios {
  expect_normalized(
    ["v.12 no.1-4, no.3 missing (incomplete)"],
    "v.12:no.1-no.2, v.12:no.4; uncertain: v.12:no.3",
    ["incomplete"],
  )
}
