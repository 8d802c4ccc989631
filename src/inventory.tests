import random
import ./consortium
import ./history
import ./samples { inventory_of, soil_history }

const vocabulary: List<Text> = [
  "v.1",
  "v.2",
  "v.5/6",
  "7",
  "2",
  "3",
  "-",
  "-8",
  "no.2",
  "no.2/3",
  ":1",
  "suppl.",
  "suppl.1",
  ",",
  ",",
  ";",
  "and",
  "(",
  ")",
  "(1951)",
  "lacking",
  "missing",
  "incomplete",
  "has",
  "?",
  "with supplements",
  "0",
  "999999",
  "é",
  "1951",
  "1954/55",
  "-56",
  "Apr.",
  "Oct. 1951",
  ":July",
  "/",
  "spring",
  "(1951:Apr.)",
  "(Jan. 1950-July 1952)",
  "except",
]

// Taking the inventory also checks that its normalized statements read back.
test "no string of words makes the program panic, or records an issue twice" (seed: u32) {
  known = history.read_history(soil_history)
  var generator = random.new(seed), text = each("v.1-8", "1950-57")
  for _ in 0..12 {
    // A word is kept only if the statement still parses, so that long statements are reached.
    var tried = text
    for _ in 0..=generator.below(3) { tried += " {vocabulary[generator.below(vocabulary.size)]}" }
    if Statement(known.journals[0].issues, 0, tried).reading is :entries(_) { text = tried }
    var members =
      consortium.read_statements(known, "library,journal,statement\nAsh,A,\"{tried}\"\n")
    members.read_bindings(known, "library,journal,binding,contents\nAsh,B,1,\"{text}\"\n")
    for _, held in members.holdings {
      issues = take_inventory(known.journals[0], held).records.map(record => record.issue)
      expect Set.of(issues).size == issues.size
    }
  }
}

// Returns Ash's normalized statements, and then its ambiguous and contradicted lines.
fn read_together(rows: [Str], contents: [Str] = []) -> List<Text> {
  found = inventory_of(soil_history, "A", rows, contents)
  found.normalized.map(it => it.text)
    + found.notes
      .filter(note => note.finding.concern is :ambiguous | :contradicted)
      .map(note => "{note.finding.concern.label} {note.finding.words}")
      .sorted()
}

test "an entry that may be a gap in another row's run is uncertain, and is reported once" {
  run = each("v.1-3", "v.1", "v.1 no.1-2")
  row = each(
    "v.1 no.1, v.7 missing",
    "v.1 no.1, v.7 (incomplete)",
    "v.1 no.1, v.5/6, v.7?, v.8 missing",
    "v.8; v.1 no.1, v.7 (no.1 missing); v.5/6",
  )
  lines = read_together(each([run, row], [row, run]))
  expect lines[0].contains("uncertain: v.1:no.1")
  expect lines.last_items(2) == ["ambiguous v.1 no.1", "contradicted {run}"]
  expect lines.count(line => line.starts_with("ambiguous")) == 1
}

test "an entry that repeats both its own row and another is reported once" {
  expect read_together(["v.1-3", "v.1-2; v.1 no.1, v.2 missing"]) == [
    "v.1:no.2-no.3, v.3; uncertain: v.1:no.1; lacking: v.2",
    "ambiguous v.1 no.1",
    "contradicted v.1-3",
  ]
}

test "what counts as a longer run differs between a holding's own row and another" {
  out_of_order = """
    journal,title,continues,volume,year,issues
    A,Soil,,1,1951/52,1
    A,,,2,1950,1
    A,,,3,1951/52,1
    """
  (file, run, list, is_in_own_row) = each(
    (soil_history, "v.1-3", "v.1 with supplements, v.3 missing", true),
    (soil_history, "v.1 with supplements", "v.1, v.3 missing", false),
    (out_of_order, "1951/52 with gaps", "v.2, v.3 missing", false),
    (soil_history, "v.1-", "v.8, v.3 missing", true),
  )
  is_one_row = each(true, false)
  rows: List<Str> = if is_one_row { ["{run}; {list}"] } else { [run, list] }
  notes = inventory_of(file, "A", rows).notes
  expect notes.any(note => note.finding.concern == :ambiguous) == (is_one_row == is_in_own_row)
}

fn is_ambiguous(run: Str, row: Str) -> Bool {
  read_together([run, row]).any(line => line.starts_with("ambiguous"))
}

test is_ambiguous {
  "v.1-3", "v.1; v.3 missing"                          => false
  "v.1-3", "v.3 missing, v.1"                          => false
  "v.1-3", "v.1, lacking v.3"                          => false
  "v.1-3", "v.1 lacks no.2, v.1 suppl.1?"              => false
  "v.1-3", "v.1-2, v.2 missing"                        => false
  "v.1-3", "v.1 no.1-v.2 no.4, v.2 incomplete"         => false
  "v.1-7", "v.3-6, v.4 missing"                        => false
  "v.1-3", "v.1-2, v.2 incomplete, v.3 missing"        => true
  "v.1-3", "v.1-4, v.7 missing"                        => false
  "v.1-3", "v.3-6, v.7 missing"                        => false
  "v.1-7", "v.4, v.7 missing"                          => false
  "v.1-3 incomplete", "v.1 no.1, v.3 missing"          => true
  "v.1-3", "v.1 suppl.1, v.3 missing"                  => false
  "v.1-3", "v.1 with supplements, v.3 missing"         => false
  "v.1-3 with supplements", "v.1 suppl.1, v.3 missing" => true
  "v.1-", "v.2, v.3 missing"                           => true
  "v.1-", "v.8, v.3 missing"                           => false
}

test "beside an incomplete run, just what may be one of its gaps is ambiguous, and only once" {
  (list, count) = each(
    ("v.1, v.3 missing", 1),
    ("v.1 no.1, v.3 (no.1 missing)", 1),
    ("v.1 no.1, v.3 missing?", 1),
    ("1 no.1, 3, v.3 missing", 2),
    ("v.1-2; v.1 no.1, v.3 missing", 1),
    ("has v.2 no.1; v.1 no.1, v.3 missing", 1),
    ("has v.1 no.1, v.3 missing", 0),
    ("v.2 no.1 missing, has v.1 no.1, v.1 no.2, v.3 missing", 0),
    ("v.1 no.1; v.3 missing", 0),
    ("v.1 no.1, lacking v.3", 0),
    ("v.1 no.1, v.3 incomplete", 0),
    ("v.1 no.1, v.3?", 0),
    ("v.1 no.1-3, no.2 missing", 0),
    ("v.1 suppl.1, v.7 no.1, v.3 missing", 0),
    ("v.1-3, v.7 missing", 0),
  )
  run = each("v.1-3 with gaps", "v.1-4 (inc.)")
  lines = each(
    read_together([run, list]),
    read_together(["{run}; {list}"]),
    read_together([run, "{run}; {list}"]),
    read_together(["v.1-3"], ["{run}; {list}"]),
  )
  expect lines.count(line => line.starts_with("ambiguous")) == count
}

test "a binding's rows are never compared with other rows for repeats" {
  (run, gaps) = ("v.1-3", "v.1, v.3 missing")
  expect read_together([run], [gaps, run]) == ["v.1-v.2; lacking: v.3", "contradicted v.1-3"]
  expect read_together([gaps], [run]) == ["v.1; lacking: v.3"]
}

test "an incomplete binding is weighed afresh against the normalized statements" {
  contents = "v.1 no.1-2 incomplete"
  normalized = read_together(["v.1 no.1-2", "v.1 incomplete"], [contents])[0]
  expect normalized == "v.1:no.1-no.2; uncertain: v.1:no.3"
  expect read_together([normalized])[0] == normalized
  expect read_together([normalized], [contents])[0] == "uncertain: v.1"
}

fn with_binding(row: Str, contents: Str) -> Text { read_together([row], [contents]).join(" | ") }

test with_binding {
  // A combined issue is confirmed by any of its numbers.
  "v.1-", "v.2 no.3"                     => "v.1, v.2:no.2/3; uncertain: v.2:no.1, v.2:no.4, v.3, v.5/6, v.7:no.1"

  // A date holds nothing that it only may cover, in the binding or in the range.
  "v.2-", "Jan.-June 1952"               => "v.2; uncertain: v.3, v.5/6, v.7:no.1"
  "July 1951-", "v.2-3"                  => "v.3; uncertain: v.2, v.5/6, v.7:no.1"

  // Nor does a number that only may be a volume.
  "v.5/6-", "v.5/6 no.1, 7"              => "v.5/6; uncertain: v.7:no.1 | ambiguous 7"

  // A binding's numbers don't overrule an incomplete volume or an ambiguous entry.
  "v.3-; v.5/6 incomplete", "v.5/6 no.1" => "v.3; uncertain: v.5/6, v.7:no.1"
  "v.3-", "v.5/6 incomplete (has no.1)"  => "v.3; uncertain: v.5/6, v.7:no.1"
  "v.2-, lacking v.3; v.5/6", "v.5-7"    => "v.2, v.7:no.1; uncertain: v.5/6; lacking: v.3 | ambiguous v.5/6"

  // Only a claimed range is confirmed.
  "v.3- (incomplete)", "v.5/6"           => "uncertain: v.3, v.5/6, v.7:no.1"
  "uncertain: v.3-", "v.5/6"             => "uncertain: v.3, v.5/6, v.7:no.1"
  "v.3 (1990)-", "v.5/6"                 => "uncertain: v.3, v.5/6, v.7:no.1"

  // It stops with its title, or with the later one that it starts in.
  "v.5/6-", "v.7-8"                      => "v.5/6, v.7:no.1"
  "v.7:no.2-", "v.7-8"                   => "v.7:no.2, v.8"
}
