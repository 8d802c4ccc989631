import unicode
import ./samples { soil_history, stated }

fn is_read_back(rows: Str) -> Bool {
  normalized: Map<(Text, Size), List<Statement>> = Map.of_pairs([(("Ash", 0), [stated("v.1")])])
  reads_back(history.read_history(soil_history), "library,journal,statement\n{rows}", normalized)
}

test is_read_back {
  "Ash,A,v.1"            => true
  ""                     => false
  "Elm,A,v.1"            => false
  "Ash,B,v.1"            => false
  "Ash,A,v.2"            => false
  "Ash,A,v.1,v.2"        => false
  "Ash,A,v.1\nAsh,A,v.2" => false
  "Ash,A,v.1\nElm,A,v.1" => false
  "Ash,A,v.1\nAsh,Z,v.1" => false
}

// Text that CSV has to quote, or that a reader might change.
table Awkward     | text: Str {
  letter          | "é"
  comma           | ","
  quote           | "\""
  newline         | "\n"
  carriage_return | "\r"
  space           | " "
  hard_space      | "\u{a0}"
  byte_order_mark | "\u{feff}"
  formula         | "="
  apostrophe      | "'"
}

data Name { before: List<Awkward>, after: List<Awkward> }

fn Name.around(self, middle: Str) -> Text {
  @before.map(it => it.text).join("") + middle + @after.map(it => it.text).join("")
}

fn file_of(rows: [List<Text>]) -> Text {
  rows.map(row => row.map(cell => "\"{cell.replace("\"", "\"\"")}\"").join(",") + "\n").join("")
}

// Returns the register and the normalized statements.
fn files_for(known: History, statements: Str) -> (Text, Text) {
  var written = List<u8>()
  outcome =
    write(known, consortium.read_statements(known, statements), bytes => written.extend(bytes))
  (written.into_text() else panic("the register is text"), outcome.statements_file)
}

test "the written statements give the written register, whatever is in a name" (
  library: Name,
  journal: Name,
) {
  (name, former, later) = (library.around("Ash"), journal.around("A"), journal.around("B"))
  known = history.read_history(file_of([
    ["journal", "title", "continues", "volume", "year", "issues"],
    [former, former, "", "1", "1950", "1/2"],
    [later, later, former, "2", "1951", "1"],
  ]))
  (written, normalized) = files_for(known, file_of([
    ["library", "journal", "statement"],
    [name, later, "v.1-2, lacking v.2"],
  ]))
  [ash, a, b] = [name, former, later].map(it => copy unicode.trim(it)) else panic("there are three")
  expect csv.rows(written, ',')[1..] == [
    [ash, a, a, "1", "issue", "1/2", "1950", "held", ""],
    [ash, b, b, "2", "issue", "1", "1951", "missing", ""],
  ]
  expect files_for(known, normalized) == (written, normalized)
}
