// Reads the CSV files that the command is given.
import csv
import unicode

// A mistake that stops the run before anything is written.
pub data BadInput { line: Int, message: Text }

// The cells are trimmed, and come in the order in which their columns were asked for.
pub data Row { line: Int, cells: List<Text> }

// An extra column is refused, because it could hold gaps that would otherwise be lost unseen.
// The cell of the `optional` column comes last, and is blank if the file has no such column.
pub fn read_rows(text: Str, columns: [Str], optional: Str? = none) -> List<Row> {
  parse_rows(text, columns, optional) catch csv.ParseError(e) {
    fail BadInput { line: e.line, message: "{e.kind.message()}" }
  }
}

fn parse_rows(text: Str, columns: [Str], optional: Str?) -> List<Row> {
  var reader = csv.named_reader(text, ',')
  reader.rename_columns(name => name.trim().lower_ascii())
  count = columns.size + if optional is some(name) and reader.names.has(name) { 1 } else { 0 }
  if reader.names.size != count or not columns.all(column => reader.names.has(column)) {
    rest = if optional is some(name) { ", and may include {name}" } else { "" }
    fail BadInput { line: 1, message: "the columns must be {columns.join(", ")}{rest}" }
  }

  var rows = List<Row>()
  while reader.next() {
    var cells: List<Text> = columns.map(column => {
      copy unicode.trim(reader.get(column) else panic("the header has every column"))
    })

    if optional is some(name) { cells.push(copy unicode.trim(reader.get(name) else "")) }
    if cells.any(cell => not cell.is_empty()) { rows.push(Row { line: reader.line, cells }) }
  }

  rows
}

expect read_rows("B, a\r\n1, 2 \r\n,\r\n3,4\r\n", ["a", "b"])
  == [Row { line: 2, cells: ["2", "1"] }, Row { line: 4, cells: ["4", "3"] }]

expect read_rows(each("", "a\n", "a,c\n", "a,b,gaps\n"), ["a", "b"]) fails BadInput {
  line: 1,
  message: "the columns must be a, b",
}

expect read_rows("a,b\n1,2,3\n", ["a", "b"]) fails BadInput { line: 2, .. }

expect read_rows("c,a\n1,2\n", ["a"], optional: "c") == [Row { line: 2, cells: ["2", "1"] }]
expect read_rows("a\n2\n", ["a"], optional: "c") == [Row { line: 2, cells: ["2", ""] }]

expect read_rows(each("c\n", "a,b\n", "a,b,c\n", "a,c,c\n"), ["a"], optional: "c") fails BadInput {
  line: 1,
  ..,
}
