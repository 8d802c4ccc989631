// Reads the CSV files that the command is given.
import csv
import unicode

// A mistake that stops the run before anything is written.
pub data BadInput { line: Int, message: Text }

// The cells are trimmed, and come in the order in which their columns were asked for.
pub data Row { line: Int, cells: List<Text> }

// An extra column is refused, because it could hold gaps that would otherwise be lost unseen.
pub fn read_rows(text: Str, columns: [Str]) -> List<Row> {
  parse_rows(text, columns) catch csv.ParseError(e) {
    fail BadInput { line: e.line, message: "{e.kind.message()}" }
  }
}

fn parse_rows(text: Str, columns: [Str]) -> List<Row> {
  var reader = csv.named_reader(text, ',')
  reader.rename_columns(name => name.trim().lower_ascii())
  if reader.names.size != columns.size or not columns.all(column => reader.names.has(column)) {
    fail BadInput { line: 1, message: "the columns must be {columns.join(", ")}" }
  }

  var rows = List<Row>()
  while reader.next() {
    cells: List<Text> = columns.map(column => {
      copy unicode.trim(reader.get(column) else panic("the header has every column"))
    })

    if cells.any(cell => not cell.is_empty()) { rows.push(Row { line: reader.line, cells }) }
  }

  rows
}

expect read_rows("B, a\r\n1, 2 \r\n,\r\n3,4\r\n", ["a", "b"])
  == [Row { line: 2, cells: ["2", "1"] }, Row { line: 4, cells: ["4", "3"] }]

expect read_rows(each("", "a\n", "a,c\n", "a,b,gaps\n"), ["a", "b"]) fails BadInput {
  line: 1,
  message: "the columns must be a, b",
}

expect read_rows("a,b\n1,2,3\n", ["a", "b"]) fails BadInput { line: 2, .. }
