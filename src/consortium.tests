import ./register

// A is renamed B. C starts the numbering again and D is unrelated, so those are other journals.
const several_journals = """
  journal,title,continues,volume,year,issues
  D,Rock,,1,1960,1-3
  A,Soil,,1,1950,1-2
  B,Earth,A,2,1951,1-2
  C,Land,B,1,1952,1
  """

type Library = ash | elm

table Title | id: Str | journal: Str {
  soil      | "A"     | "A"
  earth     | "B"     | "A"
  land      | "C"     | "C"
  rock      | "D"     | "D"
  unknown   | "Z"     | "Z"
}

table Saying | words: Str {
  run        | "v.1-2"
  issue      | "v.1 no.1"
  gap        | "lacking v.1 no.1"
  vague      | "v.1 incomplete"
  unreadable | "v.1 damp"
}

data Drawn { library: Library, title: Title, saying: Saying, is_binding: Bool }

// Returns the sorted rows of every file. Those of the report leave out their line numbers.
fn rows_written(rows: [Drawn]) -> List<Text> {
  var statements = "library,journal,statement\n", bindings = "library,journal,binding,contents\n"
  for it in rows {
    edit file = if it.is_binding { bindings } else { statements }
    file += "{it.library.name},{it.title.id},{if it.is_binding { "1," } else { "" }}{it.saying.words}\n"
  }

  known = history.read_history(several_journals)
  var members = read_statements(known, statements), written = List<u8>()
  members.read_bindings(known, bindings)
  outcome = register.write(known, members, bytes => written.extend(bytes))
  expect outcome.skipped_rows()
    == rows.count(it => it.title == :unknown or it.saying == :unreadable)
  files: List<Text> = [written.utf8_lossy(), outcome.statements_file, outcome.volumes_file]
  lines = files.flat_map(file => file.lines()[1..].map(line => copy line))
  (
    lines
      + outcome.notes.map(note => note.cells()).map(cells => (cells[..3] + cells[4..]).join("|"))
  ).sorted()
}

test "a row affects no other library and no other journal" (rows: List<Drawn>) {
  apart = rows
    .group_by(it => (it.library, copy it.title.journal))
    .values()
    .flat_map(own => rows_written(own))
  expect rows_written(rows) == apart.sorted()
}

test "a row is about the journal that it names" {
  (title, expected) = each(
    (Title.soil, "ash,A,Soil,1,issue,1,1950,held,"),
    (Title.earth, "ash,A,Soil,1,issue,1,1950,held,"),
    (Title.land, "ash,C,Land,1,issue,1,1952,held,"),
    (Title.rock, "ash,D,Rock,1,issue,1,1960,held,"),
  )
  lines = rows_written([Drawn { library: :ash, title, saying: :issue, is_binding: false }])
  expect lines.filter(line => line.contains(",held,")) == [expected]
}
