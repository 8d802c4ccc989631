// Gathers the libraries' rows by library and journal.
import ./binding { Binding }
import ./history { History, TitlePosition }
import ./reading { Statement }
import ./report { Finding, Note, Origin }
import ./sheet { BadInput }

pub data Filed { origin: Origin, statement: Statement }

fn Filed.new(known: History, position: TitlePosition, take origin: Origin, words: Str) -> Filed {
  published = known.journals[position.journal].issues
  Filed { origin, statement: Statement(published, position.title, words) }
}

// A row of the bindings file.
pub data Shelved { id: Text, filed: Filed }

// All that one library says about one journal, under any of its titles.
pub data Holding { statements: List<Filed> = [], shelved: List<Shelved> = [] }

// The key is a library and a journal's position in the history.
pub type Consortium {
  pub readonly holdings: Map<(Text, Size), Holding> = Map(),
  pub readonly unmatched: List<Note> = [],
}

pub fn read_statements(known: History, text: Str) -> Consortium {
  var members = Consortium {}
  for row in sheet.read_rows(text, ["library", "journal", "statement"]) {
    [library, journal, words] = row.cells else panic("there are three columns")
    origin = Origin { library, journal, file: :statements, line: row.line }
    position = members.locate(known, origin, words) else continue
    edit gathered = members.holdings.get_or_insert((library, position.journal), Holding {})
    gathered.statements.push(Filed(known, position, origin, words))
  }

  members
}

pub fn Consortium.read_bindings(edit self, known: History, text: Str) {
  for row in sheet.read_rows(text, ["library", "journal", "binding", "contents"]) {
    [library, journal, id, words] = row.cells else panic("there are four columns")
    if id.is_empty() {
      fail BadInput { line: row.line, message: "the binding is blank" }
    }

    origin = Origin { library, journal, file: :bindings, line: row.line }
    position = @locate(known, origin, words) else continue
    edit gathered = @holdings.get_or_insert((library, position.journal), Holding {})
    gathered.shelved.push(Shelved { id, filed: Filed(known, position, origin, words) })
  }
}

// Finds a row's journal in the history, or else notes that the row can't be used.
fn Consortium.locate(edit self, known: History, origin: Origin, words: Str) -> TitlePosition? {
  if origin.library.is_empty() {
    fail BadInput { line: origin.line, message: "the library is blank" }
  }

  position = known.find(origin.journal)
  if position is none {
    detail = "The history has no such journal, so this row was left out."
    @unmatched.push(Note { origin, finding: Finding { concern: :unknown_journal, words, detail } })
  }

  position
}

pub fn Holding.stated(self) -> List<Statement> { @statements.map(filed => filed.statement) }

// Whether there's one binding for each id, and its contents are just the rows with that id.
pub spec fn are_gathered(rows: [Shelved], bindings: [Binding]) -> Bool {
  (every row in rows {
    any it in bindings { it.id == row.id }
  })
    and every later, it in bindings {
      it.contents == rows.filter(row => row.id == it.id).map(row => row.filed.statement)
        and every earlier in bindings[..later] { earlier.id != it.id }
    }
}

// Rows with the same id describe one binding.
pub fn Holding.bindings(self) -> List<Binding> {
  claim are_gathered(@shelved, result)

  @shelved.group_by(row => row.id).map((id, rows) => {
    Binding { id, origin: rows[0].filed.origin, contents: rows.map(row => row.filed.statement) }
  })
}
