// Gathers the libraries' rows by library and journal.
import ./history { History }
import ./holding { Statement }
import ./report { Finding, Note, Origin }
import ./sheet { BadInput }

pub data Filed { origin: Origin, statement: Statement }

// All that one library says about one journal, under any of its titles.
pub data Holding { statements: List<Filed> = [] }

// The key is a library and a journal's position in the history.
pub type Consortium {
  pub readonly holdings: Map<(Text, Size), Holding> = Map(),
  pub readonly unmatched: List<Note> = [],
}

pub fn read_statements(known: History, text: Str) -> Consortium {
  var consortium = Consortium {}
  for row in sheet.read_rows(text, ["library", "journal", "statement"]) {
    [library, journal, words] = row.cells else panic("there are three columns")
    if library.is_empty() {
      fail BadInput { line: row.line, message: "the library is blank" }
    }

    origin = Origin { library, journal, file: :statements, line: row.line }
    position = known.find(journal) else {
      detail = "The history has no such journal, so this row was left out."
      consortium.unmatched.push(Note {
        origin,
        finding: Finding { concern: :unknown_journal, words, detail },
      })

      continue
    }

    edit gathered = consortium.holdings.get_or_insert((library, position.journal), Holding {})
    gathered.statements.push(Filed { origin, statement: Statement(position.title, words) })
  }

  consortium
}
