// Finds what's vague or doubtful in a library's statements about a journal.
import ./holding { Statement }
import ./report { Finding, Note }
import ./words { Unreadable }

pub fn review_statement(statement: Statement) -> List<Note> {
  findings: List<Finding> = match statement.reading {
    :entries(_) => []
    :unreadable(problem) => [unreadable(statement.text, problem)]
  }

  findings.map(finding => Note { origin: statement.origin, finding })
}

fn unreadable(text: Str, problem: Unreadable) -> Finding {
  place = if problem.at == text.size { "the end" } else { "'{text[problem.at..].first_bytes(20)}'" }
  Finding {
    concern: :unreadable,
    words: text,
    detail: "At {place}: {problem.message}. None of this journal is recorded as held until that's mended.",
  }
}
