// Settles what one library holds of one journal, from all of its statements about it.
import ./entry { Entry }
import ./evidence { Mark, Status }
import ./expansion
import ./history { Journal }
import ./numbering { Kind }
import ./range { Range }
import ./statement as notation
import ./words { Unreadable }

pub type Reading = entries(List<Entry>) | unreadable(Unreadable)

// `title` is the title that the library filed the statement under.
pub data Statement { title: Size, text: Text, reading: Reading }

pub fn Statement.new(title: Size, text: Str) -> Statement {
  reading = Reading.entries(notation.parse(text)) catch problem { Reading.unreadable(problem) }
  Statement { title, text, reading }
}

// Returns a status for each of the journal's issues. The contents of a binding can show that an
// issue is missing or in doubt, but only a statement can claim it.
pub fn settle(
  journal: Journal,
  statements: [Statement],
  contents: [Statement] = [],
) -> List<Status?> {
  var marks = List<Mark>()
  for statement in statements { marks.append(marks_of(journal, statement)) }
  for statement in contents {
    marks.append(marks_of(journal, statement).filter(mark => not mark.evidence.is_claim))
  }

  marks.append(unexplained_gaps(journal, marks))
  journal.issues.map(issue => evidence.status_of(issue, marks))
}

fn marks_of(journal: Journal, statement: Statement) -> List<Mark> {
  match statement.reading {
    :entries(entries) => expansion.expand(journal, statement.title, entries)
    // It could list any issue as missing.
    :unreadable(_) =>
      Kind.all.map(kind => Mark { evidence: :doubted, range: Range.everything(kind) })
  }
}

// If every issue of an incomplete volume is claimed by number, one of those claims is wrong.
fn unexplained_gaps(journal: Journal, marks: [Mark]) -> List<Mark> {
  incomplete = journal.issues.filter(issue => {
    issue.kind == :regular and evidence.has_evidence(marks, :incomplete, issue)
  })

  incomplete
    .chunks_by(issue => issue.volume)
    .filter(volume => volume.all(issue => evidence.status_of(issue, marks) == :held))
    .flat_map(volume => volume.map(issue => Mark {
      evidence: :doubted,
      range: Range.of_issues(issue, issue),
    }))
}
