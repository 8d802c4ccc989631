// A line in the report about an entry, and the issues that it leaves uncertain.
import ./dating
import ./entry { Entry }
import ./evidence { Mark }
import ./history { Journal }
import ./range { Range }
import ./report { Concern, Finding }

pub data Doubt { finding: Finding, marks: List<Mark> }
  where marks.all(mark => mark.evidence is :doubted | :possible)

pub fn doubt_about(it: Entry, concern: Concern, detail: Str, take marks: List<Mark>) -> Doubt {
  Doubt { finding: Finding { concern, words: it.text, detail }, marks }
}

// Returns marks on all that the entry's numbers are about, whatever its dates.
pub fn doubting(it: Entry) -> List<Mark> { doubting_range(it, it.range()) }

// Returns marks on just what its dates may cover.
pub fn doubting_repeat(journal: Journal, it: Entry) -> List<Mark> {
  doubting_range(it, dating.possible(journal, it))
}

fn doubting_range(it: Entry, own: Range) -> List<Mark> {
  ranges: List<Range> = if it.has_supplements { [own, own.supplements()] } else { [own] }
  ranges.map(range => Mark { evidence: :doubted, range })
}

// Whether one of the others has the same concern about the same words, and doubts as much.
pub fn Doubt.is_among(self, others: [Doubt]) -> Bool {
  others.any(other => {
    other.finding.concern == @finding.concern
      and other.finding.words == @finding.words
      and @marks.all(mark => other.marks.has(mark))
  })
}
