// Reads one row's statement or contents into entries, or else keeps why it can't be read.
import ./entry { Citation, Entry }
import ./numbering { Issue, Span }
import ./statement
import ./words { Unreadable }

pub type Reading = entries(List<Entry>) | unreadable(Unreadable)

// `title` is the title that the library filed the statement under.
pub data Statement { title: Size, text: Text, reading: Reading }

// `published` has the journal's issues.
pub fn Statement.new(published: [Issue], title: Size, text: Str) -> Statement {
  reading = Reading.entries(read_entries(published, text)) catch problem {
    Reading.unreadable(problem)
  }

  Statement { title, text, reading }
}

pub fn Statement.entries(self) -> [Entry] {
  if @reading is :entries(entries) { entries } else { [] }
}

pub fn Statement.claims_open_range(self) -> Bool {
  @entries().any(it => it.is_open and it.stance.is_claim)
}

fn read_entries(published: [Issue], text: Str) -> List<Entry> {
  entries = statement.parse(text)
  for it in entries {
    numbers = (unlikely_combination(published, it.from) else unlikely_combination(published, it.to))
      else continue
    fail Unreadable {
      at: text.find_bytes(it.text) else panic("an entry is part of its statement"),
      message: "the history has no combined {numbers}, so write a date as Apr. 1955 or v.6 (1955), and a range with a dash",
    }
  }

  entries
}

// Numbers as far apart as those of 4/55 or v.3/1952 are probably a date. Returns them, unless
// they were published together.
fn unlikely_combination(published: [Issue], cited: Citation) -> Text? {
  volume = cited.volume
  if is_wide(volume) and not published.any(issue => issue.volume == volume) {
    return "v.{volume.label()}"
  }

  number = try cited.number
  if not is_wide(number) or published.any(issue => {
    issue.volume.overlaps(volume) and issue.kind == cited.kind and issue.number == number
  }) {
    return none
  }

  "v.{volume.label()}:{cited.kind.caption}{number.label()}"
}

// A whole year of a monthly, no.1/12, combines this many numbers. Any more need the history's word.
const most_numbers_combined = 12

fn is_wide(numbers: Span) -> Bool { numbers.last - numbers.first + 1 > most_numbers_combined }
