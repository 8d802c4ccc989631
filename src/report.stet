// What a person should look at before trusting the register.

// A concern that `is_skipped` means that its row couldn't be used.
pub table Concern      | label: Str                 | is_skipped: Bool {
  unreadable           | "unreadable"               | true
  unknown_journal      | "unknown journal"          | true
  never_published      | "never published"          | false
  wrong_year           | "wrong year"               | false
  vague_date           | "vague date"               | false
  ambiguous            | "ambiguous"                | false
  contradicted         | "contradicted"             | false
  unclaimed_binding    | "unclaimed binding"        | false
  overlapping_bindings | "overlapping bindings"     | false
  incomplete           | "incomplete"               | false
  uncertain            | "uncertain"                | false
  open_range           | "open range"               | false
  part_of_combined     | "part of a combined issue" | false
  other_title          | "other title"              | false
}

// `words` is the part of the statement that the finding is about.
pub data Finding { concern: Concern, words: Text, detail: Text }

pub type InputFile = statements | bindings

// The input row that a finding came from.
pub data Origin { library: Text, journal: Text, file: InputFile, line: Int }

pub data Note { origin: Origin, finding: Finding }

pub const columns: List<Text> = ["library", "journal", "file", "line", "concern", "words", "detail"]

pub fn Note.cells(self) -> List<Text> {
  [
    @origin.library,
    @origin.journal,
    @origin.file.name,
    "{@origin.line}",
    @finding.concern.label,
    @finding.words,
    @finding.detail,
  ]
}
