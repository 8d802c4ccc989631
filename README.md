# holdings

Expands libraries' statements of journal holdings, such as "volumes 1 to 40, lacking 12 number 3",
into a shared register of individual issues and bound volumes. Gaps and uncertainty are kept.

    stet release -o out/holdings
    out/holdings example/history.csv example/statements.csv result --bindings example/bindings.csv

That prints `Issues: 16 held, 4 uncertain, 1 missing. Lines in the report: 4.` and creates the folder
`result`, which has to be new or empty. `--bindings` is optional, and takes one file.

| File | What it has |
|-|-|
| register.csv | A record for each library and issue: its title when published, its binding, and a status of `held`, `uncertain` or `missing`. **Only `held` records are holdings.** |
| volumes.csv | Each bound volume, with the issues that were assigned to it |
| statements.csv | A normalized statement for each library and title, such as `v.5; uncertain: v.6; lacking: v.7:no.2`. It can be given back to the command. |
| report.csv | Vague claims, issues that were apparently never published, and rows that disagree, each with its input line |

The exit code is 0 if every row was used, and 1 if the files were written but some rows couldn't be
read or named an unknown journal. With 2 (a bad file or option) and 3 (couldn't save), nothing is
written. If the summary can't be printed, the code is 101 or 141, and the files are still there.

## Input
The files are UTF-8 CSV, with just these columns in any order. See example/.

- **History:** `journal,title,continues,volume,year,issues`, with a row for each volume. `journal` is
  any id for one title, such as its ISSN, and `continues` is the id of its former title. Both `title`
  and `continues` may be blank after a title's first row. In `1, 2/3, 4-6, suppl.1`, the `2/3` is one
  combined issue. A volume may be combined too, and may take several rows.
  There may also be a `months` column, which is blank where they're unknown. It dates the row's issues
  in order, but not its supplements: `Jan-Jun, Jul/Aug, Sep-Dec` dates eleven. Months start in the
  row's first year, and a step back (`Oct, Jan` or `Dec/Jan`) starts the next. The file is bad if they
  don't end in its last year, or their count is wrong.
- **Statements:** `library,journal,statement`. A library's rows about one journal are read together.
- **Bindings:** `library,journal,binding,contents`. `binding` is an id such as a barcode, and
  `contents` is written like a statement.

## Statements
| To say | Write |
|-|-|
| volumes | `v.1-40`, `volumes 1 to 40`, `1-10, 12` |
| issues | `v.12:no.3`, `12 number 3`, `12:3`, `v.12 no.1-2, 4`, `v.1:no.3-v.9:no.2` |
| combined issues and volumes | `v.2:no.2/3`, `v.3/4` |
| supplements, which a volume doesn't include | `v.2 suppl.1`, `v.1-40 with supplements` |
| years, which are checked against the history | `v.1(1941)-v.6(1947)`, `v.1-6 (1941-1947)` |
| dates alone, wherever volumes can stand | `1950-68, lacking Apr. 1955`, `1955/56`, `Jan.-June 1955`, `1960-` |
| part of a volume, by its months | `v.5(1954:July)-v.7(1956:Apr.)`, `lacking v.5 (Apr. 1954)` |
| an issue's month or season | `v.1:no.1(1950:Jan.)`, `v.2:no.1(1951:spring)` |
| gaps | `v.1-40, lacking v.3, v.12 no.3; v.45`, `v.1-40 (v.12 no.3 missing)`, `v.1-40, v.5 lacks no.2, v.9 lacks no.3` |
| unknown gaps | `v.12 incomplete`, `v.1-40 with gaps`, `v.12 incomplete (has no.1)`, `v.1-12 (incomplete: v.3, v.7)` |
| doubt | `v.12?`, `uncertain: v.12` |
| no end, which bindings can confirm | `v.30-` |

A list of gaps runs to the next semicolon or closing parenthesis. src/words.stet lists the synonyms.
A statement with any other word is reported as unreadable. So are some that have two readings, such as
`lacking v.10, suppl.1`, `v.5 and v.9 lacking no.2`, `v.5 lacks no.3-`, `v.5 lacks no.1; 3`,
`v.12 lacking no.3 (incomplete)`, `lacking 4/1955` and `v.1-12 with supplements missing`, and the
report says what to write instead. NOTES.md has the rules for unclear cases.
There's no notation for issues with no volume, parts, indexes, or an issue that two volumes share.

A line break with more text after it is read by how the text before it ends, ignoring spaces:
- After a comma, semicolon, colon or period, it's only a space.
- After a range's dash or a word for it, or a word for missing, incomplete or uncertain, the statement
  is unreadable, since the line may have been wrapped. That includes `inc.`, but not `?`. Join the two
  lines, or end the first with a semicolon.
- Any other break is a semicolon.

## Open ranges
`v.9-` holds v.9, and takes in the rest of its title. Each later issue is held if it's assigned to one
of that library's bindings, and is otherwise uncertain. So if the title ends at v.12 and v.11 is bound,
that's `v.9, v.11; uncertain: v.10, v.12`. The range and the binding may each be by number or by date.

- An issue that two bindings list is assigned to neither, and stays uncertain.
- A supplement is confirmed only if both the range and the binding take it in.
- Contents that are themselves an open range confirm only their start.
- Gaps, remarks, wrong years, ambiguous entries and unreadable rows, in either file, hold a bound issue
  back as they would in a closed range.
- The report has an `open range` line even if the whole range is bound.

## Dates
A date is `1955`, `1955/56`, `Apr. 1955`, `1955:Apr.` or `July/Aug. 1955`. Months are English: in full,
three letters or `Sept`, in any case, with or without a period. A range runs from its first date's start
to its last's end, and may be shortened, as in `1950-68`, `Jan.-June 1955` and `1955:Jan.-June`.
Normalized statements are always by number.

- An issue with months is covered if any of them is. Covering only some is reported.
- An issue without months is covered if all of its row's years are. If only part of that time is, it
  *may* be covered, and the entry is reported as a `vague date`. A claim then leaves it uncertain, unless
  something else holds it. A gap or a doubt keeps it from being held, but doesn't make it missing.
- `1955/56`, alone or at a range's end, means the issues of rows with just those years. If there are
  none, it only may cover both years.
- Supplements come only by `with supplements`, as issues without months.
- An entry is reported as `never published` if it can cover no issue, or if it's dates alone and takes
  in a year that has none. A gap that can cover no issue leaves its years' claimed issues uncertain.
- Dates never claim an issue by number, so they don't overrule an incomplete volume.
- In parentheses after an issue, a month is checked if the history has one. A mismatch is a
  `wrong year`: the entry isn't held, and for a gap, nor are the issues of that month. Of a season
  (spring, summer, fall, autumn or winter), just the year is checked.
- In parentheses after a volume, the year is checked, and months narrow the entry.

These are unreadable, and the report says what to write:
- Holdings both by number and by date alone in one statement, as in `v.1-5, 7-12, 1950-1961`. Gaps and
  remarks may go either way, as in `1950-1961, v.5 lacks no.2`, unless only the history could say what a
  remark is about, as in `v.1-12 and 1955 missing`.
- A bare year after an issue and a comma, as in `lacking v.3 no.2, 1952`.
- Days, a season anywhere else, `1955 no.3`, and a range from a number to a date.
- A month with no year of its own, unless it shares a range's, as in `1955 lacks Apr.` or
  `Apr., July 1955`. For `Dec./Jan. 1955`, write `Dec. 1955-Jan. 1956`.

## Limits
**`1955-04` is the years 1955 to 2004,** and not April 1955.

**`v.1-12 and Apr. 1955 missing` is unreadable.** Remarks go by what's written, and only the history
could say whether that date is inside those volumes. Write `v.1-12, lacking Apr. 1955`.

**Among numbers of 1000 or more, a bare year is a number.** In `v.1950-1960, lacking 1955`, it's a
volume, and so it is in `v.5 no.1200; 1955`. Write `Jan.-Dec. 1955` for the date.

**A binding gets the issues that its dates only may cover,** if no other binding may have them. Where
the history has no months, a lone `Jan.-June 1950` gets all of 1950, and is reported as a vague date.

**A binding doesn't confirm an issue that it only may have,** though it's assigned the issue. That goes
for such a date, and for a bare number that could be a volume, like the 11 of `v.10 no.1, 11`. Nor does
it confirm one that the range only may cover, as `July 1958-` may cover 1958's if they have no months.

**`v.3, v.7 missing` holds v.3,** and isn't reported. Only if the library also has a longer run with
v.3 in it, firm or incomplete, is v.3 uncertain and reported as ambiguous. The run may be in that row
or another statement, but for a binding's contents it has to be in the same row. To lack both, write
`lacking v.3, v.7` or `v.3 and v.7 missing`.

**The 3 of `v.2 lacks no.1; 3` is a volume,** since it's above every volume named so far. So v.3 is
held, and so is v.2 no.3. For the issue, write `v.2 lacks no.1, 3`.

**`v.1-12 except v.3 with gaps` doubts only v.3,** and holds the rest. If the whole run has gaps, write
`v.1-12 with gaps, lacking v.3`.

**`4/12` is volumes,** and not April 1912, so `lacking 4/12` lacks v.4-12. Only numbers that are 12 or
more apart are refused, unless the history combines just those.

**`v.10-12 (scattered issues: v.10 no.1)` holds nothing,** since the list may be what the library has
or what it lacks. Write `v.10-12 incomplete, has v.10 no.1`.

**A repeat after a list of gaps and a semicolon may be held.** In one row, `v.1-12; v.5 lacks no.2;
v.7 no.1` leaves v.7 no.1 uncertain. If `v.1-12` is a row of its own, it's held, and isn't reported.
So is a repeat that spans two runs (`v.1-6, v.7-12, lacking v.3; v.6-7`), or is in an incomplete run
beside a firm one (`v.1-9 incomplete, v.12, lacking v.3 no.1; v.7 no.2`). If it's a gap, write
`lacking` again after the semicolon.

**A gap under a mistyped journal or library stays held,** if a row with the right names claims it. An
unknown journal is reported and its row is left out. A mistyped library is taken for another library.

**The normalized statements give the same issues on their own.** If the bindings are given back with
them, a held issue becomes uncertain where a binding is incomplete and no other issue is left to be
its gap.

## What's proved and what's tested
**Reading the files is only tested.** The proofs start from one library's rows about one journal, after
they've been parsed into entries, such as `v.1-40` or `lacking v.12 no.3`. If a gap or an incomplete
volume is misread as a holding, no proof keeps its issues from being held. REVIEWS.md has such cases.
A title that restarts its numbering, or comes from a split, is another journal.

These are proved. Most of the claims are on `take_inventory` in src/inventory.stet, and src/terms.stet
defines their words.
- **Gaps.** An issue is missing exactly when a statement or a binding lists it as missing, and then it's
  never held. `lacking v.12 no.3` lists just that issue. A longer gap keeps the issues at its ends and
  between them from being held, unless its months leave them out. If an end is written with a combined
  volume, as in `v.5/6 no.3-v.7`, that's proved just of the issues that the gap makes missing.
- **Gaps in a volume that was never combined.** If v.7 and v.8 came out separately,
  `lacking v.7/8 no.2` makes nothing missing, and none of their issues is held. The same goes for their
  supplements, if the gap names those. So a gap of one issue number lacks one issue at most.
- **Dates.** A date holds an issue, or makes it missing, only if it surely covers it. An issue that a
  gap's date may cover is never held. Months after a volume count only within the entry's volumes, so
  `lacking v.5 (May-Aug. 1954)` says nothing of a May issue in v.4.
- **Holdings.** An issue is held only if a statement claims it or a binding confirms it. It's never held
  if a row calls it uncertain, calls that one issue incomplete by its number, or can't be read. Every
  published issue that's claimed has a record.
- **Open ranges.** An open range claims only its start. A later issue is confirmed if a statement's
  claimed range surely covers it, it's in just one binding, and that binding surely has it. So a binding
  never adds a held record for an issue that no statement takes in. Confirming stops at the end of the
  title, apart from the supplements of a volume that two titles share. It changes no other issue's
  status, and changes nothing if there are no bindings or no claimed open range.
- **Plain claims.** A claimed or confirmed issue is held if no gap, doubt or incomplete volume bears on
  it, and all of the library's rows about the journal, in both files, are plain.
  `v.1-40, lacking v.12 no.3` is plain. `are_plain` has the exact meaning, but roughly, these aren't:
  - a year in parentheses that isn't just its volume's, as in `v.1-6 (1941-1947)`, or a month or a
    season there
  - a bare issue number in a list, as in `v.12 no.1-2, 4`
  - numbers that are combined or split otherwise than they were published
  - a holding that could be meant as a gap, or a gap by date that can cover no issue
  - a holding inside one of its row's incomplete runs, with a closing "missing" in its clause
  - a holding with a closing remark in its clause, as in `v.1-40 (v.12 no.3 missing)`, if that file has
    another row about the library's journal
- **Incomplete volumes.** If a statement calls a volume or a closed range incomplete, its issues are
  uncertain, apart from those that are listed as missing or claimed by number. If an open range or a
  binding is incomplete, its issues aren't held unless they're claimed by number. An incomplete
  volume is never held in full.
- **One record each.** Every record is of an issue in the history, and no two share a number, so a
  combined issue counts once. A range takes in a combined issue or volume by any of its numbers, and
  otherwise leaves it out. Within a combined volume, just the issue numbers are compared.
- **Bindings.** A missing issue is in no binding. A held or uncertain one is assigned to a binding exactly
  when that binding contains it and no other does. A binding contains the issues that its contents, read
  as a statement, leave held or uncertain. That those include no stray issue is only tested.
- **The report** has a finding for each of these:
  - a row that can't be read
  - an incomplete entry, an uncertain entry or a claimed open range
  - an entry with an end that was never published, or that counts through such a volume, or through
    such an issue number within one volume
  - an entry that only may cover some issue
  - dates that can cover no issue, and dates alone that take in a year with none

Two things are proved of the output. The register's rows for a library and journal, read as CSV, say
just what its records do. And a run writes only one folder, and never asks to replace one.

Checked on every run, before anything is saved: the normalized statements, parsed and expanded again,
give every issue the status that its record has, and the text of statements.csv reads back as just
those statements, under the same libraries and titles. A history in which two issues share a number
is refused.

Only tested:
- Parsing statements, bindings and histories. That decides which entries a word such as "missing" or
  "incomplete" is about, so it's only tested that one missing issue takes no others with it.
- That a combination such as `4/55` is refused unless the history has it.
- Gathering a library's rows across title changes, and apart from other libraries and journals.
- That a wrong year, an issue's wrong month or an ambiguous entry keeps issues from being held, bound
  or not, and that a gap which can cover no issue puts its years in doubt.
- That a claimed or confirmed issue is held where a row isn't plain, or where it's claimed by number
  in an incomplete volume.
- That a history's months change nothing for a statement with no month, season or date alone.
- That an issue which no row could mean has no record, such as one past the end of an open range's title.
- The report's other concerns, its wording, its line numbers, and that it has no needless lines.
- Putting the register's rows together into one file, and writing volumes.csv and report.csv.
- That the folder appears whole or not at all after a crash.

All four files, apart from the report's details, are also compared with a plain model. It draws
histories with combined issues and volumes, supplements and a title change, and statements and
bindings with years, open ranges and gaps in volumes that were never combined. Bare issue numbers, a
range's own years, combined issue numbers in a statement, parenthesized lists and line breaks are left
to other tests. A second model checks the records and concerns of dates, with one entry in each row,
and what bindings confirm by date.

Four million records and a million bindings take about 9 seconds and 700 MB, or 12 seconds and 900 MB
if they're given by date. The time for one library's journal grows with its issues times its entries: a
daily of 45,000 issues in 1,800 bindings takes about 3 seconds, or 4 by date. Confirming an open range
can add up to half as much again.
