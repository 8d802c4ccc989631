# holdings

Libraries describe their runs of a journal in shorthand, such as "volumes 1 to 40, lacking 12 number 3".
This command expands those statements into a shared register, with one record for each library and
issue, and assigns the issues to bound volumes. It also reports what a librarian should check.

Each record is `held`, `uncertain` or `missing`, and **only `held` records are holdings.** Another
library may discard its copy on the strength of one, so read the [limits](#limits) before you rely on it.

## An example
The folder example/ has three files. history.csv says what was published. Here, no.2/3 is one combined
issue, v.3/4 is one combined volume, and the title changes at v.5.

    journal,title,continues,volume,year,issues
    soil,Soil Notes,,1,1941,1-4
    soil,,,2,1942,"1, 2/3, 4, suppl.1"
    soil,,,3/4,1943/44,1-2
    land,Land Research,soil,5,1946,1-4
    land,,,6,1947,1-4

statements.csv says what each library has.

    library,journal,statement
    Ashford,soil,"volumes 1 to 5, lacking 2 number 3"
    Elmwood,land,v.5 incomplete; v.6 no.1-5

bindings.csv, which is optional, says what's in each bound volume.

    library,journal,binding,contents
    Ashford,soil,31001,v.1-2
    Ashford,soil,31002,v.3/4

Build the command and run it. The folder `result` has to be new or empty.

    stet release -o out/holdings
    out/holdings example/history.csv example/statements.csv result --bindings example/bindings.csv

It prints `Issues: 16 held, 4 uncertain, 1 missing. Lines in the report: 4.` and writes four files.
**register.csv** gives each issue under the title that it was published with. These are four of its
21 records:

    library,journal,title,volume,kind,number,year,status,binding
    Ashford,soil,Soil Notes,2,issue,1,1942,held,31001
    Ashford,soil,Soil Notes,2,issue,2/3,1942,missing,
    Ashford,land,Land Research,5,issue,1,1946,held,
    Elmwood,land,Land Research,5,issue,1,1946,uncertain,

**volumes.csv** lists each bound volume with its issues. **statements.csv** has the normalized
statements, which show each library how it was understood. You can give it back to the command.

    library,journal,statement
    Ashford,soil,"v.1, v.2:no.1, v.2:no.4, v.3/4; lacking: v.2:no.2/3"
    Ashford,land,v.5
    Elmwood,land,v.6; uncertain: v.5

**report.csv** lists vague claims, issues that were apparently never published, and rows that disagree.

    library,journal,file,line,concern,words,detail
    Ashford,soil,statements,2,other title,volumes 1 to 5,Some or all of this is recorded under land (Land Research).
    Ashford,soil,statements,2,part of a combined issue,2 number 3,This was taken to cover the whole of v.2:no.2/3.
    Elmwood,land,statements,3,incomplete,v.5,"The gaps aren't given, so issues that aren't listed by number are uncertain."
    Elmwood,land,statements,3,never published,v.6 no.1-5,The history has no v.6:no.5.

### What to do about a line in the report
Go to the file and line that it names, correct that row, and run the command again into a new folder.
Here, Elmwood's librarian checks the shelf. If v.5 lacks only no.2 and the no.5 was a slip, the
statement becomes `v.5 lacks no.2; v.6`, and both of Elmwood's lines go away.

| Concern | What to do |
|-|-|
| `unreadable` | Rewrite the row as the detail says. Until then, the library holds none of that journal. |
| `unknown journal` | Correct the id, or add the journal to the history. The row was left out. |
| `ambiguous`, `vague date` | Find out what was meant, and write it as the detail says. |
| `incomplete`, `uncertain`, `open range` | Check the shelf, and give the gaps or the end by number. |
| `never published`, `wrong year` | Look at the issue itself, and correct the row or the history. |
| `contradicted`, `unclaimed binding`, `overlapping bindings` | Find out which of the library's rows is right, and correct the others. |
| `part of a combined issue`, `other title` | Do nothing, if that's what was meant. |

The exit code is 0 if every row was used, and 1 if the files were written but some rows were unreadable
or named an unknown journal. With 2 (a bad file or option) and 3 (couldn't save), nothing is written.

## What's proved, checked and tested
The proofs start from a library's rows as the program has read them, so **a misreading passes every
proof.** The claims have the exact conditions. Most are on `take_inventory` in src/inventory.stet, and
src/terms.stet defines their words.

These are proved:
- An issue is recorded as missing exactly when a row lists it as missing, and then it's never held.
- An issue is held only if a statement claims it, or a binding confirms it in an open range. It isn't
  held if one of the library's rows about the journal calls it uncertain or can't be read.
- A date alone holds only the issues that it surely covers. As a gap, it keeps all that it may cover
  from being held.
- An incomplete volume is never held in full, and its issues are held only if they're claimed by number.
- Every published issue that's claimed has a record. It's held if no gap, doubt or incomplete volume
  bears on it, and the rows are as plain as `v.1-40, lacking v.12 no.3`.
- Every record is of an issue in the history, and a combined issue counts once.
- A held or uncertain issue is assigned to a binding exactly when just that binding contains it. A
  missing issue is in none.
- Unreadable rows, incomplete and uncertain entries, claimed open ranges, vague dates and cited numbers
  that the history lacks each get a finding for the report.
- The register's rows for a library and journal say just what its records do.
- A run writes only one folder, and never asks to replace one.

Every run checks, before it saves anything, that the normalized statements read back from their file
and expand to the register's issues and statuses. It also checks that no two issues in a journal's
history share a number.

Everything else is only tested, in part against two plain models. That includes:
- Reading the files, deciding what a word such as "missing" is about, and gathering a library's rows.
- That a wrong year or an ambiguous entry keeps issues from being held, and that other claims are held.
- That no record or binding has an issue that no row could mean.
- The rest of the report, putting the files together, and that a crash leaves all four or none.

## The input files
The files are UTF-8 CSV, with just the columns shown above, in any order. A `journal` is any id for one
title, such as its ISSN, and `continues` is the id of its former title. Both `title` and `continues` may
be blank after a title's first row, and a volume may take several rows. A `binding` is an id such as a
barcode, and its `contents` are written like a statement. A library's rows about one journal are read
together.

A history may also have a `months` column, which is blank where they're unknown. It dates a row's issues
in order, but not its supplements, so `Jan-Jun, Jul/Aug, Sep-Dec` dates eleven.

## The notation
| To say | Write |
|-|-|
| volumes | `v.1-40`, `volumes 1 to 40`, `1-10, 12` |
| issues | `v.12:no.3`, `12 number 3`, `12:3`, `v.12 no.1-2, 4`, `v.1:no.3-v.9:no.2` |
| combined issues and volumes | `v.2:no.2/3`, `v.3/4` |
| supplements, which a volume doesn't include | `v.2 suppl.1`, `v.1-40 with supplements` |
| years, to be compared with the history | `v.1(1941)-v.6(1947)`, `v.1-6 (1941-1947)` |
| dates alone, wherever volumes can stand | `1950-68, lacking Apr. 1955`, `1955/56`, `July/Aug. 1955`, `Jan.-June 1955`, `1955:Jan.-June` |
| part of a volume, by its months | `v.5(1954:July)-v.7(1956:Apr.)`, `lacking v.5 (Apr. 1954)` |
| an issue's month or season | `v.1:no.1(1950:Jan.)`, `v.2:no.1(1951:spring)` |
| gaps | `v.1-40, lacking v.3, v.12 no.3; v.45`, `v.1-40 (v.12 no.3 missing)`, `v.1-40, v.5 lacks no.2, v.9 lacks no.3` |
| unknown gaps | `v.12 incomplete`, `v.1-40 with gaps`, `v.12 incomplete (has no.1)`, `v.1-12 (incomplete: v.3, v.7)` |
| doubt | `v.12?`, `uncertain: v.12` |
| an open range, which has no end | `v.30-`, `1960-` |

A list of gaps that follows a holding usually ends at the next semicolon, or at the end of its
parenthesis. The open range `v.9-` holds v.9, and leaves the rest of its title uncertain, apart from
the issues that the library's bindings confirm.

src/words.stet lists the synonyms, and a statement with any other word is unreadable. So are many that
have two readings, such as `v.5 and v.9 lacking no.2`, and the report then says what to write instead.
NOTES.md has the rules for unclear cases.

## Limits
In these examples, v.1 is 1950 and each volume is a year.

### An issue is held that the library may lack
- `v.3, v.7 missing` holds v.3, unreported, unless a longer run has v.3 too. For a binding, that run has
  to be in the same row. To lack both, write `lacking v.3, v.7`.
- `v.2 lacks no.1; 3` holds v.3 and v.2 no.3. For the issue, write `v.2 lacks no.1, 3`.
- Beside a row `v.1-12`, the row `v.5 lacks no.2; v.7 no.1` holds v.7 no.1. The last entry is also held in
  `v.1-6, v.7-12, lacking v.3; v.6-7` and `v.1-9 incomplete, v.12, lacking v.3 no.1; v.7 no.2`. For a
  gap, write `lacking` again after the semicolon.
- `v.1-12 except v.3 with gaps` doubts only v.3. Write `v.1-12 with gaps, lacking v.3`.
- `v.1-5, v.7-12 (scattered issues: v.3 no.1, v.8 no.2)` holds all of v.1-5 but v.3 no.1. To cover both
  runs, write `v.1-5, v.7-12; scattered issues: v.3 no.1, v.8 no.2`.
- `v.12 no.1-4, no.3 missing (incomplete)` holds three issues, and no.3 is only uncertain. Write
  `v.12 incomplete, lacking no.3`.
- `v.12 no.1-4 with supplements, v.12?` holds the supplement, though its volume is in doubt, and so it
  does beside a row `lacking v.12`. Write `v.12 with supplements`, without the issues' numbers.
- A lone CR, a vertical tab or U+2028 is only a space, so `v.9 missing`, that break and `v.1-8` holds v.9
  and lacks v.1-8. Write `v.9 missing; v.1-8`.
- A gap whose number was never published, as in a monthly's `v.6 lacks no.14`, is reported, but leaves
  everything held. Write the number that the history gives, as in `v.6 lacks no.4`.
- `v.6 lacks Apr. 1956` holds all of v.6 and lacks v.7's April, unreported. Write
  `v.6, lacking v.6 (Apr. 1956)`, so that the year is checked.
- A date isn't checked at a range's end that was never published, so `v.1(1950)-v.21(1961)` holds all of
  a 20-volume journal. A gap can go wrong in the same way. Write the history's number, or `1950-1961`.
- An issue's year only has to fit its volume, so if v.6 has no.1-2 in 1955 and no.3-4 in 1956,
  `v.1-12, lacking v.6 no.1 (1956)` holds 1956, unreported. If the number is in doubt, add `; 1956?`.
- A volume's wrong year holds back only the first item of its list, so `v.6(1956):no.1-2, no.4` holds
  no.4. Write `v.6(1956):no.1-2, v.6(1956):no.4`.
- A gap under a mistyped journal or library stays held, if a row with the right names claims it. Only
  an unknown journal is reported. Write a gap in the same row as its run.
- `1955-04` is the years 1955 to 2004. For the month, write `Apr. 1955`.

### An issue is missing that the library may have
- `v.5 no.1-4, suppl.1 missing` lacks all of v.5. Write `v.5 no.1-4, lacking suppl.1`.
- `v.12 incomplete (has no.1-2, no.3 missing)` lacks no.1-3, and `v.1-4, 5 (lacks no.2), 6 missing` lacks
  all of v.5. Write `lacks no.3` and `lacking v.6`.
- `v.1-12 (v.5 - no.3 missing)` lacks no.1-3, since the dash makes a range. Write `v.5 no.3 missing`.
- `v.1-v.5 no.2 incomplete, lacking v.3; v.5 no.3-v.12` lacks all of the last run, since that starts in
  an incomplete volume. Write `has` after the semicolon.
- `lacking 4/12` lacks v.4-12. For the month, write `lacking Apr. 1912`.
- Among numbers of 1000 or more, a bare year is a number, so `v.1950-1960, lacking 1955` lacks v.1955.
  For the date, write `Jan.-Dec. 1955`.

### An issue is uncertain that the library may have
- `v.10-12 (scattered issues: v.10 no.1)` holds nothing, since the list may be of holdings or of gaps.
  Write `v.10-12 incomplete, has v.10 no.1`.
- If the title changes at v.13, `v.9-, lacking v.10; v.13-20` leaves v.13-20 uncertain, and so does a row
  `v.9- (incomplete)`. Close the range, as in `v.9-12`.
- A year that's cut to one digit jumps to the next century, so a history's `1950/1` ends in 2001, and
  `lacking v.3-4 (1952-3)` doubts everything up to 2003. Write `1950/51` and `1952-53`.
- `v.1-12 and Apr. 1955 missing` is unreadable. Write `v.1-12, lacking Apr. 1955`.
- Where the history has no months, the binding `Jan.-June 1950` is assigned all of 1950 but confirms none
  of it, and no binding confirms 1958 for `July 1958-`. Nor does the 11 of `v.10 no.1, 11` confirm v.11.
  Write the numbers in full, as in `v.1 no.1-2`.
- If the normalized statements are given back with the bindings, a held issue becomes uncertain where a
  binding is incomplete and no other issue is left to be its gap. Give them back without `--bindings`.

### What can't be written, and what's slow
- There's no notation for issues with no volume, parts, indexes, days, or an issue that two volumes share.
- A statement row for each issue, such as `v.1 no.1`, is slow for a long daily: 45,000 take minutes, since
  the time grows with a journal's issues times the library's entries. Write runs, such as `v.1-150`.

Four million records and a million bindings take 10 to 20 seconds, depending on the machine, and
700 MB. If they're given by date, they take up to half as long again, and 900 MB.
