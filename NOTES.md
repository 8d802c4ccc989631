# Notes

## Rules that must always hold
Where a statement can be read two ways, the program avoids recording an issue as held, since a library
may discard its copy on the strength of that record. Every rule on this page is about rows as the
program reads them. The limits in README.md say where that isn't what a library meant.

1. An issue listed as missing is never recorded as held.
2. A volume described only as incomplete leaves its issues uncertain.
3. Expanding the normalized statements, on their own, gives exactly the same issues as the register.
4. The register has one record for each issue that a library holds, and a combined issue counts once.
5. An issue that was never published is never in the register, and a claim to hold it is reported.
6. No issue is in two bindings, and a missing issue is in none.
7. A run writes all of its files or none, and overwrites nothing.
8. A gap that's read as one issue doesn't make any other issue missing.
9. A date never holds an issue that it only may cover, and an issue that a gap's date may cover is
   never held. Months after a volume cover nothing outside the entry's volumes. A volume's year and an
   issue's date cover nothing, and are only compared with the history.
10. A statement with no month, season or date alone has the same answer whether or not the history
    has months.
11. A binding makes an issue held only by confirming a claimed open range that takes it in. Confirming
    changes no other record.

## Other rules
An *entry* is one volume, issue, date or range. A *remark* is a word for "missing", "incomplete" or
"uncertain". A holding is *firm* if no remark covers it, and *vague* if it's incomplete or uncertain.

### Files
- Libraries, journals and bindings are matched exactly, apart from surrounding space.
- Volume and issue numbers run from 0 to 999,999, and years from 1500 to 2999.
- A statement follows a title change, in either direction, if the numbering carries on. It doesn't if
  the numbering restarts or the journal splits. Issues found under another title are reported.
- A history's months start in the row's first year, and a step back (`Oct, Jan` or `Dec/Jan`) starts the
  next. A month may be repeated. `Oct-Mar` dates six issues, and `Jan/Mar` one issue of three months.
  The file is bad if the months don't end in the row's last year, or their count is wrong.
- A library's rows about a journal describe one copy, so a gap in one row overrules a claim in another,
  and that's reported. To keep copies apart, give each its own library name.
- A blank statement or contents is unreadable. Beside an unreadable row, what the library's other rows
  claim of that journal is uncertain.
- `--bindings` takes one file.
- If the summary can't be printed, the exit code is 101 or 141, and the files are still there.
- A run that's killed may leave a hidden folder beside its own. The next run into that folder removes it.
- report.csv is safe to open in a spreadsheet. The other files are for programs, and a spreadsheet
  may turn an issue such as 2/3 into a date.

### Numbers and punctuation
- A bare number after an issue is another issue of that volume. If it could well be a volume, as in
  `lacking 12 number 3, 15`, that volume is uncertain.
- A bare number that looks like a year is a date, unless the statement already has a number of 1000 or
  more. After a date alone, it's a date unless it follows an issue, or volumes are numbered like years.
- A comma may come between a volume and its issue, so `lacking v.10, no.1` is one issue, and
  `v.1-12, no.3` ends at v.12 no.3.
- After a parenthesis, a list goes on from the entry before it. So the 7 of
  `v.1-5 (lacking v.3 no.2), 7` is a volume.
- A line break (LF or CR LF) is a space after a comma, semicolon, colon or period. After a dash, a word
  for one, or a remark other than `?`, it's unreadable if more follows, even after `inc.`. Any other
  break is a semicolon, and a blank line in its place is unreadable.

### What a remark covers
This goes by the numbers and dates as they're written, and not by the history. A year is like a bare
volume number and a month like an issue, so both are lacking in `1952, 1955 missing`.
- **After a list,** a remark covers the last entry, and those joined to it by "and" or a shared caption,
  as in `v.3, 7 and v.9 incomplete`. It stops short of an entry that takes in a later one and more, so
  `v.12 no.1-4, no.3 missing` holds three issues. Remarks that stand together are one, and the vague one
  counts, so `v.5 scattered issues missing` is incomplete and `v.5 missing?` is uncertain.
- **Standing alone,** as in `v.1-5, v.9; incomplete`, it covers every holding before it. At the start of
  a parenthesis it covers what it would if that closed after it, so `v.1-10, v.12 (incomplete, has no.1)`
  holds v.1-10. But it covers all if the parenthesis names or counts through a volume outside those, or
  gives a date for numbers or the reverse. A word for "missing" can't stand alone.
- **Heading a list with an issue or a month in it,** a word for "incomplete" covers the list, and also
  what it would without the list. So `v.1-9, v.12 (partial: no.1)` holds just v.1-9, and
  `v.1-9, v.12, partial: no.1` holds nothing. It covers only the list if that's wholly outside the earlier
  holdings, firm or vague, as in `v.1-9, scattered issues: v.10 no.1`. Dates alone never count as outside
  numbers, nor the reverse. Each entry that it covers gets one `incomplete` line.
- **Between a single volume or year and a part of it,** as in `v.5 lacks no.2` and `v.5 lacks Apr. 1954`,
  "lacks" covers just the part. That's so for a later volume in a list of gaps too, even a bare number,
  so `lacking v.3, v.9 lacks no.3` holds the rest of v.9.

### Where a list ends
- The list after a leading remark ends at a semicolon once the statement has a firm holding. If the
  holdings so far are all vague, or that remark has made them so, it goes on while each entry after a
  semicolon starts within their volumes. So after `v.1-5 incomplete, lacking v.3;`, `v.4` is missing, and
  `v.7` or a date is held. `v.1-5; some issues missing: v.2 no.1; v.3 no.4; v.7` holds just v.7. A
  statement that starts with a word such as "lacking" goes on listing gaps until it says `has`.

### Holdings that may be gaps
- A holding that's part of a longer run is uncertain, and is reported once as `ambiguous`, in three cases:
  - The run is firm and in the same row, and that row has a gap or a doubt, as in
    `v.1-40, lacking v.3; v.7`.
  - The run is firm and in another statement row, which is then `contradicted`. The holding stands before
    a closing remark with no semicolon between, and doesn't take in the entry that bears the remark.
  - The run is incomplete, in either row, and the holding stands in that way before a word for "missing",
    even in `missing?`. The list after `has` is left alone, up to the next semicolon or leading remark.

  An entry that's clearly held, like the v.5 of `v.5 lacks no.2`, is always left alone. An open range is
  a run to the end of the journal in its own row, and to the end of its title in another. A date is part
  of a run that covers all that it covers, or all that it may cover if it covers nothing. Another row's
  run counts as having everything between its ends, but has to have a holding's `with supplements` too.
- A gap that's outside the firm holdings and follows one inside them, as in `v.1-5, lacking v.3, v.7`,
  stays missing and is reported as `ambiguous`.

### What's unreadable because it has two readings
- A gap that's said to lack a part of itself, as in `lacking v.3, v.9 (lacks no.3)`,
  `lacking v.8-9 lacks v.9 no.3` and `lacking v.9 (lacks Apr. 1958)`.
- "Except" and an issue or a supplement after a lacking volume. So is an exception that starts inside an
  earlier gap or vague holding, or that's by date where that's by number, or the reverse.
- In a list of gaps, a word for "incomplete" directly after an issue, a supplement or a month, even in a
  parenthesis, as in `v.12 lacking no.3 (incomplete)`. It's read after a comma, or a whole volume or year.
- A gap with only a comma between its volume and its supplement, as in `lacking v.10, suppl.1`.
- A gap that gives no volume, if it's open (`v.5 lacks no.3-`) or follows a range (`v.1-12, no.3 missing`).
  `lacking v.5 no.3-` runs to the end of the journal.
- A gap that gives no volume after two single, whole, claimed volumes that are joined by "and", whatever
  the punctuation, as in `v.5 and v.9, no.2 missing`. It's read if the first has a parenthesis of its
  own, as in `v.5 (lacks no.1) and v.9 (lacks no.2)`.
- A closing word for "missing" directly after `with supplements`, even as `(missing)`.
  `v.1-12 with supplements missing v.3` lacks v.3.
- A closing word for "missing" that would reach back from a date to a longer entry by number, or the
  reverse, as in `v.1-12 and 1955 missing`. `v.3 and 1955 missing` lacks both.
- A gap that's longer than the entry that it would be in, as in `v.12 missing 1962-1965`.
- A bare number or range after a lacking issue or supplement and a semicolon, a period or a line break,
  as in `v.5 lacks no.1; 3`, even in a parenthesis. It's a volume if it starts above every volume named so
  far, or has an issue, a supplement or a remark of its own. The remark of `3 and 4 missing` is the 3's
  own too, but one that stands alone isn't.
- A number with neither `has` nor a remark of its own after `1950-1954 incomplete, lacking 1952;`.
- Holdings both by number and by date alone, as in `v.1-5, 7-12, 1950-1961`. Gaps and remarks may go
  either way, as in `1950-1961, v.5 lacks no.2`.
- A bare year after an issue and a comma (`lacking v.3 no.2, 1952`), or two bare digits after a date that
  could be a shortened year (`lacking 1955, 57`).
- A combined volume, issue or supplement whose last number is 12 or more above its first, as in `4/55`,
  whatever is said of it. It's read if the history has just that combination, which for an issue or a
  supplement has to be in that volume. Dates such as `1955/56` aren't combinations.

### Incomplete volumes and supplements
- A named gap doesn't complete an incomplete volume. In `v.12 incomplete, lacking no.3`, the other issues
  are uncertain unless a statement claims them by number. Neither a date nor a binding does that.
- An issue or a month that's itself called incomplete is uncertain, even if it's claimed by number. So
  is all of an incomplete volume if every one of its issues is claimed by number.
- A supplement that's claimed only by `with supplements` is uncertain if its volume or year is lacking
  or vague, unless those words follow issues of one volume. A gap or a doubt of some months doesn't
  affect it.

### Combined issues and volumes
- Any number or month of a combined issue or volume stands for all of it, whether claimed or lacked.
  Naming only part of one is reported.
- Claiming a combination that the history has as separate issues leaves those uncertain.
- A gap inside a combined volume that the history has as separate volumes, as in `lacking v.7/8 no.2`,
  makes nothing missing. What's claimed of those volumes' issues is uncertain, or of their supplements if
  it names supplements, even with no number. So it is if the history has v.7 and no v.8.
  `lacking v.7/8`, and a range that runs beyond that volume, lack all that they cover.
- A range that takes the one volume v.5/6 for two is reported as ambiguous in two cases. If it runs
  backward there, as `v.5 no.3-v.6 no.1` does, a claim holds none of that volume, and a gap leaves it
  uncertain. If a gap or a doubt runs from one of its numbers to the next, as `lacking v.5 no.3-v.7`
  does, the rest of it is uncertain. `lacking v.5/6 no.3-v.7` is clear.

### Dates alone
- Months are English: in full, three letters or `Sept`, in any case, with or without a period. A range
  runs from its first date's start to its last's end, and a shortened year has two digits.
- These are unreadable: a day, a season that isn't an issue's, `1955 no.3`, a range from a number to a
  date, months that step back (`Nov.-Feb. 1955`, `Dec./Jan. 1955`), and a month with no year of its own
  or of its range's (`1955 lacks Apr.`, `Apr., July 1955`).
- An issue with months is covered if any of them is, and one without if all of its row's years are. If
  only part of those years is, it *may* be covered, and the entry is a `vague date`. A claim then leaves
  it uncertain, unless something else holds it. A gap or a doubt keeps it from being held, but doesn't
  make it missing. Supplements come only by `with supplements`, as issues without months.
- `1955/56`, alone or at a range's end, means the issues of rows with just those years. Other rows are
  before or after those by their years. One that starts earlier and ends later, or the reverse, only may
  be covered within those years. If no row has just those years, the date only may cover both.
- An entry is `never published` if it can cover no regular issue, or if it's dates alone and takes in a
  year that has none. If a gap can cover none, nothing that its years may cover is held, not even a
  supplement. A doubt that can cover none is only reported.

### Dates in parentheses
- An entry isn't held if its year disagrees with that of a published volume. For a gap, nor are the
  issues from its first year to its last, even if its volume was never published. An end with no year
  takes the history's, and an open gap has no last year. The years only have to overlap the volume's,
  even if they follow an issue. Where both the volume and its issue have years, only the issue's count.
- Three or more years after a range, as in `v.1-6 (1950-1955)`, are the whole range's: the first has to
  fit its first volume, and the last its last. They're the last volume's alone if the first volume has
  its own, or if the history gives the last just those years. So are one or two years.
- A range of months after a range, as in `v.5-7 (1954:July-1956:Apr.)`, is the whole range's. It's the
  last end's alone if the first has its own date, or if it starts in the last volume's years and after
  all of the earlier issues.
- If the history gives an issue months, it has to have one of those that follow it. For a gap, a doubt
  or a range of months, they also mustn't take in a month that only another issue has. Otherwise that's
  a `wrong year`: the entry isn't held, and for a gap, nor are the issues of those months. If the year is
  wrong too, the rule for years applies. Of a season (spring, summer, fall, autumn or winter), just the
  year counts.
- Months narrow a volume even if their year is wrong, so `v.5 (Apr. 1990)` has no record. As a gap, it
  leaves v.5 and 1990 uncertain.
- A gap or a doubt whose months leave out an issue between its two volumes has a wrong year.

### Open ranges and bindings
- The start of an open range is its first date, so `v.5(1954:July)-` holds only July. If a claimed
  start only may cover an issue, that's a vague date.
- If an open range's title ends within a volume, `with supplements` takes in all of that volume's
  supplements.
- A binding confirms an issue or a supplement if the range surely covers it, it's assigned to that
  binding, and the contents surely have it. Each may be by number or by date. Contents that are
  themselves an open range confirm only their start.
- A confirmed issue counts as part of a closed range. So gaps, remarks, wrong years, ambiguous entries
  and unreadable rows, in either file, hold it back.
- Confirming adds no line to the report and removes none, so a range that's all bound still has its
  `open range` line. It isn't `contradicted` when another row holds back a bound issue after its start.
- Rows with the same library, journal and binding describe one binding. It contains the issues that they
  would leave held or uncertain as statements. They can also make an issue missing or uncertain.
  Contents that no statement claims are reported.
- An issue that two bindings contain is assigned to neither, and reported. An issue with no binding isn't
  reported, since it may be loose.
