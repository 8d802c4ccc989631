# Notes

## Open questions
The spec is a brief, so the file formats and the statement notation are this program's own. Where a
statement can be read two ways, the program avoids recording an issue as held, since a library may
discard its copy on the strength of that record.

- **Should a partial list cover an earlier run that it names?** In
  `v.1-5, v.7-12 (scattered issues: v.3 no.1, v.8 no.2)` the word covers just v.7-12, as it would with no
  list. So v.1-5 is held, apart from v.3 no.1.
- **Should "incomplete" be refused after a closing "missing" too?** The two are one remark, and the
  vague one counts. So `v.12 no.1-4, no.3 missing (incomplete)` holds three issues, and no.3 is uncertain.

## Rules that must always hold
1. An issue listed as missing is never recorded as held.
2. A volume described only as incomplete leaves its issues uncertain.
3. Expanding the normalized statement gives exactly the same issues as the register.
4. The register has one record for each issue that a library holds, and a combined issue counts once.
5. An issue that was never published is never in the register, and a claim to hold it is reported.
6. No issue is in two bindings, and a missing issue is in none.
7. A run writes all of its files or none, and overwrites nothing.
8. Saying that one issue is missing doesn't make any other issue missing.
9. A date never holds an issue that it only may cover, and an issue that a gap's date may cover is
   never held.
10. A statement with no month, season or date alone has the same answer whether or not the history
    has months.
11. A binding never adds a held record for an issue that no statement takes in.
12. Where a library's journal has no bindings, or no claimed open range, nothing is confirmed, and
    every record is what the other rules make it.

## Other rules
Histories
- A statement follows a title change, in either direction, if the numbering carries on. It doesn't if
  the numbering restarts or the journal splits. Issues found under another title are reported.
- Volume and issue numbers run from 0 to 999,999, and years from 1500 to 2999.
- Libraries, journals and bindings are matched exactly, apart from surrounding space.
- Months date a row's issues in the order in which they're written. A month may be repeated, as for a
  weekly. `Oct-Mar` dates six issues, and `Jan/Mar` one issue of three months.

Statements
- A library's rows about a journal describe one copy, so a gap in one row overrules a claim in another,
  and that's reported. To keep copies apart, give each its own library name.
- The start of an open range, such as `v.30-`, is held. The rest is uncertain, to the end of the
  title, unless a binding confirms it. If the title ends within a volume, `with supplements` takes in
  all of that volume's supplements.
- A named gap doesn't complete an incomplete volume. In `v.12 incomplete, lacking no.3`, the other
  issues are uncertain unless they're claimed by number.
- Any number of a combined issue or volume stands for all of it, whether claimed or lacked. Naming
  only part of one is reported.
- While a statement or a binding's contents can't be read, or is blank, nothing of that journal is
  held at that library. What its other rows claim is uncertain.
- A blank line inside a statement is unreadable, unless it follows a comma, semicolon, colon or period.
- A line that ends in `inc.` is unreadable if another follows, though it ends in a period.
- A bare number that looks like a year is a date, unless the statement already has a number of 1000 or
  more. After a date alone, it's a date unless it follows an issue, or volumes are numbered like years.
- A remark after a list covers its last entry, and those joined to that by "and" or a shared caption,
  as in `v.3, 7 and v.9 incomplete`. Standing alone, as in `v.1-5, v.9; incomplete`, it covers all.
- A remark that stands alone at the start of a parenthesis covers what it would if that closed after
  it, so `v.1-10, v.12 (incomplete, has no.1)` holds v.1-10. If the parenthesis names or counts through
  a volume outside those, it covers all. A word for "missing" that stands alone there is unreadable.
- A remark after a list doesn't reach back to an entry that takes in a later one and more, nor to
  anything before that one. So `v.12 no.1-4, no.3 missing` holds three issues. This goes by the numbers
  as they're written, and not by the history.
- Closing remarks that stand together are one, and the vague one counts. So `v.5 scattered issues
  missing` is incomplete, and `v.5 missing?` is uncertain.
- A statement that starts with a word such as "lacking" goes on listing gaps past a semicolon, until
  it says `has`. One whose holdings so far are all incomplete or uncertain does so only within their
  volumes. So after `v.1-5 incomplete, lacking v.3;`, `v.4` is missing and `v.7` is held.
- In a list of gaps, a later single volume that's directly followed by "lacks" or a synonym, and then
  its own issues or supplements, is read as at the start of a statement, even if it's a bare number.
  So `lacking v.3, v.9 lacks no.3` holds the rest of v.9.
- Any other gap that's said to lack a part of itself is unreadable, as in
  `lacking v.3, v.9 (lacks no.3)` and `lacking v.8-9 lacks v.9 no.3`.
- Where "except" and an issue or supplement follow a lacking volume, the statement is unreadable. So
  it is if the exception starts inside an earlier entry that's lacking, incomplete or uncertain.
- In a list of gaps, a word for "incomplete" directly after an issue, a supplement or a month is
  unreadable, even if it opens a parenthesis. After a whole volume or year, it's about that. So
  `v.12 lacking no.3 (incomplete)` is unreadable, and `v.12 lacking no.3, incomplete` isn't.
- `v.1-12, no.3` ends at v.12 no.3, but `v.1-12, no.3 missing` is unreadable.
- A gap with only a comma between its volume and its supplement, as in `lacking v.10, suppl.1`, is
  unreadable. `lacking v.10, no.1` is one issue.
- A gap that gives no volume is unreadable after two single, whole, claimed volumes that are joined
  by "and", as in `v.5 and v.9 lacking no.2`, whatever punctuation comes before it. That includes
  `v.5 and v.9, no.2 missing`. It's read if the first has a parenthesis of its own, as in
  `v.5 (lacks no.1) and v.9 (lacks no.2)`.
- An open gap that gives no volume, as in `v.5 lacks no.3-`, is unreadable. `lacking v.5 no.3-` runs to
  the end of the journal.
- A closing word for "missing" directly after `with supplements` is unreadable, even as `(missing)`.
  `v.1-12 with supplements missing v.3` lacks v.3.
- After a parenthesis, a list goes on from the entry before it. So the 7 of
  `v.1-5 (lacking v.3 no.2), 7` is a volume.
- A bare number after an issue is another issue of that volume. If it could well be a volume, as in
  `lacking 12 number 3, 15`, that volume is uncertain.
- Where a semicolon, or a period or line break that counts as one, directly follows a lacking issue or
  supplement, a bare number or range that comes next is unreadable, even in a parenthesis. It's a volume
  if it starts above every volume named so far, or has an issue, a supplement or a remark of its own.
  The remark of `3 and 4 missing` is the 3's own too, but one that stands alone isn't.
- In a statement with gaps, an entry that's part of a longer run that it claims, as in
  `v.1-40, lacking v.3; v.7`, is uncertain.
- So is an entry that stands before any closing remark with no semicolon between, doesn't take in the
  entry that bears the remark, and is part of a longer run that another statement row claims. It gets
  one `ambiguous` line, and the other row is `contradicted`. An open range counts as a run to the end
  of its title. An entry that's plainly held, like the v.5 of `v.5 lacks no.2`, is left alone.
- Before a closing word for "missing", even in `missing?`, an incomplete run counts as a longer run in
  both of those rules. The entry gets one `ambiguous` line, and the run none. An entry that takes in
  the gap is left alone, and so is the list after `has`, up to the next semicolon or leading remark.
- An entry whose year disagrees with the history is not held. For a gap, nor are the issues from its
  first year to its last. An end with no year takes the history's, and an open gap has no last year.
- Where a volume and its issue both have years, only the issue's are checked.
- Three or more years after a range, as in `v.1-6 (1950-1955)`, are the whole range's: the first has to
  fit its first volume, and the last its last. They're the last volume's alone if the first volume has
  its own, or if the history gives the last just those years. So are one or two years. A volume's own
  years only have to overlap the history's.
- A combined volume, issue or supplement whose last number is 12 or more above its first, as in `4/55`,
  is unreadable, whatever is said of it. It's read if the history has just that combination, which for
  an issue or a supplement has to be in that volume. Dates such as `1955/56` aren't combinations.
- Any other combined issue that the history has as separate issues leaves those uncertain.
- A gap that names issues inside a combined volume that the history has as separate volumes, as in
  `lacking v.7/8 no.2`, makes none missing. What's claimed of those volumes' issues is uncertain, or of
  their supplements if it names supplements, even with no number. So it is if the history has v.7 and
  no v.8. `lacking v.7/8`, and a range that runs beyond that volume, lack all that they cover.
- A range that runs backward inside a combined volume, as `v.5 no.3-v.6 no.1` does in v.5/6, is
  reported as ambiguous. As a gap it leaves that volume's issues uncertain, and as a claim it holds
  none of them.
- A gap or a doubt that runs from one of a combined volume's numbers to the next, as
  `lacking v.5 no.3-v.7` does in v.5/6, leaves the rest of that volume uncertain, and is reported as
  ambiguous. `lacking v.5/6 no.3-v.7` doesn't.
- A word for "incomplete" between a volume and its issues, as in `v.12 (partial: no.1-2)`, leaves the
  whole volume uncertain.
- A word for "incomplete" that heads a list with an issue or a month in it also covers what it would if
  the list were left out. So `v.1-9, v.12 (partial: v.12 no.1)` holds v.1-9, and
  `v.1-9, v.12, partial: no.1` holds nothing. Each entry that it covers gets one `incomplete` line.
- It doesn't if the list, as written, is wholly outside the earlier holdings, firm or vague, as in
  `v.1-9, scattered issues: v.10 no.1`. Dates alone never count as outside numbers, nor the reverse.
- Where it does, its list goes on past a semicolon within the holdings that it covered. So
  `v.1-5; some issues missing: v.2 no.1; v.3 no.4; v.7` holds just v.7.
- An issue that's itself called incomplete is uncertain. So is all of an incomplete volume if every
  one of its issues is claimed by number.
- A supplement that's claimed only by `with supplements` is uncertain if its volume is lacking,
  incomplete or uncertain.

Dates
- Where `1955/56` at a range's end means rows, other rows are before or after those by their years. One
  that starts earlier and ends later, or the reverse, only may be covered within those years.
- A range of months that steps back, as in `Nov.-Feb. 1955`, is unreadable. A shortened year has two
  digits.
- Only regular issues count for whether a date can cover an issue, or a year has any. If a gap can
  cover none, all that its years may cover is kept from being held, supplements too. A doubt that can
  cover none is only reported.
- The start of an open range is its first date, so `v.5(1954:July)-` holds only July. If a claimed
  start only may cover an issue, that's a vague date.
- For remarks, a year is like a bare volume number and a month like an issue. So both are lacking in
  `1952, 1955 missing`, and `Apr. 1955 incomplete` is uncertain even if it's claimed by number.
- A gap or a doubt leaves uncertain the supplements that it may cover, if only `with supplements`
  claims them. One of some months of a year doesn't.
- A date repeats a run if the run covers all that the date covers, or all that it may cover if it
  covers nothing.

Dates in parentheses
- An issue's month matches if the issue has any of the months that are given. For a gap, a doubt or a
  range of months, they also mustn't take in a month that only another issue has. If the year is wrong
  too, the rule for years applies.
- A range of months after a range, as in `v.5-7 (1954:July-1956:Apr.)`, is the whole range's. It's the
  last end's alone if the first has its own date, or if it starts in the last volume's years and after
  all of the earlier issues.
- Months narrow a volume even if their year is wrong, so `v.5 (Apr. 1990)` has no record. As a gap, it
  leaves v.5 and 1990 uncertain.
- A gap or a doubt whose months leave out an issue between its two volumes has a wrong year.

Dates beside numbers
- A single volume or year that's directly followed by "lacks" and a part of it, as in
  `v.5 lacks Apr. 1954`, only says where the gap is, as in `v.5 lacks no.2`.
- A closing word for "missing" is unreadable if it would reach back from a date to a longer entry by
  number, or the reverse, as in `v.1-12 and 1955 missing`. `v.3 and 1955 missing` lacks both.
- So is `v.12 missing 1962-1965`, where the gap is longer than the entry that it would be in.
- An exception is unreadable after a gap or a doubt that's given the other way. So is a gap that's
  attached to such a gap, as in `lacking v.9 (lacks Apr. 1958)`.
- A remark that opens a parenthesis covers all, if that goes on to give an entry the other way.
- After `1950-1954 incomplete, lacking 1952;`, a number needs `has` or a remark of its own. After
  `v.1-5 incomplete, lacking v.3;`, a date is a holding.
- A bare number of two digits is unreadable after a date if it could be a shortened year, as in
  `lacking 1955, 57`.

Bindings
- A binding's contents can make an issue missing or uncertain. They make it held only by confirming a
  claimed open range. Contents that no statement claims are reported.
- A binding doesn't confirm an issue that it only may have, even where a closed range would hold it.
- A confirmed issue counts as part of a closed range, and not as claimed by number, even if the binding
  gives its number. So it doesn't overrule an incomplete volume.
- Confirming adds no line to the report and removes none. An open range isn't `contradicted` when
  another row holds back a bound issue after its start.
- An issue that two bindings list is assigned to neither, and reported. An issue with no binding isn't
  reported, since it may be loose.
- Rows with the same library, journal and binding describe one binding.

Output
- A run that's killed may leave a hidden folder beside its own. The next run into that folder
  removes it.
- report.csv is safe to open in a spreadsheet. The other files are for programs, and a spreadsheet
  may turn an issue such as 2/3 into a date.
