# Reviews
Bugs 1, 2, 7, 12 and 14 below have since been fixed, and the open question on bindings is settled
as built. The other bugs still stand.

## 2027-01-08, at 66c4368
I tried about 400 handwritten cases on the built program: gaps, remarks, dates, open ranges, bindings
and title changes. All of the bugs came from those. These found nothing:
- 300,000 random libraries on 120 random histories. Nothing panicked, statements.csv gave the same
  issues and statuses when it was given back, and the counts in volumes.csv matched the register.
- 58,000 pairs of an open range and the closed one to the title's end. Their bound issues agreed.
- Files cut inside a quote, doubled, linked, piped in, or with a BOM and CR LF, and an output folder
  that exists, is a link, or is inside another run's.
- A million bindings, and a daily of 45,000 issues in 1,800 bindings. The daily's slowest case took
  27 s, as `v.1-150 (1871-2019) with gaps`, whose first year was wrong.

Unless a case says otherwise, the history is v.1-20, for 1950 to 1969, each with `1-4, suppl.1` and no
months. A *monthly* has `1-12` and `Jan-Dec` instead. With a *title change*, v.13 starts a new title.
Every case exits with 0, and rule numbers are those of NOTES.md.

### Bugs, worst first
1. **A partial volume holds just the issues that it doesn't list.** `v.12 (partial: v.12 no.1-2)`
   should leave v.12 uncertain, as `v.12 (partial: no.1-2)` does (rule 2). It holds no.3 and no.4.
   `v.10-12 (scattered issues: v.10 no.1, v.11 no.3)` holds the other ten issues, and a monthly's
   `v.10-12 (scattered issues: Jan. 1959, Mar. 1960)` the other 34. The report calls only the listed
   issues incomplete. `v.12 (incomplete: v.12 no.3 missing)` holds three issues with an empty report,
   though a named gap doesn't complete an incomplete volume.
2. **The listed gaps of an incomplete run are held.** In
   `v.1-12 with gaps; v.3 no.1, v.5 no.4, v.7 no.2 missing`, none of the three should be held (rule 1).
   v.3 no.1 and v.5 no.4 are the library's only held records, and neither is reported. Without
   `with gaps`, both are uncertain and reported as ambiguous. README.md has a like limit, but that's
   for a repeat after a list of gaps, beside a firm run.
3. **A volume that lacks a misdated issue is held in full.** In a monthly whose v.6 is 1955,
   `v.6 lacks Apr. 1956` should be reported, and shouldn't hold v.6 no.4, since either the volume or the
   year is wrong. It gives `v.6; lacking: v.7:no.4`, with an empty report. So do
   `v.6 (lacks Apr. 1956)` and `v.6 (Apr. 1956 missing)`. Written as `v.6 lacks v.6 (Apr. 1956)`, it's
   a `wrong year`, and v.6 is uncertain.
4. **A run that's held is recorded as missing.** `v.1-v.5 no.2 incomplete, lacking v.3; v.5 no.3-v.12`
   should hold v.6-12, since NOTES.md lets gaps go on past the semicolon only within the incomplete
   volumes. All 30 issues from v.5 no.3 to v.12 are missing, and the report says nothing of them. A
   monthly's `1950-June 1954 incomplete, lacking 1952; July 1954-1961` loses 90 in the same way.
5. **Some line breaks swap the holdings and the gaps.** Take a quoted cell with `v.9 missing`, a lone
   CR, and `v.1-8`. README.md makes that unreadable, as it is with LF or CR LF. It gives
   `v.9; lacking: v.1-v.8`, with an empty report. So does a vertical tab or U+2028 in place of the CR.
6. **A volume's wrong year holds back only the first item of its list.** `v.6(1956):no.1-2, no.4` should
   hold nothing, since v.6 is 1955 and the library may mean v.7. It holds v.6 no.4, and the
   `wrong year` line is about no.1-2 alone.
7. **One month in figures makes the rest of the journal missing.** `v.1-12, lacking 4/1955` should be
   unreadable, or at least not make whole volumes missing (rule 8). It gives
   `v.1-v.3; lacking: v.4-v.20`, and reports that the history has no v.21-1955. `lacking 4/55` and
   `lacking v.3/1952` lose the later volumes too.
8. **A year that's shortened to one digit jumps to the next century.** A history whose v.1-8 have the
   years `1950/1` to `1957/8` should be refused, as NOTES.md asks for two digits, or be read as 1950/51
   and so on. The register dates v.1 `1950/2001`, with no warning, and `1950-1958` holds nothing. With
   the usual history, `v.1-12, lacking v.3-4 (1952-3)` is reported for the year 2003, and leaves v.5-12
   uncertain.
9. **An open range puts the next title's holdings in doubt.** With a title change,
   `v.9-, lacking v.10; v.13-20` should hold v.13-20, since the range stops at v.12. They're uncertain,
   and reported as repeating a holding. `v.9- (incomplete)`, `uncertain: v.9-` and the misdated
   `v.9(1959)-` also leave them uncertain when a row under the later title claims them. That row is
   reported as contradicted.

### For the owner to decide
README.md or NOTES.md names or implies each of these. I tried them, and each could hurt a library.

Held, though the library may lack it:
- `v.3, v.7 missing` holds v.3, and `v.1-5, 7-12 with gaps` holds v.1-5. Neither holding is reported.
- The rows `v.1-12` and `v.5 lacks no.2; v.7 no.1` hold v.7 no.1, and don't report it. README.md's other
  two repeats do the same. So does v.11 under one binding's rows `v.10-13` and `v.11, v.12 missing`.
- If v.4 is Jan.-June 1954 and v.5 is July-Dec., `v.4-5, lacking v.5 (May-Aug. 1954)` holds May and
  June, with an empty report. Months only narrow their volume, but rule 9 promises more.
- `v.1-12 with supplements, lacking 2 supplements` lacks v.2's and holds the other eleven, with an empty
  report.
- If a new title restarts at v.1 in 1956, the old title's `1950-1961, lacking 1958` leaves 1958 held
  under the new title's `1956-1961`. The gap is reported as never published.
- So is the gap in a weekly's `v.1 no.1-v.30 no.1560, lacking 1955` and in a monthly's
  `v.6 lacks no.14`, and everything is held. A gap under a mistyped journal is reported and held too.
- `1955-04` holds v.6-20, and as a gap it lacks them. Only the years after 1969 are reported.
- If a title ends within v.2, `v.1- with supplements` and the binding `v.2 with supplements` hold the
  later title's supplement.

Lost or left in doubt:
- `v.5, no.2 missing` claims nothing, so a binding with those contents is empty, and the report has no
  line for that binding.
- `1, 2, 3 missing, 4-12` lacks v.1-3, and `v.1-5, lacking v.6, v.7-12` lacks v.6-12. Neither is reported.
- `July 1958-` leaves a bound v.9 uncertain, and the binding `Jan.-June 1960` is assigned all of 1960
  but confirms none of it. That's the open question in NOTES.md.

## 2027-01-08, second review, at 164b92b
The code is the same, so the nine bugs above stand, and these are numbered on from them. I tried about
300 handwritten cases on the built program, chiefly where the first review says little: dates beside
numbers that were never published, remarks that meet, supplements, and unusual histories. Those had
mergers, splits, a title that comes back, continuous issue numbers, volumes numbered by year, and
volumes in several rows. These found nothing:
- 200,000 random libraries on 400 shuffled histories, with numbers near 0, 1000, the years and 999,999,
  titles that change within a volume, and odd characters in names and statements. Nothing panicked,
  statements.csv gave the same records again, and no cell of the report started with `=`, `+` or `@`.
- Two runs at once into one folder, a run that's killed and run again, and the report's line numbers
  after blank rows and cells of several lines.

The histories are as above, and every case exits with 0.

### Bugs, worst first
10. **A date isn't checked at a range's end whose number was never published.** `v.1(1950)-v.21(1961)`,
    a slip for v.12, should hold nothing after 1961. NOTES.md says that an entry whose year disagrees
    with the history isn't held, and `v.1(1950)-v.20(1961)` is all uncertain. It holds all 80 issues, up
    to 1969. So does `v.1-21 (1950-1961)`, and the binding `v.10-21 (1959-1961)` confirms `v.9-` to v.20.
    In a monthly, where a library may give an issue's running number:
    - `v.1-12, lacking v.6 no.64 (Apr. 1955)-v.7 no.3 (Mar. 1956)` holds April to December 1955, which
      it lists as lacking (rules 1 and 9). Alone, `lacking v.6 no.64 (Apr. 1955)` leaves v.6 uncertain.
    - `v.1 no.1 (Jan. 1950)-v.6 no.63 (Mar. 1955)` holds those nine issues too, though it ends in March.

    Each time, the report says that the history has no such number, and nothing of the date.
11. **An issue's wrong year passes if another issue of its volume has that year.** Give each volume two
    rows, so that v.6 has no.1-2 in 1955 and no.3-4 in 1956, and v.7 has no.1-2 in 1956.
    `v.1-12, lacking v.6 no.1 (1956)` should be a `wrong year`, and hold nothing of 1956 (NOTES.md), since
    the library may mean v.7 no.1. It holds the other 47 issues, with an empty report. So does
    `lacking v.6:no.1(1956:July)`. The claim `v.6 no.1 (1956)` is held and isn't reported, though its own
    record in the register says 1955.
12. **A word for "incomplete" directly after a gap leaves the volume held.**
    `v.12 lacking no.3 (incomplete)` should lack no.3 and leave the rest uncertain, as
    `v.12 (lacking no.3) (incomplete)` does, or be unreadable. It holds no.1, no.2 and no.4, and no.3 is
    only uncertain. `v.1-12, lacking v.3 no.2 (some issues missing)` and `v.1-12 except v.3 no.2 with gaps`
    each give 47 held and none missing. The report calls just the lacking issue incomplete.
13. **A closing "missing" takes in what the library says that it has.** Each of these should keep its
    holdings, or be unreadable (rule 8). The report says nothing of the lost issues.
    - `v.12 incomplete (has no.1-2, no.3 missing)` makes no.1-3 missing. With `lacks no.3`, no.1-2 are
      held. A monthly's `1955 incomplete (has Jan.-June 1955, July 1955 missing)` lacks all seven.
    - `v.1-4, 5 (lacks no.2), 6 missing, 7-12` makes all of v.5 missing, though it lacks only no.2. So do
      `v.5 (lacks no.2), suppl.1 missing` and a monthly's `1954 (lacks Apr. 1954), 1955 missing`. By
      NOTES.md, a gap that's said to lack a part of itself is unreadable.
14. **A lacking issue after a semicolon becomes a volume that's held.** `v.5 lacks no.1; 3` should be
    unreadable, as `v.5 lacks no.1; no.3` is, or leave both readings of the 3 uncertain. It holds
    v.5 no.3 and all of v.3, with an empty report. So does a line break in place of the semicolon.
    `v.1-12, v.5 lacks no.1; 3` is reported, but doubts only v.3, and still holds v.5 no.3.
15. **A dash after a volume makes its earlier issues missing.** `v.1-12 (v.5 - no.3 missing)` should lack
    just v.5 no.3, or be unreadable (rule 8). It lacks no.1-3, with an empty report. So does
    `v.1-12; v.5 – no.3 missing`, and a binding with the contents `v.5 - no.3 missing` lacks the same three.
16. **A supplement is held though its volume is in doubt.** By NOTES.md, one that's claimed only by
    `with supplements` is uncertain if its volume is lacking, incomplete or uncertain, as it is in
    `v.12 with supplements, v.12?`. But `v.12 no.1-4 with supplements, v.12?` holds v.12's supplement,
    as its only held record. So do the two rows `v.12 no.1-4 with supplements` and `lacking v.12`.

### For the owner to decide
README.md or NOTES.md names or implies each of these, or an owner could have wanted it. I tried them.

Held, though the library may lack it:
- One or two years only have to overlap a volume's, so `v.1-12, lacking v.5-6 (1955-1956)` holds 1956's
  v.7, with an empty report. If v.6 is 1955/56, `lacking v.6 (1956/57)` likewise holds 1956/57's v.7. In
  such a journal, a volume number that's off by one isn't caught.
- A history's `5-8, suppl.1, 2` has a regular no.2, though in a statement that 2 is a supplement. A library
  that claims the volume gets a held record for that issue, with no warning.
- If title q is v.1-5, becomes r for v.6-8 and comes back under its own id, q and r are taken for two
  journals. Then q's `v.1-12, lacking v.7` leaves v.7 held under r's `v.6-8`, and the report says that
  v.6-8 were never published. The history is refused if q's later rows say that they continue r.
- In a weekly with running numbers, `v.1-60, lacking v.24 no.1,201` holds no.1201. The report says that
  the history has no no.1 and no no.201.
- `v.1-20 (v.12 except no.1 missing)` lacks no.1 and holds no.2-4, unreported. It may mean the reverse.
- A monthly's `v.1-12, lacking v.3 no.2, 7` lacks v.3 no.7 and holds v.7, unreported.

Lost or left in doubt:
- A closing remark covers a whole list, so `v.5 no.1-4, suppl.1 missing` lacks all of v.5, though
  `v.5, suppl.1 missing` is unreadable. `v.12 no.1-2, no.3 missing, no.4` holds only no.4, and a monthly's
  `Jan.-June 1955, July 1955 missing, Aug.-Dec. 1955` lacks January to July. None is reported.
- `v.1-4, v.5, suppl.1, v.6-12` has no record of v.5's four issues, and an empty report.
- With a title change, the open gap of `v.1-10, lacking v.11-` makes v.13-20 missing under the later
  title, unreported. A row that claims them there is overruled, and reported as contradicted.
- `v.1-5, 7-12 (1950-1961)`, whose years are right for the whole list, leaves v.7-12 uncertain as a
  `wrong year`.
- A title can continue only one other, so a history can't give both sides of a merger.

Slow:
- A daily of 45,000 issues with a statement row for each, as from a check-in list, takes 165 s in a
  release build. `v.1-150` gives the same register in 0.04 s.
