// Compares the whole pipeline with a plain model, on generated histories and statements. The model
// works on pairs of numbers, and shares no code with the program.
import ./consortium
import ./history
import ./register

type Volume = Int where 1 <= it <= 5
type IssueNumber = Int where 1 <= it <= 5

// What a volume published. `issues` gives each one's first and last number.
table Pattern | cell: Str   | issues: [(Int, Int)] {
  quarterly   | "1-4"       | [(1, 1), (2, 2), (3, 3), (4, 4)]
  combined    | "1, 2/3, 4" | [(1, 1), (2, 3), (4, 4)]
  skipping    | "1, 3"      | [(1, 1), (3, 3)]
  suspended   | ""          | []
}

type Place =
  | volumes(Volume, Volume)
  | issue(Volume, IssueNumber)
  | run(Volume, IssueNumber, Volume, IssueNumber)

type Says = has | lacks | incomplete
data Claim { says: Says, place: Place, is_wordy: Bool, starts_row: Bool, prefers_comma: Bool }

fn Place.ends(self) -> ((Int, Int), (Int, Int)) {
  match self {
    :volumes(a, b) => ((min(a, b), 0), (max(a, b), 99))
    :issue(volume, number) => ((volume, number), (volume, number))
    :run(a, m, b, n) => if (a, m) <= (b, n) { ((a, m), (b, n)) } else { ((b, n), (a, m)) }
  }
}

fn Claim.words(self) -> Text {
  ((a, m), (b, n)) = @place.ends()
  place = match @place {
    :volumes(_, _) => if @is_wordy { "volumes {a} to {b}" } else { "v.{a}-{b}" }
    :issue(_, _) => if @is_wordy { "{a} number {m}" } else { "v.{a}:no.{m}" }
    :run(_, _, _, _) => if @is_wordy {
      "vol. {a}, no. {m} to vol. {b}, no. {n}"
    } else {
      "{a}:{m}-{b}:{n}"
    }
  }

  match @says {
    :has => place
    :lacks => if @is_wordy { "lacking {place}" } else { "{place} missing" }
    :incomplete => if @is_wordy { "incomplete: {place}" } else { "{place} (incomplete)" }
  }
}

fn Claim.touches(self, volume: Int, issue: (Int, Int)) -> Bool {
  (from, to) = @place.ends()
  any number in issue.0..=issue.1 { from <= (volume, number) and (volume, number) <= to }
}

fn Claim.is_by_number(self) -> Bool {
  (from, to) = @place.ends()
  @says == :has and @place is not :volumes(_, _) and from.0 == to.0
}

fn Claim.is_one_issue(self) -> Bool { @place.ends().0 == @place.ends().1 }

// A claim to hold something starts a row, since one that repeats its row's holdings is ambiguous.
fn Claim.is_first_in_row(self) -> Bool { @starts_row or @says == :has }

// A short run has no caption, so after a comma it would share its remark with the entry before.
fn Claim.follows_comma(self) -> Bool {
  @prefers_comma and not @is_first_in_row() and (@is_wordy or @place is not :run(_, _, _, _))
}

data Published { volume: Int, issue: (Int, Int) }

fn Claim.issues(self, published: [Published]) -> Set<Published> {
  Set.of(published.filter(it => @touches(it.volume, it.issue)))
}

fn Claim.takes_in(self, other: Claim, published: [Published]) -> Bool {
  issues = other.issues(published)
  if not issues.is_empty() { return @issues(published).has_all(issues) }
  @place.ends().0 <= other.place.ends().0 and other.place.ends().1 <= @place.ends().1
}

// Returns the claims to hold something that may be meant as gaps in another row's run.
fn ambiguous_claims(claims: [Claim], published: [Published]) -> List<Claim> {
  var found = List<Claim>()
  for at, it in claims {
    later = claims[at + 1..]
    clause = later[..later.find_where(next => not next.follows_comma()) else later.size]
    is_before_remark = clause.any(next => not next.is_wordy and not it.takes_in(next, published))
    own = it.issues(published)
    is_in_run = claims.any(run => {
      run.says == :has and run.issues(published).has_all(own) and run.issues(published) != own
    })

    if it.says == :has and is_before_remark and is_in_run { found.push(it) }
  }

  found
}

fn model_status(
  claims: [Claim],
  ambiguous: [Claim],
  volume: Int,
  pattern: Pattern,
  issue: (Int, Int),
) -> Str? {
  about = claims.filter(it => it.touches(volume, issue))
  if about.is_empty() { return none }
  if about.any(it => it.says == :lacks) { return "missing" }
  if ambiguous.any(it => it.touches(volume, issue)) { return "uncertain" }
  if not about.any(it => it.says == :incomplete) { return "held" }
  if about.any(it => it.says == :incomplete and it.is_one_issue()) { return "uncertain" }
  if not about.any(it => it.is_by_number()) { return "uncertain" }

  // It's named, which is believed so long as the volume's gap can be somewhere else.
  has_room_for_gap = pattern.issues.any(other => {
    others = claims.filter(it => it.touches(volume, other))
    others.any(it => it.says == :incomplete and not it.is_one_issue())
      and (others.any(it => it.says == :lacks or it.says == :incomplete and it.is_one_issue())
        or ambiguous.any(it => it.touches(volume, other))
        or not others.any(it => it.is_by_number()))
  })

  if has_room_for_gap { "held" } else { "uncertain" }
}

fn statement_rows(claims: [Claim]) -> Text {
  var rows = List<Text>()
  for it in claims {
    if rows.is_empty() or it.is_first_in_row() {
      rows.push(it.words())
    } else {
      rows[rows.size - 1] += if it.follows_comma() { ", {it.words()}" } else { "; {it.words()}" }
    }
  }

  "library,journal,statement\n" + rows.map(row => "Ash,A,\"{row}\"\n").join("")
}

// Returns the register and the normalized statements.
fn run_pipeline(history_file: Str, statements_file: Str) -> (Text, Text) {
  known = history.read_history(history_file)
  var written = List<u8>()
  outcome = register.write(
    known,
    consortium.read_statements(known, statements_file),
    bytes => written.extend(bytes),
  )
  expect outcome.skipped_rows() == 0
  (written.into_text() else panic("the register is text"), outcome.statements_file)
}

test "the register matches the model, and so does that of the normalized statements" (
  later: [Pattern; 4],
  renamed_after: Volume,
  claims: List<Claim>,
) {
  var patterns: List<Pattern> = [:combined], published = List<Published>()
  patterns.extend(later)
  for at, pattern in patterns {
    for issue in pattern.issues { published.push(Published { volume: at + 1, issue }) }
  }

  ambiguous = ambiguous_claims(claims, published)
  var history_file = "journal,title,continues,volume,year,issues\n"
  var expected = "library,journal,title,volume,kind,number,year,status,binding\n"
  for volume in 1..=5 {
    pattern = patterns[volume - 1]
    if pattern == :suspended { continue }
    (title, former) = if volume <= renamed_after { ("A,Soil", "") } else { ("B,Earth", "A") }
    history_file += "{title},{former},{volume},195{volume},\"{pattern.cell}\"\n"
    for issue in pattern.issues {
      status = model_status(claims, ambiguous, volume, pattern, issue) else continue
      number = if issue.0 == issue.1 { "{issue.0}" } else { "{issue.0}/{issue.1}" }
      expected += "Ash,{title},{volume},issue,{number},195{volume},{status},\n"
    }
  }

  (written, normalized) = run_pipeline(history_file, statement_rows(claims))
  expect written == expected
  expect run_pipeline(history_file, normalized) == (expected, normalized)
}
