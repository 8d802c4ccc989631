// Sample histories, and a way to take a library's inventory of them, for other modules' tests.
import ./consortium
import ./history { Journal }
import ./inventory { Inventory }
import ./reading { Statement }

// v.2 has a combined issue and two supplements, v.3 skips no.2, v.4 never appeared, v.5/6 is a
// combined volume, and the title changes in the middle of v.7.
pub const soil_history = """
  journal,title,continues,volume,year,issues
  A,Soil,,1,1950,"1-3, suppl.1"
  A,,,2,1951,"1, 2/3, 4, suppl.1-2"
  A,,,3,1952,"1, 3"
  A,,,5/6,1954/55,1-2
  A,,,7,1956,1
  B,Earth,A,7,1956,2
  B,,,8,1957,1-2
  """

pub fn soil() -> Journal { history.read_history(soil_history).journals[0] }

// Returns a statement that's filed under the first title of a journal with no wide combinations.
pub fn stated(text: Str) -> Statement { Statement([], 0, text) }

// The journal q, from v.1 (1950) to v.12 (1961). Every volume has these issues and months.
pub fn quarterly_history(issues: Str = "1-4", months: Str = "") -> Text {
  (column, cell): (Str, Text) = if months.is_empty() {
    ("", "")
  } else {
    (",months", ",\"{months}\"")
  }

  var text = "journal,title,continues,volume,year,issues{column}\n"
  for volume in 1..=12 {
    text += "q,Quarterly,,{volume},{1949 + volume},\"{issues}\"{cell}\n"
  }

  text
}

// Issues for dates to cover. q is that quarterly, with a supplement to v.10, and t has three
// volumes from 1950/51. m is a monthly of 1955, with a combined no.7/8, and of 1956, which never
// has months. h has two volumes a year from 1950, and w has two issues a month.
pub fn dated_history(has_months: Bool) -> Text {
  var rows = List<(Text, Text)>()
  for volume in 1..=12 {
    issues = if volume == 10 { "1-4, suppl.1" } else { "1-4" }
    rows.push(("q,Quarterly,,{volume},{1949 + volume},\"{issues}\"", "Jan, Apr, Jul, Oct"))
  }

  for volume in 1..=3 {
    rows.push(("t,Terms,,{volume},{1949 + volume}/{50 + volume},1-4", "Oct, Jan, Apr, Jul"))
  }

  rows.push(("m,Monthly,,1,1955,\"1-6, 7/8, 9-12\"", "Jan-Jun, Jul/Aug, Sep-Dec"))
  rows.push(("m,Monthly,,2,1956,1-12", ""))
  for volume in 1..=4 {
    months = if volume % 2 == 1 { "Jan, Apr" } else { "Jul, Oct" }
    rows.push(("h,Halves,,{volume},{1950 + (volume - 1) / 2},1-2", months))
  }

  rows.push(("w,Fortnightly,,1,1950,1-4", "Jan, Jan, Feb, Feb"))
  if not has_months {
    return "journal,title,continues,volume,year,issues\n" + rows.map(row => "{row.0}\n").join("")
  }

  "journal,title,continues,volume,year,issues,months\n"
    + rows.map(row => "{row.0},\"{row.1}\"\n").join("")
}

// Takes one library's inventory of the journal `id`. `rows` are its statements, and `contents` are
// the rows of its one binding.
pub fn inventory_of(history_file: Str, id: Str, rows: [Str], contents: [Str] = []) -> Inventory {
  known = history.read_history(history_file)
  statements = rows.map(row => "Ash,{id},\"{row}\"\n").join("")
  bindings = contents.map(row => "Ash,{id},1,\"{row}\"\n").join("")
  var members = consortium.read_statements(known, "library,journal,statement\n{statements}")
  members.read_bindings(known, "library,journal,binding,contents\n{bindings}")
  position = known.find(id) else panic("the history has this journal")
  inventory.take_inventory(known.journals[position.journal], members.holdings.values()[0])
}
