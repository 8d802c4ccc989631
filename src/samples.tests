// A small journal with a bit of everything, for other modules' tests.
import ./history { Journal }
import ./holding { Statement }

// v.2 has a combined issue and two supplements, v.3 skips no.2, v.4 never appeared, v.5/6 is a
// combined volume, and the title changes in the middle of v.7.
pub const soil_history = """
  journal,title,continues,volume,year,issues
  A,Soil,,1,1950,"1-3, suppl.1"
  A,,,2,1951,"1, 2/3, 4, suppl.1-2"
  A,,,3,1952,"1, 3"
  A,,,5/6,1954/55,1-2
  A,,,7,1956,1
  B,Earth,A,7,1956,2
  B,,,8,1957,1-2
  """

pub fn soil() -> Journal { history.read_history(soil_history).journals[0] }

// Returns a statement that's filed under the journal's first title.
pub fn stated(text: Str) -> Statement { Statement(0, text) }

// The journal q, from v.1 (1950) to v.12 (1961). Every volume has these issues.
pub fn quarterly_history(issues: Str = "1-4") -> Text {
  var text = "journal,title,continues,volume,year,issues\n"
  for volume in 1..=12 {
    text += "q,Quarterly,,{volume},{1949 + volume},\"{issues}\"\n"
  }

  text
}
