// A synonym that's read as another kind of word could turn a gap into a holding.
fn meaning(spelling: Str) -> Word? {
  if split(spelling) is [only, _] { only.word } else { none }
}

expect meaning(each("lacking", "lacks", "missing", "wanting", "wants", "LACKING"))
  == :remark(:missing)

expect meaning("except") == :except

expect meaning(
  each(
    "incomplete",
    "inc",
    "partial",
    "scattered",
    "with gaps",
    "some issues missing",
    "lacking some issues",
    "scattered issues",
  )
) == :remark(:incomplete)

expect meaning(each("uncertain", "unverified", "?")) == :remark(:uncertain)
expect meaning(each("has", "holds")) == :has
expect meaning("with supplements") == :with_supplements
expect meaning(each("v.", "vol", "vols.", "volume", "volumes")) == :volume

expect meaning(each("n.", "no", "nos.", "number", "numbers", "issue", "issues", "#"))
  == :caption(:regular)

expect meaning(each("supp", "suppl.", "suppls.", "supplement", "supplements"))
  == :caption(:supplement)

expect meaning(each("-", "–", "to", "through")) == :dash
expect meaning(each("and", "&")) == :also
expect meaning(each(";", ".", "\n")) == :semicolon

expect meaning(each("Jan", "jan.", "JANUARY", "January.")) == :month(0)
expect meaning(each("May", "may.")) == :month(4)
expect meaning(each("Sep", "Sept.", "September")) == :month(8)
expect meaning(each("spring", "Summer", "fall", "autumn", "winter")) == :season
expect split(each("Ju", "Janu", "Septe", "Mayo")) fails Unreadable { .. }
