import ./samples { soil }
import ./statement

fn absent(text: Str) -> List<Text> { never_published(soil(), statement.parse(text)[0]) }

expect absent(each("v.1-3", "v.5-8", "v.2:no.1-4", "v.2:no.3", "v.1 suppl.", "v.7-")) == []
expect absent("v.0-40") == ["v.0", "v.4", "v.9-40"]
expect absent("lacking v.4:no.1") == ["v.4"]
expect absent("v.3:no.1-6") == ["v.3:no.2", "v.3:no.4-6"]
expect absent("v.1:no.4-v.2:no.5") == ["v.1:no.4", "v.2:no.5"]
expect absent("v.2:suppl.1-3") == ["v.2:suppl.3"]
expect absent("v.3 suppl.") == ["v.3:suppl."]

type Small = Int where 0 <= it <= 12

fn span_from(ends: (Small, Small)) -> Span {
  Span { first: min(ends.0, ends.1), last: max(ends.0, ends.1) }
}

test "the holes are exactly the wanted numbers that weren't published" (
  ends: (Small, Small),
  others: List<(Small, Small)>,
) {
  wanted = span_from(ends)
  published = others.map(it => span_from(it)).sorted_by(span => span.first)
  found = holes(wanted, published)
  for number in 0..=13 {
    is_hole = wanted.has(number) and not published.any(span => span.has(number))
    expect found.count(hole => hole.has(number)) == if is_hole { 1 } else { 0 }
  }
}

test "a volume that has only a supplement was published just as that" {
  journal = history.read_history(
    "journal,title,continues,volume,year,issues\nA,Soil,,1,1950,suppl.1\n"
  ).journals[0]
  expect never_published(journal, statement.parse("v.1 suppl.1")[0]) == []
  expect never_published(journal, statement.parse("v.1")[0]) == ["v.1"]
}
