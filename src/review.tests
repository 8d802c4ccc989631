import ./history
import ./samples { soil, stated }

fn findings(text: Str) -> List<Text> {
  findings_in(soil(), stated(text)).map(it => "{it.concern.label} | {it.words} | {it.detail}")
}

expect findings("v.1-3 with supplements, lacking v.2:no.2/3; v.5/6") == []

test "vague claims are reported" {
  expect findings("v.1 incomplete, v.2?") == [
    "incomplete | v.1 | The gaps aren't given, so issues that aren't listed by number are uncertain.",
    "uncertain | v.2 | The library isn't sure of these issues.",
  ]
  expect findings("v.7:no.1-") == [
    "open range | v.7:no.1- | The range has no end, so what follows its start is uncertain unless a binding confirms it.",
  ]
}

test "issues that were never published are reported, whether claimed or lacked" {
  expect findings("v.1-4, lacking v.1:no.7") == [
    "never published | v.1-4 | The history has no v.4.",
    "never published | v.1:no.7 | The history has no v.1:no.7.",
  ]
}

test "half of a combined issue or volume is reported" {
  expect findings("v.2:no.1-2")
    == ["part of a combined issue | v.2:no.1-2 | This was taken to cover the whole of v.2:no.2/3."]
  expect findings("lacking v.6")
    == ["part of a combined issue | v.6 | This was taken to cover the whole of v.5/6."]
}

expect findings("v.7-8")
  == ["other title | v.7-8 | Some or all of this is recorded under B (Earth)."]

test "each doubt is reported" {
  expect findings("v.1 (1990)")
    == ["wrong year | v.1 (1990) | In the history, this volume isn't dated 1990."]
  expect findings("v.1:no.2/3") == [
    "never published | v.1:no.2/3 | These numbers weren't published together. The history has v.1:no.2.",
  ]
  expect findings("lacking v.5:no.2-v.6:no.1")
    == ["ambiguous | v.5:no.2-v.6:no.1 | Both ends are in v.5/6, where this range runs backward."]
  expect findings("lacking v.5:no.2-v.6") == [
    "ambiguous | v.5:no.2-v.6 | This may take in more of v.5/6, which is one volume. Write all of its numbers.",
  ]
  expect findings("1 no.1, 3")
    == ["ambiguous | 3 | This could be a volume or an issue. Write v. or no. before it."]
  expect findings("v.1-3, lacking v.1; v.3") == [
    "ambiguous | v.3 | This repeats a holding, so it may be meant as a gap. Write 'lacking' before it, or leave it out.",
  ]
  expect findings("v.1-2, lacking v.1, v.3") == [
    "ambiguous | v.3 | This gap is outside the holdings. If it's held, write a semicolon before it.",
  ]
}

fn has_wrong_year(text: Str) -> Bool {
  slow = history.read_history("""
    journal,title,continues,volume,year,issues
    A,Slow,,1,1949/50,1
    A,,,2,1951-1953,1
    A,,,3,1953/54,1
    """)
  findings_in(slow.journals[0], stated(text)).any(it => it.concern == :wrong_year)
}

test has_wrong_year {
  "v.1-3 (1949-1954)" => false
  "v.1-3 (1950-1953)" => false
  "v.1-2 (1951-1953)" => false
  "v.1-3 (1951-1953)" => true
  "v.1-9 (1949-1960)" => false
  "v.1-9 (1948-1960)" => true
}

test "a repeated holding is settled by either thing that the report advises" {
  expect findings("v.1-3, lacking v.1; v.3")[0]
    .ends_with("Write 'lacking' before it, or leave it out.")
  expect findings(each("v.1-3, lacking v.1; lacking v.3", "v.1-3, lacking v.1")) == []
}
