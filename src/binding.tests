import ./samples { soil, stated }

// Each binding is named by a letter, from "a" on.
fn shelve(text: Str, contents: [Str]) -> Shelf {
  origin = Origin { library: "Ash", journal: "A", file: :bindings, line: 2 }
  bindings = List.filled_by(contents.size, at => {
    Binding { id: "abc"[at..at + 1], origin, contents: [stated(contents[at])] }
  })

  assign(soil(), holding.settle(soil(), [stated(text)]), bindings)
}

fn Shelf.issues_of(self, position: Size) -> Text {
  normal.list_issues(soil(), at => @binding_of[at] == position)
}

fn Shelf.details(self) -> List<Text> { @notes.map(it => "{it.finding.words}: {it.finding.detail}") }

test "a binding may have several volumes, or part of one, but never a missing issue" {
  shelf = shelve("v.1-3 with supplements, lacking v.1:no.2; v.3 incomplete", [
    "v.1-v.2:no.1",
    "v.2:no.2/3-v.3, v.2 suppl.1",
  ])
  expect shelf.issues_of(0) == "v.1:no.1, v.1:no.3, v.2:no.1"
  expect shelf.issues_of(1) == "v.2:no.2/3-no.4, v.3, v.2:suppl.1"
  expect shelf.details() == []
}

test "a combined issue that two bindings would share goes in neither" {
  shelf = shelve("v.2", ["v.2:no.1-2", "v.2:no.3-4"])
  expect (shelf.issues_of(0), shelf.issues_of(1)) == ("v.2:no.1", "v.2:no.4")
  expect shelf.details() == [
    "a: Another binding also has v.2:no.2/3, so neither is given in the register.",
    "b: Another binding also has v.2:no.2/3, so neither is given in the register.",
  ]
}

test "a binding that the statements don't account for is reported" {
  shelf = shelve("v.1-2, lacking v.2", ["v.2", "v.3"])
  expect shelf.binding_of.all(it => it is none)
  expect shelf.details() == [
    "a: All of this binding is listed as missing.",
    "b: No statement claims v.3, so that isn't in the register.",
  ]
}
