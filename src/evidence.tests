fn status_given(issue: Issue, evidence: [Evidence], is_bound: Bool = false) -> Status? {
  marks = evidence.map(it => Mark { evidence: it, range: Range.of_issue(issue) })
  status_of(issue, marks, is_bound)
}

test "evidence is weighed" (issue: Issue) {
  expect status_given(issue, [:covered]) == :held
  expect status_given(issue, [:missing, :named]) == :missing
  expect status_given(issue, [:covered, :incomplete]) == :uncertain
  expect status_given(issue, [:named, :incomplete]) == :held
  expect status_given(issue, [:named, :doubted]) == :uncertain
  expect status_given(issue, [:possible]) == :uncertain
  expect status_given(issue, [:doubted]) is none
}

test "being bound only counts in an open range" (issue: Issue) {
  expect status_given(issue, [:possible, :subscribed]) == :uncertain
  expect status_given(issue, [:possible, :subscribed], is_bound: true) == :held
  expect status_given(issue, [:possible], is_bound: true) == :uncertain
  expect status_given(issue, [], is_bound: true) is none
}
