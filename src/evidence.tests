fn status_given(issue: Issue, evidence: [Evidence]) -> Status? {
  status_of(issue, evidence.map(it => Mark { evidence: it, range: Range.of_issues(issue, issue) }))
}

test "evidence is weighed" (issue: Issue) {
  expect status_given(issue, [:covered]) == :held
  expect status_given(issue, [:missing, :named]) == :missing
  expect status_given(issue, [:covered, :incomplete]) == :uncertain
  expect status_given(issue, [:named, :incomplete]) == :held
  expect status_given(issue, [:named, :doubted]) == :uncertain
  expect status_given(issue, [:possible]) == :uncertain
  expect status_given(issue, [:doubted]) is none
}
