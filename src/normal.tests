import random
import ./review
import ./samples { soil, stated }

fn normalized(text: Str) -> List<Text> {
  normalize(soil(), holding.settle(soil(), [stated(text)])).map(it => it.text)
}

test "whole volumes are joined, up to a volume that never appeared or a change of title" {
  expect normalized("volumes 1 to 40") == ["v.1-v.3, v.5/6, v.7:no.1", "v.7:no.2, v.8"]
  expect normalized("v.9") == []
}

test "held, uncertain and missing issues are listed apart" {
  expect normalized("v.1-3 with supplements, lacking 2 no.4; v.3 incomplete")
    == ["v.1, v.2:no.1-no.2/3, v.1:suppl.1, v.2:suppl.1-suppl.2; uncertain: v.3; lacking: v.2:no.4"]
  expect normalized("lacking 5") == ["lacking: v.5/6"]
}

test "numbers that look like years read back" {
  journal = history.read_history(
    "journal,title,continues,volume,year,issues\nA,Soil,,1,1950,900-1700\n"
  ).journals[0]
  statuses = holding.settle(journal, [stated("v.1:no.950-no.1600")])
  expect normalize(journal, statuses).map(it => it.text) == ["v.1:no.950-no.1600"]
}

test "any holdings read back exactly, and raise no new concern" {
  journal = soil()
  choices: List<Status?> = [none, :held, :uncertain, :missing]
  var generator = random.new(each(0..300))

  // A status tends to repeat, so that whole volumes and long runs are common.
  var statuses = List<Status?>(), status: Status? = :held
  for _ in journal.issues {
    if generator.below(3) == 0 { status = choices[generator.below(4)] }
    statuses.push(status)
  }

  statements = normalize(journal, statuses)
  expect holding.settle(journal, statements.map(it => Statement(journal.issues, it.title, it.text)))
    == statuses
  for it in statements {
    expect review.findings_in(journal, it).all(finding => finding.concern == :uncertain)
  }
}
