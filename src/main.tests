// Tests the command itself: its files, its exit codes and how it saves.
import server/scenarios {
  CommandResult, check_all_or_nothing, check_concurrent, read_file, run_command, write_file,
}
import ./machine { command, concerns, rows_of, run_with_bindings, with_quarterly, with_statements }
import ./samples { quarterly_history }

// What a run writes

test "the README's example gives the files that it shows, and can't be run twice" with scenarios {
  statements =
    "Ashford,soil,\"volumes 1 to 5, lacking 2 number 3\"\nElmwood,land,v.5 incomplete; v.6 no.1-5\n"
  with_statements(statements, () => {
    write_file(
      "history.csv",
      """
        journal,title,continues,volume,year,issues
        soil,Soil Notes,,1,1941,1-4
        soil,,,2,1942,"1, 2/3, 4, suppl.1"
        soil,,,3/4,1943/44,1-2
        land,Land Research,soil,5,1946,1-4
        land,,,6,1947,1-4
        """,
    )
    write_file(
      "bindings.csv",
      "library,journal,binding,contents\nAshford,soil,31001,v.1-2\nAshford,soil,31002,v.3/4\n",
    )
    expect run_command("{command} --bindings bindings.csv") == CommandResult {
      exit_code: 0,
      stdout: "Issues: 16 held, 4 uncertain, 1 missing. Lines in the report: 4.\n",
    }

    records = rows_of("register.csv")
    expect [4, 5, 9, 13].map(at => records[at]) == [
      "Ashford,soil,Soil Notes,2,issue,1,1942,held,31001",
      "Ashford,soil,Soil Notes,2,issue,2/3,1942,missing,",
      "Ashford,land,Land Research,5,issue,1,1946,held,",
      "Elmwood,land,Land Research,5,issue,1,1946,uncertain,",
    ]
    expect rows_of("statements.csv") == [
      `Ashford,soil,"v.1, v.2:no.1, v.2:no.4, v.3/4; lacking: v.2:no.2/3"`,
      "Ashford,land,v.5",
      "Elmwood,land,v.6; uncertain: v.5",
    ]
    expect rows_of("report.csv") == [
      "Ashford,soil,statements,2,other title,volumes 1 to 5,Some or all of this is recorded under land (Land Research).",
      "Ashford,soil,statements,2,part of a combined issue,2 number 3,This was taken to cover the whole of v.2:no.2/3.",
      `Elmwood,land,statements,3,incomplete,v.5,"The gaps aren't given, so issues that aren't listed by number are uncertain."`,
      "Elmwood,land,statements,3,never published,v.6 no.1-5,The history has no v.6:no.5.",
    ]
    expect run_command(command) == CommandResult {
      exit_code: 3,
      stderr: "holdings: couldn't create out: it already exists\n",
    }
  })
}

test "the register has each library's issues, under the titles they were published with"
    with scenarios {
  with_statements("Ash,A,\"v.2, lacking no.3\"\nElm,A,v.7 incomplete\nAsh,B,v.1 suppl.1\n", () => {
    expect run_command(command).exit_code == 0
    expect read_file("out/register.csv") == """
      library,journal,title,volume,kind,number,year,status,binding
      Ash,A,Soil,1,supplement,1,1950,held,
      Ash,A,Soil,2,issue,1,1951,held,
      Ash,A,Soil,2,issue,2/3,1951,missing,
      Ash,A,Soil,2,issue,4,1951,held,
      Elm,A,Soil,7,issue,1,1956,uncertain,
      Elm,B,Earth,7,issue,2,1956,uncertain,

      """
  })
}

test "expanding the normalized statements gives the same register" with scenarios {
  with_statements(
    "Ash,A,\"1 to 9, lacking 2 number 3\"\nAsh,B,v.8 incomplete\nElm,B,v.2 suppl.2\n",
    () => {
      expect run_command(command).exit_code == 0
      expect rows_of("statements.csv") == [
        `Ash,A,"v.1, v.2:no.1, v.2:no.4, v.3, v.5/6, v.7:no.1; lacking: v.2:no.2/3"`,
        "Ash,B,v.7:no.2; uncertain: v.8",
        "Elm,A,v.2:suppl.2",
      ]
      expect run_command("history.csv out/statements.csv again").exit_code == 0
      expect read_file("again/register.csv") == read_file("out/register.csv")
      expect read_file("again/statements.csv") == read_file("out/statements.csv")
    },
  )
}

test "bound volumes are listed, and each issue names its binding" with scenarios {
  with_statements("Ash,A,\"v.1, lacking no.2; v.3 incomplete; v.5/6\"\nElm,A,v.3\n", () => {
    expect run_with_bindings("Ash,A,301,v.1\nAsh,A,302,v.5/6:no.1\nAsh,A,301,v.3\n") == 0
    expect rows_of("register.csv") == [
      "Ash,A,Soil,1,issue,1,1950,held,301",
      "Ash,A,Soil,1,issue,2,1950,missing,",
      "Ash,A,Soil,1,issue,3,1950,held,301",
      "Ash,A,Soil,3,issue,1,1952,uncertain,301",
      "Ash,A,Soil,3,issue,3,1952,uncertain,301",
      "Ash,A,Soil,5/6,issue,1,1954/1955,held,302",
      "Ash,A,Soil,5/6,issue,2,1954/1955,held,",
      "Elm,A,Soil,3,issue,1,1952,held,",
      "Elm,A,Soil,3,issue,3,1952,held,",
    ]
    expect rows_of("volumes.csv")
      == [`Ash,A,301,"v.1:no.1, v.1:no.3; uncertain: v.3",2,2`, "Ash,A,302,v.5/6:no.1,1,0"]
  })
}

test "one library's rows are checked against each other, and not against another library's"
    with scenarios {
  with_statements("Ash,A,v.1\nAsh,A,lacking v.1:no.2\nElm,A,v.1\nElm,A,v.1-2\n", () => {
    expect run_command(command).stdout
      == "Issues: 8 held, 0 uncertain, 1 missing. Lines in the report: 1.\n"
    expect rows_of("report.csv")
      == [`Ash,A,statements,2,contradicted,v.1,Other rows overrule this one (lacking: v.1:no.2).`]
  })
}

test "a statement follows a title change in either direction, unless the numbering restarts"
    with scenarios {
  with_statements("Ash,a,v.1-4\nBirch,b,\"v.1-4, lacking v.1 no.2\"\nCedar,c,v.1-4\n", () => {
    write_file(
      "history.csv",
      """
        journal,title,continues,volume,year,issues
        a,Soil,,1,1950,1-4
        a,,,2,1951,1-4
        b,Land,a,3,1952,1-4
        b,,,4,1953,1-4
        c,Earth,b,1,1954,1-4
        c,,,2,1955,1-4
        """,
    )
    expect run_command(command) == CommandResult {
      exit_code: 0,
      stdout: "Issues: 39 held, 0 uncertain, 1 missing. Lines in the report: 4.\n",
    }

    expect concerns() == ["other title", "other title", "other title", "never published"]
  })
}

// Input that can't be used

test "rows that can't be used are reported, and the rest is still written" with scenarios {
  with_statements("Ash,A,v.1 damp\n=Elm,Z,v.1\nOak,B,v.8\n", () => {
    expect run_command(command) == CommandResult {
      exit_code: 1,
      stdout: "Issues: 2 held, 0 uncertain, 0 missing. Lines in the report: 2.\n",
      stderr: "holdings: 2 rows couldn't be used: see report.csv\n",
    }

    expect rows_of("report.csv") == [
      "Ash,A,statements,2,unreadable,v.1 damp,At 'damp': unknown word or sign. None of this journal is recorded as held until that's mended.",
      `"'=Elm","Z","statements","3","unknown journal","v.1","The history has no such journal, so this row was left out."`,
    ]
  })
}

test "a gap under an unknown journal is left out, and the exit code is 1" with scenarios {
  with_statements("Ash,q,v.1-2\nAsh,z,lacking v.1\n", () => {
    write_file("history.csv", quarterly_history())
    expect run_command(command) == CommandResult {
      exit_code: 1,
      stdout: "Issues: 8 held, 0 uncertain, 0 missing. Lines in the report: 1.\n",
      stderr: "holdings: 1 row couldn't be used: see report.csv\n",
    }
  })
}

test "a binding that can't be read, or has no id, is not passed over" with scenarios {
  with_statements("Ash,A,v.1\n", () => {
    expect run_with_bindings("Ash,A,,v.1\n") == 2
    expect run_with_bindings("Ash,A,1,v.1 lakcing no.2\n") == 1
    expect rows_of("statements.csv") == ["Ash,A,uncertain: v.1"]
  })
}

test "a bad file stops the run before anything is written" with scenarios {
  with_statements(",A,v.1\n", () => {
    expect run_command(command) == CommandResult {
      exit_code: 2,
      stderr: "holdings: statements.csv, line 2: the library is blank\n",
    }

    expect run_command("nowhere.csv statements.csv out")
      == CommandResult { exit_code: 2, stderr: "holdings: nowhere.csv: no such file or folder\n" }
    expect read_file("out/register.csv") is none
  })
}

test "a file with an extra column or overlapping issues is bad, and nothing is written"
    with scenarios {
  (name, text, message) = each(
    (
      "statements.csv",
      "library,journal,statement,gaps\nAsh,q,v.1-12,v.3\n",
      "line 1: the columns must be library, journal, statement",
    ),
    (
      "history.csv",
      "journal,title,continues,volume,year,issues\nq,Quarterly,,1,1950,\"1-4, 2/3\"\n",
      "line 2: v.1:no.2/3 overlaps v.1:no.2 on line 2",
    ),
  )
  with_quarterly(["v.1"], () => {
    write_file(name, text)
    expect run_command(command)
      == CommandResult { exit_code: 2, stderr: "holdings: {name}, {message}\n" }
    for output in ["register", "volumes", "statements", "report"] {
      expect read_file("out/{output}.csv") is none
    }
  })
}

test "a history with too few months is a bad file" with scenarios {
  with_statements("Ash,q,v.1\n", () => {
    write_file(
      "history.csv",
      """
        journal,title,continues,volume,year,issues,months
        q,Quarterly,,1,1950,1-4,"Jan, Apr, Jul"
        """,
    )
    expect run_command(command) == CommandResult {
      exit_code: 2,
      stderr: "holdings: history.csv, line 2: the months date 3 issues, but the row has 4\n",
    }
  })
}

test "a second bindings file is refused, so that the first one's gaps aren't lost" with scenarios {
  with_statements("Ash,A,v.1\n", () => {
    write_file("first.csv", "library,journal,binding,contents\nAsh,A,1,v.1 lacks no.2\n")
    write_file("second.csv", "library,journal,binding,contents\n")
    expect run_command("{command} --bindings first.csv --bindings second.csv").exit_code == 2
    expect read_file("out/register.csv") is none
  })
}

// Saving

test "an earlier register is never overwritten" with scenarios {
  with_statements("Ash,B,v.8\n", () => {
    expect run_command(command).exit_code == 0
    write_file("statements.csv", "library,journal,statement\n")
    expect run_command(command) == CommandResult {
      exit_code: 3,
      stderr: "holdings: couldn't create out: it already exists\n",
    }

    expect rows_of("register.csv").size == 2
  })
}

test "whatever fails, all of the files are written or none" with scenarios {
  with_statements("Ash,B,v.8\n", () => check_all_or_nothing(command))
}

test "of two runs into one folder, only one writes it" with scenarios {
  with_statements("Ash,B,v.8\n", () => {
    write_file("other.csv", "library,journal,statement\nElm,A,v.1 incomplete\n")
    check_concurrent(command, "history.csv other.csv out", busy: ["busy"])
  })
}
