// These tests run the real main on a simulated machine.
import server/scenarios {
  CommandResult, check_all_or_nothing, check_concurrent, read_file, run_command, write_file,
}
import ./samples { soil_history }

const command = "history.csv statements.csv out"

// Runs a test's commands on a machine that has the sample history and these statements.
fn with_statements(rows: Str, scene: fn()) {
  statements = "library,journal,statement\n{rows}"
  scenarios.run(
    main,
    autostart: false,
    files: [("history.csv", soil_history), ("statements.csv", statements)],
    scene,
  )
}

// Returns the lines of an output file, without its header.
fn rows_of(name: Str) -> List<Text> {
  text = read_file("out/{name}") else panic("{name} wasn't written")
  text.lines()[1..].map(line => copy line)
}

test "the register has each library's issues, under the titles they were published with"
    with scenarios {
  with_statements("Ash,A,\"v.2, lacking no.3\"\nElm,A,v.7 incomplete\nAsh,B,v.1 suppl.1\n", () => {
    expect run_command(command).exit_code == 0
    expect read_file("out/register.csv") == """
      library,journal,title,volume,kind,number,year,status
      Ash,A,Soil,1,supplement,1,1950,held
      Ash,A,Soil,2,issue,1,1951,held
      Ash,A,Soil,2,issue,2/3,1951,missing
      Ash,A,Soil,2,issue,4,1951,held
      Elm,A,Soil,7,issue,1,1956,uncertain
      Elm,B,Earth,7,issue,2,1956,uncertain

      """
  })
}

test "expanding the normalized statements gives the same register" with scenarios {
  with_statements(
    "Ash,A,\"1 to 9, lacking 2 number 3\"\nAsh,B,v.8 incomplete\nElm,B,v.2 suppl.2\n",
    () => {
      expect run_command(command).exit_code == 0
      expect rows_of("statements.csv") == [
        `Ash,A,"v.1, v.2:no.1, v.2:no.4, v.3, v.5/6, v.7:no.1; lacking: v.2:no.2/3"`,
        "Ash,B,v.7:no.2; uncertain: v.8",
        "Elm,A,v.2:suppl.2",
      ]
      expect run_command("history.csv out/statements.csv again").exit_code == 0
      expect read_file("again/register.csv") == read_file("out/register.csv")
      expect read_file("again/statements.csv") == read_file("out/statements.csv")
    },
  )
}

test "rows that can't be used are reported, and the rest is still written" with scenarios {
  with_statements("Ash,A,v.1 damp\n=Elm,Z,v.1\nOak,B,v.8\n", () => {
    expect run_command(command) == CommandResult {
      exit_code: 1,
      stdout: "Issues: 2 held, 0 uncertain, 0 missing. Lines in the report: 2.\n",
      stderr: "holdings: 2 rows couldn't be used: see report.csv\n",
    }

    expect rows_of("report.csv") == [
      "Ash,A,statements,2,unreadable,v.1 damp,At 'damp': unknown word or sign. None of this journal is recorded as held until that's mended.",
      `"'=Elm","Z","statements","3","unknown journal","v.1","The history has no such journal, so this row was left out."`,
    ]
  })
}

test "a bad file stops the run before anything is written" with scenarios {
  with_statements(",A,v.1\n", () => {
    expect run_command(command) == CommandResult {
      exit_code: 2,
      stderr: "holdings: statements.csv, line 2: the library is blank\n",
    }

    expect run_command("nowhere.csv statements.csv out")
      == CommandResult { exit_code: 2, stderr: "holdings: nowhere.csv: no such file or folder\n" }
    expect read_file("out/register.csv") is none
  })
}

test "an earlier register is never overwritten" with scenarios {
  with_statements("Ash,B,v.8\n", () => {
    expect run_command(command).exit_code == 0
    write_file("statements.csv", "library,journal,statement\n")
    expect run_command(command) == CommandResult {
      exit_code: 3,
      stderr: "holdings: couldn't create out: it already exists\n",
    }

    expect rows_of("register.csv").size == 2
  })
}

test "whatever fails, all of the files are written or none" with scenarios {
  with_statements("Ash,B,v.8\n", () => check_all_or_nothing(command))
}

test "of two runs into one folder, only one writes it" with scenarios {
  with_statements("Ash,B,v.8\n", () => {
    write_file("other.csv", "library,journal,statement\nElm,A,v.1 incomplete\n")
    check_concurrent(command, "history.csv other.csv out", busy: ["busy"])
  })
}
