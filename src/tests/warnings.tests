// The warnings on stores with no sales, and on missing travel times. against_model.tests also
// compares them with a slow model, in generated studies.
import merger_screen/inputs { Files }
import server/scenarios { CommandResult, run_command, write_file }
import /testing/fixtures { example_files, no_takings_at, study_of }
import ../main { find_on, with_example, with_study, write_terms }

test "the warnings come in order, count every store and name ten, and market has only its store's"
    with scenarios {
  cedar = List.filled_by(12, at => "C{at + 1},Brill,Cedar,0").join("\n")
  with_study(study_of(["A1,Ashby,Acorn,30", "B1,Ashby,Birch,30", cedar], ["C1,C1,0"]), () => {
    summary = """
      Areas flagged: 0 of 2, at a travel limit of 10 minutes.
      Stores with no sales: 12 (C1, C2, C3, C4, C5, C6, C7, C8, C9, C10).
      No travel times were given for these, so each was taken to stand alone: A1, B1.
      Other stores with no travel times: 12 (C1, C2, C3, C4, C5, C6, C7, C8, C9, C10).
      Pairs in one town with no travel time: 1 (A1 and B1).

      """
    expect run_command("study screen") == CommandResult { stdout: summary }

    heading = "town,store,owner,stores,share,rivals,hhi_before,hhi_after,change,band,flags\n"
    expect run_command("study screen --csv") == CommandResult { stdout: heading, stderr: summary }
    expect run_command("study market C1").stdout.ends_with(
      "Not flagged.\nNo travel times were given for these, so each was taken to stand alone: C1.\n"
    )
  })
}

test "a store with no sales is pointed out, since it can clear its town" with scenarios {
  with_study(no_takings_at(["B1"]), () => {
    outcome = run_command("study screen")
    expect outcome.exit_code == 1 and outcome.stdout.contains("Areas flagged: 6 of 12,")
    expect outcome.stdout.ends_with("\nStores with no sales: 1 (B1).\n")
  })
}

test "a buyer's store with no sales is pointed out, since it can pass a remedy" with scenarios {
  (stores, exit_code, ending) = each<(List<Text>, Int, Str)>(
    (["C1", "C2"], 0, "The remedy passes.\nStores with no sales: 2 (C1, C2).\n"),
    ([], 1, "The remedy fails in: Ashby.\n"),
  )

  with_study(no_takings_at(stores), () => {
    write_file("sales.csv", "store,buyer\nB1,Cedar\nB2,Newcomer\nB3,Newcomer\n")
    outcome = run_command("study check sales.csv")
    expect outcome.exit_code == exit_code and outcome.stdout.ends_with(ending)
  })
}

test "stores with no travel times are pointed out" with scenarios {
  with_example(() => {
    write_file("study/travel.csv", "from,to,minutes\nA1,C1,1\nB1,A2,20\nB2,A3,20\n")
    stdout = """
      Areas flagged: 0 of 7, at a travel limit of 10 minutes.
      No travel times were given for these, so each was taken to stand alone: B3, A4.
      Other stores with no travel times: 8 (C2, D1, C3, D2, E1, F1, E2, F2).
      Pairs in one town with no travel time: 3 (A1 and B1, A2 and B2, A3 and B3).

      """
    expect run_command("study screen") == CommandResult { stdout }
  })
}

test "every command points out stores with no travel times, since they'd look harmless"
    with scenarios {
  stores = example_files().stores + "A9,Colne,Acorn,50\nN1,Colne,Newcomer,50\n"
  with_study(Files { ..example_files(), stores }, () => {
    write_file("sales.csv", "store,buyer\nB3,Newcomer\n")
    pairs = "Pairs in one town with no travel time"
    (command, names, rest) = each<(Str, Str, Text)>(
      ("market A9", "A9", ""),
      (
        "sensitivity 5",
        "A9",
        "Other stores with no travel times: 1 (N1).\n{pairs}: 1 (B3 and A9).\n",
      ),
      ("check sales.csv", "A9, N1", "{pairs}: 1 (B3 and N1).\n"),
      ("find Newcomer", "A9, N1", "{pairs}: 2 (A3 and N1, B3 and A9).\n"),
    )

    expect run_command("study {command}").stdout.ends_with("stand alone: {names}.\n{rest}")
  })
}

test "check points out a buyer's store that has no travel times" with scenarios {
  with_example(() => {
    write_file("study/stores.csv", example_files().stores + "N1,Colne,Newcomer,50\n")
    write_file("sales.csv", "store,buyer\nB3,Newcomer\n")
    expect run_command("study check sales.csv").stdout
      .ends_with("stand alone: N1.\nPairs in one town with no travel time: 1 (B3 and N1).\n")
  })
}

test "find points out an agreed buyer's store that has no travel times" with scenarios {
  with_study(
    Files { ..example_files(), stores: example_files().stores + "C9,Eyam,Cedar,5\n" },
    () => {
      expect find_on(["sell,B3,Cedar"], "Newcomer").summary[3].ends_with("stand alone: C9.")
    },
  )
}

test "in the warnings, a buyer that's only in the terms is a buyer for find, but not for check"
    with scenarios {
  stores = example_files().stores + "F9,Eyam,Fir,5\n"
  with_study(Files { ..example_files(), stores }, () => {
    write_terms(["sell,B3,Fir"])
    write_file("sales.csv", "store,buyer\nB1,Elder\nB2,Newcomer\nB3,Newcomer\n")
    checked = run_command("study check sales.csv --terms terms.csv")
    expect checked.exit_code == 1
      and checked.stdout.ends_with(
        "Terms broken: sell B3 to Fir.\nOther stores with no travel times: 1 (F9).\n"
      )

    found = run_command("study find Newcomer --terms terms.csv")
    expect found.exit_code == 0 and found.stdout.contains("Stores sold: 3.")
    expect found.stdout.ends_with(
      "The remedy passes.\nNo travel times were given for these, so each was taken to stand alone: F9.\n"
    )
  })
}

fn distant_chains(times: [Str]) -> Files {
  study_of(["A1,Ashby,Acorn,30", "B1,Ashby,Birch,30", "C1,Ashby,Cedar,40"], ["A1,B1,15"] + times)
}

test "a rival's store with no travel times is pointed out on a line of its own" with scenarios {
  with_study(distant_chains([]), () => {
    line = "Other stores with no travel times: 1 (C1).\n"
    expect run_command("study screen")
      == CommandResult { stdout: "Areas flagged: 0 of 2, at a travel limit of 10 minutes.\n{line}" }

    write_file("sales.csv", "store,buyer\nB1,Newcomer\n")
    for command in ["sensitivity 20", "find Newcomer", "check sales.csv"] {
      expect run_command("study {command}").stdout.ends_with(line)
    }

    as_buyer = run_command("study find Cedar").stdout
    expect as_buyer.ends_with("stand alone: C1.\n") and not as_buyer.contains("Other stores")
  })
}

test "a rival's store that has travel times gets its area flagged, and no warning" with scenarios {
  with_study(distant_chains(["A1,C1,8", "B1,C1,8"]), () => {
    outcome = run_command("study screen --csv")
    expect outcome.exit_code == 1 and outcome.stdout.lines()[1].starts_with("Ashby,C1,")
    expect outcome.stderr
      == "Areas flagged: 1 of 3, at a travel limit of 10 minutes.\nTowns that need a closer look: Ashby.\n"
  })
}

test "check names a sold store and its buyer's store that have no travel time" with scenarios {
  files = study_of(
    ["A1,Ashby,Acorn,30", "B1,Ashby,Birch,20", "C1,Ashby,Cedar,25", "D1,Ashby,Damson,25"],
    ["A1,B1,4", "C1,D1,5", "A1,D1,12"],
  )

  with_study(files, () => {
    write_file("sales.csv", "store,buyer\nB1,Cedar\n")
    outcome = run_command("study check sales.csv")
    expect outcome.exit_code == 0
    expect outcome.stdout.ends_with(
      "The remedy passes.\nPairs in one town with no travel time: 1 (B1 and C1).\n"
    )

    expect not run_command("study screen").stdout.contains("Pairs in one town")
  })
}

test "screen counts all the pairs in one town with no travel time, and names the first ten"
    with scenarios {
  acorn = ["A1", "A2", "A3", "A4"].map(name => "{name},Ashby,Acorn,10")
  birch = ["B1", "B2", "B3"].map(name => "{name},Ashby,Birch,10")
  stores = (acorn + birch).join("\n")
  with_study(study_of([stores, "B4,Ashby,Birch,0"], ["B1,A1,30"]), () => {
    stdout = """
      Areas flagged: 0 of 8, at a travel limit of 10 minutes.
      Stores with no sales: 1 (B4).
      No travel times were given for these, so each was taken to stand alone: A2, A3, A4, B2, B3, B4.
      Pairs in one town with no travel time: 11 (A1 and B2, A1 and B3, A2 and B1, A2 and B2, A2 and B3, A3 and B1, A3 and B2, A3 and B3, A4 and B1, A4 and B2).

      """
    expect run_command("study screen") == CommandResult { stdout }
  })
}
