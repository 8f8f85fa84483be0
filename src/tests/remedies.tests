// `check` and `find`, with no terms.
import merger_screen/inputs { Files }
import server/scenarios { CommandResult, run_command, write_file }
import /testing/fixtures { close_together, rival_halfway, study_of }
import /testing/setup { files_of }
import /testing/worlds { hard_town }
import ../main { find_on, refusal, with_example, with_study }

test "check passes sales to buyers from out of town" with scenarios {
  with_example(() => {
    write_file("sales.csv", "store,buyer\nB1,Elder\nB2,Newcomer\nB3,Newcomer\n")
    outcome = run_command("study check sales.csv")
    expect outcome.exit_code == 0
    expect outcome.stdout.ends_with(
      "Areas checked: 15. Cleared: 11. Still flagged: 0. Newly flagged: 0.\nThe remedy passes.\n"
    )
  })
}

test "check fails a sale to a buyer that's already in town" with scenarios {
  with_example(() => {
    write_file("sales.csv", "store,buyer\nB1,Elder\nB3,Elder\n")
    stdout = """
      town,store,owner,stores,share,rivals,hhi_before,hhi_after,change,band,flags,share_of,effect
      Ashby,A1,Acorn,5,,,2600,2600,0,no_rise,,,cleared
      Ashby,B1,Birch,5,,,2600,2600,0,no_rise,,,cleared
      Ashby,C1,Cedar,4,,,3438,3438,0,no_rise,,,cleared
      Ashby,C2,Cedar,5,,,2600,2600,0,no_rise,,,cleared
      Ashby,D1,Damson,4,,,3067,3067,0,no_rise,,,cleared
      "Brill","C3","Cedar","5","20.00","3","2388","2538","150","moderate","hhi","Acorn + Birch","still_flagged"
      "Brill","E1","Elder","5","20.00","3","2388","2538","150","moderate","hhi","Acorn + Birch","still_flagged"
      "Brill","F1","Fir","4","27.59","2","3104","3389","286","large","hhi","Acorn + Birch","still_flagged"
      Colne,A3,Acorn,3,55.00,1,3850,5050,1200,large,share rivals hhi,Elder,still_flagged
      Colne,B3,Birch,3,55.00,1,3850,5050,1200,large,share rivals hhi,Elder,still_flagged
      Colne,E2,Elder,3,55.00,1,3850,5050,1200,large,share rivals hhi,Elder,still_flagged

      """
    stderr = """
      Areas checked: 15. Cleared: 5. Still flagged: 6. Newly flagged: 0.
      The remedy fails in: Brill, Colne.

      """
    expect run_command("study check sales.csv --csv")
      == CommandResult { exit_code: 1, stdout, stderr }
  })
}

test "check fails a sale that makes an overlap around a third owner's store" with scenarios {
  files = study_of(
    ["A1,Ashby,Acorn,30", "C1,Ashby,Cedar,20", "D1,Ashby,Damson,50", "B2,Brill,Birch,10"],
    ["A1,C1,6", "C1,D1,6", "A1,D1,12", "A1,B2,30"],
  )

  with_study(files, () => {
    write_file("sales.csv", "store,buyer\nA1,Damson\n")
    stdout = """
      town,store,owner,stores,share,rivals,hhi_before,hhi_after,change,band,flags,share_of,effect
      Ashby,C1,Cedar,3,80.00,1,3800,6800,3000,large,share rivals hhi,Damson,newly_flagged

      """
    stderr = """
      Areas checked: 3. Cleared: 0. Still flagged: 0. Newly flagged: 1.
      The remedy fails in: Ashby.

      """
    expect run_command("study check sales.csv --csv")
      == CommandResult { exit_code: 1, stdout, stderr }
  })
}

test "a remedy has to clear the market around a rival's store" with scenarios {
  with_study(rival_halfway(), () => {
    write_file("sales.csv", "store,buyer\nB1,Newcomer\n")
    checked = run_command("study check sales.csv --csv")
    expect checked.exit_code == 0 and checked.stderr.starts_with("Areas checked: 3. Cleared: 1.")
    expect checked.stdout.lines()[1..] == ["Ashby,C1,Cedar,3,,,4150,4150,0,no_rise,,,cleared"]

    found = run_command("study find Newcomer")
    expect found.exit_code == 0
    expect found.stdout.contains("Stores sold: 1. No remedy with these buyers sells fewer.")

    hopeless = run_command("study find Cedar")
    expect hopeless.exit_code == 1
    expect hopeless.stdout.contains("No sales to these buyers clear every area.")
  })
}

test "check judges a list with no rows as the merger alone" with scenarios {
  with_example(() => {
    write_file("sales.csv", "store,buyer\n")
    outcome = run_command("study check sales.csv")
    ending = """
      Areas checked: 15. Cleared: 0. Still flagged: 11. Newly flagged: 0.
      The remedy fails in: Ashby, Brill, Colne.

      """
    expect outcome.exit_code == 1 and outcome.stdout.ends_with(ending)
  })
}

test "check refuses a list that sells a store twice, even to one buyer" with scenarios {
  with_example(() => {
    write_file("sales.csv", "store,buyer\nB3,Cedar\nb3,Cedar\n")
    expect run_command("study check sales.csv") == refusal("sales.csv: line 3: B3 is sold twice")
  })
}

test "a misspelled buyer isn't taken for a newcomer" with scenarios {
  with_example(() => {
    write_file("sales.csv", "store,buyer\nB3,Eldar\n")
    expect run_command("study check sales.csv")
      == refusal("sales.csv: line 2: Eldar isn't in the list of owners")
  })
}

test "check ignores an extra column in a list of sales" with scenarios {
  with_example(() => {
    write_file("sales.csv", "store,buyer,note\nB3,Cedar,agreed\n")
    outcome = run_command("study check sales.csv")
    expect outcome.exit_code == 1
    expect outcome.stdout.ends_with("The remedy fails in: Ashby, Brill.\n")
  })
}

test "find sends each store to a buyer from out of town, and check accepts its list"
    with scenarios {
  with_example(() => {
    stdout = """
      town   store  owner  buyer     sales
      Ashby  A1     Acorn  Elder     30.00
      Brill  A2     Acorn  Newcomer  12.00
      Colne  A3     Acorn  Cedar     18.00

      Stores sold: 3. No remedy with these buyers sells fewer.
      Areas checked: 15. Cleared: 11. Still flagged: 0. Newly flagged: 0.
      The remedy passes.

      """
    expect run_command("study find Cedar Elder Newcomer") == CommandResult { stdout }
    expect run_command("study find Newcomer").stdout.contains("Stores sold: 3. No remedy with")
    write_file("sales.csv", run_command("study find Cedar Elder Newcomer --csv").stdout)
    expect run_command("study check sales.csv").exit_code == 0
  })
}

test "find says where the buyers can't help, or that it stopped early" with scenarios {
  with_example(() => {
    outcome = run_command("study find Cedar")
    expect outcome.exit_code == 1
    expect outcome.stdout.contains("Stores sold: 1. No sales to these buyers clear every area.")
    expect outcome.stdout.ends_with("The remedy fails in: Ashby, Brill.\n")
    expect run_command("study find Cedar Elder").stdout.contains("No sales to these buyers clear")
    expect run_command("study find Cedar --effort 0").stdout.contains("No full remedy was found")
    expect run_command("study find Eldar") == refusal("Eldar isn't in the list of owners")
  })
}

test "find doesn't call a list the shortest if it stopped early" with scenarios {
  with_study(files_of(hard_town()), () => {
    early = run_command("study find damson elder --effort 0")
    expect early.exit_code == 0
    expect early.stdout.contains("Stores sold: 3. Each is needed, but a higher --effort might")
    expect run_command("study find damson elder").stdout.contains("Stores sold: 2. No remedy with")
  })
}

test "between equal sales, find sells the fewest stores" with scenarios {
  (a1, sold, total) = each<(Str, Str, Str)>(
    ("10", "A1 to Newcomer", "1, with sales of 10.00"),
    ("10.01", "B1 to Newcomer, B2 to Newcomer", "2, with sales of 10.00"),
  )

  files = study_of(
    [
      "A1,Ashby,Acorn,{a1}",
      "B1,Ashby,Birch,5",
      "B2,Ashby,Birch,5",
      "C1,Ashby,Cedar,20",
      "D1,Ashby,Damson,20",
    ],
    [close_together(["A1", "B1", "B2", "C1", "D1"])],
  )

  with_study(files, () => {
    found = find_on([], "Newcomer --least sales")
    expect found.sold.join(", ") == sold and found.summary[0].starts_with("Stores sold: {total}.")
    expect find_on([], "Newcomer").sold == ["A1 to Newcomer"]
  })
}

test "find doesn't say that nothing sells less if it stopped early" with scenarios {
  with_study(files_of(hard_town()), () => {
    expect find_on([], "damson elder --least sales --effort 0").summary[0]
      .ends_with(". Each is needed, but a higher --effort might find a list that sells less.")
  })
}

test "for the least sales, twenty buyers with no stores don't use up the effort" with scenarios {
  buyers = List.filled_by(20, at => "N{at}")
  files = files_of(hard_town())
  with_study(Files { ..files, owners: files.owners + buyers.join(",\n") + ",\n" }, () => {
    expect find_on([], "{buyers.join(" ")} --least sales --effort 100").summary[0]
      .ends_with("these buyers sells less.")
  })
}

test "for the fewest stores, twenty buyers with no stores use up the effort, but not under a cap"
    with scenarios {
  buyers = List.filled_by(20, at => "N{at}")
  files = files_of(hard_town())
  with_study(Files { ..files, owners: files.owners + buyers.join(",\n") + ",\n" }, () => {
    arguments = "{buyers.join(" ")} --effort 100"
    expect find_on([], arguments).summary[0].ends_with("might find a shorter list.")
    expect find_on([], "{arguments} --max-buyers 20").summary[0].ends_with("sells fewer.")
  })
}
