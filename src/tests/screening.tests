// `screen`, `market` and `sensitivity`.
import merger_screen/inputs { Files }
import server/scenarios { CommandResult, run_command }
import /testing/fixtures { example_files, rival_halfway }
import ../main { refusal, with_example, with_study }

test "screen lists the flagged areas and their towns" with scenarios {
  with_example(() => {
    stdout = """
      town   store  owner   stores  share  rivals  hhi_before  hhi_after  change  band      flags
      Ashby  A1     Acorn        5  50.00       2        2600       3800    1200  large     share hhi
      Ashby  B1     Birch        5  50.00       2        2600       3800    1200  large     share hhi
      Ashby  C1     Cedar        4  62.50       1        3438       5313    1875  large     share rivals hhi
      Ashby  C2     Cedar        5  50.00       2        2600       3800    1200  large     share hhi
      Ashby  D1     Damson       4  66.67       2        3067       5200    2134  large     share hhi
      Brill  C3     Cedar        5  20.00       3        2388       2538     150  moderate  hhi
      Brill  E1     Elder        5  20.00       3        2388       2538     150  moderate  hhi
      Brill  F1     Fir          4  27.59       2        3104       3389     286  large     hhi
      Colne  A3     Acorn        3  60.00       1        3850       5200    1350  large     share rivals hhi
      Colne  B3     Birch        3  60.00       1        3850       5200    1350  large     share rivals hhi
      Colne  E2     Elder        3  60.00       1        3850       5200    1350  large     share rivals hhi

      Areas flagged: 11 of 15, at a travel limit of 10 minutes.
      Towns that need a closer look: Ashby, Brill, Colne.

      """
    expect run_command("study screen") == CommandResult { exit_code: 1, stdout }
  })
}

test "--all adds the clear areas, and --csv keeps the summary out of the table" with scenarios {
  with_example(() => {
    outcome = run_command("study screen --all --csv")
    rows = outcome.stdout.lines()
    expect rows.size == 16
    expect rows[6] == "Brill,A2,Acorn,6,16.00,4,1928,2024,96,small,"
    expect rows[15] == "Dent,A4,Acorn,2,,,6250,6250,0,no_rise,"
    expect outcome.stderr.starts_with("Areas flagged: 11 of 15")
  })
}

test "a second --csv or --all is accepted, and changes nothing" with scenarios {
  with_example(() => {
    once = run_command("study screen --all --csv")
    expect once.exit_code == 1 and run_command("study screen --all --csv --all --csv") == once
  })
}

test "the market around a rival's store is screened if the merger overlaps there" with scenarios {
  with_study(rival_halfway(), () => {
    screened = """
      town   store  owner  stores  share  rivals  hhi_before  hhi_after  change  band   flags
      Ashby  C1     Cedar       3  90.00       1        4150       8200    4050  large  share rivals hhi

      Areas flagged: 1 of 3, at a travel limit of 10 minutes.
      Towns that need a closer look: Ashby.

      """
    expect run_command("study screen") == CommandResult { exit_code: 1, stdout: screened }

    varied = run_command("study sensitivity 5 15 --csv")
    expect varied.exit_code == 1
    expect varied.stdout.lines()[1..] == [
      "Ashby,A1,Acorn,clear,clear,flag,sometimes",
      "Ashby,B1,Birch,clear,clear,flag,sometimes",
      "Ashby,C1,Cedar,clear,flag,flag,sometimes",
    ]
  })
}

test "where nothing is flagged, screen and find print no table, or with --csv just its heading"
    with scenarios {
  merger = example_files().merger.replace(`"travel_minutes": 10`, `"travel_minutes": 2.5`)
  with_study(Files { ..example_files(), merger }, () => {
    expect run_command("study screen")
      == CommandResult { stdout: "Areas flagged: 0 of 7, at a travel limit of 2.5 minutes.\n" }

    summary = """
      Stores sold: 0. No remedy with these buyers sells fewer.
      Areas checked: 7. Cleared: 0. Still flagged: 0. Newly flagged: 0.
      The remedy passes.

      """
    expect run_command("study find Newcomer") == CommandResult { stdout: summary }
    expect run_command("study find Newcomer --csv")
      == CommandResult { stdout: "town,store,owner,buyer,sales\n", stderr: summary }
  })
}

test "market shows the working for one area" with scenarios {
  with_example(() => {
    stdout = """
      town   store  owner   minutes  sales
      Ashby  A1     Acorn      0.00  30.00
      Ashby  C2     Cedar      3.00   5.00
      Ashby  B1     Birch      4.00  20.00
      Ashby  C1     Cedar      6.00  25.00
      Ashby  D1     Damson     9.00  20.00

      Before: Acorn 30.00%, Cedar 30.00%, Birch 20.00%, Damson 20.00%. HHI 2600.
      After: Acorn + Birch 50.00%, Cedar 30.00%, Damson 20.00%. HHI 3800.
      Change: 1200 (large), at a travel limit of 10 minutes. Flagged for: share hhi.

      """
    expect run_command("study market a1") == CommandResult { exit_code: 1, stdout }
    expect run_command("study market A4").exit_code == 0
    expect run_command("study market Z") == refusal("Z isn't in the list of stores")
  })
}

test "market shows the times from its own store, and says if there are no sales" with scenarios {
  stores =
    "store,town,owner,sales\nA,Ashby,Acorn,0\nB,Ashby,Birch,0\nA2,Brill,Acorn,1\nB2,Colne,Birch,1\n"
  with_study(
    Files { ..example_files(), stores, travel: "from,to,minutes\nA,B,4\nB,A,11\n" },
    () => {
      stdout = """
        town   store  owner  minutes  sales
        Ashby  A      Acorn     0.00   0.00
        Ashby  B      Birch     4.00   0.00

        Before: no sales. HHI 0.
        After: no sales. HHI 0.
        Change: 0 (no_rise), at a travel limit of 10 minutes. Not flagged.

        """
      expect run_command("study market A") == CommandResult { stdout }
      expect run_command("study market B --csv").stdout.lines().size == 2
    },
  )
}

test "sensitivity shows flags that come and go with the limit" with scenarios {
  with_example(() => {
    stdout = """
      town   store  owner   5_min  10_min  20_min  flagged
      Ashby  A1     Acorn   flag   flag    flag    always
      Ashby  B1     Birch   flag   flag    flag    always
      Ashby  C1     Cedar   clear  flag    flag    sometimes
      Ashby  C2     Cedar   flag   flag    flag    always
      Ashby  D1     Damson  clear  flag    flag    sometimes
      Brill  A2     Acorn   flag   clear   clear   sometimes
      Brill  B2     Birch   flag   clear   clear   sometimes
      Brill  C3     Cedar   flag   flag    flag    always
      Brill  D2     Damson  clear  clear   flag    sometimes
      Brill  E1     Elder   clear  flag    clear   sometimes
      Brill  F1     Fir     clear  flag    flag    sometimes
      Colne  A3     Acorn   clear  flag    flag    sometimes
      Colne  B3     Birch   clear  flag    flag    sometimes
      Colne  E2     Elder   clear  flag    flag    sometimes
      Dent   A4     Acorn   clear  clear   flag    sometimes

      Areas flagged at every limit: 4. At only some: 11. At none: 0.
      The longest travel time given is 19 minutes, so a wider limit adds no store.

      """
    expect run_command("study sensitivity 20 5") == CommandResult { exit_code: 1, stdout }
    expect not run_command("study sensitivity 19").stdout.contains("The longest travel time")
    expect run_command(each("study sensitivity", "study sensitivity -1")).exit_code == 2
  })
}

test "sensitivity has one column for a limit, however often it's given" with scenarios {
  with_example(() => {
    outcome = run_command("study sensitivity 10 7.5 7.50 --csv")
    rows = outcome.stdout.lines()
    expect outcome.exit_code == 1 and rows.size == 1 + 14
    expect rows[0] == "town,store,owner,7.5_min,10_min,flagged"
    expect rows.has("Brill,D2,Damson,flag,clear,sometimes")
    expect outcome.stderr == "Areas flagged at every limit: 6. At only some: 8. At none: 1.\n"
  })
}
