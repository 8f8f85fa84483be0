// These tests run the real main on a simulated machine, with a study in the folder "study".
import csv
import server/scenarios { CommandResult, run_command, write_file }
import /testing/fixtures { example_files, renamed_example, rival_halfway, without_sales_at }

pub fn with_example(scene: fn()) { with_study(example_files(), scene) }

// Runs `scene` on a machine that has these files in the folder "study".
pub fn with_study(files: Files, scene: fn()) {
  scenarios.run(main, autostart: false, () => {
    write_file("study/owners.csv", files.owners)
    write_file("study/stores.csv", files.stores)
    write_file("study/travel.csv", files.travel)
    write_file("study/merger.json", files.merger)
    scene()
  })
}

// How a command ends if it can't use its input.
pub fn refusal(message: Str) -> CommandResult {
  CommandResult { exit_code: 2, stderr: "merger-screen: {message}\n" }
}

pub fn write_terms(rows: [Str]) {
  write_file("terms.csv", "term,store,buyer\n{rows.join("\n")}")
}

pub data SaleRow is csv.Csv { store: Text, buyer: Text }

// What `find` lists, as in "B1 to Elder", and the lines of its summary.
pub data Found { exit_code: Int, sales: List<Text>, summary: List<Text> }

// Runs `find`, with a terms file if there are any rows for one.
pub fn find_on(terms: [Str], arguments: Str) -> Found {
  write_terms(terms)
  option = if terms.is_empty() { "" } else { " --terms terms.csv" }
  outcome = run_command("study find {arguments} --csv{option}")
  Found {
    exit_code: outcome.exit_code,
    sales: csv.decode<SaleRow>(outcome.stdout, ',').map(sale => "{sale.store} to {sale.buyer}"),
    summary: outcome.stderr.lines().map(line => "{line}"),
  }
}

test "screen lists the flagged areas and their towns" with scenarios {
  with_example(() => {
    stdout = """
      town   store  owner   stores  share  rivals  hhi_before  hhi_after  change  band      flags
      Ashby  A1     Acorn        5  50.00       2        2600       3800    1200  large     share hhi
      Ashby  B1     Birch        5  50.00       2        2600       3800    1200  large     share hhi
      Ashby  C1     Cedar        4  62.50       1        3438       5313    1875  large     share rivals hhi
      Ashby  C2     Cedar        5  50.00       2        2600       3800    1200  large     share hhi
      Ashby  D1     Damson       4  66.67       2        3067       5200    2134  large     share hhi
      Brill  C3     Cedar        5  20.00       3        2388       2538     150  moderate  hhi
      Brill  E1     Elder        5  20.00       3        2388       2538     150  moderate  hhi
      Brill  F1     Fir          4  27.59       2        3104       3389     286  large     hhi
      Colne  A3     Acorn        3  60.00       1        3850       5200    1350  large     share rivals hhi
      Colne  B3     Birch        3  60.00       1        3850       5200    1350  large     share rivals hhi
      Colne  E2     Elder        3  60.00       1        3850       5200    1350  large     share rivals hhi

      Areas flagged: 11 of 15, at a travel limit of 10 minutes.
      Towns that need a closer look: Ashby, Brill, Colne.

      """
    expect run_command("study screen") == CommandResult { exit_code: 1, stdout }
  })
}

test "--all adds the clear areas, and --csv keeps the summary out of the table" with scenarios {
  with_example(() => {
    outcome = run_command("study screen --all --csv")
    rows = outcome.stdout.lines()
    expect rows.size == 16
    expect rows[6] == "Brill,A2,Acorn,6,16.00,4,1928,2024,96,small,"
    expect rows[15] == "Dent,A4,Acorn,2,,,6250,6250,0,no_rise,"
    expect outcome.stderr.starts_with("Areas flagged: 11 of 15")
  })
}

test "market shows the working for one area" with scenarios {
  with_example(() => {
    stdout = """
      town   store  owner   minutes  sales
      Ashby  A1     Acorn      0.00  30.00
      Ashby  C2     Cedar      3.00   5.00
      Ashby  B1     Birch      4.00  20.00
      Ashby  C1     Cedar      6.00  25.00
      Ashby  D1     Damson     9.00  20.00

      Before: Acorn 30.00%, Cedar 30.00%, Birch 20.00%, Damson 20.00%. HHI 2600.
      After: Acorn + Birch 50.00%, Cedar 30.00%, Damson 20.00%. HHI 3800.
      Change: 1200 (large), at a travel limit of 10 minutes. Flagged for: share hhi.

      """
    expect run_command("study market a1") == CommandResult { exit_code: 1, stdout }
    expect run_command("study market A4").exit_code == 0
    expect run_command("study market Z") == refusal("Z isn't in the list of stores")
  })
}

test "sensitivity shows flags that come and go with the limit" with scenarios {
  with_example(() => {
    stdout = """
      town   store  owner   5_min  10_min  20_min  flagged
      Ashby  A1     Acorn   flag   flag    flag    always
      Ashby  B1     Birch   flag   flag    flag    always
      Ashby  C1     Cedar   clear  flag    flag    sometimes
      Ashby  C2     Cedar   flag   flag    flag    always
      Ashby  D1     Damson  clear  flag    flag    sometimes
      Brill  A2     Acorn   flag   clear   clear   sometimes
      Brill  B2     Birch   flag   clear   clear   sometimes
      Brill  C3     Cedar   flag   flag    flag    always
      Brill  D2     Damson  clear  clear   flag    sometimes
      Brill  E1     Elder   clear  flag    clear   sometimes
      Brill  F1     Fir     clear  flag    flag    sometimes
      Colne  A3     Acorn   clear  flag    flag    sometimes
      Colne  B3     Birch   clear  flag    flag    sometimes
      Colne  E2     Elder   clear  flag    flag    sometimes
      Dent   A4     Acorn   clear  clear   flag    sometimes

      Areas flagged at every limit: 4. At only some: 11. At none: 0.
      The longest travel time given is 19 minutes, so a wider limit adds no store.

      """
    expect run_command("study sensitivity 20 5") == CommandResult { exit_code: 1, stdout }
    expect not run_command("study sensitivity 19").stdout.contains("The longest travel time")
    expect run_command(each("study sensitivity", "study sensitivity -1")).exit_code == 2
  })
}

test "the market around a rival's store is screened if the merger overlaps there" with scenarios {
  with_study(rival_halfway(), () => {
    screened = """
      town   store  owner  stores  share  rivals  hhi_before  hhi_after  change  band   flags
      Ashby  C1     Cedar       3  90.00       1        4150       8200    4050  large  share rivals hhi

      Areas flagged: 1 of 3, at a travel limit of 10 minutes.
      Towns that need a closer look: Ashby.

      """
    expect run_command("study screen") == CommandResult { exit_code: 1, stdout: screened }

    varied = run_command("study sensitivity 5 15 --csv")
    expect varied.exit_code == 1
    expect varied.stdout.lines()[1..] == [
      "Ashby,A1,Acorn,clear,clear,flag,sometimes",
      "Ashby,B1,Birch,clear,clear,flag,sometimes",
      "Ashby,C1,Cedar,clear,flag,flag,sometimes",
    ]
  })
}

test "market shows the times from its own store, and says if there are no sales" with scenarios {
  stores =
    "store,town,owner,sales\nA,Ashby,Acorn,0\nB,Ashby,Birch,0\nA2,Brill,Acorn,1\nB2,Colne,Birch,1\n"
  with_study(
    Files { ..example_files(), stores, travel: "from,to,minutes\nA,B,4\nB,A,11\n" },
    () => {
      stdout = """
        town   store  owner  minutes  sales
        Ashby  A      Acorn     0.00   0.00
        Ashby  B      Birch     4.00   0.00

        Before: no sales. HHI 0.
        After: no sales. HHI 0.
        Change: 0 (no_rise), at a travel limit of 10 minutes. Not flagged.

        """
      expect run_command("study market A") == CommandResult { stdout }
      expect run_command("study market B --csv").stdout.lines().size == 2
    },
  )
}

test "a town is named once, whatever its case" with scenarios {
  stores = example_files().stores.replace("B1,Ashby", "B1,ASHBY")
  with_study(Files { ..example_files(), stores }, () => {
    expect run_command("study screen").stdout.ends_with("closer look: Ashby, Brill, Colne.\n")
  })
}

test "input that can't be used ends with 2" with scenarios {
  with_example(() => {
    expect run_command("x screen") == refusal(`"x/owners.csv": no such file or folder`)
    write_file("study/travel.csv", "from,to,minutes\nA1,Z,1\n")
    expect run_command("study screen")
      == refusal("travel.csv: line 2: Z isn't in the list of stores")
  })
}

test "every command refuses a merging owner with no sales, and names it" with scenarios {
  merger = example_files().merger
  (files, owner) = each(
    (Files { ..example_files(), merger: merger.replace("Birch", "Newcomer") }, "Newcomer"),
    (without_sales_at(["B1", "B2", "B3"]), "Birch"),
    (
      Files {
        ..without_sales_at(["B1", "B2", "B3"]),
        merger: merger.replace("Birch", "Birch Local"),
      },
      "Birch",
    ),
    (without_sales_at(["A1", "A2", "A3", "A4", "B1", "B2", "B3"]), "Acorn"),
  )

  with_study(files, () => {
    write_file("sales.csv", "store,buyer\nA1,Fir\n")
    for command in ["screen", "market A1", "sensitivity 5", "check sales.csv", "find Fir --csv"] {
      expect run_command("study {command}")
        == refusal("merger.json: the merging owner {owner} has no store with sales above 0")
    }
  })
}

test "a subsidiary's sales are enough for its owner to merge" with scenarios {
  with_study(without_sales_at(["B1"]), () => {
    expect run_command("study screen").stdout
      .ends_with("closer look: Brill, Colne.\nStores with no sales: 1 (B1).\n")
  })
}

test "check reads back find's list, even with names that a spreadsheet would change"
    with scenarios {
  name = each("=A1", "-A1", "'t Hoekje", "\"A1, east\"", "007", "@A1")
  with_study(renamed_example("A1", name), () => {
    found = run_command("study find Cedar Elder Newcomer --csv").stdout
    expect found.contains(name.trim_chars("\""))
    write_file("sales.csv", found)
    expect run_command("study check sales.csv").exit_code == 0
  })
}

test "a name keeps its own apostrophe, even if it has a digit" with scenarios {
  with_study(renamed_example("Acorn", "'76 Market"), () => {
    expect run_command("study screen").stdout.contains("A1     '76 Market")
  })
}

// No spreadsheet would take words like these for a number or a formula, so none needs a guard.
test "a name is shown as it's written, and means the same in each file and argument"
    with scenarios {
  name = "{each("", "'")}{each("t", "s-Hertogen", "76", "7-11")} Hoek{each("", " 2")}"
  former = each("Acorn", "Elder", "Ashby", "A1")
  store = if former == "A1" { name } else { "A1" }
  buyer = if former == "Elder" { name } else { "Elder" }
  with_study(renamed_example(former, name), () => {
    found = run_command("study find Cedar \"{buyer}\" Newcomer").stdout
    expect found.lines().any(row => "  {row}".contains("  {name}  "))
    expect run_command("study market \"{store}\"").exit_code == 1

    write_file("sales.csv", "store,buyer\n{store},{buyer}\nA2,Newcomer\nA3,Cedar\n")
    expect run_command("study check sales.csv").exit_code == 0
  })
}

test "naming a subsidiary as a merging chain means its owner, with all of that owner's stores"
    with scenarios {
  with_example(() => {
    by_owner = run_command("study screen --all")
    expect by_owner.exit_code == 1 and by_owner.stdout.contains("Ashby  B1     Birch")

    write_file("study/merger.json", example_files().merger.replace("Birch", "Birch Local"))
    expect run_command("study screen --all") == by_owner
  })
}

test "a blank parent leaves a chain out of the merger, with no warning" with scenarios {
  owners = example_files().owners.replace("Birch Local,Birch", "Birch Local,")
  with_study(Files { ..example_files(), owners }, () => {
    outcome = run_command("study screen --csv")
    expect outcome.exit_code == 1
    expect outcome.stdout.lines()[1..].map(row => "{row.first_bytes(8)}")
      == ["A1", "B1", "C1", "C2", "D1"].map(store => "Ashby,{store}")

    stderr = """
      Areas flagged: 5 of 8, at a travel limit of 10 minutes.
      Towns that need a closer look: Ashby.

      """
    expect outcome.stderr == stderr
  })
}

test "where nothing is flagged, screen and find print no table, or with --csv just its heading"
    with scenarios {
  merger = example_files().merger.replace(`"travel_minutes": 10`, `"travel_minutes": 2.5`)
  with_study(Files { ..example_files(), merger }, () => {
    expect run_command("study screen")
      == CommandResult { stdout: "Areas flagged: 0 of 7, at a travel limit of 2.5 minutes.\n" }

    summary = """
      Stores sold: 0. No remedy with these buyers sells fewer.
      Areas checked: 7. Cleared: 0. Still flagged: 0. Newly flagged: 0.
      The remedy passes.

      """
    expect run_command("study find Newcomer") == CommandResult { stdout: summary }
    expect run_command("study find Newcomer --csv")
      == CommandResult { stdout: "town,store,owner,buyer,sales\n", stderr: summary }
  })
}

test "sensitivity has one column for a limit, however often it's given" with scenarios {
  with_example(() => {
    outcome = run_command("study sensitivity 10 7.5 7.50 --csv")
    rows = outcome.stdout.lines()
    expect outcome.exit_code == 1 and rows.size == 1 + 14
    expect rows[0] == "town,store,owner,7.5_min,10_min,flagged"
    expect rows.has("Brill,D2,Damson,flag,clear,sometimes")
    expect outcome.stderr == "Areas flagged at every limit: 6. At only some: 8. At none: 1.\n"
  })
}

test "find takes a buyer's subsidiary for that buyer, and refuses a merging owner's"
    with scenarios {
  with_example(() => {
    by_owner = run_command("study find Cedar Newcomer")
    expect by_owner.exit_code == 0 and by_owner.stdout.contains("Stores sold: 3.")
    expect run_command(`study find "Cedar Express" Cedar cedar Newcomer`) == by_owner
    expect run_command(`study find Newcomer "Birch Local"`)
      == refusal("the buyer is, or belongs to, the merging owner Birch")
  })
}

test "a second --csv or --all is accepted, and changes nothing" with scenarios {
  with_example(() => {
    once = run_command("study screen --all --csv")
    expect once.exit_code == 1 and run_command("study screen --all --csv --all --csv") == once
  })
}
