// Studies that are refused, whom a subsidiary's name stands for, and how names are read and shown.
import merger_screen/inputs { Files }
import server/scenarios { run_command, write_file }
import /testing/fixtures { example_files, no_takings_at, renamed_example }
import ../main { refusal, with_example, with_study }

test "input that can't be used ends with 2" with scenarios {
  with_example(() => {
    expect run_command("x screen") == refusal(`"x/owners.csv": no such file or folder`)
    write_file("study/travel.csv", "from,to,minutes\nA1,Z,1\n")
    expect run_command("study screen")
      == refusal("travel.csv: line 2: Z isn't in the list of stores")
  })
}

test "every command refuses a merging owner with no sales, and names it" with scenarios {
  merger = example_files().merger
  (files, owner) = each(
    (Files { ..example_files(), merger: merger.replace("Birch", "Newcomer") }, "Newcomer"),
    (no_takings_at(["B1", "B2", "B3"]), "Birch"),
    (
      Files { ..no_takings_at(["B1", "B2", "B3"]), merger: merger.replace("Birch", "Birch Local") },
      "Birch",
    ),
    (no_takings_at(["A1", "A2", "A3", "A4", "B1", "B2", "B3"]), "Acorn"),
  )

  with_study(files, () => {
    write_file("sales.csv", "store,buyer\nA1,Fir\n")
    for command in ["screen", "market A1", "sensitivity 5", "check sales.csv", "find Fir --csv"] {
      expect run_command("study {command}")
        == refusal("merger.json: the merging owner {owner} has no store with sales above 0")
    }
  })
}

test "a subsidiary's sales are enough for its owner to merge" with scenarios {
  with_study(no_takings_at(["B1"]), () => {
    expect run_command("study screen").stdout
      .ends_with("closer look: Brill, Colne.\nStores with no sales: 1 (B1).\n")
  })
}

test "naming a subsidiary as a merging chain means its owner, with all of that owner's stores"
    with scenarios {
  with_example(() => {
    by_owner = run_command("study screen --all")
    expect by_owner.exit_code == 1 and by_owner.stdout.contains("Ashby  B1     Birch")

    write_file("study/merger.json", example_files().merger.replace("Birch", "Birch Local"))
    expect run_command("study screen --all") == by_owner
  })
}

test "find takes a buyer's subsidiary for that buyer, and refuses a merging owner's"
    with scenarios {
  with_example(() => {
    by_owner = run_command("study find Cedar Newcomer")
    expect by_owner.exit_code == 0 and by_owner.stdout.contains("Stores sold: 3.")
    expect run_command(`study find "Cedar Express" Cedar cedar Newcomer`) == by_owner
    expect run_command(`study find Newcomer "Birch Local"`)
      == refusal("the buyer is, or belongs to, the merging owner Birch")
  })
}

test "a blank parent leaves a chain out of the merger, with no warning" with scenarios {
  owners = example_files().owners.replace("Birch Local,Birch", "Birch Local,")
  with_study(Files { ..example_files(), owners }, () => {
    outcome = run_command("study screen --csv")
    expect outcome.exit_code == 1
    expect outcome.stdout.lines()[1..].map(row => "{row.first_bytes(8)}")
      == ["A1", "B1", "C1", "C2", "D1"].map(store => "Ashby,{store}")

    stderr = """
      Areas flagged: 5 of 8, at a travel limit of 10 minutes.
      Towns that need a closer look: Ashby.

      """
    expect outcome.stderr == stderr
  })
}

test "a town is named once, whatever its case" with scenarios {
  stores = example_files().stores.replace("B1,Ashby", "B1,ASHBY")
  with_study(Files { ..example_files(), stores }, () => {
    expect run_command("study screen").stdout.ends_with("closer look: Ashby, Brill, Colne.\n")
  })
}

test "check reads back find's list, even with names that a spreadsheet would change"
    with scenarios {
  name = each("=A1", "-A1", "'t Hoekje", "\"A1, east\"", "007", "@A1")
  with_study(renamed_example("A1", name), () => {
    found = run_command("study find Cedar Elder Newcomer --csv").stdout
    expect found.contains(name.trim_chars("\""))
    write_file("sales.csv", found)
    expect run_command("study check sales.csv").exit_code == 0
  })
}

test "a name keeps its own apostrophe, even if it has a digit" with scenarios {
  with_study(renamed_example("Acorn", "'76 Market"), () => {
    expect run_command("study screen").stdout.contains("A1     '76 Market")
  })
}

// No spreadsheet would take words like these for a number or a formula, so none needs a guard.
test "a name is shown as it's written, and means the same in each file and argument"
    with scenarios {
  name = "{each("", "'")}{each("t", "s-Hertogen", "76", "7-11")} Hoek{each("", " 2")}"
  former = each("Acorn", "Elder", "Ashby", "A1")
  store = if former == "A1" { name } else { "A1" }
  buyer = if former == "Elder" { name } else { "Elder" }
  with_study(renamed_example(former, name), () => {
    found = run_command("study find Cedar \"{buyer}\" Newcomer").stdout
    expect found.lines().any(row => "  {row}".contains("  {name}  "))
    expect run_command("study market \"{store}\"").exit_code == 1

    write_file("sales.csv", "store,buyer\n{store},{buyer}\nA2,Newcomer\nA3,Cedar\n")
    expect run_command("study check sales.csv").exit_code == 0
  })
}
