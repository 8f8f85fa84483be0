// The terms file and the cap on buyers, in `check` and in `find`.
import merger_screen/inputs { Files }
import server/scenarios { CommandResult, run_command, write_file }
import /testing/fixtures { close_together, example_files, study_of }
import ../main { Found, find_on, refusal, with_example, with_study, write_terms }

test "check names each broken term once, in the file's order, and judges the list as given"
    with scenarios {
  with_example(() => {
    write_file("sales.csv", "store,buyer\nB1,Newcomer\nB2,Newcomer\nB3,Cedar\n")
    plain = run_command("study check sales.csv --csv")
    expect plain.exit_code == 0

    write_terms([])
    expect run_command("study check sales.csv --csv --terms terms.csv --max-buyers 2") == plain

    write_terms([
      "sell,A4,",
      "Keep,b1,",
      "sell,B2,Fir",
      "keep,A1,",
      "bar,B3,Cedar Express",
      "bar,B3,Cedar",
    ])

    stderr = """
      Areas checked: 15. Cleared: 11. Still flagged: 0. Newly flagged: 0.
      Terms broken: sell A4, keep B1, sell B2 to Fir, bar B3 to Cedar, max-buyers 1.

      """
    expect run_command("study check sales.csv --csv --max-buyers 1 --terms terms.csv")
      == CommandResult { exit_code: 1, stdout: plain.stdout, stderr }
  })
}

test "broken terms come after the towns that fail, and before the missing times" with scenarios {
  stores = example_files().stores + "N1,Colne,Newcomer,50\n"
  with_study(Files { ..example_files(), stores }, () => {
    write_file("sales.csv", "store,buyer\nB3,Newcomer\n")
    write_terms(["sell,B1,", "sell,B1,Cedar", "sell,B1,Cedar Express"])
    stderr = """
      Areas checked: 15. Cleared: 3. Still flagged: 8. Newly flagged: 0.
      The remedy fails in: Ashby, Brill.
      Terms broken: sell B1 to Cedar.
      No travel times were given for these, so each was taken to stand alone: N1.
      Pairs in one town with no travel time: 1 (B3 and N1).

      """
    expect run_command("study check sales.csv --csv --terms terms.csv").stderr == stderr
  })
}

const commands_with_terms: List<Text> = ["check sales.csv", "find Newcomer"]

test "terms that can't be used are refused, by the store or the word" with scenarios {
  (rows, message) = each<(Str, Str)>(
    ("hold,A1,", "2: the term hold isn't keep, sell or bar"),
    ("keep,Z9,", "2: Z9 isn't in the list of stores"),
    ("bar,A1,Eldar", "2: Eldar isn't in the list of owners"),
    ("keep,C1,", "2: C1 doesn't belong to either merging owner"),
    ("sell,A1,Birch Local", "2: the buyer for A1 is, or belongs to, the merging owner Birch"),
    ("keep,A1,Cedar", "2: keep A1 can't have a buyer"),
    ("bar,A1,", "2: bar A1 needs a buyer"),
    ("keep,A1,\nsell,a1,", "3: A1 is both kept and sold"),
    ("sell,B3,Cedar\nsell,B3,Fir", "3: B3 is agreed to two owners"),
    ("sell,B3,Cedar\nbar,B3,Cedar Express", "3: B3 is agreed to Cedar, which is barred from it"),
  )

  with_example(() => {
    write_file("sales.csv", "store,buyer\n")
    write_terms([rows])
    for command in commands_with_terms {
      expect run_command("study {command} --terms terms.csv")
        == refusal("terms.csv: line {message}")
    }
  })
}

test "a cap is refused if it's 0, or below the agreed sales' buyers" with scenarios {
  with_example(() => {
    write_file("sales.csv", "store,buyer\n")
    write_terms(["sell,B1,Elder", "sell,B3,Cedar"])
    for command in commands_with_terms {
      zero = run_command("study {command} --max-buyers 0")
      expect zero.exit_code == 2 and zero.stdout == "" and zero.stderr.contains("--max-buyers")
      expect run_command("study {command} --terms terms.csv --max-buyers 1")
        == refusal("the agreed sales alone have more buyers than max-buyers 1")
    }
  })
}

test "a second --terms or --max-buyers is refused, even with the same value" with scenarios {
  (options, repeated) = each<(Str, Str)>(
    ("--terms keep.csv --terms agreed.csv", "--terms"),
    ("--terms=keep.csv --max-buyers 2 --terms keep.csv", "--terms"),
    ("--max-buyers 1 --max-buyers 2", "--max-buyers"),
    ("--max-buyers 2 --csv --max-buyers=2", "--max-buyers"),
  )

  with_example(() => {
    write_file("sales.csv", "store,buyer\nA1,Newcomer\nB2,Newcomer\nB3,Cedar\n")
    write_file("keep.csv", "term,store,buyer\nkeep,A1,\n")
    write_file("agreed.csv", "term,store,buyer\nsell,B3,Cedar\n")
    for command in commands_with_terms + ["find Newcomer Fir"] {
      outcome = run_command("study {command} {options}")
      expect outcome.exit_code == 2 and outcome.stdout == ""
      expect outcome.stderr.contains("{repeated} was given twice")
    }
  })
}

test "check refuses a terms file as its list of sales" with scenarios {
  heading = each("term,store,buyer", "Term,Store,Buyer")
  rows = each("sell,B3,Cedar\nbar,B1,Newcomer\nbar,B2,Newcomer\n", "sell,B3,Cedar\n")
  with_example(() => {
    write_file("terms.csv", "{heading}\n{rows}")
    expect run_command("study check terms.csv")
      == refusal("terms.csv: a list of sales can't have a term column. Give terms with --terms")
  })
}

// A remedy for the example, which is known to sell the least on its terms.
fn least_on_terms(sold: List<Text>, total: Str) -> Found {
  Found {
    exit_code: 0,
    sold,
    summary: [
      "Stores sold: {sold.size}, with sales of {total}. No remedy with these buyers, on these terms, sells less.",
      "Areas checked: 15. Cleared: 11. Still flagged: 0. Newly flagged: 0.",
      "The remedy passes.",
    ],
  }
}

const none_on_terms = "No sales to these buyers, on these terms, clear every area."

test "a keep and an agreed sale in one file both hold" with scenarios {
  with_example(() => {
    found = find_on(["keep,A1,", "sell,B3,Cedar"], "Newcomer")
    expect found.exit_code == 0 and found.sold.size == 3
    expect found.sold.has("B3 to Cedar") and not found.sold.has("A1 to Newcomer")
  })
}

test "find seeks the least sales, around a kept store or one that must be sold" with scenarios {
  with_example(() => {
    stdout = """
      town   store  owner  buyer     sales
      Ashby  B1     Birch  Newcomer  20.00
      Brill  B2     Birch  Newcomer   4.00
      Colne  B3     Birch  Newcomer   6.00

      Stores sold: 3, with sales of 30.00. No remedy with these buyers sells less.
      Areas checked: 15. Cleared: 11. Still flagged: 0. Newly flagged: 0.
      The remedy passes.

      """
    expect run_command("study find Newcomer --least sales") == CommandResult { stdout }
    expect find_on(["keep,B1,"], "Newcomer --least sales")
      == least_on_terms(["A1 to Newcomer", "B2 to Newcomer", "B3 to Newcomer"], "40.00")
    expect find_on(["sell,A4,"], "Newcomer --least sales")
      == least_on_terms(["B1", "B2", "B3", "A4"].map(store => "{store} to Newcomer"), "39.00")
  })
}

test "find's first line mentions terms only if there's a row or a cap" with scenarios {
  with_example(() => {
    write_terms([])
    expect run_command("study find Newcomer --least stores --terms terms.csv")
      == run_command("study find Newcomer")
    expect find_on([], "Newcomer --max-buyers 1").summary[0]
      == "Stores sold: 3. No remedy with these buyers, on these terms, sells fewer."
  })
}

test "an agreed sale is listed and counts against the cap, and its buyer takes nothing else"
    with scenarios {
  with_example(() => {
    terms = ["keep,B1,", "sell,b3,Cedar Express"]
    expect find_on(terms, "Newcomer --least sales")
      == least_on_terms(["A1 to Newcomer", "B2 to Newcomer", "B3 to Cedar"], "40.00")
    write_file(
      "sales.csv",
      run_command("study find Newcomer --least sales --terms terms.csv --csv").stdout,
    )
    expect run_command("study check sales.csv --terms terms.csv").exit_code == 0

    capped = find_on(terms, "Newcomer --least sales --max-buyers 1")
    expect capped.exit_code == 1 and capped.sold == ["B3 to Cedar"]
    expect capped.summary[0] == "Stores sold: 1, with sales of 6.00. {none_on_terms}"

    expect find_on(["sell,B3,Cedar", "sell,B3,Cedar Express", "sell,B3,"], "Newcomer --least sales")
      == least_on_terms(["B1 to Newcomer", "B2 to Newcomer", "B3 to Cedar"], "30.00")
  })
}

test "a tighter cap can take more sales" with scenarios {
  with_example(() => {
    bars = ["bar,B1,Newcomer", "bar,B3,Newcomer"]
    arguments = "Cedar Elder Newcomer --least sales"
    expect find_on(bars, arguments)
      == least_on_terms(["B1 to Elder", "B2 to Newcomer", "B3 to Cedar"], "30.00")
    expect find_on(bars, "{arguments} --max-buyers 2")
      == least_on_terms(["A1 to Newcomer", "B2 to Newcomer", "B3 to Cedar"], "40.00")
    expect find_on(bars, "{arguments} --max-buyers 1")
      == least_on_terms(["A1 to Newcomer", "B2 to Newcomer", "A3 to Newcomer"], "52.00")
  })
}

test "with no remedy, find's best attempt still keeps to the terms that it can" with scenarios {
  (terms, sold, last_line) = each<(Str, Str, Str)>(
    ("keep,A1,\nkeep,B1,", "A2 to Newcomer, A3 to Newcomer", "The remedy fails in: Ashby."),
    (
      "sell,A4,Fir",
      "A1 to Newcomer, A2 to Newcomer, A3 to Newcomer, A4 to Fir",
      "The remedy fails in: Dent.",
    ),
    (
      "sell,A4,\nbar,A4,Newcomer",
      "A1 to Newcomer, A2 to Newcomer, A3 to Newcomer",
      "Terms broken: sell A4.",
    ),
  )

  with_example(() => {
    found = find_on([terms], "Newcomer")
    expect found.exit_code == 1 and found.sold.join(", ") == sold
    expect found.summary[0].ends_with(none_on_terms) and found.summary[2..] == [last_line]
  })
}

test "find clears an area that an agreed sale flags" with scenarios {
  files = study_of(
    [
      "A1,Ashby,Acorn,10", "A2,Ashby,Acorn,30", "A3,Ashby,Acorn,40", "C1,Ashby,Cedar,20",
      "B1,Brill,Birch,10",
    ],
    [close_together(["A1", "A2", "A3", "C1"]), "A1,B1,30"],
  )

  with_study(files, () => {
    expect find_on([], "Newcomer").sold.is_empty()
    found = find_on(["sell,A1,Cedar"], "Newcomer --least sales")
    expect found.exit_code == 0 and found.sold == ["A1 to Cedar", "A2 to Newcomer"]
    expect found.summary[0].starts_with("Stores sold: 2, with sales of 40.00.")
  })
}
