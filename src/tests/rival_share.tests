// What `min_rival_share` does in each command.
import merger_screen/inputs { Files }
import server/scenarios { CommandResult, run_command, write_file }
import /testing/fixtures { ashby, example_files, with_rival_share }
import ../main { Found, find_on, with_example, with_study }

fn two_kiosks() -> Files {
  ashby([
    ("A1", "Acorn", "30"),
    ("B1", "Birch", "1.50"),
    ("C1", "Cedar", "67"),
    ("D1", "Damson", "0.50"),
    ("E1", "Elder", "1"),
  ])
}

test "owners below min_rival_share aren't rivals, and change no other figure" with scenarios {
  (share, rivals, flags) = each<(Str?, Int, Str)>(
    (none, 3, ""),
    ("0", 3, ""),
    ("0.5", 3, ""),
    ("1", 2, ""),
    ("5", 1, "rivals"),
  )

  files = if share is some(given) { with_rival_share(two_kiosks(), given) } else { two_kiosks() }
  with_study(files, () => {
    outcome = run_command("study screen --all --csv")
    expect outcome.stdout.lines()[1..].join("\n")
      == ["A1,Acorn", "B1,Birch", "C1,Cedar", "D1,Damson", "E1,Elder"]
        .map(store => "Ashby,{store},5,31.50,{rivals},5393,5483,90,small,{flags}")
        .join("\n")

    (flagged, exit_code) = if flags.is_empty() { (0, 0) } else { (5, 1) }
    expect outcome.stderr.starts_with("Areas flagged: {flagged} of 5,")
    expect run_command("study screen").exit_code == exit_code
  })
}

test "market names the owners that are too small, and sensitivity leaves them out too"
    with scenarios {
  with_study(with_rival_share(two_kiosks(), "5"), () => {
    stdout = """
      town   store  owner   minutes  sales
      Ashby  A1     Acorn      0.00  30.00
      Ashby  B1     Birch      5.00   1.50
      Ashby  C1     Cedar      5.00  67.00
      Ashby  D1     Damson     5.00   0.50
      Ashby  E1     Elder      5.00   1.00

      Before: Cedar 67.00%, Acorn 30.00%, Birch 1.50%, Elder 1.00%, Damson 0.50%. HHI 5393.
      After: Cedar 67.00%, Acorn + Birch 31.50%, Elder 1.00%, Damson 0.50%. HHI 5483.
      Change: 90 (small), at a travel limit of 10 minutes. Flagged for: rivals.
      Too small to count as a rival: Elder, Damson.

      """
    expect run_command("study market A1") == CommandResult { exit_code: 1, stdout }

    rows = run_command("study sensitivity 4 --csv").stdout.lines().map(row => "{row}")
    expect rows[0] == "town,store,owner,4_min,10_min,flagged"
    expect rows.size == 6 and rows[1..].all(row => row.ends_with(",clear,flag,sometimes"))
  })
}

test "market names no owner that's at min_rival_share, and any that's below it" with scenarios {
  (share, ending) = each<(Str, Str)>(
    ("0.5", "Not flagged."),
    ("1", "Not flagged.\nToo small to count as a rival: Damson."),
    ("31.51", "rivals.\nToo small to count as a rival: Acorn + Birch, Elder, Damson."),
  )

  with_study(with_rival_share(two_kiosks(), share), () => {
    expect run_command("study market A1").stdout.ends_with("{ending}\n")
  })
}

test "market names small owners where there's no overlap too, but no owner without sales"
    with scenarios {
  files = ashby([("A1", "Acorn", "99"), ("C1", "Cedar", "1"), ("D1", "Damson", "0")])
  stores = files.stores + "\nB1,Brill,Birch,1\nB2,Colne,Birch,0"
  with_study(with_rival_share(Files { ..files, stores }, "5"), () => {
    outcome = run_command("study market A1 --csv")
    expect outcome.exit_code == 0
    expect outcome.stderr.ends_with("Not flagged.\nToo small to count as a rival: Cedar.\n")
    expect not run_command("study market B2").stdout.contains("Too small")
  })
}

test "an owner that's only rounded up to min_rival_share doesn't clear an area" with scenarios {
  files = ashby([
    ("A1", "Acorn", "300"),
    ("B1", "Birch", "10"),
    ("C1", "Cedar", "640.05"),
    ("D1", "Damson", "49.95"),
  ])

  with_study(with_rival_share(files, "5"), () => {
    outcome = run_command("study market A1")
    expect outcome.exit_code == 1 and outcome.stdout.contains("Damson 5.00%")
    expect outcome.stdout.ends_with("for: rivals.\nToo small to count as a rival: Damson.\n")
  })
}

test "in the example, a min_rival_share of 5 changes no row, and 10 changes only D1's"
    with scenarios {
  with_example(() => {
    table = run_command("study screen --all --csv")
    write_file("study/merger.json", with_rival_share(example_files(), "5").merger)
    expect run_command("study screen --all --csv") == table

    write_file("study/merger.json", with_rival_share(example_files(), "10").merger)
    stdout = table.stdout.replace(
      "D1,Damson,4,66.67,2,3067,5200,2134,large,share hhi",
      "D1,Damson,4,66.67,1,3067,5200,2134,large,share rivals hhi",
    )

    expect stdout != table.stdout
    expect run_command("study screen --all --csv") == CommandResult { ..table, stdout }
    expect run_command("study market D1").stdout.ends_with("count as a rival: Cedar.\n")
  })
}

test "a min_rival_share that isn't a percentage in hundredths is refused" with scenarios {
  with_study(with_rival_share(example_files(), each("-1", "100.01", "5.001")), () => {
    outcome = run_command("study screen")
    expect outcome.exit_code == 2 and outcome.stdout.is_empty()
    expect outcome.stderr.contains("min_rival_share")
  })
}

fn two_small_birches() -> Files {
  ashby([
    ("A1", "Acorn", "30"),
    ("B1", "Birch", "1"),
    ("B2", "Birch", "0.20"),
    ("C1", "Cedar", "68.80"),
  ])
}

test "find doesn't clear an area by making a rival that's too small" with scenarios {
  (files, stores, total) = each<(Files, List<Text>, Str)>(
    (two_small_birches(), ["B2"], "0.20"),
    (with_rival_share(two_small_birches(), "1"), ["B1"], "1.00"),
    (with_rival_share(two_small_birches(), "5"), ["B1", "B2"], "1.20"),
  )

  with_study(files, () => {
    expect find_on([], "Newcomer --least sales") == Found {
      exit_code: 0,
      sold: stores.map(store => "{store} to Newcomer"),
      summary: [
        "Stores sold: {stores.size}, with sales of {total}. No remedy with these buyers sells less.",
        "Areas checked: 4. Cleared: 4. Still flagged: 0. Newly flagged: 0.",
        "The remedy passes.",
      ],
    }
  })
}

test "check fails a sale that makes too small a rival, and find sells one larger store"
    with scenarios {
  with_study(with_rival_share(two_small_birches(), "5"), () => {
    write_file("sales.csv", "store,buyer\nB2,Newcomer\n")
    stdout = """
      town   store  owner  stores  share  rivals  hhi_before  hhi_after  change  band   flags   share_of       effect
      Ashby  A1     Acorn       4  31.00       1        5635       5695      60  small  rivals  Acorn + Birch  still_flagged
      Ashby  B1     Birch       4  31.00       1        5635       5695      60  small  rivals  Acorn + Birch  still_flagged
      Ashby  B2     Birch       4  31.00       1        5635       5695      60  small  rivals  Acorn + Birch  still_flagged
      Ashby  C1     Cedar       4  31.00       1        5635       5695      60  small  rivals  Acorn + Birch  still_flagged

      Areas checked: 4. Cleared: 0. Still flagged: 4. Newly flagged: 0.
      The remedy fails in: Ashby.

      """
    expect run_command("study check sales.csv") == CommandResult { exit_code: 1, stdout }

    found = find_on([], "Newcomer")
    expect found.exit_code == 0 and found.sold == ["A1 to Newcomer"]
  })
}
