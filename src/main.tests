// Helpers that run the real main on a simulated machine. The tests that use them are in tests/:
//
// - screening.tests has `screen`, `market` and `sensitivity`.
// - remedies.tests has `check` and `find`, and terms.tests has those with terms or a cap.
// - rival_share.tests has `min_rival_share`.
// - warnings.tests has the warnings on gaps in a study.
// - inputs.tests has the studies that are refused, subsidiaries and odd names.
// - against_model.tests compares the commands with a slow model.
import csv
import server/scenarios { CommandResult, run_command, write_file }
import /testing/fixtures { example_files }

pub fn with_example(scene: fn()) { with_study(example_files(), scene) }

// Runs `scene` on a machine that has these files in the folder "study".
pub fn with_study(files: Files, scene: fn()) {
  scenarios.run(main, autostart: false, () => {
    write_file("study/owners.csv", files.owners)
    write_file("study/stores.csv", files.stores)
    write_file("study/travel.csv", files.travel)
    write_file("study/merger.json", files.merger)
    scene()
  })
}

// How a command ends if it can't use its input.
pub fn refusal(message: Str) -> CommandResult {
  CommandResult { exit_code: 2, stderr: "merger-screen: {message}\n" }
}

pub fn write_terms(rows: [Str]) {
  write_file("terms.csv", "term,store,buyer\n{rows.join("\n")}")
}

pub data SaleRow is csv.Csv { store: Text, buyer: Text }

// What `find` lists, as in "B1 to Elder", and the lines of its summary.
pub data Found { exit_code: Int, sold: List<Text>, summary: List<Text> }

// Runs `find`, with a terms file if there are any rows for one.
pub fn find_on(terms: [Str], arguments: Str) -> Found {
  write_terms(terms)
  option = if terms.is_empty() { "" } else { " --terms terms.csv" }
  outcome = run_command("study find {arguments} --csv{option}")
  Found {
    exit_code: outcome.exit_code,
    sold: csv.decode<SaleRow>(outcome.stdout, ',').map(sale => "{sale.store} to {sale.buyer}"),
    summary: outcome.stderr.lines().map(line => "{line}"),
  }
}
