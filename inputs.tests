import random
import ./screening { screen }
import ./testing/fixtures { example_files, renamed_example }

// Changes some text in whichever of the example's files have it, and returns the complaint.
fn complaint(from: Str, to: Str) -> Text {
  _ = read_study(renamed_example(from, to)) catch e { return e.message }
  "accepted"
}

test "the example's stores, travel times and rules are read" {
  study = read_study(example_files())
  expect study.region.stores.size == 16
  expect study.region.travel_time(study.region.find("F1"), study.region.find("A2")) == 9.5
  expect study.rules == Rules {
    travel_limit: 10,
    thresholds: Thresholds { max_share: 35, min_rivals: 2, max_hhi: 1800, max_hhi_change: 100 },
    bands: Bands { small: 100, moderate: 250 },
  }
}

test "a travel time is rounded up to hundredths, and one in hundredths is kept" (hundredths: u32) {
  exact = TravelTime.units(hundredths)
  expect round_up(exact.text().to_float() else panic("a number")) == exact
  expect round_up("{exact}001".to_float() else panic("a number")) == exact + 0.01
}

expect round_up(each(-0.001, F64.infinity(), 1e17)) fails NotATime {}

test "a spreadsheet's headings, extra columns and line endings are accepted" {
  stores = "\u{feff}Sales, Owner,Notes,Town,Store\r\n 1.5 ,birch local,,\"Ash, Upper\",X\r\n1,Acorn,,Ash,Y\r\n"
  study = read_study(Files { ..example_files(), stores, travel: "from,to,minutes" })
  store = study.region.stores[0]
  expect store.town == "Ash, Upper" and store.sales == 1.5 and store.owner == study.merger().second
}

type Piece = Int where 0 <= it < pieces.size

const pieces: List<Text> = [
  "'", "'", "=", "+", "-", "@", "007", "1", "t", "true", " ", ",", ";", "\"",
]

test "a name that was guarded for a spreadsheet is read as it was" (picks: List<Piece>) {
  name = picks.map(pick => pieces[pick]).join("").trim()
  if name.is_empty() { return }
  format = each(csv.ColumnFormat.general, :words)
  var writer = csv.Writer.for_people(',', [format, format])
  writer.write_row(["store", "town", "owner", "sales"])
  writer.write_row([name, name, "Acorn", "1"])
  writer.write_row(["B1", "Brill", "Birch", "1"])
  files = Files { ..example_files(), stores: writer.take_text(), travel: "from,to,minutes" }
  store = read_study(files).region.stores[0]
  expect store.name == name and store.town == name
}

test "a mistake in a study is reported with its file and place" {
  expect complaint("owner,parent", "owner,parents")
    == "owners.csv: the first line has no column named parent"
  expect complaint("Local,Birch", "Local,Brich") == "owners.csv: Brich isn't in the list of owners"
  expect complaint("Ashby,Damson", "Ashby,Damsen")
    == "stores.csv: line 6: Damsen isn't in the list of owners"
  expect complaint("C2,Ashby", "c1,Ashby") == "stores.csv: line 5: the store c1 is listed twice"
  expect complaint("Acorn,30", "Acorn,-30")
    == "stores.csv: sales: must be from 0 to 10^15, on line 2"
  expect complaint("Acorn,30", "Acorn,30,000")
    == "stores.csv: a row has a different number of cells than the header, on line 2"
  expect complaint("Acorn,30", "Acorn,30.001")
    == "stores.csv: sales: must be a number with at most 2 decimal places, on line 2"
  expect complaint("A1,B1,4", "A1,B9,4") == "travel.csv: line 2: B9 isn't in the list of stores"
  expect complaint("A1,B1,4", "A1,B1,")
    == "travel.csv: minutes: is empty, but must be a number, on line 2"
  expect complaint("A1,B1,4", "A1,B1,-4")
    == "travel.csv: line 2: minutes must be from 0 to 9 * 10^16"
  expect complaint("A1,B1,4", "A1,C1,4")
    == "travel.csv: line 3: there's already a different time from A1 to C1"
  expect complaint(`"Acorn"`, `"Birch Local"`)
    == "merger.json: Birch Local and Birch already have the same owner"
  expect complaint(`"Acorn"`, `"Acorn", "Fir"`)
    == `merger.json: "merging[2]": has the wrong number of items`
  expect complaint("min_rivals", "min_rival")
    == `merger.json: "thresholds": line 4: min_rival isn't allowed here. Did you mean min_rivals?`
  expect complaint(": 35", ": 135")
    == `merger.json: "thresholds.max_share": must be a percentage from 0 to 100`
  expect complaint(": 250", ": 25") == `merger.json: "bands": small can't be above moderate`
}

test "min_rival_share is read and refused as max_share is" {
  merger = example_files().merger.replace(": 35", `: 35, "min_rival_share": 0.5`)
  expect read_study(Files { ..example_files(), merger }).rules.thresholds.min_rival_share == 0.5

  value = each("0", "100", "5.000", "5e0", "-1", "100.01", "5.001", "null", `"5"`, "true")
  expect complaint(": 35", ": 35, \"min_rival_share\": {value}")
    == complaint(": 35", ": {value}").replace("max_share", "min_rival_share")
}

// Returns a file with these columns, in any order and spelling, and up to three rows of terms.
fn draw_table(take columns: List<Text>, edit rng: random.Rng) -> Text {
  rng.shuffle(edit columns)
  headings = columns.map(name => match rng.below(4) {
    0 => name.upper_ascii()
    1 => " {name} "
    2 => "\"{name}\""
    else => name
  })

  var text = "{if rng.below(2) == 0 { "\u{feff}" } else { "" }}{headings.join(",")}\n"
  for row in 0..rng.below(4) {
    cells = columns.map(name => match name {
      "store" => "B{row + 1}"
      "buyer" => "Cedar"
      else => if rng.below(2) == 0 { "sell" } else { "bar" }
    })

    text.add("{cells.join(",")}\n")
  }

  text
}

// Returns why a file is refused as terms, and why as a list of sales.
fn complaints_about(study: Study, text: Str) -> (Text?, Text?) {
  var as_terms: Text? = none, as_sold_stores: Text? = none
  _ = read_terms(study.merger(), "file", text) catch e { as_terms = e.message }
  _ = read_sales(study, "file", text) catch e { as_sold_stores = e.message }
  (as_terms, as_sold_stores)
}

test "a file is read as terms or as sales, and never as both" (seed: u32) {
  study = read_study(example_files())
  var rng = random.new(seed)
  columns = ["term", "store", "buyer", "note", "terms", "long term"].filter(_ => rng.below(4) > 0)
  text = draw_table(columns.map(name => "{name}"), edit rng)

  (as_terms, as_sold_stores) = complaints_about(study, text)
  is_complete = columns.has("store") and columns.has("buyer")
  expect (as_terms is none) == (is_complete and columns.has("term"))
  expect (as_sold_stores is none) == (is_complete and not columns.has("term"))
  expect (as_sold_stores is some(message) and message.contains("--terms")) == columns.has("term")
}

test "damaged files are refused or screened, and never cause a panic" (
  position: u16,
  replacement: Char,
) {
  var files = example_files()
  edit text = match each(0..4) {
    0 => files.owners
    1 => files.stores
    2 => files.travel
    else => files.merger
  }

  at = Int(position) % text.size
  text = "{text[..at]}{replacement}{text[at + 1..]}"
  study = read_study(files) catch _ { return }
  _ = screen(study.merger(), study.rules)
}
