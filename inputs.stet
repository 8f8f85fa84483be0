// Reads the analysts' files. It takes their text, and opens nothing itself.

pub module

import csv
import json { Json }
import unicode
import ./deal { Deal }
import ./owners { Company, OwnerId, Owners }
import ./region { Minutes, Region, Sales, TravelTime }
import ./screening { Rules }
import ./terms { Term }
import ./thresholds { Bands, Thresholds }

// The text of owners.csv, stores.csv, travel.csv and merger.json.
pub data Files { owners: Text, stores: Text, travel: Text, merger: Text }

pub data Study { region: Region, merging: (Text, Text), rules: Rules }

// A deal borrows its region, so the study keeps the chains' names, and makes the deal when asked.
pub fn Study.merger(self) -> Deal fails InputError {
  Deal.merger(@region, @merging.0, @merging.1) catch e {
    fail InputError { message: "merger.json: {e}" }
  }
}

// The message begins with the file's name, and its line if that's known.
pub data InputError { message: Text }

pub InputError is Shown {
  fn text(self) -> Text { @message }
}

// The parent column has to be there even if it's empty. If it were optional, a misspelled heading
// would turn every subsidiary into a rival.
data OwnerRow is csv.Csv { owner: Text, parent: Text? }
data StoreRow is csv.Csv { store: Text, town: Text, owner: Text, sales: Sales }
data TravelRow is csv.Csv { from: Text, to: Text, minutes: F64 }
data SaleRow is csv.Csv { store: Text, buyer: Text }
data TermRow is csv.Csv { term: Text, store: Text, buyer: Text? }

data MergerFile is Json {
  merging: (Text, Text),
  travel_minutes: Minutes,
  thresholds: Thresholds,
  bands: Bands,
}

pub fn read_study(files: Files) -> Study fails InputError {
  var region = Region(read_owners(files.owners))
  each_row<StoreRow>("stores.csv", files.stores, row => {
    region.add_store(name_in(row.store), name_in(row.town), name_in(row.owner), row.sales)
  })

  each_row<TravelRow>("travel.csv", files.travel, row => {
    from = region.find(name_in(row.from))
    to = region.find(name_in(row.to))
    region.add_travel_time(from, to, round_up(row.minutes))
  })

  file = json.decode_strict<MergerFile>(files.merger) catch e {
    fail InputError { message: "merger.json: {e}" }
  }

  rules = Rules {
    travel_limit: file.travel_minutes,
    thresholds: file.thresholds,
    bands: file.bands,
  }

  study = Study { region, merging: file.merging, rules }
  _ = study.merger()  // A merger that can't be made is refused with the files' other mistakes.
  study
}

// Returns the study's merger, with each store that `text` lists sold to its buyer. `file` names it
// in messages. A list with a `term` column is refused.
pub fn read_sales(study: Study, file: Str, text: Str) -> Deal fails InputError {
  from study

  // A terms file has both of a sale's columns, so each of its bars would be read as a sale.
  if open_table(file, text).names.has("term") {
    fail InputError {
      message: "{file}: a list of sales can't have a term column. Give terms with --terms",
    }
  }

  region = study.region
  var deal = study.merger()
  each_row<SaleRow>(file, text, row => {
    deal.sell(region.find(name_in(row.store)), region.owners.find(name_in(row.buyer)))
  })

  deal
}

// Returns `deal` with the terms that `text` lists too. `file` names it in messages.
pub fn read_terms(take deal: Deal, file: Str, text: Str) -> Deal fails InputError {
  each_row<TermRow>(file, text, row => deal.add_term(term_in(deal.region, row)))
  deal
}

fn term_in(region: Region, row: TermRow) -> Term {
  store = region.find(name_in(row.store))
  var buyer: OwnerId? = none
  if row.buyer is some(name) { buyer = region.owners.find(name_in(name)) }
  match (unicode.name_key(row.term), buyer) {
    ("keep", none) => :keep(store)
    ("keep", some(_)) => fail InputError { message: "keep {store.name} can't have a buyer" }
    ("sell", none) => :sell(store)
    ("sell", some(owner)) => :sell_to(store, owner)
    ("bar", none) => fail InputError { message: "bar {store.name} needs a buyer" }
    ("bar", some(owner)) => :bar(store, owner)
    else => fail InputError { message: "the term {row.term} isn't keep, sell or bar" }
  }
}

// Drops a ' only where a name needs one, to stop a spreadsheet from running it or taking it for a
// number. By itself, `unescape_formula` would also drop the one in 't Hoekje 2.
fn name_in(cell: Str) -> Text {
  name = csv.unescape_formula(cell)
  if name == cell or guarded_spellings(name).has(cell) { name } else { cell }
}

fn guarded_spellings(name: Str) -> List<Text> {
  var writer = csv.Writer.for_people(',', [:general, :words])
  writer.write_row([name, name])
  rows = csv.rows(writer.take_text(), ',') catch e { panic("a Writer's text is CSV: {e}") }
  rows[0]
}

data NotATime {}

NotATime is Shown {
  fn text(self) -> Text { "minutes must be from 0 to 9 * 10^16" }
}

// Route planners give many decimal places. A limit has only two, so rounding a time up to two
// never moves it to the other side of one.
fn round_up(minutes: F64) -> Minutes {
  if minutes < 0.0 { fail NotATime {} }
  Minutes(TravelTime.from_float(minutes, :ceiling) else fail NotATime {})
}

fn read_owners(text: Str) -> Owners {
  var companies = List<Company>()
  each_row<OwnerRow>("owners.csv", text, row => {
    companies.push(Company { name: name_in(row.owner), parent: row.parent.map(name_in) })
  })

  Owners(companies) catch e { fail InputError { message: "owners.csv: {e}" } }
}

fn each_row<Row: csv.Csv + Owned, E: Shown>(file: Str, text: Str, handle: fn(Row) fails E) {
  var reader = open_table(file, text)
  for column in csv.column_names<Row>() {
    if not reader.names.has(column) {
      fail InputError { message: "{file}: the first line has no column named {column}" }
    }
  }

  loop {
    row = next_row<Row>(edit reader) catch e { fail InputError { message: "{file}: {e}" } }
    handle(row else return) catch e {
      fail InputError { message: "{file}: line {reader.line}: {e}" }
    }
  }
}

fn open_table(file: Str, text: Str) -> csv.Reader {
  from text

  {
    var reader = csv.named_reader(text, ',')
    reader.rename_columns(name => name.trim().lower_ascii())
    reader
  } catch e {
    fail InputError { message: "{file}: {e}" }
  }
}

fn next_row<Row: csv.Csv + Owned>(edit reader: csv.Reader) -> Row? {
  if not reader.next() { return none }
  reader.decode<Row>(csv.RecordOptions { trim_cells: true })
}
