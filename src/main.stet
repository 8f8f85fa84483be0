// The command that drives the library. It's the only module that reads a file or prints.
import cli
import io
import system
import merger_screen/deal { Deal }
import merger_screen/inputs { Files, InputError, Study }
import merger_screen/region { Minutes }
import merger_screen/remedy
import merger_screen/screening
import merger_screen/search { Least, default_effort, find_remedy }
import merger_screen/sensitivity { vary_limit }
import merger_screen/terms { Cap }
import ./report { Report }

// Screens a merger of two store chains. DIR holds owners.csv, stores.csv, travel.csv and
// merger.json.
data Options {
  dir: cli.File,
  csv: Bool,  // print the table as CSV, and the summary on standard error
  command: Command,
}

type Command =
  | screen(Listing)               // list the flagged areas
  | market(store: Text)           // show the stores and owners in the market around one store
  | sensitivity(minutes: Limits)  // compare the verdicts at these travel limits too
  // test the sales in a CSV file with the columns store and buyer
  | check(sales: cli.File, Listing, TermOptions)
  | find(buyers: Buyers, SearchOptions, TermOptions)  // find sales to these owners that would pass

type Buyers = List<Text> where it.size > 0
type Limits = List<Minutes> where it.size > 0

data Listing {
  all: Bool,  // list the areas that were never flagged too
}

data TermOptions {
  terms: cli.File?,  // a CSV file with the columns term (keep, sell or bar), store and buyer
  max_buyers: Cap?,  // the most ultimate owners that may take stores
}

data SearchOptions {
  effort: Size = default_effort,  // how many sales to try in each cluster of linked markets
  least: Least = :stores,         // what to sell the least of
}

Options is cli.Cli { dir as "DIR", command as "COMMAND" }
SearchOptions is cli.Cli { least as "--least" }

fn read_study(dir: Path) -> Study {
  inputs.read_study(Files {
    owners: io.read_text("{dir}/owners.csv"),
    stores: io.read_text("{dir}/stores.csv"),
    travel: io.read_text("{dir}/travel.csv"),
    merger: io.read_text("{dir}/merger.json"),
  })
}

fn with_terms(take deal: Deal, options: TermOptions) -> Deal {
  if options.terms is some(file) {
    deal = inputs.read_terms(deal, "{file}", io.read_text(file.path()))
  }

  // The cap is added last, since broken terms are reported in this order.
  if options.max_buyers is some(cap) { deal.add_term(:max_buyers(cap)) }
  deal
}

fn run(options: Options) -> Report {
  // This gives the exit code, so it has to follow the library's answer.
  claim if succeeds {
    match options.command {
      :screen(_) => any screening.screen(_, _) returned areas {
        result.needs_attention == areas.any(area => area.is_flagged())
      }
      :market(_) => any screening.assess(_, _, _) returned area {
        result.needs_attention == area.is_flagged()
      }
      :sensitivity(_) => any vary_limit(_, _, _) returned varied {
        result.needs_attention == varied.trends.any(trend => trend.flagged.has(true))
      }
      :check(_, _, _) => any remedy.review(_, _) returned review {
        result.needs_attention == not review.passes
      }
      :find(_, _, _) => any find_remedy(_, _, _, _, _) returned finding {
        result.needs_attention == (finding.outcome is :impossible | :gave_up)
      }
    }
  }

  study = read_study(options.dir.path())
  merger = study.merger()
  match options.command {
    :screen(listing) => {
      areas = screening.screen(merger, study.rules)
      report.of_screening(merger, study.rules, areas, listing.all)
    }
    :market(store) => {
      center = study.region.find(store)
      report.of_market(merger, study.rules, screening.assess(merger, study.rules, center))
    }
    :sensitivity(limits) => {
      report.of_sensitivity(merger, vary_limit(merger, study.rules, limits))
    }
    :check(file, listing, terms) => {
      deal = inputs.read_sales(study, "{file}", io.read_text(file.path()))
      report.of_review(remedy.review(with_terms(deal, terms), study.rules), listing.all)
    }
    :find(names, search, terms) => {
      buyers = names.map(name => study.region.owners.find(name))
      finding =
        find_remedy(with_terms(merger, terms), study.rules, buyers, search.effort, search.least)
      report.of_finding(finding, buyers, search.least)
    }
  }
}

fn print(answer: Report, as_csv: Bool) {
  // No write fails unnoticed.
  claim if succeeds { io.write_stdout returned _ }
  claim if succeeds and as_csv { Stderr.write returned :done }

  if not as_csv { return io.write_stdout(answer.text()) }
  io.write_stdout(answer.csv())
  if Stderr.write(answer.notes_text()) is :failed(reason) {
    fail io.error("standard error", reason)
  }
}

fn main() -> u8 {
  claim every run(_) returned answer {
    result == if not (print returned _) { 3 } else if answer.needs_attention { 1 } else { 0 }
  }

  // Otherwise a second --terms or --max-buyers would silently replace the first.
  options = cli.read<Options>("merger-screen", reject_repeats: true) catch e {
    return cli.report(e)
  }

  answer = run(options) catch e {
    return io.report(2, "merger-screen: {system.unquoted_line("{e}")}")
  }

  print(answer, options.csv) catch e { return io.report(3, "merger-screen: output was lost: {e}") }
  if answer.needs_attention { 1 } else { 0 }
}
