// Lays out the library's answers for the command to print.
import csv
import printf
import unicode
import merger_screen/concentration { Outlet, Stage, is_too_small, sales_by_owner, share_of }
import merger_screen/deal { Deal }
import merger_screen/owners { OwnerId }
import merger_screen/region { Minutes, Money, Region, StoreId }
import merger_screen/remedy { Review }
import merger_screen/screening { Area, Rules }
import merger_screen/search { Finding, Least }
import merger_screen/sensitivity { Sensitivity }
import merger_screen/terms { Term }
import merger_screen/thresholds { Verdict }
import ./warnings

pub data Column { title: Text, align: unicode.Align }

// A table, and the sentences that go below it.
pub data Report {
  columns: List<Column>,
  rows: List<List<Text>>,
  notes: List<Text>,
  needs_attention: Bool,
}

pub fn Report.text(self) -> Text {
  if @rows.is_empty() { return @notes_text() }
  var lines: List<List<Text>> = [@titles()]
  lines.extend(@rows)
  "{unicode.format_table(lines, @columns.map(column => column.align))}\n{@notes_text()}"
}

pub fn Report.csv(self) -> Text {
  var writer = csv.Writer.for_people(',', line_ending: :lf)
  writer.write_row(@titles())
  for row in @rows { writer.write_row(row) }
  writer.take_text()
}

pub fn Report.notes_text(self) -> Text {
  @notes.map(note => "{printf.replace_control_chars(note)}\n").join("")
}

fn Report.titles(self) -> List<Text> { @columns.map(column => column.title) }

fn words(title: Str) -> Column { Column { title, align: :left } }
fn figures(title: Str) -> Column { Column { title, align: :right } }

pub fn of_screening(merger: Deal, rules: Rules, areas: [Area], shows_all: Bool) -> Report {
  claim result.needs_attention == areas.any(area => area.is_flagged())

  region = merger.region
  flagged = areas.filter(area => area.is_flagged())
  var notes: List<Text> = [
    "Areas flagged: {flagged.size} of {areas.size}, at {limit_phrase(rules)}.",
  ]

  if not flagged.is_empty() {
    notes.push("Towns that need a closer look: {towns(region, flagged)}.")
  }

  notes.append(warnings.of_study(merger))

  Report {
    columns: area_columns(),
    rows: by_town(
      areas.filter(area => shows_all or area.is_flagged()).map(area => area_row(region, area))
    ),
    notes,
    needs_attention: not flagged.is_empty(),
  }
}

pub fn of_market(merger: Deal, rules: Rules, area: Area) -> Report {
  claim result.needs_attention == area.is_flagged()

  region = merger.region
  var rows = List<List<Text>>()
  trips = area.outlets.map(outlet => {
    time =
      region.travel_time(area.center, outlet.store) else panic("a market's stores are in reach")
    (time, outlet.store)
  })

  for (time, store) in trips.sorted() {
    rows.push(store_cells(region, store) + ["{time}", "{region.stores[store].sales}"])
  }

  measures = area.verdict.measures
  verdict = if area.is_flagged() { "Flagged for: {flags(area.verdict)}." } else { "Not flagged." }
  var notes: List<Text> = [
    "Before: {shares(merger, area.outlets, :before)}. HHI {measures.hhi_before}.",
    "After: {shares(merger, area.outlets, :after)}. HHI {measures.hhi_after}.",
    "Change: {measures.hhi_change} ({area.band.name}), at {limit_phrase(rules)}. {verdict}",
  ]

  notes.append(small_owners(merger, rules, area.outlets))
  notes.append(warnings.of_market(region, area.center))
  Report {
    columns: [words("town"), words("store"), words("owner"), figures("minutes"), figures("sales")],
    rows,
    notes,
    needs_attention: area.is_flagged(),
  }
}

pub fn of_sensitivity(merger: Deal, sensitivity: Sensitivity) -> Report {
  claim result.needs_attention == sensitivity.trends.any(trend => trend.flagged.has(true))

  region = merger.region
  var columns: List<Column> = [words("town"), words("store"), words("owner")]
  for limit in sensitivity.limits { columns.push(words("{short(limit)}_min")) }
  columns.push(words("flagged"))

  trends = sensitivity.trends.filter(trend => trend.is_ever_flagged())
  rows = trends.map(trend => {
    var row = store_cells(region, trend.center)
    for is_flagged in trend.flagged {
      row.push(if is_flagged { "flag" } else { "clear" })
    }

    row.push(if trend.is_always_flagged() { "always" } else { "sometimes" })
    row
  })

  always = trends.count(trend => trend.is_always_flagged())
  clear = sensitivity.trends.size - trends.size
  var notes: List<Text> = [
    "Areas flagged at every limit: {always}. At only some: {trends.size - always}. At none: {clear}.",
  ]

  if region.longest_travel_time() is some(longest)
      and sensitivity.limits.any(limit => limit > longest) {
    notes.push(
      "The longest travel time given is {short(longest)} minutes, so a wider limit adds no store."
    )
  }

  notes.append(warnings.of_study(merger))
  Report { columns, rows: by_town(rows), notes, needs_attention: not trends.is_empty() }
}

pub fn of_review(review: Review, shows_all: Bool) -> Report {
  claim result.needs_attention == not review.passes

  rows = review.rechecks
    .filter(recheck => shows_all or recheck.effect is not :stays_clear)
    .map(recheck => {
      overlap = recheck.area.verdict.measures.overlap
      holder = overlap.map(found => owner_name(review.deal, found.owner, :after)) else ""
      area_row(review.deal.region, recheck.area) + [holder, recheck.effect.name]
    })

  Report {
    columns: area_columns() + [words("share_of"), words("effect")],
    rows: by_town(rows),
    notes: review_notes(review, review.deal.buyers.values()),
    needs_attention: not review.passes,
  }
}

// As CSV, this is a list of sold stores that `inputs.read_sales` accepts.
pub fn of_finding(finding: Finding, buyers: [OwnerId], least: Least) -> Report {
  claim result.needs_attention == not finding.review.passes

  region = finding.review.deal.region
  sold = finding.review.deal.buyers
  rows = sold.keys().sorted().map(store => {
    store_cells(region, store) + [region.owners.name(sold[store]), "{region.stores[store].sales}"]
  })

  Report {
    columns: [words("town"), words("store"), words("owner"), words("buyer"), figures("sales")],
    rows: by_town(rows),
    notes: [headline(finding, least)]
      + review_notes(finding.review, buyers + finding.review.deal.terms.agreed_buyers.keys()),
    needs_attention: not finding.review.passes,
  }
}

fn headline(finding: Finding, least: Least) -> Text {
  deal = finding.review.deal
  (amount, less, better_list) = match least {
    :stores => ("", "fewer", "a shorter list")
    :sales => (", with sales of {deal.takings_sold()}", "less", "a list that sells less")
  }

  buyers = if deal.terms.is_empty() { "these buyers" } else { "these buyers, on these terms," }
  explanation = match finding.outcome {
    :fewest => "No remedy with {buyers} sells {less}."
    :enough => "Each is needed, but a higher --effort might find {better_list}."
    :impossible => "No sales to {buyers} clear every area."
    :gave_up => "No full remedy was found, but a higher --effort or another buyer might give one."
  }

  "Stores sold: {deal.buyers.size}{amount}. {explanation}"
}

fn review_notes(review: Review, buyers: [OwnerId]) -> List<Text> {
  region = review.deal.region
  rechecks = review.rechecks
  cleared = rechecks.count(recheck => recheck.effect is :cleared)
  still = rechecks.count(recheck => recheck.effect is :still_flagged)
  newly = rechecks.count(recheck => recheck.effect is :newly_flagged)
  var notes: List<Text> = [
    "Areas checked: {rechecks.size}. Cleared: {cleared}. Still flagged: {still}. Newly flagged: {newly}.",
  ]

  flagged = rechecks.filter(recheck => recheck.area.is_flagged()).map(recheck => recheck.area)
  broken = review.broken_terms.map(term => term_phrase(region, term))
  if review.passes { notes.push("The remedy passes.") }
  if not flagged.is_empty() { notes.push("The remedy fails in: {towns(region, flagged)}.") }
  if not broken.is_empty() { notes.push("Terms broken: {broken.join(", ")}.") }
  notes + warnings.of_study(review.deal, buyers)
}

fn term_phrase(region: Region, term: Term) -> Text {
  match term {
    :keep(store) => "keep {store.name}"
    :sell(store) => "sell {store.name}"
    :sell_to(store, buyer) => "sell {store.name} to {region.owners.name(buyer)}"
    :bar(store, buyer) => "bar {store.name} to {region.owners.name(buyer)}"
    :max_buyers(cap) => "max-buyers {cap}"
  }
}

fn store_cells(region: Region, store: StoreId) -> List<Text> {
  [store.town, store.name, region.owners.name(store.owner)]
}

fn shares(deal: Deal, outlets: [Outlet], stage: Stage) -> Text {
  total: Money = outlets.sum(outlet => outlet.sales)
  if total == 0 { return "no sales" }
  largest_first(outlets, stage)
    .map(holding => "{owner_name(deal, holding.key, stage)} {share_of(holding.value, total)}%")
    .join(", ")
}

fn small_owners(deal: Deal, rules: Rules, outlets: [Outlet]) -> List<Text> {
  total: Money = outlets.sum(outlet => outlet.sales)
  names = largest_first(outlets, :after)
    .filter(holding => is_too_small(holding.value, total, rules.thresholds.min_rival_share))
    .map(holding => owner_name(deal, holding.key, :after))
  if names.is_empty() { return [] }
  ["Too small to count as a rival: {names.join(", ")}."]
}

fn largest_first(outlets: [Outlet], stage: Stage) -> List<MapEntry<OwnerId, Money>> {
  sales_by_owner(outlets, stage).entry_list().sorted_by(holding => -holding.value)
}

fn owner_name(deal: Deal, owner: OwnerId, stage: Stage) -> Text {
  owners = deal.region.owners
  if stage is :after and owner == deal.first {
    "{owners.name(owner)} + {owners.name(deal.second)}"
  } else {
    owners.name(owner)
  }
}

fn area_columns() -> List<Column> {
  [
    words("town"),
    words("store"),
    words("owner"),
    figures("stores"),
    figures("share"),
    figures("rivals"),
    figures("hhi_before"),
    figures("hhi_after"),
    figures("change"),
    words("band"),
    words("flags"),
  ]
}

fn area_row(region: Region, area: Area) -> List<Text> {
  measures = area.verdict.measures
  store_cells(region, area.center) + [
    "{area.outlets.size}",
    measures.overlap.map(overlap => "{overlap.share}") else "",
    measures.overlap.map(overlap => "{overlap.rivals}") else "",
    "{measures.hhi_before}",
    "{measures.hhi_after}",
    "{measures.hhi_change}",
    area.band.name,
    flags(area.verdict),
  ]
}

fn flags(verdict: Verdict) -> Text {
  var names = List<Text>()
  if verdict.share_too_high { names.push("share") }
  if verdict.too_few_rivals { names.push("rivals") }
  if verdict.too_concentrated { names.push("hhi") }
  names.join(" ")
}

// Each row begins with its town. The rows of one town stay in the order that they had.
fn by_town(rows: [List<Text>]) -> List<List<Text>> {
  rows.sorted_by(row => unicode.name_key(row[0]))
}

fn towns(region: Region, areas: [Area]) -> Text {
  var names = areas.map(area => area.center.town).sorted_by(town => unicode.name_key(town))
  names.dedup_by(town => unicode.name_key(town))
  names.join(", ")
}

fn limit_phrase(rules: Rules) -> Text { "a travel limit of {short(rules.travel_limit)} minutes" }

fn short(time: Minutes) -> Text { time.text().without_trailing_zeros() }
